import calls { Edit }
import test_tabs { BrowserTab, css }
import server/scenarios { TestClient, wait }
import ./account { joined }
import ./chamber {
  ask, health, holdable, open_chamber, own, proposed, publish, set_up, transport, withdraw, wording,
}
import ./main { play }
import ./model { QuestionText, Subject, Wording }
import ./questions
import ./pool
import ./proposals

with scenarios, test_tabs

fn submit(member: TestClient, subject: Subject, text: QuestionText, to: Int = health) {
  wait(1m)
  member.send(Server.questions.submit(Wording { minister_id: to, subject, text }))
}

// Each line under each "Also asked" on the screen, once it has heard of the latest change.
fn marks(tab: BrowserTab) -> List<Text> {
  wait(5s)
  lines = tab.texts(css(".also-asked li, .also-asked > span"))
  expect lines.is_empty() != tab.has_text(css("main"), "Also asked")
  lines
}

test "a copy of a held question is marked, even once that's withdrawn" {
  play(() => {
    (clerk, ann) = (open_chamber(), joined("ann"))
    submit(ann, "Doctor", "Is Dr Lee qualified?")
    clerk.send(Server.pool.hold(holdable(clerk), "Names a person"))
    submit(ann, "Staff", "is  dr lee qualified?")
    pool = clerk.open_tab("/pool")
    expect marks(pool) == ["“Staff” · ann · Waiting", "“Doctor” · ann · Held"]
    expect proposed(clerk, set_up(clerk)) == ["Staff"]

    withdraw(ann, "Doctor")
    expect marks(pool) == ["“Doctor” · ann · Held and withdrawn"]
  })
}

test "two members' waiting copies are marked for the clerk, and both are still listed" {
  play(() => {
    (clerk, ann, ben) = (open_chamber(), joined("ann"), joined("ben"))
    submit(ann, "Beds", "How many?")
    submit(ben, "Beds", "How soon?")
    pool = clerk.open_tab("/pool")
    expect marks(pool) == ["“Beds” · ben · Waiting", "“Beds” · ann · Waiting"]
    sitting = set_up(clerk, places: 2)
    expect clerk.send(Server.proposals.show(sitting)).draft.entries
        .map(it => Text(it.printed.member.name))
      == ["ann", "ben"]

    withdraw(ben, "Beds")
    expect marks(pool).is_empty()
    submit(ben, "Beds", "How soon?")
    publish(clerk, sitting)
    pool.visit("/papers/1")
    expect pool.texts(css(".entries h3")) == ["Beds", "Beds"] and marks(pool).is_empty()
  })
}

test "it's no match if the office differs, a subject is the other's text, or it only shares a match" {
  play(() => {
    (clerk, ann) = (open_chamber(), joined("ann"))
    submit(ann, "Beds", "How many?")
    submit(ann, "Beds", "How many?", to: transport)
    submit(ann, "How many?", "Beds")
    submit(ann, "Bed s", "How many")
    pool = clerk.open_tab("/pool")
    expect marks(pool).is_empty()

    submit(ann, "BEDS", "How soon?")
    submit(ann, "Wards", "How soon?")
    expect clerk.send(Server.pool.list()).map(it => it.also_asked?.matches.size else 0)
      == [1, 0, 0, 0, 2, 1]
  })
}

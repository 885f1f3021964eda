import test_tabs { BrowserTab, css }
import server/scenarios { TestClient, wait }
import ./callers { joined }
import ./chamber {
  answer, answer_in_writing, ask, ask_in_writing, change_minister, close_paper, health, holdable,
  open_chamber, own, publish, published, reopen_paper, reword, send_request, set_in_writing, set_up,
  transport, wait_until_march, withdraw, wording,
}
import ./main { play }
import ./model { QuestionText, Subject, Wording }
import ./questions
import ./pool
import ./proposals

with scenarios, test_tabs

fn submit(member: TestClient, subject: Subject, text: QuestionText, to: Int = health) {
  wait(1m)
  member.send(Server.questions.submit(Wording { minister_id: to, subject, text }))
}

// Each line under each "Also asked" on the screen, once it has heard of the latest change.
fn also_asked(tab: BrowserTab) -> List<Text> {
  wait(5s)
  lines = tab.texts(css(".also-asked li, .also-asked > span"))
  expect lines.is_empty() != tab.has_text(css("main"), "Also asked")
  lines
}

// This closes its tab, which would otherwise go on listening for changes through a long wait.
fn also_asked_at(reader: TestClient, address: Str) -> List<Text> {
  tab = reader.open_tab(address)
  lines = also_asked(tab)
  tab.close()
  lines
}

fn desk_of(member: TestClient) -> BrowserTab { member.open_tab("/questions", browser: "member") }

test "a copy of a held question is marked, even once that's withdrawn" {
  play(() => {
    (clerk, ann) = (open_chamber(), joined("ann"))
    submit(ann, "Doctor", "Is Dr Lee qualified?")
    clerk.send(Server.pool.hold(holdable(clerk), "Names a person"))
    submit(ann, "Staff", "is  dr lee qualified?")
    (pool, desk) = (clerk.open_tab("/pool"), desk_of(ann))
    for tab in [pool, desk] {
      expect also_asked(tab) == ["“Staff” · ann · Waiting", "“Doctor” · ann · Held"]
    }

    proposal = clerk.open_tab("/sittings/{set_up(clerk)}")
    expect also_asked(proposal) == ["“Doctor” · ann · Held"]
    expect proposal.texts(css(".entries :is(.numeral, h3)")) == ["1", "Staff"]

    withdraw(ann, "Doctor")
    for tab in [pool, proposal, desk] {
      expect also_asked(tab) == ["“Doctor” · ann · Held and withdrawn"]
    }
  })
}

test "a copy of a held question is marked, though it has invisible characters" {
  play(() => {
    (clerk, ann) = (open_chamber(), joined("ann"))
    submit(ann, "Doctor", "Is Dr Lee qualified?")
    clerk.send(Server.pool.hold(holdable(clerk), "Names a person"))
    copies: List<(Subject, QuestionText)> = [
      ("Doctor\u{200b}", "Is Dr Lee qualified?\u{200b}"),
      ("Doc\u{ad}tor", "Is Dr Lee quali\u{ad}fied?"),
      ("\u{2060}Doctor", "\u{2060}Is Dr Lee qualified?"),
      ("Do\u{200e}ctor", "Is Dr L\u{200e}ee qualified?"),
    ]
    for (subject, text) in copies { submit(ann, subject, text) }
    submit(ann, "Staff", "Is Dr Lee qualified ?")

    // Each keeps its words as they were typed. "Staff" comes last, and has no mark.
    lines = copies.map(((subject, _)) => "“{subject}” · ann · Waiting")
    var expected = lines[..3] + ["and 1 more"]
    for line in lines {
      expected += ["“Doctor” · ann · Held"] + lines.filter(it => it != line)[..2] + ["and 1 more"]
    }

    expect also_asked_at(clerk, "/pool") == expected
      and also_asked_at(ann, "/questions") == expected
    for (subject, text) in copies { expect own(ann, subject).version.wording.text == text }
  })
}

test "two members' waiting copies are marked for the clerk, and both are still listed" {
  play(() => {
    (clerk, ann, ben) = (open_chamber(), joined("ann"), joined("ben"))
    submit(ann, "Beds", "How many?")
    submit(ben, "Beds", "How soon?")
    pool = clerk.open_tab("/pool")
    expect also_asked(pool) == ["“Beds” · ben · Waiting", "“Beds” · ann · Waiting"]
    expect also_asked(desk_of(ben)).is_empty()
    sitting = set_up(clerk, places: 2)
    expect clerk.send(Server.proposals.show(sitting)).draft.entries
        .map(it => Text(it.printed.member.name))
      == ["ann", "ben"]

    withdraw(ben, "Beds")
    expect also_asked(pool).is_empty()
    submit(ben, "Beds", "How soon?")
    publish(clerk, sitting)
    pool.visit("/papers/1")
    expect pool.texts(css(".entries h3")) == ["Beds", "Beds"] and also_asked(pool).is_empty()
  })
}

test "it's no match if the office differs, a subject is the other's text, or it only shares a match" {
  play(() => {
    (clerk, ann) = (open_chamber(), joined("ann"))
    submit(ann, "Beds", "How many?")
    submit(ann, "Beds", "How many?", to: transport)
    submit(ann, "How many?", "Beds")
    submit(ann, "Bed s", "How many")
    pool = clerk.open_tab("/pool")
    expect also_asked(pool).is_empty()

    submit(ann, "BEDS", "How soon?")
    submit(ann, "Wards", "How soon?")
    expect clerk.send(Server.pool.list()).map(it => it.also_asked?.matches.size else 0)
      == [1, 0, 0, 0, 2, 1]
  })
}

test "an answered question is a match whatever its office is now called, until the copy is reworded" {
  play(() => {
    (clerk, ann, ben) = (open_chamber(), joined("ann"), joined("ben"))
    ask(ann, "Beds")
    publish(clerk, set_up(clerk))
    submit(ben, "BEDS", "How soon?")
    tab = if each(true, false) { clerk.open_tab("/pool") } else { desk_of(ben) }
    expect also_asked(tab) == ["“Beds” · ann · On the paper · paper 1, question 1"]

    answer(clerk, 1, 1)
    close_paper(clerk, 1)
    answered: List<Text> = ["“Beds” · ann · Answered · paper 1, question 1"]
    expect also_asked(tab) == answered
    expect tab.attribute(css(".also-asked a"), "href") == "/papers/1#q1"

    // Transport even takes over the name and the holder that the paper printed.
    change_minister(clerk, health, holder: "Hope")
    change_minister(clerk, health, office: "Health and Care")
    change_minister(clerk, transport, office: "Minister for Health", holder: "Hal")
    expect also_asked(tab) == answered

    reword(ben, "BEDS", wording("Hospital beds"))
    expect also_asked(tab).is_empty()
    reword(ben, "Hospital beds", wording("Beds", to: transport))
    expect also_asked(tab).is_empty()
  })
}

test "a carried question is one match, which links to its latest place and then to its W number" {
  play(() => {
    (clerk, ann, ben) = (open_chamber(), joined("ann"), joined("ben"))
    ask(ann, "Beds")
    for paper in 1..=2 {
      publish(clerk, set_up(clerk))
      close_paper(clerk, paper)
    }

    submit(ben, "Beds", each("How soon?", "What about Beds?"))
    expect also_asked_at(clerk, "/pool")
      == ["“Beds” · ben · Waiting", "“Beds” · ann · Waiting · paper 2, question 1"]
    expect also_asked_at(ben, "/questions") == ["“Beds” · ann · Waiting · paper 2, question 1"]

    set_in_writing(ann, "Beds")
    _ = send_request(clerk, "Beds")
    expect also_asked_at(clerk, "/pool") == ["“Beds” · ann · Awaited · W1"]
    expect also_asked_at(ben, "/questions") == ["“Beds” · ann · Awaited · W1"]
    wait_until_march(16)
    desk = desk_of(ben)
    expect also_asked(desk) == ["“Beds” · ann · Overdue · W1"]
    expect desk.attribute(css(".also-asked a"), "href") == "/written/1"
    answer_in_writing(clerk, 1, "Six")
    expect also_asked(desk) == ["“Beds” · ann · Answered · W1"]

    set_in_writing(ben, "Beds")
    requests = clerk.open_tab("/pool/requests")
    expect also_asked(requests) == ["“Beds” · ann · Answered · W1"]
    requests.click("Send Beds")
    requests.click("Send it")
    expect requests.address() == "/written/2"
  })
}

test "a question that was withdrawn after it was sent is no match" {
  play(() => {
    (clerk, ann, ben) = (open_chamber(), joined("ann"), joined("ben"))
    ask_in_writing(ann, "Beds")
    _ = send_request(clerk, "Beds")
    withdraw(ann, "Beds")
    ask(ben, "Beds")
    expect also_asked_at(clerk, "/pool").is_empty() and also_asked_at(ben, "/questions").is_empty()
  })
}

test "a question that was withdrawn from a paper is only a match while it has an answer" {
  play(() => {
    (clerk, ann, ben) = (open_chamber(), joined("ann"), joined("ben"))
    ask(ann, "Beds")
    publish(clerk, set_up(clerk))
    withdraw(ann, "Beds")
    ask(ben, "Beds")
    pool = clerk.open_tab("/pool")
    expect also_asked(pool).is_empty()
    answer(clerk, 1, 1)
    expect also_asked(pool) == ["“Beds” · ann · Answered · paper 1, question 1"]
  })
}

test "three matches are listed, with the held one first, and the rest are counted" {
  play(() => {
    (clerk, ann) = (open_chamber(), joined("ann"))

    // The capitals tell them apart.
    subjects: List<Subject> = ["Beds", "bEds", "beDs", "bedS", "BEds"]
    for subject in subjects { submit(ann, subject, "On {Clock.now()}?") }
    ask_in_writing(ann, "BEDS")
    clerk.send(Server.pool.hold(holdable(clerk, 3), "Asked already"))
    requests = clerk.open_tab("/pool/requests")
    expect also_asked(requests)
      == ["“bedS” · ann · Held", "“Beds” · ann · Waiting", "“bEds” · ann · Waiting", "and 2 more"]

    for subject in subjects[..2] { withdraw(ann, subject) }
    expect also_asked(requests)
      == ["“bedS” · ann · Held", "“beDs” · ann · Waiting", "“BEds” · ann · Waiting"]
  })
}

test "a proposal marks its reworded questions, and a match that comes late doesn't stop its paper" {
  play(() => {
    (clerk, ann, ben) = (open_chamber(), joined("ann"), joined("ben"))
    for subject in ["Doctor", "Nurses", "Beds"] { ask(ann, subject) }
    clerk.send(Server.pool.hold(holdable(clerk), "Names a person"))
    reword(ann, "Doctor", wording("BEDS"))
    proposal = clerk.open_tab("/sittings/{set_up(clerk)}")
    expect proposal.texts(css("#reworded .also-asked li")) == ["“Beds” · ann · Waiting"]
    expect proposal.texts(css(".entries h3, .entries .also-asked li"))
      == ["Nurses", "Beds", "“BEDS” · ann · Held"]

    proposal.click("Publish")
    ask_in_writing(ben, "Nurses")
    wait(each(0s, 20s))
    proposal.click("Publish it")
    expect published(1) == ["Nurses", "Beds"]
  })
}

test "another member's carried question never shows as held, or outlasts its withdrawal" {
  play(() => {
    (clerk, ann, ben) = (open_chamber(), joined("ann"), joined("ben"))
    ask(ann, "Beds")
    publish(clerk, set_up(clerk))
    close_paper(clerk, 1)
    clerk.send(Server.pool.hold(holdable(clerk), "Before the courts"))
    ask(ben, "Beds")
    (pool, desk) = (clerk.open_tab("/pool"), desk_of(ben))
    expect also_asked(pool)
      == ["“Beds” · ben · Waiting", "“Beds” · ann · Held · paper 1, question 1"]
    expect also_asked(desk) == ["“Beds” · ann · Waiting · paper 1, question 1"]

    reopen_paper(clerk, 1)
    expect also_asked(pool) == ["“Beds” · ann · Held and on the paper · paper 1, question 1"]
    expect also_asked(desk) == ["“Beds” · ann · On the paper · paper 1, question 1"]

    withdraw(ann, "Beds")
    expect also_asked(pool) == ["“Beds” · ann · Held and withdrawn · paper 1, question 1"]
    expect also_asked(desk).is_empty()

    answer(clerk, 1, 1)
    for tab in [pool, desk] {
      expect also_asked(tab) == ["“Beds” · ann · Answered · paper 1, question 1"]
    }
  })
}

test "a held question that was then answered comes after those that are waiting" {
  play(() => {
    (clerk, ann, ben) = (open_chamber(), joined("ann"), joined("ben"))
    ask(ann, "Beds")
    publish(clerk, set_up(clerk))
    close_paper(clerk, 1)
    clerk.send(Server.pool.hold(holdable(clerk), "Before the courts"))
    reopen_paper(clerk, 1)
    answer(clerk, 1, 1)
    close_paper(clerk, 1)
    for _ in 0..2 { submit(ben, "Beds", "How soon?") }

    lines: List<Text> = ["“Beds” · ben · Waiting", "“Beds” · ann · Answered · paper 1, question 1"]
    expect also_asked_at(clerk, "/pool") == lines + lines
    expect also_asked_at(ben, "/questions") == lines + lines
  })
}

test "a member's matches don't show which of another's published questions was submitted first" {
  play(() => {
    (clerk, ann, ben) = (open_chamber(), joined("ann"), joined("ben"))
    subjects: List<Subject> = each(["Beds", "BEDS"], ["BEDS", "Beds"])
    for subject in subjects { ask(ann, subject) }
    ann.send(Server.questions.move(own(ann, "BEDS").version.serial, none))
    publish(clerk, set_up(clerk))
    ask(ben, "beds")
    expect own(ben, "beds").also_asked?.matches.map(it => copy it.subject) == ["Beds", "BEDS"]
  })
}

// These grow the most when they're made plain or saved, and an index's key has a limit. The last
// leaves nothing at all.
test "a question is published and matched whatever characters it's made of" {
  play(() => {
    (clerk, ann, ben) = (open_chamber(), joined("ann"), joined("ben"))
    piece = each("\u{1d160}", "\u{1d160}\u{0}\u{0}", "\u{390}", "\u{fdfa}", "\u{0}", "\u{ad}")
    text = QuestionText.of(piece.repeat(1_000 / piece.char_count())) else never
    submit(ann, "Beds", text)
    publish(clerk, set_up(clerk))
    submit(ann, "Wards", text)
    set_in_writing(ann, "Wards")
    _ = send_request(clerk, "Wards")
    submit(ben, "Nurses", text)
    expect own(ben, "Nurses").also_asked?.matches.map(it => copy it.subject) == ["Wards", "Beds"]
  })
}

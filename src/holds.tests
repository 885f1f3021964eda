// A hold lasts until the clerk ends it, whatever its member does.
import calls { Seen }
import test_tabs { css }
import server/scenarios { TestClient, wait }
import ./callers { id_of, joined }
import ./chamber {
  ask, change_minister, health, holdable, open_chamber, own, proposed, published, reword, set_up,
  transport, withdraw, wording,
}
import ./main { play }
import ./model { Reason, Wording }
import ./pool { PoolQuestion, Ruling }
import ./people
import ./proposals
import ./questions

with scenarios

// Ann submits "Doctor" and then Ben submits "Beds", and the clerk holds Ann's. Returns the clerk,
// Ann and Ben.
fn hold_doctor() -> (TestClient, TestClient, TestClient) {
  (clerk, ann, ben) = (open_chamber(), joined("ann"), joined("ben"))
  ask(ann, "Doctor")
  wait(1m)
  ask(ben, "Beds")
  hold_for(clerk, "Names a person")
  (clerk, ann, ben)
}

// Ann's first question, as the clerk sees it.
fn pooled(clerk: TestClient) -> PoolQuestion { copy clerk.send(Server.pool.list())[0] }

fn hold_for(clerk: TestClient, reason: Reason) {
  clerk.send(Server.pool.hold(holdable(clerk), reason))
}

fn look(clerk: TestClient) -> Seen<Ruling> {
  Seen.of(pooled(clerk).ruling else panic("it isn't held"))
}

const spaced = Wording { minister_id: health, subject: "Doctor", text: "What about Doctor? " }

const rewordings: List<Wording> = [
  spaced,
  Wording { ..wording("Doctor"), subject: "Dr" },
  wording("Doctor", to: transport),
]

test "a held question stays off the list when its text, its subject or its minister is changed" {
  play(() => {
    (clerk, ann, _) = hold_doctor()
    new = each(rewordings)
    reword(ann, "Doctor", new)
    expect proposed(clerk, set_up(clerk)) == ["Beds"]
    expect own(ann, new.subject).hold_reason == "Names a person"
  })
}

test "a reworded question waits for the clerk, who can hold it again" with test_tabs {
  play(() => {
    (clerk, ann, _) = hold_doctor()
    (office, desk) = (clerk.open_tab("/pool"), ann.open_tab("/questions", browser: "ann"))
    expect not office.is_visible("Hold Doctor")
    desk.click("Reword Doctor")
    desk.type("Question", spaced.text)
    desk.click("Save")
    expect desk.texts(css(".ranking .alert p")) == [
      "Held by the clerk: Names a person",
      "You've reworded it, and it's waiting for the clerk to look again.",
    ]

    office.reload()
    expect office.texts(css("tbody .badge")) == ["Held, reworded", "Waiting"]
    office.click("Hold Doctor")
    office.type(css("dialog textarea"), "Still names a person")
    office.click("Hold it")
    expect office.texts(css("tbody .badge")) == ["Held", "Waiting"]
    desk.reload()
    expect desk.texts(css(".ranking .alert p"))
      == ["Held by the clerk: Still names a person", "If you reword it, the clerk will look again."]
  })
}

test "only a change of wording is a rewording, and it moves neither the rank nor the wait" {
  play(() => {
    (clerk, ann, _) = hold_doctor()
    ask(ann, "Nurses")
    ann.send(Server.questions.move(1, none))
    reword(ann, "Doctor", wording("Doctor"))
    before = pooled(clerk)
    expect before.status is :held and before.choice == 2

    // Going back to the words that were held doesn't undo it.
    for new in [spaced, spaced, wording("Doctor")] {
      reword(ann, "Doctor", new)
      expect pooled(clerk).status is :held_reworded
    }

    expect pooled(clerk) == PoolQuestion { ..before, status: :held_reworded }
  })
}

test "Release doesn't end a hold whose wording or reason changed under the clerk" with test_tabs {
  play(() => {
    (clerk, ann, _) = hold_doctor()
    office = clerk.open_tab("/pool")
    is_reworded = each(true, false)
    if is_reworded { reword(ann, "Doctor", spaced) } else { hold_for(clerk, "Before the courts") }
    newer = pooled(clerk)

    // The server refuses if the page hasn't heard of the change yet, and otherwise the page does.
    (delay, message) = each(
      (0s, if is_reworded { "has reworded it" } else { "held for another reason" }),
      (20s, "this has changed since you opened it"),
    )
    wait(delay)
    office.click("Release Doctor")
    expect pooled(clerk) == newer and office.has_text(css("body"), message)
    office.click("Release Doctor")
    expect office.texts(css("tbody .badge")) == ["Waiting", "Waiting"]
  })
}

test "a release is refused until the clerk has seen the latest wording and reason" {
  play(() => {
    (clerk, ann, _) = hold_doctor()
    before_rewording = look(clerk)
    reword(ann, "Doctor", each(rewordings))
    expect clerk.send(Server.pool.release(before_rewording)) fails e
      and e.message == "The member has reworded it since you saw it. Read it again."

    before_ruling = look(clerk)
    hold_for(clerk, "Before the courts")
    expect clerk.send(Server.pool.release(before_ruling)) fails e
      and e.message == "It has been held for another reason since you saw it. Read it again."
    expect pooled(clerk).ruling?.reason == "Before the courts"

    latest = look(clerk)
    expect ann.send(Server.pool.release(latest)) fails e and e.kind is :forbidden
    clerk.send(Server.pool.release(latest))
    released = pooled(clerk)
    expect released.status is :waiting
    for seen in [latest, before_rewording] { clerk.send(Server.pool.release(seen)) }
    expect pooled(clerk) == released
  })
}

test "Hold doesn't replace a hold that was made from another window" with test_tabs {
  play(() => {
    (clerk, ann) = (open_chamber(), joined("ann"))
    ask(ann, "Doctor")
    office = clerk.open_tab("/pool")
    office.click("Hold Doctor")
    office.type(css("dialog textarea"), "Names a person")
    hold_for(clerk, "Before the courts")

    // The server refuses if the page hasn't heard of the change yet, and otherwise the page does.
    (delay, message) = each((0s, "Its hold has changed"), (20s, "has changed since you opened it"))
    wait(delay)
    office.click("Hold it")
    expect own(ann, "Doctor").hold_reason == "Before the courts"
    expect office.has_text(css("dialog"), message)
    expect office.has_text(css("dialog"), "Held: Before the courts")
    office.click("Hold it")
    expect own(ann, "Doctor").hold_reason == "Names a person"
  })
}

test "a hold is refused if the question has since been released, held again or reworded and back" {
  play(() => {
    (clerk, ann, _) = hold_doctor()
    (older_view, change) = (holdable(clerk), each(1, 2, 3))
    match change {
      1 => clerk.send(Server.pool.release(look(clerk)))
      2 => hold_for(clerk, "Before the courts")
      else => for new in [spaced, wording("Doctor")] { reword(ann, "Doctor", new) }
    }

    newer = pooled(clerk)
    expect clerk.send(Server.pool.hold(older_view, "It's rude.")) fails e
      and e.message.starts_with(if change == 1 { "It has been released" } else { "Its hold has" })
    expect pooled(clerk) == newer
  })
}

test "a new holder of the office doesn't stop a release" {
  play(() => {
    (clerk, _, _) = hold_doctor()
    seen = look(clerk)
    change_minister(clerk, health, holder: "Cal")
    clerk.send(Server.pool.release(seen))
    expect pooled(clerk).status is :waiting
  })
}

// The subjects that a sitting's proposal lists as reworded.
fn reworded(clerk: TestClient, sitting: Int) -> List<Text> {
  clerk.send(Server.proposals.show(sitting)).reworded.map(it => Text(it.entry.printed.subject))
}

test "the clerk releases a reworded question from a sitting's proposal" with test_tabs {
  play(() => {
    (clerk, ann, _) = hold_doctor()
    office = clerk.open_tab("/sittings/{set_up(clerk, places: 2, attending: [health])}")
    expect not office.is_visible("Held, reworded")
    reword(ann, "Doctor", spaced)
    office.reload()
    expect office.texts(css(".entries h3")) == ["Beds"]
    expect office.texts(css("#reworded h3")) == ["Doctor"]
    expect office.has_text(css("#reworded"), "Held: Names a person")

    office.click("Release Doctor")
    expect office.texts(css(".entries h3")) == ["Doctor", "Beds"]
    expect not office.is_visible("Held, reworded")
  })
}

test "the clerk holds a question again from a proposal, or publishes without it" with test_tabs {
  play(() => {
    (clerk, ann, _) = hold_doctor()
    reword(ann, "Doctor", spaced)
    expect reworded(clerk, set_up(clerk, day: 9, attending: [transport])).is_empty()
    sitting = set_up(clerk, places: 2, attending: [health])
    office = clerk.open_tab("/sittings/{sitting}")
    office.click("Hold Doctor")
    office.type(css("dialog textarea"), "Still names a person")
    office.click("Hold it")
    expect pooled(clerk).status is :held and not office.is_visible("Held, reworded")
    expect own(ann, "Doctor").hold_reason == "Still names a person"
    reword(ann, "Doctor", spaced)
    expect pooled(clerk).status is :held and reworded(clerk, sitting).is_empty()

    // Nor does a rewording that comes while the clerk is confirming stop them.
    office.click("Publish")
    reword(ann, "Doctor", wording("Doctor"))
    wait(each(0s, 20s))
    expect reworded(clerk, sitting) == ["Doctor"]
    office.click("Publish it")
    expect published(1) == ["Beds"]
  })
}

test "a proposal lists a reworded question just if releasing it would make it eligible" {
  play(() => {
    (clerk, ann, _) = hold_doctor()
    reword(ann, "Doctor", wording("Doctor", to: transport))
    sitting = set_up(clerk, attending: [transport])
    expect reworded(clerk, sitting) == ["Doctor"]
    expect reworded(clerk, set_up(clerk, attending: [health])).is_empty()
    match each(1, 2, 3) {
      1 => withdraw(ann, "Doctor")
      2 => clerk.send(Server.people.set_left(id_of(clerk, "ann"), true))
      else => clerk.send(Server.people.set_role(id_of(clerk, "ann"), :clerk))
    }

    expect reworded(clerk, sitting).is_empty()
  })
}

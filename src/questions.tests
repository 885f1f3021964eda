import test_tabs { css }
import server/scenarios { anonymous, kill, start, wait }
import ./callers { joined, signed_in }
import ./chamber {
  ask, ask_in_writing, close_paper, health, open_chamber, own, publish, send_request, set_up,
  transport, waiting, withdraw, wording,
}
import ./main { play }

with scenarios

test "a member submits, rewords and withdraws a question" with test_tabs {
  play(() => {
    _ = open_chamber()
    tab = joined("ann").open_tab("/questions")
    expect tab.is_visible("You have no questions waiting.")
    tab.click("Ask a question")
    tab.type("To", "Minister for Transport")
    tab.type("Subject", "Ferries")
    tab.type("Question", "Why was the ferry late?")
    tab.click("Submit")
    expect tab.texts(css(".ranking .byline"))
      == ["To the Minister for Transport · submitted Mar 1, 2027"]
    tab.click("Ask a question")
    expect tab.value("Subject") == ""
    tab.click("Cancel")

    wait(48h)
    tab.click("Reword Ferries")
    tab.type(css("dialog textarea"), "Why is the ferry always late?")
    tab.click("Save")
    expect tab.texts(css(".ranking .wording")) == ["Why is the ferry always late?"]
    expect tab.has_text(css(".ranking .byline"), "Mar 1, 2027")

    tab.click("Withdraw Ferries")
    tab.click("Withdraw it")
    expect tab.count(css(".ranking h3")) == 0 and tab.texts(css("#finished h3")) == ["Ferries"]
  })
}

test "Withdraw says what will stay public, and does nothing if it's canceled" with test_tabs {
  play(() => {
    (clerk, ann) = (open_chamber(), joined("ann"))
    ask(ann, "Beds")
    publish(clerk, set_up(clerk))
    ask_in_writing(ann, "Wards")
    expect send_request(clerk, "Wards") == 1
    ask(ann, "Nurses")

    warnings: List<(Str, Text)> = [
      (
        "Beds",
        "It will stay on the paper, marked as withdrawn, and costs you no turn. This can't be undone.",
      ),
      (
        "Wards",
        "It will stay public, marked as withdrawn, and won't be answered. This can't be undone.",
      ),
      ("Nurses", "This can't be undone."),
    ]
    (before, tab) = (ann.send(Server.questions.desk()), ann.open_tab("/questions"))
    for (subject, warning) in warnings {
      tab.click("Withdraw {subject}")
      expect tab.texts(css("dialog p")) == [warning]
      tab.click("Cancel")
    }

    expect ann.send(Server.questions.desk()) == before
  })
}

test "a member ranks their questions, and a new one goes last" with test_tabs {
  play(() => {
    (_, ann) = (open_chamber(), joined("ann"))
    for subject in ["Beds", "Nurses", "Dentists"] { ask(ann, subject) }
    tab = ann.open_tab("/questions")
    tab.set_network(:late_request(2s))
    for key in ["space", "arrowup", "arrowup", "space"] { tab.press_in("Move Dentists", key) }
    expect tab.texts(css(".ranking h3")) == ["Dentists", "Beds", "Nurses"]
    expect tab.texts(css(".ranking .numeral")) == ["1", "2", "3"]
    wait(5s)
    ask(ann, "Midwives")
    expect waiting(ann) == ["Dentists", "Beds", "Nurses", "Midwives"]
    ann.send(Server.questions.move(1, none))
    expect waiting(ann) == ["Dentists", "Nurses", "Midwives", "Beds"]
  })
}

test "a move is refused if either question is no longer waiting, or they're the same one" {
  play(() => {
    (_, ann) = (open_chamber(), joined("ann"))
    for subject in ["Beds", "Nurses", "Dentists"] { ask(ann, subject) }
    ann.send(Server.questions.withdraw(Seen.of(own(ann, "Beds").version)))
    expect ann.send(each(Server.questions.move(1, 3), Server.questions.move(3, 1))) fails e
      and e.message.contains("have changed")
    expect ann.send(Server.questions.move(2, 2)) fails e and e.message.contains("ahead of itself")
    expect waiting(ann) == ["Nurses", "Dentists"]
  })
}

test "a mistake is explained, and what was typed stays" with test_tabs {
  play(() => {
    _ = open_chamber()
    tab = joined("ann").open_tab("/questions")
    tab.click("Ask a question")
    tab.type("To", "Minister for Health")
    tab.type("Subject", "Beds")
    tab.type("Question", "?".repeat(1_001))
    tab.click("Submit")
    expect tab.is_visible("Write your question, in up to 1,000 characters.")
    expect tab.value("Subject") == "Beds"
  })
}

test "a question is submitted once, whatever the network does, and outlasts a restart"
    with test_tabs {
  play(() => {
    (_, ann) = (open_chamber(), joined("ann"))
    tab = ann.open_tab("/questions")
    tab.click("Ask a question")
    tab.type("To", "Minister for Health")
    tab.type("Subject", "Beds")
    tab.type("Question", "How many beds?")
    tab.set_network(each(:lost_request(1), :lost_reply(1), :repeat(5s)))
    tab.click("Submit")
    wait(45s)
    kill()
    start([])
    expect waiting(ann) == ["Beds"]
  })
}

test "a question needs a member, and a minister who's in office" {
  play(() => {
    (clerk, ann) = (open_chamber(), joined("ann"))
    clerk.send(Server.ministers.set_retired(transport, true))
    expect ask(ann, "Ferries", to: transport) fails e and e.message.contains("has been retired")
    expect ask(ann, "Ferries", to: 99) fails e and e.message == "There's no such minister."
    expect ask(clerk, "Beds", to: health) fails e and e.message == "Only members ask questions."
    expect ask(anonymous(), "Beds") fails e and e.kind is :signed_out
  })
}

test "a member can have 300 unpublished questions, and a withdrawn one counts for a year" {
  set_time_limit(2m)
  play(() => {
    (clerk, ann, bo) = (open_chamber(), joined("ann"), joined("bo"))
    for subject in ["Beds", "Nurses"] { ask(ann, subject) }
    for _ in 2..300 { ask(ann, "Wards") }
    expect ask(ann, "Ferries") fails e and e.message.contains("up to 300 unpublished questions")
    ask(bo, "Ferries")
    withdraw(ann, "Nurses")
    expect ask(ann, "Ferries") fails e and e.kind is :invalid

    // Publishing one makes room, even if it comes back.
    publish(clerk, set_up(clerk, places: 1))
    close_paper(clerk, 1)
    ask(ann, "Ferries")

    wait(24h * 364)
    expect ask(signed_in("ann"), "Buses") fails e and e.kind is :invalid
    wait(24h)
    ask(signed_in("ann"), "Buses")
    expect ask(signed_in("ann"), "Roads") fails e and e.kind is :invalid
  })
}

test "a member can't reword or withdraw another's question" {
  play(() => {
    (_, ann, bo) = (open_chamber(), joined("ann"), joined("bo"))
    ask(ann, "Beds")
    seen = own(ann, "Beds").version
    change = Edit.of(seen.wording, wording("Nurses"))
    expect bo.send(Server.questions.reword(seen.serial, change)) fails e and e.kind is :not_found
    expect bo.send(Server.questions.withdraw(Seen.of(seen))) fails e and e.kind is :not_found
    expect waiting(ann) == ["Beds"] and waiting(bo).is_empty()
  })
}

test "a screen that's out of date can't withdraw a reworded question, or reword a withdrawn one" {
  play(() => {
    (_, ann) = (open_chamber(), joined("ann"))
    ask(ann, "Beds")
    seen = own(ann, "Beds").version
    _ = ann.send(Server.questions.reword(1, Edit.of(seen.wording, wording("Nurses"))))
    expect ann.send(Server.questions.withdraw(Seen.of(seen))) fails e
      and e.code == "changed_elsewhere"

    ann.send(Server.questions.withdraw(Seen.of(own(ann, "Nurses").version)))
    expect ann.send(Server.questions.reword(1, Edit.of(wording("Nurses"), wording("Beds")))) fails e
      and e.message == "You've withdrawn this question."
  })
}

test "a move puts a question where it was dropped, using only the ranks that were waiting" (
  gaps: [u8; 5],
  from: u8,
  to: u8,
) {
  var waiting_ones = List<Filed>(), rank = 0
  for at, gap in gaps {
    rank += 1 + gap
    question = Question { wording: wording("Beds"), submitted_at: Moment.epoch(), rank }
    waiting_ones.push(Filed { id: ("ann", 5 - at), question })
  }

  var expected = waiting_ones.map(it => it.id.1)
  moved = expected.remove(from % 5)
  before = copy expected.get(to % 5)
  expected.insert(to % 5, moved)

  saved = reranked(waiting_ones, moved, before).sorted_by(it => it.question.rank)
  expect saved.map(it => it.id.1) == expected
  expect saved.map(it => it.question.rank) == waiting_ones.map(it => it.question.rank)
}

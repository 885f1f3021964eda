import test_tabs { becomes_true, css, open_tab }
import server/scenarios { anonymous, wait }
import ./callers { joined }
import ./chamber {
  answer, ask, close_paper, correct_answer, health, open_chamber, outcomes, own, proposed, publish,
  published, remove_answer, reopen_paper, set_up, transport, waiting, withdraw,
}
import ./main { play }
import ./papers
import ./questions
import ./turns

with scenarios

test "the clerk records a sitting, and a visitor sees what became of each question" with test_tabs {
  play(() => {
    (clerk, ann, bo) = (open_chamber(), joined("ann"), joined("bo"))
    for subject in ["A1", "A2", "A3"] { ask(ann, subject) }
    for subject in ["B1", "B2"] { ask(bo, subject, to: transport) }
    publish(clerk, set_up(clerk, day: 2, places: 5))
    withdraw(ann, "A2")
    wait(24h)

    (office, visitor) = (clerk.open_tab("/sittings"), open_tab("/", browser: "visitor"))
    expect office.is_visible("Tuesday, March 2, 2027 · 4 to be asked · 1 withdrawn")
    office.click("Record answers")
    expect not office.is_visible("Record answer 3")
    for number in [1, 2] {
      office.type("Answer to question {number}", "In the spring.")
      office.click("Record answer {number}")
    }

    office.click("Remove answer 1")
    office.click("Remove it")
    office.click("Close the sitting")
    expect office.has_text(css("dialog"), "Questions 1, 4, and 5 will be marked as not reached")
    office.click("Yes, go ahead")
    office.click("Correct answer 2")
    office.type("Answer", "In the autumn.")
    office.click("Save")

    visitor.reload()
    expect visitor.texts(css("#tally")) == ["1 answered · 3 not reached · 1 withdrawn"]
    expect visitor.texts(css("#q2 .answer p"))
      == ["Tess answered (corrected on Mar 2, 2027)", "In the autumn."]
    expect visitor.has_text(css("#q3"), "By the member, on Mar 1, 2027")
    expect visitor.has_text(css("#q4"), "Returned to the pool")
    expect not visitor.is_visible("Record answers")

    expect ann.open_tab("/questions", browser: "ann").is_visible("You've had 0 turns")
    expect bo.open_tab("/questions", browser: "bo").is_visible("You've had 1 turn")
    withdraw(ann, "A3")
    publish(clerk, set_up(clerk, day: 9))
    visitor.visit("/papers/1")
    expect visitor.has_text(css("#q4"), "Carried forward to paper 2, question 2")
    expect visitor.has_text(css("#q5"), "Withdrawn later, on Mar 2, 2027")
    visitor.click("paper 2, question 2")
    expect visitor.has_text(css("#q2"), "Carried forward from paper 1, question 4")
  })
}

test "a sitting that's called off returns every question, as its member sees" with test_tabs {
  play(() => {
    (clerk, ann) = (open_chamber(), joined("ann"))
    ask(ann, "Beds")
    publish(clerk, set_up(clerk, day: 9))
    (office, desk) =
      (clerk.open_tab("/sittings/record/1"), ann.open_tab("/questions", browser: "ann"))
    expect not office.is_visible("Record answer 1")
    office.click("Call off the sitting")
    office.click("Yes, go ahead")
    expect becomes_true(15s, () => desk.texts(css(".ranking h3")) == ["Beds"])
    expect desk.has_text(css(".ranking .standing"), "paper 1, question 1")
    desk.visit("/")
    expect desk.is_visible("This sitting was called off · 1 not reached")
    desk.visit("/papers")
    expect desk.texts(css("tbody td:last-child")) == ["Called off"]
    office.click("Reopen")
    expect outcomes(1) == [:to_be_asked]
  })
}

test "an answer costs a turn, and an unreached question comes back without one" {
  play(() => {
    (clerk, ann, bo, cy) = (open_chamber(), joined("ann"), joined("bo"), joined("cy"))
    for subject in ["A1", "A2"] { ask(ann, subject) }
    for subject in ["B1", "B2"] { ask(bo, subject) }
    ask(cy, "C1")
    publish(clerk, set_up(clerk, places: 2))
    answer(clerk, 1, 1)
    close_paper(clerk, 1)
    expect outcomes(1) == [:answered, :not_reached]
    expect waiting(ann) == ["A2"] and waiting(bo) == ["B1", "B2"]

    // Bo still has no turns and has waited longer than Cy. Ann has waited longest, but had a turn.
    publish(clerk, set_up(clerk, day: 8, places: 5))
    expect published(2) == ["B1", "C1", "A2", "B2"]
    expect outcomes(1) == [:answered, :not_reached]
    expect anonymous().send(Server.papers.one(1)).entries[1].carried_to
      == Place { paper: 2, number: 1 }
    expect anonymous().send(Server.papers.one(2)).entries.map(it => it.carried_from)
      == [Place { paper: 1, number: 2 }, none, none, none]
  })
}

test "a question that's carried twice links to the papers on either side" {
  play(() => {
    (clerk, ann) = (open_chamber(), joined("ann"))
    ask(ann, "Beds")
    for number in 1..=3 {
      publish(clerk, set_up(clerk))
      close_paper(clerk, number)
    }

    entries = [1, 2, 3].map(number => anonymous().send(Server.papers.one(number)).entries[0])
    expect entries.map(it => it.carried_from?.paper) == [none, 1, 2]
    expect entries.map(it => it.carried_to?.paper) == [2, 3, none]
  })
}

test "an unreached question returns to its rank, though the others were moved meanwhile" {
  play(() => {
    (clerk, ann) = (open_chamber(), joined("ann"))
    ask(ann, "Beds")
    ask(ann, "Ferries", to: transport)
    ask(ann, "Wards")
    publish(clerk, set_up(clerk, attending: [transport]))
    ann.send(Server.questions.move(3, 1))
    close_paper(clerk, 1)
    expect waiting(ann) == ["Wards", "Ferries", "Beds"]
    expect not own(ann, "Ferries").may_reword
  })
}

test "a withdrawn question costs no turn and doesn't come back, unless it had been asked" {
  play(() => {
    (clerk, ann, bo) = (open_chamber(), joined("ann"), joined("bo"))
    for subject in ["B1", "B2"] { ask(bo, subject) }
    for subject in ["A1", "A2"] { ask(ann, subject) }
    publish(clerk, set_up(clerk, day: 2, places: 2))
    withdraw(ann, "A1")
    expect answer(clerk, 1, 1) fails e and e.message.contains("from the day of the sitting")
    wait(24h)
    withdraw(bo, "B1")
    expect answer(clerk, 1, 2) fails e and e.message.contains("withdrawn before the sitting")
    answer(clerk, 1, 1)
    close_paper(clerk, 1)
    expect outcomes(1) == [:answered, :withdrawn]
    expect proposed(clerk, set_up(clerk, day: 9)) == ["A2", "B2"]
  })
}

test "an answered question can't be answered again or withdrawn, until the answer is removed" {
  play(() => {
    (clerk, ann) = (open_chamber(), joined("ann"))
    ask(ann, "Beds")
    publish(clerk, set_up(clerk))
    answer(clerk, 1, 1)
    expect answer(clerk, 1, 1) fails e and e.message.contains("already been recorded")
    expect answer(clerk, 1, each(0, 2, Int.min_value())) fails e and e.kind is :not_found
    expect withdraw(ann, "Beds") fails e and e.message.contains("has been answered")
    remove_answer(clerk, 1, 1)
    withdraw(ann, "Beds")
    expect outcomes(1) == [:withdrawn]
  })
}

test "a closed sitting takes only corrections, and can be reopened until the next is published" {
  play(() => {
    (clerk, ann) = (open_chamber(), joined("ann"))
    for subject in ["Beds", "Nurses", "Wards"] { ask(ann, subject) }
    publish(clerk, set_up(clerk))
    answer(clerk, 1, 1)
    expect clerk.send(Server.proceedings.close(1, Seen.of([1, 2, 3]))) fails e
      and e.code == "changed_elsewhere"
    close_paper(clerk, 1)
    expect answer(clerk, 1, 2) fails e and e.message == closed_message
    expect remove_answer(clerk, 1, 1) fails e and e.message == closed_message

    reopen_paper(clerk, 1)
    answer(clerk, 1, 2)
    correct_answer(clerk, 1, 2, "Aye.")
    close_paper(clerk, 1)
    publish(clerk, set_up(clerk))
    expect published(2) == ["Wards"]
    expect reopen_paper(clerk, 1) fails e and e.message.contains("Only the latest")
    correct_answer(clerk, 1, 1, "No.")
    expect anonymous()
        .send(Server.papers.one(1)).entries
        .map(it => (it.answer?.text, it.answer?.corrected_on is not none))
      == [("No.", true), ("Aye.", false), (none, false)]
    expect ann.send(Server.questions.desk()).finished.map(it => it.version.serial) == [2, 1]
  })
}

test "a question that's withdrawn after it came back isn't revived by reopening its paper" {
  play(() => {
    (clerk, ann) = (open_chamber(), joined("ann"))
    ask(ann, "Beds", to: health)
    publish(clerk, set_up(clerk, day: 9))
    close_paper(clerk, 1)
    withdraw(ann, "Beds")
    expect outcomes(1) == [:not_reached]
    reopen_paper(clerk, 1)
    expect outcomes(1) == [:withdrawn]
  })
}

test "a question that was withdrawn before a sitting went ahead isn't shown as not reached" {
  play(() => {
    (clerk, ann) = (open_chamber(), joined("ann"))
    ask(ann, "Beds")
    publish(clerk, set_up(clerk, day: 3))
    close_paper(clerk, 1)
    withdraw(ann, "Beds")
    reopen_paper(clerk, 1)
    wait(48h)
    close_paper(clerk, 1)
    expect outcomes(1) == [:withdrawn]
    expect anonymous().send(Server.turns.list()).map(it => it.not_reached) == [0]
  })
}

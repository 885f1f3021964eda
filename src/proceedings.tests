import server/scenarios { anonymous, wait }
import ./account { joined }
import ./chamber {
  answer, ask, close_paper, health, open_chamber, outcomes, own, proposed, publish, published,
  set_up, transport, waiting, withdraw,
}
import ./main { play }
import ./papers
import ./questions

with scenarios

test "an answer costs a turn, and an unreached question comes back without one" {
  play(() => {
    (clerk, ann, bo, cy) = (open_chamber(), joined("ann"), joined("bo"), joined("cy"))
    for subject in ["A1", "A2"] { ask(ann, subject) }
    for subject in ["B1", "B2"] { ask(bo, subject) }
    ask(cy, "C1")
    publish(clerk, set_up(clerk, places: 2))
    answer(clerk, 1, 1)
    close_paper(clerk, 1)
    expect outcomes(1) == [:answered, :not_reached]
    expect waiting(ann) == ["A2"] and waiting(bo) == ["B1", "B2"]

    // Bo still has no turns and has waited longer than Cy. Ann has waited longest, but had a turn.
    publish(clerk, set_up(clerk, day: 8, places: 5))
    expect published(2) == ["B1", "C1", "A2", "B2"]
    expect outcomes(1) == [:answered, :not_reached]
    expect anonymous().send(Server.papers.one(1)).entries[1].carried_to
      == Place { paper: 2, number: 1 }
    expect anonymous().send(Server.papers.one(2)).entries.map(it => it.carried_from)
      == [Place { paper: 1, number: 2 }, none, none, none]
  })
}

test "an unreached question returns to its rank, though the others were moved meanwhile" {
  play(() => {
    (clerk, ann) = (open_chamber(), joined("ann"))
    ask(ann, "Beds")
    ask(ann, "Ferries", to: transport)
    ask(ann, "Wards")
    publish(clerk, set_up(clerk, attending: [transport]))
    ann.send(Server.questions.move(3, 1))
    close_paper(clerk, 1)
    expect waiting(ann) == ["Wards", "Ferries", "Beds"]
    expect not own(ann, "Ferries").may_reword
  })
}

test "a withdrawn question costs no turn and doesn't come back, unless it had been asked" {
  play(() => {
    (clerk, ann, bo) = (open_chamber(), joined("ann"), joined("bo"))
    for subject in ["B1", "B2"] { ask(bo, subject) }
    for subject in ["A1", "A2"] { ask(ann, subject) }
    publish(clerk, set_up(clerk, day: 2, places: 2))
    withdraw(ann, "A1")
    expect answer(clerk, 1, 1) fails e and e.message.contains("from the day of the sitting")
    wait(24h)
    withdraw(bo, "B1")
    expect answer(clerk, 1, 2) fails e and e.message.contains("withdrawn before the sitting")
    answer(clerk, 1, 1)
    close_paper(clerk, 1)
    expect outcomes(1) == [:answered, :withdrawn]
    expect proposed(clerk, set_up(clerk, day: 9)) == ["A2", "B2"]
  })
}

test "an answered question can't be answered again or withdrawn, until the answer is removed" {
  play(() => {
    (clerk, ann) = (open_chamber(), joined("ann"))
    ask(ann, "Beds")
    publish(clerk, set_up(clerk))
    answer(clerk, 1, 1)
    expect answer(clerk, 1, 1) fails e and e.message.contains("already been recorded")
    expect answer(clerk, 1, each(0, 2, Int.min_value())) fails e and e.kind is :not_found
    expect withdraw(ann, "Beds") fails e and e.message.contains("has been answered")
    clerk.send(Server.proceedings.remove_answer(Place { paper: 1, number: 1 }, Seen.of("Yes.")))
    withdraw(ann, "Beds")
    expect outcomes(1) == [:withdrawn]
  })
}

test "a closed sitting takes only corrections, and can be reopened until the next is published" {
  play(() => {
    (clerk, ann, first) = (open_chamber(), joined("ann"), Place { paper: 1, number: 1 })
    for subject in ["Beds", "Nurses", "Wards"] { ask(ann, subject) }
    publish(clerk, set_up(clerk))
    answer(clerk, 1, 1)
    expect clerk.send(Server.proceedings.close(1, Seen.of([1, 2, 3]))) fails e
      and e.code == "changed_elsewhere"
    close_paper(clerk, 1)
    expect answer(clerk, 1, 2) fails e and e.message == closed_message
    expect clerk.send(Server.proceedings.remove_answer(first, Seen.of("Yes."))) fails e
      and e.message == closed_message

    clerk.send(Server.proceedings.reopen(1))
    answer(clerk, 1, 2)
    close_paper(clerk, 1)
    publish(clerk, set_up(clerk))
    expect published(2) == ["Wards"]
    expect clerk.send(Server.proceedings.reopen(1)) fails e
      and e.message.contains("Only the latest")
    _ = clerk.send(Server.proceedings.correct_answer(first, Edit.of("Yes.", "No.")))
    expect anonymous().send(Server.papers.one(1)).entries[0].answer?.text == "No."
  })
}

test "a question that's withdrawn after it came back isn't revived by reopening its paper" {
  play(() => {
    (clerk, ann) = (open_chamber(), joined("ann"))
    ask(ann, "Beds", to: health)
    publish(clerk, set_up(clerk, day: 9))
    close_paper(clerk, 1)
    withdraw(ann, "Beds")
    expect outcomes(1) == [:not_reached]
    clerk.send(Server.proceedings.reopen(1))
    expect outcomes(1) == [:withdrawn]
  })
}

import test_tabs { css }
import server/scenarios
import ./callers { invited, joined }
import ./chamber {
  answer, ask, close_paper, holdable, open_chamber, own, proposed, publish, reword, set_up,
  transport, withdraw, wording,
}
import ./main { play }
import ./people
import ./questions

with scenarios

test "the pool has each waiting question, with its member's rank and its status" with test_tabs {
  play(() => {
    (clerk, ann, (bo, bo_id)) = (open_chamber(), joined("ann"), invited("bo"))
    tab = clerk.open_tab("/pool")
    expect tab.is_visible("No questions are waiting.")
    for subject in ["A1", "A2", "A3", "A4"] { ask(ann, subject) }
    ask(ann, "A5", to: transport)
    publish(clerk, set_up(clerk, places: 2))
    answer(clerk, 1, 1)
    close_paper(clerk, 1)
    withdraw(ann, "A3")
    ann.send(Server.questions.move(5, 2))
    ask(bo, "B1")
    clerk.send(Server.people.set_left(bo_id, true))
    clerk.send(Server.ministers.set_retired(transport, true))

    tab.reload()
    expect tab.texts(css("tbody strong")) == ["A2", "A4", "A5", "B1"]
    expect tab.texts(css("tbody td:nth-child(3)")) == ["2", "3", "1", "1"]
    expect tab.texts(css("tbody .badge"))
      == ["Carried forward", "Waiting", "Office retired", "Member has left"]
    expect ann.open_tab("/questions", browser: "ann")
      .has_text(css(".ranking .alert"), "has been retired")
  })
}

test "a held question gives way to the member's next, until it's released" with test_tabs {
  play(() => {
    (clerk, ann) = (open_chamber(), joined("ann"))
    for subject in ["Beds", "Nurses"] { ask(ann, subject) }
    sitting = set_up(clerk, places: 1)
    office = clerk.open_tab("/sittings/{sitting}")
    office.click("Hold Beds")
    office.type(css("dialog textarea"), "It's before the courts.")
    office.click("Hold it")
    expect office.texts(css(".entries h3")) == ["Nurses"]
    expect ann.open_tab("/questions", browser: "ann")
      .has_text(css(".ranking .alert"), "It's before the courts.")

    // Saving the same words isn't a rewording.
    reword(ann, "Beds", wording("Beds"))
    expect proposed(clerk, sitting) == ["Nurses"]
    new = wording(each("Beds", "Wards"))
    reword(ann, "Beds", new)
    expect proposed(clerk, sitting) == ["Nurses"]
    office.visit("/pool")
    office.click("Release {new.subject}")
    expect proposed(clerk, sitting) == [new.subject] and own(ann, new.subject).hold_reason is none
  })
}

test "the clerk can't hold a question that has since been reworded or withdrawn" {
  play(() => {
    (clerk, ann) = (open_chamber(), joined("ann"))
    ask(ann, "Beds")
    holding = Server.pool.hold(holdable(clerk), "Too long.")
    expect ann.send(holding) fails e and e.kind is :forbidden
    reword(ann, "Beds", wording("Wards"))
    expect clerk.send(holding) fails e and e.message.contains("has reworded it")
    withdraw(ann, "Wards")
    expect clerk.send(holding) fails e and e.message.contains("no longer in the pool")
  })
}

import calls { Seen }
import test_tabs { css }
import server/scenarios { wait }
import ./callers { invited, joined }
import ./chamber {
  answer, ask, close_paper, health, open_chamber, own, proposed, publish, set_up, transport,
}
import ./main { play }
import ./people
import ./questions

with scenarios

test "the clerk sees the proposed list, and why each member has their places" with test_tabs {
  play(() => {
    (clerk, ann, bo, cy) = (open_chamber(), joined("ann"), joined("bo"), joined("cy"))
    ask(cy, "Ferries", to: transport)
    ask(bo, "Beds")
    wait(24h)
    for subject in ["Nurses", "Wards", "Dentists"] { ask(ann, subject) }
    wait(24h)
    ask(cy, "Midwives")
    ask(bo, "Doctors")
    bo.send(Server.questions.move(2, 1))

    // Cy's oldest question isn't eligible, so its wait doesn't count. Bo's does, though it's last.
    tab = clerk.open_tab("/sittings/{set_up(clerk, day: 9, places: 5, attending: [health])}")
    expect tab.texts(css(".entries h3")) == ["Doctors", "Nurses", "Midwives", "Beds", "Wards"]
    expect tab.texts(css(".entries .numeral")) == ["1", "2", "3", "4", "5"]
    expect tab.texts(css("#shares strong")) == ["bo", "ann", "cy"]
    expect tab.texts(css("#shares .badge")) == ["2 of 2", "2 of 3", "1 of 1"]
    expect tab.texts(css("#shares small")) == [
      "0 turns · waiting since Mar 1",
      "0 turns · waiting since Mar 2",
      "0 turns · waiting since Mar 3",
    ]
    expect tab.is_visible("5 of 5 places filled · 1 eligible question left waiting")
  })
}

test "the reasons put a member who has had a turn behind one who hasn't" with test_tabs {
  play(() => {
    (clerk, ann, bo) = (open_chamber(), joined("ann"), joined("bo"))
    for subject in ["Beds", "Nurses"] { ask(ann, subject) }
    publish(clerk, set_up(clerk, places: 1))
    answer(clerk, 1, 1)
    close_paper(clerk, 1)
    wait(24h)
    ask(bo, "Wards")
    tab = clerk.open_tab("/sittings/{set_up(clerk, day: 9, places: 1)}")
    expect tab.texts(css("#shares small"))
      == ["0 turns · waiting since Mar 2", "1 turn · waiting since Mar 1"]
    expect tab.texts(css("#shares .badge")) == ["1 of 1", "0 of 1"]
  })
}

test "a withdrawn question isn't proposed, and nor is that of someone who has left or is a clerk" {
  play(() => {
    (clerk, ann) = (open_chamber(), joined("ann"))
    ((bo, bo_id), (cy, cy_id)) = (invited("bo"), invited("cy"))
    for subject in ["Beds", "Nurses"] { ask(ann, subject) }
    ask(bo, "Wards")
    ask(cy, "Doctors")
    ann.send(Server.questions.withdraw(Seen.of(own(ann, "Beds").version)))
    clerk.send(Server.people.set_left(bo_id, true))
    clerk.send(Server.people.set_role(cy_id, :clerk))
    sitting = set_up(clerk)
    expect proposed(clerk, sitting) == ["Nurses"]
    clerk.send(Server.people.set_left(bo_id, false))
    expect proposed(clerk, sitting) == ["Nurses", "Wards"]
    expect proposed(ann, sitting) fails e and e.kind is :forbidden
  })
}

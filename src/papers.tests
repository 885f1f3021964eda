import calls { Edit, Seen }
import test_tabs { css, open_tab }
import server/scenarios { anonymous, kill, start, wait }
import ./callers { id_of, joined }
import ./chamber {
  ask, change_minister, health, open_chamber, own, publish, published, reword, set_up, transport,
  wording,
}
import ./main { play }
import ./model { Profile }
import ./people
import ./proposals
import ./questions

with scenarios

test "the clerk publishes a paper, and a visitor reads it" with test_tabs {
  play(() => {
    (clerk, ann, bo) = (open_chamber(), joined("ann"), joined("bo"))
    for subject in ["Beds", "Nurses", "Wards"] { ask(ann, subject) }
    ask(bo, "Ferries", to: transport)
    visitor = open_tab("/", browser: "visitor")
    expect visitor.is_visible("No paper has been published yet.")

    office = clerk.open_tab("/sittings/{set_up(clerk, day: 9, places: 3)}")
    office.click("Publish")
    office.click("Publish it")
    expect office.address() == "/papers/1"

    visitor.reload()
    expect visitor.is_visible("Tuesday, March 9, 2027")
    expect visitor.texts(css(".attending b")) == ["Hal", "Tess"]
    expect visitor.texts(css(".entries .numeral")) == ["1", "2", "3"]
    expect visitor.texts(css(".entries h3")) == ["Beds", "Ferries", "Nurses"]
    expect visitor.has_text(css("#q2"), "bo to the Minister for Transport")
    expect not visitor.received_text().contains("Wards")
  })
}

test "a withdrawn question keeps its number, and so do the rest" with test_tabs {
  play(() => {
    (clerk, ann, bo) = (open_chamber(), joined("ann"), joined("bo"))
    for subject in ["Beds", "Nurses", "Wards"] { ask(ann, subject) }
    ask(bo, "Doctors")
    publish(clerk, set_up(clerk, day: 9))
    tab = ann.open_tab("/questions")
    expect tab.texts(css("#listed a")) == ["paper 1, question 1", "paper 1, question 3"]
    expect tab.texts(css(".ranking h3")) == ["Wards"] and not tab.is_visible("Reword Beds")
    tab.click("Withdraw Beds")
    tab.click("Withdraw it")

    visitor = open_tab("/", browser: "visitor")
    expect visitor.texts(css(".entries .numeral")) == ["1", "2", "3"]
    expect visitor.texts(css(".entries h3")) == ["Beds", "Doctors", "Nurses"]
    expect visitor.texts(css(".withdrawn h3")) == ["Beds"]
      and visitor.has_text(css("#q1"), "Withdrawn")
  })
}

test "a member whose screen is behind is told that their question has been published" {
  play(() => {
    (clerk, ann) = (open_chamber(), joined("ann"))
    ask(ann, "Beds")
    seen = own(ann, "Beds").version
    publish(clerk, set_up(clerk))
    expect ann.send(Server.questions.withdraw(Seen.of(seen))) fails e
      and e.message.contains("has been published")
    expect ann.send(Server.questions.reword(1, Edit.of(seen.wording, wording("Wards")))) fails e
      and e.message.contains("its wording is fixed")
    expect ann.send(Server.questions.move(1, none)) fails e and e.message.contains("have changed")
  })
}

test "the clerk can't publish a list that has changed since they saw it" {
  play(() => {
    (clerk, ann, bo) = (open_chamber(), joined("ann"), joined("bo"))
    for subject in ["Beds", "Nurses"] { ask(ann, subject) }
    sitting = set_up(clerk, places: 2)
    seen = Seen.of(clerk.send(Server.proposals.show(sitting)).draft)
    match each(1, 2, 3) {
      1 => ask(bo, "Wards")
      2 => ann.send(Server.questions.move(2, 1))
      else => reword(ann, "Beds", wording("Libel"))
    }

    expect clerk.send(Server.proposals.publish(sitting, seen)) fails e
      and e.code == "changed_elsewhere"
    expect anonymous().send(Server.papers.latest()) is none
  })
}

test "if the list changes while the clerk is confirming, they're told, and can press again"
    with test_tabs {
  play(() => {
    (clerk, ann, bo) = (open_chamber(), joined("ann"), joined("bo"))
    for subject in ["Beds", "Nurses"] { ask(ann, subject) }
    tab = clerk.open_tab("/sittings/{set_up(clerk, places: 2)}")
    tab.click("Publish")
    ask(bo, "Wards")

    // The server refuses if the page hasn't heard of the change yet, and otherwise the page does.
    (delay, message) = each(
      (0s, "The list has changed since you saw it."),
      (20s, "this has changed since you opened it"),
    )
    wait(delay)
    tab.click("Publish it")
    expect tab.has_text(css("body"), message)
    expect tab.texts(css(".entries h3")) == ["Beds", "Wards"]
    tab.click("Publish")
    tab.click("Publish it")
    expect published(1) == ["Beds", "Wards"]
  })
}

test "a paper is published in its turn, by its day, and with something on it" with test_tabs {
  play(() => {
    (clerk, ann) = (open_chamber(), joined("ann"))
    (missed, next, later) = (set_up(clerk, day: 1), set_up(clerk, day: 2), set_up(clerk, day: 9))
    expect publish(clerk, missed) fails e and e.message.contains("no eligible questions")
    for subject in ["Beds", "Nurses", "Wards", "Doctors"] { ask(ann, subject) }
    wait(24h)
    expect publish(clerk, missed) fails e and e.message.contains("day has passed")
    expect publish(clerk, later) fails e and e.message.contains("An earlier sitting")
    publish(clerk, next)
    expect publish(clerk, next) fails e and e.kind is :not_found
    expect publish(clerk, later) fails e and e.message.contains("No. 1 is still open")

    tab = clerk.open_tab("/sittings/{later}")
    expect tab.is_disabled("Publish") and tab.has_text(css(".alert"), "No. 1 is still open")
    expect tab.texts(css(".entries h3")) == ["Doctors"]
  })
}

test "a paper keeps the names that it was published with, through a restart" {
  play(() => {
    (clerk, ann) = (open_chamber(), joined("ann"))
    ask(ann, "Beds")
    publish(clerk, set_up(clerk))
    as_published = anonymous().send(Server.papers.one(1))
    change_minister(clerk, health, office: "Care", holder: "Cal")
    renaming = Edit.of(Profile { name: "ann" }, Profile { name: "Anne" })
    _ = clerk.send(Server.people.update(id_of(clerk, "ann"), renaming))
    kill()
    start([])
    expect anonymous().send(Server.papers.one(1)) == as_published
  })
}

test "a paper is published once, even if the server crashes or its disk fails" {
  play(() => {
    (clerk, ann) = (open_chamber(), joined("ann"))
    ask(ann, "Beds")
    sitting = set_up(clerk)
    call =
      Server.proposals.publish(sitting, Seen.of(clerk.send(Server.proposals.show(sitting)).draft))
    same_press = clerk.with_header("idempotency-key", "publish")
    _ = simulate(() => same_press.post_call(call))
    expect same_press.send(call) == 1
    expect anonymous().send(Server.papers.latest())?.number == 1
  })
}

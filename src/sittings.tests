import test_tabs { css }
import server/scenarios { anonymous, wait }
import ./callers { joined }
import ./chamber { health, march, open_chamber, set_up, transport }
import ./main { play }

with scenarios

test "the clerk sets up a sitting, changes it and deletes it" with test_tabs {
  play(() => {
    tab = open_chamber().open_tab("/sittings")
    tab.type("Date", "2027-03-09")
    tab.type("Places", "6")
    tab.click("Set it up")
    expect tab.is_visible("Choose at least one minister.")
    tab.click("Minister for Transport")
    tab.click("Set it up")
    expect tab.is_visible("Tuesday, March 9, 2027")
    expect tab.is_visible("6 places · Minister for Transport")

    tab.click("Change")
    tab.type("Places", "1")
    tab.click("Minister for Health")
    tab.click("Save")
    expect tab.is_visible("1 place · Minister for Health, Minister for Transport")

    tab.click("Delete")
    tab.click("Delete it")
    expect tab.address() == "/sittings" and tab.is_visible("No sittings are set up.")
  })
}

test "members see the coming sittings in order, but not one whose day has passed" with test_tabs {
  play(() => {
    (clerk, ann) = (open_chamber(), joined("ann"))
    _ = set_up(clerk, day: 16, places: 2, attending: [health])
    _ = set_up(clerk, day: 1, places: 9)
    _ = set_up(clerk, day: 2, places: 4, attending: [transport])
    wait(24h)
    expect ann.open_tab("/questions").texts(css("#coming small"))
      == ["4 places · Minister for Transport", "2 places · Minister for Health"]
    expect clerk.open_tab("/sittings").count(css("#coming .badge")) == 1
    expect anonymous().send(Server.sittings.list()) fails e and e.kind is :signed_out
  })
}

test "a sitting is today or later, and has ministers who are in office" {
  play(() => {
    clerk = open_chamber()
    clerk.send(Server.ministers.set_retired(transport, true))
    wait(24h)
    expect set_up(clerk, day: 1, attending: [health]) fails e
      and e.message == "That day has already passed."
    expect set_up(clerk, day: 2) fails e and e.message.contains("has been retired")
    expect set_up(clerk, day: 2, attending: [7]) fails e and e.kind is :not_found
    _ = set_up(clerk, day: 2, attending: [health, health])
    expect clerk.send(Server.sittings.list())[0].plan.minister_ids == [health]
    expect clerk.send(Server.ministers.set_retired(health, true)) fails e
      and e.message.contains("down to attend")
  })
}

test "today is the island's, and not UTC's" {
  play(zone: "XXX10", () => {
    yesterday = march(1).plus_days(-1) else never
    plan = Plan { date: yesterday, places: 1, minister_ids: [health] }
    clerk = open_chamber()
    _ = clerk.send(Server.sittings.add(plan))
    wait(1h)
    expect clerk.send(Server.sittings.add(plan)) fails e and e.field == "date"
  })
}

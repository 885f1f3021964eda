import test_tabs { css }
import server/scenarios
import ./callers { joined, signed_in }
import ./chamber { ask, close_paper, open_chamber, proposed, publish, set_up }
import ./main { play }

with scenarios, test_tabs

test "the clerk adds a minister, changes who holds the office, and retires it" {
  play(() => {
    tab = signed_in("clerk").open_tab("/ministers")
    tab.type("Office", "Minister for Health")
    tab.type("Held by", "Hal")
    tab.click("Add")
    tab.click("Edit Minister for Health")
    tab.type("Its holder", "Hester")
    tab.click("Save")
    expect tab.texts(css("main li small")) == ["Hester"]
    tab.click("Retire Minister for Health")
    expect tab.is_visible("Retired")
  })
}

test "an office can't be listed twice, however it's typed" {
  play(() => {
    clerk = signed_in("clerk")
    clerk.send(Server.ministers.add(Post { office: "Treasurer", holder: "Tom" }))
    tab = clerk.open_tab("/ministers")
    tab.type("Office", " treasurer")
    tab.type("Held by", "Tess")
    tab.click("Add")
    expect tab.is_visible("That office is already on the list.")
    expect tab.texts(css("main li small")) == ["Tom"]
  })
}

test "a retired office's questions say what their member can do, until it's restored" {
  play(() => {
    (clerk, ann) = (open_chamber(), joined("ann"))
    ask(ann, "Beds")
    publish(clerk, set_up(clerk))
    close_paper(clerk, 1)
    ask(ann, "Wards")
    office = clerk.open_tab("/ministers")
    office.click("Retire Minister for Health")
    desk = ann.open_tab("/questions", browser: "ann")
    expect desk.texts(css(".ranking :is(h3, .alert)")) == [
      "Beds",
      "That office has been retired. Withdraw this, and ask another minister.",
      "Wards",
      "That office has been retired. Reword this to put it to another minister.",
    ]

    office.click("Restore Minister for Health")
    desk.reload()
    expect desk.texts(css(".ranking :is(h3, .alert)")) == ["Beds", "Wards"]
    expect proposed(clerk, set_up(clerk, places: 3)) == ["Beds", "Wards"]
  })
}

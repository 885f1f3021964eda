import test_tabs { css }
import server/scenarios
import ./callers { signed_in }
import ./main { play }

with scenarios, test_tabs

test "the clerk adds a minister, changes who holds the office, and retires it" {
  play(() => {
    tab = signed_in("clerk").open_tab("/ministers")
    tab.type("Office", "Minister for Health")
    tab.type("Held by", "Hal")
    tab.click("Add")
    tab.click("Edit Minister for Health")
    tab.type("Its holder", "Hester")
    tab.click("Save")
    expect tab.texts(css("main li small")) == ["Hester"]
    tab.click("Retire Minister for Health")
    expect tab.is_visible("Retired")
  })
}

test "an office can't be listed twice, however it's typed" {
  play(() => {
    clerk = signed_in("clerk")
    clerk.send(Server.ministers.add(Post { office: "Treasurer", holder: "Tom" }))
    tab = clerk.open_tab("/ministers")
    tab.type("Office", " treasurer")
    tab.type("Held by", "Tess")
    tab.click("Add")
    expect tab.is_visible("That office is already on the list.")
    expect tab.texts(css("main li small")) == ["Tom"]
  })
}

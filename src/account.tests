import test_tabs { open_tab }
import server/scenarios
import ./callers { joined, sign_in_by_form }
import ./main { play }

test "signing in leads each person to their own work" with scenarios, test_tabs {
  play(() => {
    (_, tab) = (joined("ann"), open_tab("/"))
    (name, work) = each(("ann", "/questions"), ("clerk", "/sittings"))
    tab.click("Member sign-in")
    sign_in_by_form(tab, name, "a-password")
    expect tab.address() == work
    tab.click("Account")
    tab.click("Sign out")
    expect tab.address() == "/" and tab.is_visible("Member sign-in")
  })
}

test "signing in takes the right password, which its owner can change" with scenarios, test_tabs {
  play(() => {
    (_, tab) = (joined("ann"), open_tab("/sign-in"))
    sign_in_by_form(tab, "ann", "a-wrong-one")
    expect tab.is_visible("Those details don't match an account.")
    sign_in_by_form(tab, "ann", "a-password")
    tab.visit("/account")
    tab.type("Current password", "a-password")
    tab.type("New password", "another-password")
    tab.click("Change password")
    expect tab.is_visible("Your password has been changed.")
  })
}

// Follows "A first sitting" in README.md step by step, so change the two together.
import test_tabs { css, open_tab }
import server/scenarios { checkpoint }
import ./callers { mailed_code, sign_in_by_form }
import ./main { play }

with scenarios, test_tabs

test "a new clerk goes from an empty server to a closed paper, with a question carried forward" {
  play(() => {
    (office, since) = (open_tab("/"), checkpoint())
    office.click("Member sign-in")
    sign_in_by_form(office, "clerk", "a-password")

    office.click("Add the ministers")
    office.type("Office", "Minister for Health")
    office.type("Held by", "Hal")
    office.click("Add")

    office.click("Sittings")
    office.click("People")
    office.type("Their name", "Ann")
    office.type("Their email", "ann@example.com")
    office.click("Invite")

    desk = open_tab("/reset#{mailed_code("ann", since)}", browser: "ann")
    desk.type("Password", "another-password")
    desk.click("Set password")
    desk.click("Sign in with it")
    sign_in_by_form(desk, "ann", "another-password")

    for subject in ["Beds", "Wards"] {
      desk.click("Ask a question")
      desk.type("To", "Minister for Health")
      desk.type("Subject", subject)
      desk.type("Question", "How many are there?")
      desk.click("Submit")
    }

    office.click("Sittings")
    office.type("Date", "2027-03-01")
    office.type("Places", "2")
    office.click("Minister for Health")
    office.click("Set it up")
    expect office.texts(css(".entries h3")) == ["Beds", "Wards"]
    office.click("Publish")
    office.click("Publish it")

    office.click("Record answers")
    office.type("Answer to question 1", "Twelve.")
    office.click("Record answer 1")
    office.click("Close the sitting")
    office.click("Yes, go ahead")

    office.click("Latest")
    expect office.texts(css("#tally")) == ["1 answered · 1 not reached"]
    office.click("Turns")
    expect office.texts(css("tbody a, .gauge b")) == ["Ann", "1"]
    office.click("Pool")
    expect office.texts(css("tbody :is(strong, .badge)")) == ["Wards", "Carried forward"]
  })
}

import test_tabs { css, open_tab }
import server/scenarios { TestClient, anonymous, wait }
import ./callers { joined }
import ./chamber {
  answer_in_writing, ask_in_writing, open_chamber, send_request, transport, wait_until_march,
  withdraw,
}
import ./main { play }
import ./model { Post }

with scenarios, test_tabs

// W1 to W4 are sent on 4 March, and W2 is the only one to Transport. Returns the clerk and Ann.
fn send_four() -> (TestClient, TestClient) {
  (clerk, ann) = (open_chamber(), joined("ann"))
  ask_in_writing(ann, "Ferries", to: transport)
  for subject in ["Beds", "Wards", "Nurses", "Doctors", "Secrets"] { ask_in_writing(ann, subject) }
  wait_until_march(4)
  for subject in ["Beds", "Ferries", "Wards", "Nurses"] { _ = send_request(clerk, subject) }
  (clerk, ann)
}

// How many Health and Transport each have overdue.
fn overdue() -> List<Size> {
  anonymous().send(Server.written.list([], [], 1)).offices.map(it => it.overdue)
}

test "an office's count has just the questions that are past their due date and still owed" {
  play(() => {
    (clerk, ann) = send_four()
    wait_until_march(18)
    expect overdue() == [0, 0]
    wait_until_march(19)
    expect overdue() == [3, 1]
    answer_in_writing(clerk, 1, "Six")
    expect overdue() == [2, 1]
    withdraw(ann, "Wards")
    expect overdue() == [1, 1]

    // A retired office is only counted if it has been sent something.
    clerk.send(Server.ministers.add(Post { office: "Sheriff", holder: "Sam" }))
    expect overdue() == [1, 1, 0]
    for id in [transport, 3] { clerk.send(Server.ministers.set_retired(id, true)) }
    expect overdue() == [1, 1]
  })
}

test "anyone can read the written questions, and narrow them by office and by status" {
  play(() => {
    (clerk, ann) = send_four()
    wait_until_march(22)
    answer_in_writing(clerk, 1, "Six")
    withdraw(ann, "Wards")
    _ = send_request(clerk, "Doctors")
    tab = open_tab("/", browser: "visitor")
    tab.click("Written")
    expect tab.texts(css("tbody a")) == ["W5", "W4", "W3", "W2", "W1"]
    expect tab.texts(css("tbody td:nth-child(2)"))
      == ["Doctors", "Nurses", "Wards", "Ferries", "Beds"]
    expect tab.texts(css("tbody td:nth-child(5)"))
      == ["Apr 5, 2027", "Mar 18, 2027", "", "Mar 18, 2027", "Mar 18, 2027"]
    expect tab.texts(css("tbody .result > *"))
      == ["Awaited", "Overdue", "Withdrawn", "Overdue", "Answered", "4 days late"]
    expect tab.texts(css("tbody .badge.hue-1")) == ["Awaited"]
    expect tab.texts(css("tbody .badge.success, tbody .badge.primary")) == ["Answered"]

    tab.click(css("main .row button", text: "Status"))
    for (kind, numbers) in [
      ("Awaited", "W5"), ("Overdue", "W4 W2"), ("Answered", "W1"), ("Withdrawn", "W3"),
    ] {
      tab.click(css("label", text: kind))
      expect tab.texts(css("tbody a")).join(" ") == numbers
      tab.click(css("label", text: kind))
    }

    for kind in ["Awaited", "Overdue"] { tab.click(css("label", text: kind)) }
    tab.press("escape")
    tab.click(css("main .row button", text: "Office"))
    tab.click(css("label", text: "Minister for Health"))
    tab.reload()
    expect tab.texts(css("tbody a")) == ["W5", "W4"]
    expect tab.texts(css(".stats div > *"))
      == ["Minister for Health", "1 overdue", "Minister for Transport", "1 overdue"]
    tab.click("W4")
    expect tab.texts(css("h3")) == ["Nurses"]
    tab.visit("/written?filter=office:2,progress:answered")
    expect tab.count(css("tbody a")) == 0 and not tab.is_visible("No question has been sent yet.")
  })
}

test "an open page shows a question as overdue once its day has passed" {
  play(() => {
    _ = send_four()
    wait_until_march(18)
    wait(14h + 50m)
    tab = open_tab("/written", browser: "visitor")
    expect tab.texts(css(".stats dd")) == ["0 overdue", "0 overdue"]
    wait(20m)
    expect tab.texts(css(".stats dd")) == ["3 overdue", "1 overdue"]
  })
}

test "the list starts empty, and its second page starts where the first one ends" {
  play(() => {
    (clerk, ann) = (open_chamber(), joined("ann"))
    tab = open_tab("/written", browser: "visitor")
    expect tab.is_visible("No question has been sent yet.")
    for _ in 0..27 {
      ask_in_writing(ann, "Beds")
      _ = send_request(clerk, "Beds")
    }

    tab.reload()
    expect tab.count(css("tbody a")) == 25 and tab.texts(css("tbody a"))[24] == "W3"
    tab.click(css("main nav button", text: "2"))
    expect tab.texts(css("tbody a")) == ["W2", "W1"]
    for (page, highest) in [(-1, 27), (3, 2)] {
      expect anonymous().send(Server.written.list([], [], page)).rows[0].number == highest
    }
  })
}

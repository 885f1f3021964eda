// What a paper says of a question that wasn't reached, and was then sent for a written answer.
import test_tabs { css, open_tab }
import server/scenarios { TestClient, anonymous, wait }
import ./callers { joined }
import ./chamber {
  answer, answer_in_writing, ask, close_paper, open_chamber, outcomes, own, proposed, publish,
  read_written, remove_answer, reopen_paper, request, send_request, set_in_writing, set_up,
  turns_of, visitor_reads, wait_until_march, withdraw,
}
import ./main { play }
import ./model { Place }
import ./papers
import ./proceedings
import ./requests

with scenarios

// Paper 1, for 3 March, has Ann's "Beds" and Ben's "Wards". Neither is reached, and both are asked
// for in writing. On 4 March the clerk sends "Beds". Returns the clerk, Ann and Ben.
fn send_beds() -> (TestClient, TestClient, TestClient) {
  (clerk, ann, ben) = (open_chamber(), joined("ann"), joined("ben"))
  ask(ann, "Beds")
  ask(ben, "Wards")
  publish(clerk, set_up(clerk, day: 3))
  wait(48h)
  close_paper(clerk, 1)
  set_in_writing(ann, "Beds")
  set_in_writing(ben, "Wards")
  wait(24h)
  expect send_request(clerk, "Beds") == 1
  (clerk, ann, ben)
}

// What a visitor is told about that entry on paper 1.
fn result_of(number: Int) -> List<Text> { visitor_reads("/papers/1", "#q{number} .result > span") }

test "a sent question's entry stays not reached, even if its paper is reopened" with test_tabs {
  play(() => {
    (clerk, ann, ben) = send_beds()
    expect result_of(1) == ["Not reached", "Sent for a written answer as W1"]
    expect result_of(2) == ["Not reached", "Returned to the pool"]
    tab = open_tab("/papers/1", browser: "visitor")
    tab.click("W1")
    expect tab.address() == "/written/1"
    expect tab.attribute("paper 1, question 1", "href") == "/papers/1#q1"

    reopen_paper(clerk, 1)
    expect result_of(1) == ["Not reached", "Sent for a written answer as W1"]
    expect answer(clerk, 1, 1) fails e and e.message.contains("sent for a written answer")
    minutes = clerk.send(Server.proceedings.minutes(1))
    expect minutes.unanswered == [2] and minutes.answerable == [Place { paper: 1, number: 2 }]
    expect send_request(clerk, "Wards") fails e and e.message.contains("which is open")

    answer(clerk, 1, 2)
    close_paper(clerk, 1)
    expect (turns_of(ann), turns_of(ben)) == (0, 1) and outcomes(1) == [:not_reached, :answered]
    expect clerk.send(Server.requests.list()).is_empty()
    expect proposed(clerk, set_up(clerk, day: 4)).is_empty()
  })
}

test "a request on a reopened paper waits, and comes back if its answer there is removed" {
  play(() => {
    (clerk, _, _) = send_beds()
    sending = Server.requests.send(request(clerk, "Wards"))
    reopen_paper(clerk, 1)
    answer(clerk, 1, 2)
    expect clerk.send(Server.requests.list()).is_empty()
    expect clerk.send(sending) fails e and e.message.contains("answered in the chamber")

    remove_answer(clerk, 1, 2)
    expect clerk.send(Server.requests.list()).size == 1
    close_paper(clerk, 1)
    expect proposed(clerk, set_up(clerk, day: 4)).is_empty() and clerk.send(sending) == 2
  })
}

test "a request on a reopened paper can be taken back" with test_tabs {
  play(() => {
    (clerk, _, ben) = send_beds()
    reopen_paper(clerk, 1)
    ben.open_tab("/questions").click("Take back the request for Wards")
    expect not own(ben, "Wards").in_writing
    close_paper(clerk, 1)
    expect proposed(clerk, set_up(clerk, day: 4)) == ["Wards"]
  })
}

test "only the last entry of a question that was carried twice links to its W number" {
  play(() => {
    (clerk, ann) = (open_chamber(), joined("ann"))
    ask(ann, "Beds")
    for number in [1, 2] {
      publish(clerk, set_up(clerk))
      close_paper(clerk, number)
    }

    set_in_writing(ann, "Beds")
    _ = send_request(clerk, "Beds")
    expect [1, 2].map(number => anonymous().send(Server.papers.one(number)).entries[0].sent_as)
      == [none, 1]
    expect read_written(1).carried_from == Place { paper: 2, number: 1 }
  })
}

test "a sent question that's withdrawn stays public, is marked in both places, and takes no answer"
    with test_tabs {
  play(() => {
    (clerk, ann, ben) = send_beds()
    wait_until_march(20)
    expect read_written(1).progress is :overdue
    is_reopened = each(false, true)
    if is_reopened { reopen_paper(clerk, 1) }
    desk = ann.open_tab("/questions")
    desk.click("Withdraw Beds")
    desk.click("Withdraw it")
    expect desk.texts(css("#finished .standing > *")) == ["Withdrawn", "W1"]

    marked: List<Text> = [
      "Not reached",
      "Sent for a written answer as W1",
      "Withdrawn later, on Mar 20, 2027",
    ]
    expect result_of(1) == marked
    expect visitor_reads("/written/1", ".wording, .result > span") == [
      "What about Beds?",
      "Withdrawn",
      "Sent on Mar 4, 2027 · withdrawn by the member on Mar 20, 2027",
    ]
    expect answer_in_writing(clerk, 1, "Six") fails e and e.message.contains("has been withdrawn")
    expect not clerk.open_tab("/written/1", browser: "clerk").is_visible("Record the answer")
    if is_reopened {
      expect answer(clerk, 1, 1) fails e and e.kind is :invalid
      close_paper(clerk, 1)
      expect result_of(1) == marked
    }

    expect send_request(clerk, "Wards") == 2
    answer_in_writing(clerk, 2, "Ten")
    expect withdraw(ben, "Wards") fails e and e.message.contains("has been answered")
  })
}

// Asking for a written answer, and sending the question.
import calls { Edit, Seen }
import test_tabs { BrowserTab, css }
import server/scenarios { TestClient, wait }
import ./callers { id_of, invited, joined }
import ./ministers
import ./people
import ./requests
import ./chamber {
  answer, ask, ask_in_writing, change_minister, close_paper, health, holdable, march, open_chamber,
  own, proposed, publish, read_written, request, reword, send_request, set_in_writing, set_up,
  visitor_reads, waiting, withdraw, wording,
}
import ./main { play }
import ./model { Subject }
import ./pool
import ./questions
import ./proposals

with scenarios

test "a request is on no list and sets no wait, and gets both back when it's taken back"
    with test_tabs {
  play(() => {
    (clerk, ann, ben) = (open_chamber(), joined("ann"), joined("ben"))
    for (member, subject) in [(copy ann, "Beds"), (copy ben, "Wards"), (copy ann, "Nurses")] {
      ask(member, Subject.of(subject) else never)
      wait(1m)
    }

    (two, three) = (set_up(clerk, places: 2), set_up(clerk, places: 3))
    expect proposed(clerk, two) == ["Beds", "Wards"]
    desk = ann.open_tab("/questions")
    desk.click("Ask in writing for Beds")
    expect desk.texts(css(".ranking .badge")) == ["Asked in writing"]
    expect waiting(ann) == ["Beds", "Nurses"]
    for sitting in [two, three] { expect proposed(clerk, sitting) == ["Wards", "Nurses"] }
    expect clerk.open_tab("/pool", browser: "clerk").texts(css("tbody .badge"))
      == ["Asked in writing", "Waiting", "Waiting"]

    desk.click("Take back the request for Beds")
    expect proposed(clerk, three) == ["Beds", "Wards", "Nurses"]
  })
}

test "a member asks for a written answer as they submit a question" with test_tabs {
  play(() => {
    (clerk, ann, in_writing) = (open_chamber(), joined("ann"), each(true, false))
    desk = ann.open_tab("/questions")
    desk.click("Ask a question")
    desk.type("To", "Minister for Health")
    desk.type("Subject", "Beds")
    desk.type("Question", "How many beds?")
    if in_writing { desk.click("Ask for a written answer") }
    desk.click("Submit")
    expect own(ann, "Beds").in_writing == in_writing
    expect proposed(clerk, set_up(clerk)).is_empty() == in_writing
  })
}

test "only a question in the pool can be asked for in writing, even if it's carried or held" {
  play(() => {
    (clerk, ann, ben) = (open_chamber(), joined("ann"), joined("ben"))
    for subject in ["Beds", "Nurses", "Wards"] { ask(ann, subject) }
    publish(clerk, set_up(clerk, places: 2))
    answer(clerk, 1, 2)
    withdraw(ann, "Wards")
    expect set_in_writing(ann, "Beds") fails e and e.message.contains("is on the paper")
    expect set_in_writing(ann, "Nurses") fails e and e.message.contains("has been answered")
    expect set_in_writing(ann, "Wards") fails e and e.message.contains("withdrawn")

    close_paper(clerk, 1)
    clerk.send(Server.pool.hold(holdable(clerk), "Too long."))
    set_in_writing(ann, "Beds")
    taking_back = Server.questions.set_in_writing(1, false)
    expect ben.send(taking_back) fails e and e.kind is :not_found
    expect clerk.send(taking_back) fails e and e.kind is :forbidden
    expect own(ann, "Beds").in_writing and own(ann, "Beds").hold_reason == "Too long."
  })
}

test "a request that's held and reworded shows so in the pool, but on no proposal" {
  play(() => {
    (clerk, ann) = (open_chamber(), joined("ann"))
    ask_in_writing(ann, "Doctor")
    clerk.send(Server.pool.hold(holdable(clerk), "Names a person"))
    reword(ann, "Doctor", wording("Dr"))
    expect clerk.send(Server.pool.list())[0].status is :held_reworded
    proposal = clerk.send(Server.proposals.show(set_up(clerk)))
    expect proposal.reworded.is_empty() and proposal.draft.entries.is_empty()
  })
}

// The subjects of the requests that the clerk sees.
fn requested(clerk: TestClient) -> List<Text> {
  clerk.send(Server.requests.list()).map(it => Text(it.entry.printed.subject))
}

test "requests are listed oldest question first, and numbered as they're sent" {
  play(() => {
    (clerk, ann, ben) = (open_chamber(), joined("ann"), joined("ben"))
    ask(ben, "Wards")
    wait(1m)
    ask_in_writing(ann, "Beds")
    ask(ann, "Nurses")
    set_in_writing(ben, "Wards")
    expect requested(clerk) == ["Wards", "Beds"]

    wait(72h)
    expect (send_request(clerk, "Beds"), send_request(clerk, "Wards")) == (1, 2)
    expect [1, 2].map(number => Text(read_written(number).printed.subject)) == ["Beds", "Wards"]
    expect (read_written(1).sent_on, read_written(1).due_on) == (march(4), march(18))
    expect requested(clerk).is_empty() and waiting(ann) == ["Nurses"]
    expect clerk.send(Server.pool.list()).size == 1
      and proposed(clerk, set_up(clerk, day: 4)) == ["Nurses"]
  })
}

test "a question is only sent as the clerk saw it, and once" {
  play(() => {
    (clerk, ann) = (open_chamber(), joined("ann"))
    ask_in_writing(ann, "Doctor")
    clerk.send(Server.pool.hold(holdable(clerk), "Names a person"))
    expect send_request(clerk, "Doctor") fails e and e.message.starts_with("It's held.")
    reword(ann, "Doctor", wording("Dr"))
    clerk.send(Server.pool.release(Seen.of(clerk.send(Server.pool.list())[0].ruling else never)))

    older_view = request(clerk, "Dr")
    reword(ann, "Dr", wording("Doctors"))
    expect clerk.send(Server.requests.send(older_view)) fails e
      and e.message.contains("has changed since")

    sending = Server.requests.send(request(clerk, "Doctors"))
    set_in_writing(ann, "Doctors", false)
    expect clerk.send(sending) fails e and e.message.contains("isn't asking")
    set_in_writing(ann, "Doctors")
    expect ann.send(sending) fails e and e.kind is :forbidden
    expect clerk.send(sending) == 1
    expect clerk.send(sending) fails e and e.message == "It has already been sent, as W1."
    expect read_written(2) fails e and e.kind is :not_found

    expect ann.send(Server.questions.reword(1, Edit.of(wording("Doctors"), wording("Dr")))) fails e
      and e.message.contains("its wording is fixed")
    expect set_in_writing(ann, "Doctors", false) fails e and e.message.contains("has been sent")
  })
}

test "a request isn't sent if its member, its office or a name on it has changed" {
  play(() => {
    (clerk, (ann, ann_id)) = (open_chamber(), invited("ann"))
    ask_in_writing(ann, "Beds")
    (seen, change) = (request(clerk, "Beds"), each(0..5))
    match change {
      0 => withdraw(ann, "Beds")
      1 => clerk.send(Server.people.set_left(ann_id, true))
      2 => clerk.send(Server.people.set_role(ann_id, :clerk))
      3 => clerk.send(Server.ministers.set_retired(health, true))
      else => change_minister(clerk, health, holder: "Hope")
    }

    reasons: List<Text> = ["withdrawn", "has left", "has left", "retired", "a name on it"]
    expect clerk.send(Server.requests.send(seen)) fails e and e.message.contains(reasons[change])
    expect read_written(1) fails e and e.kind is :not_found
  })
}

test "a request counts toward its member's 300 until it's sent" {
  set_time_limit(2m)
  play(() => {
    (clerk, ann) = (open_chamber(), joined("ann"))
    for subject in ["Beds", "Nurses"] { ask_in_writing(ann, subject) }
    for _ in 2..300 { ask(ann, "Wards") }
    expect ask(ann, "Ferries") fails e and e.message.contains("up to 300 unpublished questions")
    expect send_request(clerk, "Beds") == 1
    ask(ann, "Ferries")
    expect ask(ann, "Buses") fails e and e.message.contains("up to 300 unpublished questions")

    clerk.send(Server.people.set_left(id_of(clerk, "ann"), true))
    expect send_request(clerk, "Nurses") fails e and e.message == "Its member has left."
  })
}

test "the clerk sends a request from its screen, and is taken to its address" with test_tabs {
  play(() => {
    (clerk, ann, ben) = (open_chamber(), joined("ann"), joined("ben"))
    office = clerk.open_tab("/pool")
    office.click("Requests for written answers")
    expect office.is_visible("No requests are waiting.")
    ask_in_writing(ben, "Wards")
    wait(1m)
    ask_in_writing(ann, "Beds")
    clerk.send(Server.pool.hold(holdable(clerk), "Too long."))
    office.reload()
    expect office.texts(css("tbody strong")) == ["Wards", "Beds"]
    expect office.texts(css("tbody .danger")) == ["It's held. Release it from the pool first."]
    expect office.is_disabled("Send Beds")

    office.click("Send Wards")
    office.set_network(each(:ok, :lost_request(1), :lost_reply(1), :repeat(5s)))
    office.click("Send it")
    wait(45s)
    expect office.address() == "/written/1" and requested(clerk) == ["Beds"]
    expect visitor_reads("/written/1", ".question :is(h3, .byline, .wording)") == [
      "Wards",
      "ben to the Minister for Health",
      "What about Wards?",
      "Sent on Mar 1, 2027 · due on Mar 15, 2027",
    ]
  })
}

test "Send doesn't publish words that changed while the clerk was confirming" with test_tabs {
  play(() => {
    (clerk, ann) = (open_chamber(), joined("ann"))
    ask_in_writing(ann, "Doctor")
    office = clerk.open_tab("/pool/requests")
    office.click("Send Doctor")
    reword(ann, "Doctor", wording("Libel"))

    // The server refuses if the page hasn't heard of the change yet, and otherwise the page does.
    (delay, message) =
      each((0s, "has changed since you saw it"), (20s, "has changed since you opened it"))
    wait(delay)
    office.click("Send it")
    expect requested(clerk) == ["Libel"] and office.has_text(css("body"), message)
  })
}

test "the clerk is told if a request is taken back while they're confirming" with test_tabs {
  play(() => {
    (clerk, ann) = (open_chamber(), joined("ann"))
    ask_in_writing(ann, "Doctor")
    office = clerk.open_tab("/pool/requests")
    office.click("Send Doctor")
    set_in_writing(ann, "Doctor", false)
    if each(true, false) {
      office.click("Send it")
      expect office.has_text(css("body"), "isn't asking for a written answer")
    } else {
      wait(20s)  // The page hears of it, and drops the row along with its dialog.
      expect office.has_text(css("body"), "This page changed before you could answer")
    }

    expect read_written(1) fails e and e.kind is :not_found
  })
}

// What the pool calls each question, and then why each request can't be sent.
fn obstacles(office: BrowserTab) -> List<Text> {
  office.visit("/pool")
  labels = office.texts(css("tbody .badge"))
  office.visit("/pool/requests")
  labels + office.texts(css("tbody .danger"))
}

test "the clerk is told of a hold, then of a member who has left, and then of a retired office"
    with test_tabs {
  play(() => {
    (clerk, (ann, ann_id)) = (open_chamber(), invited("ann"))
    ask(ann, "Beds")
    publish(clerk, set_up(clerk))
    close_paper(clerk, 1)
    set_in_writing(ann, "Beds")
    clerk.send(Server.ministers.set_retired(health, true))
    clerk.send(Server.people.set_left(ann_id, true))
    clerk.send(Server.pool.hold(holdable(clerk), "Too long."))
    office = clerk.open_tab("/")
    expect obstacles(office) == ["Held", "It's held. Release it from the pool first."]

    office.visit("/pool")
    office.click("Release Beds")
    expect obstacles(office) == ["Member has left", "Its member has left."]

    office.visit("/people")
    office.click("Manage ann")
    office.click("Reinstate")
    expect obstacles(office) == ["Office retired", "Its office has been retired."]

    office.visit("/ministers")
    office.click("Restore Minister for Health")
    expect obstacles(office) == ["Asked in writing"]
    office.click("Send Beds")
    office.click("Send it")
    expect office.address() == "/written/1" and read_written(1).printed.subject == "Beds"
  })
}

// Asking for a written answer, and sending the question.
import calls { Edit }
import test_tabs { css }
import server/scenarios { wait }
import ./account { joined }
import ./chamber {
  answer, ask, ask_in_writing, close_paper, holdable, open_chamber, own, proposed, publish,
  set_in_writing, set_up, waiting, withdraw, wording,
}
import ./main { play }
import ./model { Subject }
import ./pool
import ./questions
import ./proposals

with scenarios

test "a request is on no list and sets no wait, and gets both back when it's taken back"
    with test_tabs {
  play(() => {
    (clerk, ann, ben) = (open_chamber(), joined("ann"), joined("ben"))
    for (member, subject) in [(copy ann, "Beds"), (copy ben, "Wards"), (copy ann, "Nurses")] {
      ask(member, Subject.of(subject) else never)
      wait(1m)
    }

    (two, three) = (set_up(clerk, places: 2), set_up(clerk, places: 3))
    expect proposed(clerk, two) == ["Beds", "Wards"]
    desk = ann.open_tab("/questions")
    desk.click("Ask in writing for Beds")
    expect desk.texts(css(".ranking .badge")) == ["Asked in writing"]
    expect waiting(ann) == ["Beds", "Nurses"]
    for sitting in [two, three] { expect proposed(clerk, sitting) == ["Wards", "Nurses"] }
    expect clerk.open_tab("/pool", browser: "clerk").texts(css("tbody .badge"))
      == ["Asked in writing", "Waiting", "Waiting"]

    desk.click("Take back the request for Beds")
    expect proposed(clerk, three) == ["Beds", "Wards", "Nurses"]
  })
}

test "a member asks for a written answer as they submit a question" with test_tabs {
  play(() => {
    (clerk, ann, in_writing) = (open_chamber(), joined("ann"), each(true, false))
    desk = ann.open_tab("/questions")
    desk.click("Ask a question")
    desk.type("To", "Minister for Health")
    desk.type("Subject", "Beds")
    desk.type("Question", "How many beds?")
    if in_writing { desk.click("Ask for a written answer") }
    desk.click("Submit")
    expect own(ann, "Beds").in_writing == in_writing
    expect proposed(clerk, set_up(clerk)).is_empty() == in_writing
  })
}

test "only a question in the pool can be asked for in writing, even if it's carried or held" {
  play(() => {
    (clerk, ann, ben) = (open_chamber(), joined("ann"), joined("ben"))
    for subject in ["Beds", "Nurses", "Wards"] { ask(ann, subject) }
    publish(clerk, set_up(clerk, places: 2))
    answer(clerk, 1, 2)
    withdraw(ann, "Wards")
    expect set_in_writing(ann, "Beds") fails e and e.message.contains("is on the paper")
    expect set_in_writing(ann, "Nurses") fails e and e.message.contains("has been answered")
    expect set_in_writing(ann, "Wards") fails e and e.message.contains("withdrawn")

    close_paper(clerk, 1)
    clerk.send(Server.pool.hold(holdable(clerk), "Too long."))
    set_in_writing(ann, "Beds")
    taking_back = Server.questions.set_in_writing(1, false)
    expect ben.send(taking_back) fails e and e.kind is :not_found
    expect clerk.send(taking_back) fails e and e.kind is :forbidden
    expect own(ann, "Beds").in_writing and own(ann, "Beds").hold_reason == "Too long."
  })
}

test "a request that's held and reworded shows so in the pool, but on no proposal" {
  play(() => {
    (clerk, ann) = (open_chamber(), joined("ann"))
    ask_in_writing(ann, "Doctor")
    clerk.send(Server.pool.hold(holdable(clerk), "Names a person"))
    _ = ann.send(Server.questions.reword(1, Edit.of(wording("Doctor"), wording("Dr"))))
    expect clerk.send(Server.pool.list())[0].status is :held_reworded
    proposal = clerk.send(Server.proposals.show(set_up(clerk)))
    expect proposal.reworded.is_empty() and proposal.draft.entries.is_empty()
  })
}

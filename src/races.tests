// Several people acting at the same moment. Each mutation is one transaction, so a race has to end
// as one order of its calls would. Each is played with its calls arriving in every order, while the
// first is still being saved, and then with them all at once, in a simulation.
import calls { Edit, Seen }
import tasks
import server/scenarios { Call, anonymous, set_disk_fault, wait }
import ./callers { id_of, invited, joined }
import ./chamber {
  ask, ask_in_writing, close_paper, holdable, open_chamber, outcomes, own, publish, published,
  read_written, reopen_paper, request, send_request, set_in_writing, set_up, turns_of, waiting,
  withdraw, wording,
}
import ./main { play }
import ./model { Place, Plan }
import ./papers
import ./people
import ./pool
import ./proceedings
import ./proposals
import ./questions
import ./sittings
import ./record { Outcome }
import ./requests
import ./written_answers

with scenarios

// For each of three calls, how many of the others arrive before it. With none, they come together.
const arrivals: List<List<Int>?> = [
  [0, 1, 2],
  [0, 2, 1],
  [1, 0, 2],
  [1, 2, 0],
  [2, 0, 1],
  [2, 1, 0],
  none,
]

// A call is `stale` if what its caller saw has changed.
type Verdict = done | stale | refused | gone | shut_out

fn verdict_on(call: Call) -> Verdict {
  reply = call.send()
  match reply.status() {
    200 => :done
    400 => if reply.contains("changed_elsewhere") { :stale } else { :refused }
    401 | 403 => :shut_out
    404 => :gone
    else => panic("no race should end in {reply.status()}")
  }
}

fn race(racing: [Call], arrival: [Int]?) -> List<Verdict> {
  turns = arrival
    else return simulate(only: [], () => tasks.map_index(racing.size, at => verdict_on(racing[at])))

  set_disk_fault(:slow(200ms))
  verdicts = tasks.map_index(racing.size, at => {
    wait(10ms * turns[at])
    verdict_on(racing[at])
  })

  set_disk_fault(:ok)
  verdicts
}

// Each of these changes the proposed list. `if_late` is what it gets after the paper is out.
table Rival    | if_late: Verdict {
  submit       | :done
  reword       | :refused
  move         | :refused
  withdraw     | :stale
  hold         | :refused
  leave        | :done
  fewer_places | :gone
}

test "whatever races with two presses of Publish, the paper is the list that was seen, or there's none" {
  set_time_limit(2m)
  (rival, arrival) = (each(Rival.all), each(arrivals))
  play(() => {
    (clerk, (ann, ann_id), bo) = (open_chamber(), invited("ann"), joined("bo"))
    for subject in ["Beds", "Nurses"] { ask(ann, subject) }
    sitting = set_up(clerk, places: 2)
    draft = clerk.send(Server.proposals.show(sitting)).draft
    change = match rival {
      :submit => bo.new_call(Server.questions.submit(wording("Wards")))
      :reword =>
        ann.new_call(Server.questions.reword(1, Edit.of(wording("Beds"), wording("Libel"))))
      :move => ann.new_call(Server.questions.move(2, 1))
      :withdraw => ann.new_call(Server.questions.withdraw(Seen.of(own(ann, "Beds").version)))
      :hold => clerk.new_call(Server.pool.hold(holdable(clerk), "Too long."))
      :leave => clerk.new_call(Server.people.set_left(ann_id, true))
      :fewer_places => clerk.new_call(Server.sittings.update(sitting, Edit.of(draft.plan, Plan {
        ..draft.plan,
        places: 1,
      })))
    }

    publishing = Server.proposals.publish(sitting, Seen.of(draft))
    verdicts = race([change, clerk.new_call(publishing), clerk.new_call(publishing)], arrival)

    paper = anonymous().send(Server.papers.latest())
    if arrival is some(turns) { expect (paper is none) == (turns[0] == 0) }
    if paper is none {
      // If Ann has left then the list is empty, which is refused before it's compared.
      press: Verdict = if rival is :leave { :refused } else { :stale }
      expect verdicts == [:done, press, press]
    } else {
      expect verdicts[0] == rival.if_late and verdicts[1..].has(:done) and verdicts[1..].has(:gone)
      expect paper?.number == 1 and published(1) == ["Beds", "Nurses"]
      expect outcomes(1) == [:to_be_asked, :to_be_asked]
      if rival is :submit and paper is some(published_first) {
        expect own(bo, "Wards").submitted_at >= published_first.published_at
      }
    }
  })
}

test "a question that's withdrawn just as its answer is recorded twice costs one turn" {
  set_time_limit(2m)
  arrival = each(arrivals)
  play(() => {
    (clerk, ann) = (open_chamber(), joined("ann"))
    ask(ann, "Beds")
    publish(clerk, set_up(clerk))
    withdrawing = ann.new_call(Server.questions.withdraw(Seen.of(own(ann, "Beds").version)))
    answering = Server.proceedings.add_answer(Place { paper: 1, number: 1 }, "Yes.")
    verdicts = race([withdrawing, clerk.new_call(answering), clerk.new_call(answering)], arrival)

    if arrival is some(turns) {
      expect verdicts[0] == if turns[0] == 0 { :done } else { :refused }
    }

    expect verdicts[0] is :done | :refused
    expect verdicts[1..].has(:done) and verdicts[1..].has(:refused)
    expect outcomes(1) == [:answered] and ann.send(Server.questions.desk()).turns == 1
  })
}

test "of a withdrawal, an answer and the closing of the sitting, only an answer costs a turn" {
  set_time_limit(2m)
  arrival = each(arrivals)
  play(() => {
    (clerk, ann) = (open_chamber(), joined("ann"))
    ask(ann, "Beds")
    publish(clerk, set_up(clerk))
    verdicts = race(
      [
        ann.new_call(Server.questions.withdraw(Seen.of(own(ann, "Beds").version))),
        clerk.new_call(Server.proceedings.add_answer(Place { paper: 1, number: 1 }, "Yes.")),
        clerk.new_call(Server.proceedings.close(1, Seen.of([1]))),
      ],
      arrival,
    )

    // By which came first: the verdicts, the outcome, the turns and what's back in the pool.
    endings: List<(List<Verdict>, List<Outcome>, Int, List<Text>)> = [
      ([:done, :done, :stale], [:answered], 1, []),
      ([:refused, :done, :stale], [:answered], 1, []),
      ([:stale, :refused, :done], [:not_reached], 0, ["Beds"]),
    ]
    ending = (verdicts, outcomes(1), ann.send(Server.questions.desk()).turns, waiting(ann))
    match arrival {
      some(turns) => expect endings.find(ending) == turns.find(0)
      none => expect endings.has(ending)
    }
  })
}

test "whatever races with a release, it only ends the hold that was seen" {
  set_time_limit(2m)
  arrival = each(arrivals)
  play(() => {
    (clerk, ann) = (open_chamber(), joined("ann"))
    ask(ann, "Beds")
    clerk.send(Server.pool.hold(holdable(clerk), "Too long."))
    ruling = clerk.send(Server.pool.list())[0].ruling else panic("it's held")
    verdicts = race(
      [
        clerk.new_call(Server.pool.release(Seen.of(ruling))),
        ann.new_call(Server.questions.reword(1, Edit.of(wording("Beds"), wording("Libel")))),
        clerk.new_call(Server.pool.hold(holdable(clerk), "It's rude.")),
      ],
      arrival,
    )

    // Each of the clerk's calls has to come first, since any of the three changes the hold.
    (is_released, is_held_anew) = (verdicts[0] is :done, verdicts[2] is :done)
    if arrival is some(turns) {
      expect (is_released, is_held_anew) == (turns[0] == 0, turns[2] == 0)
    }

    expect not (is_released and is_held_anew)
    expect verdicts[1] is :done and verdicts.all(it => it is :done | :stale)
    reason: Text? = if is_held_anew {
      "It's rude."
    } else if is_released {
      none
    } else {
      "Too long."
    }

    asked = own(ann, "Libel")
    expect asked.hold_reason == reason and asked.awaits_clerk == (reason is not none)
  })
}

// Each of these stops a request from being sent. `if_early` is what Send then gets, and `if_late`
// is what the rival gets once it has been sent.
table Blocker | if_early: Verdict | if_late: Verdict {
  reword      | :stale            | :refused
  take_back   | :refused          | :refused
  withdraw    | :refused          | :stale
  hold        | :refused          | :refused
  leave       | :refused          | :done
}

test "whatever races with two presses of Send, the question that was seen is sent once, or not at all" {
  set_time_limit(2m)
  (rival, arrival) = (each(Blocker.all), each(arrivals))
  play(() => {
    (clerk, (ann, ann_id)) = (open_chamber(), invited("ann"))
    ask_in_writing(ann, "Beds")
    change = match rival {
      :reword =>
        ann.new_call(Server.questions.reword(1, Edit.of(wording("Beds"), wording("Libel"))))
      :take_back => ann.new_call(Server.questions.set_in_writing(1, false))
      :withdraw => ann.new_call(Server.questions.withdraw(Seen.of(own(ann, "Beds").version)))
      :hold => clerk.new_call(Server.pool.hold(holdable(clerk), "Too long."))
      :leave => clerk.new_call(Server.people.set_left(ann_id, true))
    }

    sending = Server.requests.send(request(clerk, "Beds"))
    verdicts = race([change, clerk.new_call(sending), clerk.new_call(sending)], arrival)

    is_sent = verdicts[1..].has(:done)
    if arrival is some(turns) { expect is_sent == (turns[0] != 0) }
    if is_sent {
      expect verdicts[0] == rival.if_late and verdicts[1..].has(:refused)
      expect read_written(1).printed.subject == "Beds" and read_written(1).progress is :awaited
    } else {
      expect verdicts == [:done, rival.if_early, rival.if_early]
    }

    expect read_written(if is_sent { 2 } else { 1 }) fails e and e.kind is :not_found
  })
}

test "a carried question that's sent as its paper is reopened is answered in only one place" {
  set_time_limit(2m)
  arrival = each(arrivals)
  play(() => {
    (clerk, ann) = (open_chamber(), joined("ann"))
    ask(ann, "Beds")
    publish(clerk, set_up(clerk))
    close_paper(clerk, 1)
    set_in_writing(ann, "Beds")
    verdicts = race(
      [
        clerk.new_call(Server.requests.send(request(clerk, "Beds"))),
        clerk.new_call(Server.proceedings.reopen(1)),
        clerk.new_call(Server.proceedings.add_answer(Place { paper: 1, number: 1 }, "Yes.")),
      ],
      arrival,
    )

    endings: List<(List<Verdict>, List<Outcome>, Int)> = [
      ([:done, :done, :refused], [:not_reached], 0),
      ([:refused, :done, :done], [:answered], 1),
      ([:refused, :done, :refused], [:to_be_asked], 0),
    ]
    ending = endings.find((verdicts, outcomes(1), turns_of(ann)))
    match arrival {
      some(turns) => expect ending
        == if turns[0] < turns[1] { 0 } else if turns[1] < turns[2] { 1 } else { 2 }
      none => expect ending is not none
    }
  })
}

test "a sent question that's withdrawn as its answer is recorded twice ends as the first call left it" {
  set_time_limit(2m)
  arrival = each(arrivals)
  play(() => {
    (clerk, ann) = (open_chamber(), joined("ann"))
    ask_in_writing(ann, "Beds")
    answering = Server.written_answers.add(send_request(clerk, "Beds"), "Six", none)
    withdrawing = ann.new_call(Server.questions.withdraw(Seen.of(own(ann, "Beds").version)))
    verdicts = race([withdrawing, clerk.new_call(answering), clerk.new_call(answering)], arrival)

    if arrival is some(turns) { expect verdicts.find(:done) == turns.find(0) }
    expect verdicts.count(it => it is :done) == 1 and verdicts.count(it => it is :refused) == 2
    (question, is_withdrawn) = (read_written(1), verdicts[0] is :done)
    expect (question.withdrawn_on is not none, question.answer is none)
      == (is_withdrawn, is_withdrawn)
  })
}

test "of two clerks who remove each other at once, one is left" {
  set_time_limit(2m)
  arrival: List<Int>? = each(some([0, 1]), some([1, 0]), none)
  is_demotion = each(true, false)
  play(() => {
    (clerk, (ann, ann_id)) = (open_chamber(), invited("ann", :clerk))
    removals = [(copy clerk, ann_id), (copy ann, id_of(clerk, "clerk"))].map(((remover, id)) => {
      remover.new_call(
        if is_demotion {
          Server.people.set_role(id, :member)
        } else {
          Server.people.set_left(id, true)
        }
      )
    })

    verdicts = race(removals, arrival)
    expect verdicts.has(:done) and verdicts.has(:shut_out)
    if arrival is some(turns) { expect verdicts.find(:done) == turns.find(0) }
    survivor = if verdicts[0] is :done { clerk } else { ann }
    expect survivor.send(Server.people.list()).count(it => it.role is :clerk and not it.has_left)
      == 1
  })
}

test "a sitting that's called off again just as an answer is recorded never ends up with both" {
  set_time_limit(2m)
  arrival = each(arrivals)
  play(() => {
    (clerk, ann) = (open_chamber(), joined("ann"))
    ask(ann, "Beds")
    publish(clerk, set_up(clerk, day: 2))
    close_paper(clerk, 1)
    wait(48h)
    reopen_paper(clerk, 1)
    withdraw(ann, "Beds")
    closing = Server.proceedings.close(1, Seen.of([]), true)
    answering = Server.proceedings.add_answer(Place { paper: 1, number: 1 }, "Yes.")
    verdicts = race([answering, closing, closing].map(it => clerk.new_call(it)), arrival)

    is_answered = verdicts[0] is :done
    if arrival is some(turns) { expect is_answered == (turns[0] == 0) }
    expect verdicts.count(it => it is :done) == 1 and verdicts.count(it => it is :refused) == 2
    expect anonymous().send(Server.papers.one(1)).stage
      == if is_answered { :open } else { :called_off }
    expect outcomes(1) == [if is_answered { :answered } else { :not_reached }]
  })
}

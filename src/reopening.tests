// Reopening a paper doesn't rewrite what happened at its sitting.
import random
import test_tabs
import server/scenarios { TestClient, anonymous, kill, start, wait }
import ./callers { joined }
import ./chamber {
  answer, ask, close_paper, open_chamber, outcomes, publish, remove_answer, reopen_paper, set_up,
  turns_of, visitor_reads, wait_until_march, withdraw,
}
import ./main { play }
import ./model { Subject }
import ./papers
import ./pool
import ./archive
import ./record { Stage }
import ./turns

with scenarios, test_tabs

// What a visitor is told has become of each question that has no answer.
fn results() -> List<Text> { visitor_reads("/papers/1", ".result > span") }

fn struck_through() -> List<Text> { visitor_reads("/papers/1", ".withdrawn h3") }

// Each member's turns, and how many of their questions weren't reached.
fn counts() -> List<(Int, Int)> {
  anonymous().send(Server.turns.list()).map(it => (it.turns, it.not_reached))
}

// Publishes Ann's "Beds" for 1 March, which is today. Returns the clerk and Ann.
fn publish_beds() -> (TestClient, TestClient) {
  (clerk, ann) = (open_chamber(), joined("ann"))
  ask(ann, "Beds")
  publish(clerk, set_up(clerk))
  (clerk, ann)
}

test "a question that wasn't reached stays so if it's withdrawn while its paper is reopened" {
  play(() => {
    (clerk, ann) = publish_beds()
    close_paper(clerk, 1)
    wait_until_march(8)
    reopen_paper(clerk, 1)
    withdraw(ann, "Beds")
    close_paper(clerk, 1)
    expect results() == ["Not reached", "Withdrawn later, on Mar 8, 2027"]
    expect struck_through().is_empty() and counts() == [(0, 1)]
    expect clerk.send(Server.pool.list()).is_empty()
  })
}

test "a question that's withdrawn before its paper is first closed wasn't reached, if its day had passed" {
  play(() => {
    (clerk, ann) = publish_beds()
    day = each(1, 2)
    wait_until_march(day)
    withdraw(ann, "Beds")
    wait_until_march(3)
    close_paper(clerk, 1)
    if day == 1 {
      expect results() == ["Withdrawn", "By the member, on Mar 1, 2027"]
      expect struck_through() == ["Beds"] and counts() == [(0, 0)]
    } else {
      expect results() == ["Not reached", "Withdrawn later, on Mar 2, 2027"]
      expect struck_through().is_empty() and counts() == [(0, 1)]
    }
  })
}

// Paper 1, for 5 March, has Ann's "Beds" and Ben's "Nurses". It's called off on 2 March, and Ben
// withdraws his on 3 March. Returns the clerk.
fn call_off() -> TestClient {
  (clerk, ann, ben) = (open_chamber(), joined("ann"), joined("ben"))
  ask(ann, "Beds")
  ask(ben, "Nurses")
  publish(clerk, set_up(clerk, day: 5))
  wait_until_march(2)
  close_paper(clerk, 1)
  wait_until_march(3)
  withdraw(ben, "Nurses")
  clerk
}

fn close_by_button(clerk: TestClient, label: Str) {
  office = clerk.open_tab("/sittings/record/1")
  office.click(label)
  office.click("Yes, go ahead")
  expect office.is_visible("Reopen")
  office.close()
}

fn public_screens() -> List<List<Text>> {
  ["/papers/1", "/papers", "/turns"].map(address => visitor_reads(address, "main"))
}

test "a called-off paper that's reopened after its day is called off again" {
  play(() => {
    clerk = call_off()
    wait_until_march(7)
    screens = public_screens()
    for day in [8, 9] {
      wait_until_march(day)
      reopen_paper(clerk, 1)
      kill()
      start([])
      reopen_paper(clerk, 1)  // A second press finds it open.
      close_by_button(clerk, "Call off the sitting")
      expect public_screens() == screens
    }

    expect visitor_reads("/", "#tally") == ["This sitting was called off · 2 not reached"]
    expect results()
      == ["Not reached", "Returned to the pool", "Not reached", "Withdrawn later, on Mar 3, 2027"]
  })
}

test "a called-off sitting was held if it gets an answer, or is reopened by its day" {
  play(() => {
    clerk = call_off()
    (day, is_answered) = each((8, true), (5, false), (4, false))
    wait_until_march(day)
    reopen_paper(clerk, 1)
    wait_until_march(each(max(day, 5), 9))
    if is_answered { answer(clerk, 1, 1) }
    close_by_button(clerk, "Close the sitting")
    expect anonymous().send(Server.papers.one(1)).stage is :closed
    expect counts() == [if is_answered { (1, 0) } else { (0, 1) }, (0, 0)]
    expect struck_through() == ["Nurses"]
  })
}

test "a called-off sitting whose answer is removed again is called off, with no trace of it" {
  play(() => {
    (clerk, ann) = (open_chamber(), joined("ann"))
    ask(ann, "Beds")
    publish(clerk, set_up(clerk, day: 5))
    wait_until_march(2)
    close_by_button(clerk, "Call off the sitting")
    wait_until_march(8)
    office = clerk.open_tab("/sittings/record/1")
    office.click("Reopen")
    office.type("Answer to question 1", "Yes.")
    office.click("Record answer 1")
    expect office.is_visible("Close the sitting")

    office.click("Remove answer 1")
    office.click("Remove it")
    office.click("Call off the sitting")
    office.click("Yes, go ahead")
    expect visitor_reads("/", "#tally, .removal") == ["This sitting was called off · 1 not reached"]
    expect turns_of(ann) == 0
  })
}

test "a sitting isn't closed as held by a clerk who was asked about calling it off" {
  play(() => {
    (clerk, ann) = (open_chamber(), joined("ann"))
    ask(ann, "Beds")
    publish(clerk, set_up(clerk, day: 2))
    close_paper(clerk, 1)
    wait_until_march(3)
    reopen_paper(clerk, 1)
    withdraw(ann, "Beds")  // so that its answer doesn't change which are still to be asked
    office = clerk.open_tab("/sittings/record/1")
    expect office.is_visible("This sitting was called off. With an answer, it will count as held.")
    office.click("Call off the sitting")
    answer(clerk, 1, 1)
    wait(each(0s, 20s))
    office.click("Yes, go ahead")
    expect office.is_visible("Whether this sitting counts as held has changed. Look it over again.")
    expect anonymous().send(Server.papers.one(1)).stage is :open

    office.click("Remove answer 1")
    office.click("Remove it")
    office.click("Call off the sitting")
    office.click("Yes, go ahead")
    expect visitor_reads("/", "#tally") == ["This sitting was called off · 1 not reached"]
  })
}

test "a call-off that's confirmed too late is refused, and the button then says what it would do" {
  play(() => {
    (clerk, ann) = (open_chamber(), joined("ann"))
    ask(ann, "Beds")
    publish(clerk, set_up(clerk, day: 2))
    wait(14h + 58m)
    office = clerk.open_tab("/sittings/record/1")
    office.click("Call off the sitting")
    wait(3m)
    office.click("Yes, go ahead")
    expect anonymous().send(Server.papers.one(1)).stage is :open
    expect office.is_visible("Close the sitting")
  })
}

// All that the server sends a visitor about the paper.
fn public_replies() -> List<Text> {
  visitor = anonymous()
  [
    visitor.post_call(Server.papers.one(1)).json_at(""),
    visitor.post_call(Server.archive.summaries()).json_at(""),
    visitor.post_call(Server.archive.search("about", 1)).json_at(""),
    visitor.post_call(Server.turns.list()).json_at(""),
  ]
}

// One question on the paper, as a clerk would keep it by hand.
data Line { is_answered: Bool = false, withdrawn_on: Int? = none }

test "after any run of days, withdrawals, answers and reopenings, the paper says what happened" {
  set_time_limit(2m)
  var rng = random.new(each(0..24))
  play(() => {
    (clerk, ann, sitting_day) = (open_chamber(), joined("ann"), 3)
    for number in 1..=3 { ask(ann, Subject.of("Q{number}") else never) }
    publish(clerk, set_up(clerk, day: sitting_day))
    var lines = List.filled(3, Line {}), day = 1, stage = Stage.open, stays_called_off = false
    for _ in 0..30 {
      at = rng.below(3)
      Line { is_answered, withdrawn_on } = copy lines[at]
      match rng.below(6) {
        0 | 1 => if stage is :open {
          close_paper(clerk, 1)
          is_off = day < sitting_day or (stays_called_off and not lines.any(it => it.is_answered))
          stage = if is_off { :called_off } else { :closed }
        } else if rng.below(2) == 0 {
          reopen_paper(clerk, 1)
          stays_called_off = stage is :called_off and day > sitting_day
          stage = :open
        }
        2 | 3 => {
          day += 1
          wait_until_march(day)
        }
        4 => if not is_answered and withdrawn_on is none {
          withdraw(ann, "Q{at + 1}")
          lines[at].withdrawn_on = day
        }
        else => if stage is :open and (withdrawn_on else day) >= sitting_day {
          if is_answered { remove_answer(clerk, 1, at + 1) } else { answer(clerk, 1, at + 1) }

          lines[at].is_answered = not is_answered
        }
      }

      expect anonymous().send(Server.papers.one(1)).stage == stage
      if stage is :open or day <= sitting_day { continue }
      for number, line in lines {
        if not line.is_answered and (line.withdrawn_on else day) > sitting_day {
          expect outcomes(1)[number] is :not_reached
        }
      }

      replies = public_replies()
      reopen_paper(clerk, 1)
      close_paper(clerk, 1)
      expect public_replies() == replies
    }
  })
}

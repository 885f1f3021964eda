// Reopening a paper doesn't rewrite what happened at its sitting.
import test_tabs
import server/scenarios { TestClient, anonymous, kill, start }
import ./account { joined }
import ./chamber {
  answer, ask, close_paper, open_chamber, publish, set_up, visitor_reads, wait_until_march,
  withdraw,
}
import ./main { play }
import ./papers
import ./pool
import ./proceedings
import ./turns

with scenarios, test_tabs

fn reopen_paper(clerk: TestClient) { clerk.send(Server.proceedings.reopen(1)) }

// What a visitor is told has become of each question that has no answer.
fn results() -> List<Text> { visitor_reads("/papers/1", ".result > span") }

fn struck_through() -> List<Text> { visitor_reads("/papers/1", ".withdrawn h3") }

// Each member's turns, and how many of their questions weren't reached.
fn counts() -> List<(Int, Int)> {
  anonymous().send(Server.turns.list()).map(it => (it.turns, it.not_reached))
}

// Publishes Ann's "Beds" for 1 March, which is today. Returns the clerk and Ann.
fn publish_beds() -> (TestClient, TestClient) {
  (clerk, ann) = (open_chamber(), joined("ann"))
  ask(ann, "Beds")
  publish(clerk, set_up(clerk))
  (clerk, ann)
}

test "a question that wasn't reached stays so if it's withdrawn while its paper is reopened" {
  play(() => {
    (clerk, ann) = publish_beds()
    close_paper(clerk, 1)
    wait_until_march(8)
    reopen_paper(clerk)
    withdraw(ann, "Beds")
    close_paper(clerk, 1)
    expect results() == ["Not reached", "Withdrawn later, on Mar 8, 2027"]
    expect struck_through().is_empty() and counts() == [(0, 1)]
    expect clerk.send(Server.pool.list()).is_empty()
  })
}

test "a question that's withdrawn before its paper is first closed wasn't reached, if its day had passed" {
  play(() => {
    (clerk, ann) = publish_beds()
    day = each(1, 2)
    wait_until_march(day)
    withdraw(ann, "Beds")
    wait_until_march(3)
    close_paper(clerk, 1)
    if day == 1 {
      expect results() == ["Withdrawn", "By the member, on Mar 1, 2027"]
      expect struck_through() == ["Beds"] and counts() == [(0, 0)]
    } else {
      expect results() == ["Not reached", "Withdrawn later, on Mar 2, 2027"]
      expect struck_through().is_empty() and counts() == [(0, 1)]
    }
  })
}

// Paper 1, for 5 March, has Ann's "Beds" and Ben's "Nurses". It's called off on 2 March, and Ben
// withdraws his on 3 March. Returns the clerk.
fn call_off() -> TestClient {
  (clerk, ann, ben) = (open_chamber(), joined("ann"), joined("ben"))
  ask(ann, "Beds")
  ask(ben, "Nurses")
  publish(clerk, set_up(clerk, day: 5))
  wait_until_march(2)
  close_paper(clerk, 1)
  wait_until_march(3)
  withdraw(ben, "Nurses")
  clerk
}

fn close_by_button(clerk: TestClient, label: Str) {
  office = clerk.open_tab("/sittings/record/1")
  office.click(label)
  office.click("Yes, go ahead")
  expect office.is_visible("Reopen")
  office.close()
}

fn public_screens() -> List<List<Text>> {
  ["/papers/1", "/papers", "/turns"].map(address => visitor_reads(address, "main"))
}

test "a called-off paper that's reopened after its day is called off again" {
  play(() => {
    clerk = call_off()
    wait_until_march(7)
    screens = public_screens()
    for day in [8, 9] {
      wait_until_march(day)
      reopen_paper(clerk)
      kill()
      start([])
      reopen_paper(clerk)  // A second press finds it open.
      close_by_button(clerk, "Call off the sitting")
      expect public_screens() == screens
    }

    expect visitor_reads("/", "#tally") == ["This sitting was called off · 2 not reached"]
    expect results()
      == ["Not reached", "Returned to the pool", "Not reached", "Withdrawn later, on Mar 3, 2027"]
  })
}

test "a called-off sitting was held if it gets an answer, or is reopened by its day" {
  play(() => {
    clerk = call_off()
    (day, is_answered) = each((8, true), (5, false), (4, false))
    wait_until_march(day)
    reopen_paper(clerk)
    wait_until_march(each(max(day, 5), 9))
    if is_answered { answer(clerk, 1, 1) }
    close_by_button(clerk, "Close the sitting")
    expect anonymous().send(Server.papers.one(1)).stage is :closed
    expect counts() == [if is_answered { (1, 0) } else { (0, 1) }, (0, 0)]
    expect struck_through() == ["Nurses"]
  })
}

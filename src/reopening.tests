// Reopening a paper doesn't rewrite what happened at its sitting.
import test_tabs
import server/scenarios { TestClient, anonymous }
import ./account { joined }
import ./chamber {
  ask, close_paper, open_chamber, publish, set_up, visitor_reads, wait_until_march, withdraw,
}
import ./main { play }
import ./pool
import ./proceedings
import ./turns

with scenarios, test_tabs

fn reopen_paper(clerk: TestClient) { clerk.send(Server.proceedings.reopen(1)) }

// What a visitor is told has become of each question that has no answer.
fn results() -> List<Text> { visitor_reads("/papers/1", ".result > span") }

fn struck_through() -> List<Text> { visitor_reads("/papers/1", ".withdrawn h3") }

// Each member's turns, and how many of their questions weren't reached.
fn counts() -> List<(Int, Int)> {
  anonymous().send(Server.turns.list()).map(it => (it.turns, it.not_reached))
}

// Publishes Ann's "Beds" for 1 March, which is today. Returns the clerk and Ann.
fn publish_beds() -> (TestClient, TestClient) {
  (clerk, ann) = (open_chamber(), joined("ann"))
  ask(ann, "Beds")
  publish(clerk, set_up(clerk))
  (clerk, ann)
}

test "a question that wasn't reached stays so if it's withdrawn while its paper is reopened" {
  play(() => {
    (clerk, ann) = publish_beds()
    close_paper(clerk, 1)
    wait_until_march(8)
    reopen_paper(clerk)
    withdraw(ann, "Beds")
    close_paper(clerk, 1)
    expect results() == ["Not reached", "Withdrawn later, on Mar 8, 2027"]
    expect struck_through().is_empty() and counts() == [(0, 1)]
    expect clerk.send(Server.pool.list()).is_empty()
  })
}

test "a question that's withdrawn before its paper is first closed wasn't reached, if its day had passed" {
  play(() => {
    (clerk, ann) = publish_beds()
    day = each(1, 2)
    wait_until_march(day)
    withdraw(ann, "Beds")
    wait_until_march(3)
    close_paper(clerk, 1)
    if day == 1 {
      expect results() == ["Withdrawn", "By the member, on Mar 1, 2027"]
      expect struck_through() == ["Beds"] and counts() == [(0, 0)]
    } else {
      expect results() == ["Not reached", "Withdrawn later, on Mar 2, 2027"]
      expect struck_through().is_empty() and counts() == [(0, 1)]
    }
  })
}

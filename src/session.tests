// Plays a run of sittings at random against the real server, and compares each paper with what a
// clerk would work out by hand.
import random
import server/scenarios { TestClient, anonymous, wait }
import ./callers { joined }
import ./chamber {
  answer, answer_in_writing, ask, close_paper, health, open_chamber, own, publish, published,
  send_request, set_in_writing, set_up, transport, waiting, withdraw,
}
import ./main { play }
import ./model { Places, Subject }
import ./questions
import ./turns

// `age` is lower for a question that was submitted earlier.
data Slip { subject: Subject, to: Int, age: Int, in_writing: Bool = false }

// The slips are the questions that aren't finished with, in the member's order.
data Member { client: TestClient, turns: Int = 0, slips: List<Slip> = [] }

// Goes round the members in order of turns and then wait, taking each one's next slip.
fn by_hand(members: [Member], attending: [Int], places: Int) -> List<(Int, Subject)> {
  eligible = members.map(
    member => member.slips.filter(slip => attending.has(slip.to) and not slip.in_writing)
  )
  line = List
    .filled_by(members.size, at => at)
    .sorted_by(at => (members[at].turns, eligible[at].map(slip => slip.age).min() else 0))

  var list = List<(Int, Subject)>()
  for round in 0..places {
    for at in line {
      if list.size < places and eligible[at].get(round) is some(slip) {
        list.push((at, slip.subject))
      }
    }
  }

  list
}

test "each paper in a session is the one that a clerk would work out by hand" with scenarios {
  set_time_limit(2m)
  var rng = random.new(each(1, 2, 3))
  has_writing = each(false, true)
  play(() => {
    clerk = open_chamber()
    var members = ["ann", "bo", "cy", "di"].map(name => Member { client: joined(name) })
    var age = 0
    var sent = 0
    for number in 1..=10 {
      for _ in 0..5 {
        age += 1
        slip = Slip { subject: Subject.of("Q{age}") else never, to: 1 + rng.below(2), age }

        // The earlier members ask more, so that some places are second ones.
        submit(edit members[min(rng.below(4), rng.below(4))], slip, goes_first: rng.below(3) == 0)
      }

      for _ in 0..if has_writing { 3 } else { 0 } {
        edit member = members[min(rng.below(4), rng.below(4))]
        if member.slips.is_empty() { continue }
        at = rng.below(member.slips.size)
        Slip { subject, in_writing, .. } = copy member.slips[at]
        if in_writing and rng.below(3) > 0 {
          sent += 1
          expect send_request(clerk, subject) == sent
          if rng.below(2) == 0 { answer_in_writing(clerk, sent, "Yes.") }
          member.slips.remove(at)
        } else {
          set_in_writing(member.client, subject, not in_writing)
          member.slips[at].in_writing = not in_writing
        }
      }

      attending: List<Int> = if rng.below(2) == 0 {
        [health, transport]
      } else {
        [members[0].slips.first_where(slip => not slip.in_writing)?.to else health]
      }

      places = Places.of(1 + rng.below(7)) else never
      expected = by_hand(members, attending, places)
      publish(clerk, set_up(clerk, day: number, places: places, attending: attending))
      expect published(number) == expected.map(((_, subject)) => Text(subject))

      for at, (asker, subject) in expected {
        edit member = members[asker]
        match rng.below(6) {
          0 | 1 => continue
          2 => withdraw(member.client, subject)
          else => {
            answer(clerk, number, at + 1)
            member.turns += 1
          }
        }

        member.slips.retain(slip => slip.subject != subject)
      }

      close_paper(clerk, number)
      expect anonymous().send(Server.turns.list()).map(it => it.turns)
        == members.map(it => it.turns)
      for member in members {
        expect waiting(member.client) == member.slips.map(it => Text(it.subject))
      }

      wait(24h)
    }

    expect (sent > 0) == has_writing
  })
}

fn submit(edit member: Member, slip: Slip, goes_first: Bool) {
  wait(1m)
  ask(member.client, slip.subject, to: slip.to)
  if goes_first and member.slips.first() is some(first) {
    (moved, before) = (own(member.client, slip.subject), own(member.client, first.subject))
    member.client.send(Server.questions.move(moved.version.serial, before.version.serial))
    member.slips.insert(0, slip)
  } else {
    member.slips.push(slip)
  }
}

// The test that every new paper has to pass, whichever code made it. It's deliberately written
// apart from proposals.stet and allocation.stet, so that a slip there can't be published.
import server/private_rows
import ./brief
import ./model { Paper, Plan, Question, QuestionId }
import ./record
import ./state { State }

// An eligible question, with its member's turns and the start of their wait.
data Bid { id: QuestionId, rank: Int, turns: Int, since: Moment }

// `db` is the State from before the paper was published.
pub fn is_fair(db: State, paper: Paper) -> Bool {
  // So a test of this is also a test of what the proofs call fair.
  claim result == brief.is_fair(db, paper.plan, paper.entries.map(entry => entry.question_id))

  (plan, listed) = (paper.plan, paper.entries.map(entry => entry.question_id))
  bids = bids_for(db, plan)
  left = bids.filter(bid => not listed.has(bid.id))

  is_from_pool = listed.all(id => bids.any(bid => bid.id == id))
  is_full = listed.size == plan.places or (listed.size < plan.places and left.is_empty())
  is_filled = is_from_pool and is_full and has_no_repeat(listed)
  prove is_filled == brief.fills_its_places(db, plan, listed)
  if not is_filled { return false }

  is_even = listed.all(a => left.all(b => places(listed, a.0) <= places(listed, b.id.0) + 1))
  prove is_even == brief.is_even(db, plan, listed)
  is_even and is_in_order(db, plan, bids, listed)
}

fn has_no_repeat(listed: [QuestionId]) -> Bool {
  claim result == every i in 0..listed.size {
    every j in 0..i { listed[i] != listed[j] }
  }

  for at, id in listed {
    if listed[..at].has(id) { return false }
  }

  true
}

// Only the proof reads `db` and `plan`.
fn is_in_order(db: State, plan: Plan, bids: [Bid], listed: [QuestionId]) -> Bool {
  proved require are_the_bids(db, plan, bids)
    and every id in listed { bids.any(bid => bid.id == id) }
  claim result == brief.is_in_order(db, plan, listed)

  for at, id in listed {
    invariant every i in 0..at {
      every other: QuestionId {
        if brief.is_eligible(db, plan, other) and not listed[..i].has(other) {
          not brief.has_better_call(db, plan, listed[..i], other, listed[i])
        }
      }
    }

    (earlier, placed) =
      (listed[..at], bids.first_where(bid => bid.id == id) else panic("it's from the pool"))
    prove every bid in bids {
      outbids(earlier, bid, placed) == brief.has_better_call(db, plan, earlier, bid.id, id)
    } by {
      bids_agree(db, plan, earlier, bid, placed)
    }

    if bids.any(bid => not earlier.has(bid.id) and outbids(earlier, bid, placed)) { return false }
  }

  true
}

fn outbids(earlier: [QuestionId], a: Bid, b: Bid) -> Bool {
  if a.id.0 == b.id.0 { return a.rank < b.rank }
  (places(earlier, a.id.0), a.turns, a.since, a.id.0[..])
    < (places(earlier, b.id.0), b.turns, b.since, b.id.0[..])
}

fn places(listed: [QuestionId], member_id: Str) -> Int { listed.count(id => id.0 == member_id) }

fn bids_for(db: State, plan: Plan) -> List<Bid> {
  claim are_the_bids(db, plan, result)

  eligible = eligible_questions(db, plan)
  eligible.map(((id, question)) => Bid {
    id,
    rank: question.rank,
    turns: record.turns(db, id.0),
    since: oldest(eligible, id.0),
  })
}

fn oldest(eligible: [(QuestionId, Question)], member_id: Str) -> Moment {
  claim every (id, question) in eligible {
    if id.0 == member_id { result <= question.submitted_at }
  }

  claim any (id, question) in eligible { id.0 == member_id and result == question.submitted_at }

  eligible
      .filter_map(((id, question)) => if id.0 == member_id { question.submitted_at } else { none })
      .min()
    else panic("they have one")
}

fn eligible_questions(db: State, plan: Plan) -> List<(QuestionId, Question)> {
  claim every (id, question) in result {
    brief.is_eligible(db, plan, id) and brief.question(db, id) == question
  }

  claim every id: QuestionId {
    if brief.is_eligible(db, plan, id) { result.any(it => it.0 == id) }
  }

  db.questions.all().to_list().filter_map(((id, stored)) => {
    question = try stored.read(private_rows.read_as(stored.owner))
    member = try db.people.get(id.0)
    if member.role is :clerk or member.has_left or db.holds.has(id) { return none }
    if question.in_writing or not plan.minister_ids.has(question.wording.minister_id) {
      return none
    }

    if record.standing(db, id, question) is :waiting { (id, question) } else { none }
  })
}

spec fn is_bid(db: State, plan: Plan, bid: Bid) -> Bool {
  brief.is_eligible(db, plan, bid.id)
    and brief.question(db, bid.id)?.rank == bid.rank
    and bid.turns == brief.turns(db, bid.id.0)
    and brief.is_start_of_wait(db, plan, bid.id.0, bid.since)
}

spec fn are_the_bids(db: State, plan: Plan, bids: [Bid]) -> Bool {
  (every bid in bids { is_bid(db, plan, bid) })
    and (every id: QuestionId {
      if brief.is_eligible(db, plan, id) { bids.any(bid => bid.id == id) }
    })
}

proof fn bids_agree(db: State, plan: Plan, earlier: [QuestionId], a: Bid, b: Bid) {
  require is_bid(db, plan, a), is_bid(db, plan, b)
  claim outbids(earlier, a, b) == brief.has_better_call(db, plan, earlier, a.id, b.id)
}

// Sharing a sitting's places among the eligible questions. This knows nothing of the store, so that
// its rules can be proved for every input.
import ./model { QuestionId }

// A member's call on a place, which is the same for all of their questions.
pub data Priority { turns: Int, waiting_since: Moment }

pub data Candidate { id: QuestionId, rank: Int, priority: Priority }

pub data Allocation { listed: List<Candidate>, left: List<Candidate> }

// Gives out the places one at a time. Each goes to the member who has fewest so far, then fewest
// turns, then the longest wait, and it's for the question that they ranked highest.
pub fn allocate(candidates: [Candidate], places: Size) -> Allocation {
  // Every place that can be filled is, and no question is lost, made up or listed twice.
  claim result.listed.size == min(places, candidates.size)
  claim is_permutation(result.listed + result.left, candidates)

  // Nobody is ever two places ahead of a member who still has a question waiting.
  claim every listed in result.listed {
    every left in result.left {
      places_of(result.listed, listed.id.0) <= places_of(result.listed, left.id.0) + 1
    }
  }

  // A member who gets nothing was never passed over for one with more turns, or a shorter wait.
  claim every left in result.left {
    if places_of(result.listed, left.id.0) == 0 {
      every listed in result.listed { not is_ahead(left.priority, listed.priority) }
    }
  }

  // A member's question is never listed while one that they ranked higher is left.
  claim every listed in result.listed {
    every left in result.left {
      if left.id.0 == listed.id.0 and left.priority == listed.priority { listed.rank <= left.rank }
    }
  }

  // Each place went to the question with the best call on it, of all that were still to be placed.
  claim every at, listed in result.listed {
    (every left in result.left { not goes_first(left, listed, result.listed[..at]) })
      and (every later in at..result.listed.size {
        not goes_first(result.listed[later], listed, result.listed[..at])
      })
  }

  var listed = List<Candidate>(), left: List<Candidate> = copy candidates
  while listed.size < places and not left.is_empty() {
    listed.push(left.remove(find_next(left, listed)))
  }

  Allocation { listed, left }
}

fn find_next(left: [Candidate], listed: [Candidate]) -> Size {
  require not left.is_empty()
  claim result < left.size
  claim every other in left { not goes_first(other, left[result], listed) }

  var best: Size = 0
  for at, candidate in left {
    if goes_first(candidate, left[best], listed) { best = at }
  }

  best
}

// The order of the members' ids settles an exact tie, so that a proposal is the same each time.
pub fn goes_first(a: Candidate, b: Candidate, listed: [Candidate]) -> Bool {
  spec lead = places_of(listed, b.id.0) - places_of(listed, a.id.0)
  claim if lead > 0 or (lead == 0 and is_ahead(a.priority, b.priority)) { result }
  claim if a.id.0 == b.id.0 and a.priority == b.priority { result == (a.rank < b.rank) }

  (a_places, b_places) = (places_of(listed, a.id.0), places_of(listed, b.id.0))
  if a_places != b_places { return a_places < b_places }
  if a.priority != b.priority {
    return (a.priority.turns, a.priority.waiting_since)
      < (b.priority.turns, b.priority.waiting_since)
  }

  if a.id.0 != b.id.0 { a.id.0 < b.id.0 } else { a.rank < b.rank }
}

pub fn places_of(listed: [Candidate], member_id: Str) -> Size {
  claim result == listed.map(candidate => candidate.id.0).count(id => id == member_id)

  listed.count(candidate => candidate.id.0 == member_id)
}

spec fn is_ahead(a: Priority, b: Priority) -> Bool {
  a.turns < b.turns or (a.turns == b.turns and a.waiting_since < b.waiting_since)
}

// The steps from what allocation.stet proves about candidates, to what brief.stet says about rows.
part of proposals

spec fn ids(listed: [Candidate]) -> [QuestionId] { listed.map(it => it.id) }

spec fn is_candidate(db: State, plan: Plan, it: Candidate) -> Bool {
  brief.is_eligible(db, plan, it.id)
    and brief.question(db, it.id)?.rank == it.rank
    and it.priority.turns == brief.turns(db, it.id.0)
    and brief.is_start_of_wait(db, plan, it.id.0, it.priority.waiting_since)
}

spec fn has_just_the_eligible(db: State, plan: Plan, proposed: Allocation) -> Bool {
  (every it in proposed.listed { is_candidate(db, plan, it) })
    and (every it in proposed.left { is_candidate(db, plan, it) })
    and (every id: QuestionId {
      if brief.is_eligible(db, plan, id) {
        proposed.listed.any(it => it.id == id) or proposed.left.any(it => it.id == id)
      }
    })
}

proof fn stays_even(db: State, plan: Plan, proposed: Allocation) {
  require has_just_the_eligible(db, plan, proposed)
  require every listed in proposed.listed {
    every left in proposed.left {
      allocation.places_of(proposed.listed, listed.id.0)
        <= allocation.places_of(proposed.listed, left.id.0) + 1
    }
  }

  claim brief.is_even(db, plan, ids(proposed.listed))

  prove every member_id: Text {
    brief.places(ids(proposed.listed), member_id)
      == allocation.places_of(proposed.listed, member_id)
  }
}

proof fn calls_agree(db: State, plan: Plan, earlier: [Candidate], a: Candidate, b: Candidate) {
  require is_candidate(db, plan, a), is_candidate(db, plan, b)
  claim brief.has_better_call(db, plan, ids(earlier), a.id, b.id)
    == allocation.goes_first(a, b, earlier)
}

proof fn stays_in_order(db: State, plan: Plan, proposed: Allocation) {
  require has_just_the_eligible(db, plan, proposed)
  require every at, listed in proposed.listed {
    (every left in proposed.left {
      not allocation.goes_first(left, listed, proposed.listed[..at])
    })
      and (every later in at..proposed.listed.size {
        not allocation.goes_first(proposed.listed[later], listed, proposed.listed[..at])
      })
  }

  claim brief.is_in_order(db, plan, ids(proposed.listed))

  listed = proposed.listed
  prove every at in 0..listed.size { ids(listed)[..at] == ids(listed[..at]) }
  prove every at, placed in listed {
    every left in proposed.left {
      not brief.has_better_call(db, plan, ids(listed)[..at], left.id, placed.id)
    }
  } by {
    calls_agree(db, plan, listed[..at], left, placed)
  }

  prove every at, placed in listed {
    every later in at..listed.size {
      not brief.has_better_call(db, plan, ids(listed)[..at], listed[later].id, placed.id)
    }
  }
}

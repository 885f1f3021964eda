// The list that the app proposes for a sitting. It's worked out afresh each time, and never saved.
import server/backend { Now, ServerZone, Staff }
import ./access { Filed }
import ./allocation { Allocation, Candidate, Priority }
import ./ministers
import ./model { Entry, Plan, Printed, Profile }
import ./people
import ./sittings { ListedSitting }
import ./state { State }

// All that the clerk relies on when they publish.
pub data Draft { plan: Plan, entries: List<Entry> }

// Why a member has the places that they do.
pub data Share {
  key member_id: Text,
  member: Profile,
  priority: Priority,
  eligible: Int,
  places: Int,
}

pub data Proposal {
  sitting: ListedSitting,
  draft: Draft,
  shares: List<Share>,  // in the order that the members are served
}

export query show(clerk: Staff, db: State, now: Now, zone: ServerZone, id: Int) -> Proposal {
  plan = sittings.find(db, id)
  proposed = propose(db, clerk, plan)
  Proposal {
    sitting: sittings.describe(db, id, plan, sittings.today(now, zone)),
    draft: draft_of(db, clerk, plan, proposed),
    shares: shares_of(db, proposed),
  }
}

fn propose(db: State, clerk: Staff, plan: Plan) -> Allocation {
  eligible = access.all_questions(db, clerk).filter(filed => is_eligible(db, filed, plan))
  candidates = eligible.map(filed => Candidate {
    id: filed.id,
    rank: filed.question.rank,
    priority: priority_of(filed, eligible),
  })

  allocation.allocate(candidates, plan.places)
}

fn is_eligible(db: State, filed: Filed, plan: Plan) -> Bool {
  plan.minister_ids.has(filed.question.wording.minister_id)
    and not filed.question.is_withdrawn
    and db.people.get(filed.id.0)?.is_serving_member() == true
}

// A member's wait is that of their oldest eligible question, however they've ranked it.
fn priority_of(filed: Filed, eligible: [Filed]) -> Priority {
  var waiting_since = filed.question.submitted_at
  for other in eligible {
    if other.id.0 == filed.id.0 {
      waiting_since = min(waiting_since, other.question.submitted_at)
    }
  }

  Priority { turns: 0, waiting_since }
}

fn draft_of(db: State, clerk: Staff, plan: Plan, proposed: Allocation) -> Draft {
  entries = proposed.listed.map(it => {
    wording = access.any_question(db, clerk, it.id).wording
    printed = Printed {
      member: people.find(db, it.id.0).profile,
      minister: ministers.find(db, wording.minister_id).post,
      subject: wording.subject,
      text: wording.text,
    }

    Entry { question_id: it.id, printed }
  })

  Draft { plan, entries }
}

fn shares_of(db: State, proposed: Allocation) -> List<Share> {
  all = proposed.listed + proposed.left
  priorities = Map.of(all, it => (it.id.0, it.priority))
  shares = priorities.map((member_id, priority) => Share {
    member_id,
    member: people.find(db, member_id).profile,
    priority,
    eligible: allocation.places_of(all, member_id),
    places: allocation.places_of(proposed.listed, member_id),
  })

  shares.sorted_by(it => (it.priority.turns, it.priority.waiting_since, it.member_id[..]))
}

// The list that the app proposes for a sitting. It's worked out afresh each time, and saved only
// when the clerk publishes it.
part proposal_proofs

import calls { Seen }
import time
import server/backend { Now, ServerZone, Staff, User }
import ./access { Filed }
import ./allocation { Allocation, Candidate, Priority }
import ./brief
import ./calendar
import ./model { Entry, Paper, Plan, Profile, QuestionId }
import ./people
import ./pool { Ruling }
import ./record
import ./repeats { AlsoAsked, Finder }
import ./sittings { ListedSitting }
import ./state { State }

// All that the clerk relies on when they publish.
pub data Draft { plan: Plan, entries: List<Entry> }

// Why a member has the places that they do.
pub data Share {
  key member_id: Text,
  member: Profile,
  priority: Priority,
  eligible: Int,
  places: Int,
}

// A held question that has been reworded, and would be eligible if it were released.
pub data Reworded { entry: Entry, ruling: Ruling, also_asked: AlsoAsked? }

pub data Proposal {
  sitting: ListedSitting,
  draft: Draft,
  also_asked: List<AlsoAsked?>,  // by entry, and outside the draft so that it can't stop a paper
  shares: List<Share>,           // in the order that the members are served
  reworded: List<Reworded>,
  obstacle: Text?,  // why it can't be published yet
}

export query show(clerk: Staff, db: State, now: Now, zone: ServerZone, id: Int) -> Proposal {
  claim if succeeds {
    result.also_asked.size == result.draft.entries.size
      and every at, entry in result.draft.entries {
        repeats.serves_clerk(db, entry.question_id, result.also_asked[at])
      }
  }

  claim if succeeds {
    every row in result.reworded {
      repeats.serves_clerk(db, row.entry.question_id, row.also_asked)
    }
  }

  (plan, today) = (sittings.find(db, id), calendar.today(now, zone))
  proposed = propose(db, clerk, plan)
  draft = draft_of(db, clerk, plan, proposed)
  finder = pool.survey(db, clerk, today).finder
  Proposal {
    sitting: sittings.describe(db, id, plan, today),
    obstacle: obstacle(db, draft, today),
    also_asked: draft.entries.map(entry => finder.also_asked(db, entry.question_id)),
    draft,
    shares: shares_of(db, proposed),
    reworded: reworded_for(db, clerk, plan, finder),
  }
}

// Turns the sitting into a paper, and returns its number. The list is proposed again here, so what
// the browser sends is only compared with it.
export mutation publish(
  clerk: Staff,
  edit db: State,
  now: Now,
  zone: ServerZone,
  id: Int,
  seen: Seen<Draft>,
) -> Int {
  // What's published is just what the clerk was looking at, and it's for that sitting.
  claim if succeeds {
    db.papers.row(result) is some(paper)
      and Draft { plan: paper.plan, entries: paper.entries } == seen.value
      and (old db).sittings.row(id)?.plan == paper.plan
  }

  claim if fails { identical(db, old db) }

  plan = sittings.find(db, id)
  draft = draft_of(db, clerk, plan, propose(db, clerk, plan))
  if obstacle(db, draft, calendar.today(now, zone)) is some(reason) { fail calls.invalid(reason) }
  seen.check_unchanged(draft, message: "The list has changed since you saw it. Look it over again.")

  number = db.papers.size() + 1
  attending = sittings.attending(db, plan)
  db.papers.insert(number, Paper { plan, attending, published_at: now, entries: draft.entries })
  db.sittings.remove(id)
  number
}

fn obstacle(db: State, draft: Draft, today: time.Date) -> Text? {
  date = draft.plan.date
  if date < today {
    return "This sitting's day has passed. Change its date, or delete it."
  }

  if record.open_paper(db) is some(number) {
    return "Paper No. {number} is still open. Close it first, since its turns and its unreached questions will change this list."
  }

  if db.sittings.all().values().any(other => today <= other.plan.date < date) {
    return "An earlier sitting has no paper yet. Publish that one first, or delete it."
  }

  if draft.entries.is_empty() { "There are no eligible questions to publish." } else { none }
}

fn propose(db: State, clerk: Staff, plan: Plan) -> Allocation {
  claim brief.is_fair(db, plan, ids(result.listed))

  all = candidates(db, clerk, plan)
  proposed = allocation.allocate(all, plan.places)
  prove brief.fills_its_places(db, plan, ids(proposed.listed))
  prove every it in proposed.listed { is_candidate(db, plan, it) }
  prove every it in proposed.left { is_candidate(db, plan, it) }
  prove every id: QuestionId {
    if brief.is_eligible(db, plan, id) {
      proposed.listed.any(it => it.id == id) or proposed.left.any(it => it.id == id)
    }
  }

  proof stays_even(db, plan, proposed)
  proof stays_in_order(db, plan, proposed)
  proposed
}

fn candidates(db: State, clerk: Staff, plan: Plan) -> List<Candidate> {
  claim every it in result { is_candidate(db, plan, it) }
  claim every id: QuestionId {
    if brief.is_eligible(db, plan, id) { result.any(it => it.id == id) }
  }

  claim every i in 0..result.size {
    every j in 0..i { result[i].id != result[j].id }
  }

  eligible = eligible_questions(db, clerk, plan)
  eligible.map(filed => Candidate {
    id: filed.id,
    rank: filed.question.rank,
    priority: priority_of(db, filed, eligible),
  })
}

fn eligible_questions(db: State, clerk: Staff, plan: Plan) -> List<Filed> {
  claim every filed in result {
    brief.is_eligible(db, plan, filed.id) and brief.question(db, filed.id) == filed.question
  }

  claim every id: QuestionId {
    if brief.is_eligible(db, plan, id) { result.any(it => it.id == id) }
  }

  claim every i in 0..result.size {
    every j in 0..i { result[i].id != result[j].id }
  }

  pool.waiting_questions(db, clerk)
    .filter(it => can_be_put(db, it, plan) and not db.holds.has(it.id))
}

fn can_be_put(db: State, filed: Filed, plan: Plan) -> Bool {
  not filed.question.in_writing
    and plan.minister_ids.has(filed.question.wording.minister_id)
    and db.people.get(filed.id.0)?.is_serving_member() == true
}

fn reworded_for(db: State, clerk: Staff, plan: Plan, finder: Finder) -> List<Reworded> {
  claim if succeeds {
    every id: QuestionId {
      result.any(it => it.ruling.question_id == id) == brief.needs_second_look(db, plan, id)
    }
  }

  claim if succeeds and finder.is_sound(db) and finder.finds_held(db) {
    every row in result {
      repeats.serves_clerk(db, row.entry.question_id, row.also_asked)
    }
  }

  var found = List<Reworded>()
  ids = db.holds.all().keys()
  for done, id in ids {
    invariant every other: QuestionId {
      found.any(it => it.ruling.question_id == other)
        == (ids[..done].has(other) and brief.needs_second_look(db, plan, other))
    }

    hold = access.hold(db, User.of_staff(clerk), id) else never
    if not hold.is_reworded { continue }
    filed = Filed { id, question: access.any_question(db, clerk, id) }
    if record.standing(db, id, filed.question) is :waiting and can_be_put(db, filed, plan) {
      found.push(Reworded {
        entry: pool.entry_for(db, filed),
        ruling: pool.ruling_on(filed, hold),
        also_asked: finder.also_asked(db, id),
      })
    }
  }

  found
}

// A member's wait is that of their oldest eligible question, however they've ranked it.
fn priority_of(db: State, filed: Filed, eligible: [Filed]) -> Priority {
  claim result.turns == brief.turns(db, filed.id.0)
  claim every other in eligible {
    if other.id.0 == filed.id.0 { result.waiting_since <= other.question.submitted_at }
  }

  claim result.waiting_since == filed.question.submitted_at or any other in eligible {
    other.id.0 == filed.id.0 and result.waiting_since == other.question.submitted_at
  }

  var waiting_since = filed.question.submitted_at
  for other in eligible {
    if other.id.0 == filed.id.0 {
      waiting_since = min(waiting_since, other.question.submitted_at)
    }
  }

  Priority { turns: record.turns(db, filed.id.0), waiting_since }
}

fn draft_of(db: State, clerk: Staff, plan: Plan, proposed: Allocation) -> Draft {
  claim if succeeds {
    result.plan == plan
      and result.entries.map(entry => entry.question_id) == ids(proposed.listed)
      and every entry in result.entries { brief.is_true_copy(db, entry) }
  }

  entries = proposed.listed.map(it => {
    pool.entry_for(db, Filed { id: it.id, question: access.any_question(db, clerk, it.id) })
  })

  Draft { plan, entries }
}

fn shares_of(db: State, proposed: Allocation) -> List<Share> {
  all = proposed.listed + proposed.left
  priorities = Map.of(all, it => (it.id.0, it.priority))
  shares = priorities.map((member_id, priority) => Share {
    member_id,
    member: people.find(db, member_id).profile,
    priority,
    eligible: allocation.places_of(all, member_id),
    places: allocation.places_of(proposed.listed, member_id),
  })

  shares.sorted_by(it => (it.priority.turns, it.priority.waiting_since, it.member_id[..]))
}

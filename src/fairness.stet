// The test that every new paper has to pass, whichever code made it. It's deliberately written
// apart from proposals.stet and allocation.stet, so that a slip there can't be published.
import server/private_rows
import ./model { Paper, Plan, QuestionId }
import ./record
import ./state { State }

// `db` is the State from before the paper was published.
pub fn is_fair(db: State, paper: Paper) -> Bool {
  eligible = eligible_questions(db, paper.plan)
  listed = paper.entries.map(entry => entry.question_id)
  left = eligible.filter(id => not listed.has(id))

  // This is only so if each entry is eligible, and none comes twice.
  is_from_pool = listed.size + left.size == eligible.size
  is_full = listed.size == min(paper.plan.places, eligible.size)
  is_even = listed.all(a => left.all(b => places(listed, a.0) <= places(listed, b.0) + 1))
  is_from_pool and is_full and is_even
}

fn places(listed: [QuestionId], member_id: Str) -> Int { listed.count(id => id.0 == member_id) }

fn eligible_questions(db: State, plan: Plan) -> List<QuestionId> {
  db.questions.all().to_list().filter_map(((id, stored)) => {
    question = try stored.read(private_rows.read_as(stored.owner))
    member = try db.people.get(id.0)
    if member.role is :clerk or member.has_left or db.holds.has(id) { return none }
    if not plan.minister_ids.has(question.wording.minister_id) { return none }
    if record.standing(db, id, question) is :waiting { id } else { none }
  })
}

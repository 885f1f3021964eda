// A member's questions, with their wording, ranks and waits.
part of rules

pub fn check_questions(before: State, after: State, edit tx: Tx) {
  kept_questions = tx.keeps_rule(
    "only its member changes a question, and nobody removes it",
    members_keep_questions(before, after, tx),
  )
  proved require kept_questions

  kept_allowance = tx.keeps_rule(
    "no question is added beyond its member's allowance",
    members_keep_to_allowance(before, after, tx),
  )
  proved require kept_allowance

  kept_waits = tx.keeps_rule(
    "a question's wait begins when it's submitted, and never moves",
    waits_are_fixed(before, after, tx),
  )
  proved require kept_waits

  kept_published = tx.keeps_rule(
    "a question that has been published is never reworded",
    published_wording_is_fixed(before, after),
  )
  proved require kept_published

  kept_ranks = tx.keeps_rule(
    "a question keeps its rank while it's out of the pool",
    only_waiting_questions_move(before, after),
  )
  proved require kept_ranks
}

fn members_keep_questions(before: State, after: State, tx: Tx) -> Bool {
  after.questions.all_changes(before.questions, (id, _, stored) => {
    id.0 == tx.user_id and stored?.owner == tx.user_id
  })
}

fn members_keep_to_allowance(before: State, after: State, tx: Tx) -> Bool {
  after.questions.all_changes(before.questions, (id, old_row, _) => {
    old_row is not none or allowance_used(after, id.0, tx.now) <= allowance.max_unpublished
  })
}

fn allowance_used(db: State, member_id: Text, now: Moment) -> Size {
  claim result == brief.unpublished(db, member_id, now)

  access.rows_of(db, member_id).count(((id, stored)) => {
    inside(stored) is some(question) and allowance.is_used_by(db, id, question, now)
  })
}

fn waits_are_fixed(before: State, after: State, tx: Tx) -> Bool {
  after.questions.all_changes(before.questions, (_, old_row, new_row) => {
    inside(new_row)?.submitted_at == (inside(old_row)?.submitted_at else tx.now)
  })
}

fn published_wording_is_fixed(before: State, after: State) -> Bool {
  after.questions.all_changes(before.questions, (id, old_row, new_row) => {
    was = inside(old_row) else return true
    inside(new_row)?.wording == was.wording or not record.is_public(before, id)
  })
}

fn only_waiting_questions_move(before: State, after: State) -> Bool {
  after.questions.all_changes(before.questions, (id, old_row, new_row) => {
    was = inside(old_row) else return true
    inside(new_row)?.rank == was.rank or record.standing(before, id, was) is :waiting
  })
}

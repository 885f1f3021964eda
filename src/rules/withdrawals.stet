// Withdrawing a question, whether it's in the pool, on a paper or sent for a written answer.
part of rules

pub fn check_withdrawals(before: State, after: State, edit tx: Tx) {
  kept_withdrawn = tx.keeps_rule(
    "a question is only withdrawn before it's answered, and for good",
    withdrawing_is_final(before, after),
  )
  proved require kept_withdrawn

  // Proving this takes a fact about all of the rows, which `State.rules` proves is kept.
  is_by_its_member = members_withdraw(before, after, tx)
  tx.guard_rule("only its member withdraws a published question, and for good", is_by_its_member)
  if not tx.skips_proof {
    proved require if brief.withdrawals_are_true(before) { is_by_its_member }
  }

  kept_in_step = tx.keeps_rule(
    "a question and its last paper are marked as withdrawn together",
    withdrawals_match_questions(before, after),
  )
  proved require kept_in_step

  kept_unasked = tx.keeps_rule(
    "a question that was withdrawn before its sitting's day costs no turn",
    early_withdrawals_cost_no_turn(before, after),
  )
  proved require kept_unasked

  kept_written_withdrawals = tx.keeps_rule(
    "a sent question is marked as withdrawn just as its member withdraws it, and for good",
    written_withdrawals_match(before, after),
  )
  proved require kept_written_withdrawals

  kept_apart = tx.keeps_rule(
    "a sent question is never both answered and withdrawn",
    withdrawn_written_have_no_answer(before, after),
  )
  proved require kept_apart
}

fn withdrawing_is_final(before: State, after: State) -> Bool {
  after.questions.all_changes(before.questions, (id, old_row, new_row) => {
    (was, now) = (inside(old_row), inside(new_row))
    if was?.is_withdrawn == true { return now == was }
    now?.is_withdrawn != true
      or (was is some(question) and record.standing(before, id, question) is not :answered(_))
  })
}

fn members_withdraw(before: State, after: State, tx: Tx) -> Bool {
  after.withdrawals.all_changes(before.withdrawals, (place, old_row, _) => {
    old_row is none and record.entry_at(before, place)?.question_id.0 == tx.user_id
  })
}

fn withdrawals_match_questions(before: State, after: State) -> Bool {
  each_is_true = after.withdrawals.all_changes(before.withdrawals, (place, _, _) => {
    id = record.entry_at(after, place)?.question_id else return false
    inside(after.questions.get(id))?.is_withdrawn == true
      and record.last_place(after, id)?.paper == place.0
  })

  each_is_true and after.questions.all_changes(before.questions, (id, _, row) => {
    if inside(row)?.is_withdrawn != true { return true }
    after.withdrawals.has((record.last_place(after, id) else return true).key())
  })
}

fn early_withdrawals_cost_no_turn(before: State, after: State) -> Bool {
  after.answers.all_changes(before.answers, (place, old_answer, _) => {
    withdrawal = after.withdrawals.get(place) else return true
    old_answer is not none
      or (after.papers.get(place.0) is some(paper) and withdrawal.on >= paper.plan.date)
  })
}

// Only its member can change the question, so only they can add the withdrawal.
fn written_withdrawals_match(before: State, after: State) -> Bool {
  each_is_true = after.written_withdrawals.all_changes(
    before.written_withdrawals,
    (number, old_row, _) => {
      id = before.written.get(number)?.entry.question_id else return false
      old_row is none
        and inside(before.questions.get(id))?.is_withdrawn == false
        and inside(after.questions.get(id))?.is_withdrawn == true
    },
  )

  each_is_true and after.questions.all_changes(before.questions, (id, _, row) => {
    if inside(row)?.is_withdrawn != true { return true }
    after.written_withdrawals.has(record.written_number(after, id) else return true)
  })
}

fn withdrawn_written_have_no_answer(before: State, after: State) -> Bool {
  after.written_withdrawals.all_changes(
    before.written_withdrawals,
    (number, _, _) => not after.written_answers.has(number),
  )
    and after.written_answers.all_changes(before.written_answers, (number, old_answer, _) => {
      old_answer is not none or not after.written_withdrawals.has(number)
    })
}

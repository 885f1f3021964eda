// Written answers, which get the same marks as those in the chamber.
part of rules

pub fn check_written_answers(before: State, after: State, edit tx: Tx) {
  kept_written_answers = tx.keeps_rule(
    "only the clerk records a written answer, and none predates its question",
    clerk_records_written_answers(before, after, tx),
  )
  proved require kept_written_answers

  kept_credit = tx.keeps_rule(
    "a written answer is credited to whoever held the office when it was recorded",
    written_answers_name_their_holder(before, after),
  )
  proved require kept_credit

  kept_written_marks = tx.keeps_rule(
    "each change to a written answer is marked, and nothing else is",
    written_changes_are_marked(before, after),
  )
  proved require kept_written_marks

  // This isn't proved, since it rests on the time zone's file.
  is_written_dated = written_marks_are_dated(before, after, tx)
  tx.guard_rule("a written answer's mark gives the day of its latest change", is_written_dated)
}

// Tests each written question whose answer or note of a removal has changed.
fn all_changed_written(before: State, after: State, rule: fn(Int) -> Bool) -> Bool {
  after.written_answers.all_changes(before.written_answers, (number, _, _) => rule(number))
    and after.written_removals.all_changes(before.written_removals, (number, _, _) => rule(number))
}

fn clerk_records_written_answers(before: State, after: State, tx: Tx) -> Bool {
  all_changed_written(before, after, number => {
    answer = after.written_answers.get(number) else return is_clerk(tx)
    is_clerk(tx)
      and before.written.get(number) is some(written)
      and written.sent_on <= answer.received_on
  })
}

fn written_answers_name_their_holder(before: State, after: State) -> Bool {
  after.written_answers.all_changes(before.written_answers, (number, old_answer, new_answer) => {
    holder = new_answer?.holder else return true
    if old_answer is some(was) { return holder == was.holder }
    minister_id = before.written.get(number)?.minister_id else return false
    before.ministers.get(minister_id)?.post.holder == holder
  })
}

fn written_changes_are_marked(before: State, after: State) -> Bool {
  all_changed_written(before, after, number => {
    (was, was_removed) = (before.written_answers.get(number), before.written_removals.has(number))
    is_removed = after.written_removals.has(number)
    now = after.written_answers.get(number) else return was is not none and is_removed
    if was?.text == now.text and was?.received_on == now.received_on { return false }
    not is_removed and (now.corrected_on is not none) == (was is not none or was_removed)
  })
}

fn written_marks_are_dated(before: State, after: State, tx: Tx) -> Bool {
  all_changed_written(before, after, number => {
    corrected_on = after.written_answers.get(number)?.corrected_on
    is_today(corrected_on else (after.written_removals.get(number)?.on else return true), tx)
  })
}

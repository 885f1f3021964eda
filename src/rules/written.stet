// Asking for a written answer, and sending the question.
part of rules

pub fn check_written(before: State, after: State, edit tx: Tx) {
  kept_requests = tx.keeps_rule(
    "a written answer is only asked for in the pool, and taken back until it's sent",
    requests_are_timely(before, after),
  )
  proved require kept_requests

  kept_written = tx.keeps_rule("a sent question never changes", written_are_fixed(before, after))
  proved require kept_written

  kept_series = tx.keeps_rule(
    "only the clerk sends a question, and it takes the next number",
    clerk_sends_in_order(before, after, tx),
  )
  proved require kept_series

  kept_sendable =
    tx.keeps_rule("only a request that's free to go is sent", only_requests_are_sent(before, after))
  proved require kept_sendable

  kept_sent_wording = tx.keeps_rule(
    "a question is sent with its own words, member and minister, and is due in 14 days",
    written_print_what_was_asked(before, after),
  )
  proved require kept_sent_wording

  kept_out = tx.keeps_rule(
    "a sent question isn't answered in the chamber",
    sent_questions_stay_unanswered(before, after),
  )
  proved require kept_out
}

fn requests_are_timely(before: State, after: State) -> Bool {
  after.questions.all_changes(before.questions, (id, old_row, new_row) => {
    was = inside(old_row) else return true
    if inside(new_row)?.in_writing == was.in_writing { return true }
    if was.in_writing {
      record.written_number(before, id) is none
    } else {
      record.standing(before, id, was) is :waiting
    }
  })
}

fn written_are_fixed(before: State, after: State) -> Bool {
  after.written.all_old_rows(before.written, _ => false)
}

fn clerk_sends_in_order(before: State, after: State, tx: Tx) -> Bool {
  after.written.all_changes(before.written, (number, _, _) => {
    is_clerk(tx) and number == before.written.size() + 1
  })
}

fn only_requests_are_sent(before: State, after: State) -> Bool {
  after.written.all_changes(before.written, (_, _, written) => {
    may_be_sent(before, written?.entry.question_id else return true)
  })
}

fn may_be_sent(db: State, id: QuestionId) -> Bool {
  claim result == brief.may_be_sent(db, id)

  question = inside(db.questions.get(id)) else return false
  question.in_writing
    and record.standing(db, id, question) is :waiting
    and not db.holds.has(id)
    and db.people.get(id.0)?.is_serving_member() == true
    and db.ministers.get(question.wording.minister_id)?.is_retired == false
}

fn written_print_what_was_asked(before: State, after: State) -> Bool {
  after.written.all_changes(before.written, (_, _, written) => {
    Written { entry, minister_id, sent_on, due_on } = written else return true
    is_true_copy(before, entry)
      and inside(before.questions.get(entry.question_id))?.wording.minister_id == minister_id
      and sent_on.plus_days(14) == due_on
  })
}

fn sent_questions_stay_unanswered(before: State, after: State) -> Bool {
  after.answers.all_changes(before.answers, (place, old_answer, _) => {
    if old_answer is not none { return true }
    id = record.entry_at(after, place)?.question_id else return true
    record.written_number(after, id) is none
  })
}

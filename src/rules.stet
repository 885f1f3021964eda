// What each rule in `State.rules` tests. Each is given the State from before and after a change.
part rules/lists
part rules/questions
part rules/holds
part rules/papers
part rules/closings
part rules/answers

import time
import server/private_rows { Private }
import server/saved_state { Tx }
import ./access
import ./allowance
import ./brief
import ./fairness
import ./model { Entry, Paper, QuestionId, Written }
import ./record
import ./roles { Role }
import ./state { State }

fn is_clerk(tx: Tx) -> Bool { tx.role >= Role.clerk.rank() }

// ## Questions

// Only `State.rules` may reach this (see main.stet).
fn inside<T: Copy>(row: Private<T>?) -> T? {
  stored = try row
  stored.read(private_rows.read_as(stored.owner))
}

pub fn withdrawing_is_final(before: State, after: State) -> Bool {
  after.questions.all_changes(before.questions, (id, old_row, new_row) => {
    (was, now) = (inside(old_row), inside(new_row))
    if was?.is_withdrawn == true { return now == was }
    now?.is_withdrawn != true
      or (was is some(question) and record.standing(before, id, question) is not :answered(_))
  })
}

pub fn requests_are_timely(before: State, after: State) -> Bool {
  after.questions.all_changes(before.questions, (id, old_row, new_row) => {
    was = inside(old_row) else return true
    if inside(new_row)?.in_writing == was.in_writing { return true }
    if was.in_writing {
      record.written_number(before, id) is none
    } else {
      record.standing(before, id, was) is :waiting
    }
  })
}

pub fn members_withdraw(before: State, after: State, tx: Tx) -> Bool {
  after.withdrawals.all_changes(before.withdrawals, (place, old_row, _) => {
    old_row is none and record.entry_at(before, place)?.question_id.0 == tx.user_id
  })
}

pub fn withdrawals_match_questions(before: State, after: State) -> Bool {
  each_is_true = after.withdrawals.all_changes(before.withdrawals, (place, _, _) => {
    id = record.entry_at(after, place)?.question_id else return false
    inside(after.questions.get(id))?.is_withdrawn == true
      and record.last_place(after, id)?.paper == place.0
  })

  each_is_true and after.questions.all_changes(before.questions, (id, _, row) => {
    if inside(row)?.is_withdrawn != true { return true }
    after.withdrawals.has((record.last_place(after, id) else return true).key())
  })
}

// ## Papers

fn is_true_copy(db: State, entry: Entry) -> Bool {
  claim result == brief.is_true_copy(db, entry)

  (id, printed) = (entry.question_id, entry.printed)
  wording = inside(db.questions.get(id))?.wording else return false
  printed.subject == wording.subject
    and printed.text == wording.text
    and db.people.get(id.0)?.profile == printed.member
    and db.ministers.get(wording.minister_id)?.post == printed.minister
}

// ## Answers

pub fn early_withdrawals_cost_no_turn(before: State, after: State) -> Bool {
  after.answers.all_changes(before.answers, (place, old_answer, _) => {
    withdrawal = after.withdrawals.get(place) else return true
    old_answer is not none
      or (after.papers.get(place.0) is some(paper) and withdrawal.on >= paper.plan.date)
  })
}

// A rule isn't given the time zone, so this takes the day in any.
fn is_today(day: time.Date, tx: Tx) -> Bool {
  time.date(tx.now - 26h) <= day <= time.date(tx.now + 26h)
}

// ## Written questions

pub fn written_are_fixed(before: State, after: State) -> Bool {
  after.written.all_old_rows(before.written, _ => false)
}

pub fn clerk_sends_in_order(before: State, after: State, tx: Tx) -> Bool {
  after.written.all_changes(before.written, (number, _, _) => {
    is_clerk(tx) and number == before.written.size() + 1
  })
}

pub fn only_requests_are_sent(before: State, after: State) -> Bool {
  after.written.all_changes(before.written, (_, _, written) => {
    may_be_sent(before, written?.entry.question_id else return true)
  })
}

fn may_be_sent(db: State, id: QuestionId) -> Bool {
  claim result == brief.may_be_sent(db, id)

  question = inside(db.questions.get(id)) else return false
  question.in_writing
    and record.standing(db, id, question) is :waiting
    and not db.holds.has(id)
    and db.people.get(id.0)?.is_serving_member() == true
    and db.ministers.get(question.wording.minister_id)?.is_retired == false
}

pub fn sent_questions_stay_unanswered(before: State, after: State) -> Bool {
  after.answers.all_changes(before.answers, (place, old_answer, _) => {
    if old_answer is not none { return true }
    id = record.entry_at(after, place)?.question_id else return true
    record.written_number(after, id) is none
  })
}

pub fn written_print_what_was_asked(before: State, after: State) -> Bool {
  after.written.all_changes(before.written, (_, _, written) => {
    Written { entry, minister_id, sent_on, due_on } = written else return true
    is_true_copy(before, entry)
      and inside(before.questions.get(entry.question_id))?.wording.minister_id == minister_id
      and sent_on.plus_days(14) == due_on
  })
}

// Tests each written question whose answer or note of a removal has changed.
fn all_changed_written(before: State, after: State, rule: fn(Int) -> Bool) -> Bool {
  after.written_answers.all_changes(before.written_answers, (number, _, _) => rule(number))
    and after.written_removals.all_changes(before.written_removals, (number, _, _) => rule(number))
}

pub fn clerk_records_written_answers(before: State, after: State, tx: Tx) -> Bool {
  all_changed_written(before, after, number => {
    answer = after.written_answers.get(number) else return is_clerk(tx)
    is_clerk(tx)
      and before.written.get(number) is some(written)
      and written.sent_on <= answer.received_on
  })
}

pub fn written_answers_name_their_holder(before: State, after: State) -> Bool {
  after.written_answers.all_changes(before.written_answers, (number, old_answer, new_answer) => {
    holder = new_answer?.holder else return true
    if old_answer is some(was) { return holder == was.holder }
    minister_id = before.written.get(number)?.minister_id else return false
    before.ministers.get(minister_id)?.post.holder == holder
  })
}

pub fn written_changes_are_marked(before: State, after: State) -> Bool {
  all_changed_written(before, after, number => {
    (was, was_removed) = (before.written_answers.get(number), before.written_removals.has(number))
    is_removed = after.written_removals.has(number)
    now = after.written_answers.get(number) else return was is not none and is_removed
    if was?.text == now.text and was?.received_on == now.received_on { return false }
    not is_removed and (now.corrected_on is not none) == (was is not none or was_removed)
  })
}

pub fn written_marks_are_dated(before: State, after: State, tx: Tx) -> Bool {
  all_changed_written(before, after, number => {
    corrected_on = after.written_answers.get(number)?.corrected_on
    is_today(corrected_on else (after.written_removals.get(number)?.on else return true), tx)
  })
}

// Only its member can change the question, so only they can add the withdrawal.
pub fn written_withdrawals_match(before: State, after: State) -> Bool {
  each_is_true = after.written_withdrawals.all_changes(
    before.written_withdrawals,
    (number, old_row, _) => {
      id = before.written.get(number)?.entry.question_id else return false
      old_row is none
        and inside(before.questions.get(id))?.is_withdrawn == false
        and inside(after.questions.get(id))?.is_withdrawn == true
    },
  )

  each_is_true and after.questions.all_changes(before.questions, (id, _, row) => {
    if inside(row)?.is_withdrawn != true { return true }
    after.written_withdrawals.has(record.written_number(after, id) else return true)
  })
}

pub fn withdrawn_written_have_no_answer(before: State, after: State) -> Bool {
  after.written_withdrawals.all_changes(
    before.written_withdrawals,
    (number, _, _) => not after.written_answers.has(number),
  )
    and after.written_answers.all_changes(before.written_answers, (number, old_answer, _) => {
      old_answer is not none or not after.written_withdrawals.has(number)
    })
}

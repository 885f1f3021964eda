// What each rule in `State.rules` tests. Each is given the State from before and after a change.
part rules/lists
part rules/questions
part rules/holds
part rules/papers
part rules/closings
part rules/answers
part rules/written
part rules/written_answers

import time
import server/private_rows { Private }
import server/saved_state { Tx }
import ./access
import ./allowance
import ./brief
import ./fairness
import ./model { Entry, Paper, QuestionId, Written }
import ./record
import ./roles { Role }
import ./state { State }

fn is_clerk(tx: Tx) -> Bool { tx.role >= Role.clerk.rank() }

// ## Questions

// Only `State.rules` may reach this (see main.stet).
fn inside<T: Copy>(row: Private<T>?) -> T? {
  stored = try row
  stored.read(private_rows.read_as(stored.owner))
}

pub fn withdrawing_is_final(before: State, after: State) -> Bool {
  after.questions.all_changes(before.questions, (id, old_row, new_row) => {
    (was, now) = (inside(old_row), inside(new_row))
    if was?.is_withdrawn == true { return now == was }
    now?.is_withdrawn != true
      or (was is some(question) and record.standing(before, id, question) is not :answered(_))
  })
}

pub fn members_withdraw(before: State, after: State, tx: Tx) -> Bool {
  after.withdrawals.all_changes(before.withdrawals, (place, old_row, _) => {
    old_row is none and record.entry_at(before, place)?.question_id.0 == tx.user_id
  })
}

pub fn withdrawals_match_questions(before: State, after: State) -> Bool {
  each_is_true = after.withdrawals.all_changes(before.withdrawals, (place, _, _) => {
    id = record.entry_at(after, place)?.question_id else return false
    inside(after.questions.get(id))?.is_withdrawn == true
      and record.last_place(after, id)?.paper == place.0
  })

  each_is_true and after.questions.all_changes(before.questions, (id, _, row) => {
    if inside(row)?.is_withdrawn != true { return true }
    after.withdrawals.has((record.last_place(after, id) else return true).key())
  })
}

// ## Papers

fn is_true_copy(db: State, entry: Entry) -> Bool {
  claim result == brief.is_true_copy(db, entry)

  (id, printed) = (entry.question_id, entry.printed)
  wording = inside(db.questions.get(id))?.wording else return false
  printed.subject == wording.subject
    and printed.text == wording.text
    and db.people.get(id.0)?.profile == printed.member
    and db.ministers.get(wording.minister_id)?.post == printed.minister
}

// ## Answers

pub fn early_withdrawals_cost_no_turn(before: State, after: State) -> Bool {
  after.answers.all_changes(before.answers, (place, old_answer, _) => {
    withdrawal = after.withdrawals.get(place) else return true
    old_answer is not none
      or (after.papers.get(place.0) is some(paper) and withdrawal.on >= paper.plan.date)
  })
}

// A rule isn't given the time zone, so this takes the day in any.
fn is_today(day: time.Date, tx: Tx) -> Bool {
  time.date(tx.now - 26h) <= day <= time.date(tx.now + 26h)
}

// ## Written questions

// Only its member can change the question, so only they can add the withdrawal.
pub fn written_withdrawals_match(before: State, after: State) -> Bool {
  each_is_true = after.written_withdrawals.all_changes(
    before.written_withdrawals,
    (number, old_row, _) => {
      id = before.written.get(number)?.entry.question_id else return false
      old_row is none
        and inside(before.questions.get(id))?.is_withdrawn == false
        and inside(after.questions.get(id))?.is_withdrawn == true
    },
  )

  each_is_true and after.questions.all_changes(before.questions, (id, _, row) => {
    if inside(row)?.is_withdrawn != true { return true }
    after.written_withdrawals.has(record.written_number(after, id) else return true)
  })
}

pub fn withdrawn_written_have_no_answer(before: State, after: State) -> Bool {
  after.written_withdrawals.all_changes(
    before.written_withdrawals,
    (number, _, _) => not after.written_answers.has(number),
  )
    and after.written_answers.all_changes(before.written_answers, (number, old_answer, _) => {
      old_answer is not none or not after.written_withdrawals.has(number)
    })
}

// What the clerk records when a ministry replies. None of it touches the answers that are turns.
import calls { Edit, Seen }
import time
import server/backend { Now, ServerZone, Staff }
import ./calendar
import ./ministers
import ./model { AnswerText, Removal, Written, WrittenAnswer }
import ./state { State }
import ./written

// The parts of a written answer that the clerk types in, and can correct.
pub data WrittenAnswerFields { text: AnswerText, received_on: time.Date }

// With no `received_on`, it came today.
export mutation add(
  _clerk: Staff,
  edit db: State,
  now: Now,
  zone: ServerZone,
  number: Int,
  text: AnswerText,
  received_on: time.Date?,
) {
  spec day = zone.to_local(now).date
  claim changes_only_its_answer(old db, db, number)
  claim if succeeds {
    (old db).written_answers.row(number) is none
      and has_fields(db, number, WrittenAnswerFields { text, received_on: received_on else day })
      and (received_on else day) <= day
      and db.written_answers.row(number)?.corrected_on
        == (old db).written_removals.row(number).map(_ => day)
  }

  (question, today) = (written.find(db, number), calendar.today(now, zone))
  if db.written_answers.has(number) {
    fail calls.invalid("An answer to that has already been recorded.")
  }

  if db.written_withdrawals.has(number) {
    fail calls.invalid("That question has been withdrawn, so it can't be answered.")
  }

  save(edit db, number, WrittenAnswer {
    text,
    received_on: checked_day(question, received_on else today, today),
    holder: ministers.find(db, question.minister_id).post.holder,
    corrected_on: if db.written_removals.has(number) { today } else { none },
  })
}

export mutation correct(
  _clerk: Staff,
  edit db: State,
  now: Now,
  zone: ServerZone,
  number: Int,
  change: Edit<WrittenAnswerFields>,
) -> WrittenAnswerFields {
  spec day = zone.to_local(now).date
  claim changes_only_its_answer(old db, db, number)
  claim if succeeds {
    has_fields(db, number, result)
      and if has_fields(old db, number, result) {
        identical(db, old db)
      } else {
        db.written_answers.row(number)?.corrected_on == day and result.received_on <= day
      }
  }

  (saved, today) = (find_answer(db, number), calendar.today(now, zone))
  fields = change.over(fields_of(saved))
  if fields == fields_of(saved) { return fields }
  save(edit db, number, WrittenAnswer {
    ..saved,
    text: fields.text,
    received_on: checked_day(written.find(db, number), fields.received_on, today),
    corrected_on: today,
  })

  fields
}

// The question is then awaited again.
export mutation remove(
  _clerk: Staff,
  edit db: State,
  now: Now,
  zone: ServerZone,
  number: Int,
  seen: Seen<WrittenAnswerFields>,
) {
  claim changes_only_its_answer(old db, db, number)
  claim if succeeds {
    has_fields(old db, number, seen.value)
      and db.written_answers.row(number) is none
      and db.written_removals.row(number)?.on == zone.to_local(now).date
  }

  seen.check_unchanged(fields_of(find_answer(db, number)))
  db.written_removals.put(number, Removal { on: calendar.today(now, zone) })
  db.written_answers.remove(number)
}

// So it changes nobody's turns, and no due date.
spec fn changes_only_its_answer(before: State, after: State, number: Int) -> Bool {
  identical(after, State {
    ..before,
    written_answers: after.written_answers,
    written_removals: after.written_removals,
  })
    and after.written_answers.differs_only_at(before.written_answers, number)
    and after.written_removals.differs_only_at(before.written_removals, number)
}

spec fn has_fields(db: State, number: Int, fields: WrittenAnswerFields) -> Bool {
  db.written_answers.row(number) is some(answer)
    and answer.text == fields.text
    and answer.received_on == fields.received_on
}

// An answer takes the place of any note of a removal.
fn save(edit db: State, number: Int, answer: WrittenAnswer) {
  db.written_answers.put(number, answer)
  db.written_removals.remove(number)
}

fn checked_day(question: Written, received_on: time.Date, today: time.Date) -> time.Date {
  if received_on < question.sent_on {
    fail calls.invalid("That's before the question was sent.", field: "received_on")
  }

  if received_on > today {
    fail calls.invalid("That day hasn't come yet.", field: "received_on")
  }

  received_on
}

fn find_answer(db: State, number: Int) -> WrittenAnswer {
  db.written_answers.get(number)
    else fail calls.not_found("No answer is recorded for that question.")
}

fn fields_of(answer: WrittenAnswer) -> WrittenAnswerFields {
  WrittenAnswerFields { text: answer.text, received_on: answer.received_on }
}

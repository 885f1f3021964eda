// What the clerk records when a ministry replies. None of it touches the answers that are turns.
import calls { Edit, Seen }
import time
import server/backend { Now, ServerZone, Staff }
import ./ministers
import ./model { AnswerText, Removal, Written, WrittenAnswer }
import ./sittings
import ./state { State }
import ./written

// What the clerk can correct.
pub data Receipt { text: AnswerText, received_on: time.Date }

// With no `received_on`, it came today.
export mutation add(
  _clerk: Staff,
  edit db: State,
  now: Now,
  zone: ServerZone,
  number: Int,
  text: AnswerText,
  received_on: time.Date?,
) {
  spec day = zone.to_local(now).date
  claim changes_only_its_answer(old db, db, number)
  claim if succeeds {
    (old db).written_answers.row(number) is none
      and has_receipt(db, number, Receipt { text, received_on: received_on else day })
      and (received_on else day) <= day
      and db.written_answers.row(number)?.corrected_on
        == (old db).written_removals.row(number).map(_ => day)
  }

  (question, today) = (written.find(db, number), sittings.today(now, zone))
  if db.written_answers.has(number) {
    fail calls.invalid("An answer to that has already been recorded.")
  }

  if db.written_withdrawals.has(number) {
    fail calls.invalid("That question has been withdrawn, so it can't be answered.")
  }

  save(edit db, number, WrittenAnswer {
    text,
    received_on: checked_day(question, received_on else today, today),
    holder: ministers.find(db, question.minister_id).post.holder,
    corrected_on: if db.written_removals.has(number) { today } else { none },
  })
}

export mutation correct(
  _clerk: Staff,
  edit db: State,
  now: Now,
  zone: ServerZone,
  number: Int,
  change: Edit<Receipt>,
) -> Receipt {
  spec day = zone.to_local(now).date
  claim changes_only_its_answer(old db, db, number)
  claim if succeeds {
    has_receipt(db, number, result)
      and if has_receipt(old db, number, result) {
        identical(db, old db)
      } else {
        db.written_answers.row(number)?.corrected_on == day and result.received_on <= day
      }
  }

  (saved, today) = (find_answer(db, number), sittings.today(now, zone))
  receipt = change.over(receipt_of(saved))
  if receipt == receipt_of(saved) { return receipt }
  save(edit db, number, WrittenAnswer {
    ..saved,
    text: receipt.text,
    received_on: checked_day(written.find(db, number), receipt.received_on, today),
    corrected_on: today,
  })

  receipt
}

// The question is then awaited again.
export mutation remove(
  _clerk: Staff,
  edit db: State,
  now: Now,
  zone: ServerZone,
  number: Int,
  seen: Seen<Receipt>,
) {
  claim changes_only_its_answer(old db, db, number)
  claim if succeeds {
    has_receipt(old db, number, seen.value)
      and db.written_answers.row(number) is none
      and db.written_removals.row(number)?.on == zone.to_local(now).date
  }

  seen.check_unchanged(receipt_of(find_answer(db, number)))
  db.written_removals.put(number, Removal { on: sittings.today(now, zone) })
  db.written_answers.remove(number)
}

// So it changes nobody's turns, and no due date.
spec fn changes_only_its_answer(before: State, after: State, number: Int) -> Bool {
  identical(after, State {
    ..before,
    written_answers: after.written_answers,
    written_removals: after.written_removals,
  })
    and after.written_answers.differs_only_at(before.written_answers, number)
    and after.written_removals.differs_only_at(before.written_removals, number)
}

spec fn has_receipt(db: State, number: Int, receipt: Receipt) -> Bool {
  db.written_answers.row(number) is some(answer)
    and answer.text == receipt.text
    and answer.received_on == receipt.received_on
}

// An answer takes the place of any note of a removal.
fn save(edit db: State, number: Int, answer: WrittenAnswer) {
  db.written_answers.put(number, answer)
  db.written_removals.remove(number)
}

fn checked_day(question: Written, received_on: time.Date, today: time.Date) -> time.Date {
  if received_on < question.sent_on {
    fail calls.invalid("That's before the question was sent.", field: "received_on")
  }

  if received_on > today {
    fail calls.invalid("That day hasn't come yet.", field: "received_on")
  }

  received_on
}

fn find_answer(db: State, number: Int) -> WrittenAnswer {
  db.written_answers.get(number)
    else fail calls.not_found("No answer is recorded for that question.")
}

fn receipt_of(answer: WrittenAnswer) -> Receipt {
  Receipt { text: answer.text, received_on: answer.received_on }
}

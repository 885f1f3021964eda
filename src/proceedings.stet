// What the clerk records after a sitting: each answer that was given, and then that it's over.
import calls { Edit, Seen }
import time
import server/backend { Now, ServerZone, Staff }
import ./access
import ./brief
import ./calendar
import ./call_offs
import ./ministers
import ./model { Answer, AnswerText, Place, Question, QuestionId, Removal }
import ./papers { ShownPaper }
import ./record
import ./state { State }

pub data Minutes {
  paper: ShownPaper,
  answerable: List<Place>,
  on_record: List<Place>,
  unanswered: List<Int>,
  is_early: Bool,   // The sitting's day hasn't come.
  calls_off: Bool,  // Closing it now would leave it called off.
}

export query minutes(_clerk: Staff, db: State, now: Now, zone: ServerZone, number: Int) -> Minutes {
  (paper, today) = (papers.shown_paper(db, number), calendar.today(now, zone))
  places = paper.entries.map(entry => entry.place)
  Minutes {
    answerable: places.filter(place => answer_refusal(db, place, today) is none),
    on_record: places.filter(place => record.is_on_record(db, place.key())),
    unanswered: record.unanswered(db, number),
    is_early: today < paper.date,
    calls_off: call_offs.is_call_off(call_offs.closing_for(db, number, today), paper.date),
    paper,
  }
}

// This is what costs a member a turn.
export mutation add_answer(
  clerk: Staff,
  edit db: State,
  now: Now,
  zone: ServerZone,
  place: Place,
  text: AnswerText,
) {
  claim if succeeds {
    db.answers.row(place.key())?.text == text
      and db.answers.differs_only_at((old db).answers, place.key())
      and (old db).answers.row(place.key()) is none
      and db.answers.row(place.key())?.corrected_on == mark_due(old db, place, now, zone)
  }

  entry = record.entry_at(db, place.key()) else fail calls.not_found("There's no such question.")
  today = calendar.today(now, zone)
  if answer_refusal(db, place, today) is some(reason) { fail calls.invalid(reason) }
  minister_id = access.any_question(db, clerk, entry.question_id).wording.minister_id
  holder = ministers.find(db, minister_id).post.holder
  save_answer(edit db, place, Answer { member_id: entry.question_id.0, text, holder }, today)
}

// The day that a change to this place's answer has to be marked with, if it has to be marked.
spec fn mark_due(db: State, place: Place, now: Moment, zone: ServerZone) -> time.Date? {
  if record.is_on_record(db, place.key()) { zone.to_local(now).date } else { none }
}

// If the place is on the record, these words are a correction, even after a removal.
fn save_answer(edit db: State, place: Place, answer: Answer, today: time.Date) {
  corrected_on = if record.is_on_record(db, place.key()) { some(today) } else { none }
  db.answers.put(place.key(), Answer { ..answer, corrected_on })
  db.removals.remove(place.key())
}

// Returns why an answer can't be added at this place, or none if it can.
fn answer_refusal(db: State, place: Place, today: time.Date) -> Str? {
  date = record.paper(db, place.paper).plan.date
  if record.open_paper(db) != place.paper { return closed_message }
  if today < date {
    return "Answers can be recorded from the day of the sitting."
  }

  if db.answers.has(place.key()) { return "An answer to that has already been recorded." }

  if record.entry_at(db, place.key()) is some(entry)
      and record.written_number(db, entry.question_id) is not none {
    return "That question has been sent for a written answer, so it can't be answered here."
  }

  // One that was withdrawn any later may have been asked first.
  if db.withdrawals.get(place.key()) is some(withdrawal) and withdrawal.on < date {
    return "That question was withdrawn before the sitting."
  }

  none
}

export mutation correct_answer(
  _clerk: Staff,
  edit db: State,
  now: Now,
  zone: ServerZone,
  place: Place,
  change: Edit<AnswerText>,
) -> AnswerText {
  claim if succeeds {
    db.answers.row(place.key())?.text == result
      and if (old db).answers.row(place.key())?.text == result {
        identical(db, old db)
      } else {
        db.answers.row(place.key())?.corrected_on == mark_due(old db, place, now, zone)
      }
  }

  answer = find_answer(db, place)
  text = change.over(answer.text)
  if text != answer.text {
    save_answer(edit db, place, Answer { ..answer, text }, calendar.today(now, zone))
  }

  text
}

// For an answer that was recorded by mistake. The member gets their turn back.
export mutation remove_answer(
  _clerk: Staff,
  edit db: State,
  now: Now,
  zone: ServerZone,
  place: Place,
  seen: Seen<AnswerText>,
) {
  claim if succeeds {
    db.answers.row(place.key()) is none
      and db.removals.row(place.key())?.on == mark_due(old db, place, now, zone)
  }

  seen.check_unchanged(find_answer(db, place).text)
  if record.open_paper(db) != place.paper { fail calls.invalid(closed_message) }
  if record.is_on_record(db, place.key()) {
    db.removals.put(place.key(), Removal { on: calendar.today(now, zone) })
  }

  db.answers.remove(place.key())
}

// `unreached` has the numbers of the questions that the clerk was told would return to the pool,
// and `calls_off` is what their button said, if the caller gives that.
export mutation close(
  _clerk: Staff,
  edit db: State,
  now: Now,
  zone: ServerZone,
  number: Int,
  unreached: Seen<List<Int>>,
  calls_off: Bool? = none,
) {
  // Closing changes no question and no answer, so it can't cost anyone a rank, a wait or a turn.
  claim identical(db, State { ..old db, closings: db.closings, call_offs: db.call_offs })
  claim every member_id: Text { brief.turns(db, member_id) == brief.turns(old db, member_id) }

  claim if succeeds and calls_off is some(said) { brief.was_called_off(db, number) == said }

  // Every question that hasn't been answered, withdrawn or sent is then back in the pool.
  claim if succeeds and brief.papers_are_in_order(old db) {
    every id: QuestionId {
      every question: Question {
        brief.is_waiting(db, id, question)
          == not (question.is_withdrawn
            or brief.was_answered(old db, id)
            or brief.was_sent(old db, id))
      }
    }
  }

  still_to_ask = record.unanswered(db, number)
  if record.open_paper(db) != number { fail calls.invalid(closed_message) }
  unreached.check_unchanged(
    still_to_ask,
    message: "What was answered has changed since you saw it. Look it over again.",
  )
  closing = call_offs.closing_for(db, number, calendar.today(now, zone))
  if calls_off is some(said)
      and said != call_offs.is_call_off(closing, record.paper(db, number).plan.date) {
    fail calls.invalid("Whether this sitting counts as held has changed. Look it over again.")
  }

  db.closings.put(number, closing)
  db.call_offs.remove(number)
}

export mutation reopen(_clerk: Staff, edit db: State, now: Now, zone: ServerZone, number: Int) {
  claim every place: (Int, Int) {
    record.is_on_record(db, place) == record.is_on_record(old db, place)
  }

  // It adds no answer, removes none, and changes nothing that's shown of one.
  claim every place: (Int, Int) {
    brief.answer_as_read(db, place) == brief.answer_as_read(old db, place)
  }

  // A call-off is set aside just if it's too late to reinstate the sitting.
  claim db.closings.differs_only_at((old db).closings, number)
  claim if succeeds and (old db).papers.row(number) is some(paper) {
    db.call_offs.row(number)
      == if brief.was_called_off(old db, number) and paper.plan.date < zone.to_local(now).date {
        (old db).closings.row(number)
      } else {
        (old db).call_offs.row(number)
      }
  }

  if number != db.papers.size() { fail calls.invalid("Only the latest paper can be reopened.") }
  closing = db.closings.get(number) else return
  sitting_day = record.paper(db, number).plan.date
  if call_offs.outlasts_reopening(closing, sitting_day, calendar.today(now, zone)) {
    db.call_offs.put(number, closing)
  }

  // It was the closing that put these on the record, and they have to stay there without it.
  for place in db.answers.keys_in(:under(number)) {
    _ = db.answers.update(place, answer => { answer.predates_reopening = true })
  }

  db.closings.remove(number)
}

fn find_answer(db: State, place: Place) -> Answer {
  db.answers.get(place.key()) else fail calls.not_found("No answer is recorded for that question.")
}

const closed_message = "That sitting has been closed."

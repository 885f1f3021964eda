// The questions that have been sent for written answers, which anyone may read.
import calls
import time
import server/backend { Now, ServerZone, User }
import ./calendar
import ./ministers
import ./model { AnswerText, Name, Place, Printed, Written }
import ./record
import ./state { State }

// One that's `awaited` isn't overdue yet.
pub type Progress = awaited | overdue | answered | withdrawn

pub data ShownWrittenAnswer {
  text: AnswerText,
  received_on: time.Date,
  holder: Name,
  days_late: Int,
  corrected_on: time.Date?,
}

pub data ShownWritten {
  key number: Int,
  printed: Printed,
  sent_on: time.Date,
  due_on: time.Date,
  carried_from: Place?,
  progress: Progress,
  answer: ShownWrittenAnswer?,
  answer_removed_on: time.Date?,
  withdrawn_on: time.Date?,
}

export query one(
  _user: User?,
  db: State,
  now: Now,
  zone: ServerZone,
  number: Int,
) -> ShownWritten by anyone {
  shown(db, number, find(db, number), calendar.today(now, zone))
}

pub data WrittenSummary {
  number: Int,
  subject: Text,
  member: Text,
  office: Text,
  due_on: time.Date,
  progress: Progress,
  days_late: Int,
}

pub data OfficeTally { key id: Int, office: Text, overdue: Size }

pub data Listing { rows: List<WrittenSummary>, total: Size, offices: List<OfficeTally> }

// Just enough of a question to narrow the list by, so that the rest is only read for one page.
data Outline { number: Int, minister_id: Int, progress: Progress }

const page_size = 25

// Highest number first. An empty list of ministers or of kinds doesn't narrow it.
export query list(
  _user: User?,
  db: State,
  now: Now,
  zone: ServerZone,
  minister_ids: List<Int>,
  kinds: List<Progress>,
  page: Int,
) -> Listing by anyone {
  today = calendar.today(now, zone)
  all = db.written.all().reversed().map(row => {
    (minister_id, due_on) = row.read(it => (it.minister_id, it.due_on))
    Outline { number: row.key(), minister_id, progress: progress(db, row.key(), due_on, today) }
  })

  // The caller's lists can be any length, so they aren't searched for each question.
  chosen_ids =
    db.ministers.all().keys().filter(id => minister_ids.is_empty() or minister_ids.has(id))
  chosen_kinds = Progress.all.filter(kind => kinds.is_empty() or kinds.has(kind))
  matching = all.filter(it => chosen_ids.has(it.minister_id) and chosen_kinds.has(it.progress))

  // A page past the end gives the last one, since the list can shrink while it's open.
  page_count = max(1, matching.size.ceil_div(page_size))
  first = (page.clamp(1, page_count) - 1) * page_size
  Listing {
    rows: matching[first..min(first + page_size, matching.size)].map(it => summary(db, it)),
    total: matching.size,
    offices: ministers.all(db)
      .filter(minister => not minister.is_retired or all.any(it => it.minister_id == minister.id))
      .map(minister => OfficeTally {
        id: minister.id,
        office: minister.post.office,
        overdue: all.count(it => it.minister_id == minister.id and it.progress is :overdue),
      }),
  }
}

fn summary(db: State, outline: Outline) -> WrittenSummary {
  Written { entry, due_on, .. } = find(db, outline.number)
  received_on = db.written_answers.read(outline.number, it => it.received_on)
  WrittenSummary {
    number: outline.number,
    subject: entry.printed.subject,
    member: entry.printed.member.name,
    office: entry.printed.minister.office,
    due_on,
    progress: outline.progress,
    days_late: if received_on is some(day) { days_late(due_on, day) } else { 0 },
  }
}

pub fn find(db: State, number: Int) -> Written {
  db.written.get(number) else fail calls.not_found("There's no written question with that number.")
}

pub fn shown(db: State, number: Int, question: Written, today: time.Date) -> ShownWritten {
  // It's sent as it was published, with its own answer and marks.
  spec answer = db.written_answers.row(number)
  claim result.number == number and result.printed == question.entry.printed
  claim result.sent_on == question.sent_on and result.due_on == question.due_on
  claim result.answer?.text == answer?.text and result.answer?.received_on == answer?.received_on
  claim result.answer?.holder == answer?.holder
  claim result.answer?.corrected_on == answer?.corrected_on
  claim result.answer_removed_on == db.written_removals.row(number)?.on
  claim result.progress == progress(db, number, question.due_on, today)
  claim result.withdrawn_on == db.written_withdrawals.row(number)?.on

  ShownWritten {
    number,
    printed: question.entry.printed,
    sent_on: question.sent_on,
    due_on: question.due_on,
    carried_from: record.last_place(db, question.entry.question_id),
    progress: progress(db, number, question.due_on, today),
    answer: db.written_answers.get(number).map(it => ShownWrittenAnswer {
      text: it.text,
      received_on: it.received_on,
      holder: it.holder,
      days_late: days_late(question.due_on, it.received_on),
      corrected_on: it.corrected_on,
    }),
    answer_removed_on: db.written_removals.get(number)?.on,
    withdrawn_on: db.written_withdrawals.get(number)?.on,
  }
}

// This is worked out and never saved, so a question becomes overdue by itself.
pub fn progress(db: State, number: Int, due_on: time.Date, today: time.Date) -> Progress {
  // No ministry is called late before its time, or for what it has answered or no longer owes.
  spec is_owed =
    db.written_answers.row(number) is none and db.written_withdrawals.row(number) is none
  claim (result is :overdue) == (is_owed and today > due_on)
  claim (result is :awaited) == (is_owed and today <= due_on)

  if db.written_answers.has(number) { return :answered }
  if db.written_withdrawals.has(number) { return :withdrawn }
  if today > due_on { :overdue } else { :awaited }
}

fn days_late(due_on: time.Date, received_on: time.Date) -> Int {
  max(0, Int(received_on.day_number()) - due_on.day_number())
}

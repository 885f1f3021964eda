// A member's own questions. Nothing here reads another member's, apart from what has been
// published, so no answer or refusal can give those away.
import calls { Edit, Seen }
import time
import server/backend { Now, ServerZone, User }
import server/private_rows { Private }
import ./access { Filed }
import ./allowance
import ./brief
import ./calendar
import ./ministers
import ./ministers { ListedMinister }
import ./model { Hold, Place, Question, QuestionId, Withdrawal, Wording, WrittenWithdrawal }
import ./ranking
import ./record { Standing }
import ./repeats { AlsoAsked, Finder }
import ./roles { Role }
import ./state { State }
import ./written { Progress }

// What a member relies on when they withdraw a question.
pub data Version { serial: Int, wording: Wording, standing: Standing }

pub data OwnWritten { number: Int, due_on: time.Date, progress: Progress }

pub data OwnQuestion {
  version: Version,
  office: Text,
  submitted_at: Moment,
  last_place: Place?,
  hold_reason: Text?,
  awaits_clerk: Bool,  // It's held, and has been reworded since the clerk ruled.
  is_office_retired: Bool,
  may_reword: Bool,
  in_writing: Bool,
  sent_as: OwnWritten?,
  also_asked: AlsoAsked?,
}

pub data Desk {
  listed: List<OwnQuestion>,
  sent: List<OwnQuestion>,      // still due, and the soonest first
  waiting: List<OwnQuestion>,   // in the member's order
  finished: List<OwnQuestion>,  // newest first
  ministers: List<ListedMinister>,
  turns: Int,
}

export query desk(user: User, db: State, now: Now, zone: ServerZone) -> Desk {
  claim if succeeds {
    every row in result.waiting {
      repeats.shows_only_matches(db, (user.id, row.version.serial), row.also_asked)
    }
  }

  today = calendar.today(now, zone)
  own = access.own_questions(db, user)
  finder = Finder(db, user, own, today)
  all = own.map(filed => describe(db, user, filed, today, finder))
  Desk {
    listed: all.filter(it => it.version.standing is :listed(_)),
    sent: still_due(all),
    waiting: all.filter(it => it.version.standing is :waiting),
    finished: all
      .filter(
        it => it.version.standing is :withdrawn | :answered(_) or it.sent_as?.progress == :answered
      )
      .sorted_by(it => -it.version.serial),
    ministers: ministers.all(db),
    turns: record.turns(db, user.id),
  }
}

fn still_due(all: [OwnQuestion]) -> List<OwnQuestion> {
  numbered = all.filter_map(own => {
    sent = try own.sent_as
    if sent.progress is :awaited | :overdue { (sent.number, own) } else { none }
  })

  numbered.sorted_by(((number, _)) => number).map(((_, own)) => own)
}

fn describe(db: State, user: User, filed: Filed, today: time.Date, finder: Finder) -> OwnQuestion {
  Filed { id, question } = filed
  minister =
    db.ministers.get(question.wording.minister_id) else panic("no minister is ever removed")
  hold = access.hold(db, user, id)
  version = version_of(db, id, question)
  OwnQuestion {
    also_asked: if version.standing is :waiting { finder.also_asked(db, id) } else { none },
    version,
    office: minister.post.office,
    submitted_at: question.submitted_at,
    last_place: record.last_place(db, id),
    hold_reason: hold.map(it => Text(it.reason)),
    awaits_clerk: hold?.is_reworded == true,
    is_office_retired: minister.is_retired,
    may_reword: reword_refusal(db, id, question) is none,
    in_writing: question.in_writing,
    sent_as: own_written(db, id, today),
  }
}

fn own_written(db: State, id: QuestionId, today: time.Date) -> OwnWritten? {
  number = try record.written_number(db, id)
  due_on = db.written.get(number)?.due_on else panic("the index found it")
  OwnWritten { number, due_on, progress: written.progress(db, number, due_on, today) }
}

fn version_of(db: State, id: QuestionId, question: Question) -> Version {
  Version { serial: id.1, wording: question.wording, standing: record.standing(db, id, question) }
}

fn reword_refusal(db: State, id: QuestionId, question: Question) -> Str? {
  if question.is_withdrawn { return withdrawn_message }
  if not record.is_public(db, id) { return none }
  "This question has been published, so its wording is fixed. You can withdraw it and ask another."
}

// A new question goes last in the member's order.
export mutation submit(
  user: User,
  edit db: State,
  now: Now,
  wording: Wording,
  in_writing: Bool = false,
) {
  claim succeeds
    == (user.role < Role.clerk.rank()
      and (old db).ministers.row(wording.minister_id)?.is_retired == false
      and brief.unpublished(old db, user.id, now) < allowance.max_unpublished)
  claim if succeeds {
    any serial: Int {
      (old db).questions.row((user.id, serial)) is none
        and brief.question(db, (user.id, serial))?.wording == wording
        and brief.question(db, (user.id, serial))?.in_writing == in_writing
    }
  }

  access.check_is_member(user)
  ministers.check_in_office(db, wording.minister_id, field: "minister_id")
  if allowance_used(db, user, now) >= allowance.max_unpublished {
    fail calls.invalid(allowance.refusal)
  }

  serial = db.questions.count_under(user.id) + 1  // A question is never removed.
  save_new(edit db, (user.id, serial), Question {
    wording,
    submitted_at: now,
    rank: serial,
    in_writing,
  })
}

fn save_new(edit db: State, id: QuestionId, question: Question) {
  spec now = question.submitted_at
  claim identical(db, State { ..old db, questions: db.questions })
  claim db.questions.differs_only_at((old db).questions, id)
  claim (old db).questions.row(id) is none
    and identical(db.questions.row(id), some(Private(id.0, question)))
  claim brief.unpublished(db, id.0, now) <= brief.unpublished(old db, id.0, now) + 1

  db.questions.insert(id, Private(id.0, question))
  proof {
    (before, after) = (access.own_rows(old db, id.0), access.own_rows(db, id.0))
    count_same(
      after,
      row => brief.is_unpublished(db, row, now),
      row => brief.is_unpublished(old db, row, now),
    )
    prove after.count(row => brief.is_unpublished(old db, row, now))
      <= before.count(row => brief.is_unpublished(old db, row, now)) + 1
    unfold brief.unpublished(db, id.0, now)
    unfold brief.unpublished(old db, id.0, now)
  }
}

fn allowance_used(db: State, user: User, now: Moment) -> Size {
  claim result == brief.unpublished(db, user.id, now)

  access.rows_of(db, user.id).count(((id, stored)) => {
    question = access.open(user, stored) else panic("a question is filed under its owner")
    allowance.is_used_by(db, id, question, now)
  })
}

export mutation reword(user: User, edit db: State, serial: Int, change: Edit<Wording>) -> Wording {
  id: QuestionId = (user.id, serial)
  saved = access.own_question(db, user, serial)
  if reword_refusal(db, id, saved) is some(reason) { fail calls.invalid(reason) }
  wording = change.over(saved.wording)
  ministers.check_in_office(db, wording.minister_id, field: "minister_id")
  db.questions.put(id, Private(user.id, Question { ..saved, wording }))
  if wording != saved.wording and access.hold(db, user, id) is some(hold) {
    db.holds.put(id, Private(user.id, Hold { ..hold, is_reworded: true }))
  }

  wording
}

// Asks for a written answer, or takes that back.
export mutation set_in_writing(user: User, edit db: State, serial: Int, in_writing: Bool) {
  spec key = (user.id, serial)
  claim if succeeds {
    brief.question(old db, key) is some(was)
      and brief.question(db, key) == Question { ..was, in_writing }
  }

  id: QuestionId = (user.id, serial)
  saved = access.own_question(db, user, serial)
  match record.standing(db, id, saved) {
    :waiting => {}
    :listed(_) => if in_writing {
      fail calls.invalid("This question is on the paper. You can ask if it isn't reached.")
    }
    :answered(_) => fail calls.invalid("This question has been answered.")
    :sent(number) => fail calls.invalid("This question has been sent, as W{number}.")
    :withdrawn => fail calls.invalid(withdrawn_message)
  }

  db.questions.put(id, Private(user.id, Question { ..saved, in_writing }))
}

// Puts a waiting question just ahead of `before`, or else last.
export mutation move(user: User, edit db: State, serial: Int, before: Int?) {
  claim every id: QuestionId {
    brief.question(db, id)?.wording == brief.question(old db, id)?.wording
      and brief.question(db, id)?.is_withdrawn == brief.question(old db, id)?.is_withdrawn
  }

  save_all(edit db, reranked(own_waiting(db, user), serial, before))
}

fn own_waiting(db: State, user: User) -> List<Filed> {
  claim if succeeds {
    every filed in result {
      filed.id.0 == user.id
        and brief.question(db, filed.id) == filed.question
        and brief.is_waiting(db, filed.id, filed.question)
    }
  }

  // privacy.stet can follow a read of the store in `map`, but not in `filter`.
  all = access.own_questions(db, user).map(it => (it, record.standing(db, it.id, it.question)))
  all.filter(((_, standing)) => standing is :waiting).map(((filed, _)) => filed)
}

// The waiting questions only trade ranks among themselves, so one that's away on a paper comes back
// to the place that it had.
fn reranked(waiting: [Filed], serial: Int, before: Int?) -> List<Filed> {
  claim if succeeds {
    every filed in result {
      any was in waiting {
        was.id == filed.id
          and filed.question == Question { ..was.question, rank: filed.question.rank }
      }
    }
  }

  order = waiting.map(it => it.id.1)
  if not order.has(serial) or (before is some(other) and not order.has(other)) {
    fail calls.invalid("Your waiting questions have changed. Look again before you move one.")
  }

  if before == serial { fail calls.invalid("A question can't go ahead of itself.") }

  new_order = ranking.move(order, serial, before)
  waiting.map(it => {
    at = new_order.find(it.id.1) else panic("a move loses no question")
    Filed { id: it.id, question: Question { ..it.question, rank: waiting[at].question.rank } }
  })
}

fn save_all(edit db: State, changed: [Filed]) {
  claim identical(db, State { ..old db, questions: db.questions })
  claim every id: QuestionId {
    identical(db.questions.row(id), row_after(old db, changed, id))
  }

  for filed in changed {
    db.questions.put(filed.id, Private(filed.id.0, filed.question))
  }
}

spec fn row_after(db: State, changed: [Filed], id: QuestionId) -> Private<Question>? {
  filed = changed.last_where(it => it.id == id) else return db.questions.row(id)
  Private(id.0, filed.question)
}

// A question that has been published stays public, under its number or its W number, and is marked
// as withdrawn.
export mutation withdraw(
  user: User,
  edit db: State,
  now: Now,
  zone: ServerZone,
  seen: Seen<Version>,
) {
  claim if succeeds {
    brief.question(db, (user.id, seen.value.serial))?.is_withdrawn == true
  }

  claim if brief.withdrawals_are_true(old db) { brief.withdrawals_are_true(db) }
  claim every id: QuestionId {
    identical(db.questions.row(id), (old db).questions.row(id))
      or (id == (user.id, seen.value.serial)
        and brief.question(old db, id) is some(was)
        and brief.question(db, id) == Question { ..was, is_withdrawn: true })
  }

  id: QuestionId = (user.id, seen.value.serial)
  saved = access.own_question(db, user, id.1)
  current = version_of(db, id, saved)
  if current.standing is :withdrawn { return }
  if current.standing is :answered(_)
      or (current.standing is :sent(number) and db.written_answers.has(number)) {
    fail calls.invalid("That question has been answered, so it can't be withdrawn.")
  }

  seen.check_unchanged(
    current,
    message: "This question has been published or changed since you saw it. Look at it again.",
  )
  if record.last_place(db, id) is some(place) {
    after_closing = current.standing is :waiting
    db.withdrawals.put(place.key(), Withdrawal { on: calendar.today(now, zone), after_closing })
  }

  if current.standing is :sent(number) {
    db.written_withdrawals.insert(number, WrittenWithdrawal { on: calendar.today(now, zone) })
  }

  db.questions.put(id, Private(user.id, Question { ..saved, is_withdrawn: true }))

  prove every other: QuestionId {
    (brief.question(db, other)?.is_withdrawn == true)
      == (other == id or brief.question(old db, other)?.is_withdrawn == true)
  }
}

const withdrawn_message = "You've withdrawn this question."

// The waiting questions, as the clerk sees them. The clerk can hold one back, but has to say why.
import calls { Seen }
import time
import server/backend { Now, ServerZone, Staff, User }
import server/private_rows { Private }
import ./access { Filed }
import ./brief
import ./calendar
import ./ministers
import ./model { Entry, Hold, Printed, QuestionId, Reason, Wording }
import ./people
import ./record
import ./repeats { AlsoAsked, Finder }
import ./roles { Role }
import ./state { State }

// What the pool calls a question whose Standing is `waiting`.
pub type PoolLabel =
  | waiting
  | carried
  | in_writing
  | held
  | held_reworded
  | member_left
  | office_retired

// All that the clerk relies on when they release a question.
pub data Ruling { question_id: QuestionId, wording: Wording, reason: Reason }

// All that the clerk relies on when they hold a question. It has a `reason` if it's held already.
pub data Holdable { entry: Entry, reason: Reason? = none, is_reworded: Bool = false }

pub data PoolQuestion {
  entry: Entry,
  choice: Int,  // 1 for the question that its member has put first
  submitted_at: Moment,
  status: PoolLabel,
  ruling: Ruling?,
  also_asked: AlsoAsked?,
}

export query list(clerk: Staff, db: State, now: Now, zone: ServerZone) -> List<PoolQuestion> {
  claim if succeeds {
    every row in result {
      repeats.serves_clerk(db, row.entry.question_id, row.also_asked)
    }
  }

  claim if succeeds {
    every id: QuestionId {
      if brief.repeats_a_held_question(db, id) { result.any(it => it.entry.question_id == id) }
    }
  }

  Survey { current, finder } = survey(db, clerk, calendar.today(now, zone))
  waiting = waiting_among(db, current)
  waiting.map(filed => {
    held = access.hold(db, User.of_staff(clerk), filed.id)
    PoolQuestion {
      entry: entry_for(db, filed),
      choice: waiting.count(
        it => it.id.0 == filed.id.0 and it.question.rank <= filed.question.rank
      ),
      submitted_at: filed.question.submitted_at,
      status: label_of(db, filed, held),
      ruling: held.map(it => ruling_on(filed, it)),
      also_asked: finder.also_asked(db, filed.id),
    }
  })
}

// If it's already held, this is a fresh ruling on the words that it has now.
export mutation hold(clerk: Staff, edit db: State, seen: Seen<Holdable>, reason: Reason) {
  spec key = seen.value.entry.question_id

  // It never replaces a hold that the clerk didn't see, or brings back one that has been released.
  claim if succeeds {
    brief.hold(old db, key)?.reason == seen.value.reason
      and (brief.hold(old db, key)?.is_reworded == true) == seen.value.is_reworded
      and brief.hold(db, key) == Hold { reason }
  } else {
    identical(db, old db)
  }

  id = seen.value.entry.question_id
  question = access.any_question(db, clerk, id)
  if record.standing(db, id, question) is not :waiting {
    fail calls.invalid("That question is no longer in the pool.")
  }

  held = access.hold(db, User.of_staff(clerk), id)
  current = Holdable {
    entry: entry_for(db, Filed { id, question }),
    reason: held?.reason,
    is_reworded: held?.is_reworded == true,
  }

  message = if current.entry != seen.value.entry {
    reworded_message
  } else if current.reason is some(latest) {
    "Its hold has changed since you saw it, and the reason is now “{latest}”. Read it again."
  } else {
    "It has been released since you saw it. Read it again."
  }

  seen.check_unchanged(current, message: message)
  db.holds.put(id, Private(id.0, Hold { reason }))
}

export mutation release(clerk: Staff, edit db: State, seen: Seen<Ruling>) {
  require clerk.role >= Role.clerk.rank()  // The server makes no other Staff.
  spec key = seen.value.question_id
  spec is_as_seen = brief.question(old db, key)?.wording == seen.value.wording
    and brief.hold(old db, key)?.reason == seen.value.reason

  // It ends that one hold just if the wording and the reason are those that the clerk saw.
  claim if is_as_seen {
    db.holds.row(key) is none
      and db.holds.differs_only_at((old db).holds, key)
      and identical(db, State { ..old db, holds: db.holds })
  } else {
    identical(db, old db)
  }

  claim succeeds == (is_as_seen or (old db).holds.row(key) is none)

  id = seen.value.question_id
  held = access.hold(db, User.of_staff(clerk), id) else return
  current = ruling_on(Filed { id, question: access.any_question(db, clerk, id) }, held)
  message = if current.wording != seen.value.wording {
    reworded_message
  } else {
    "It has been held for another reason since you saw it. Read it again."
  }

  seen.check_unchanged(current, message: message)
  db.holds.remove(id)
}

pub fn ruling_on(filed: Filed, held: Hold) -> Ruling {
  Ruling { question_id: filed.id, wording: filed.question.wording, reason: held.reason }
}

pub fn waiting_questions(db: State, clerk: Staff) -> List<Filed> {
  claim every filed in result {
    brief.question(db, filed.id) == filed.question
      and brief.is_waiting(db, filed.id, filed.question)
  }

  claim every id: QuestionId {
    if brief.question(db, id) is some(question) and brief.is_waiting(db, id, question) {
      result.has(Filed { id, question })
    }
  }

  claim every i in 0..result.size {
    every j in 0..i { result[i].id != result[j].id }
  }

  waiting_among(db, access.current_questions(db, clerk))
}

fn waiting_among(db: State, questions: [Filed]) -> List<Filed> {
  questions.filter(it => record.standing(db, it.id, it.question) is :waiting)
}

// The questions that are waiting, on the open paper or held, and the clerk's Finder for them.
pub data Survey { current: List<Filed>, finder: Finder }

pub fn survey(db: State, clerk: Staff, today: time.Date) -> Survey {
  current = access.current_questions(db, clerk)
  Survey { finder: Finder(db, User.of_staff(clerk), current, today), current }
}

// A question as it would be printed today.
pub fn entry_for(db: State, filed: Filed) -> Entry {
  claim if succeeds { result.question_id == filed.id }
  claim if succeeds and brief.question(db, filed.id) == filed.question {
    brief.is_true_copy(db, result)
  }

  wording = filed.question.wording
  printed = Printed {
    member: people.find(db, filed.id.0).profile,
    minister: ministers.find(db, wording.minister_id).post,
    subject: wording.subject,
    text: wording.text,
  }

  Entry { question_id: filed.id, printed }
}

fn label_of(db: State, filed: Filed, held: Hold?) -> PoolLabel {
  if held is some(it) {
    return if it.is_reworded { :held_reworded } else { :held }
  }

  if not people.find(db, filed.id.0).is_serving_member() { return :member_left }
  if ministers.find(db, filed.question.wording.minister_id).is_retired { return :office_retired }
  if filed.question.in_writing { return :in_writing }
  if record.places_of(db, filed.id).is_empty() { :waiting } else { :carried }
}

const reworded_message = "The member has reworded it since you saw it. Read it again."

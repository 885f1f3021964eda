// The requests for written answers, which the clerk sends one at a time.
import calls { Seen }
import server/backend { Now, ServerZone, Staff }
import ./access { Filed }
import ./brief
import ./calendar
import ./ministers
import ./model { Entry, Written }
import ./people
import ./pool { Survey }
import ./record
import ./repeats { AlsoAsked }
import ./roles { Role }
import ./state { State }

const days_to_answer = 14

pub data Request {
  entry: Entry,
  submitted_at: Moment,
  obstacle: Text?,  // why it can't be sent yet
  also_asked: AlsoAsked?,
}

// Oldest question first. One on a reopened paper is here too, unless it has an answer there.
export query list(clerk: Staff, db: State, now: Now, zone: ServerZone) -> List<Request> {
  claim if succeeds {
    every row in result {
      repeats.serves_clerk(db, row.entry.question_id, row.also_asked)
    }
  }

  Survey { current, finder } = pool.survey(db, clerk, calendar.today(now, zone))
  current
    .filter(
      it => it.question.in_writing
        and record.standing(db, it.id, it.question) is :waiting | :listed(_)
    )
    .sorted_by(it => it.question.submitted_at)
    .map(filed => Request {
      entry: pool.entry_for(db, filed),
      submitted_at: filed.question.submitted_at,
      obstacle: obstacle(db, filed),
      also_asked: finder.also_asked(db, filed.id),
    })
}

// Publishes the question, and returns its W number.
export mutation send(
  clerk: Staff,
  edit db: State,
  now: Now,
  zone: ServerZone,
  seen: Seen<Entry>,
) -> Int {
  require clerk.role >= Role.clerk.rank()  // The server makes no other Staff.
  claim succeeds
    == (brief.may_be_sent(old db, seen.value.question_id)
      and brief.is_true_copy(old db, seen.value))

  // What's sent is just what the clerk was looking at, and it's dated today.
  claim if succeeds {
    db.written.row(result) is some(written)
      and written.entry == seen.value
      and written.sent_on == zone.to_local(now).date
      and identical(db, State { ..old db, written: db.written })
  } else {
    identical(db, old db)
  }

  id = seen.value.question_id
  filed = Filed { id, question: access.any_question(db, clerk, id) }
  if obstacle(db, filed) is some(reason) { fail calls.invalid(reason) }
  entry = pool.entry_for(db, filed)
  seen.check_unchanged(
    entry,
    message: "Its wording, or a name on it, has changed since you saw it. Read it again.",
  )

  (number, sent_on) = (db.written.size() + 1, calendar.today(now, zone))
  due_on = sent_on.plus_days(days_to_answer) else panic("the calendar has ended")
  minister_id = filed.question.wording.minister_id
  db.written.insert(number, Written { entry, minister_id, sent_on, due_on })
  number
}

fn obstacle(db: State, filed: Filed) -> Text? {
  Filed { id, question } = filed
  match record.standing(db, id, question) {
    :waiting => {}
    :listed(place) => return "It's on paper No. {place.paper}, which is open. Close that first."
    :answered(_) => return "It has been answered in the chamber."
    :sent(number) => return "It has already been sent, as W{number}."
    :withdrawn => return "Its member has withdrawn it."
  }

  if not question.in_writing { return "Its member isn't asking for a written answer now." }
  if db.holds.has(id) { return "It's held. Release it from the pool first." }
  if not people.find(db, id.0).is_serving_member() { return "Its member has left." }
  if ministers.find(db, question.wording.minister_id).is_retired {
    "Its office has been retired."
  } else {
    none
  }
}

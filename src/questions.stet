// A member's own questions. Nothing here reads another member's, so no answer or refusal can give
// those away.
import calls { Edit, Seen }
import server/backend { Now, User }
import server/private_rows { Private }
import ./access { Filed }
import ./ministers
import ./ministers { ListedMinister }
import ./model { Question, Wording }
import ./ranking
import ./state { State }

// What a member relies on when they withdraw a question.
pub data Version { serial: Int, wording: Wording, is_withdrawn: Bool }

pub data OwnQuestion { version: Version, office: Text, submitted_at: Moment }

pub data Desk {
  waiting: List<OwnQuestion>,   // in the member's order
  finished: List<OwnQuestion>,  // newest first
  ministers: List<ListedMinister>,
}

export query desk(user: User, db: State) -> Desk {
  all = access.own_questions(db, user).map(filed => describe(db, filed))
  Desk {
    waiting: all.filter(it => not it.version.is_withdrawn),
    finished: all.filter(it => it.version.is_withdrawn).sorted_by(it => -it.version.serial),
    ministers: ministers.all(db),
  }
}

fn describe(db: State, filed: Filed) -> OwnQuestion {
  Filed { id, question } = filed
  OwnQuestion {
    version: version_of(id.1, question),
    office: ministers.find(db, question.wording.minister_id).post.office,
    submitted_at: question.submitted_at,
  }
}

fn version_of(serial: Int, question: Question) -> Version {
  Version { serial, wording: question.wording, is_withdrawn: question.is_withdrawn }
}

// A new question goes last in the member's order.
export mutation submit(user: User, edit db: State, now: Now, wording: Wording) {
  access.check_is_member(user)
  ministers.check_in_office(db, wording.minister_id, field: "minister_id")
  serial = db.questions.count_under(user.id) + 1  // A question is never removed.
  question = Question { wording, submitted_at: now, rank: serial }
  db.questions.insert((user.id, serial), Private(user.id, question))
}

export mutation reword(user: User, edit db: State, serial: Int, change: Edit<Wording>) -> Wording {
  saved = access.own_question(db, user, serial)
  if saved.is_withdrawn { fail calls.invalid("You've withdrawn this question.") }
  wording = change.over(saved.wording)
  ministers.check_in_office(db, wording.minister_id, field: "minister_id")
  db.questions.put((user.id, serial), Private(user.id, Question { ..saved, wording }))
  wording
}

// Puts a waiting question just ahead of `before`, or else last. The waiting questions only trade
// ranks among themselves, so one that's away on a paper comes back to the place that it had.
export mutation move(user: User, edit db: State, serial: Int, before: Int?) {
  waiting = access.own_questions(db, user).filter(it => not it.question.is_withdrawn)
  order = waiting.map(it => it.id.1)
  if not order.has(serial) or (before is some(other) and not order.has(other)) {
    fail calls.invalid("Your waiting questions have changed. Look again before you move one.")
  }

  if before == serial { fail calls.invalid("A question can't go ahead of itself.") }

  for at, moved in ranking.move(order, serial, before) {
    saved = access.own_question(db, user, moved)
    rank = waiting[at].question.rank
    db.questions.put((user.id, moved), Private(user.id, Question { ..saved, rank }))
  }
}

export mutation withdraw(user: User, edit db: State, seen: Seen<Version>) {
  serial = seen.value.serial
  saved = access.own_question(db, user, serial)
  if saved.is_withdrawn { return }
  seen.check_unchanged(version_of(serial, saved))
  db.questions.put((user.id, serial), Private(user.id, Question { ..saved, is_withdrawn: true }))
}

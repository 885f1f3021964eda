// Who may see and do what. An export that takes `Staff` is for the clerk alone, and any other gets
// its private rows from here.
import calls
import server/backend { Staff, User }
import server/private_rows { Private }
import ./brief
import ./model { Hold, Question, QuestionId }
import ./record
import ./roles { Role }
import ./state { State }

// This is the only way for an export to look inside a private row (see main.stet).
pub fn open<T>(user: User, stored: Private<T>) -> read T? {
  from stored

  claim (result is not none) == (stored.owner == user.id or user.role >= Role.clerk.rank())

  stored.read(private_rows.read_as(if is_clerk(user) { stored.owner } else { user.id }))
}

fn is_clerk(user: User) -> Bool { user.role >= Role.clerk.rank() }

pub fn check_is_member(user: User) {
  if is_clerk(user) { fail calls.forbidden("Only members ask questions.") }
}

pub data Filed { id: QuestionId, question: Question }

// In the order that the member has ranked them.
pub fn own_questions(db: State, user: User) -> List<Filed> {
  claim if succeeds {
    every filed in result {
      filed.id.0 == user.id and brief.question(db, filed.id) == filed.question
    }
  }

  claim if succeeds {
    every id: QuestionId {
      if id.0 == user.id and brief.question(db, id) is some(question) {
        result.has(Filed { id, question })
      }
    }
  }

  check_is_member(user)
  opened(user, rows_of(db, user.id)).sorted_by(it => it.question.rank)
}

// The claim lets privacy.stet show that other members' rows make no difference to this walk.
pub fn rows_of(db: State, member_id: Text) -> List<(QuestionId, Private<Question>)> {
  claim identical(result, own_rows(db, member_id))

  rows = db.questions.all().under(member_id).to_list()
  spec expected = own_rows(db, member_id)
  prove every x in rows { expected.has(x) }
  prove every x in expected { rows.has(x) }
  prove every i in 1..rows.size { rows[i - 1].0 < rows[i].0 }
  prove every i in 1..expected.size { expected[i - 1].0 < expected[i].0 }
  proof same_members_sorted(rows, expected, (x, y) => x.0 < y.0)
  rows
}

pub spec fn own_rows(db: State, member_id: Text) -> List<(QuestionId, Private<Question>)> {
  db.questions.entries().filter(((id, _)) => id.0 == member_id)
}

pub fn own_question(db: State, user: User, serial: Int) -> Question {
  check_is_member(user)
  one_question(db, user, (user.id, serial))
}

// Those that are waiting, on the open paper or held. The rest build up over the years, until
// they're too many to copy in one call.
pub fn current_questions(db: State, clerk: Staff) -> List<Filed> {
  require clerk.role >= Role.clerk.rank()  // Nobody else can open them all.
  claim every filed in result { brief.question(db, filed.id) == filed.question }
  claim every id: QuestionId {
    if brief.question(db, id) is some(question)
        and (brief.is_waiting(db, id, question) or db.holds.row(id) is not none) {
      result.has(Filed { id, question })
    }
  }

  claim every i in 0..result.size {
    every j in 0..i { result[i].id != result[j].id }
  }

  db.questions.all().keys().filter_map(id => {
    stored = db.questions.get(id) else never
    question = open(User.of_staff(clerk), stored) else panic("the clerk can open any question")
    if db.holds.has(id) or record.standing(db, id, question) is :waiting | :listed(_) {
      Filed { id, question }
    } else {
      none
    }
  })
}

pub fn any_question(db: State, clerk: Staff, id: QuestionId) -> Question {
  one_question(db, User.of_staff(clerk), id)
}

pub fn hold(db: State, user: User, id: QuestionId) -> Hold? {
  stored = try db.holds.get(id)
  open(user, stored) else panic("a hold is filed under its member")
}

fn one_question(db: State, user: User, id: QuestionId) -> Question {
  claim if succeeds { brief.question(db, id) == result }

  if db.questions.get(id) is some(stored) and open(user, stored) is some(question) {
    return question
  }

  fail calls.not_found("There's no such question.")
}

fn opened(user: User, rows: [(QuestionId, Private<Question>)]) -> List<Filed> {
  rows.map(((id, stored)) => Filed {
    id,
    question: open(user, stored) else panic("a question is filed under its owner"),
  })
}

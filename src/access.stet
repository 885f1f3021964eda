// Who may see and do what. An export that takes `Staff` is for the clerk alone, and any other gets
// its private rows from here.
import calls
import server/backend { Staff, User }
import server/private_rows { Private }
import ./brief
import ./model { Question, QuestionId }
import ./roles { Role }
import ./state { State }

// This is the only way for an export to look inside a private row (see main.stet).
pub fn open<T>(user: User, stored: Private<T>) -> read T? {
  from stored

  claim (result is not none) == (stored.owner == user.id or user.role >= Role.clerk.rank())

  stored.read(private_rows.read_as(if is_clerk(user) { stored.owner } else { user.id }))
}

fn is_clerk(user: User) -> Bool { user.role >= Role.clerk.rank() }

pub fn check_is_member(user: User) {
  if is_clerk(user) { fail calls.forbidden("Only members ask questions.") }
}

pub data Filed { id: QuestionId, question: Question }

// In the order that the member has ranked them.
pub fn own_questions(db: State, user: User) -> List<Filed> {
  claim if succeeds {
    every filed in result {
      filed.id.0 == user.id and brief.question(db, filed.id) == filed.question
    }
  }

  check_is_member(user)
  rows = db.questions.all().under(user.id).to_list()
  opened(user, rows).sorted_by(it => it.question.rank)
}

pub fn own_question(db: State, user: User, serial: Int) -> Question {
  check_is_member(user)
  one_question(db, user, (user.id, serial))
}

pub fn all_questions(db: State, clerk: Staff) -> List<Filed> {
  require clerk.role >= Role.clerk.rank()  // Anyone else would get only some of them.
  claim every filed in result { brief.question(db, filed.id) == filed.question }
  claim every id: QuestionId {
    if brief.question(db, id) is some(question) { result.has(Filed { id, question }) }
  }

  claim every i in 0..result.size {
    every j in 0..i { result[i].id != result[j].id }
  }

  opened(User.of_staff(clerk), db.questions.all().to_list())
}

pub fn any_question(db: State, clerk: Staff, id: QuestionId) -> Question {
  one_question(db, User.of_staff(clerk), id)
}

pub fn hold_reason(db: State, user: User, id: QuestionId) -> Text? {
  stored = try db.holds.get(id)
  Text((try open(user, stored)).reason)
}

fn one_question(db: State, user: User, id: QuestionId) -> Question {
  claim if succeeds { brief.question(db, id) == result }

  if db.questions.get(id) is some(stored) and open(user, stored) is some(question) {
    return question
  }

  fail calls.not_found("There's no such question.")
}

fn opened(user: User, rows: [(QuestionId, Private<Question>)]) -> List<Filed> {
  rows.filter_map(((id, stored)) => Filed { id, question: try open(user, stored) })
}

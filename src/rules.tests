// These tests break each rule in `State.rules` on purpose. The mutations never do, so nothing else
// would notice if a rule were weakened or removed.
import time
import server/private_rows { Private }
import server/saved_state
import ./model {
  Answer, AnswerText, Closing, Hold, Minister, Person, Places, Plan, Post, Printed, Profile,
  Question, Reason, Withdrawal, Wording, WrittenAnswer, WrittenWithdrawal,
}

fn member(name: Str) -> Person { Person { profile: Profile { name }, role: :member } }

const minister = Minister { post: Post { office: "Treasurer", holder: "Tom" } }

const beds = Question {
  wording: Wording { minister_id: 1, subject: "Beds", text: "How many?" },
  submitted_at: Moment.epoch(),
  rank: 1,
}

fn question(owner: Str, rank: Int = 1) -> Private<Question> {
  Private(owner, Question { ..beds, rank })
}

fn put_question(edit db: State, id: QuestionId, saved: Question) {
  db.questions.put(id, Private(id.0, saved))
}

fn plan(places: Places) -> Plan {
  Plan { date: time.date(Moment.epoch()), places, minister_ids: [1] }
}

fn paper(ids: [QuestionId], places: Places = 2) -> Paper {
  entries = ids.map(id => Entry {
    question_id: id,
    printed: Printed {
      member: member(id.0).profile,
      minister: minister.post,
      subject: "Beds",
      text: "How many?",
    },
  })

  Paper { plan: plan(places), attending: [minister.post], published_at: Moment.epoch(), entries }
}

const fair_list: List<QuestionId> = [("ann", 1), ("bo", 1)]

fn with_paper() -> State {
  var db = chamber()
  db.papers.insert(1, paper(fair_list))
  db
}

fn with_closed_paper() -> State {
  var db = with_paper()
  db.answers.insert((1, 1), Answer { member_id: "ann", text: "Yes.", holder: "Tom" })
  db.closings.insert(1, Closing { on: plan(2).date })
  db
}

// Ann has two questions for the one minister, and Bo has one.
fn chamber() -> State {
  var db = State {}
  for id in ["ann", "bo"] { db.people.insert(id, member(id)) }
  db.ministers.insert(1, minister)
  for serial in 1..=2 {
    db.questions.insert(("ann", serial), question("ann", serial))
  }

  db.questions.insert(("bo", 1), question("bo"))
  db
}

// Returns the name of the rule that stops `user_id` from making this edit, if any does.
fn broken_rule(before: State, user_id: Str, make_edit: fn(edit State)) -> Text? {
  role = if user_id == "clerk" { Role.clerk } else { Role.member }
  var after = copy before, tx = saved_state.fake_tx(user_id, Moment.epoch(), role.rank())
  make_edit(edit after)
  saved_state.run_rules(before, after, edit tx)
  tx.broken_rule.map(rule => "{rule.text()}")
}

const reworded = Question { ..beds, wording: Wording { ..beds.wording, text: "How few?" } }

const withdrawn = Question { ..beds, is_withdrawn: true }

// Returns the rule that stops Ann from saving this as her question with that serial.
fn anns_broken_rule(before: State, serial: Int, saved: Question) -> Text? {
  broken_rule(before, "ann", db => put_question(edit db, ("ann", serial), saved))
}

test "a question is only withdrawn before it's answered, and for good" {
  rule = "a question is only withdrawn before it's answered, and for good"
  var db = chamber()
  expect anns_broken_rule(db, 1, withdrawn) is none
  expect anns_broken_rule(db, 3, withdrawn) == rule
  expect anns_broken_rule(with_closed_paper(), 1, withdrawn) == rule
  put_question(edit db, ("ann", 1), withdrawn)
  expect anns_broken_rule(db, 1, each(beds, Question { ..reworded, is_withdrawn: true })) == rule
}

const requested = Question { ..beds, in_writing: true }

fn put_hold(edit db: State, is_reworded: Bool = false, reason: Reason = "Too long.") {
  db.holds.put(("ann", 1), Private("ann", Hold { reason, is_reworded }))
}

const withdrawal = Withdrawal { on: time.date(Moment.epoch()) }

// Withdraws Bo's question, and marks it at each of those places.
fn withdraw_bos(edit db: State, marked: [(Int, Int)]) {
  put_question(edit db, ("bo", 1), withdrawn)
  for place in marked { db.withdrawals.put(place, withdrawal) }
}

test "only its member withdraws a published question, and for good" {
  rule = "only its member withdraws a published question, and for good"
  expect broken_rule(with_paper(), "bo", db => withdraw_bos(edit db, [(1, 2)])) is none
  expect broken_rule(
    with_paper(),
    each("ann", "clerk"),
    db => db.withdrawals.put((1, 2), withdrawal),
  ) == rule

  var marked = with_paper()
  withdraw_bos(edit marked, [(1, 2)])
  expect broken_rule(marked, "bo", db => db.withdrawals.remove((1, 2))) == rule
}

test "a question and its last paper are marked as withdrawn together" {
  rule = "a question and its last paper are marked as withdrawn together"
  expect broken_rule(with_paper(), "bo", db => withdraw_bos(edit db, [])) == rule
  expect broken_rule(with_paper(), "bo", db => db.withdrawals.put((1, 2), withdrawal)) == rule

  var carried = with_closed_paper()
  carried.papers.insert(2, paper(second_list))
  expect broken_rule(carried, "bo", db => withdraw_bos(edit db, [(2, 1)])) is none
  expect broken_rule(carried, "bo", db => withdraw_bos(edit db, [(1, 2)])) == rule
  expect broken_rule(carried, "bo", db => withdraw_bos(edit db, [(1, 2), (2, 1)])) == rule
}

const second_list: List<QuestionId> = [("bo", 1), ("ann", 2)]

const yes = Answer { member_id: "ann", text: "Yes.", holder: "Tom" }

fn reopen(edit db: State) {
  db.closings.remove(1)
  db.answers.put((1, 1), Answer { ..yes, predates_reopening: true })
}

test "a question that was withdrawn before its sitting's day costs no turn" {
  (answer, days_later) = (Answer { member_id: "bo", text: "No.", holder: "Tom" }, each(-1, 0, 1))
  var db = with_paper()
  withdraw_bos(edit db, [])
  db.withdrawals.put((1, 2), Withdrawal { on: plan(2).date.plus_days(days_later) else never })
  expect broken_rule(db, "clerk", after => after.answers.put((1, 2), answer))
    == if days_later < 0 {
      "a question that was withdrawn before its sitting's day costs no turn"
    } else {
      none
    }
}

// Every change in these tests is made on day 0.
fn day(number: Int) -> time.Date { time.date(Moment.epoch() + 24h * number) }

fn corrected(on: Int) -> Answer { Answer { ..yes, text: "No.", corrected_on: day(on) } }

// Ann has asked for her first question in writing.
fn with_request() -> State {
  var db = chamber()
  put_question(edit db, ("ann", 1), requested)
  db
}

fn sent() -> Written {
  Written { entry: paper(fair_list).entries[0], minister_id: 1, sent_on: day(0), due_on: day(14) }
}

fn with_sent() -> State {
  var db = with_request()
  db.written.insert(1, sent())
  db
}

fn written_answer(text: AnswerText = "Ten", corrected_on: time.Date? = none) -> WrittenAnswer {
  WrittenAnswer { text, received_on: day(0), holder: "Tom", corrected_on }
}

fn withdraw_sent(edit db: State) {
  put_question(edit db, ("ann", 1), Question { ..requested, is_withdrawn: true })
  db.written_withdrawals.put(1, WrittenWithdrawal { on: day(0) })
}

test "a sent question is marked as withdrawn just as its member withdraws it, and for good" {
  rule = "a sent question is marked as withdrawn just as its member withdraws it, and for good"
  var db = with_sent()
  another = WrittenWithdrawal { on: day(1) }
  expect broken_rule(db, "ann", after => withdraw_sent(edit after)) is none
  expect anns_broken_rule(db, 1, Question { ..requested, is_withdrawn: true }) == rule
  expect broken_rule(db, each("ann", "clerk"), after => after.written_withdrawals.put(1, another))
    == rule

  withdraw_sent(edit db)
  expect broken_rule(db, "ann", after => after.written_withdrawals.put(1, another)) == rule
  expect broken_rule(db, "ann", after => after.written_withdrawals.remove(1)) == rule
}

test "a sent question is never both answered and withdrawn" {
  rule = "a sent question is never both answered and withdrawn"
  var answered = with_sent(), taken_back = with_sent()
  answered.written_answers.put(1, written_answer())
  withdraw_sent(edit taken_back)
  expect broken_rule(answered, "ann", db => withdraw_sent(edit db)) == rule
  expect broken_rule(taken_back, "clerk", db => db.written_answers.put(1, written_answer())) == rule
}

// What the tests in rules/ share. They break each rule on purpose. The mutations never do, so
// nothing else would notice if a rule were weakened or removed.
import time
import server/private_rows { Private }
import server/saved_state
import ./model {
  Answer, AnswerText, Closing, Hold, Minister, Person, Places, Plan, Post, Printed, Profile,
  Question, Reason, Wording, WrittenAnswer,
}

// ## Trying a change

// Returns the name of the rule that stops `user_id` from making this edit, if any does.
fn broken_rule(before: State, user_id: Str, make_edit: fn(edit State)) -> Text? {
  role = if user_id == "clerk" { Role.clerk } else { Role.member }
  var after = copy before, tx = saved_state.fake_tx(user_id, Moment.epoch(), role.rank())
  make_edit(edit after)
  saved_state.run_rules(before, after, edit tx)
  tx.broken_rule.map(rule => "{rule.text()}")
}

// Returns the rule that stops Ann from saving this as her question with that serial.
fn anns_broken_rule(before: State, serial: Int, saved: Question) -> Text? {
  broken_rule(before, "ann", db => put_question(edit db, ("ann", serial), saved))
}

// Every change in these tests is made on day 0.
fn day(number: Int) -> time.Date { time.date(Moment.epoch() + 24h * number) }

// ## Members and their questions

fn member(name: Str) -> Person { Person { profile: Profile { name }, role: :member } }

const minister = Minister { post: Post { office: "Treasurer", holder: "Tom" } }

const beds = Question {
  wording: Wording { minister_id: 1, subject: "Beds", text: "How many?" },
  submitted_at: Moment.epoch(),
  rank: 1,
}

const reworded = Question { ..beds, wording: Wording { ..beds.wording, text: "How few?" } }
const withdrawn = Question { ..beds, is_withdrawn: true }
const requested = Question { ..beds, in_writing: true }

fn question(owner: Str, rank: Int = 1) -> Private<Question> {
  Private(owner, Question { ..beds, rank })
}

fn put_question(edit db: State, id: QuestionId, saved: Question) {
  db.questions.put(id, Private(id.0, saved))
}

fn put_hold(edit db: State, is_reworded: Bool = false, reason: Reason = "Too long.") {
  db.holds.put(("ann", 1), Private("ann", Hold { reason, is_reworded }))
}

// Ann has two questions for the one minister, and Bo has one.
fn chamber() -> State {
  var db = State {}
  for id in ["ann", "bo"] { db.people.insert(id, member(id)) }
  db.ministers.insert(1, minister)
  for serial in 1..=2 {
    db.questions.insert(("ann", serial), question("ann", serial))
  }

  db.questions.insert(("bo", 1), question("bo"))
  db
}

// ## Papers and their answers

fn plan(places: Places) -> Plan {
  Plan { date: time.date(Moment.epoch()), places, minister_ids: [1] }
}

fn paper(ids: [QuestionId], places: Places = 2) -> Paper {
  entries = ids.map(id => Entry {
    question_id: id,
    printed: Printed {
      member: member(id.0).profile,
      minister: minister.post,
      subject: "Beds",
      text: "How many?",
    },
  })

  Paper { plan: plan(places), attending: [minister.post], published_at: Moment.epoch(), entries }
}

const fair_list: List<QuestionId> = [("ann", 1), ("bo", 1)]
const second_list: List<QuestionId> = [("bo", 1), ("ann", 2)]

const yes = Answer { member_id: "ann", text: "Yes.", holder: "Tom" }

fn corrected(on: Int) -> Answer { Answer { ..yes, text: "No.", corrected_on: day(on) } }

fn with_paper() -> State {
  var db = chamber()
  db.papers.insert(1, paper(fair_list))
  db
}

fn with_closed_paper() -> State {
  var db = with_paper()
  db.answers.insert((1, 1), yes)
  db.closings.insert(1, Closing { on: plan(2).date })
  db
}

fn reopen(edit db: State) {
  db.closings.remove(1)
  db.answers.put((1, 1), Answer { ..yes, predates_reopening: true })
}

// ## Written questions

// Ann has asked for her first question in writing.
fn with_request() -> State {
  var db = chamber()
  put_question(edit db, ("ann", 1), requested)
  db
}

fn sent() -> Written {
  Written { entry: paper(fair_list).entries[0], minister_id: 1, sent_on: day(0), due_on: day(14) }
}

fn with_sent() -> State {
  var db = with_request()
  db.written.insert(1, sent())
  db
}

fn written_answer(text: AnswerText = "Ten", corrected_on: time.Date? = none) -> WrittenAnswer {
  WrittenAnswer { text, received_on: day(0), holder: "Tom", corrected_on }
}

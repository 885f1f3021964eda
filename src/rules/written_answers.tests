import ../model { Removal, WrittenAnswer }

// What W1 has: an answer, and the day that one was removed.
type WrittenRecord = (WrittenAnswer?, time.Date?)

fn put_record(edit db: State, saved: WrittenRecord) {
  db.written_answers.remove(1)
  db.written_removals.remove(1)
  if saved.0 is some(answer) { db.written_answers.put(1, answer) }
  if saved.1 is some(on) { db.written_removals.put(1, Removal { on }) }
}

fn rule_against_written(before: WrittenRecord, after: WrittenRecord, by: Str = "clerk") -> Text? {
  var db = with_sent()
  put_record(edit db, before)
  broken_rule(db, by, changed => put_record(edit changed, after))
}

test "only the clerk records a written answer, and none predates its question" {
  rule = "only the clerk records a written answer, and none predates its question"
  expect rule_against_written((none, none), (written_answer(), none)) is none
  expect rule_against_written((none, none), (written_answer(), none), by: "ann") == rule
  expect rule_against_written((written_answer(), none), (none, day(0)), by: "ann") == rule
  expect rule_against_written(
    (none, none),
    (WrittenAnswer { ..written_answer(), received_on: day(-1) }, none),
  ) == rule
  expect broken_rule(with_sent(), "clerk", db => db.written_answers.put(2, written_answer()))
    == rule
}

test "a written answer is credited to whoever held the office when it was recorded" {
  rule = "a written answer is credited to whoever held the office when it was recorded"
  sams = WrittenAnswer { ..written_answer(), holder: "Sam" }
  expect rule_against_written((none, none), (sams, none)) == rule
  expect rule_against_written((sams, none), (written_answer("Six", day(0)), none)) == rule
}

test "each change to a written answer is marked, and nothing else is" {
  rule = "each change to a written answer is marked, and nothing else is"
  recorded: WrittenRecord = each((some(written_answer()), none), (none, some(day(-9))))
  expect rule_against_written(recorded, (written_answer("Six", day(0)), none)) is none
  expect rule_against_written(recorded, (written_answer("Six"), none)) == rule
  expect rule_against_written(
    recorded,
    (WrittenAnswer { ..written_answer(), received_on: day(1) }, none),
  ) == rule
  expect rule_against_written(recorded, (none, none)) == rule
  expect rule_against_written(recorded, (written_answer("Six", day(0)), day(0))) == rule
  expect rule_against_written((written_answer(), none), (none, day(0))) is none

  expect rule_against_written((none, none), (written_answer("Ten", day(0)), none)) == rule
  expect rule_against_written((none, none), (none, day(0))) == rule
  expect rule_against_written((written_answer(), none), (written_answer("Ten", day(0)), none))
    == rule
}

test "a written answer's mark gives the day of its latest change" {
  rule = "a written answer's mark gives the day of its latest change"
  on = day(each(-9, 9))
  expect rule_against_written(
    (written_answer("Ten", day(-9)), none),
    (written_answer("Six", on), none),
  ) == rule
  expect rule_against_written((written_answer(), none), (none, on)) == rule
}

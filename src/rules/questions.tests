import ../model { Closing, Question }

test "only its member changes a question, and nobody removes it" {
  rule = "only its member changes a question, and nobody removes it"
  id: QuestionId = ("ann", each(1, 3))
  other = each("bo", "clerk")
  expect broken_rule(chamber(), "ann", db => db.questions.put(id, question("ann", 9))) is none
  expect broken_rule(chamber(), other, db => db.questions.put(id, question("ann", 9))) == rule
  expect broken_rule(chamber(), "ann", db => db.questions.put(id, question("bo"))) == rule
  expect broken_rule(chamber(), "ann", db => db.questions.remove(("ann", 1))) == rule
}

test "no question is added beyond its member's allowance" {
  rule = "no question is added beyond its member's allowance"
  var db = chamber()
  for serial in 3..300 { put_question(edit db, ("ann", serial), beds) }
  expect anns_broken_rule(db, 300, beds) is none
  expect broken_rule(db, "ann", after => {
    for serial in [300, 301] { put_question(edit after, ("ann", serial), beds) }
  }) == rule

  put_question(edit db, ("ann", 300), beds)
  expect anns_broken_rule(db, 301, beds) == rule
  expect broken_rule(db, "bo", after => put_question(edit after, ("bo", 2), beds)) is none

  // Someone who is already over it can still withdraw.
  put_question(edit db, ("ann", 301), beds)
  expect anns_broken_rule(db, 301, withdrawn) is none
}

test "a question's wait begins when it's submitted, and never moves" {
  moved = Question { ..beds, submitted_at: Moment.epoch() + each(-1ms, 1ms) }
  expect anns_broken_rule(chamber(), 3, beds) is none
  expect anns_broken_rule(chamber(), each(1, 3), moved)
    == "a question's wait begins when it's submitted, and never moves"
}

test "a question that has been published is never reworded" {
  var carried = with_closed_paper()
  carried.answers.remove((1, 1))
  expect anns_broken_rule(chamber(), 1, reworded) is none
  expect anns_broken_rule(each(with_paper(), with_closed_paper(), carried), 1, reworded)
    == "a question that has been published is never reworded"
  expect anns_broken_rule(with_sent(), 1, Question { ..reworded, in_writing: true })
    == "a question that has been published is never reworded"
}

test "a question keeps its rank while it's out of the pool" {
  var db = with_paper()
  expect anns_broken_rule(db, 1, Question { ..beds, rank: 9 })
    == "a question keeps its rank while it's out of the pool"
  db.closings.put(1, Closing { on: plan(2).date })
  expect anns_broken_rule(db, 1, Question { ..beds, rank: 9 }) is none
}

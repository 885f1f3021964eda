import ../model { Answer, Question, Withdrawal, WrittenWithdrawal }

test "a question is only withdrawn before it's answered, and for good" {
  rule = "a question is only withdrawn before it's answered, and for good"
  var db = chamber()
  expect anns_broken_rule(db, 1, withdrawn) is none
  expect anns_broken_rule(db, 3, withdrawn) == rule
  expect anns_broken_rule(with_closed_paper(), 1, withdrawn) == rule
  put_question(edit db, ("ann", 1), withdrawn)
  expect anns_broken_rule(db, 1, each(beds, Question { ..reworded, is_withdrawn: true })) == rule
}

const withdrawal = Withdrawal { on: time.date(Moment.epoch()) }

// Withdraws Bo's question, and marks it at each of those places.
fn withdraw_bos(edit db: State, marked: [(Int, Int)]) {
  put_question(edit db, ("bo", 1), withdrawn)
  for place in marked { db.withdrawals.put(place, withdrawal) }
}

test "only its member withdraws a published question, and for good" {
  rule = "only its member withdraws a published question, and for good"
  expect broken_rule(with_paper(), "bo", db => withdraw_bos(edit db, [(1, 2)])) is none
  expect broken_rule(
    with_paper(),
    each("ann", "clerk"),
    db => db.withdrawals.put((1, 2), withdrawal),
  ) == rule

  var marked = with_paper()
  withdraw_bos(edit marked, [(1, 2)])
  expect broken_rule(marked, "bo", db => db.withdrawals.remove((1, 2))) == rule
}

test "a question and its last paper are marked as withdrawn together" {
  rule = "a question and its last paper are marked as withdrawn together"
  expect broken_rule(with_paper(), "bo", db => withdraw_bos(edit db, [])) == rule
  expect broken_rule(with_paper(), "bo", db => db.withdrawals.put((1, 2), withdrawal)) == rule

  var carried = with_closed_paper()
  carried.papers.insert(2, paper(second_list))
  expect broken_rule(carried, "bo", db => withdraw_bos(edit db, [(2, 1)])) is none
  expect broken_rule(carried, "bo", db => withdraw_bos(edit db, [(1, 2)])) == rule
  expect broken_rule(carried, "bo", db => withdraw_bos(edit db, [(1, 2), (2, 1)])) == rule
}

test "a question that was withdrawn before its sitting's day costs no turn" {
  (answer, days_later) = (Answer { member_id: "bo", text: "No.", holder: "Tom" }, each(-1, 0, 1))
  var db = with_paper()
  withdraw_bos(edit db, [])
  db.withdrawals.put((1, 2), Withdrawal { on: plan(2).date.plus_days(days_later) else never })
  expect broken_rule(db, "clerk", after => after.answers.put((1, 2), answer))
    == if days_later < 0 {
      "a question that was withdrawn before its sitting's day costs no turn"
    } else {
      none
    }
}

fn withdraw_sent(edit db: State) {
  put_question(edit db, ("ann", 1), Question { ..requested, is_withdrawn: true })
  db.written_withdrawals.put(1, WrittenWithdrawal { on: day(0) })
}

test "a sent question is marked as withdrawn just as its member withdraws it, and for good" {
  rule = "a sent question is marked as withdrawn just as its member withdraws it, and for good"
  var db = with_sent()
  another = WrittenWithdrawal { on: day(1) }
  expect broken_rule(db, "ann", after => withdraw_sent(edit after)) is none
  expect anns_broken_rule(db, 1, Question { ..requested, is_withdrawn: true }) == rule
  expect broken_rule(db, each("ann", "clerk"), after => after.written_withdrawals.put(1, another))
    == rule

  withdraw_sent(edit db)
  expect broken_rule(db, "ann", after => after.written_withdrawals.put(1, another)) == rule
  expect broken_rule(db, "ann", after => after.written_withdrawals.remove(1)) == rule
}

test "a sent question is never both answered and withdrawn" {
  rule = "a sent question is never both answered and withdrawn"
  var answered = with_sent(), taken_back = with_sent()
  answered.written_answers.put(1, written_answer())
  withdraw_sent(edit taken_back)
  expect broken_rule(answered, "ann", db => withdraw_sent(edit db)) == rule
  expect broken_rule(taken_back, "clerk", db => db.written_answers.put(1, written_answer())) == rule
}

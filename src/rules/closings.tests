import ../model { Closing }

test "only the clerk closes or reopens a paper, and only the latest" {
  rule = "only the clerk closes or reopens a paper, and only the latest"
  var before = with_closed_paper()
  expect broken_rule(before, "clerk", db => reopen(edit db)) is none
  expect broken_rule(before, "ann", db => db.closings.remove(1)) == rule
  before.papers.insert(2, paper(second_list))
  expect broken_rule(before, "clerk", db => db.closings.remove(1)) == rule
}

test "a call-off that's set aside is put back, unless its paper is closed with an answer" {
  rule = "a call-off that's set aside is put back, unless its paper is closed with an answer"
  closing = Closing { on: day(each(-1, 0)) }
  call_off = Closing { on: day(-1) }
  unless_the_same: Text? = if closing == call_off { none } else { rule }
  var db = with_paper()
  expect broken_rule(db, "clerk", after => after.call_offs.put(1, closing)) == rule

  db.closings.put(1, call_off)
  expect broken_rule(db, "clerk", after => after.call_offs.put(1, closing)) == rule
  expect broken_rule(db, "clerk", after => {
    after.closings.remove(1)
    after.call_offs.put(1, closing)
  }) == unless_the_same

  db.closings.remove(1)
  db.call_offs.put(1, call_off)
  expect broken_rule(db, "clerk", after => after.call_offs.remove(1)) == rule
  expect broken_rule(db, "clerk", after => after.closings.put(1, closing)) == rule
  is_answered = each(false, true)
  if is_answered { db.answers.put((1, 1), yes) }
  expect broken_rule(db, "clerk", after => {
    after.closings.put(1, closing)
    after.call_offs.remove(1)
  }) == if is_answered { none } else { unless_the_same }
}

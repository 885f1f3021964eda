import ../model { Hold, Question }

test "a member can't end a hold or change its reason, even by rewording the question" {
  var before = chamber()
  put_hold(edit before)
  (saved, is_removed) = (each(reworded, beds, Question { ..beds, rank: 9 }), each(true, false))
  broken = broken_rule(before, "ann", db => {
    put_question(edit db, ("ann", 1), saved)
    put_hold(edit db, is_reworded: true, reason: "It's fine.")
    if is_removed { db.holds.remove(("ann", 1)) }
  })

  expect broken == "only the clerk holds a question, changes the reason or ends the hold"
}

test "a hold shows that its question was reworded, until the clerk rules again" {
  rule = "a hold shows that its question was reworded, until the clerk rules again"
  var before = chamber()
  put_hold(edit before)
  expect anns_broken_rule(before, 1, reworded) == rule
  expect broken_rule(before, each("ann", "clerk"), db => put_hold(edit db, is_reworded: true))
    == rule
  expect broken_rule(before, "ann", db => {
    put_question(edit db, ("ann", 1), reworded)
    put_hold(edit db, is_reworded: true)
  }) is none

  put_hold(edit before, is_reworded: true)
  expect broken_rule(before, "ann", db => put_hold(edit db)) == rule
  expect broken_rule(before, "clerk", db => put_hold(edit db)) is none
}

test "only the clerk holds a question, changes the reason or ends the hold" {
  rule = "only the clerk holds a question, changes the reason or ends the hold"
  id: QuestionId = ("ann", 1)
  hold = Private("ann", Hold { reason: "Too long." })
  var before = chamber()
  expect broken_rule(before, "clerk", db => db.holds.put(id, hold)) is none
  expect broken_rule(before, "clerk", db => db.holds.put(("bo", 1), hold)) == rule
  expect broken_rule(before, each("ann", "bo"), db => db.holds.put(id, hold)) == rule
  before.holds.put(id, hold)
  expect broken_rule(before, "clerk", db => db.holds.remove(id)) is none
  expect broken_rule(before, each("ann", "bo"), db => db.holds.remove(id)) == rule
}

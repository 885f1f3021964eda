import ../model { Question, Sitting, Wording }

test "only the clerk changes the list of people" {
  expect broken_rule(chamber(), "clerk", db => db.people.put("ann", member("Anne"))) is none
  expect broken_rule(chamber(), each("ann", "bo"), db => db.people.put("ann", member("Anne")))
    == "only the clerk changes the list of people"
}

test "only the clerk changes the ministers" {
  expect broken_rule(chamber(), "clerk", db => db.ministers.put(3, minister)) is none
  expect broken_rule(chamber(), "ann", db => db.ministers.put(3, minister))
    == "only the clerk changes the ministers"
}

test "only the clerk changes the sittings" {
  sitting = Sitting { plan: plan(2) }
  expect broken_rule(chamber(), "clerk", db => db.sittings.put(1, sitting)) is none
  expect broken_rule(chamber(), "ann", db => db.sittings.put(1, sitting))
    == "only the clerk changes the sittings"
}

test "a question is put to a minister on the list, and no minister is removed" {
  rule = "a question is put to a minister on the list, and no minister is removed"
  astray = Question { ..beds, wording: Wording { ..beds.wording, minister_id: 2 } }
  expect anns_broken_rule(chamber(), each(1, 3), astray) == rule
  expect broken_rule(chamber(), "clerk", db => db.ministers.remove(1)) == rule
}

test "nobody who has asked a question is removed" {
  var db = chamber()
  db.people.insert("b", member("b"))
  expect broken_rule(db, "clerk", after => after.people.remove("b")) is none
  expect broken_rule(db, "clerk", after => after.people.remove("bo"))
    == "nobody who has asked a question is removed"
}

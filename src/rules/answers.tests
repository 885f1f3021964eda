import ../model { Answer, Minister, Name, Post, Removal }

test "only the clerk adds or removes an answer, while its paper is open" {
  rule = "only the clerk adds or removes an answer, while its paper is open"
  (anns, bos) = (corrected(0), Answer { member_id: "bo", text: "No.", holder: "Tom" })
  expect broken_rule(with_paper(), "clerk", db => db.answers.put((1, 2), bos)) is none
  expect broken_rule(with_paper(), "bo", db => db.answers.put((1, 2), bos)) == rule
  expect broken_rule(with_closed_paper(), "clerk", db => db.answers.put((1, 1), anns)) is none
  expect broken_rule(with_closed_paper(), "clerk", db => db.answers.put((1, 2), bos)) == rule
  expect broken_rule(with_closed_paper(), "clerk", db => db.answers.remove((1, 1))) == rule
}

test "a turn is only charged to the member whose question was answered" {
  answer = Answer { member_id: "bo", text: "No.", holder: "Tom" }
  expect broken_rule(with_paper(), "clerk", db => db.answers.put((1, each(1, 3)), answer))
    == "a turn is only charged to the member whose question was answered"
}

fn with_reopened_paper() -> State {
  var db = with_closed_paper()
  reopen(edit db)
  db
}

fn with_answer(answer: Answer) -> State {
  var db = with_paper()
  db.answers.put((1, 1), answer)
  db
}

fn with_removal(on: Int) -> State {
  var db = with_paper()
  db.removals.put((1, 1), Removal { on: day(on) })
  db
}

// Returns the rule that stops the clerk from going from one State to the other.
fn rule_against(before: State, after: State) -> Text? {
  broken_rule(before, "clerk", db => {
    db.answers.remove((1, 1))
    db.removals.remove((1, 1))
    db.closings.remove(1)
    if after.answers.get((1, 1)) is some(answer) { db.answers.put((1, 1), answer) }
    if after.removals.get((1, 1)) is some(removal) { db.removals.put((1, 1), removal) }
    if after.closings.get(1) is some(closing) { db.closings.put(1, closing) }
  })
}

test "an answer is credited to whoever held the office when it was recorded" {
  rule = "an answer is credited to whoever held the office when it was recorded"
  holder: Name? = each(some("Tom"), some("Sam"), none)
  credited = Answer { ..yes, holder }

  // The paper still prints Tom.
  var db = with_paper()
  db.ministers.put(1, Minister { post: Post { ..minister.post, holder: "Sam" } })
  expect broken_rule(db, "clerk", after => after.answers.put((1, 1), credited))
    == if holder == "Sam" { none } else { rule }

  // Whatever name it has, or if it has none, a correction keeps that.
  db.answers.put((1, 1), credited)
  new_holder: Name? = each(some("Tom"), some("Sam"), none)
  correction = Answer { ..yes, text: "No.", holder: new_holder }
  expect broken_rule(db, "clerk", after => after.answers.put((1, 1), correction))
    == if new_holder == holder { none } else { rule }
}

test "an answer goes on the record as its paper is closed, and stays there" {
  rule = "an answer goes on the record as its paper is closed, and stays there"
  expect rule_against(with_answer(yes), with_closed_paper()) is none
  expect rule_against(with_answer(yes), with_paper()) is none
  expect rule_against(with_closed_paper(), with_answer(yes)) == rule

  on_record = each(with_reopened_paper(), with_answer(corrected(0)), with_removal(0))
  for off_record in [with_paper(), with_answer(yes)] {
    expect rule_against(on_record, off_record) == rule
    expect rule_against(off_record, on_record) == rule
  }
}

test "a paper marks each change to an answer that's on the record, and no other" {
  rule = "a paper marks each change to an answer that's on the record, and no other"
  unmarked = Answer { ..yes, text: "No.", predates_reopening: true }
  on_record = each(with_reopened_paper(), with_removal(-9))
  expect rule_against(on_record, with_answer(corrected(0))) is none
  expect rule_against(on_record, with_answer(unmarked)) == rule
  expect rule_against(with_reopened_paper(), with_removal(0)) is none

  // A note of a removal can't stand beside an answer.
  expect broken_rule(with_removal(0), "clerk", db => db.answers.put((1, 1), corrected(0))) == rule

  // While the words stay the same, so does the mark.
  expect rule_against(
    with_answer(corrected(-9)),
    each(with_answer(unmarked), with_answer(corrected(0))),
  ) == rule
  expect rule_against(with_removal(-9), with_removal(0)) == rule
}

test "an answer's mark gives the day of its latest change" {
  before = with_answer(Answer { ..yes, corrected_on: day(-9) })
  on = each(-9, 0, 9)
  expect rule_against(before, each(with_answer(corrected(on)), with_removal(on)))
    == if on == 0 { none } else { "an answer's mark gives the day of its latest change" }
}

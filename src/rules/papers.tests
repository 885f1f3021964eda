import ../model { Hold, Minister, Person, Places, Post, Question, Wording }

test "a published paper never changes" {
  rule = "a published paper never changes"
  expect broken_rule(with_paper(), "clerk", db => db.papers.put(1, paper([("bo", 1)]))) == rule
  expect broken_rule(with_paper(), "clerk", db => db.papers.remove(1)) == rule
}

test "only the clerk publishes a paper, and it takes the next number" {
  rule = "only the clerk publishes a paper, and it takes the next number"
  expect broken_rule(chamber(), "clerk", db => db.papers.put(1, paper(fair_list))) is none
  expect broken_rule(chamber(), "clerk", db => db.papers.put(2, paper(fair_list))) == rule
  expect broken_rule(chamber(), "ann", db => db.papers.put(1, paper(fair_list))) == rule
}

test "papers aren't in order if they have a gap, or one before the latest is open" {
  var db = with_closed_paper()
  db.papers.insert(2, paper(second_list))
  expect papers_are_in_order(db)
  if each(true, false) { db.closings.remove(1) } else { db.papers.remove(1) }
  expect not papers_are_in_order(db)
}

test "a paper shares its places fairly among eligible questions" {
  rule = "a paper shares its places fairly among eligible questions"
  unfair: List<List<QuestionId>> = [
    [("ann", 1), ("ann", 2)],             // Bo has none.
    [("ann", 1)],                         // A place is empty.
    [("ann", 1), ("bo", 1), ("ann", 2)],  // There are only two places.
    [("ann", 1), ("bo", 2)],              // There's no such question.
    [("bo", 1), ("bo", 1)],
  ]
  for ids in unfair {
    expect broken_rule(chamber(), "clerk", db => db.papers.put(1, paper(ids))) == rule
  }

  // The first of these has been answered.
  expect broken_rule(with_closed_paper(), "clerk", db => db.papers.put(2, paper(fair_list))) == rule

  var held = chamber()
  held.holds.put(("bo", 1), Private("bo", Hold { reason: "Too long." }))
  expect broken_rule(held, "clerk", db => db.papers.put(1, paper(fair_list))) == rule
  expect broken_rule(held, "clerk", db => db.papers.put(1, paper(unfair[0]))) is none
}

// Returns each list of Ann's and Bo's questions that the rules would take as the next paper.
fn lists_allowed(before: State, places: Places = 2) -> List<Text> {
  ids: List<QuestionId> = [("ann", 1), ("ann", 2), ("bo", 1)]
  var lists: List<List<QuestionId>> = [[]]
  for size in 0..3 {
    for shorter in lists.filter(it => it.size == size) {
      for id in ids { lists.push(shorter + [id]) }
    }
  }

  number = before.papers.size() + 1
  lists
    .filter(
      list => broken_rule(before, "clerk", db => db.papers.put(number, paper(list, places))) is none
    )
    .map(list => list.map(id => "{id.0}{id.1}").join(" "))
}

test "of two members who tie, only the one who was invited first may go first" {
  expect lists_allowed(chamber()) == ["ann1 bo1"]
  expect lists_allowed(chamber(), places: each(3, 4)) == ["ann1 bo1 ann2"]
}

test "a paper has to follow a member's ranks" {
  var db = chamber()
  db.questions.put(("ann", 1), question("ann", rank: 3))
  expect lists_allowed(db, places: 3) == ["ann2 bo1 ann1"]
}

test "a paper has to put the longer wait first, which is that of an eligible question" {
  var db = chamber()
  put_question(edit db, ("bo", 1), Question { ..beds, submitted_at: Moment.epoch() - 1h })
  expect lists_allowed(db) == ["bo1 ann1"]
  put_question(edit db, ("ann", 2), Question { ..beds, rank: 2, submitted_at: Moment.epoch() - 2h })
  expect lists_allowed(db) == ["ann1 bo1"]
  if each(true, false) {
    db.holds.put(("ann", 2), Private("ann", Hold { reason: "Too long." }))
  } else {
    put_question(edit db, ("ann", 2), Question {
      ..requested,
      rank: 2,
      submitted_at: Moment.epoch() - 2h,
    })
  }

  expect lists_allowed(db) == ["bo1 ann1"]
}

test "a paper has to put fewer turns before a longer wait, and only an answer is a turn" {
  var db = with_closed_paper()
  put_question(edit db, ("ann", 2), Question { ..beds, rank: 2, submitted_at: Moment.epoch() - 2h })
  expect lists_allowed(db, places: 3) == ["bo1 ann2"]
  db.answers.remove((1, 1))
  expect lists_allowed(db, places: 3) == ["ann1 bo1 ann2"]
}

test "a paper can't have a question that's asked for in writing, or has been sent" {
  var db = each(with_request(), with_sent())
  expect lists_allowed(db, places: 3) == ["ann2 bo1"]

  // Nor would it help to lose the request.
  put_question(edit db, ("ann", 1), beds)
  expect lists_allowed(db, places: 3)
    == if db.written.has(1) { ["ann2 bo1"] } else { ["ann1 bo1 ann2"] }
}

test "a paper can't have a question that's withdrawn, for an absent minister, or not a member's" {
  var db = chamber()
  match each(1, 2, 3, 4) {
    1 => put_question(edit db, ("bo", 1), withdrawn)
    2 => put_question(edit db, ("bo", 1), Question {
      ..beds,
      wording: Wording { ..beds.wording, minister_id: 2 },
    })
    3 => db.people.put("bo", Person { ..member("bo"), has_left: true })
    else => db.people.put("bo", Person { ..member("bo"), role: :clerk })
  }

  db.ministers.put(2, minister)
  expect lists_allowed(db, places: 3) == ["ann1 ann2"]
}

test "a paper prints each question's own words, member and minister" {
  var misprinted = paper(fair_list)
  edit printed = misprinted.entries[each(0, 1)].printed
  match each(1, 2, 3, 4) {
    1 => printed.subject = "Fraud"
    2 => printed.text = "Who took it?"
    3 => printed.member.name = "cy"
    else => printed.minister.office = "Sheriff"
  }

  expect broken_rule(chamber(), "clerk", db => db.papers.put(1, misprinted))
    == "a paper prints each question's own words, member and minister"
}

test "a paper names just the ministers who attend" {
  absent = Post { office: "Sheriff", holder: "Sam" }
  var db = chamber(), misprinted = paper(fair_list)
  db.ministers.put(2, Minister { post: absent })
  misprinted.attending = each([], [absent], [minister.post, absent])
  expect broken_rule(db, "clerk", after => after.papers.put(1, misprinted))
    == "a paper names just the ministers who attend"
}

test "a paper is closed before the next is published" {
  expect broken_rule(with_closed_paper(), "clerk", db => db.papers.put(2, paper(second_list)))
    is none
  expect broken_rule(with_paper(), "clerk", db => db.papers.put(2, paper([("ann", 2)])))
    == "a paper is closed before the next is published"
}

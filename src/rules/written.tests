import ../model { Answer, Minister, Person, Question }

test "a written answer is only asked for in the pool, and taken back until it's sent" {
  rule = "a written answer is only asked for in the pool, and taken back until it's sent"
  expect anns_broken_rule(chamber(), each(1, 3), requested) is none
  expect anns_broken_rule(each(with_paper(), with_closed_paper()), 1, requested) == rule
  expect anns_broken_rule(with_request(), 1, beds) is none
  expect anns_broken_rule(with_sent(), 1, beds) == rule
  expect broken_rule(
    chamber(),
    each("bo", "clerk"),
    db => put_question(edit db, ("ann", 1), requested),
  ) == "only its member changes a question, and nobody removes it"
}

test "a sent question never changes" {
  rule = "a sent question never changes"
  later = Written { ..sent(), sent_on: day(1), due_on: day(15) }
  expect broken_rule(with_sent(), "clerk", db => db.written.put(1, later)) == rule
  expect broken_rule(with_sent(), "clerk", db => db.written.remove(1)) == rule
}

test "only the clerk sends a question, and it takes the next number" {
  rule = "only the clerk sends a question, and it takes the next number"
  expect broken_rule(with_request(), "clerk", db => db.written.put(1, sent())) is none
  expect broken_rule(with_request(), "clerk", db => db.written.put(each(0, 2), sent())) == rule
  expect broken_rule(with_request(), "ann", db => db.written.put(1, sent())) == rule
}

test "only a request that's free to go is sent" {
  var before = with_request()
  match each(1..=7) {
    1 => put_question(edit before, ("ann", 1), beds)
    2 => put_question(edit before, ("ann", 1), Question { ..requested, is_withdrawn: true })
    3 => put_hold(edit before)
    4 => before.papers.insert(1, paper(fair_list))
    5 => before.people.put("ann", Person { ..member("ann"), has_left: true })
    6 => before.ministers.put(1, Minister { ..minister, is_retired: true })
    else => before.written.insert(1, sent())
  }

  expect broken_rule(before, "clerk", db => db.written.put(before.written.size() + 1, sent()))
    == "only a request that's free to go is sent"
}

test "a question is sent with its own words, member and minister, and is due in 14 days" {
  var misprinted = sent()
  match each(1..=4) {
    1 => misprinted.entry.printed.text = "Who took it?"
    2 => misprinted.minister_id = 2
    3 => misprinted.due_on = day(13)
    else => misprinted.due_on = day(15)
  }

  expect broken_rule(with_request(), "clerk", db => db.written.put(1, misprinted))
    == "a question is sent with its own words, member and minister, and is due in 14 days"
}

test "a sent question isn't answered in the chamber" {
  var db = with_sent()
  db.papers.insert(1, paper(fair_list))
  expect broken_rule(db, "clerk", after => after.answers.put((1, 1), yes))
    == "a sent question isn't answered in the chamber"
  expect broken_rule(db, "clerk", after => after.answers.put((1, 2), Answer {
    ..yes,
    member_id: "bo",
  })) is none
}

type Few = Int where 0 <= it <= 4

// A member, by their turns, the day that their wait began and how many questions they have.
data Hand { turns: Few, since: Few, questions: Few }

// Members are called a, b, c and so on. Their questions are given in the reverse of their rank.
fn deal(hands: [Hand], places: Size) -> List<Text> {
  var candidates = List<Candidate>()
  for at, hand in hands {
    priority = Priority { turns: hand.turns, waiting_since: Moment.epoch() + 24h * hand.since }
    for rank in reverse 1..=hand.questions {
      candidates.push(Candidate { id: (name(at), rank), rank, priority })
    }
  }

  allocate(candidates, places).listed.map(it => "{it.id.0}{it.id.1}")
}

fn name(at: Int) -> Text { "{Char(u8('a' + at))}" }

fn hand(turns: Few, since: Few, questions: Few) -> Hand { Hand { turns, since, questions } }

test "fewer turns come before a longer wait" {
  expect deal([hand(1, 0, 1), hand(0, 4, 1), hand(0, 2, 1)], 3) == ["c1", "b1", "a1"]
}

test "a member with many turns still gets a place before anyone gets a second" {
  expect deal([hand(0, 0, 3), hand(4, 4, 1)], 3) == ["a1", "b1", "a2"]
}

test "places are only left empty when the questions run out" {
  expect deal([hand(0, 0, 2), hand(0, 0, 0)], 5) == ["a1", "a2"]
  expect deal([], 5).is_empty()
}

test "it's the same as lining the members up, and going round them" (all: List<Hand>, places: u8) {
  hands = all[..min(all.size, 12)]
  line = List.filled_by(hands.size, at => at).sorted_by(at => (hands[at].turns, hands[at].since))
  var expected = List<Text>()
  for round in 1..=4 {
    for at in line {
      if hands[at].questions >= round { expected.push("{name(at)}{round}") }
    }
  }

  expected.truncate(places % 20)
  expect deal(hands, places % 20) == expected
}

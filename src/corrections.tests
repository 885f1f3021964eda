// What a paper says once an answer that's on the record has been changed or removed.
import random
import test_tabs { css }
import time
import server/scenarios { TestClient, anonymous, kill, start, wait }
import ./callers { joined }
import ./archive
import ./chamber {
  answer, ask, change_minister, close_paper, correct_answer, health, march, open_chamber, publish,
  published, read_entry, remove_answer, reopen_paper, set_up, turns_of, visitor_reads,
  wait_until_march, withdraw,
}
import ./main { play }
import ./model { AnswerText }

with scenarios

// Publishes Ann's question and then Ben's for 3 March, and waits for that day. Returns the clerk
// and Ben.
fn begin_sitting() -> (TestClient, TestClient) {
  (clerk, ann, ben) = (open_chamber(), joined("ann"), joined("ben"))
  ask(ann, "Beds")
  ask(ben, "Wards")
  publish(clerk, set_up(clerk, day: 3))
  wait(48h)
  (clerk, ben)
}

// The answers that a visitor reads at that address, each under its byline.
fn answers_at(address: Str) -> List<Text> { visitor_reads(address, ".answer p") }

// What a visitor is told there about a question that has no answer.
fn result_at(address: Str, number: Int) -> List<Text> {
  visitor_reads(address, ".entries > li:nth-child({number}) :is(.result > span, .removal)")
}

// The day that each of the two answers was corrected.
fn corrected_on() -> List<time.Date?> {
  [1, 2].map(number => read_entry(1, number).answer?.corrected_on)
}

test "an answer that's corrected on a reopened paper is marked at once, wherever it's shown"
    with test_tabs {
  play(() => {
    (clerk, _) = begin_sitting()
    answer(clerk, 1, 1, "Yse")
    correct_answer(clerk, 1, 1, "Yes")
    close_paper(clerk, 1)
    expect answers_at("/") == ["Hal answered", "Yes"]

    wait(24h)
    reopen_paper(clerk, 1)
    correct_answer(clerk, 1, 1, "Yes")
    expect answers_at("/") == ["Hal answered", "Yes"]

    correct_answer(clerk, 1, 1, "No")
    marked: List<Text> = ["Hal answered (corrected on Mar 4, 2027)", "No"]
    expect answers_at("/") == marked
    close_paper(clerk, 1)
    for address in ["/", "/papers/1", "/papers?search=beds"] {
      expect answers_at(address) == marked
    }
  })
}

test "removing an answer and recording it again doesn't shed its mark" with test_tabs {
  play(() => {
    (clerk, ben) = begin_sitting()
    answer(clerk, 1, 2, "Ten")
    close_paper(clerk, 1)
    wait(24h)
    correct_answer(clerk, 1, 2, "Twelve")

    wait(24h)
    reopen_paper(clerk, 1)
    remove_answer(clerk, 1, 2)
    expect result_at("/", 2) == ["To be asked", "An answer was removed on Mar 5, 2027"]
    expect read_entry(1, 2).answer is none and turns_of(ben) == 0
    expect anonymous().send(Server.archive.search("twelve", 1)).total == 0

    wait(24h)
    answer(clerk, 1, 2, "Twelve")
    expect answers_at("/") == ["Hal answered (corrected on Mar 6, 2027)", "Twelve"]
    expect result_at("/", 2).is_empty() and turns_of(ben) == 1

    remove_answer(clerk, 1, 2)
    expect result_at("/", 2) == ["To be asked", "An answer was removed on Mar 6, 2027"]
  })
}

test "a removal stays on its paper when the question is carried forward and answered"
    with test_tabs {
  play(() => {
    (clerk, ben) = begin_sitting()
    for number in [1, 2] { answer(clerk, 1, number, "Yes") }
    close_paper(clerk, 1)
    wait(24h)
    reopen_paper(clerk, 1)
    remove_answer(clerk, 1, 2)
    close_paper(clerk, 1)

    publish(clerk, set_up(clerk, day: 10))
    expect published(2) == ["Wards"]
    wait(24h * 6)
    answer(clerk, 2, 1, "Soon")
    for address in ["/papers/1", "/papers?search=wards"] {
      expect result_at(address, 2) == [
        "Not reached",
        "Carried forward to paper 2, question 1",
        "An answer was removed on Mar 4, 2027",
      ]
    }

    expect answers_at("/papers/2") == ["Hal answered", "Soon"]
    expect result_at("/papers/2", 1).is_empty() and turns_of(ben) == 1
  })
}

test "a removal stays on its paper when the question is withdrawn" with test_tabs {
  play(() => {
    (clerk, ben) = begin_sitting()
    answer(clerk, 1, 2, "Ten")
    close_paper(clerk, 1)
    reopen_paper(clerk, 1)
    remove_answer(clerk, 1, 2)
    day = each(3, 4)
    wait_until_march(day)
    withdraw(ben, "Wards")
    close_paper(clerk, 1)
    removal = "An answer was removed on Mar 3, 2027"
    expect result_at("/", 2)
      == if day == 3 {
        ["Withdrawn", "By the member, on Mar 3, 2027", removal]
      } else {
        ["Not reached", "Withdrawn later, on Mar 4, 2027", removal]
      }
  })
}

test "a first answer on a reopened paper goes on the record at the next closing, for good" {
  play(() => {
    (clerk, _) = begin_sitting()
    answer(clerk, 1, 1, "Yes")
    close_paper(clerk, 1)
    wait(24h)
    reopen_paper(clerk, 1)
    answer(clerk, 1, 2, "Sixx")
    reopen_paper(clerk, 1)  // A second press finds it open, and so puts nothing on the record.
    correct_answer(clerk, 1, 2, "Six")
    close_paper(clerk, 1)
    expect corrected_on() == [none, none]

    wait(24h)
    kill()
    start([])
    reopen_paper(clerk, 1)
    correct_answer(clerk, 1, 2, "Seven")
    expect corrected_on() == [none, march(5)]
  })
}

test "the clerk is told which changes the paper will mark, and then sees the mark" with test_tabs {
  play(() => {
    (clerk, _) = begin_sitting()
    answer(clerk, 1, 1, "Yes")
    close_paper(clerk, 1)
    reopen_paper(clerk, 1)
    answer(clerk, 1, 2, "Ten")

    office = clerk.open_tab("/sittings/record/1")
    for number in [1, 2] {
      office.click("Correct answer {number}")
      expect office.has_text(css("dialog"), "say that it was corrected") == (number == 1)
      office.click("Cancel")
      office.click("Remove answer {number}")
      expect office.has_text(css("dialog"), "say that it was removed") == (number == 1)
      office.click("Remove it")
    }

    expect office.texts(css("#q1 .removal")) == ["An answer was removed on Mar 3, 2027"]
    expect office.count(css("#q2 .removal")) == 0
  })
}

test "an answer is credited to whoever holds the office when it's recorded" with test_tabs {
  play(() => {
    (clerk, ann) = (open_chamber(), joined("ann"))
    ask(ann, "Beds")
    publish(clerk, set_up(clerk, day: 5, attending: [health]))
    wait_until_march(2)
    change_minister(clerk, health, office: "Health and Care", holder: "Hope")
    wait_until_march(5)
    answer(clerk, 1, 1, "Ten")
    close_paper(clerk, 1)
    for address in ["/papers/1", "/papers?search=beds", "/papers?search=hope"] {
      expect answers_at(address) == ["Hope answered", "Ten"]
    }

    expect visitor_reads("/papers/1", ".attending li > *, .question > .byline")
      == ["Hal", "Minister for Health", "ann to the Minister for Health"]

    wait_until_march(6)
    change_minister(clerk, health, holder: "Hugo")
    correct_answer(clerk, 1, 1, "Six")
    expect answers_at("/") == ["Hope answered (corrected on Mar 6, 2027)", "Six"]

    wait_until_march(7)
    reopen_paper(clerk, 1)
    remove_answer(clerk, 1, 1)
    answer(clerk, 1, 1, "Six")
    expect answers_at("/") == ["Hugo answered (corrected on Mar 7, 2027)", "Six"]
    expect turns_of(ann) == 1
  })
}

test "adding a tab to a table is a correction, and the lines after the table stay prose"
    with test_tabs {
  play(() => {
    (clerk, ann) = (open_chamber(), joined("ann"))
    ask(ann, "Beds")
    publish(clerk, set_up(clerk))
    answer(clerk, 1, 1, "Year\tBeds\n2025\t12\n\n1.\tEstimated.\nSource: the hospital")
    close_paper(clerk, 1)
    correct_answer(clerk, 1, 1, "Year\tBeds\n2025\t\t12\n\n1.\tEstimated.\nSource: the hospital")

    expect answers_at("/")
      == ["Hal answered (corrected on Mar 1, 2027)", "1. Estimated. Source: the hospital"]
    expect visitor_reads("/", ".answer table").size == 1
    expect [1, 2, 3].map(row => visitor_reads("/", ".answer tr:nth-child({row}) td"))
      == [["Year", "Beds"], ["2025", "", "12"], []]
  })
}

// One place on the paper, as a clerk would keep it by hand.
data Line { words: AnswerText? = none, is_on_record: Bool = false, changed_on: time.Date? = none }

test "after any run of changes and reopenings, the marks are those that a clerk would make by hand" {
  set_time_limit(2m)
  var rng = random.new(each(0..12))
  play(() => {
    (clerk, ben) = begin_sitting()
    var lines = [Line {}, Line {}], is_closed = false, day = 3
    for _ in 0..40 {
      at = rng.below(2)
      words: AnswerText = if rng.below(2) == 0 { "Yes" } else { "No" }
      was = copy lines[at].words
      match rng.below(8) {
        0 => if not is_closed {
          close_paper(clerk, 1)
          is_closed = true
          for edit line in lines {
            if line.words is not none { line.is_on_record = true }
          }
        }
        1 | 2 => {
          reopen_paper(clerk, 1)
          is_closed = false
        }
        3 => {
          wait(24h)
          day += 1
        }
        4 => if was is not none and not is_closed {
          remove_answer(clerk, 1, at + 1)
          lines[at].words = none
        }
        else => if was is not none {
          correct_answer(clerk, 1, at + 1, words)
          lines[at].words = words
        } else if not is_closed {
          answer(clerk, 1, at + 1, words)
          lines[at].words = words
        }
      }

      if lines[at].is_on_record and lines[at].words != was { lines[at].changed_on = march(day) }
      for position, line in lines {
        shown = read_entry(1, position + 1)
        expect shown.answer?.text == line.words
        expect (shown.answer?.corrected_on, shown.answer_removed_on)
          == if line.words is none { (none, line.changed_on) } else { (line.changed_on, none) }
      }

      expect turns_of(ben) == if lines[1].words is none { 0 } else { 1 }
    }
  })
}

import test_tabs { css, open_tab }
import server/scenarios { TestClient, anonymous, kill, start, wait }
import ./callers { id_of, joined }
import ./chamber {
  answer_in_writing, ask_in_writing, change_minister, correct_written, health, march, open_chamber,
  own, read_written, remove_written, send_request, turns_of, visitor_reads, wait_until_march,
  withdraw, written_fields,
}
import ./main { play }
import ./people
import ./questions
import ./archive

with scenarios

// On 4 March the clerk sends Ben's "Wards" as W1, and Ann's "Beds" as W2. Returns the clerk, Ann
// and Ben.
fn send_two() -> (TestClient, TestClient, TestClient) {
  (clerk, ann, ben) = (open_chamber(), joined("ann"), joined("ben"))
  ask_in_writing(ann, "Beds")
  ask_in_writing(ben, "Wards")
  wait_until_march(4)
  expect (send_request(clerk, "Wards"), send_request(clerk, "Beds")) == (1, 2)
  (clerk, ann, ben)
}

test "an answer is credited to the office's holder, says how late it was, and costs no turn" {
  play(() => {
    (clerk, ann, ben) = send_two()
    wait_until_march(10)
    change_minister(clerk, health, holder: "Hope")
    wait_until_march(18)
    expect [1, 2].map(number => read_written(number).progress) == [:awaited, :awaited]
    wait_until_march(19)
    expect [1, 2].map(number => read_written(number).progress) == [:overdue, :overdue]

    wait_until_march(22)
    expect answer_in_writing(clerk, 1, "Six", march(3)) fails e
      and e.message.contains("before the question")
    expect answer_in_writing(clerk, 1, "Six", march(23)) fails e
      and e.message.contains("hasn't come")
    answer_in_writing(clerk, 1, "Six", march(18))
    answer_in_writing(clerk, 2, "Ten")
    for (number, day, late) in [(1, 18, 0), (2, 22, 4)] {
      question = read_written(number)
      expect question.progress is :answered and question.due_on == march(18)
      expect question.answer?.received_on == march(day) and question.answer?.days_late == late
      expect question.answer?.holder == "Hope" and question.printed.minister.holder == "Hal"
    }

    expect (turns_of(ann), turns_of(ben)) == (0, 0)
    expect answer_in_writing(clerk, 1, "Seven") fails e
      and e.message.contains("already been recorded")
    expect answer_in_writing(clerk, 3, "Seven") fails e and e.kind is :not_found
  })
}

// The day that W1's answer was corrected, and the day that one was removed.
fn marks() -> (time.Date?, time.Date?) {
  (read_written(1).answer?.corrected_on, read_written(1).answer_removed_on)
}

// The W numbers that a visitor's search finds.
fn found_by(words: Str) -> List<Int> {
  matches = anonymous().send(Server.archive.search(words, 1)).matches
  matches.filter_map(it => if it is :written(question) { question.number } else { none })
}

test "a written answer is on the record at once, so each change to it is marked" {
  play(() => {
    (clerk, _, _) = send_two()
    wait_until_march(5)
    answer_in_writing(clerk, 1, "Ten")
    wait_until_march(6)
    correct_written(clerk, 1, "Ten", march(5))
    expect marks() == (none, none)
    change_minister(clerk, health, holder: "Hope")
    correct_written(clerk, 1, "Twelve", march(5))
    expect marks() == (march(6), none)
      and written_fields(1) == WrittenAnswerFields { text: "Twelve", received_on: march(5) }
    expect found_by("twelve") == [1] and found_by("ten").is_empty()
    wait_until_march(7)
    for day in [3, 8] {
      expect correct_written(clerk, 1, "Twelve", march(day)) fails e and e.kind is :invalid
    }

    correct_written(clerk, 1, "Twelve", march(4))
    expect marks() == (march(7), none) and read_written(1).answer?.holder == "Hal"

    wait_until_march(20)
    remove_written(clerk, 1)
    expect marks() == (none, march(20)) and read_written(1).progress is :overdue
    expect found_by("twelve").is_empty()
    wait_until_march(21)
    kill()
    start([])
    answer_in_writing(clerk, 1, "Twelve")
    expect marks() == (march(21), none) and read_written(1).answer?.days_late == 3
    expect read_written(1).answer?.holder == "Hope"
  })
}

test "an older view can't correct or remove an answer that has since changed" {
  play(() => {
    (clerk, _, _) = send_two()
    wait_until_march(5)
    answer_in_writing(clerk, 1, "Ten")
    was = written_fields(1)
    if each(true, false) {
      correct_written(clerk, 1, "Six", march(5))
    } else {
      correct_written(clerk, 1, "Ten", march(4))
    }

    newer = written_fields(1)
    expect clerk.send(Server.written_answers.remove(1, Seen.of(was))) fails e
      and e.code == "changed_elsewhere"
    expect clerk.send(Server.written_answers.correct(1, Edit.of(was, WrittenAnswerFields {
      ..was,
      text: "Two",
    }))) fails e and e.code == "changed_elsewhere"

    expect written_fields(1) == newer
  })
}

test "a question stays due, and can be answered, when its member leaves and its office is retired" {
  play(() => {
    (clerk, _, _) = send_two()
    clerk.send(Server.people.set_left(id_of(clerk, "ben"), true))
    clerk.send(Server.ministers.set_retired(health, true))
    expect read_written(1).progress is :awaited
    answer_in_writing(clerk, 1, "Six")
    expect read_written(1).answer?.holder == "Hal"
  })
}

test "the days are the island's own" {
  // A scene begins at 09:00 UTC on 1 March, which is 23:00 on 28 February here.
  play(zone: "ISL10", () => {
    (clerk, ann) = (open_chamber(), joined("ann"))
    ask_in_writing(ann, "Beds")
    _ = send_request(clerk, "Beds")
    expect read_written(1).due_on == march(14)
    wait(24h * 14)
    expect read_written(1).progress is :awaited
    expect answer_in_writing(clerk, 1, "Six", march(15)) fails e and e.kind is :invalid
    wait(1h)
    expect read_written(1).progress is :overdue
    answer_in_writing(clerk, 1, "Six")
    expect read_written(1).answer?.days_late == 1
  })
}

// What a visitor is told has become of W1.
fn result() -> List<Text> {
  visitor_reads("/written/1", ".result .badge, .answer p, .removal")
}

test "the clerk records, corrects and removes an answer at the question's address" with test_tabs {
  play(() => {
    (clerk, ann, _) = send_two()
    expect result() == ["Awaited"]
    wait_until_march(22)
    expect not ann.open_tab("/written/1", browser: "ann").is_visible("Record the answer")
    office = clerk.open_tab("/written/1")
    expect office.is_visible("Sent to Hal, Minister for Health")
    office.type("Answer", "Six")
    office.type(css("input[type=date]"), "2027-03-03")
    office.click("Record the answer")
    expect office.is_visible("That's before the question was sent.")
    office.type(css("input[type=date]"), "2027-03-18")
    office.click("Record the answer")
    expect result() == ["Answered", "Hal answered · received on Mar 18, 2027", "Six"]

    office.click("Correct")
    office.type("Received on", "2027-03-19")
    office.click("Save")
    expect result()[1]
      == "Hal answered · received on Mar 19, 2027, 1 day late (corrected on Mar 22, 2027)"

    office.click("Remove")
    office.click("Remove it")
    expect result() == ["Overdue", "An answer was removed on Mar 22, 2027"]

    // The form has been open since yesterday.
    wait(24h)
    office.paste("Answer", "?".repeat(5_001))
    office.click("Record the answer")
    expect office.is_visible("Give the answer, in up to 5,000 characters.")
    office.type("Answer", "Ten")
    office.click("Record the answer")
    expect result() == [
      "Answered",
      "Hal answered · received on Mar 23, 2027, 5 days late (corrected on Mar 23, 2027)",
      "Ten",
    ]
  })
}

test "a member sees their own written questions, with their due dates" with test_tabs {
  play(() => {
    (clerk, ann, _) = send_two()
    wait_until_march(6)
    for subject in ["Nurses", "Doctors"] { ask_in_writing(ann, subject) }
    expect (send_request(clerk, "Doctors"), send_request(clerk, "Nurses")) == (3, 4)
    answer_in_writing(clerk, 3, "Six")
    wait_until_march(19)
    desk = ann.open_tab("/questions")
    expect desk.texts(css("#sent .standing > *"))
      == ["Overdue", "W2", "due on Mar 18, 2027", "Awaited", "W4", "due on Mar 20, 2027"]
    expect desk.texts(css("#finished .standing > *")) == ["Answered", "W3", "due on Mar 20, 2027"]
    expect desk.texts(css(".question button")) == ["Withdraw", "Withdraw"]
  })
}

test "a question whose answer was removed can be withdrawn, and keeps the note" {
  play(() => {
    (clerk, _, ben) = send_two()
    answer_in_writing(clerk, 1, "Six")
    remove_written(clerk, 1)
    withdraw(ben, "Wards")
    wait_until_march(19)
    withdraw(ben, "Wards")  // This changes nothing.
    expect marks() == (none, march(4)) and read_written(1).withdrawn_on == march(4)
    expect read_written(1).progress is :withdrawn
  })
}

test "a member who hasn't seen that their question was sent is stopped from withdrawing it" {
  play(() => {
    (clerk, ann, _) = send_two()
    ask_in_writing(ann, "Nurses")
    withdrawing = Server.questions.withdraw(Seen.of(own(ann, "Nurses").version))
    _ = send_request(clerk, "Nurses")
    expect ann.send(withdrawing) fails e and e.code == "changed_elsewhere"
  })
}

// What the brief's words mean, in terms of the saved rows alone. Only proofs read this. It uses no
// index and none of the app's functions but `known_plain`, so that a slip can't change a rule too.
import time
import server/private_rows { Private }
import ./model { Answer, AnswerText, Entry, Hold, Place, Plan, Question, QuestionId, Wording }
import ./state { State }
import ./topics { known_plain }

pub spec fn question(db: State, id: QuestionId) -> Question? {
  stored = try db.questions.row(id)
  stored.read(private_rows.read_as(stored.owner))
}

pub spec fn hold(db: State, id: QuestionId) -> Hold? {
  stored = try db.holds.row(id)
  stored.read(private_rows.read_as(stored.owner))
}

// ## The record

pub spec fn is_printed_at(db: State, id: QuestionId, place: Place) -> Bool {
  db.papers.row(place.paper) is some(paper)
    and 1 <= place.number <= paper.entries.size
    and paper.entries[place.number - 1].question_id == id
}

pub spec fn was_published(db: State, id: QuestionId) -> Bool {
  any place: Place { is_printed_at(db, id, place) }
}

pub spec fn was_answered(db: State, id: QuestionId) -> Bool {
  any place: Place {
    is_printed_at(db, id, place) and db.answers.row((place.paper, place.number)) is not none
  }
}

pub spec fn is_on_open_paper(db: State, id: QuestionId) -> Bool {
  any place: Place {
    is_printed_at(db, id, place) and db.closings.row(place.paper) is none
  }
}

pub spec fn is_sent_as(db: State, id: QuestionId, number: Int) -> Bool {
  db.written.row(number) is some(written) and written.entry.question_id == id
}

pub spec fn was_sent(db: State, id: QuestionId) -> Bool {
  any number: Int { is_sent_as(db, id, number) }
}

// So a question that wasn't reached is waiting again, however many papers it has been on.
pub spec fn is_waiting(db: State, id: QuestionId, question: Question) -> Bool {
  not question.is_withdrawn
    and not was_answered(db, id)
    and not is_on_open_paper(db, id)
    and not was_sent(db, id)
}

pub spec fn was_called_off(db: State, number: Int) -> Bool {
  db.papers.row(number) is some(paper)
    and db.closings.row(number) is some(closing)
    and closing.on < paper.plan.date
}

// Whether a question was still on its paper when the sitting ended, or was called off. Only then
// can it have gone unreached. A sitting is over once its day is. Before then, a paper can be
// closed, reopened and closed again, so a withdrawal has to have been made while it was closed, and
// no sooner than the day on which it finally ended.
pub spec fn stood_to_the_end(db: State, place: Place) -> Bool {
  paper = db.papers.row(place.paper) else return false
  closing = db.closings.row(place.paper) else return false
  withdrawal = db.withdrawals.row((place.paper, place.number)) else return true
  if withdrawal.on > paper.plan.date { return true }
  withdrawal.after_closing and not (withdrawal.on < paper.plan.date and withdrawal.on < closing.on)
}

// The papers are numbered from 1 with no gaps, and all but the latest are closed.
pub spec fn papers_are_in_order(db: State) -> Bool {
  every number: Int {
    if db.papers.row(number) is not none {
      1 <= number <= db.papers.size()
        and (number == db.papers.size() or db.closings.row(number) is not none)
    }
  }
}

// A paper records a question's withdrawal just if it's withdrawn, and that's its last paper.
pub spec fn withdrawals_are_true(db: State) -> Bool {
  (every place: Place {
    if db.withdrawals.row((place.paper, place.number)) is not none {
      any id: QuestionId {
        is_last_place(db, id, place) and question(db, id)?.is_withdrawn == true
      }
    }
  })
    and (every id: QuestionId {
      if question(db, id)?.is_withdrawn == true and was_published(db, id) {
        any place: Place {
          is_last_place(db, id, place)
            and db.withdrawals.row((place.paper, place.number)) is not none
        }
      }
    })
}

pub spec fn is_last_place(db: State, id: QuestionId, place: Place) -> Bool {
  is_printed_at(db, id, place) and every other: Place {
    if is_printed_at(db, id, other) { other.paper <= place.paper }
  }
}

// All of an answer but the one part that no reader is shown.
pub spec fn answer_as_read(db: State, place: (Int, Int)) -> Answer? {
  Answer { ..try db.answers.row(place), predates_reopening: false }
}

// Whether someone who quoted these words can rely on the paper: it either has them on the record,
// or says that the answer was corrected or removed. That's so of every answer on a closed paper.
pub spec fn bears_out(db: State, place: (Int, Int), quote: AnswerText) -> Bool {
  answer = db.answers.row(place) else return db.removals.row(place) is not none
  answer.corrected_on is not none
    or (answer.text == quote
      and (db.closings.row(place.0) is not none or answer.predates_reopening))
}

// The harm that an answer's marks prevent: a true quotation coming to look like a false one.
pub spec fn keeps_faith_with_readers(before: State, after: State) -> Bool {
  every place: (Int, Int) {
    every quote: AnswerText {
      if bears_out(before, place, quote) { bears_out(after, place, quote) }
    }
  }
}

pub proof fn a_new_server_starts_in_order() {
  claim papers_are_in_order(State {}) and withdrawals_are_true(State {})
  claim written_are_in_order(State {})
  claim offices_differ(State {}) and record_is_true(State {})
}

// This reads only the answers, so a place that wasn't reached costs nothing. The store counts no
// higher than 2^50.
pub spec fn turns(db: State, member_id: Text) -> Int {
  min(db.answers.contents().filter((_, answer) => answer.member_id == member_id).size(), 1 << 50)
}

// How many of a member's questions have never been on a paper or sent, apart from withdrawn ones
// that were submitted a year ago or more.
pub spec fn unpublished(db: State, member_id: Text, now: Moment) -> Int {
  opaque
  db.questions.entries()
    .filter(((id, _)) => id.0 == member_id)
    .count(row => is_unpublished(db, row, now))
}

pub spec fn is_unpublished(db: State, row: (QuestionId, Private<Question>), now: Moment) -> Bool {
  (id, stored) = row
  stored.read(private_rows.read_as(stored.owner)) is some(asked) and takes_room(db, id, asked, now)
}

pub spec fn takes_room(db: State, id: QuestionId, asked: Question, now: Moment) -> Bool {
  not was_published(db, id)
    and not was_sent(db, id)
    and not (asked.is_withdrawn and now - asked.submitted_at >= 8_760h)
}

// ## A fair list

pub spec fn is_eligible(db: State, plan: Plan, id: QuestionId) -> Bool {
  is_eligible_unless_held(db, plan, id) and db.holds.row(id) is none
}

pub spec fn is_eligible_unless_held(db: State, plan: Plan, id: QuestionId) -> Bool {
  question(db, id) is some(asked)
    and is_waiting(db, id, asked)
    and not asked.in_writing
    and plan.minister_ids.has(asked.wording.minister_id)
    and db.people.row(id.0) is some(person)
    and person.role is :member
    and not person.has_left
}

// Whether a question could miss this sitting only because the clerk hasn't read its new wording.
pub spec fn needs_second_look(db: State, plan: Plan, id: QuestionId) -> Bool {
  hold(db, id)?.is_reworded == true and is_eligible_unless_held(db, plan, id)
}

// The harm that a hold is there to prevent: what the clerk kept back getting onto any list.
pub spec fn frees_no_held_question(before: State, after: State) -> Bool {
  every id: QuestionId {
    every plan: Plan {
      if before.holds.row(id) is not none { not is_eligible(after, plan, id) }
    }
  }
}

// Whether `since` is when the member submitted their oldest eligible question.
pub spec fn is_start_of_wait(db: State, plan: Plan, member_id: Text, since: Moment) -> Bool {
  (any id: QuestionId {
    id.0 == member_id and is_eligible(db, plan, id) and question(db, id)?.submitted_at == since
  })
    and (every id: QuestionId {
      if id.0 == member_id and is_eligible(db, plan, id) and question(db, id) is some(asked) {
        since <= asked.submitted_at
      }
    })
}

pub spec fn has_waited_longer(db: State, plan: Plan, a: Text, b: Text) -> Bool {
  any a_since: Moment {
    is_start_of_wait(db, plan, a, a_since)
      and any b_since: Moment { is_start_of_wait(db, plan, b, b_since) and a_since < b_since }
  }
}

pub spec fn places(listed: [QuestionId], member_id: Text) -> Int {
  listed.count(id => id.0 == member_id)
}

// Whether `a` should have the place after `earlier`, rather than `b`. Members' ids are in the order
// that they were invited.
pub spec fn has_better_call(
  db: State,
  plan: Plan,
  earlier: [QuestionId],
  a: QuestionId,
  b: QuestionId,
) -> Bool {
  if a.0 == b.0 {
    return question(db, a) is some(first)
      and question(db, b) is some(second)
      and first.rank < second.rank
  }

  if places(earlier, a.0) != places(earlier, b.0) {
    return places(earlier, a.0) < places(earlier, b.0)
  }

  if turns(db, a.0) != turns(db, b.0) { return turns(db, a.0) < turns(db, b.0) }
  has_waited_longer(db, plan, a.0, b.0) or (not has_waited_longer(db, plan, b.0, a.0) and a.0 < b.0)
}

// Only eligible questions are listed, each once, and one is only left out if there's no room.
pub spec fn fills_its_places(db: State, plan: Plan, listed: [QuestionId]) -> Bool {
  listed.size <= plan.places
    and (every id in listed { is_eligible(db, plan, id) })
    and (every i in 0..listed.size {
      every j in 0..i { listed[i] != listed[j] }
    })
    and (every id: QuestionId {
      if is_eligible(db, plan, id) { listed.has(id) or listed.size == plan.places }
    })
}

// No question is passed over for one that has a worse call on the place.
pub spec fn is_in_order(db: State, plan: Plan, listed: [QuestionId]) -> Bool {
  every at, placed in listed {
    every other: QuestionId {
      if is_eligible(db, plan, other) and not listed[..at].has(other) {
        not has_better_call(db, plan, listed[..at], other, placed)
      }
    }
  }
}

// The harm that the order is there to prevent, whatever that order is: a member getting a second
// place while another with an eligible question has none, or a third while they have one.
pub spec fn is_even(db: State, plan: Plan, listed: [QuestionId]) -> Bool {
  every placed in listed {
    every left: QuestionId {
      if is_eligible(db, plan, left) and not listed.has(left) {
        places(listed, placed.0) <= places(listed, left.0) + 1
      }
    }
  }
}

pub spec fn is_fair(db: State, plan: Plan, listed: [QuestionId]) -> Bool {
  opaque
  fills_its_places(db, plan, listed) and is_in_order(db, plan, listed) and is_even(db, plan, listed)
}

// ## What a paper prints

pub spec fn is_true_copy(db: State, entry: Entry) -> Bool {
  question(db, entry.question_id) is some(asked)
    and entry.printed.subject == asked.wording.subject
    and entry.printed.text == asked.wording.text
    and db.people.row(entry.question_id.0)?.profile == entry.printed.member
    and db.ministers.row(asked.wording.minister_id)?.post == entry.printed.minister
}

// ## Written questions

pub spec fn may_be_sent(db: State, id: QuestionId) -> Bool {
  question(db, id) is some(asked)
    and asked.in_writing
    and is_waiting(db, id, asked)
    and db.holds.row(id) is none
    and db.ministers.row(asked.wording.minister_id)?.is_retired == false
    and db.people.row(id.0) is some(person)
    and person.role is :member
    and not person.has_left
}

// The W numbers run from 1 with no gaps, and no question has two.
pub spec fn written_are_in_order(db: State) -> Bool {
  (every number: Int {
    (db.written.row(number) is not none) == (1 <= number <= db.written.size())
  })
    and (every id: QuestionId {
      every a: Int {
        every b: Int {
          if is_sent_as(db, id, a) and is_sent_as(db, id, b) { a == b }
        }
      }
    })
}

// The harm that sending mustn't do: a question being put in the chamber too, and so taking a place
// or costing a turn.
pub spec fn keeps_sent_out_of_chamber(before: State, after: State) -> Bool {
  every id: QuestionId {
    if was_sent(after, id) {
      every place: Place {
        if is_printed_at(after, id, place) {
          is_printed_at(before, id, place)
            and (after.answers.row((place.paper, place.number)) is none
              or (was_sent(before, id)
                and before.answers.row((place.paper, place.number)) is not none))
        }
      }
    }
  }
}

// Whether someone who quoted a written answer and its day can rely on its page: it either still
// has them, or says that the answer was corrected or removed.
pub spec fn bears_out_written(db: State, number: Int, quote: AnswerText, day: time.Date) -> Bool {
  answer = db.written_answers.row(number) else return db.written_removals.row(number) is not none
  answer.corrected_on is not none or (answer.text == quote and answer.received_on == day)
}

pub spec fn keeps_faith_in_writing(before: State, after: State) -> Bool {
  every number: Int {
    every quote: AnswerText {
      every day: time.Date {
        if bears_out_written(before, number, quote, day) {
          bears_out_written(after, number, quote, day)
        }
      }
    }
  }
}

// Turns are counted from `answers` alone, so a change that sends or answers in writing moves none.
pub spec fn writing_moves_no_turn(before: State, after: State) -> Bool {
  identical(after.answers, before.answers)
    or (identical(after.written, before.written)
      and identical(after.written_answers, before.written_answers))
}

// ## Questions that were also asked

spec fn have_the_same_words(a: Str, b: Str) -> Bool {
  known_plain(a) is some(words) and known_plain(b) == words
}

pub spec fn are_alike(a: Wording, b: Wording) -> Bool {
  a.minister_id == b.minister_id
    and (have_the_same_words(a.subject, b.subject) or have_the_same_words(a.text, b.text))
}

pub spec fn counts(db: State, id: QuestionId) -> Bool {
  question(db, id) is some(asked)
    and (not asked.is_withdrawn or was_answered(db, id) or db.holds.row(id) is not none)
}

pub spec fn is_match(db: State, id: QuestionId, other_id: QuestionId) -> Bool {
  other_id != id
    and question(db, id) is some(asked)
    and question(db, other_id) is some(other)
    and are_alike(asked.wording, other.wording)
    and counts(db, other_id)
}

pub spec fn is_waiting_copy(db: State, id: QuestionId, held_id: QuestionId) -> Bool {
  question(db, id) is some(asked)
    and is_waiting(db, id, asked)
    and db.holds.row(held_id) is not none
    and is_match(db, id, held_id)
}

// The harm that "Also asked" is there to prevent: what the clerk kept back returning unnoticed.
pub spec fn repeats_a_held_question(db: State, id: QuestionId) -> Bool {
  opaque
  any held_id: QuestionId { is_waiting_copy(db, id, held_id) }
}

pub spec fn offices_differ(db: State) -> Bool {
  every a: Int {
    every b: Int {
      if a != b and db.ministers.row(a) is some(first) and db.ministers.row(b) is some(second) {
        first.post.office != second.post.office
      }
    }
  }
}

// Each paper prints its questions' own words, and a name that only their own office has on it.
pub spec fn papers_are_true(db: State) -> Bool {
  every number: Int {
    if db.papers.row(number) is some(paper) {
      every position, entry in paper.entries {
        (every earlier in 0..position { paper.entries[earlier].question_id != entry.question_id })
          and question(db, entry.question_id) is some(asked)
          and entry.printed.subject == asked.wording.subject
          and entry.printed.text == asked.wording.text
          and every at, post in paper.attending {
            if post == entry.printed.minister {
              paper.plan.minister_ids.get(at) == asked.wording.minister_id
            }
          }
      }
    }
  }
}

pub spec fn keeps_printed_wording(before: State, after: State) -> Bool {
  every number: Int {
    if before.papers.row(number) is some(paper) {
      every at, entry in paper.entries {
        is_printed_at(before, entry.question_id, Place { paper: number, number: at + 1 })
          and if question(before, entry.question_id) is some(asked) {
            question(after, entry.question_id)?.wording == asked.wording
          }
      }
    }
  }
}

// A written question has its own words and office, and if it's withdrawn it says so, unanswered.
pub spec fn written_are_true(db: State) -> Bool {
  every number: Int {
    if db.written.row(number) is some(written) {
      question(db, written.entry.question_id) is some(asked)
        and written.entry.printed.subject == asked.wording.subject
        and written.entry.printed.text == asked.wording.text
        and written.minister_id == asked.wording.minister_id
        and if asked.is_withdrawn {
          db.written_withdrawals.row(number) is not none and db.written_answers.row(number) is none
        }
    }
  }
}

pub spec fn record_is_true(db: State) -> Bool {
  opaque
  papers_are_true(db) and written_are_true(db) and withdrawals_are_true(db)
}

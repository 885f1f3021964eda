// Answers in the chamber. An answer's mark is the day that it was corrected, or else removed.
part of rules

pub fn check_answers(before: State, after: State, edit tx: Tx) {
  kept_answers = tx.keeps_rule(
    "only the clerk adds or removes an answer, while its paper is open",
    clerk_answers_while_open(before, after, tx),
  )
  proved require kept_answers

  kept_turns = tx.keeps_rule(
    "a turn is only charged to the member whose question was answered",
    turns_go_to_askers(before, after),
  )
  proved require kept_turns

  kept_speakers = tx.keeps_rule(
    "an answer is credited to whoever held the office when it was recorded",
    answers_name_their_holder(before, after),
  )
  proved require kept_speakers

  kept_record = tx.keeps_rule(
    "an answer goes on the record as its paper is closed, and stays there",
    answers_stay_on_record(before, after),
  )
  proved require kept_record

  kept_corrections = tx.keeps_rule(
    "a paper marks each change to an answer that's on the record, and no other",
    changes_are_marked(before, after),
  )
  proved require kept_corrections

  // This isn't proved, since it rests on the time zone's file.
  is_dated = answer_marks_are_dated(before, after, tx)
  tx.guard_rule("an answer's mark gives the day of its latest change", is_dated)
}

fn clerk_answers_while_open(before: State, after: State, tx: Tx) -> Bool {
  after.answers.all_changes(before.answers, (place, old_answer, new_answer) => {
    is_correction = old_answer is not none and new_answer is not none
    is_clerk(tx) and (is_correction or record.open_paper(before) == place.0)
  })
}

fn turns_go_to_askers(before: State, after: State) -> Bool {
  after.answers.all_changes(before.answers, (place, old_answer, new_answer) => {
    member_id = new_answer?.member_id else return true
    old_answer?.member_id == member_id or record.entry_at(before, place)?.question_id.0 == member_id
  })
}

fn answers_name_their_holder(before: State, after: State) -> Bool {
  after.answers.all_changes(before.answers, (place, old_answer, new_answer) => {
    holder = (new_answer else return true).holder
    if old_answer is some(was) { return holder == was.holder }
    id = record.entry_at(before, place)?.question_id else return false
    minister_id = inside(before.questions.get(id))?.wording.minister_id else return false
    holder is some(name) and before.ministers.get(minister_id)?.post.holder == name
  })
}

// Tests each place whose answer or note of a removal has changed.
fn all_changed_answers(before: State, after: State, rule: fn((Int, Int)) -> Bool) -> Bool {
  after.answers.all_changes(before.answers, (place, _, _) => rule(place))
    and after.removals.all_changes(before.removals, (place, _, _) => rule(place))
}

fn answers_stay_on_record(before: State, after: State) -> Bool {
  all_changed_answers(before, after, place => follows_closing(before, after, place))
    and after.closings.all_changes(before.closings, (number, _, _) => {
      after.answers.keys_in(:under(number)).all(place => follows_closing(before, after, place))
    })
}

fn follows_closing(before: State, after: State, place: (Int, Int)) -> Bool {
  record.is_on_record(after, place)
    == (record.is_on_record(before, place)
      or (after.closings.has(place.0) and after.answers.has(place)))
}

fn changes_are_marked(before: State, after: State) -> Bool {
  all_changed_answers(before, after, place => {
    (corrected_on, removed_on) = answer_marks_at(after, place)
    if not needs_mark(before, after, place) {
      return (corrected_on, removed_on) == answer_marks_at(before, place)
    }

    if after.answers.has(place) {
      corrected_on is not none and removed_on is none
    } else {
      removed_on is not none
    }
  })
}

fn answer_marks_are_dated(before: State, after: State, tx: Tx) -> Bool {
  all_changed_answers(before, after, place => {
    (corrected_on, removed_on) = answer_marks_at(after, place)
    day = corrected_on else (removed_on else return true)
    not needs_mark(before, after, place) or is_today(day, tx)
  })
}

fn needs_mark(before: State, after: State, place: (Int, Int)) -> Bool {
  record.is_on_record(before, place)
    and after.answers.get(place)?.text != before.answers.get(place)?.text
}

fn answer_marks_at(db: State, place: (Int, Int)) -> (time.Date?, time.Date?) {
  (db.answers.get(place)?.corrected_on, db.removals.get(place)?.on)
}

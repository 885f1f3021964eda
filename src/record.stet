// What the published record says. Nothing here is private.
import calls
import time
import ./brief
import ./call_offs
import ./model { Entry, Paper, Place, Question, QuestionId, Withdrawal }
import ./state { State }

pub fn paper(db: State, number: Int) -> Paper {
  db.papers.get(number) else fail calls.not_found("There's no paper with that number.")
}

// This is where a question gets its number, which is why a paper's entries can never change.
pub fn placed(number: Int, listing: Paper) -> List<(Place, Entry)> {
  claim result.size == listing.entries.size
  claim every at, (place, entry) in result {
    place.paper == number and place.number == at + 1 and entry == listing.entries[at]
  }

  List.filled_by(
    listing.entries.size,
    at => (Place { paper: number, number: at + 1 }, listing.entries[at]),
  )
}

pub fn entry_at(db: State, place: (Int, Int)) -> Entry? {
  // The rules and the mutations both call this, so only this claim would notice a slip in it.
  claim if db.papers.row(place.0) is some(listing) and 1 <= place.1 <= listing.entries.size {
    result == listing.entries[place.1 - 1]
  } else {
    result is none
  }

  (paper_number, number) = place
  if number < 1 { return none }
  copy (try db.papers.get(paper_number)).entries.get(number - 1)
}

// Only the latest paper can be open.
pub fn open_paper(db: State) -> Int? {
  // The same goes for this.
  claim if result is some(number) {
    number == db.papers.size() and db.closings.row(number) is none
  } else {
    db.papers.size() == 0 or db.closings.row(db.papers.size()) is not none
  }

  latest = db.papers.size()
  if latest == 0 or db.closings.has(latest) { none } else { latest }
}

pub type Stage = open | closed | called_off

pub fn stage(db: State, number: Int, date: time.Date) -> Stage {
  closing = db.closings.get(number) else return :open
  if call_offs.is_call_off(closing, date) { :called_off } else { :closed }
}

// Each answer is a turn, and nothing else is.
pub fn turns(db: State, member_id: Str) -> Int {
  claim result == brief.turns(db, member_id)

  db.answers.count_by(it => it.member, member_id)
}

// Whether the paper has to say so if this place's answer changes. That's true from when the paper
// is closed with the answer on it, even if it's then reopened or the answer is removed.
pub fn is_on_record(db: State, place: (Int, Int)) -> Bool {
  if db.removals.has(place) { return true }
  answer = db.answers.get(place) else return false
  db.closings.has(place.0) or answer.predates_reopening or answer.corrected_on is not none
}

pub type Outcome = to_be_asked | answered | withdrawn | not_reached

// `id` is the question at that place. Once it's sent, not even a reopening brings it back.
pub fn outcome(db: State, place: Place, id: QuestionId) -> Outcome {
  spec key = (place.paper, place.number)
  spec is_answered = db.answers.row(key) is not none
  claim (result is :answered) == is_answered
  claim (result is :to_be_asked)
    == (not is_answered
      and not brief.was_sent(db, id)
      and db.closings.row(place.paper) is none
      and db.withdrawals.row(key) is none)
  claim if db.papers.row(place.paper) is not none {
    (result is :not_reached)
      == (not is_answered and (brief.was_sent(db, id) or brief.stood_to_the_end(db, place)))
  }

  // No closed paper says that a member backed out of a sitting whose day had already passed.
  claim if result is :withdrawn
      and db.closings.row(place.paper) is not none
      and db.papers.row(place.paper) is some(listing) {
    db.withdrawals.row(key) is some(withdrawal) and withdrawal.on <= listing.plan.date
  }

  if db.answers.has(place.key()) { return :answered }
  if written_number(db, id) is not none { return :not_reached }
  is_closed = db.closings.has(place.paper)
  if db.withdrawals.get(place.key()) is some(withdrawal)
      and not (is_closed and came_after_sitting(db, place.paper, withdrawal)) {
    return :withdrawn
  }

  if is_closed { :not_reached } else { :to_be_asked }
}

// Whether a withdrawal was made after a closed paper's sitting had ended, or been called off.
fn came_after_sitting(db: State, number: Int, withdrawal: Withdrawal) -> Bool {
  closing = db.closings.get(number) else panic("it's closed")
  sitting_day = db.papers.read(number, it => it.plan.date) else panic("only a paper is closed")

  // A sitting is over once its day is, even if the clerk hadn't closed the paper yet.
  if withdrawal.on > sitting_day { return true }

  // Until then, the paper has to have been closed. That isn't enough if the withdrawal predates the
  // sitting's end, since it then followed a call-off that was later undone.
  withdrawal.after_closing and withdrawal.on >= call_offs.ended_on(closing, sitting_day)
}

// The numbers of a paper's questions that are still to be asked.
pub fn unanswered(db: State, paper_number: Int) -> List<Int> {
  placed(paper_number, paper(db, paper_number))
    .filter(((place, entry)) => outcome(db, place, entry.question_id) is :to_be_asked)
    .map(((place, _)) => place.number)
}

// Each place that a question has had, earliest first.
pub fn places_of(db: State, id: QuestionId) -> List<Place> {
  claim every place in result { brief.is_printed_at(db, id, place) }
  claim every place: Place {
    if brief.is_printed_at(db, id, place) { result.has(place) }
  }

  claim every i in 0..result.size {
    every j in i..result.size { result[i].paper <= result[j].paper }
  }

  numbers = db.papers.all_with_key(it => it.question, id).keys()
  prove every i in 0..numbers.size {
    every j in i..numbers.size { numbers[i] <= numbers[j] }
  }

  var places = List<Place>()
  for done, number in numbers {
    invariant every place in places {
      every later in done..numbers.size { place.paper <= numbers[later] }
    }

    invariant every place: Place {
      if brief.is_printed_at(db, id, place) and numbers[..done].has(place.paper) {
        places.has(place)
      }
    }

    places.append(places_on(db, number, id))
  }

  places
}

pub fn last_place(db: State, id: QuestionId) -> Place? {
  claim if result is some(place) {
    brief.is_last_place(db, id, place)
  } else {
    not brief.was_published(db, id)
  }

  copy places_of(db, id).last()
}

fn places_on(db: State, number: Int, id: QuestionId) -> List<Place> {
  claim every place in result { place.paper == number and brief.is_printed_at(db, id, place) }
  claim every place: Place {
    if place.paper == number and brief.is_printed_at(db, id, place) { result.has(place) }
  }

  var places = List<Place>()
  _ = db.papers.read(number, listing => {
    for at, entry in listing.entries {
      invariant every n in 1..=at {
        if listing.entries[n - 1].question_id == id {
          places.has(Place { paper: number, number: n })
        }
      }

      if entry.question_id == id { places.push(Place { paper: number, number: at + 1 }) }
    }
  })

  places
}

// A question's W number, if it has been sent for a written answer.
pub fn written_number(db: State, id: QuestionId) -> Int? {
  claim if result is some(number) {
    brief.is_sent_as(db, id, number)
  } else {
    not brief.was_sent(db, id)
  }

  copy db.written.all_with_key(it => it.question, id).keys().first()
}

pub fn is_public(db: State, id: QuestionId) -> Bool {
  claim result == (brief.was_published(db, id) or brief.was_sent(db, id))

  not places_of(db, id).is_empty() or written_number(db, id) is not none
}

// A question that's `listed` is on the paper that's open. One that's `sent` has that W number, and
// stays so when it's answered in writing.
pub type Standing = waiting | listed(Place) | answered(Place) | sent(Int) | withdrawn

// This is worked out from the record and never saved, so the two can't disagree.
pub fn standing(db: State, id: QuestionId, question: Question) -> Standing {
  claim (result is :waiting) == brief.is_waiting(db, id, question)
  claim (result is :answered(_)) == brief.was_answered(db, id)
  claim (result is :withdrawn) == (question.is_withdrawn and not brief.was_answered(db, id))
  claim if result is :answered(place) {
    brief.is_printed_at(db, id, place) and db.answers.row(place.key()) is not none
  }

  claim if result is :listed(place) {
    brief.is_printed_at(db, id, place) and db.closings.row(place.paper) is none
  }

  claim if result is :sent(number) { brief.is_sent_as(db, id, number) }
  claim if result is :listed(_) { not brief.was_sent(db, id) }

  places = places_of(db, id)
  if places.last_where(it => db.answers.has(it.key())) is some(place) { return :answered(place) }
  if question.is_withdrawn { return :withdrawn }
  if written_number(db, id) is some(number) { return :sent(number) }
  if places.last_where(it => not db.closings.has(it.paper)) is some(place) {
    :listed(place)
  } else {
    :waiting
  }
}

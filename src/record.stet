// What the published record says. Nothing here is private.
import calls
import ./model { Entry, Paper, Place, Question, QuestionId }
import ./state { State }

pub fn paper(db: State, number: Int) -> Paper {
  db.papers.get(number) else fail calls.not_found("There's no paper with that number.")
}

pub fn entry_at(db: State, place: (Int, Int)) -> Entry? {
  (paper_number, number) = place
  if number < 1 { return none }
  copy (try db.papers.get(paper_number)).entries.get(number - 1)
}

// Only the latest paper can be open.
pub fn open_paper(db: State) -> Int? {
  if db.papers.size() > 0 { db.papers.size() } else { none }
}

// Each place that a question has had, earliest first.
pub fn places_of(db: State, id: QuestionId) -> List<Place> {
  db.papers.all_with_key(it => it.question, id).map(row => {
    at = row.read(listing => listing.entries.find_where(entry => entry.question_id == id))
    Place { paper: row.key(), number: (at else panic("the index says that it's there")) + 1 }
  })
}

// A question that's `listed` is on the paper that's open.
pub type Standing = waiting | listed(Place) | withdrawn

pub fn standing(db: State, id: QuestionId, question: Question) -> Standing {
  if question.is_withdrawn { return :withdrawn }
  if places_of(db, id).last() is some(place) { :listed(place) } else { :waiting }
}

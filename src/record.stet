// What the published record says. Nothing here is private.
import calls
import ./model { Paper, Place, QuestionId }
import ./state { State }

pub fn paper(db: State, number: Int) -> Paper {
  db.papers.get(number) else fail calls.not_found("There's no paper with that number.")
}

// Only the latest paper can be open.
pub fn open_paper(db: State) -> Int? {
  if db.papers.size() > 0 { db.papers.size() } else { none }
}

// Each place that a question has had, earliest first.
pub fn places_of(db: State, id: QuestionId) -> List<Place> {
  db.papers.all_with_key(it => it.question, id).map(row => {
    at = row.read(listing => listing.entries.find_where(entry => entry.question_id == id))
    Place { paper: row.key(), number: (at else panic("the index says that it's there")) + 1 }
  })
}

// Whether a question is on no paper that's open.
pub fn is_in_pool(db: State, id: QuestionId) -> Bool { places_of(db, id).is_empty() }

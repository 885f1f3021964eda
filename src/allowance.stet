// How many unpublished questions a member may have. The clerk's work reads every question, and none
// is ever removed, so without a limit one member could make that too large to finish.
import ./model { Question, QuestionId }
import ./record
import ./state { State }

pub const max_unpublished = 300

// A withdrawn question still takes up room, so it counts until it's this old.
const a_year = 24h * 365

pub fn is_used_by(db: State, id: QuestionId, question: Question, now: Moment) -> Bool {
  (not question.is_withdrawn or now - question.submitted_at < a_year)
    and record.places_of(db, id).is_empty()
}

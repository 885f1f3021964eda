// How many unpublished questions a member may have. The clerk's work reads every question, and none
// is ever removed, so without a limit one member could make that too large to finish.
import ./brief
import ./model { Question, QuestionId }
import ./record
import ./state { State }

pub const max_unpublished = 300

pub const refusal = "You can have up to {max_unpublished} unpublished questions, and a withdrawn one counts until it's a year old. You can reword one that's waiting instead."

// A withdrawn question still takes up room, so it counts until it's this old.
const a_year = 24h * 365

pub fn is_used_by(db: State, id: QuestionId, question: Question, now: Moment) -> Bool {
  claim result == brief.takes_room(db, id, question, now)

  (not question.is_withdrawn or now - question.submitted_at < a_year)
    and not record.is_public(db, id)
}

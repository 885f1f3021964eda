// The order in which "Also asked" lists its matches.
import ./access { Filed }
import ./model { QuestionId }
import ./repeats { Link }

// The id settles a tie.
type Age = (Moment, QuestionId)

// One that's `to_come` is still to be asked or sent. A question that the reader may not open is
// always just `published`, since its age would show which of a member's questions came first.
pub type Position = held(Age) | to_come(Age) | published(Link)

// The position of a question that the reader may open, and that's waiting, on the open paper or
// held. A hold can outlast its question's answer, but the question is then like any answered one.
pub fn of_current(filed: Filed, has_hold: Bool, answered_at: Link?) -> Position {
  if answered_at is some(link) { return :published(link) }
  age: Age = (filed.question.submitted_at, filed.id)
  if has_hold { :held(age) } else { :to_come(age) }
}

table tier(position: Position) -> Int {
  :held(_)                 => 1
  :to_come(_)              => 2
  :published(:written(_))  => 3
  :published(:on_paper(_)) => 4
}

// The first two tiers go from the oldest, and the others from the latest W number or paper back.
pub fn comes_before(first: Position, second: Position) -> Bool {
  match (first, second) {
    (:held(a), :held(b)) | (:to_come(a), :to_come(b)) => a < b
    (:published(:written(a)), :published(:written(b))) => a > b
    (:published(:on_paper(a)), :published(:on_paper(b))) =>
      a.paper > b.paper or (a.paper == b.paper and a.number < b.number)
    else => tier(first) < tier(second)
  }
}

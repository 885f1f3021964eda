// Proves that reopening a paper and closing it again doesn't rewrite what happened. Nothing calls
// this code.
import calls { Seen }
import server/backend { Now, ServerZone, Staff }
import ./brief
import ./model { Place }
import ./proceedings
import ./state { State }

pub fn reopen_and_close(
  clerk: Staff,
  edit db: State,
  reopened_at: Now,
  closed_at: Now,
  zone: ServerZone,
  number: Int,
  unreached: Seen<List<Int>>,
  calls_off: Bool?,
) {
  claim if succeeds
      and is_over(old db, number, reopened_at, zone)
      and is_over(old db, number, closed_at, zone) {
    tell_the_same_history(old db, db)
  }

  proceedings.reopen(clerk, edit db, reopened_at, zone, number)
  proceedings.close(clerk, edit db, closed_at, zone, number, unreached, calls_off)
}

// The paper is closed and its day has passed. If it was called off it has no answer, since none can
// be recorded before the day.
spec fn is_over(db: State, number: Int, now: Moment, zone: ServerZone) -> Bool {
  db.papers.row(number) is some(paper)
    and db.closings.row(number) is not none
    and db.call_offs.row(number) is none
    and paper.plan.date < zone.to_local(now).date
    and if brief.was_called_off(db, number) {
      every place: (Int, Int) {
        if place.0 == number { db.answers.row(place) is none }
      }
    }
}

// A visitor is shown neither `call_offs` nor the day of a closing.
spec fn tell_the_same_history(a: State, b: State) -> Bool {
  identical(b, State { ..a, answers: b.answers, closings: b.closings, call_offs: b.call_offs })
    and (every place: (Int, Int) {
      brief.answer_as_read(a, place) == brief.answer_as_read(b, place)
    })
    and (every number: Int {
      (a.closings.row(number) is none) == (b.closings.row(number) is none)
        and brief.was_called_off(a, number) == brief.was_called_off(b, number)
    })
    and (every place: Place {
      brief.stood_to_the_end(a, place) == brief.stood_to_the_end(b, place)
    })
}

// Whether a sitting was held or called off. That isn't saved, but follows from the day on which its
// paper was closed.
import time
import ./model { Closing }
import ./state { State }

// Closing a paper before its sitting's day calls the sitting off.
pub fn is_call_off(closing: Closing, sitting_day: time.Date) -> Bool { closing.on < sitting_day }

// The day that a closed paper's sitting took place, or else was called off.
pub fn ended_on(closing: Closing, sitting_day: time.Date) -> time.Date {
  if is_call_off(closing, sitting_day) { closing.on } else { sitting_day }
}

// Reopening a called-off paper reinstates its sitting, unless the day has passed. Then it's too
// late, so the call-off is set aside in `State.call_offs` until the paper is closed again.
pub fn outlasts_reopening(closing: Closing, sitting_day: time.Date, today: time.Date) -> Bool {
  is_call_off(closing, sitting_day) and sitting_day < today
}

// What closing this paper today would save. A call-off that was set aside is put back, unless an
// answer shows that the sitting was held. It keeps its own day, which decides whether each
// withdrawal came before it or after.
pub fn closing_for(db: State, number: Int, today: time.Date) -> Closing {
  if db.call_offs.get(number) is some(call_off) and db.answers.keys_in(:under(number)).is_empty() {
    call_off
  } else {
    Closing { on: today }
  }
}

// The questions that have been sent for written answers, which anyone may read.
import calls
import time
import server/backend { User }
import ./model { Place, Printed, Written }
import ./record
import ./state { State }

pub data ShownWritten {
  key number: Int,
  printed: Printed,
  sent_on: time.Date,
  due_on: time.Date,
  carried_from: Place?,
}

export query one(_user: User?, db: State, number: Int) -> ShownWritten by anyone {
  Written { entry, sent_on, due_on, .. } = find(db, number)
  ShownWritten {
    number,
    printed: entry.printed,
    sent_on,
    due_on,
    carried_from: record.last_place(db, entry.question_id),
  }
}

pub fn find(db: State, number: Int) -> Written {
  db.written.get(number) else fail calls.not_found("There's no written question with that number.")
}

// The rules that every change has to pass. Each subject has a part, with its tests beside it. A
// part begins with the function that `State.rules` calls, which names its rules, and each rule is
// given the State from before and after the change.
//
// Nothing is saved if a rule is broken. Each `proved require` also has the prover show that no
// mutation breaks that rule.
part rules/lists
part rules/questions
part rules/holds
part rules/withdrawals
part rules/papers
part rules/closings
part rules/answers
part rules/written
part rules/written_answers

import time
import server/private_rows { Private }
import server/saved_state { Tx }
import ./access
import ./allowance
import ./brief
import ./fairness
import ./model { Entry, Paper, QuestionId, Written }
import ./record
import ./roles { Role }
import ./state { State }

// ## What several subjects use

fn is_clerk(tx: Tx) -> Bool { tx.role >= Role.clerk.rank() }

// Only `State.rules` may reach this (see main.stet).
fn inside<T: Copy>(row: Private<T>?) -> T? {
  stored = try row
  stored.read(private_rows.read_as(stored.owner))
}

fn is_true_copy(db: State, entry: Entry) -> Bool {
  claim result == brief.is_true_copy(db, entry)

  (id, printed) = (entry.question_id, entry.printed)
  wording = inside(db.questions.get(id))?.wording else return false
  printed.subject == wording.subject
    and printed.text == wording.text
    and db.people.get(id.0)?.profile == printed.member
    and db.ministers.get(wording.minister_id)?.post == printed.minister
}

// A rule isn't given the time zone, so this takes the day in any.
fn is_today(day: time.Date, tx: Tx) -> Bool {
  time.date(tx.now - 26h) <= day <= time.date(tx.now + 26h)
}

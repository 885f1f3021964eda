// The clerk's lists of people, ministers and sittings.
part of rules

pub fn check_lists(before: State, after: State, edit tx: Tx) {
  kept_people = tx.keeps_rule(
    "only the clerk changes the list of people",
    clerk_keeps_people(before, after, tx),
  )
  proved require kept_people

  kept_ministers =
    tx.keeps_rule("only the clerk changes the ministers", clerk_keeps_ministers(before, after, tx))
  proved require kept_ministers

  kept_sittings =
    tx.keeps_rule("only the clerk changes the sittings", clerk_keeps_sittings(before, after, tx))
  proved require kept_sittings

  kept_offices = tx.keeps_rule(
    "a question is put to a minister on the list, and no minister is removed",
    questions_keep_their_ministers(before, after),
  )
  proved require kept_offices

  // This isn't proved, since it rests on sign-in: an invitation can't be canceled once it's used.
  has_members = questions_keep_their_members(before, after)
  tx.guard_rule("nobody who has asked a question is removed", has_members)
}

fn clerk_keeps_people(before: State, after: State, tx: Tx) -> Bool {
  // The first clerk is added as the server starts, by a change in their own name.
  is_clerk(tx)
    or after.people.all_changes(
      before.people,
      (id, old_row, _) => id == tx.user_id and old_row is none,
    )
}

fn clerk_keeps_ministers(before: State, after: State, tx: Tx) -> Bool {
  after.ministers.all_changes(before.ministers, (_, _, _) => is_clerk(tx))
}

fn clerk_keeps_sittings(before: State, after: State, tx: Tx) -> Bool {
  after.sittings.all_changes(before.sittings, (_, _, _) => is_clerk(tx))
}

// The pool can't be shown at all if one question's member or minister is missing.
fn questions_keep_their_ministers(before: State, after: State) -> Bool {
  after.ministers.all_changes(before.ministers, (_, _, minister) => minister is not none)
    and after.questions.all_changes(before.questions, (_, old_row, new_row) => {
      id = inside(new_row)?.wording.minister_id else return true
      inside(old_row)?.wording.minister_id == id or after.ministers.has(id)
    })
}

fn questions_keep_their_members(before: State, after: State) -> Bool {
  after.people.all_changes(before.people, (id, _, person) => {
    person is not none or after.questions.count_under(id) == 0
  })
}

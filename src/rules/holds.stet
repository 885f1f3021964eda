// Holding a question back.
part of rules

pub fn check_holds(before: State, after: State, edit tx: Tx) {
  kept_holds = tx.keeps_rule(
    "only the clerk holds a question, changes the reason or ends the hold",
    clerk_makes_holds(before, after, tx),
  )
  proved require kept_holds

  kept_rewordings = tx.keeps_rule(
    "a hold shows that its question was reworded, until the clerk rules again",
    holds_show_rewordings(before, after, tx),
  )
  proved require kept_rewordings
}

fn clerk_makes_holds(before: State, after: State, tx: Tx) -> Bool {
  after.holds.all_changes(before.holds, (id, old_row, new_row) => {
    (new_row is none or new_row?.owner == id.0)
      and (is_clerk(tx) or inside(new_row)?.reason == inside(old_row)?.reason)
  })
}

fn holds_show_rewordings(before: State, after: State, tx: Tx) -> Bool {
  after.holds.all_changes(before.holds, (id, _, _) => shows_rewording(before, after, tx, id))
    and after.questions.all_changes(
      before.questions,
      (id, _, _) => shows_rewording(before, after, tx, id),
    )
}

fn shows_rewording(before: State, after: State, tx: Tx, id: QuestionId) -> Bool {
  hold = inside(after.holds.get(id)) else return true
  was = inside(before.questions.get(id)) else return true
  if inside(after.questions.get(id))?.wording != was.wording { return hold.is_reworded }
  hold.is_reworded == inside(before.holds.get(id))?.is_reworded
    or (is_clerk(tx) and not hold.is_reworded)
}

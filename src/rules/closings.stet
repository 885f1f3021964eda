// Closing a paper, calling its sitting off and reopening it.
part of rules

pub fn check_closings(before: State, after: State, edit tx: Tx) {
  kept_closings = tx.keeps_rule(
    "only the clerk closes or reopens a paper, and only the latest",
    clerk_closes_latest(before, after, tx),
  )
  proved require kept_closings

  kept_call_offs = tx.keeps_rule(
    "a call-off that's set aside is put back, unless its paper is closed with an answer",
    call_offs_are_put_back(before, after),
  )
  proved require kept_call_offs
}

fn clerk_closes_latest(before: State, after: State, tx: Tx) -> Bool {
  after.closings.all_changes(before.closings, (number, _, _) => {
    is_clerk(tx) and number == after.papers.size()
  })
}

fn call_offs_are_put_back(before: State, after: State) -> Bool {
  after.call_offs.all_changes(before.call_offs, (number, _, call_off) => {
    if call_off is none {
      return after.closings.has(number) and not before.closings.has(number)
    }

    call_off == before.closings.get(number) and not after.closings.has(number)
  })
    and after.closings.all_changes(before.closings, (number, _, closing) => {
      if closing is none { return true }
      call_off = before.call_offs.get(number) else return true
      not after.call_offs.has(number)
        and (closing == call_off or not after.answers.keys_in(:under(number)).is_empty())
    })
}

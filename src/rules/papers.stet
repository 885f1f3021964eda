// Publishing a paper.
part of rules

pub fn check_papers(before: State, after: State, edit tx: Tx) {
  kept_papers = tx.keeps_rule("a published paper never changes", papers_are_fixed(before, after))
  proved require kept_papers

  kept_order = tx.keeps_rule(
    "only the clerk publishes a paper, and it takes the next number",
    clerk_publishes_in_order(before, after, tx),
  )
  proved require kept_order

  kept_one_open = tx.keeps_rule(
    "a paper is closed before the next is published",
    one_paper_is_open(before, after),
  )
  proved require kept_one_open

  kept_fair = tx.keeps_rule(
    "a paper shares its places fairly among eligible questions",
    papers_are_fair(before, after),
  )
  proved require kept_fair

  kept_wording = tx.keeps_rule(
    "a paper prints each question's own words, member and minister",
    papers_print_what_was_asked(before, after),
  )
  proved require kept_wording

  kept_attending = tx.keeps_rule(
    "a paper names just the ministers who attend",
    papers_name_who_attends(before, after),
  )
  proved require kept_attending
}

fn papers_are_fixed(before: State, after: State) -> Bool {
  after.papers.all_old_rows(before.papers, _ => false)
}

fn clerk_publishes_in_order(before: State, after: State, tx: Tx) -> Bool {
  after.papers.all_changes(before.papers, (number, _, _) => {
    is_clerk(tx) and number == before.papers.size() + 1
  })
}

fn one_paper_is_open(before: State, after: State) -> Bool {
  after.papers.size() == before.papers.size() or record.open_paper(before) is none
}

fn papers_are_fair(before: State, after: State) -> Bool {
  after.papers.all_changes(before.papers, (_, _, new_paper) => {
    fairness.is_fair(before, new_paper else return true)
  })
}

fn papers_print_what_was_asked(before: State, after: State) -> Bool {
  after.papers.all_changes(before.papers, (_, _, new_paper) => {
    (new_paper else return true).entries.all(entry => is_true_copy(before, entry))
  })
}

fn papers_name_who_attends(before: State, after: State) -> Bool {
  after.papers.all_changes(before.papers, (_, _, new_paper) => {
    Paper { plan, attending, .. } = new_paper else return true
    attending.map(post => some(post)) == plan.minister_ids.map(id => before.ministers.get(id)?.post)
  })
}

// This reads every paper, so it's only for a start.
pub fn papers_are_in_order(db: State) -> Bool {
  claim result == brief.papers_are_in_order(db)

  latest = db.papers.size()
  db.papers.all()
    .keys()
    .all(number => 1 <= number <= latest and (number == latest or db.closings.has(number)))
}

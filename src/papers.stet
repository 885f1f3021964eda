// The published papers, which anyone may read.
import time
import server/backend { User }
import ./model { Entry, Place, Post, Printed }
import ./record
import ./state { State }

pub type Outcome = to_be_asked | withdrawn

pub data ShownEntry { key place: Place, printed: Printed, outcome: Outcome }

pub data ShownPaper {
  number: Int,
  date: time.Date,
  attending: List<Post>,
  published_at: Moment,
  entries: List<ShownEntry>,
  is_latest: Bool,
}

export query latest(_user: User?, db: State) -> ShownPaper? by anyone {
  if db.papers.size() == 0 { none } else { shown_paper(db, db.papers.size()) }
}

export query one(_user: User?, db: State, number: Int) -> ShownPaper by anyone {
  shown_paper(db, number)
}

fn shown_paper(db: State, number: Int) -> ShownPaper {
  paper = record.paper(db, number)
  var entries = List<ShownEntry>()
  for at, entry in paper.entries {
    entries.push(shown_entry(db, Place { paper: number, number: at + 1 }, entry))
  }

  ShownPaper {
    number,
    date: paper.plan.date,
    attending: paper.attending,
    published_at: paper.published_at,
    entries,
    is_latest: number == db.papers.size(),
  }
}

fn shown_entry(db: State, place: Place, entry: Entry) -> ShownEntry {
  outcome: Outcome = if db.withdrawals.has(place.key()) { :withdrawn } else { :to_be_asked }
  ShownEntry { place, printed: entry.printed, outcome }
}

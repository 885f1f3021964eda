// The published papers, which anyone may read.
import time
import server/backend { User }
import ./model { Place, Post, Printed }
import ./record
import ./state { State }

pub data ShownEntry { key place: Place, printed: Printed }

pub data ShownPaper {
  number: Int,
  date: time.Date,
  attending: List<Post>,
  published_at: Moment,
  entries: List<ShownEntry>,
  is_latest: Bool,
}

export query latest(_user: User?, db: State) -> ShownPaper? by anyone {
  if db.papers.size() == 0 { none } else { shown_paper(db, db.papers.size()) }
}

export query one(_user: User?, db: State, number: Int) -> ShownPaper by anyone {
  shown_paper(db, number)
}

fn shown_paper(db: State, number: Int) -> ShownPaper {
  paper = record.paper(db, number)
  var entries = List<ShownEntry>()
  for at, entry in paper.entries {
    entries.push(ShownEntry {
      place: Place { paper: number, number: at + 1 },
      printed: entry.printed,
    })
  }

  ShownPaper {
    number,
    date: paper.plan.date,
    attending: paper.attending,
    published_at: paper.published_at,
    entries,
    is_latest: number == db.papers.size(),
  }
}

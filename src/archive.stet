// Finding things in the published papers, which anyone may do.
import calls
import text_search
import time
import unicode
import server/backend { User }
import ./model { Entry, Place, Post, Printed }
import ./papers { ShownEntry }
import ./record { Outcome, Stage }
import ./state { State }

pub data Summary {
  number: Int,
  date: time.Date,
  stage: Stage,
  attending: List<Post>,
  outcomes: List<Outcome>,
}

// Newest first.
export query summaries(_user: User?, db: State) -> List<Summary> by anyone {
  db.papers.all().reversed().to_list().map(((number, paper)) => Summary {
    number,
    date: paper.plan.date,
    stage: record.stage(db, number, paper.plan.date),
    attending: paper.attending,
    outcomes: record.placed(number, paper)
      .map(((place, entry)) => record.outcome(db, place, entry.question_id)),
  })
}

pub data Match { date: time.Date, entry: ShownEntry }
pub data Found { total: Size, page_count: Size, matches: List<Match> }

const page_size = 20
const max_words = 20

// Gives a page of the questions that have all of these words, from the newest paper back.
export query search(_user: User?, db: State, text: Text, page: u16) -> Found by anyone {
  words = unicode.words(text).map(word => text_search.fold(word))
  if words.size > max_words { fail calls.invalid("Search for up to {max_words} words.") }
  if words.is_empty() { return Found { total: 0, page_count: 0, matches: [] } }

  var total: Size = 0, matches = List<Match>()
  for row in db.papers.all().reversed() {
    paper = row.value()
    for (place, entry) in record.placed(row.key(), paper) {
      if not has_words(db, place, entry, words) { continue }
      if total / page_size + 1 == page {
        matches.push(Match { date: paper.plan.date, entry: papers.shown_entry(db, place, entry) })
      }

      total += 1
    }
  }

  Found { total, page_count: total.ceil_div(page_size), matches }
}

fn has_words(db: State, place: Place, entry: Entry, words: [Text]) -> Bool {
  Printed { member, minister, subject, text } = entry.printed
  answer = db.answers.get(place.key())?.text else ""
  names = "{member.name} {member.constituency} {minister.office} {minister.holder}"
  all = text_search.fold("{subject} {text} {answer} {names}")
  words.all(word => all.contains(word))
}

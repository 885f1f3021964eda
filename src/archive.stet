// Finding things in the published papers and the written questions, which anyone may do.
import calls
import text_search
import time
import unicode
import server/backend { Now, ServerZone, User }
import ./calendar
import ./model { Place, Post, Printed }
import ./papers { ShownEntry }
import ./record { Outcome, Stage }
import ./state { State }
import ./written { ShownWritten }

pub data PaperSummary {
  number: Int,
  date: time.Date,
  stage: Stage,
  attending: List<Post>,
  outcomes: List<Outcome>,
}

// Newest first.
export query summaries(_user: User?, db: State) -> List<PaperSummary> by anyone {
  db.papers.all().reversed().to_list().map(((number, paper)) => PaperSummary {
    number,
    date: paper.plan.date,
    stage: record.stage(db, number, paper.plan.date),
    attending: paper.attending,
    outcomes: record.placed(number, paper)
      .map(((place, entry)) => record.outcome(db, place, entry.question_id)),
  })
}

pub type SearchResult = on_paper(date: time.Date, entry: ShownEntry) | written(ShownWritten)
pub data Found { total: Size, page_count: Size, matches: List<SearchResult> }

// Where a match is, so that only those on the page have to be read again.
type Hit = on_paper(Place) | written(Int)

const page_size = 20
const max_words = 20

// Gives a page of the questions that have all of these words, from the newest back.
export query search(
  _user: User?,
  db: State,
  now: Now,
  zone: ServerZone,
  text: Text,
  page: u16,
) -> Found by anyone {
  words = unicode.words(text).map(word => text_search.fold(word))
  if words.size > max_words { fail calls.invalid("Search for up to {max_words} words.") }
  if words.is_empty() { return Found { total: 0, page_count: 0, matches: [] } }

  all = hits(db, words)
  var matches = List<SearchResult>()
  for at, hit in all {
    if at / page_size + 1 == page { matches.push(shown(db, hit, calendar.today(now, zone))) }
  }

  Found { total: all.size, page_count: all.size.ceil_div(page_size), matches }
}

// The papers keep their order, and each follows the written questions that were sent on or after
// its day.
fn hits(db: State, words: [Text]) -> List<Hit> {
  var all = List<Hit>(), sent = written_hits(db, words)
  for row in db.papers.all().reversed() {
    paper = row.value()
    while sent.last() is some((number, sent_on)) and sent_on >= paper.plan.date {
      all.push(:written(number))
      _ = sent.pop()
    }

    for (place, entry) in record.placed(row.key(), paper) {
      answer = db.answers.read(place.key(), it => "{it.text} {it.holder else ""}") else ""
      if has_words(entry.printed, answer, words) { all.push(:on_paper(place)) }
    }
  }

  for (number, _) in reverse sent { all.push(:written(number)) }
  all
}

// Oldest first, each with the day that it was sent.
fn written_hits(db: State, words: [Text]) -> List<(Int, time.Date)> {
  var found = List<(Int, time.Date)>()
  for row in db.written.all() {
    (number, question) = (row.key(), row.value())
    answer = db.written_answers.read(number, it => "{it.text} {it.holder}") else ""
    if has_words(question.entry.printed, answer, words) { found.push((number, question.sent_on)) }
  }

  found
}

fn has_words(printed: Printed, answer: Str, words: [Text]) -> Bool {
  Printed { member, minister, subject, text } = printed
  names = "{member.name} {member.constituency} {minister.office} {minister.holder}"
  all = text_search.fold("{subject} {text} {answer} {names}")
  words.all(word => all.contains(word))
}

fn shown(db: State, hit: Hit, today: time.Date) -> SearchResult {
  match hit {
    :on_paper(place) => {
      paper = record.paper(db, place.paper)
      :on_paper(paper.plan.date, papers.shown_entry(db, place, paper.entries[place.number - 1]))
    }
    :written(number) => :written(written.shown(db, number, written.find(db, number), today))
  }
}

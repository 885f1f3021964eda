// The published papers, which anyone may read.
import time
import server/backend { User }
import ./brief
import ./model { AnswerText, Entry, Name, Place, Post, Printed, QuestionId }
import ./record { Outcome, Stage }
import ./state { State }

pub data ShownAnswer { text: AnswerText, holder: Name, corrected_on: time.Date? }

pub data ShownEntry {
  key place: Place,
  printed: Printed,
  outcome: Outcome,
  answer: ShownAnswer?,
  answer_removed_on: time.Date?,
  withdrawn_on: time.Date?,
  carried_from: Place?,
  carried_to: Place?,
  sent_as: Int?,  // its W number, if it has been sent and this is its last entry
}

pub data ShownPaper {
  number: Int,
  date: time.Date,
  stage: Stage,
  attending: List<Post>,
  published_at: Moment,
  entries: List<ShownEntry>,
  is_latest: Bool,
}

export query latest(_user: User?, db: State) -> ShownPaper? by anyone {
  if db.papers.size() == 0 { none } else { shown_paper(db, db.papers.size()) }
}

export query one(_user: User?, db: State, number: Int) -> ShownPaper by anyone {
  shown_paper(db, number)
}

pub fn shown_paper(db: State, number: Int) -> ShownPaper {
  // Every entry is sent under the number that it was published with, whatever has become of it.
  claim succeeds == (db.papers.row(number) is not none)
  claim if succeeds and db.papers.row(number) is some(saved) {
    result.entries.size == saved.entries.size and every at, shown in result.entries {
      shown.place == Place { paper: number, number: at + 1 }
        and shown.printed == saved.entries[at].printed
        and shows_what_happened(db, shown, saved.entries[at].question_id)
    }
  }

  claim if succeeds {
    (result.stage is :called_off) == brief.was_called_off(db, number)
  }

  paper = record.paper(db, number)
  ShownPaper {
    number,
    date: paper.plan.date,
    stage: record.stage(db, number, paper.plan.date),
    attending: paper.attending,
    published_at: paper.published_at,
    entries: record.placed(number, paper).map(((place, entry)) => shown_entry(db, place, entry)),
    is_latest: number == db.papers.size(),
  }
}

pub fn shown_entry(db: State, place: Place, entry: Entry) -> ShownEntry {
  claim result.place == place and result.printed == entry.printed
  claim shows_what_happened(db, result, entry.question_id)

  places = record.places_of(db, entry.question_id)
  carried_to = places.first_where(other => other.paper > place.paper)
  ShownEntry {
    place,
    printed: entry.printed,
    outcome: record.outcome(db, place, entry.question_id),
    answer: db.answers.get(place.key()).map(it => ShownAnswer {
      text: it.text,
      holder: it.holder else entry.printed.minister.holder,
      corrected_on: it.corrected_on,
    }),
    answer_removed_on: db.removals.get(place.key())?.on,
    withdrawn_on: db.withdrawals.get(place.key())?.on,
    carried_from: places.last_where(other => other.paper < place.paper),
    carried_to,
    sent_as: if carried_to is none { record.written_number(db, entry.question_id) } else { none },
  }
}

spec fn shows_what_happened(db: State, shown: ShownEntry, id: QuestionId) -> Bool {
  place = (shown.place.paper, shown.place.number)
  shown.answer?.text == db.answers.row(place)?.text
    and shown.answer?.holder
      == db.answers.row(place).map(it => it.holder else shown.printed.minister.holder)
    and shown.answer?.corrected_on == db.answers.row(place)?.corrected_on
    and shown.answer_removed_on == db.removals.row(place)?.on
    and shown.withdrawn_on == db.withdrawals.row(place)?.on
    and (shown.outcome is :answered) == (db.answers.row(place) is not none)
    and (db.papers.row(place.0) is none
      or (shown.outcome is :not_reached)
        == (db.answers.row(place) is none
          and (brief.was_sent(db, id) or brief.stood_to_the_end(db, shown.place))))
}

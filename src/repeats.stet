// Finds the questions that match a waiting one. It's only advice, so no mutation calls this.
part repeat_proofs

import time
import server/backend { User }
import ./access { Filed }
import ./brief
import ./match_order { Position }
import ./model { Place, QuestionId }
import ./record
import ./state { State }
import ./topics { Part, Topic }
import ./written

// What "Also asked" says has become of a match, which is no more than its reader may know.
pub type MatchLabel = waiting | listed | answered | awaited | overdue | withdrawn

pub type Link = written(Int) | on_paper(Place)

// This has no id, since a serial would show how many questions its member has.
pub data Match { subject: Text, member: Text, stand: MatchLabel, is_held: Bool, link: Link? }

pub data AlsoAsked { matches: List<Match>, more: Size }

const max_shown = 3

// A question that's waiting, on the open paper or held, and that the reader may open.
data Current { filed: Filed, has_hold: Bool }

data Described { id: QuestionId, shown: Match, position: Position }

// Questions share a group just if they share that topic. Numbers are far quicker to compare.
data Known { id: QuestionId, shown: Match, subject_group: Size?, text_group: Size? }

// Every question that one reader could be shown as a match, in the order that they're listed.
pub type Finder { known: List<Known> }

// `questions` are ones that this user may open, and include all such that are current. Of any other
// question, the user is only told what has been published.
pub fn Finder.new(db: State, user: User, questions: [Filed], today: time.Date) -> Finder {
  proved require every filed in questions { brief.question(db, filed.id) == filed.question }
  claim result.is_sound(db)
  claim if has_all_current(db, questions) { result.finds_held(db) }

  finder_for(db, current_among(db, user, questions), today)
}

// This opens no private row, which is how privacy.stet knows that it gives none away.
fn finder_for(db: State, current: [Current], today: time.Date) -> Finder {
  claim if are_current(db, current) { result.is_sound(db) }
  claim if are_current(db, current) and miss_none(db, current) { result.finds_held(db) }

  (by_subject, by_text) = (groups(db, current, :subject), groups(db, current, :text))
  grouped = by_subject.keys() + by_text.keys().filter(id => not by_subject.has(id))
  known = described(db, current, grouped, today).map(it => Known {
    id: it.id,
    shown: it.shown,
    subject_group: by_subject.get(it.id),
    text_group: by_text.get(it.id),
  })

  prove every it in known {
    it.subject_group == by_subject.get(it.id) and it.text_group == by_text.get(it.id)
  }

  prove every it in current { known.any(other => other.id == it.filed.id) }
  finder = Finder { known }
  prove if are_current(db, current) {
    every a in current {
      every b in current {
        if share(db, a.filed.id, b.filed.id, :subject) or share(db, a.filed.id, b.filed.id, :text) {
          finder.links(a.filed.id, b.filed.id)
        }
      }
    }
  }

  prove every id: QuestionId {
    every held_id: QuestionId {
      if brief.is_waiting_copy(db, id, held_id) {
        share(db, id, held_id, :subject) or share(db, id, held_id, :text)
      }
    }
  }

  finder
}

// The current questions and the rest of `ids`, which have been published, in the order that they're
// listed.
fn described(
  db: State,
  current: [Current],
  ids: [QuestionId],
  today: time.Date,
) -> List<Described> {
  claim every it in current { result.any(other => other.id == it.filed.id) }
  claim if are_current(db, current) and brief.record_is_true(db) {
    every it in result { brief.counts(db, it.id) and describes(db, it.shown, it.id) }
  }

  opened = current.map(it => describe_current(db, it, today))
  current_ids = Set.of(current.map(it => it.filed.id))
  published =
    ids.filter(id => not current_ids.has(id)).filter_map(id => describe_published(db, id, today))
  prove if are_current(db, current) and brief.record_is_true(db) {
    (every it in opened { brief.counts(db, it.id) and describes(db, it.shown, it.id) })
      and (every it in published { brief.counts(db, it.id) and describes(db, it.shown, it.id) })
  }

  var all = opened + published
  all.sort_with((a, b) => match_order.comes_before(a.position, b.position))
  all
}

// Returns none if that question has no match. `db` is only for the claims.
pub fn Finder.also_asked(self, db: State, id: QuestionId) -> AlsoAsked? {
  claim if @is_sound(db) { shows_only_matches(db, id, result) }
  claim if @finds_held(db) and brief.repeats_a_held_question(db, id) { result is not none }

  own = try @known.first_where(it => it.id == id)
  (subject_group, text_group) = (try own.subject_group, try own.text_group)
  var matches = List<Match>()
  for at, other in @known {
    invariant every shown in matches {
      any it in @known {
        it.shown == shown and it.id != id and it.is_in(subject_group, text_group)
      }
    }

    invariant matches.size < max_shown
    invariant not matches.is_empty() or every done in 0..at {
      @known[done].id == id or not @known[done].is_in(subject_group, text_group)
    }

    if other.is_in(subject_group, text_group) and other.id != id { matches.push(other.shown) }
    if matches.size == max_shown { break }
  }

  if matches.is_empty() { return none }
  with_own = @known.count(it => it.is_in(subject_group, text_group))
  AlsoAsked { more: with_own - 1 - matches.size, matches }
}

fn Known.is_in(self, subject_group: Size, text_group: Size) -> Bool {
  @subject_group == subject_group or @text_group == text_group
}

fn current_among(db: State, user: User, questions: [Filed]) -> List<Current> {
  claim if (every filed in questions { brief.question(db, filed.id) == filed.question }) {
    are_current(db, result)
  }

  claim if has_all_current(db, questions) { miss_none(db, result) }

  // privacy.stet can follow a read of the store in `map`, but not in `filter`.
  all = questions.map(
    filed => (
      Current { filed, has_hold: access.hold(db, user, filed.id) is not none },
      record.standing(db, filed.id, filed.question),
    )
  )

  all
    .filter(((it, standing)) => it.has_hold or standing is :waiting | :listed(_))
    .map(((it, _)) => it)
}

// A group's number is the position of the first current question that has its topic. A published
// question is only in a group if a current one shares its topic.
fn groups(db: State, current: [Current], part: Part) -> Map<QuestionId, Size> {
  claim are_true_groups(db, current, part, result)
  claim if are_current(db, current) {
    every a in current {
      result.has(a.filed.id) and every b in current {
        if share(db, a.filed.id, b.filed.id, part) {
          result.get(a.filed.id) == result.get(b.filed.id)
        }
      }
    }
  }

  var firsts = Map<Topic, Size>(), by_id = Map<QuestionId, Size>()
  for at, it in current {
    invariant if are_current(db, current) {
      every topic, first in firsts {
        first < at and topic.part() == part and topic_of(db, current[first].filed.id, part) == topic
      }
    }

    invariant if are_current(db, current) {
      every id, first in by_id {
        topic_of(db, id, part) is some(topic) and firsts.get(topic) == first
      }
    }

    invariant every done in 0..at { by_id.has(current[done].filed.id) }

    by_id[it.filed.id] = firsts.get_or_insert(topics.of(it.filed.question.wording, part), at)
  }

  spec of_current = by_id
  for topic, first in firsts {
    invariant every id, group in of_current { by_id.get(id) == group }
    invariant are_true_groups(db, current, part, by_id)

    published = published_on(db, topic)
    prove if are_current(db, current) and brief.record_is_true(db) {
      every id in published {
        first < current.size and share(db, id, current[first].filed.id, part)
      }
    }

    for id in published {
      invariant every other, group in of_current { by_id.get(other) == group }
      invariant are_true_groups(db, current, part, by_id)

      _ = by_id.get_or_insert(id, first)
    }
  }

  by_id
}

// A question comes once for each paper that it was on, and again if it was sent.
fn published_on(db: State, topic: Topic) -> List<QuestionId> {
  claim if brief.record_is_true(db) { all_have(db, result, topic) }

  printed_on(db, topic) + sent_on(db, topic)
}

fn printed_on(db: State, topic: Topic) -> List<QuestionId> {
  claim if brief.papers_are_true(db) { all_have(db, result, topic) }

  db.papers.all_by(it => it.topic).under(topic).map(row => row.walk_key()).map(((_, id)) => {
    // A proof knows what a lookup in this index finds, but not what a walk of it does.
    numbers = db.papers.all_with_key(it => it.topic, (topic, id)).keys()
    if numbers.is_empty() { panic("the walk found it") }
    prove db.papers.row(numbers[0]) is some(paper)
      and paper.entries.any(it => topics.is_key_of(paper, it, (topic, id)))
    id
  })
}

fn sent_on(db: State, topic: Topic) -> List<QuestionId> {
  claim if brief.written_are_true(db) { all_have(db, result, topic) }

  db.written
    .all_with_key(it => it.topic, topic)
    .keys()
    .map(number => db.written.read(number, it => it.entry.question_id) else never)
}

fn describe_current(db: State, current: Current, today: time.Date) -> Described {
  claim result.id == current.filed.id
  claim if brief.question(db, current.filed.id) == current.filed.question
      and (not current.has_hold or db.holds.row(current.filed.id) is not none) {
    describes(db, result.shown, current.filed.id)
  }

  Filed { id, question } = current.filed
  link = link_of(db, id)
  stand = if link is some(it) {
    public_label(db, it, today)
  } else if question.is_withdrawn {
    MatchLabel.withdrawn
  } else {
    MatchLabel.waiting
  }

  answered_at = if stand is :answered { link } else { none }
  position = match_order.of_current(current.filed, current.has_hold, answered_at)
  shown = Match {
    subject: question.wording.subject,
    member: name_of(db, id),
    stand,
    is_held: position is :held(_),
    link,
  }

  Described { id, shown, position }
}

// This reads only the public record, so it can't show that the question is held. It returns none if
// the question was withdrawn unanswered.
fn describe_published(db: State, id: QuestionId, today: time.Date) -> Described? {
  claim if brief.record_is_true(db) and result is some(found) {
    found.id == id and describes(db, found.shown, id) and brief.counts(db, id)
  }

  link = link_of(db, id) else panic("an index found it")
  stand = public_label(db, link, today)
  if stand is :withdrawn { return none }
  subject = match link {
    :written(number) => db.written.read(number, it => it.entry.printed.subject)
    :on_paper(place) =>
      db.papers.read(place.paper, it => it.entries[place.number - 1].printed.subject)
  }

  shown = Match {
    subject: subject else never,
    member: name_of(db, id),
    stand,
    is_held: false,
    link,
  }

  Described { id, shown, position: :published(link) }
}

fn link_of(db: State, id: QuestionId) -> Link? {
  claim is_link_to(db, id, result)

  if record.written_number(db, id) is some(number) { return :written(number) }
  :on_paper(try record.last_place(db, id))
}

// A question is only ever answered or marked as withdrawn where it was last published.
fn public_label(db: State, link: Link, today: time.Date) -> MatchLabel {
  match link {
    :written(number) => {
      due_on = db.written.read(number, it => it.due_on) else panic("the index found it")
      match written.progress(db, number, due_on, today) {
        :awaited => :awaited
        :overdue => :overdue
        :answered => :answered
        :withdrawn => :withdrawn
      }
    }
    :on_paper(place) if db.answers.has(place.key()) => :answered
    :on_paper(place) if db.withdrawals.has(place.key()) => :withdrawn
    :on_paper(place) => if db.closings.has(place.paper) { :waiting } else { :listed }
  }
}

fn name_of(db: State, id: QuestionId) -> Text {
  db.people.get(id.0)?.profile.name else panic("nobody who has asked a question is removed")
}

// Finds the questions that match a waiting one. It's only advice, so no mutation calls this.
import time
import server/backend { User }
import ./access { Filed }
import ./model { Place, QuestionId }
import ./record
import ./state { State }
import ./topics { Part, Topic }
import ./written

pub type Stand = waiting | listed | answered | awaited | overdue | withdrawn
pub type Link = written(Int) | on_paper(Place)

// This has no id, since a serial would show how many questions its member has.
pub data Match { subject: Text, member: Text, stand: Stand, is_held: Bool, link: Link? }

pub data AlsoAsked { matches: List<Match>, more: Size }

const max_shown = 3

// A question that's waiting, on the open paper or held, and that the reader may open.
data Current { filed: Filed, is_held: Bool }

// Questions share a group just if they share that topic. Numbers are far quicker to compare.
data Known { id: QuestionId, shown: Match, subject_group: Size?, text_group: Size? }

// Every question that one reader could be shown as a match, in the order that they're listed.
pub type Finder { known: List<Known> }

// `questions` are ones that this user may open, and include all such that are current. Of any other
// question, the user is only told what has been published.
pub fn Finder.new(db: State, user: User, questions: [Filed], today: time.Date) -> Finder {
  finder_for(db, current_among(db, user, questions), today)
}

// This opens no private row, which is how privacy.stet knows that it gives none away.
fn finder_for(db: State, current: [Current], today: time.Date) -> Finder {
  (by_subject, by_text) = (groups(db, current, :subject), groups(db, current, :text))

  opened = current.map(it => (it.filed.id, describe_current(db, it, today)))
  current_ids = Set.of(current.map(it => it.filed.id))
  published = (by_subject.keys() + by_text.keys().filter(id => not by_subject.has(id)))
    .filter(id => not current_ids.has(id))
    .filter_map(id => (id, try describe_published(db, id, today)))
  in_order = opened.sorted_by(((_, shown)) => not shown.is_held)
    + published.sorted_by(((_, shown)) => order_of(shown.link))

  Finder {
    known: in_order.map(((id, shown)) => Known {
      id,
      shown,
      subject_group: by_subject.get(id),
      text_group: by_text.get(id),
    }),
  }
}

// Returns none if that question has no match.
pub fn Finder.also_asked(self, id: QuestionId) -> AlsoAsked? {
  own_at = try @known.find_where(it => it.id == id)
  (subject_group, text_group) = (try @known[own_at].subject_group, try @known[own_at].text_group)
  var matches = List<Match>(), more: Size = 0
  for at, other in @known {
    if at != own_at and (other.subject_group == subject_group or other.text_group == text_group) {
      if matches.size < max_shown { matches.push(other.shown) } else { more += 1 }
    }
  }

  if matches.is_empty() { none } else { AlsoAsked { matches, more } }
}

// Oldest first.
fn current_among(db: State, user: User, questions: [Filed]) -> List<Current> {
  // privacy.stet can follow a read of the store in `map`, but not in `filter`.
  all = questions.map(
    filed => (
      Current { filed, is_held: access.hold(db, user, filed.id) is not none },
      record.standing(db, filed.id, filed.question),
    )
  )

  all
    .filter(((it, standing)) => it.is_held or standing is :waiting | :listed(_))
    .map(((it, _)) => it)
    .sorted_by(it => (it.filed.question.submitted_at, it.filed.id))
}

// A group's number is the position of the first current question that has its topic. A published
// question is only in a group if a current one shares its topic.
fn groups(db: State, current: [Current], part: Part) -> Map<QuestionId, Size> {
  var firsts = Map<Topic, Size>(), by_id = Map<QuestionId, Size>()
  for at, it in current {
    by_id[it.filed.id] = firsts.get_or_insert(topics.of(it.filed.question.wording, part), at)
  }

  for topic, first in firsts {
    for id in published_on(db, topic) { by_id[id] = first }
  }

  by_id
}

// A question comes once for each paper that it was on, and again if it was sent.
fn published_on(db: State, topic: Topic) -> List<QuestionId> {
  db.papers.all_by(it => it.topic).under(topic).map(row => topics.id_in(row.walk_key()))
    + db.written
      .all_with_key(it => it.topic, topic)
      .map(row => row.read(it => it.entry.question_id))
}

fn describe_current(db: State, current: Current, today: time.Date) -> Match {
  Filed { id, question } = current.filed
  link = link_of(db, id)
  stand = if link is some(it) {
    public_stand(db, it, today)
  } else if question.is_withdrawn {
    Stand.withdrawn
  } else {
    Stand.waiting
  }

  Match {
    subject: question.wording.subject,
    member: name_of(db, id),
    stand,
    is_held: current.is_held and stand is not :answered,
    link,
  }
}

// This reads only the public record, so it can't show that the question is held. It returns none if
// the question was withdrawn unanswered.
fn describe_published(db: State, id: QuestionId, today: time.Date) -> Match? {
  link = link_of(db, id) else panic("an index found it")
  stand = public_stand(db, link, today)
  if stand is :withdrawn { return none }
  subject = match link {
    :written(number) => db.written.read(number, it => it.entry.printed.subject)
    :on_paper(place) =>
      db.papers.read(place.paper, it => it.entries[place.number - 1].printed.subject)
  }

  Match { subject: subject else never, member: name_of(db, id), stand, is_held: false, link }
}

fn link_of(db: State, id: QuestionId) -> Link? {
  if record.written_number(db, id) is some(number) { return :written(number) }
  :on_paper(try record.last_place(db, id))
}

// A question is only ever answered or marked as withdrawn where it was last published.
fn public_stand(db: State, link: Link, today: time.Date) -> Stand {
  match link {
    :written(number) => {
      due_on = db.written.read(number, it => it.due_on) else panic("the index found it")
      match written.progress(db, number, due_on, today) {
        :awaited => :awaited
        :overdue => :overdue
        :answered => :answered
        :withdrawn => :withdrawn
      }
    }
    :on_paper(place) if db.answers.has(place.key()) => :answered
    :on_paper(place) if db.withdrawals.has(place.key()) => :withdrawn
    :on_paper(place) => if db.closings.has(place.paper) { :waiting } else { :listed }
  }
}

fn name_of(db: State, id: QuestionId) -> Text {
  db.people.get(id.0)?.profile.name else panic("nobody who has asked a question is removed")
}

// Written questions and then those on papers, each from the latest back. An order by id would show
// which of a member's questions was submitted first.
fn order_of(link: Link?) -> (Int, Int, Int) {
  match link else panic("it was published") {
    :written(number) => (0, -number, 0)
    :on_paper(place) => (1, -place.paper, place.number)
  }
}

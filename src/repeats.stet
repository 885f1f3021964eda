// Finds the questions that match a waiting one. It's only advice, so no mutation calls this.
import server/backend { User }
import ./access { Filed }
import ./model { Place, QuestionId }
import ./record
import ./state { State }
import ./topics { Part, Topic }

pub type Stand = waiting | listed | answered | withdrawn
pub type Link = on_paper(Place)

// This has no id, since a serial would show how many questions its member has.
pub data Match { subject: Text, member: Text, stand: Stand, is_held: Bool, link: Link? }

pub data AlsoAsked { matches: List<Match>, more: Size }

const max_shown = 3

// A question that's waiting, on the open paper or held, and that the reader may open.
data Current { filed: Filed, is_held: Bool }

// Questions share a group just if they share that topic. Numbers are far quicker to compare.
data Known { id: QuestionId, shown: Match, subject_group: Size?, text_group: Size? }

// Every question that one reader could be shown as a match, in the order that they're listed.
pub type Finder { known: List<Known> }

// `questions` has all the current ones that this user may open.
pub fn Finder.new(db: State, user: User, questions: [Filed]) -> Finder {
  current = questions
    .map(filed => Current { filed, is_held: access.hold(db, user, filed.id) is not none })
    .sorted_by(it => (it.filed.question.submitted_at, it.filed.id))
  (by_subject, by_text) = (groups(current, :subject), groups(current, :text))
  known = current.map(it => Known {
    id: it.filed.id,
    shown: describe(db, it),
    subject_group: by_subject.get(it.filed.id),
    text_group: by_text.get(it.filed.id),
  })

  Finder { known: known.sorted_by(it => not it.shown.is_held) }
}

// Returns none if that question has no match.
pub fn Finder.also_asked(self, id: QuestionId) -> AlsoAsked? {
  own_at = try @known.find_where(it => it.id == id)
  (subject_group, text_group) = (try @known[own_at].subject_group, try @known[own_at].text_group)
  var matches = List<Match>(), more: Size = 0
  for at, other in @known {
    if at != own_at and (other.subject_group == subject_group or other.text_group == text_group) {
      if matches.size < max_shown { matches.push(other.shown) } else { more += 1 }
    }
  }

  if matches.is_empty() { none } else { AlsoAsked { matches, more } }
}

// A group's number is the position of the first current question that has its topic.
fn groups(current: [Current], part: Part) -> Map<QuestionId, Size> {
  var firsts = Map<Topic, Size>(), by_id = Map<QuestionId, Size>()
  for at, it in current {
    by_id[it.filed.id] = firsts.get_or_insert(topics.of(it.filed.question.wording, part), at)
  }

  by_id
}

fn describe(db: State, current: Current) -> Match {
  Filed { id, question } = current.filed
  place = record.last_place(db, id)
  stand = stand_of(db, place, question.is_withdrawn)
  Match {
    subject: question.wording.subject,
    member: db.people.get(id.0)?.profile.name else panic("nobody who has asked is removed"),
    stand,
    is_held: current.is_held and stand is not :answered,
    link: place.map(it => Link.on_paper(it)),
  }
}

// A question can only be answered at its last place.
fn stand_of(db: State, last_place: Place?, is_withdrawn: Bool) -> Stand {
  if last_place is some(place) and db.answers.has(place.key()) { return :answered }
  if is_withdrawn { return :withdrawn }
  if last_place is some(place) and not db.closings.has(place.paper) { :listed } else { :waiting }
}

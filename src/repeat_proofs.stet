// What the claims in repeats.stet are stated with. None of this is built.
part of repeats

// "Also asked" lists at least one question and at most three, and each is a match for `id`.
pub spec fn shows_only_matches(db: State, id: QuestionId, also_asked: AlsoAsked?) -> Bool {
  opaque
  found = also_asked else return true
  1 <= found.matches.size <= 3
    and if brief.record_is_true(db) {
      every shown in found.matches {
        any other: QuestionId {
          brief.is_match(db, id, other) and describes(db, shown, other)
        }
      }
    }
}

spec fn describes(db: State, shown: Match, id: QuestionId) -> Bool {
  opaque
  brief.question(db, id) is some(asked)
    and shown.subject == asked.wording.subject
    and db.people.row(id.0) is some(person)
    and shown.member == person.profile.name
    and (not shown.is_held or db.holds.row(id) is not none)
    and is_link_to(db, id, shown.link)
}

spec fn is_link_to(db: State, id: QuestionId, link: Link?) -> Bool {
  match link {
    some(:written(number)) => brief.is_sent_as(db, id, number)
    some(:on_paper(place)) => brief.is_last_place(db, id, place) and not brief.was_sent(db, id)
    none => not brief.was_published(db, id) and not brief.was_sent(db, id)
  }
}

spec fn topic_of(db: State, id: QuestionId, part: Part) -> Topic? {
  opaque
  topics.known_topic((try brief.question(db, id)).wording, part)
}

spec fn all_have(db: State, ids: [QuestionId], topic: Topic) -> Bool {
  every id in ids { topic_of(db, id, topic.part()) == topic }
}

spec fn are_current(db: State, current: [Current]) -> Bool {
  every it in current {
    brief.question(db, it.filed.id) == it.filed.question
      and brief.counts(db, it.filed.id)
      and (not it.has_hold or db.holds.row(it.filed.id) is not none)
  }
}

spec fn miss_none(db: State, current: [Current]) -> Bool {
  every id: QuestionId {
    if brief.question(db, id) is some(question)
        and (brief.is_waiting(db, id, question) or db.holds.row(id) is not none) {
      current.any(it => it.filed.id == id)
    }
  }
}

spec fn share(db: State, a: QuestionId, b: QuestionId, part: Part) -> Bool {
  topic_of(db, a, part) is some(topic) and topic_of(db, b, part) == topic
}

// Each question shares that part's topic with the current one that its group is numbered after.
spec fn are_true_groups(
  db: State,
  current: [Current],
  part: Part,
  by_id: Map<QuestionId, Size>,
) -> Bool {
  if are_current(db, current) and brief.record_is_true(db) {
    every id, first in by_id {
      first < current.size and share(db, id, current[first].filed.id, part)
    }
  }
}

// Each question that it knows counts, and is only in a group with others that share its topic.
pub spec fn Finder.is_sound(self, db: State) -> Bool {
  opaque
  if brief.record_is_true(db) {
    (every it in @known { brief.counts(db, it.id) and describes(db, it.shown, it.id) })
      and every a in @known {
        every b in @known {
          (if a.subject_group is not none and a.subject_group == b.subject_group {
            share(db, a.id, b.id, :subject)
          })
            and (if a.text_group is not none and a.text_group == b.text_group {
              share(db, a.id, b.id, :text)
            })
        }
      }
  }
}

// Whether a search for the first question would come upon the second.
spec fn Finder.links(self, id: QuestionId, other_id: QuestionId) -> Bool {
  opaque
  @known.any(it => it.id == id) and every own in @known {
    if own.id == id {
      own.subject_group is some(subject_group)
        and own.text_group is some(text_group)
        and @known.any(it => it.id == other_id and it.is_in(subject_group, text_group))
    }
  }
}

pub spec fn Finder.finds_held(self, db: State) -> Bool {
  opaque
  every id: QuestionId {
    every held_id: QuestionId {
      if brief.is_waiting_copy(db, id, held_id) { @links(id, held_id) }
    }
  }
}

// What the clerk can rely on: only matches are shown, and a held question's copy always has some.
pub spec fn serves_clerk(db: State, id: QuestionId, also_asked: AlsoAsked?) -> Bool {
  shows_only_matches(db, id, also_asked)
    and (also_asked is not none or not brief.repeats_a_held_question(db, id))
}

pub spec fn has_all_current(db: State, questions: [Filed]) -> Bool {
  every id: QuestionId {
    if brief.question(db, id) is some(question)
        and (brief.is_waiting(db, id, question) or db.holds.row(id) is not none) {
      questions.has(Filed { id, question })
    }
  }
}

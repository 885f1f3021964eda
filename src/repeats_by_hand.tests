// Plays the chamber at random against the real server, and compares each "Also asked" with what a
// clerk would find by reading every question.
import calls { Edit, Seen }
import random
import server/scenarios { TestClient, wait }
import ./callers { id_of, joined }
import ./chamber {
  answer, answer_in_writing, close_paper, holdable, open_chamber, publish, remove_written,
  reopen_paper, set_up,
}
import ./main { play }
import ./model { Place, QuestionText, Subject, Wording }
import ./repeats { AlsoAsked, Link, Match, MatchLabel }
import ./pool
import ./questions
import ./requests
import ./proposals

with scenarios

// `subject` and `text` say which words were meant, however they were typed.
data Meaning { office: Int, subject: Size, text: Size }

data Slip {
  asker: Size,
  serial: Int,
  meaning: Meaning,
  wording: Wording,
  place: Place? = none,
  sent_as: Int? = none,
  is_listed: Bool = false,
  is_answered: Bool = false,
  is_held: Bool = false,
  is_withdrawn: Bool = false,
}

const names: List<Text> = ["ann", "ben"]

fn Slip.is_waiting(self) -> Bool {
  not (@is_listed or @is_answered or @is_withdrawn) and @sent_as is none
}

fn Slip.is_left_on(self, paper: Int) -> Bool {
  @place?.paper == paper and not @is_answered and @sent_as is none
}

// `reader` is a member's position, or none for the clerk.
fn by_hand(slips: [Slip], asked: Slip, reader: Size?) -> List<Match> {
  var found = List<((Int, Int, Int), Match)>()
  for age, other in slips {
    (a, b) = (asked.meaning, other.meaning)
    if (other.asker, other.serial) == (asked.asker, asked.serial) { continue }
    if a.office != b.office or (a.subject != b.subject and a.text != b.text) { continue }

    may_open = reader is none or reader == other.asker
    if not may_open and other.place is none and other.sent_as is none { continue }
    is_held = may_open and other.is_held and not other.is_answered
    if other.is_withdrawn and not other.is_answered and not is_held { continue }

    // Held, then still to be asked or sent, then written, and then on papers.
    is_to_come = may_open and not other.is_answered and other.sent_as is none
    order: (Int, Int, Int) = if is_held {
      (0, age, 0)
    } else if is_to_come {
      (1, age, 0)
    } else if other.sent_as is some(number) {
      (2, -number, 0)
    } else {
      place = other.place else panic("it was published")
      (3, -place.paper, place.number)
    }

    found.push(
      (
        order,
        Match {
          subject: other.wording.subject,
          member: names[other.asker],
          stand: label_of(other),
          is_held,
          link: if other.sent_as is some(number) {
            Link.written(number)
          } else {
            other.place.map(it => Link.on_paper(it))
          },
        },
      )
    )
  }

  found.sorted_by(((order, _)) => order).map(((_, shown)) => shown)
}

fn label_of(slip: Slip) -> MatchLabel {
  if slip.is_answered { return :answered }
  if slip.is_withdrawn { return :withdrawn }
  if slip.sent_as is not none { return :awaited }
  if slip.is_listed { :listed } else { :waiting }
}

fn expect_matches(also_asked: AlsoAsked?, expected: [Match]) {
  expect (also_asked is none) == expected.is_empty()
  AlsoAsked { matches, more } = also_asked else return
  expect matches == expected[..min(3, expected.size)] and matches.size + more == expected.size
}

type Chamber {
  clerk: TestClient,
  members: List<TestClient>,
  ids: List<Text>,
  rng: random.Rng,
  slips: List<Slip> = [],
  papers: Int = 0,
}

fn Chamber.position(self, id: (Text, Int)) -> Size {
  @slips.find_where(it => (copy @ids[it.asker], it.serial) == id) else panic("it wasn't asked")
}

fn Chamber.compare(self) {
  for pooled in @clerk.send(Server.pool.list()) {
    slip = @slips[@position(pooled.entry.question_id)]
    expect_matches(pooled.also_asked, by_hand(@slips, slip, none))
  }

  for reader, member in @members {
    desk = member.send(Server.questions.desk())
    expect desk.waiting.size == @slips.count(it => it.asker == reader and it.is_waiting())
    expect (desk.listed + desk.sent + desk.finished).all(it => it.also_asked is none)
    for own in desk.waiting {
      slip = @slips[@position((@ids[reader], own.version.serial))]
      expect_matches(own.also_asked, by_hand(@slips, slip, reader))
    }
  }
}

// Subjects and texts are drawn from the same words, so that a mix-up of the two would show.
fn Chamber.draw_wording(edit self) -> (Meaning, Wording) {
  meaning = Meaning { office: 1 + @rng.below(2), subject: @rng.below(4), text: @rng.below(4) }
  subject = Subject.of(@typed(meaning.subject)) else never
  text = QuestionText.of(@typed(meaning.text)) else never
  (meaning, Wording { minister_id: meaning.office, subject, text })
}

fn Chamber.typed(edit self, words: Size) -> Text {
  match @rng.below(4) {
    0 => "Ferry to Ísland {words}"
    1 => "FERRY TO ÍSLAND {words}"
    2 => "\u{2060}Fer\u{ad}ry \u{200b} to Ís\u{feff}land {words}\u{e0041}"
    else => " ferry  to ísland {words} "
  }
}

fn Chamber.submit(edit self) {
  (asker, (meaning, wording)) = (@rng.below(2), @draw_wording())
  wait(1s)  // so that the slips are in order of age
  @members[asker].send(Server.questions.submit(wording))
  serial = @slips.count(it => it.asker == asker) + 1
  @slips.push(Slip { asker, serial, meaning, wording })
}

type Step = reword | hold_or_release | withdraw | send | answer

// Does nothing if that step isn't open to that question.
fn Chamber.act_on(edit self, at: Size, step: Step) {
  var slip = copy @slips[at]
  member = copy @members[slip.asker]
  id = (copy @ids[slip.asker], slip.serial)
  pooled = @clerk.send(Server.pool.list())
  pool_at = pooled.find_where(it => it.entry.question_id == id)
  match (step, pool_at) {
    (:reword, some(_)) if slip.place is none => {
      (meaning, wording) = @draw_wording()
      _ = member.send(Server.questions.reword(slip.serial, Edit.of(slip.wording, wording)))
      (slip.meaning, slip.wording) = (meaning, wording)
    }
    (:hold_or_release, some(row)) => {
      if pooled[row].ruling is some(ruling) {
        @clerk.send(Server.pool.release(Seen.of(ruling)))
      } else {
        @clerk.send(Server.pool.hold(holdable(@clerk, row), "Out of order"))
      }

      slip.is_held = not slip.is_held
    }
    (:withdraw, _) if not (slip.is_answered or slip.is_withdrawn) => {
      desk = member.send(Server.questions.desk())
      own = (desk.waiting + desk.listed + desk.sent).filter(it => it.version.serial == slip.serial)
      member.send(Server.questions.withdraw(Seen.of(own[0].version)))
      slip.is_withdrawn = true
    }
    (:send, some(row)) if not slip.is_held => {
      member.send(Server.questions.set_in_writing(slip.serial, true))
      slip.sent_as = @clerk.send(Server.requests.send(Seen.of(pooled[row].entry)))
    }
    (:answer, _) => if slip.sent_as is some(number) and not slip.is_withdrawn {
      if slip.is_answered {
        remove_written(@clerk, number)
      } else {
        answer_in_writing(@clerk, number, "Yes.")
      }

      slip.is_answered = not slip.is_answered
    }
    else => {}
  }

  @slips[at] = slip
}

// Closes the open paper, with about half of it answered, or else reopens it or publishes the next.
fn Chamber.sit(edit self) {
  if @slips.any(it => it.is_listed) {
    for at in 0..@slips.size {
      if @slips[at].is_listed and @rng.below(2) == 0 {
        answer(@clerk, @papers, @slips[at].place?.number else never)
        @slips[at].is_answered = true
      }

      @slips[at].is_listed = false
    }

    close_paper(@clerk, @papers)
  } else if @slips.any(it => it.is_left_on(@papers)) and @rng.below(2) == 0 {
    // This is the only way for a held question to be answered, so some are held first.
    for at in 0..@slips.size {
      if not @slips[at].is_left_on(@papers) { continue }
      if @rng.below(2) == 0 { @act_on(at, :hold_or_release) }
      @slips[at].is_listed = true
    }

    reopen_paper(@clerk, @papers)
  } else if @slips.any(it => it.is_waiting() and not it.is_held) {
    sitting = set_up(@clerk)
    @papers += 1
    for number, entry in @clerk.send(Server.proposals.show(sitting)).draft.entries {
      at = @position(entry.question_id)
      @slips[at].place = Place { paper: @papers, number: number + 1 }
      @slips[at].is_listed = true
    }

    publish(@clerk, sitting)
  }
}

test "each mark is the one that a clerk would find by hand" {
  set_time_limit(2m)
  seed = each(1..=12)
  play(() => {
    (clerk, members) = (open_chamber(), names.map(name => joined(name)))
    ids = names.map(name => id_of(clerk, name))
    var chamber = Chamber { clerk, members, ids, rng: random.new(seed) }
    for _ in 0..25 {
      chamber.submit()
      for _ in 0..3 {
        // It's usually a recent one, since the older ones are mostly finished with.
        at = max(chamber.rng.below(chamber.slips.size), chamber.rng.below(chamber.slips.size))
        step = Step.all[chamber.rng.below(Step.all.size)]
        chamber.act_on(at, step)
        chamber.compare()
      }

      if chamber.rng.below(2) == 0 { chamber.sit() }
      chamber.compare()
    }
  })
}

// The rows that the server saves. A form shows the message that follows each `where`.
import time
import ./roles { Role }

// ## People

pub type Name = Text
  where not it.is_blank() and it.char_count() <= 100, "Enter a name of up to 100 characters."

pub type Constituency = Text where it.char_count() <= 100, "Keep it to 100 characters."

// How a person is named on a paper.
pub data Profile { name: Name, constituency: Constituency = "" }

// `role` and `has_left` follow the person's account, so that the rules can read them.
pub data Person { profile: Profile, role: Role, has_left: Bool = false }

pub fn Person.is_serving_member(self) -> Bool { @role is :member and not @has_left }

// ## Ministers

pub type Office = Text
  where not it.is_blank() and it.char_count() <= 100, "Enter an office of up to 100 characters."

// An office, such as Minister for Health, and whoever holds it.
pub data Post { office: Office, holder: Name }

pub data Minister { post: Post, is_retired: Bool = false }

// ## Questions

pub type Subject = Text
  where not it.is_blank() and it.char_count() <= 80, "Give a subject of up to 80 characters."

pub type QuestionText = Text
  where not it.is_blank() and it.char_count() <= 1_000,
    "Write your question, in up to 1,000 characters."

pub data Wording { minister_id: Int, subject: Subject, text: QuestionText }

// A member's id and a serial. Each member's serials run from 1, so that they say nothing about how
// many questions the others have.
pub type QuestionId = (Text, Int)

// A lower `rank` is asked sooner. Ranks are only compared between one member's questions.
pub data Question {
  wording: Wording,
  submitted_at: Moment,
  rank: Int,
  is_withdrawn: Bool = false,
  in_writing: Bool = false,  // Its member has asked for a written answer.
}

pub type Reason = Text
  where not it.is_blank() and it.char_count() <= 500, "Give a reason of up to 500 characters."

// The clerk is keeping a question off the paper. If it `is_reworded`, its member has changed it
// since.
pub data Hold { reason: Reason, is_reworded: Bool = false }

// ## Sittings

pub type Places = Int where 1 <= it <= 60, "Choose from 1 to 60 places."

// A sitting whose paper hasn't been published yet.
pub data Sitting { plan: Plan }

pub data Plan { date: time.Date, places: Places, minister_ids: List<Int> }

// ## Papers

// A question as it stands on a paper, with the names as they were at the time.
pub data Printed { member: Profile, minister: Post, subject: Subject, text: QuestionText }

pub data Entry { question_id: QuestionId, printed: Printed }

// A paper as it was published, which never changes. Its entries are numbered from 1, in order.
pub data Paper { plan: Plan, attending: List<Post>, published_at: Moment, entries: List<Entry> }

// One numbered question on one paper.
pub data Place { paper: Int, number: Int }

pub fn Place.key(self) -> (Int, Int) { (@paper, @number) }

// ## What becomes of a paper
// These are kept beside it, by its number or by a question's place.

pub type AnswerText = Text
  where not it.is_blank() and it.char_count() <= 5_000,
    "Give the answer, in up to 5,000 characters."

pub data Answer {
  member_id: Text,
  text: AnswerText,
  corrected_on: time.Date? = none,   // the day of the latest change since it went on the record
  predates_reopening: Bool = false,  // Its paper was closed with it, and has since been reopened.

  // Who held the office when it was recorded. An earlier release didn't save that, and its answers
  // go by the name that's printed with the question.
  holder: Name? = none,
}

// An answer that was on the record has been removed, and no other has been recorded in its place.
pub data Removal { on: time.Date }

// If it's `after_closing`, the question was withdrawn from the pool, while its paper was closed.
pub data Withdrawal { on: time.Date, after_closing: Bool = false }

// Its day says whether the sitting was called off (see call_offs.stet).
pub data Closing { on: time.Date }

// ## Written questions

// A question as it was sent for a written answer, which never changes.
pub data Written { entry: Entry, minister_id: Int, sent_on: time.Date, due_on: time.Date }

// It's on the record as soon as it's saved.
pub data WrittenAnswer {
  text: AnswerText,
  received_on: time.Date,
  holder: Name,                     // who held the office when it was recorded
  corrected_on: time.Date? = none,  // the day of the latest change
}

pub data WrittenWithdrawal { on: time.Date }

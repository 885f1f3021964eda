// What two questions have to share in order to match.
import unicode
import ./model { Entry, Paper, QuestionId, Wording, Written }

pub type Part = subject | text

// An office, and the plain words of a question's subject or else of its text. This is an index's
// key, so it can't hold a Part.
pub data Topic { minister_id: Int, is_subject: Bool, words: Text }

Topic is Ordered

pub spec fn Topic.part(self) -> Part {
  if @is_subject { :subject } else { :text }
}

// A paper has many questions, so its index has to say which it means.
pub type EntryTopic = (Topic, QuestionId)

pub fn of(wording: Wording, part: Part) -> Topic {
  claim known_topic(wording, part) == result

  Topic {
    minister_id: wording.minister_id,
    is_subject: part is :subject,
    words: plain(if part is :subject { wording.subject } else { wording.text }),
  }
}

// An entry names its office as it was called then. No two offices share a name, so the paper's own
// heading gives its id, and the private question needn't be opened.
pub fn printed_wording(paper: Paper, entry: Entry) -> Wording? {
  minister_id = try paper.plan.minister_ids.get(try paper.attending.find(entry.printed.minister))
  Wording { minister_id, subject: entry.printed.subject, text: entry.printed.text }
}

pub spec fn is_key_of(paper: Paper, entry: Entry, key: EntryTopic) -> Bool {
  (topic, id) = key
  printed_wording(paper, entry) is some(wording)
    and id == entry.question_id
    and (known_topic(wording, :subject) == topic or known_topic(wording, :text) == topic)
}

pub fn sent_wording(written: Written) -> Wording {
  printed = written.entry.printed
  Wording { minister_id: written.minister_id, subject: printed.subject, text: printed.text }
}

// The words without their invisible characters, capitals or extra spaces. The first have to go
// before the others, since one can stand between two spaces, or between a letter and its accent.
pub fn plain(words: Str) -> Text {
  visible = unicode.split_where(words, unicode.is_default_ignorable).join("")
  spaced = unicode.words(visible).join(" ")
  key = unicode.name_key(spaced)

  // That triples a few musical symbols, and a question whose topic didn't fit in an index's 8,192
  // bytes would stop its paper. A simple folding never takes more than four bytes for a character.
  if key.size <= 6_000 { key } else { unicode.fold_simple(spaced) }
}

// For proofs, which can't tell that `plain` always returns. To them this is none if it doesn't.
pub fn known_plain(words: Str) -> Text? { plain(words) }

pub spec fn known_topic(wording: Wording, part: Part) -> Topic? {
  words = try known_plain(if part is :subject { wording.subject } else { wording.text })
  Topic { minister_id: wording.minister_id, is_subject: part is :subject, words }
}

test plain {
  "  Is  Dr\tLee\r\nqualified? " => "is dr lee qualified?"
  "Dr\u{a0}Lee"                  => "dr lee"
  "TÓRSHAVN"                     => "tórshavn"
  "To\u{301}rshavn"              => "tórshavn"
  "Straße"                       => "strasse"
  "Bed s."                       => "bed s."
}

// What two questions have to share in order to match.
import unicode
import ./model { Entry, Paper, QuestionId, Wording, Written }

pub type Part = subject | text

// An office's id, a Part's number and that part's plain words. It's a tuple so that it can be a
// key.
pub type Topic = (Int, Int, Text)

// A Topic and then a QuestionId. A paper has many questions, so its index has to say which it
// means.
pub type EntryTopic = (Int, Int, Text, Text, Int)

pub fn with_id(topic: Topic, id: QuestionId) -> EntryTopic {
  (topic.0, topic.1, topic.2, id.0, id.1)
}

pub fn id_in(key: EntryTopic) -> QuestionId { (key.3, key.4) }

pub fn of(wording: Wording, part: Part) -> Topic {
  claim known_topic(wording, part) == result

  (
    wording.minister_id,
    Int(part),
    plain(if part is :subject { wording.subject } else { wording.text }),
  )
}

// An entry names its office as it was called then. No two offices share a name, so the paper's own
// heading gives its id, and the private question needn't be opened.
pub fn printed_wording(paper: Paper, entry: Entry) -> Wording? {
  minister_id = try paper.plan.minister_ids.get(try paper.attending.find(entry.printed.minister))
  Wording { minister_id, subject: entry.printed.subject, text: entry.printed.text }
}

pub spec fn is_key_of(paper: Paper, entry: Entry, key: EntryTopic) -> Bool {
  topic = (key.0, key.1, key.2)
  printed_wording(paper, entry) is some(wording)
    and id_in(key) == entry.question_id
    and (known_topic(wording, :subject) == topic or known_topic(wording, :text) == topic)
}

pub fn sent_wording(written: Written) -> Wording {
  printed = written.entry.printed
  Wording { minister_id: written.minister_id, subject: printed.subject, text: printed.text }
}

// The words without their invisible characters, capitals or extra spaces. The first have to go
// before the others, since one can stand between two spaces, or between a letter and its accent.
pub fn plain(words: Str) -> Text {
  visible = unicode.split_where(words, unicode.is_default_ignorable).join("")
  spaced = unicode.words(visible).join(" ")
  key = unicode.name_key(spaced)

  // That triples a few musical symbols, and a question whose topic didn't fit in an index's 8,192
  // bytes would stop its paper. A simple folding never takes more than four bytes for a character.
  if key.size <= 6_000 { key } else { unicode.fold_simple(spaced) }
}

// For proofs, which can't tell that `plain` always returns. To them this is none if it doesn't.
pub fn known_plain(words: Str) -> Text? { plain(words) }

pub spec fn known_topic(wording: Wording, part: Part) -> Topic? {
  words = if part is :subject { wording.subject } else { wording.text }
  (wording.minister_id, Int(part), try known_plain(words))
}

test plain {
  "  Is  Dr\tLee\r\nqualified? " => "is dr lee qualified?"
  "Dr\u{a0}Lee"                  => "dr lee"
  "TÓRSHAVN"                     => "tórshavn"
  "To\u{301}rshavn"              => "tórshavn"
  "Straße"                       => "strasse"
  "Bed s."                       => "bed s."
}

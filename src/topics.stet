// What two questions have to share in order to match.
import unicode
import ./model { Wording }

pub type Part = subject | text

// An office's id, a Part's number and that part's plain words. It's a tuple so that it can be a
// key.
pub type Topic = (Int, Int, Text)

pub fn of(wording: Wording, part: Part) -> Topic {
  (
    wording.minister_id,
    Int(part),
    plain(if part is :subject { wording.subject } else { wording.text }),
  )
}

// The words without their capitals or extra spaces.
pub fn plain(words: Str) -> Text { unicode.name_key(unicode.words(words).join(" ")) }

test plain {
  "  Is  Dr\tLee\r\nqualified? " => "is dr lee qualified?"
  "Dr\u{a0}Lee"                  => "dr lee"
  "TÓRSHAVN"                     => "tórshavn"
  "To\u{301}rshavn"              => "tórshavn"
  "Bed s."                       => "bed s."
}

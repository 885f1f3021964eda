// Default_Ignorable_Code_Point, as Unicode 17 lists it, so that the library isn't its own judge.
const ignorable: List<(Int, Int)> = [
  (0xad, 0xad),
  (0x34f, 0x34f),
  (0x61c, 0x61c),
  (0x115f, 0x1160),
  (0x17b4, 0x17b5),
  (0x180b, 0x180f),
  (0x200b, 0x200f),
  (0x202a, 0x202e),
  (0x2060, 0x206f),
  (0x3164, 0x3164),
  (0xfe00, 0xfe0f),
  (0xfeff, 0xfeff),
  (0xffa0, 0xffa0),
  (0xfff0, 0xfff8),
  (0x1bca0, 0x1bca3),
  (0x1d173, 0x1d17a),
  (0xe0000, 0xe0fff),
]

// The words, with that character before, between and after all of theirs.
fn riddled(words: Str, code: Int) -> Text {
  hidden = "{Char.of(code) else never}"
  var text = copy hidden
  for c in words.chars { text.add("{c}{hidden}") }
  text
}

test "no default-ignorable character changes a topic, wherever it is" (drawn: Text) {
  for (first, last) in ignorable {
    for code in [first, last] { expect plain(riddled(drawn, code)) == plain(drawn) }
  }
}

test "every default-ignorable character is ignored, even among spaces or before an accent" {
  for (first, last) in ignorable {
    for code in first..=last {
      expect plain(riddled(" To\u{301}rshavn  ferry? ", code)) == "tórshavn ferry?"
    }
  }
}

test "every other character counts" {
  set_time_limit(2m)
  for code in 0..=0x10ffff {
    c = Char.of(code) else continue
    if not ignorable.any(((first, last)) => first <= code <= last) { expect plain("a{c}b") != "ab" }
  }
}

// However a name or a country is typed or pasted, the report is the same.
import ./test_helpers/printouts { printed, printed_section }

// Each letter in the ways that it may be typed, the plainest first. No two rows are one letter.
table Letter | forms: Str {
  i          | "i I İ ı I\u{307} i\u{307}"
  i_acute    | "í Í i\u{301} I\u{301} ı\u{301}"
  s          | "s S"
  s_hook     | "ş Ş s\u{327}"
  z          | "z Z"
  z_dot      | "ż Ż Z\u{307}"
  sigma      | "σ Σ ς"
  hyphen     | "-"
  quote      | "'"
  curled     | "’"
}

// The soft hyphen, joiners, direction marks, a variation selector, a byte order mark and a tag.
const invisible = "\u{AD}\u{34F}\u{61C}\u{180E}\u{200B}\u{200C}\u{200D}\u{200E}\u{200F}\u{202A}"
  + "\u{202C}\u{202E}\u{2060}\u{2066}\u{2069}\u{FE0F}\u{FEFF}\u{FFF9}\u{E0020}"

data Keystroke { letter: Letter, form: u8, starts_word: Bool, pasted: u8? }

fn Keystroke.mark(self) -> Text {
  marks = invisible.char_list()
  if @pasted is some(at) { "{marks[Int(at) % marks.size]}" } else { "" }
}

fn plain(keys: [Keystroke]) -> Text {
  keys.map(key => "{if key.starts_word { " " } else { "" }}{key.letter.forms.cut(' ').0}").join("")
}

// The same letters in any of their forms, with marks inside them, around them and between spaces.
fn retyped(keys: [Keystroke]) -> Text {
  var text = ""
  for key in keys {
    if key.starts_word { text.add(" {key.mark()} ") }
    text.add(key.mark())
    forms = key.letter.forms.words().list()
    for c in forms[Int(key.form) % forms.size].chars { text.add("{c}{key.mark()}") }
  }

  text
}

fn dossier_with(first: Str, again: Str) -> List<Text> {
  [
    "origin: {first}; document a 1950:; firsthand 1920..1940 owner: {first}",
    "firsthand 1930 holder: {first}; firsthand 1930 sighting: {first}",
    "origin: {again}; document b 1965:; firsthand 1920..1940 owner: {again}",
    "firsthand 1940 sale: {again} -> Bo; firsthand 1930 loan: ? -> {again}",
    "firsthand 1930 publication: {again}; firsthand 1965 location: {again}",
  ]
}

test "case, Turkish letters and invisible marks make no other name or country" (
  keys: [Keystroke; 4],
) {
  expected = printed(dossier_with(plain(keys), plain(keys)), "1970")
  expect expected.contains("\n  Not shown.\n")
  expect printed(dossier_with(plain(keys), retyped(keys)), "1970") == expected
}

test "the first spelling is printed without its invisible marks" (keys: [Keystroke; 4]) {
  unmarked = keys.map(key => Keystroke { ..key, pasted: none })
  expect printed(dossier_with(retyped(keys), plain(keys)), "1970")
    == printed(dossier_with(retyped(unmarked), plain(keys)), "1970")
}

test "other accents and punctuation make another spelling" (one: Keystroke, other: Keystroke) {
  documents: List<Text> = [
    "origin: {retyped([one])}; document a 1965:; firsthand 1965 location: {retyped([other])}",
  ]

  verdict = printed_section(documents, "ABROAD BEFORE 1970", "1970")[1]
  expect (verdict == "  Not shown.") == (one.letter == other.letter)
}

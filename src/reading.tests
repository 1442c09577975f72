import ./dossier { Dossier }

test "an origin may stand anywhere, and a repeat counts once" {
  dossier = Dossier.parse("""
    origin: Italy
    object: Head
    document letter 1931:
    firsthand 1920 location: GREECE
    origin: greece
    firsthand 1931 location: italy
    origin: ITALY
    """)

  expect dossier.origins == ["Italy", "GREECE"]
  expect dossier.mentions.map(mention => mention.event) == [:location("GREECE"), :location("Italy")]
}

expect Dossier.parse("\u{FEFF}object: Head\r\ndocument a 1931: A\r\n").object == "Head"

fn complaint(input: [u8]) -> Text {
  _ = Dossier.parse(input.replace("; ", "\n")) catch e { return "{e.line_number}: {e.message}" }
  "accepted"
}

test complaint {
  ""                                       => "1: 'object: NAME' is missing"
  [10, 255]                                => "2: the line isn't UTF-8"
  "object:"                                => "1: the object needs a name"
  "object: A; object: B"                   => "2: a dossier is about only one object"
  "object: A; cites: a"                    => "2: a 'document' line has to come before this"
  "object: A; document a:; document a:"    => "3: there's already a document 'a'"
  "object: A; document a:; ; cites: b"     => "4: there's no document 'b'"
  "document a:; firsthand 1931 owner: Ana" => "2: 'a' needs a date, since it has a mention"
}

test "a document can't speak for a time after it was written" {
  start = "object: A; document a 1950-03:"
  expect complaint("{start}; firsthand 1949..1950 loan: Ana -> Bo") == "accepted"
  expect complaint("{start}; firsthand 1949..1950-04 loan: Ana -> Bo")
    == "3: a document of 1950-03 can't be evidence for 1950-04"
}

test "a country has no comma, even if an owner of that name does" {
  start = "object: A; document a 1950:; firsthand 1930 owner: Rome, Italy"
  country = each("Italy, Greece", "Rome, Italy", "Italy,", ",")
  line = each("origin", "firsthand 1930 location", "secondhand 1920..1930 location")
  expect complaint("{start}; {line}: {country}")
    == "4: '{country}' has a comma: give one country on a line"
}

table Break           | text: Str {
  lf                  | "\n"
  cr_lf               | "\r\n"
  cr                  | "\r"
  vertical_tab        | "\u{B}"
  form_feed           | "\u{C}"
  next_line           | "\u{85}"
  line_separator      | "\u{2028}"
  paragraph_separator | "\u{2029}"
}

type Filling = empty | comment | document

// These share bytes with a break, or are next to one in Unicode, but end no line.
const near_breaks = "Å…\u{E}\u{1E}\u{84}\u{86}\u{2027}\u{202A}\u{2128}"

test "each break ends one line, and nothing else does" (drawn: List<(Filling, Break)>) {
  var input = "object: Head\n", ids = List<Text>(), line_count = 1
  for at, (filling, ending) in drawn {
    id = at.zero_pad(9)
    match filling {
      :empty => {}
      :comment => input.add("# A note")
      :document => {
        input.add("document {id}: {near_breaks}")
        ids.push(id)
      }
    }

    completes_cr_lf = input.ends_with("\r") and ending == :lf
    if not completes_cr_lf { line_count += 1 }
    input.add(ending.text)
  }

  documents = Dossier.parse(input).documents
  expect documents.map(document => document.id) == ids
  expect documents.all(document => document.title == near_breaks)
  expect complaint(input + "nonsense") == "{line_count + 1}: the line has no ':'"
  expect complaint(concat([input, [0x85]])) == "{line_count + 1}: the line isn't UTF-8"
}

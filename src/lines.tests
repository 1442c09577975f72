fn parse_alone(text: Str) -> Line {
  var vocabulary = Vocabulary()
  parse(text, edit vocabulary)
}

test "every kind of event reads back as it was written" {
  text = each(
    "owner: Ana",
    "holder: Bo",
    "sale: Ana -> Bo",
    "gift: ? -> Bo",
    "bequest: Ana -> ?",
    "sale: ? -> ?",
    "loan: Ana -> Bo",
    "location: Italy",
    "publication: Heads: A Survey, #4",
    "sighting: Rome",
    "owner: Hale, Edward",
    "holder: Weiss, Roux & Co.",
    "sale: Rossi, Ana -> Hale, Edward",
    "loan: Hale, Edward -> City Museum, Rome",
    "sighting: Rome, Italy",
  )

  expect parse_alone("firsthand 1931 {text}") is :mention(true, _, event) and event.label() == text
}

expect parse_alone(each("", " \t", "  # owner: Ana")) == :blank
expect parse_alone("cites: a , b") == :cites(["a", "b"])
expect parse_alone("document a: A lost letter") == :document("a", none, "A lost letter")
expect parse_alone("secondhand 1920..1931 owner: Ana") is :mention(false, _, _)

test "case and spacing don't make a new name" {
  var vocabulary = Vocabulary()
  _ = parse("firsthand 1931 owner: Émile Roux", edit vocabulary)
  expect parse("firsthand 1931 owner:  éMILE \t roux", edit vocabulary)
    is :mention(_, _, :owner("Émile Roux"))
}

test "countries are matched as names are, but don't respell them" {
  var vocabulary = Vocabulary()
  _ = parse("firsthand 1931 location: SAN MARINO", edit vocabulary)
  expect parse("firsthand 1931 location: san \t marino", edit vocabulary)
    is :mention(_, _, :location("SAN MARINO"))
  expect parse("firsthand 1931 owner: San Marino", edit vocabulary)
    is :mention(_, _, :owner("San Marino"))
}

test "a line that can't be understood is refused" {
  text = each(
    "object",
    "title: x",
    "origin:",
    "origin: ?",
    "document: x",
    "document a,b 1931: x",
    "document a 31: x",
    "cites:",
    "cites: a b",
    "1931 owner: Ana",
    "firsthand 1931 owner:",
    "firsthand 1931 owner: ?",
    "firsthand 1931 owner: \u{200B}",
    "firsthand 1931 location: ?\u{200E}",
    "firsthand 1931 sale: Işık -> IŞIK",
    "firsthand 1931 owner: Ana -> Bo",
    "firsthand 1931 location:",
    "firsthand 1931 location: ?",
    "firsthand 1931 location: Italy -> France",
    "firsthand 1931 theft: Ana",
    "firsthand 1931 sale: Ana",
    "firsthand 1931 sale: Ana ->",
    "firsthand 1931 sale: Ana -> ana",
    "firsthand 1931 loan: Ana -> Bo -> Cy",
    "firsthand 1932..1931 owner: Ana",
    "firsthand 1930..1935 sale: Ana -> Bo",
  )

  expect parse_alone(text) fails Mistake { .. }
}

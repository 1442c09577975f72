import ./test_helpers/samples { dossier_of }

// The grade, and the documents of the mentions that earn it.
fn verdict(documents: Str, cutoff: Str = "1970") -> Text {
  dossier = dossier_of("origin: Italy; origin: Greece; {documents}")
  found = judge(dossier, Date.parse(cutoff) else panic("a cutoff is a date")) else return "none"
  ids = found.mentions.map(mention => dossier.documents[mention.document].id)
  "{found.grade.name}: {ids.join(" ")}"
}

test "the verdict is the best that any mention earns, and lists no other" {
  home = "document dig 1924:; firsthand 1924 location: Italy"
  contested = "{home}; document a 1920:; firsthand 1920 location: France"
  hearsay = "{contested}; document b 1930:; secondhand 1930 location: France"
  recalled = "{hearsay}; document c 1998:; firsthand 1940 location: Spain"
  documented = "{recalled}; document d 1950:; firsthand 1950 location: Spain"
  expect [home, contested, hearsay, recalled, documented].map(documents => verdict(documents))
    == ["none", "contested: a", "hearsay: b", "recalled: c", "documented: d"]
}

test "a mention is early only if it's certainly before the cutoff's first day" {
  (dates, cutoff, expected) = each(
    ("1969", "1970", "recalled: a"),
    ("1969-12-31..1980", "1970", "recalled: a"),
    ("1970-01-01", "1970", "none"),
    ("1970-10", "1970-11", "recalled: a"),
    ("1970-11-13", "1970-11-14", "recalled: a"),
    ("1970-11-14", "1970-11-14", "none"),
    ("1970-11..1980", "1970-11-14", "none"),
  )

  expect verdict("document a 1990:; firsthand {dates} location: France", cutoff) == expected
}

test "a mention stands only for a day between the last at home and the cutoff" {
  (home, away, stands) = each(
    ("1950", "1951", true),
    ("1950", "1940..1951", true),
    ("1950", "1950-12-31", false),
    ("1950-06", "1940..1950", false),
    ("1940..1960", "1950", false),
    ("1969-12-30", "1960..1980", true),
    ("1969", "1960..1980", false),
    ("1975", "1960..1980", false),
  )

  documents = "document a 1990:; firsthand {away} location: France; document b 1991:; "
    + "{each("firsthand", "secondhand")} {home} location: {each("Italy", "Greece")}"
  expect verdict(documents) == if stands { "recalled: a" } else { "contested: a" }
}

test "a witness has to have certainly written before the cutoff" {
  seen = "firsthand 1965 location: France"
  expect verdict("document a {each("1969", "1970-11-13")}:; {seen}", "1970-11-14")
    == "documented: a"
  expect verdict("document a {each("1970", "1970-11-14")}:; {seen}", "1970-11-14") == "recalled: a"
}

test "a witness that draws on a later document isn't of the time" {
  letter = "document a 1952:; cites: b; firsthand 1952 location: France"
  expect verdict("{letter}; document b 1953:") == "recalled: a"
  expect verdict("{letter}; document b {each("", "1940", "1952")}:; cites: c; document c 1953:")
    == "recalled: a"
  expect verdict("{letter}; document b {each("", "1952-12-31")}:; document c 1953:; cites: a")
    == "documented: a"
  expect verdict("{letter}; document b 1940:; cites: c; document c 1945:") == "documented: a"
}

test "the last at home are all that could be" {
  dossier = dossier_of("""
    origin: Italy; origin: Greece; document a 1990:
    firsthand 1920..1931 location: Italy; secondhand 1931-03 location: Italy
    secondhand 1931-05 location: Greece; firsthand 1950 location: France
    """)

  expect last_at_origin(dossier).map(mention => mention.period.label()) == ["1920..1931", "1931-05"]
}

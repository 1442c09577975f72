import ./test_helpers/printouts {
  PrintedSpell, Row, cells, leading_number, printed, printed_conflicts, printed_section,
  printed_spells, read_row, span_of,
}
import ./test_helpers/samples { dossier_of, dossier_of_mentions }
import ./test_helpers/models {
  Choice, Dated, Detail, Draw, Kind, Person, Said, Span, Model, day_before, days_of, sample_dates,
  sample_days,
}

test "each kind of conflict is put into words" {
  (mentions, expected) = each(
    ("1931 owner: Ana", "None."),
    ("1920..1940 holder: Ana; 1930 holder: Bo", "Two holders at once:"),
    ("1920..1940 holder: Ana; 1930..1935 loan: Ana -> ?", "Two holders at once:"),
    ("1920..1940 holder: Cy; 1930..1935 loan: Ana -> ?", "None."),
    ("1920..1940 owner: Ana; 1930..1935 loan: Ana -> ?", "None."),
    ("1920..1940 owner: Ana; 1940 sale: ? -> ?", "None."),
    (
      "1920..1940 owner: Ana; 1930 sale: ? -> ?",
      "Two owners at once:\n    1920..1940  Ana           according to a\n    1930        sale: ? -> ?  according to a",
    ),
    (
      "1931 sale: Ana -> Bo; 1950 owner: Ana",
      "Ana is said to have owned it after parting with it:",
    ),
    ("1931 sale: Ana -> Bo; 1920 owner: Bo", "Bo is said to have owned it before acquiring it:"),
    (
      "1931 owner: Ana; 1931 loan: Bo -> Cy",
      "Bo is said to have lent it while someone else owned it:",
    ),
    (
      "1931 sale: Ana -> Bo; 1931 gift: Ana -> Bo",
      "Accounts of a transfer disagree:\n    1931  sale: Ana -> Bo  according to a",
    ),
  )

  expect write(dossier_of_mentions(mentions)).contains("CONFLICTS\n  {expected}\n")
}

test "a holder and a borrower at once are both named, and both keep their spells" {
  documents: List<Text> = [
    "document a 1950:; firsthand 1920..1940 holder: Cy",
    "document b 1951:; secondhand 1930..1935 loan: Ana -> Bo",
  ]

  expect printed_section(documents, "CONFLICTS") == [
    "  Two holders at once:",
    "    1920..1940  Cy  according to a",
    "    1930..1935  Bo  according to b",
  ]
  expect printed_section(documents, "CUSTODY").has(each("  1920..1940  Cy", "  1930..1935  Bo"))
}

expect write(dossier_of("document a 1931:; cites: b; document b 1970:"))
  .contains("a cites b, which was written later.")

test "citing a later document through a lost one is a conflict too" {
  documents: List<Text> = [
    "document a 1931-03:; cites: note; secondhand 1930 owner: Ana",
    "document note {each("", "1931")}:; cites: b",
    "document b 1931-09:; firsthand 1930 owner: Ana",
  ]

  expect printed_section(documents, "CONFLICTS")
    == ["  a indirectly cites b, which was written later."]
}

test "a dossier with no documents is all gap" {
  expect write(dossier_of(""))
    .starts_with("Head\n\nEARLIEST FIRSTHAND RECORD\n  None.\n\nOWNERSHIP\n  GAP throughout\n")
}

test "one document is one source, even if it's partly hearsay" {
  text = write(
    dossier_of("document a 1931:; firsthand 1931 owner: Ana; secondhand 1920..1931 owner: Ana")
  )
  expect text.contains(
    "1 independent source in 1 document; firsthand only for 1931; not corroborated."
  )
  expect text.contains("1920..1931 owner: Ana  not counted again")
}

test "ends that only could be the same day make nothing between them firsthand or corroborated" {
  text = write(dossier_of("""
    document a 1950:; firsthand 1920..1931 owner: Ana; firsthand 1931..1940 owner: Ana
    {each("", "firsthand 1931-06 owner: Bo")}
    document b 1970:; secondhand 1920..1940 owner: Ana
    """))

  parts = "1920..1931, 1931..1940"
  expect text.contains("firsthand only for {parts}; corroborated only for {parts}.")
}

test "months that only a copy speaks for aren't corroborated" {
  text = write(dossier_of("""
    document a 1950:; firsthand 1920..1931-01 owner: Ana
    document b 1951:; firsthand 1920..1931 owner: Ana
    document c 1952:; firsthand 1931-12..1940 owner: Ana
    document d 1953:; firsthand 1931-12..1940 owner: Ana
    document e 1970:; cites: a; secondhand 1920..1940 owner: Ana
    """))

  expect text.contains("corroborated only for 1920..1931, 1931-12..1940.")
}

test "witnesses whose days follow on are firsthand throughout" {
  text = write(dossier_of("""
    document a 1950:; firsthand 1920..1931-12-31 owner: Ana
    document b 1951:; firsthand 1932-01-01..1940 owner: Ana
    document c 1970:; secondhand 1920..1940 owner: Ana
    """))

  expect text.contains("firsthand throughout; corroborated throughout.")
}

test "a sale or a loan that names no owner or holder is still printed" {
  told = each("1970 sale: ? -> ?", "1960..1965 loan: Ana -> ?", "1960 loan: ? -> ?")
  documents: List<Text> = [
    "document letter 1925:; firsthand 1920..1925 owner: Ana",
    "document catalog 1970:; firsthand {told}",
  ]

  expect printed(documents).contains("  catalog  firsthand  {told}\n")
}

test "a conflict doesn't put a catalog's dates in the mouth of the letter that it cites" {
  documents: List<Text> = [
    "document letter 1925:; firsthand 1920..1925 owner: Ana",
    "document invoice 1931:; firsthand 1931 sale: Ana -> ?",
    "document will 1945:; firsthand 1940 owner: Bo",
    "document catalog 1970:; cites: letter; secondhand 1920..1950 owner: Ana",
  ]

  expect printed_section(documents, "CONFLICTS") == [
    "  Two owners at once:",
    "    1920..1950  Ana  according to catalog",
    "    1940        Bo   according to will",
    "  Ana is said to have owned it after parting with it:",
    "    1931        sale: Ana -> ?  according to invoice",
    "    1920..1950  owner: Ana      according to catalog",
  ]
}

test "owning it until the very day of a sale isn't quoted as owning it afterward" {
  documents: List<Text> = [
    "document invoice 1940:; firsthand 1940-05-02 sale: Ana -> ?",
    "document deed 1941:; firsthand 1905..1940-05-02 owner: Ana; firsthand 1940-05-02 owner: Ana",
    "document policy 1942:; firsthand 1905..1940-05 owner: Ana",
    "document catalog 1985:; secondhand 1900..1950 owner: Ana",
  ]

  expect printed_conflicts(documents).flat_map(conflict => conflict.rows.map(row => cells(row)[0]))
    == ["1940-05-02", "1905..1940-05", "1900..1950"]
}

test "a conflict where two of a spell's mentions join quotes both" {
  (before, after, lent) = each(
    ("1929..1931-12-31", "1932-01-01", "1929..1931-12-31"),
    ("1931-12-30", "1931-12-31..1934", "1931-12-31..1934"),
  )

  // The loan to "?" copies the longer one, so it doesn't split Ana's spell.
  documents: List<Text> = [
    "document a 1950:; secondhand {before} holder: Ana; secondhand {after} holder: Ana",
    "secondhand {lent} loan: Ana -> Bo; secondhand 1931-12-31 loan: Ana -> ?",
  ]

  expect printed_conflicts(documents).map(conflict => conflict.rows.map(row => cells(row)[0]))[1]
    == [before, after, "1931-12-31"]
}

test "a loan from before the lender bought it is doubted, though it runs on past the sale" {
  documents: List<Text> = [
    "document invoice 1975:; firsthand 1960..1975 owner: Ana; firsthand 1975 sale: Ana -> Bo",
    "document catalog 1990:; secondhand 1965..1980 loan: Bo -> City Museum",
  ]

  expect printed_section(documents, "CONFLICTS") == [
    "  Bo is said to have lent it while someone else owned it:",
    "    1965..1980  loan: Bo -> City Museum  according to catalog",
    "    1960..1975  owner: Ana               according to invoice",
  ]
}

test "a loan from the middle of a spell is doubted, though no one mention spans its first date" {
  documents: List<Text> = [
    "document letter 1965:; firsthand 1960..1965 owner: Ana",
    "document policy 1985:; firsthand 1965..1985 owner: Ana; firsthand 1980..1985 holder: Bo",
    "document catalog 1990:; secondhand 1965..1980 loan: Bo -> City Museum",
  ]

  expect printed_section(documents, "CONFLICTS") == [
    "  Bo is said to have lent it while someone else owned it:",
    "    1965..1980  loan: Bo -> City Museum  according to catalog",
    "    1960..1965  owner: Ana               according to letter",
    "    1965..1985  owner: Ana               according to policy",
  ]
}

test "a doubted loan is printed once, with the owners of all its time if the lender never had it" {
  documents: List<Text> = [
    "document a 1990:; firsthand 1960..1975 owner: Ana; firsthand 1978 owner: Cy",
    "document b 1990:; secondhand 1965..1980 loan: Bo -> Museum; secondhand 1970 owner: Ana",
  ]

  at_outset: List<Text> = [
    "  Bo is said to have lent it while someone else owned it:",
    "    1965..1980  loan: Bo -> Museum  according to b",
    "    1960..1975  owner: Ana          according to a",
  ]

  expect printed_section(documents, "CONFLICTS")
    == at_outset + [
      "    1970        owner: Ana          according to b",
      "    1978        owner: Cy           according to a",
    ]
  expect printed_section(documents + ["secondhand 1980 owner: Bo"], "CONFLICTS") == at_outset
}

test "a loan may begin in the year that someone else's spell ends" {
  documents: List<Text> = [
    "document letter 1965:; firsthand 1960..1965 owner: Ana",
    "document register 1980:; firsthand 1965..1980 loan: Bo -> City Museum",
    "firsthand 1980 owner: Bo",
  ]

  expect printed_section(documents, "CONFLICTS") == ["  None."]
}

test "a spell's note allows for a purchase above it, and the years between stay a gap" {
  documents: List<Text> = [
    "document a 1990:; firsthand 1920 owner: Bo; firsthand 1931 gift: ? -> Bo",
    "firsthand 1950 owner: Cy; firsthand 1960 owner: Bo; firsthand 1970 owner: Bo",
  ]

  lines = printed_section(documents, "OWNERSHIP").map(line => "{line.trim()}")
  expect lines.filter(line => not line.contains("source")) == [
    "GAP before 1920",
    "1920  Bo",
    "No record of how it was acquired.",
    "GAP between 1920 and 1931",
    "1931  Bo",
    "GAP between 1931 and 1950",
    "1950  Cy",
    "No record of how it was acquired.",
    "GAP between 1950 and 1960",
    "1960  Bo",
    "No record of how it was acquired, except in an earlier spell.",
    "GAP between 1960 and 1970",
    "1970  Bo",
    "No record of how it was acquired, except in an earlier spell.",
    "GAP after 1970",
  ]
}

test "locations follow custody, and their conflicts follow those of holders" {
  lines = write(
    dossier_of_mentions(
      "1920..1940 location: Italy; 1930 location: France; 1920..1940 holder: Ana; 1930 holder: Bo; "
        + "1950 sale: ? -> ?; 1960 owner: Cy; 1960 loan: Bo -> Ana"
    )
  ).lines()

  expect lines.filter(line => not line.is_empty() and not line.starts_with(" "))[3..6]
    == ["CUSTODY", "LOCATION", "DEALS WITH NO NAMED OWNER OR HOLDER"]
  expect lines.filter(line => line.ends_with(":")) == [
    "  Two holders at once:",
    "  Two locations at once:",
    "  Bo is said to have lent it while someone else owned it:",
  ]
}

test "only a location shows where it was" {
  mentions = "1931 owner: Italy; 1931 holder: Italy; 1931 sighting: Italy; 1931 publication: Italy"
  expect not write(dossier_of_mentions(mentions)).contains("LOCATION")
}

test "the owners since a cutoff leave out only what certainly ended before it" {
  documents: List<Text> = [
    "origin: Italy",
    "document catalog 1985:; cites: survey; secondhand 1960..1970 owner: Bo",
    "document survey 1962:; firsthand 1920..1931 owner: Ana; firsthand 1960..1962 owner: Bo",
  ]

  all_lines: List<Text> = [
    "  GAP before 1920",
    "  1920..1931  Ana; firsthand throughout; according to survey",
    "  GAP between 1931 and 1960",
    "  1960..1970  Bo; firsthand only for 1960..1962; according to survey, catalog",
    "  GAP after 1970",
  ]

  (cutoff, left_out) =
    each(("1920-12-31", 0), ("1921", 1), ("1932", 2), ("1960", 2), ("1970-12-31", 3), ("1971", 4))
  expect printed_section(documents, "OWNERS SINCE {cutoff}", cutoff) == all_lines[left_out..]
}

expect printed_section(["origin: Italy"], "OWNERS SINCE 1970", "1970") == ["  GAP throughout"]

// The tests below try the rules on generated dossiers.

// The spells, the gaps and the number of sources for each spell.
fn outline(lines: [Text]) -> List<Text> {
  lines
    .filter(line => not line.starts_with("    ") or line.contains("independent"))
    .map(line => "{line.cut_text(" in ").0}")
}

// The headings of the conflicts other than overlaps, which follow from the spells.
fn doubts_in(documents: [Text]) -> List<Text> {
  printed_conflicts(documents)
    .map(conflict => conflict.heading)
    .filter(heading => not heading.ends_with(" at once:"))
    .sorted()
}

// How a catalog retells a document.
data Retelling {
  follows: Choice,  // It cites the catalog this far back, or else the document itself.
  is_through_lost_note: Bool,
  also_cites: Choice?,
  leaves_out: Choice?,
  gives_only_years: Bool,
  detail: Detail,
}

fn Retelling.catalog(self, number: Int, original: Int, sayings: [Said]) -> Text {
  cited = if @follows < number { "c{number - 1 - @follows}" } else { "d{original}" }
  var text = if @is_through_lost_note {
    "document lost{number}:; cites: {cited}; document c{number} 197{number}:; cites: lost{number}"
  } else {
    "document c{number} 197{number}:; cites: {cited}"
  }

  if @also_cites is some(other) { text.add(", d{other}") }
  for at, said in sayings {
    if @leaves_out == at { continue }
    told = (if @gives_only_years { said.in_years() } else { said }).with_detail(@detail)
    text.add("; {Said { ..told, is_firsthand: false }.line()}")
  }

  text
}

test "ten catalogs that repeat a document change no spell, gap, count of sources or doubt" (
  draw: Draw,
  original: Choice,
  retellings: [Retelling; 10],
) {
  model = draw.model()
  sayings = model.sayings.filter(said => model.teller(said) == original)
  catalogs = List.filled_by(10, n => retellings[n].catalog(n, original, sayings))
  for heading in ["OWNERSHIP", "CUSTODY", "LOCATION"] {
    expect outline(printed_section(model.documents() + catalogs, heading))
      == outline(printed_section(model.documents(), heading))
  }

  expect doubts_in(model.documents() + catalogs) == doubts_in(model.documents())
}

// Whether some of the spans, one leading on to the next, include all of `whole`.
fn add_up_to(spans: [Span], whole: Span) -> Bool {
  fullest = spans.filter(span => not spans.any(other => other.says_more(span)))
  var reached = fullest.filter(span => span.start.last <= whole.start.last)
  for _ in fullest {
    reached = fullest.filter(
      next => reached.any(
        span => span == next
          or next.start.first <= span.end.last
          or day_before(next.start.last) == span.end.first
      )
    )
  }

  reached.any(span => whole.end.first <= span.end.first)
}

// The documents that a row's own draws on, and saw no more than. `matter` is all that's said of
// what the rows tell of, even by those that are set aside.
fn may_have_copied(model: Model, matter: [Dated], row: Row, rows: [Row]) -> Set<Int> {
  own = rows.filter(other => other.document == row.document and other.is_firsthand)
  Set.of(model.lineage(row.document).filter_map(cited => {
    seen =
      matter.filter(told => told.is_firsthand and told.document == cited).map(told => told.span)
    if own.all(other => add_up_to(seen, model.span_beside(other.dated(), matter))) {
      cited
    } else {
      none
    }
  }))
}

// The rows that may have copied the same document as `first`, or as one of those, and so on.
fn kin_of(model: Model, matter: [Dated], first: Row, rows: [Row]) -> List<Row> {
  copied = Map.of(rows, row => (row.document, may_have_copied(model, matter, row, rows)))
  var kin: List<Row> = [first]
  for _ in rows {
    kin = rows.filter(row => kin.any(known => copied[row.document].has_any(copied[known.document])))
  }

  kin
}

fn check_count(model: Model, matter: [Dated], rows: [Row], source_count: Int, document_count: Int) {
  counted = rows.filter(row => row.source is not none)
  expect source_count == Set.of(counted.map(row => row.source)).size
  expect document_count == Set.of(rows.map(row => row.document)).size
  for row in rows {
    lineage = model.lineage(row.document)
    behind = rows.filter(other => lineage.has(other.document))
    if row.source is none {
      // It goes back to a source, and a witness is only put down to another witness.
      expect behind.any(
        other => other.source is not none and (other.is_firsthand or not row.is_firsthand)
      )
      continue
    }

    expect counted.filter(other => other.source == row.source)
      == kin_of(model, matter, row, counted)

    // It isn't counted apart from a document behind it, unless it witnessed something more.
    own = counted
      .filter(other => other.document == row.document)
      .map(other => model.span_beside(other.dated(), matter))
    for other in behind {
      is_circle = model.lineage(other.document).has(row.document)
      if other.document == row.document or (is_circle and other.source is none) { continue }
      expect row.is_firsthand
      theirs = model.span_beside(other.dated(), matter)
      expect not other.is_firsthand
        or own.any(seen => seen.start.last < theirs.start.last or theirs.end.first < seen.end.first)
    }
  }
}

test "the printed count is that of the independent sources" (draw: Draw, forged: Choice) {
  model = draw.model()
  for without in [List<Text>(), ["d{forged}"]] {
    for spell in printed_spells(model, without) {
      role = if spell.is_custody() { Kind.holder } else { Kind.owner }
      aside = model.sayings.filter(
        said => without.has("d{model.teller(said)}")
          and said.kind.role() == role
          and said.people().any(person => person.name == spell.name)
      )
      matter = spell.rows.map(row => row.dated()) + aside.map(said => model.dated(said))
      check_count(model, matter, spell.rows, spell.source_count, spell.document_count)
    }
  }
}

test "a verdict's sources are counted as a spell's are, whatever their countries" (
  draw: Draw,
  forged: Choice,
) {
  model = draw.model().with_only(:location)
  documents = model.documents() + ["origin: cy"]
  matter = model.sayings.filter(said => said.who != :cy).map(said => model.dated(said))
  for without in [List<Text>(), ["d{forged}"]] {
    for cutoff in ["1931-12", "1970"] {
      lines = printed_section(documents, "ABROAD BEFORE {cutoff}", cutoff, without)
      counts = lines[1].cut_text(": ").1 else continue
      rows = lines.filter_map(line => read_row(model, line))
      check_count(
        model,
        matter,
        rows,
        leading_number(counts),
        leading_number(counts.words().list()[4]),
      )
    }
  }
}

// Checks a verdict such as "firsthand only for 1931". `is_earned` says whether the mentions that
// speak for a date are enough for it.
fn check_verdict(spell: PrintedSpell, verdict: Str, is_earned: fn([Row]) -> Bool) {
  var claimed = List<Span>()
  if verdict.ends_with(" throughout") {
    claimed = [span_of(spell.dates)] + spell.rows.map(row => row.span)
  } else if verdict.cut_text(" only for ").1 is some(labels) {
    claimed = labels.split_text(", ").map(label => span_of(label))
  }

  for date in sample_dates {
    if not is_earned(spell.rows.filter(row => row.span.must_touch(date))) {
      expect not claimed.any(span => span.must_touch(date))
    } else if date.first == date.last {
      expect claimed.any(span => span.may_include(date.first))
    }
  }
}

test "a time is called firsthand just when a witness speaks for it" (draw: Draw) {
  for spell in printed_spells(draw.model()) {
    check_verdict(spell, spell.firsthand, rows => rows.any(row => row.is_firsthand))
  }
}

test "a time is called corroborated just when two sources speak for it" (draw: Draw) {
  for spell in printed_spells(draw.model()) {
    check_verdict(
      spell,
      spell.corroborated,
      rows => Set.of(rows.filter_map(row => row.source)).size >= 2,
    )
  }
}

test "a spell's note says whether its owner's purchase is listed there, above, or neither" (
  draw: Draw,
) {
  all_spells = printed_spells(draw.model())
  for at, spell in all_spells {
    purchases = all_spells.map(
      other => other.name == spell.name
        and other.rows.any(
          row => row.event.starts_with("sale:") and row.event.ends_with("-> {spell.name}")
        )
    )
    if spell.is_custody() or purchases[at] {
      expect spell.notes.is_empty()
    } else if purchases[..at].has(true) {
      expect spell.notes == ["No record of how it was acquired, except in an earlier spell."]
    } else {
      expect spell.notes == ["No record of how it was acquired."]
    }
  }
}

test "loans change nothing about ownership" (draw: Draw) {
  model = draw.model()
  without = Model { ..model, sayings: model.sayings.filter(said => said.kind != :loan) }
  expect printed_section(model.documents(), "OWNERSHIP")
    == printed_section(without.documents(), "OWNERSHIP")
}

test "locations are reported just as holders would be" (draw: Draw) {
  model = draw.model()
  if model.sayings.is_empty() { return }
  located = model.with_only(:location).documents()
  held = model.with_only(:holder).documents()
  for (heading, counterpart) in [
    ("LOCATION", "CUSTODY"),
    ("CONFLICTS", "CONFLICTS"),
    ("EARLIEST FIRSTHAND RECORD", "EARLIEST FIRSTHAND RECORD"),
  ] {
    expect printed_section(located, heading)
      == printed_section(held, counterpart).map(line => line.replace("holder", "location"))
  }
}

test "locations change nothing about ownership or custody, and no doubt" (draw: Draw, other: Draw) {
  model = draw.model()
  without = Model { ..model, sayings: model.sayings.filter(said => said.kind != :location) }
  located = Model { ..model, sayings: other.model().with_only(:location).sayings + model.sayings }

  // The countries have the people's names, in another spelling.
  documents = located.documents().map(text => text.replace("location: ana", "location: ANA"))
  for heading in ["OWNERSHIP", "CUSTODY"] {
    expect printed_section(documents, heading) == printed_section(without.documents(), heading)
  }

  expect doubts_in(documents) == doubts_in(without.documents())
}

// Whether a printed gap could include a day, and whether it must.
fn gap_includes(line: Str, day: Int) -> (Bool, Bool) {
  match line.words().list() {
    ["GAP", "throughout"] => (true, true)
    ["GAP", "before", end] => (day <= days_of(end).last, day < days_of(end).first)
    ["GAP", "after", start] => (days_of(start).first <= day, days_of(start).last < day)
    ["GAP", "between", start, "and", end] => (
      days_of(start).first <= day <= days_of(end).last,
      days_of(start).last < day < days_of(end).first,
    )
    else => (false, false)
  }
}

test "a day that nobody speaks of is in a gap, and a day in someone's time isn't" (draw: Draw) {
  model = draw.model()
  for (heading, role) in [("OWNERSHIP", Kind.owner), ("CUSTODY", Kind.holder)] {
    lines = printed_section(model.documents(), heading)
    spans = model.spans_in(role)
    for day in sample_days {
      if not spans.any(span => span.may_include(day)) {
        expect lines.any(line => gap_includes(line, day).0)
      }

      if spans.any(span => span.must_include(day)) {
        expect not lines.any(line => gap_includes(line, day).1)
      }
    }
  }
}

test "a vague date bridges no gap beside an exact one" (draw: Draw) {
  model = draw.model()
  for (heading, role) in [("OWNERSHIP", Kind.owner), ("CUSTODY", Kind.holder)] {
    lines = printed_section(model.documents(), heading)
    spans = model.spans_in(role)
    needed =
      spans.filter(span => span.start != span.end or not spans.any(other => other.says_more(span)))
    for day in sample_days {
      expect needed.any(span => span.may_include(day))
        or lines.any(line => gap_includes(line, day).0)
    }
  }
}

test "each mention is listed once for each name, in a spell that includes it" (draw: Draw) {
  model = draw.model()
  dossier = dossier_of(model.documents().join("; "))
  for role in [Role.owner, :holder, :location] {
    var listed = List<(Text, Mention)>()
    for entry in timeline.arrange(spells.find(dossier, role)) {
      :spell(spell) = entry else continue
      expect evidence_lines(dossier, sources.weigh(dossier, spell.mentions, [])).size
        == spell.mentions.size
      for mention in spell.mentions {
        expect spell.period.implies(mention.period)
        listed.push((spell.name, mention))
      }
    }

    expect listed.size == dossier.mentions.sum(mention => mention.event.names(role).size)
    for mention in dossier.mentions {
      for name in mention.event.names(role) { expect listed.has((name, mention)) }
    }
  }
}

test "every mention is printed, beside its document" (draw: Draw) {
  model = draw.model()
  rows = printed(model.documents()).lines().map(line => cells(line).first_items(3).join("|"))
  for said in model.sayings { expect rows.has(model.row_of(said)) }
}

// Whether a row of a conflict gives this person, for this mention's time, and cites its document.
fn is_row_for(row: Str, model: Model, said: Said, person: Person) -> Bool {
  [dates, name, documents] = cells(row) else return false
  name == person.name
    and dates == model.span(said).label()
    and documents.contains("d{model.teller(said)}")
}

test "two people who are said to have had it at once are both named" (draw: Draw) {
  model = draw.model()
  for role in [Kind.owner, :holder, :location] {
    reported = printed_conflicts(model.documents())
      .filter(conflict => conflict.heading == "Two {role.name}s at once:")
      .map(conflict => conflict.rows)
    sayings = model.sayings.filter(said => said.kind.role() == role)
    people = sayings.flat_map(said => said.people().map(person => (person, said)))
    for (one, a) in people {
      for (other, b) in people {
        if one == other or not model.told_span(a).clashes_with(model.told_span(b)) { continue }
        expect reported.any(
          rows => rows.any(row => is_row_for(row, model, a, one))
            and rows.any(row => is_row_for(row, model, b, other))
        )
      }
    }

    for rows in reported {
      for row in rows {
        expect people.any(((person, said)) => is_row_for(row, model, said, person))
          or sayings.any(said => said.people().is_empty() and is_quoted([row], model, said))
      }

      sides =
        rows.group_by(row => cells(row)[1]).map((_, own) => own.map(row => span_of(cells(row)[0])))
      expect sides.size == 2
      for side in 0..2 {
        expect sides[side].any(
          span => sides[1 - side].any(other => span.start.first < other.end.first)
        )
      }
    }
  }
}

fn is_quoted(rows: [Text], model: Model, said: Said) -> Bool {
  rows.any(
    row => cells(row)[0] == model.span(said).label()
      and cells(row)[2].contains("d{model.teller(said)}")
  )
}

test "a sale in someone's time, or a holder's own loan, is a conflict whoever is named" (
  draw: Draw,
) {
  model = draw.model()
  conflicts = printed_conflicts(model.documents())
  for kept in model.sayings {
    for deal in model.sayings {
      takes_it_away = kept.people().any(person => deal.kind == :sale or deal.lender() == person)
      if takes_it_away
          and deal.kind.role() == kept.kind.role()
          and model.told_span(deal).clashes_with(model.told_span(kept)) {
        expect conflicts.any(
          conflict => is_quoted(conflict.rows, model, kept)
            and is_quoted(conflict.rows, model, deal)
        )
      }
    }
  }
}

test "a conflict quotes a document only for what that document says" (draw: Draw) {
  model = draw.model()
  for line in printed_section(model.documents(), "CONFLICTS") {
    [dates, what, documents] = cells(line) else continue
    for id in documents.trim_prefix("according to ").split_text(", ") {
      expect model.sayings.any(
        said => "d{model.teller(said)}" == id
          and model.span(said).label() == dates
          and (said.event() == what or said.people().any(person => person.name == what))
      )
    }
  }
}

fn draws_on_later(model: Model, from: Int, to: Int) -> Bool {
  model.lineage(from).has(to)
    and model.date_of(from) is some(written)
    and model.date_of(to) is some(later)
    and written.last < later.first
}

test "each chain of citations that runs forward in time has a part reported" (draw: Draw) {
  model = draw.model()
  reported = printed_conflicts(model.documents()).filter_map(conflict => {
    words = (try conflict.heading.strip_suffix(", which was written later.")).words().list()
    (try words[0][1..].to_int(), try words[words.size - 1][1..].to_int())
  })

  expect reported.all(((citing, cited)) => draws_on_later(model, citing, cited))
  for from in 0..8 {
    for to in 0..8 {
      if not draws_on_later(model, from, to) { continue }
      expect reported.any(
        ((citing, cited)) => model.lineage(from).has(citing) and model.lineage(cited).has(to)
      )
    }
  }
}

test "the order of the documents doesn't matter" (draw: Draw) {
  model = draw.model()
  expect printed(model.documents().reversed()) == printed(model.documents())
}

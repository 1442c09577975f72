// Compares what a cutoff prints with a plain model, which tries the days that the dates could mean.
// Like models.tests, the model uses none of the program's code.
import ../test_helpers/models { Days, Draw, Model, Person, Said, Span, calendar, sample_days }
import ../test_helpers/printouts { cells, printed, printed_section, span_of }

// The last two are among the documents that were written long after, and after them all.
const cutoffs: List<Days> = calendar + [
  Days { label: "1954", first: 1954_01_01, last: 1954_12_31 },
  Days { label: "1970", first: 1970_01_01, last: 1970_12_31 },
]

data Inquiry { model: Model, origins: List<Person>, cutoff: Days }

// Most draws have many mentions at home, so that none stands. Their first few are tried too.
fn inquiries(draw: Draw, origin: Person, other_origin: Person) -> List<Inquiry> {
  model = draw.model().with_only(:location)
  [2, 4, model.sayings.size].flat_map(count => cutoffs.map(cutoff => Inquiry {
    model: Model { ..model, sayings: model.sayings.first_items(count) },
    origins: [origin, other_origin],
    cutoff,
  }))
}

// The lines under "Origin:", with "|" between their cells, and without their notes.
fn Inquiry.answer(self) -> List<Text> {
  documents = @model.documents() + @origins.map(origin => "origin: {origin.name}")
  lines = printed_section(documents, "ABROAD BEFORE {@cutoff.label}", @cutoff.label)
  lines[1..].map(line => cells(line).first_items(3).join("|"))
}

fn Inquiry.at_home(self) -> List<Said> { @model.sayings.filter(said => @origins.has(said.who)) }

// Whether a span has one of the days, whether each of its ends is as early or as late as can be.
fn Span.always_has_one_of(self, days: [Int]) -> Bool {
  [@start.first, @start.last].all(
    from => [@end.first, @end.last].all(to => to < from or days.any(day => from <= day <= to))
  )
}

fn Inquiry.is_of_the_time(self, document: Int) -> Bool {
  written = @model.date_of(document) else panic("a teller is dated")
  written.last < @cutoff.first
    and @model.lineage(document)
      .filter_map(cited => @model.date_of(cited))
      .all(date => date.first <= written.last)
}

fn Inquiry.verdict(self) -> (Text, List<Said>)? {
  days = sample_days.filter(day => day < @cutoff.first)
  days_away = days.filter(day => @at_home().all(said => @model.span(said).end.last < day))
  abroad = @model.sayings.filter(said => not @origins.has(said.who))
  standing = abroad.filter(said => @model.span(said).always_has_one_of(days_away))
  witnessed = standing.filter(said => said.is_firsthand)
  verdicts: List<(Text, List<Said>)> = [
    ("Documented at the time", witnessed.filter(said => @is_of_the_time(@model.teller(said)))),
    ("Recalled later", witnessed),
    ("Hearsay only", standing),
    ("Contested", abroad.filter(said => @model.span(said).always_has_one_of(days))),
  ]

  try verdicts.first_where(((_, sayings)) => not sayings.is_empty())
}

fn Inquiry.rows_of(self, sayings: [Said]) -> Set<Text> {
  Set.of(sayings.map(said => @model.row_of(said)))
}

test "the verdict, its mentions and the last at home are those that a plain search finds" (
  draw: Draw,
  origin: Person,
  other_origin: Person,
) {
  for inquiry in inquiries(draw, origin, other_origin) {
    lines = inquiry.answer()
    heading = lines.find("Last said to be in a country of origin:")
    listed = lines[1..heading else lines.size]
    if inquiry.verdict() is some((verdict, sayings)) {
      expect lines[0].starts_with("{verdict}: ")
      expect Set.of(listed) == inquiry.rows_of(sayings)
    } else {
      expect lines[0] == "Not shown." and listed.is_empty()
    }

    ends = inquiry.at_home().map(said => inquiry.model.span(said).end)
    last = inquiry.at_home()
      .filter(said => ends.all(end => end.first <= inquiry.model.span(said).end.last))
    expect (heading is none) == ends.is_empty()
    if heading is some(at) { expect Set.of(lines[at + 1..]) == inquiry.rows_of(last) }
  }
}

test "hearsay, however often it's repeated, is one source and only hearsay" {
  catalogs = List.filled_by(
    10,
    n => "document c{n} 195{n}:; cites: note; secondhand 193{n} location: Country {n % 3}",
  )
  lines =
    printed_section(catalogs + ["origin: Italy; document note:"], "ABROAD BEFORE 1970", "1970")
  expect lines[1] == "  Hearsay only: 1 independent source in 10 documents."
}

test "a cutoff adds its two sections, and neither it nor an origin changes anything else" (
  draw: Draw,
) {
  documents = draw.model().documents()
  parts = printed(documents + ["origin: bo"], "1931-03").split_text("\n\n").list()
  expect parts[1].starts_with("ABROAD BEFORE 1931-03\n")
  expect parts[2].starts_with("OWNERS SINCE 1931-03\n")
  expect "{parts[0]}\n\n{parts[3..].join("\n\n")}" == printed(documents)
}

// A paragraph of OWNERSHIP as one line, and the last day that it could reach, if it has an end.
fn summary(model: Model, paragraph: [Str]) -> (Text, Int?) {
  title = paragraph[0].trim()
  if title.starts_with("GAP") {
    if title.starts_with("GAP after") or title == "GAP throughout" { return (title, none) }
    return (title, span_of(title.cut_last(' ').1 else panic("it ends with a date")).end.last)
  }

  cited = paragraph[2..].map(row => cells(row)[0])
  ids = printed_section(model.documents(), "DOCUMENTS").map(row => cells(row)[0])
  firsthand = paragraph[1].split_text("; ").list()[1]
  line = "{title}; {firsthand}; according to {ids.filter(id => cited.has(id)).join(", ")}"
  (line, span_of(cells(title)[0]).end.last)
}

test "the owners since a cutoff are the spells and gaps of ownership that reach it" (draw: Draw) {
  // A printed date doesn't show that its document cut it short, so none of these does.
  model = Model { ..draw.model(), written: [:long_after; 7] }
  after_heading = printed(model.documents()).cut_text("\nOWNERSHIP\n").1 else panic("it's printed")
  ownership = after_heading.cut_text("\n\nCUSTODY\n").0
  summaries = ownership.split_text("\n\n").map(paragraph => summary(model, paragraph.lines()))
  for cutoff in cutoffs {
    expected = summaries.filter(((_, end)) => not (end is some(day) and day < cutoff.first))
    documents = model.documents() + ["origin: bo"]
    expect printed_section(documents, "OWNERS SINCE {cutoff.label}", cutoff.label)
      == expected.map(((line, _)) => "  {line}")
  }
}

test "the owners since a cutoff leave out only what certainly ended before it" {
  documents: List<Text> = [
    "origin: Italy",
    "document catalog 1985:; cites: survey; secondhand 1960..1970 owner: Bo",
    "document survey 1962:; firsthand 1920..1931 owner: Ana; firsthand 1960..1962 owner: Bo",
  ]

  all_lines: List<Text> = [
    "  GAP before 1920",
    "  1920..1931  Ana; firsthand throughout; according to survey",
    "  GAP between 1931 and 1960",
    "  1960..1970  Bo; firsthand only for 1960..1962; according to survey, catalog",
    "  GAP after 1970",
  ]

  (cutoff, left_out) =
    each(("1920-12-31", 0), ("1921", 1), ("1932", 2), ("1960", 2), ("1970-12-31", 3), ("1971", 4))
  expect printed_section(documents, "OWNERS SINCE {cutoff}", cutoff) == all_lines[left_out..]
}

expect printed_section(["origin: Italy"], "OWNERS SINCE 1970", "1970") == ["  GAP throughout"]

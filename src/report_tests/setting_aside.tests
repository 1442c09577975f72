// Sets documents aside, and compares what's printed with a plain model: the same dossier, in which
// those documents say nothing.
import ../test_helpers/models { Choice, Draw, Model, When, calendar }
import ../test_helpers/printouts { cells, printed, printed_late_citations, printed_section }

data Forgery { draw: Draw, is_all_locations: Bool, forged: Choice, also_forged: List<Choice> }

fn Forgery.model(self) -> Model {
  if @is_all_locations { @draw.model().with_only(:location) } else { @draw.model() }
}

fn id_of(document: Int) -> Text { "d{document}" }
fn Forgery.ids(self) -> List<Text> { [id_of(@forged)] + @also_forged.map(other => id_of(other)) }
fn Forgery.has(self, document: Int) -> Bool { @ids().has(id_of(document)) }

fn Forgery.section(self, heading: Str) -> List<Text> {
  printed_section(@model().documents(), heading, without: @ids())
}

// The oldest first, and undated ones last.
fn Model.in_order(self) -> List<Int> {
  List.filled_by(8, n => n).sorted_by(n => (@date_of(n) is none, @date_of(n)?.first else 0))
}

fn Model.date_label(self, document: Int) -> Text { @date_of(document)?.label else "undated" }

// A report's lines from its verdict to its conflicts, without late citations or "None."
fn findings(report: Str) -> List<Text> {
  rest = report.cut_text("\nABROAD BEFORE ").1 else panic("there's a cutoff")
  rest.cut_text("\nDOCUMENTS\n").0
    .lines()
    .map(line => "{line}")
    .filter(line => line != "  None." and not line.ends_with(" written later."))
}

// Leaves out how the sources are counted, which also orders the rows.
fn uncounted(lines: [Text]) -> List<Text> {
  lines.chunks_by(line => cells(line).size == 4).flat_map(run => {
    if cells(run[0]).size == 4 { return run.map(row => cells(row)[..3].join("|")).sorted() }
    run.map(line => {
      (count, some(rest)) = line.cut_text(" independent source") else return line
      verdict = count.cut(':').1.map(_ => count.cut(':').0) else ""
      parts = rest.trim_prefix("s").split_text("; ").list()
      "{verdict}{parts.first_items(2).join("; ")}"
    })
  })
}

// Whether a witness draws on one that's set aside, and so may have copied it.
fn Forgery.may_be_copied(self) -> Bool {
  model = @model()
  witnesses = model.sayings.filter(said => said.is_firsthand).map(said => model.teller(said))
  witnesses.any(
    one => not @has(one) and witnesses.any(other => @has(other) and model.lineage(one).has(other))
  )
}

// source_counts.tests checks the sources where a witness may have copied a forgery.
test "the findings are as if the set-aside documents said nothing, apart from late citations" (
  forgery: Forgery,
  when: When?,
) {
  cutoff = if when is some(at) { calendar[at].label } else { "1970" }
  model = forgery.model()
  sayings = model.sayings.filter(said => not forgery.has(model.teller(said)))
  silenced = Model { ..model, sayings }
  expected = findings(printed(silenced.documents() + ["origin: bo"], cutoff))
  found = findings(printed(model.documents() + ["origin: bo"], cutoff, forgery.ids()))
  expect uncounted(found) == uncounted(expected)
  if not forgery.may_be_copied() { expect found == expected }
}

test "a document answers for what it cites through set-aside ones, and they don't" (
  forgery: Forgery,
) {
  model = forgery.model()
  var expected = List<(Int, Int)>()
  for citing in model.in_order().filter(document => not forgery.has(document)) {
    citations = model.citations.filter(
      ((via, _)) => not model.is_before(citing, via)
        and (forgery.has(via) or not model.is_before(via, citing))
    )
    for cited in Model { ..model, citations }.lineage(citing) {
      if model.is_before(citing, cited) { expected.push((citing, cited)) }
    }
  }

  expect printed_late_citations(model, forgery.ids()).sorted() == expected.sorted()
}

test "whenever a document draws on a later one, a conflict shows why" (forgery: Forgery) {
  model = forgery.model()
  reported = printed_late_citations(model, forgery.ids())
  for document in model.in_order().filter(document => not forgery.has(document)) {
    lineage = model.lineage(document)
    if lineage.any(cited => model.is_before(document, cited)) {
      expect reported.any(((citing, _)) => lineage.has(citing))
    }
  }
}

test "each set-aside document is listed, with all that cite it and all that it says" (
  forgery: Forgery,
) {
  model = forgery.model()
  var expected = List<Text>()
  for document in model.in_order().filter(document => forgery.has(document)) {
    expected.push("d{document} {model.date_label(document)}:")
    citing = model.in_order()
      .filter(other => model.citations.any(((a, b)) => a == other and b == document))
    if not citing.is_empty() { expected.push("Cited by {citing.map(id_of).join(", ")}") }
    for said in model.sayings {
      if model.teller(said) == document { expected.push_unique(model.row_of(said)) }
    }
  }

  expect forgery.section("SET ASIDE").map(line => cells(line).join("|")) == expected
}

test "the other documents are listed, and cite only each other" (forgery: Forgery) {
  model = forgery.model()
  var expected = List<Text>()
  for document in model.in_order().filter(document => not forgery.has(document)) {
    cited = model.citations
      .filter(((citing, other)) => citing == document and not forgery.has(other))
      .map(((_, other)) => id_of(other))
    cites = if cited.is_empty() { "" } else { "|cites {Set.of(cited).keys().join(", ")}" }
    expected.push("d{document}|{model.date_label(document)}{cites}")
  }

  if expected.is_empty() { expected.push("None.") }
  expect forgery.section("DOCUMENTS").map(line => cells(line).join("|")) == expected
}

test "ten catalogs that repeat a forged letter are still one source" {
  catalogs = List.filled_by(
    10,
    n => "document c{n} 195{n}:; cites: {if n < 5 { "letter" } else { "c{n - 5}" }}; "
      + "secondhand 1931 owner: Ana; secondhand 1931 location: France",
  )
  documents = catalogs + [
    "origin: Italy; document letter 1931:",
    "firsthand 1931 owner: Ana; firsthand 1931 location: France",
  ]

  owners = printed_section(documents, "OWNERSHIP", without: ["letter"])
  expect owners[2] == "    1 independent source in 10 documents; not firsthand; not corroborated."
  expect owners[4] == "    c0  secondhand  1931 owner: Ana  source 1, sharing letter"
  expect printed_section(documents, "ABROAD BEFORE 1970", "1970", ["letter"])[1]
    == "  Hearsay only: 1 independent source in 10 documents."
}

test "a catalog still repeats the diary that it knows only through a forgery" {
  documents: List<Text> = [
    "document diary 1920:; firsthand 1920 owner: Ana",
    "document letter 1931:; cites: diary; secondhand 1920 owner: Ana",
    "document catalog 1970:; cites: letter; secondhand 1920 owner: Ana",
  ]

  expect printed_section(documents, "OWNERSHIP", without: ["letter"])[2]
    == "    1 independent source in 2 documents; firsthand throughout; not corroborated."
}

test "witnesses who cite a forged letter speak for themselves only if they saw more than it did" {
  (forged, is_copied) = each(
    ("firsthand 1925..1931 owner: Ana", true),
    ("firsthand 1925..1928 owner: Ana; firsthand 1928..1931 owner: Ana", true),
    ("firsthand 1926..1931 owner: Ana", false),
    ("secondhand 1925..1931 owner: Ana", false),
    ("firsthand 1925..1931 {each("owner: Bo", "holder: Ana")}", false),
  )

  documents = List.filled_by(
    2,
    n => "document w{n} 1940:; cites: letter; firsthand 1925..1931 owner: Ana",
  ) + ["document letter 1931:; {forged}"]
  expect printed_section(documents, "OWNERSHIP", without: ["letter"])[2]
    == if is_copied {
      "    1 independent source in 2 documents; firsthand throughout; not corroborated."
    } else {
      "    2 independent sources in 2 documents; firsthand throughout; corroborated throughout."
    }
}

test "setting aside what a witness cites doesn't make the witness of the time" {
  documents: List<Text> = [
    "origin: Italy; document diary 1950:; cites: card; firsthand 1950 location: France",
    each("document card 1975:", "document card 1930:; cites: book; document book 1975:"),
  ]

  expect printed_section(documents, "ABROAD BEFORE 1970", "1970", ["card"])[1]
    == "  Recalled later: 1 independent source in 1 document."
}

test "a forged return home no longer contests a witness, and the origin under it stays" {
  documents: List<Text> = [
    "document diary 1950:; firsthand 1950 location: France",
    "document label 1960:; origin: Italy; firsthand 1960 location: Italy",
  ]

  expect printed_section(documents, "ABROAD BEFORE 1970", "1970")[1].starts_with("  Contested")
  expect printed_section(documents, "ABROAD BEFORE 1970", "1970", ["label"]) == [
    "  Origin: Italy",
    "  Documented at the time: 1 independent source in 1 document.",
    "    diary  firsthand  1950 location: France  source 1",
  ]
}

expect printed_section(["document a:; cites: a"], "SET ASIDE", without: ["a"])
  == ["  a undated:", "    Cited by a"]

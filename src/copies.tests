// Documents that only repeat another add nothing to it, whenever they were written.
import ./test_helpers/models { Choice, Detail, Draw, Model, Said, Written, calendar }
import ./test_helpers/printouts {
  cells, printed, printed_conflicts, printed_doubt_headings, printed_section,
}

// How one of a row of documents retells an original.
data Retelling {
  follows: Choice,  // It cites the document this far back in the row, or else the original itself.
  leaves_out: Choice?,
  gives_only_years: Bool,
  detail: Detail,
}

fn Retelling.of(self, said: Said, is_firsthand: Bool) -> Said {
  told = (if @gives_only_years { said.in_years() } else { said }).with_detail(@detail)
  Said { ..told, is_firsthand }
}

// A secondhand retelling, written long after.
data Catalog { retelling: Retelling, is_through_lost_note: Bool, also_cites: Choice? }

fn Catalog.text(self, number: Int, original: Int, sayings: [Said]) -> Text {
  follows = @retelling.follows
  cited = if follows < number { "c{number - 1 - follows}" } else { "d{original}" }
  var text = if @is_through_lost_note {
    "document lost{number}:; cites: {cited}; document c{number} 197{number}:; cites: lost{number}"
  } else {
    "document c{number} 197{number}:; cites: {cited}"
  }

  if @also_cites is some(other) { text.add(", d{other}") }
  for at, said in sayings {
    if @retelling.leaves_out != at {
      text.add("; {@retelling.of(said, is_firsthand: false).line()}")
    }
  }

  text
}

// The spells, the gaps and the number of sources for each spell.
fn outline(lines: [Text]) -> List<Text> {
  lines
    .filter(line => not line.starts_with("    ") or line.contains("independent"))
    .map(line => "{line.cut_text(" in ").0}")
}

test "ten catalogs that repeat a document change no spell, gap, count of sources or doubt" (
  draw: Draw,
  original: Choice,
  drawn: [Catalog; 10],
) {
  model = draw.model()
  sayings = model.sayings.filter(said => model.teller(said) == original)
  catalogs = List.filled_by(10, n => drawn[n].text(n, original, sayings))
  for heading in ["OWNERSHIP", "CUSTODY", "LOCATION"] {
    expect outline(printed_section(model.documents() + catalogs, heading))
      == outline(printed_section(model.documents(), heading))
  }

  expect printed_doubt_headings(model.documents() + catalogs)
    == printed_doubt_headings(model.documents())
}

data MarkedRetelling { retelling: Retelling, is_firsthand: Bool }

// The letter is d0, and d1 to d7 retell it. Each leaves out what it was written too early to know.
fn retold(drawn: Model, retellings: [MarkedRetelling; 7]) -> Model {
  var model = Model { ..drawn, sayings: [], citations: [] }
  if model.written[0] == :undated { model.written[0] = :long_after }
  letter = drawn.sayings.filter(said => model.teller(Said { ..said, document: 0 }) == 0)
  for said in letter {
    model.sayings.push(Said { ..said, document: 0, is_firsthand: true })
  }

  for before, MarkedRetelling { retelling, is_firsthand } in retellings {
    document = before + 1
    model.citations.push((document, max(before - retelling.follows, 0)))
    for at, said in letter {
      if retelling.leaves_out == at or model.teller(Said { ..said, document }) != document {
        continue
      }

      model.sayings.push(Said { ..retelling.of(said, is_firsthand), document })
    }
  }

  model
}

// A letter that cites a later book isn't "Documented at the time", though its copies may be.
type Fate = trusted | set_aside | misdated

test "documents that only repeat one letter are one source, whatever becomes of the letter" (
  draw: Draw,
  retellings: [MarkedRetelling; 7],
) {
  late = Model { ..draw.model(), written: [Written.long_after; 7] }
  for letter in [draw.model(), late].flat_map(model => [model, model.with_only(:location)]) {
    for fate in Fate.all {
      var documents = retold(letter, retellings).documents() + ["origin: cy"]
      if fate == :misdated { documents[0].add("; cites: book; document book 1951:") }
      without: List<Text> = if fate == :set_aside { ["d0"] } else { [] }
      for line in printed(documents, "1970", without).lines() {
        if fate == :trusted { expect not line.ends_with(" but adds dates") }
        if not line.contains(" independent source") { continue }
        expect line.contains(" 1 independent source in ")
        expect line.ends_with("; not corroborated.") or not line.contains("corroborated")
      }
    }
  }
}

// The spells, their sources, the gaps and the conflicts. A copy's date may be before its
// original's. It also orders the rows, and may settle which of two originals a vague one is listed
// with.
fn history(documents: [Text]) -> List<Text> {
  spells = ["OWNERSHIP", "CUSTODY", "LOCATION"]
    .flat_map(heading => printed_section(documents, heading))
    .filter(line => cells(line).size < 4)
    .map(line => "{line.cut_text(" in ").0};{line.cut(';').1 else ""}")
  conflicts = printed_conflicts(documents)
    .map(conflict => conflict.heading)
    .filter(heading => not heading.ends_with(" written later."))
  spells + Set.of(conflicts).keys().sorted()
}

test "a word-for-word copy gives the same history, whenever it was written" (
  draw: Draw,
  original: Choice,
) {
  model = draw.model()
  for written in calendar {
    var said_again = "cites: d{original}"
    for said in model.sayings {
      if model.teller(said) == original and model.span(said).end.first <= written.last {
        said_again.add("; {said.line()}")
      }
    }

    for copied in [said_again, said_again.replace("firsthand", "secondhand")] {
      expect history(model.documents() + ["document z {written.label}:; {copied}"])
        == history(model.documents() + ["document z 1970:; {copied}"])
    }
  }
}

const diary = "document diary 1950:; firsthand 1931-09..1940 owner: Bo"

fn gaps(documents: [Text], without: [Text] = []) -> Int {
  printed_section(documents, "OWNERSHIP", without: without)
    .count(line => line.contains("GAP between"))
}

test "a copy doesn't end its original's period any earlier" {
  expect gaps([
    "document invoice 1931:; firsthand 1925..1931 owner: Bo",
    "document news 1931-06-12:; cites: invoice; {each("firsthand", "secondhand")} 1925..1931 owner: Bo",
    diary,
  ]) == 0
}

test "a document's own date still counts for what it didn't copy" {
  news = "document news 1931-06-12:; cites: invoice"
  invoice = "document invoice 1931:; firsthand 1931 owner: Bo"
  documents = each(
    "{invoice}; document news 1931-06-12:; secondhand 1931 owner: Bo",
    "{invoice}; {news}; secondhand 1931-06 owner: Bo",
    "{invoice}; {news}; secondhand 1931 sale: Ana -> Bo",
    "document invoice 1931:; secondhand 1931 owner: Bo; {news}; firsthand 1931 owner: Bo",
    "document invoice 1931:; firsthand 1931-09 owner: Bo; {news}; secondhand 1931 owner: Bo",
  )

  expect gaps([documents, diary]) == 1
}

test "a copy of a set-aside document has only its own date to go by" {
  documents: List<Text> = [
    "document invoice 1931:; firsthand 1931 owner: Bo",
    "document news 1931-06-12:; cites: invoice; secondhand 1931 owner: Bo",
    diary,
  ]

  expect gaps(documents, ["invoice"]) == 1
}

test "naming the seller adds no dates to the buyer's spell" {
  documents: List<Text> = [
    "document catalog 1931:; firsthand 1931 owner: Bo",
    "document review 1931-06-12:; cites: catalog; {each("firsthand", "secondhand")} 1931 sale: ? -> Bo",
  ]

  expect printed_section(documents, "OWNERSHIP").any(line => line.ends_with("  repeats catalog"))
}

test "a verdict goes by when a copy was written" {
  documents: List<Text> = [
    "origin: Italy; document catalog 1970:; firsthand 1970 location: France",
    "document review 1970-06-12:; cites: catalog; firsthand 1970 location: France",
  ]

  expect printed_section(documents, "ABROAD BEFORE 1970-11-14", "1970-11-14")[1]
    == "  Documented at the time: 1 independent source in 1 document."
}

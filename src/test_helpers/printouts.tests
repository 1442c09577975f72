// Reads a printed history back, so that tests judge what the researcher sees.
import ../dates { Date }
import ../report
import ./samples { dossier_of }
import ./models { Dated, Span, Model, days_of }

pub fn printed(documents: [Text], cutoff: Str? = none, without: [Text] = []) -> Text {
  date = cutoff.map(text => Date.parse(text) else panic("a cutoff is a date"))
  var dossier = dossier_of(documents.join("; "))
  dossier.set_aside(without)
  report.write(dossier, date)
}

// The lines under a heading, without the blank ones.
pub fn printed_section(
  documents: [Text],
  heading: Str,
  cutoff: Str? = none,
  without: [Text] = [],
) -> List<Text> {
  var lines = List<Text>(), is_inside = false
  for line in printed(documents, cutoff, without).lines() {
    if line.starts_with(" ") {
      if is_inside { lines.push(line) }
    } else if not line.is_empty() {
      is_inside = line == heading
    }
  }

  lines
}

pub fn cells(row: Str) -> List<Text> {
  row.split_text("  ").map(cell => "{cell.trim()}").filter(cell => not cell.is_empty())
}

// What a reader takes printed dates to mean.
pub fn span_of(label: Str) -> Span {
  (start, end) = label.cut_text("..")
  Span { start: days_of(start), end: days_of(end else start) }
}

// A mention as it's listed under a spell. A repeat has no `source`.
pub data Row { document: Int, is_firsthand: Bool, span: Span, event: Text, source: Int? }

pub fn Row.dated(self) -> Dated {
  Dated { document: @document, is_firsthand: @is_firsthand, span: @span }
}

pub data PrintedSpell {
  dates: Text,
  name: Text,
  source_count: Int,
  document_count: Int,
  firsthand: Text,
  corroborated: Text,
  notes: List<Text> = [],
  rows: List<Row> = [],
}

pub fn PrintedSpell.is_custody(self) -> Bool { @rows[0].event.cut(':').0 is "holder" | "loan" }

pub fn leading_number(text: Str) -> Int {
  text.cut(' ').0.cut(',').0.to_int() else panic("a number is printed here")
}

pub fn read_row(model: Model, line: Str) -> Row? {
  [id, basis, what, note] = cells(line) else return none
  document = leading_number(id.trim_prefix("d"))
  Row {
    document,
    is_firsthand: basis == "firsthand",
    span: model.cut_short(span_of(what.cut(' ').0), document),
    event: what.cut(' ').1 else panic("an event follows the dates"),
    source: note.strip_prefix("source ").map(rest => leading_number(rest)),
  }
}

// The spells of ownership, and then those of custody.
pub fn printed_spells(model: Model, without: [Text] = []) -> List<PrintedSpell> {
  lines = ["OWNERSHIP", "CUSTODY"].flat_map(
    heading => printed_section(model.documents(), heading, without: without)
  )
  evidence = Model {
    ..model,
    sayings: model.sayings.filter(said => not without.has("d{model.teller(said)}")),
  }

  var spells = List<PrintedSpell>()
  for at, line in lines {
    if line.trim().trim_suffix(".").split_text("; ").list() is [counts, firsthand, corroborated] {
      spells.push(PrintedSpell {
        dates: cells(lines[at - 1])[0],
        name: cells(lines[at - 1])[1],
        source_count: leading_number(counts),
        document_count: leading_number(counts.words().list()[4]),
        firsthand,
        corroborated,
      })
    } else if read_row(model, line) is some(row) {
      said = model.sayings.first_where(said => model.row_of(said) == cells(line)[..3].join("|"))
        else panic("an invented mention")
      spells[spells.size - 1].rows.push(Row { ..row, span: evidence.told_span(said) })
    } else if line.starts_with("    ") {
      spells[spells.size - 1].notes.push(line.trim())
    }
  }

  spells
}

pub data Conflict { heading: Text, rows: List<Text> = [] }

pub fn printed_conflicts(documents: [Text]) -> List<Conflict> {
  var conflicts = List<Conflict>()
  for line in printed_section(documents, "CONFLICTS") {
    if line.starts_with("    ") {
      conflicts[conflicts.size - 1].rows.push(line)
    } else if line != "  None." {
      conflicts.push(Conflict { heading: line.trim() })
    }
  }

  conflicts
}

// The headings of the conflicts other than overlaps, which follow from the spells.
pub fn printed_doubt_headings(documents: [Text]) -> List<Text> {
  printed_conflicts(documents)
    .map(conflict => conflict.heading)
    .filter(heading => not heading.ends_with(" at once:"))
    .sorted()
}

// Each of a model's documents that's said to cite a later one, and that one.
pub fn printed_late_citations(model: Model, without: [Text] = []) -> List<(Int, Int)> {
  printed_section(model.documents(), "CONFLICTS", without: without).filter_map(line => {
    words = (try line.strip_suffix(", which was written later.")).words().list()
    (try words[0][1..].to_int(), try words[words.size - 1][1..].to_int())
  })
}

// How many independent sources a spell or a verdict is said to have.
import ../report
import ../test_helpers/models { Choice, Dated, Draw, Kind, Model, Span, day_before }
import ../test_helpers/printouts { Row, leading_number, printed_section, printed_spells, read_row }
import ../test_helpers/samples { dossier_of }

test "one document is one source, even if it's partly hearsay" {
  text = report.write(
    dossier_of("document a 1931:; firsthand 1931 owner: Ana; secondhand 1920..1931 owner: Ana")
  )
  expect text.contains(
    "1 independent source in 1 document; firsthand only for 1931; not corroborated."
  )
  expect text.contains("1920..1931 owner: Ana  not counted again")
}

// Whether some of the spans, one leading on to the next, include all of `whole`.
fn add_up_to(spans: [Span], whole: Span) -> Bool {
  fullest = spans.filter(span => not spans.any(other => other.says_more(span)))
  var reached = fullest.filter(span => span.start.last <= whole.start.last)
  for _ in fullest {
    reached = fullest.filter(
      next => reached.any(
        span => span == next
          or next.start.first <= span.end.last
          or day_before(next.start.last) == span.end.first
      )
    )
  }

  reached.any(span => whole.end.first <= span.end.first)
}

// The documents that a row's own draws on, and saw no more than. `matter` is all that's said of
// what the rows tell of, even by those that are set aside.
fn may_have_copied(model: Model, matter: [Dated], row: Row, rows: [Row]) -> Set<Int> {
  own = rows.filter(other => other.document == row.document and other.is_firsthand)
  Set.of(model.lineage(row.document).filter_map(cited => {
    seen =
      matter.filter(told => told.is_firsthand and told.document == cited).map(told => told.span)
    if own.all(other => add_up_to(seen, model.span_beside(other.dated(), matter))) {
      cited
    } else {
      none
    }
  }))
}

// The rows that may have copied the same document as `first`, or as one of those, and so on.
fn kin_of(model: Model, matter: [Dated], first: Row, rows: [Row]) -> List<Row> {
  copied = Map.of(rows, row => (row.document, may_have_copied(model, matter, row, rows)))
  var kin: List<Row> = [first]
  for _ in rows {
    kin = rows.filter(row => kin.any(known => copied[row.document].has_any(copied[known.document])))
  }

  kin
}

fn check_count(model: Model, matter: [Dated], rows: [Row], source_count: Int, document_count: Int) {
  counted = rows.filter(row => row.source is not none)
  expect source_count == Set.of(counted.map(row => row.source)).size
  expect document_count == Set.of(rows.map(row => row.document)).size
  for row in rows {
    lineage = model.lineage(row.document)
    behind = rows.filter(other => lineage.has(other.document))
    if row.source is none {
      // It goes back to a source, and a witness is only put down to another witness.
      expect behind.any(
        other => other.source is not none and (other.is_firsthand or not row.is_firsthand)
      )
      continue
    }

    expect counted.filter(other => other.source == row.source)
      == kin_of(model, matter, row, counted)

    // It isn't counted apart from a document behind it, unless it witnessed something more.
    own = counted
      .filter(other => other.document == row.document)
      .map(other => model.span_beside(other.dated(), matter))
    for other in behind {
      is_circle = model.lineage(other.document).has(row.document)
      if other.document == row.document or (is_circle and other.source is none) { continue }
      expect row.is_firsthand
      theirs = model.span_beside(other.dated(), matter)
      expect not other.is_firsthand
        or own.any(seen => seen.start.last < theirs.start.last or theirs.end.first < seen.end.first)
    }
  }
}

test "the printed count is that of the independent sources" (draw: Draw, forged: Choice) {
  model = draw.model()
  for without in [List<Text>(), ["d{forged}"]] {
    for spell in printed_spells(model, without) {
      role = if spell.is_custody() { Kind.holder } else { Kind.owner }
      aside = model.sayings.filter(
        said => without.has("d{model.teller(said)}")
          and said.kind.role() == role
          and said.people().any(person => person.name == spell.name)
      )
      matter = spell.rows.map(row => row.dated()) + aside.map(said => model.dated(said))
      check_count(model, matter, spell.rows, spell.source_count, spell.document_count)
    }
  }
}

test "a verdict's sources are counted as a spell's are, whatever their countries" (
  draw: Draw,
  forged: Choice,
) {
  model = draw.model().with_only(:location)
  documents = model.documents() + ["origin: cy"]
  matter = model.sayings.filter(said => said.who != :cy).map(said => model.dated(said))
  for without in [List<Text>(), ["d{forged}"]] {
    for cutoff in ["1931-12", "1970"] {
      lines = printed_section(documents, "ABROAD BEFORE {cutoff}", cutoff, without)
      counts = lines[1].cut_text(": ").1 else continue
      rows = lines.filter_map(line => read_row(model, line))
      check_count(
        model,
        matter,
        rows,
        leading_number(counts),
        leading_number(counts.words().list()[4]),
      )
    }
  }
}

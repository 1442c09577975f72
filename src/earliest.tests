import ./test_helpers/printouts { cells, printed_section }
import ./test_helpers/samples { dossier_of }
import ./test_helpers/models { Days, Draw, Said, Model }

fn earliest_ids(text: Str) -> List<Text> {
  dossier = dossier_of(text)
  find(dossier).map(record => dossier.documents[record.mention.document].id)
}

test "neither hearsay nor a recollection is the earliest record" {
  text = """
    document rumor 1900:; secondhand 1890 owner: Count
    document photo 1975:; firsthand 1975 sighting: Basel
    document memoir 1998:; firsthand 1960 owner: Ana
    """

  expect earliest_ids(text) == ["photo"]
  dossier = dossier_of(text)
  expect older_claims(dossier).map(mention => mention.event) == [:owner("Count")]
}

test "every document that could be the earliest is given" {
  expect earliest_ids("""
    document a 1931:; firsthand 1931 owner: Ana
    document b 1931-05:; firsthand 1931 owner: Ana
    document c 1931-06:; firsthand 1931 owner: Ana
    """)
    == ["a", "b"]
}

expect earliest_ids(each("", "document a 1931:; secondhand 1931 owner: Ana")).is_empty()

fn date_written(model: Model, said: Said) -> Days {
  model.date_of(model.teller(said)) else panic("a teller is dated")
}

test "the earliest records and the oldest claim are printed as a plain search finds them" (
  draw: Draw,
) {
  model = draw.model()
  witnesses = model.sayings.filter(said => said.is_firsthand)
  records = witnesses.filter(
    said => witnesses.all(
      other => date_written(model, said).first <= date_written(model, other).last
    )
  )
  oldest = model.sayings.filter(said => {
    start = model.span(said).start
    records.all(record => start.last < model.span(record).start.first)
      and model.sayings.all(other => start.first <= model.span(other).start.last)
  })

  lines = printed_section(model.documents(), "EARLIEST FIRSTHAND RECORD")
    .map(line => cells(line).join("|"))
  heading = lines.find("The oldest claim, with no firsthand record from its time:")
  var expected =
    records.map(said => "Written {date_written(model, said).label}|{model.row_of(said)}")
  if records.is_empty() { expected.push("None.") }
  expect Set.of(lines[..heading else lines.size]) == Set.of(expected)
  expect (heading is none) == oldest.is_empty()
  if heading is some(at) {
    expect Set.of(lines[at + 1..]) == Set.of(oldest.map(said => model.row_of(said)))
  }
}

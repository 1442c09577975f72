import ./printouts { cells, printed_section }
import ./samples { dossier_of }
import ./worlds { Days, Draw, Said, World }

fn earliest_ids(text: Str) -> List<Text> {
  dossier = dossier_of(text)
  find(dossier).map(record => dossier.documents[record.mention.document].id)
}

test "neither hearsay nor a recollection is the earliest record" {
  text = """
    document rumor 1900:; secondhand 1890 owner: Count
    document photo 1975:; firsthand 1975 sighting: Basel
    document memoir 1998:; firsthand 1960 owner: Ana
    """

  expect earliest_ids(text) == ["photo"]
  dossier = dossier_of(text)
  expect older_claims(dossier).map(mention => mention.event) == [:owner("Count")]
}

test "every document that could be the earliest is given" {
  expect earliest_ids("""
    document a 1931:; firsthand 1931 owner: Ana
    document b 1931-05:; firsthand 1931 owner: Ana
    document c 1931-06:; firsthand 1931 owner: Ana
    """)
    == ["a", "b"]
}

expect earliest_ids(each("", "document a 1931:; secondhand 1931 owner: Ana")).is_empty()

fn date_written(world: World, said: Said) -> Days {
  world.date_of(world.teller(said)) else panic("a teller is dated")
}

test "the earliest records and the oldest claim are printed as a plain search finds them" (
  draw: Draw,
) {
  world = draw.world()
  witnesses = world.sayings.filter(said => said.is_firsthand)
  records = witnesses.filter(
    said => witnesses.all(
      other => date_written(world, said).first <= date_written(world, other).last
    )
  )
  oldest = world.sayings.filter(said => {
    start = world.span(said).start
    records.all(record => start.last < world.span(record).start.first)
      and world.sayings.all(other => start.first <= world.span(other).start.last)
  })

  lines = printed_section(world.documents(), "EARLIEST FIRSTHAND RECORD")
    .map(line => cells(line).join("|"))
  heading = lines.find("The oldest claim, with no firsthand record from its time:")
  var expected =
    records.map(said => "Written {date_written(world, said).label}|{world.row_of(said)}")
  if records.is_empty() { expected.push("None.") }
  expect Set.of(lines[..heading else lines.size]) == Set.of(expected)
  expect (heading is none) == oldest.is_empty()
  if heading is some(at) {
    expect Set.of(lines[at + 1..]) == Set.of(oldest.map(said => world.row_of(said)))
  }
}

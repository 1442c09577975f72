// Locations follow custody's rules, and change nothing else.
import ../report
import ../test_helpers/models { Draw, Model }
import ../test_helpers/printouts { printed_doubt_headings, printed_section }
import ../test_helpers/samples { dossier_of_mentions }

test "locations follow custody, and their conflicts follow those of holders" {
  lines = report.write(
    dossier_of_mentions(
      "1920..1940 location: Italy; 1930 location: France; 1920..1940 holder: Ana; 1930 holder: Bo; "
        + "1950 sale: ? -> ?; 1960 owner: Cy; 1960 loan: Bo -> Ana"
    )
  ).lines()

  expect lines.filter(line => not line.is_empty() and not line.starts_with(" "))[3..6]
    == ["CUSTODY", "LOCATION", "DEALS WITH NO NAMED OWNER OR HOLDER"]
  expect lines.filter(line => line.ends_with(":")) == [
    "  Two holders at once:",
    "  Two locations at once:",
    "  Bo is said to have lent it while someone else owned it:",
  ]
}

test "only a location shows where it was" {
  mentions = "1931 owner: Italy; 1931 holder: Italy; 1931 sighting: Italy; 1931 publication: Italy"
  expect not report.write(dossier_of_mentions(mentions)).contains("LOCATION")
}

test "locations are reported just as holders would be" (draw: Draw) {
  model = draw.model()
  if model.sayings.is_empty() { return }
  located = model.with_only(:location).documents()
  held = model.with_only(:holder).documents()
  for (heading, counterpart) in [
    ("LOCATION", "CUSTODY"),
    ("CONFLICTS", "CONFLICTS"),
    ("EARLIEST FIRSTHAND RECORD", "EARLIEST FIRSTHAND RECORD"),
  ] {
    expect printed_section(located, heading)
      == printed_section(held, counterpart).map(line => line.replace("holder", "location"))
  }
}

test "locations change nothing about ownership or custody, and no doubt" (draw: Draw, other: Draw) {
  model = draw.model()
  without = Model { ..model, sayings: model.sayings.filter(said => said.kind != :location) }
  located = Model { ..model, sayings: other.model().with_only(:location).sayings + model.sayings }

  // The countries have the people's names, in another spelling.
  documents = located.documents().map(text => text.replace("location: ana", "location: ANA"))
  for heading in ["OWNERSHIP", "CUSTODY"] {
    expect printed_section(documents, heading) == printed_section(without.documents(), heading)
  }

  expect printed_doubt_headings(documents) == printed_doubt_headings(without.documents())
}

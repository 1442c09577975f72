import ./test_helpers/models { Choice, Detail, Draw, Kind, Model, Person, Said }
import ./test_helpers/printouts { cells, printed, printed_conflicts, printed_section, span_of }
import ./test_helpers/samples { dossier_of, dossier_of_mentions }

test "each kind of conflict is put into words" {
  (mentions, expected) = each(
    ("1931 owner: Ana", "None."),
    ("1920..1940 holder: Ana; 1930 holder: Bo", "Two holders at once:"),
    ("1920..1940 holder: Ana; 1930..1935 loan: Ana -> ?", "Two holders at once:"),
    ("1920..1940 holder: Cy; 1930..1935 loan: Ana -> ?", "None."),
    ("1920..1940 owner: Ana; 1930..1935 loan: Ana -> ?", "None."),
    ("1920..1940 owner: Ana; 1940 sale: ? -> ?", "None."),
    (
      "1920..1940 owner: Ana; 1930 sale: ? -> ?",
      "Two owners at once:\n    1920..1940  Ana           according to a\n    1930        sale: ? -> ?  according to a",
    ),
    (
      "1931 sale: Ana -> Bo; 1950 owner: Ana",
      "Ana is said to have owned it after parting with it:",
    ),
    ("1931 sale: Ana -> Bo; 1920 owner: Bo", "Bo is said to have owned it before acquiring it:"),
    (
      "1931 owner: Ana; 1931 loan: Bo -> Cy",
      "Bo is said to have lent it while someone else owned it:",
    ),
    (
      "1931 sale: Ana -> Bo; 1931 gift: Ana -> Bo",
      "Accounts of a transfer disagree:\n    1931  sale: Ana -> Bo  according to a",
    ),
  )

  expect write(dossier_of_mentions(mentions)).contains("CONFLICTS\n  {expected}\n")
}

test "a holder and a borrower at once are both named, and both keep their spells" {
  documents: List<Text> = [
    "document a 1950:; firsthand 1920..1940 holder: Cy",
    "document b 1951:; secondhand 1930..1935 loan: Ana -> Bo",
  ]

  expect printed_section(documents, "CONFLICTS") == [
    "  Two holders at once:",
    "    1920..1940  Cy  according to a",
    "    1930..1935  Bo  according to b",
  ]
  expect printed_section(documents, "CUSTODY").has(each("  1920..1940  Cy", "  1930..1935  Bo"))
}

expect write(dossier_of("document a 1931:; cites: b; document b 1970:"))
  .contains("a cites b, which was written later.")

test "citing a later document through a lost one is a conflict too" {
  documents: List<Text> = [
    "document a 1931-03:; cites: note; secondhand 1930 owner: Ana",
    "document note {each("", "1931")}:; cites: b",
    "document b 1931-09:; firsthand 1930 owner: Ana",
  ]

  expect printed_section(documents, "CONFLICTS")
    == ["  a indirectly cites b, which was written later."]
}

test "a dossier with no documents is all gap" {
  expect write(dossier_of(""))
    .starts_with("Head\n\nEARLIEST FIRSTHAND RECORD\n  None.\n\nOWNERSHIP\n  GAP throughout\n")
}

test "a sale or a loan that names no owner or holder is still printed" {
  told = each("1970 sale: ? -> ?", "1960..1965 loan: Ana -> ?", "1960 loan: ? -> ?")
  documents: List<Text> = [
    "document letter 1925:; firsthand 1920..1925 owner: Ana",
    "document catalog 1970:; firsthand {told}",
  ]

  expect printed(documents).contains("  catalog  firsthand  {told}\n")
}

test "a conflict doesn't put a catalog's dates in the mouth of the letter that it cites" {
  documents: List<Text> = [
    "document letter 1925:; firsthand 1920..1925 owner: Ana",
    "document invoice 1931:; firsthand 1931 sale: Ana -> ?",
    "document will 1945:; firsthand 1940 owner: Bo",
    "document catalog 1970:; cites: letter; secondhand 1920..1950 owner: Ana",
  ]

  expect printed_section(documents, "CONFLICTS") == [
    "  Two owners at once:",
    "    1920..1950  Ana  according to catalog",
    "    1940        Bo   according to will",
    "  Ana is said to have owned it after parting with it:",
    "    1931        sale: Ana -> ?  according to invoice",
    "    1920..1950  owner: Ana      according to catalog",
  ]
}

test "owning it until the very day of a sale isn't quoted as owning it afterward" {
  documents: List<Text> = [
    "document invoice 1940:; firsthand 1940-05-02 sale: Ana -> ?",
    "document deed 1941:; firsthand 1905..1940-05-02 owner: Ana; firsthand 1940-05-02 owner: Ana",
    "document policy 1942:; firsthand 1905..1940-05 owner: Ana",
    "document catalog 1985:; secondhand 1900..1950 owner: Ana",
  ]

  expect printed_conflicts(documents).flat_map(conflict => conflict.rows.map(row => cells(row)[0]))
    == ["1940-05-02", "1905..1940-05", "1900..1950"]
}

test "a conflict where two of a spell's mentions join quotes both" {
  (before, after, lent) = each(
    ("1929..1931-12-31", "1932-01-01", "1929..1931-12-31"),
    ("1931-12-30", "1931-12-31..1934", "1931-12-31..1934"),
  )

  // The loan to "?" copies the longer one, so it doesn't split Ana's spell.
  documents: List<Text> = [
    "document a 1950:; secondhand {before} holder: Ana; secondhand {after} holder: Ana",
    "secondhand {lent} loan: Ana -> Bo; secondhand 1931-12-31 loan: Ana -> ?",
  ]

  expect printed_conflicts(documents).map(conflict => conflict.rows.map(row => cells(row)[0]))[1]
    == [before, after, "1931-12-31"]
}

test "a loan from before the lender bought it is doubted, though it runs on past the sale" {
  documents: List<Text> = [
    "document invoice 1975:; firsthand 1960..1975 owner: Ana; firsthand 1975 sale: Ana -> Bo",
    "document catalog 1990:; secondhand 1965..1980 loan: Bo -> City Museum",
  ]

  expect printed_section(documents, "CONFLICTS") == [
    "  Bo is said to have lent it while someone else owned it:",
    "    1965..1980  loan: Bo -> City Museum  according to catalog",
    "    1960..1975  owner: Ana               according to invoice",
  ]
}

test "a loan from the middle of a spell is doubted, though no one mention spans its first date" {
  documents: List<Text> = [
    "document letter 1965:; firsthand 1960..1965 owner: Ana",
    "document policy 1985:; firsthand 1965..1985 owner: Ana; firsthand 1980..1985 holder: Bo",
    "document catalog 1990:; secondhand 1965..1980 loan: Bo -> City Museum",
  ]

  expect printed_section(documents, "CONFLICTS") == [
    "  Bo is said to have lent it while someone else owned it:",
    "    1965..1980  loan: Bo -> City Museum  according to catalog",
    "    1960..1965  owner: Ana               according to letter",
    "    1965..1985  owner: Ana               according to policy",
  ]
}

test "a doubted loan is printed once, with the owners of all its time if the lender never had it" {
  documents: List<Text> = [
    "document a 1990:; firsthand 1960..1975 owner: Ana; firsthand 1978 owner: Cy",
    "document b 1990:; secondhand 1965..1980 loan: Bo -> Museum; secondhand 1970 owner: Ana",
  ]

  at_outset: List<Text> = [
    "  Bo is said to have lent it while someone else owned it:",
    "    1965..1980  loan: Bo -> Museum  according to b",
    "    1960..1975  owner: Ana          according to a",
  ]

  expect printed_section(documents, "CONFLICTS")
    == at_outset + [
      "    1970        owner: Ana          according to b",
      "    1978        owner: Cy           according to a",
    ]
  expect printed_section(documents + ["secondhand 1980 owner: Bo"], "CONFLICTS") == at_outset
}

test "a loan may begin in the year that someone else's spell ends" {
  documents: List<Text> = [
    "document letter 1965:; firsthand 1960..1965 owner: Ana",
    "document register 1980:; firsthand 1965..1980 loan: Bo -> City Museum",
    "firsthand 1980 owner: Bo",
  ]

  expect printed_section(documents, "CONFLICTS") == ["  None."]
}

test "locations follow custody, and their conflicts follow those of holders" {
  lines = write(
    dossier_of_mentions(
      "1920..1940 location: Italy; 1930 location: France; 1920..1940 holder: Ana; 1930 holder: Bo; "
        + "1950 sale: ? -> ?; 1960 owner: Cy; 1960 loan: Bo -> Ana"
    )
  ).lines()

  expect lines.filter(line => not line.is_empty() and not line.starts_with(" "))[3..6]
    == ["CUSTODY", "LOCATION", "DEALS WITH NO NAMED OWNER OR HOLDER"]
  expect lines.filter(line => line.ends_with(":")) == [
    "  Two holders at once:",
    "  Two locations at once:",
    "  Bo is said to have lent it while someone else owned it:",
  ]
}

test "only a location shows where it was" {
  mentions = "1931 owner: Italy; 1931 holder: Italy; 1931 sighting: Italy; 1931 publication: Italy"
  expect not write(dossier_of_mentions(mentions)).contains("LOCATION")
}

// The spells, the gaps and the number of sources for each spell.
fn outline(lines: [Text]) -> List<Text> {
  lines
    .filter(line => not line.starts_with("    ") or line.contains("independent"))
    .map(line => "{line.cut_text(" in ").0}")
}

// The headings of the conflicts other than overlaps, which follow from the spells.
fn doubts_in(documents: [Text]) -> List<Text> {
  printed_conflicts(documents)
    .map(conflict => conflict.heading)
    .filter(heading => not heading.ends_with(" at once:"))
    .sorted()
}

// How a catalog retells a document.
data Retelling {
  follows: Choice,  // It cites the catalog this far back, or else the document itself.
  is_through_lost_note: Bool,
  also_cites: Choice?,
  leaves_out: Choice?,
  gives_only_years: Bool,
  detail: Detail,
}

fn Retelling.catalog(self, number: Int, original: Int, sayings: [Said]) -> Text {
  cited = if @follows < number { "c{number - 1 - @follows}" } else { "d{original}" }
  var text = if @is_through_lost_note {
    "document lost{number}:; cites: {cited}; document c{number} 197{number}:; cites: lost{number}"
  } else {
    "document c{number} 197{number}:; cites: {cited}"
  }

  if @also_cites is some(other) { text.add(", d{other}") }
  for at, said in sayings {
    if @leaves_out == at { continue }
    told = (if @gives_only_years { said.in_years() } else { said }).with_detail(@detail)
    text.add("; {Said { ..told, is_firsthand: false }.line()}")
  }

  text
}

test "ten catalogs that repeat a document change no spell, gap, count of sources or doubt" (
  draw: Draw,
  original: Choice,
  retellings: [Retelling; 10],
) {
  model = draw.model()
  sayings = model.sayings.filter(said => model.teller(said) == original)
  catalogs = List.filled_by(10, n => retellings[n].catalog(n, original, sayings))
  for heading in ["OWNERSHIP", "CUSTODY", "LOCATION"] {
    expect outline(printed_section(model.documents() + catalogs, heading))
      == outline(printed_section(model.documents(), heading))
  }

  expect doubts_in(model.documents() + catalogs) == doubts_in(model.documents())
}

test "locations are reported just as holders would be" (draw: Draw) {
  model = draw.model()
  if model.sayings.is_empty() { return }
  located = model.with_only(:location).documents()
  held = model.with_only(:holder).documents()
  for (heading, counterpart) in [
    ("LOCATION", "CUSTODY"),
    ("CONFLICTS", "CONFLICTS"),
    ("EARLIEST FIRSTHAND RECORD", "EARLIEST FIRSTHAND RECORD"),
  ] {
    expect printed_section(located, heading)
      == printed_section(held, counterpart).map(line => line.replace("holder", "location"))
  }
}

test "locations change nothing about ownership or custody, and no doubt" (draw: Draw, other: Draw) {
  model = draw.model()
  without = Model { ..model, sayings: model.sayings.filter(said => said.kind != :location) }
  located = Model { ..model, sayings: other.model().with_only(:location).sayings + model.sayings }

  // The countries have the people's names, in another spelling.
  documents = located.documents().map(text => text.replace("location: ana", "location: ANA"))
  for heading in ["OWNERSHIP", "CUSTODY"] {
    expect printed_section(documents, heading) == printed_section(without.documents(), heading)
  }

  expect doubts_in(documents) == doubts_in(without.documents())
}

test "each mention is listed once for each name, in a spell that includes it" (draw: Draw) {
  model = draw.model()
  dossier = dossier_of(model.documents().join("; "))
  for role in [Role.owner, :holder, :location] {
    var listed = List<(Text, Mention)>()
    for entry in timeline.arrange(spells.find(dossier, role)) {
      :spell(spell) = entry else continue
      expect evidence_lines(dossier, sources.weigh(dossier, spell.mentions, [])).size
        == spell.mentions.size
      for mention in spell.mentions {
        expect spell.period.implies(mention.period)
        listed.push((spell.name, mention))
      }
    }

    expect listed.size == dossier.mentions.sum(mention => mention.event.names(role).size)
    for mention in dossier.mentions {
      for name in mention.event.names(role) { expect listed.has((name, mention)) }
    }
  }
}

test "every mention is printed, beside its document" (draw: Draw) {
  model = draw.model()
  rows = printed(model.documents()).lines().map(line => cells(line).first_items(3).join("|"))
  for said in model.sayings { expect rows.has(model.row_of(said)) }
}

// Whether a row of a conflict gives this person, for this mention's time, and cites its document.
fn is_row_for(row: Str, model: Model, said: Said, person: Person) -> Bool {
  [dates, name, documents] = cells(row) else return false
  name == person.name
    and dates == model.span(said).label()
    and documents.contains("d{model.teller(said)}")
}

test "two people who are said to have had it at once are both named" (draw: Draw) {
  model = draw.model()
  for role in [Kind.owner, :holder, :location] {
    reported = printed_conflicts(model.documents())
      .filter(conflict => conflict.heading == "Two {role.name}s at once:")
      .map(conflict => conflict.rows)
    sayings = model.sayings.filter(said => said.kind.role() == role)
    people = sayings.flat_map(said => said.people().map(person => (person, said)))
    for (one, a) in people {
      for (other, b) in people {
        if one == other or not model.told_span(a).clashes_with(model.told_span(b)) { continue }
        expect reported.any(
          rows => rows.any(row => is_row_for(row, model, a, one))
            and rows.any(row => is_row_for(row, model, b, other))
        )
      }
    }

    for rows in reported {
      for row in rows {
        expect people.any(((person, said)) => is_row_for(row, model, said, person))
          or sayings.any(said => said.people().is_empty() and is_quoted([row], model, said))
      }

      sides =
        rows.group_by(row => cells(row)[1]).map((_, own) => own.map(row => span_of(cells(row)[0])))
      expect sides.size == 2
      for side in 0..2 {
        expect sides[side].any(
          span => sides[1 - side].any(other => span.start.first < other.end.first)
        )
      }
    }
  }
}

fn is_quoted(rows: [Text], model: Model, said: Said) -> Bool {
  rows.any(
    row => cells(row)[0] == model.span(said).label()
      and cells(row)[2].contains("d{model.teller(said)}")
  )
}

test "a sale in someone's time, or a holder's own loan, is a conflict whoever is named" (
  draw: Draw,
) {
  model = draw.model()
  conflicts = printed_conflicts(model.documents())
  for kept in model.sayings {
    for deal in model.sayings {
      takes_it_away = kept.people().any(person => deal.kind == :sale or deal.lender() == person)
      if takes_it_away
          and deal.kind.role() == kept.kind.role()
          and model.told_span(deal).clashes_with(model.told_span(kept)) {
        expect conflicts.any(
          conflict => is_quoted(conflict.rows, model, kept)
            and is_quoted(conflict.rows, model, deal)
        )
      }
    }
  }
}

test "a conflict quotes a document only for what that document says" (draw: Draw) {
  model = draw.model()
  for line in printed_section(model.documents(), "CONFLICTS") {
    [dates, what, documents] = cells(line) else continue
    for id in documents.trim_prefix("according to ").split_text(", ") {
      expect model.sayings.any(
        said => "d{model.teller(said)}" == id
          and model.span(said).label() == dates
          and (said.event() == what or said.people().any(person => person.name == what))
      )
    }
  }
}

fn draws_on_later(model: Model, from: Int, to: Int) -> Bool {
  model.lineage(from).has(to)
    and model.date_of(from) is some(written)
    and model.date_of(to) is some(later)
    and written.last < later.first
}

test "each chain of citations that runs forward in time has a part reported" (draw: Draw) {
  model = draw.model()
  reported = printed_conflicts(model.documents()).filter_map(conflict => {
    words = (try conflict.heading.strip_suffix(", which was written later.")).words().list()
    (try words[0][1..].to_int(), try words[words.size - 1][1..].to_int())
  })

  expect reported.all(((citing, cited)) => draws_on_later(model, citing, cited))
  for from in 0..8 {
    for to in 0..8 {
      if not draws_on_later(model, from, to) { continue }
      expect reported.any(
        ((citing, cited)) => model.lineage(from).has(citing) and model.lineage(cited).has(to)
      )
    }
  }
}

test "the order of the documents doesn't matter" (draw: Draw) {
  model = draw.model()
  expect printed(model.documents().reversed()) == printed(model.documents())
}

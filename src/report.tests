import ./test_helpers/models { Choice, Detail, Draw, Model, Said }
import ./test_helpers/printouts {
  cells, printed, printed_conflicts, printed_doubts, printed_section,
}
import ./test_helpers/samples { dossier_of, dossier_of_mentions }

test "each kind of conflict is put into words" {
  (mentions, expected) = each(
    ("1931 owner: Ana", "None."),
    ("1920..1940 holder: Ana; 1930 holder: Bo", "Two holders at once:"),
    ("1920..1940 holder: Ana; 1930..1935 loan: Ana -> ?", "Two holders at once:"),
    ("1920..1940 holder: Cy; 1930..1935 loan: Ana -> ?", "None."),
    ("1920..1940 owner: Ana; 1930..1935 loan: Ana -> ?", "None."),
    ("1920..1940 owner: Ana; 1940 sale: ? -> ?", "None."),
    (
      "1920..1940 owner: Ana; 1930 sale: ? -> ?",
      "Two owners at once:\n    1920..1940  Ana           according to a\n    1930        sale: ? -> ?  according to a",
    ),
    (
      "1931 sale: Ana -> Bo; 1950 owner: Ana",
      "Ana is said to have owned it after parting with it:",
    ),
    ("1931 sale: Ana -> Bo; 1920 owner: Bo", "Bo is said to have owned it before acquiring it:"),
    (
      "1931 owner: Ana; 1931 loan: Bo -> Cy",
      "Bo is said to have lent it while someone else owned it:",
    ),
    (
      "1931 sale: Ana -> Bo; 1931 gift: Ana -> Bo",
      "Accounts of a transfer disagree:\n    1931  sale: Ana -> Bo  according to a",
    ),
  )

  expect write(dossier_of_mentions(mentions)).contains("CONFLICTS\n  {expected}\n")
}

expect write(dossier_of("document a 1931:; cites: b; document b 1970:"))
  .contains("a cites b, which was written later.")

test "citing a later document through a lost one is a conflict too" {
  documents: List<Text> = [
    "document a 1931-03:; cites: note; secondhand 1930 owner: Ana",
    "document note {each("", "1931")}:; cites: b",
    "document b 1931-09:; firsthand 1930 owner: Ana",
  ]

  expect printed_section(documents, "CONFLICTS")
    == ["  a indirectly cites b, which was written later."]
}

test "a dossier with no documents is all gap" {
  expect write(dossier_of(""))
    .starts_with("Head\n\nEARLIEST FIRSTHAND RECORD\n  None.\n\nOWNERSHIP\n  GAP throughout\n")
}

test "a sale or a loan that names no owner or holder is still printed" {
  told = each("1970 sale: ? -> ?", "1960..1965 loan: Ana -> ?", "1960 loan: ? -> ?")
  documents: List<Text> = [
    "document letter 1925:; firsthand 1920..1925 owner: Ana",
    "document catalog 1970:; firsthand {told}",
  ]

  expect printed(documents).contains("  catalog  firsthand  {told}\n")
}

// The spells, the gaps and the number of sources for each spell.
fn outline(lines: [Text]) -> List<Text> {
  lines
    .filter(line => not line.starts_with("    ") or line.contains("independent"))
    .map(line => "{line.cut_text(" in ").0}")
}

// How a catalog retells a document.
data Retelling {
  follows: Choice,  // It cites the catalog this far back, or else the document itself.
  is_through_lost_note: Bool,
  also_cites: Choice?,
  leaves_out: Choice?,
  gives_only_years: Bool,
  detail: Detail,
}

fn Retelling.catalog(self, number: Int, original: Int, sayings: [Said]) -> Text {
  cited = if @follows < number { "c{number - 1 - @follows}" } else { "d{original}" }
  var text = if @is_through_lost_note {
    "document lost{number}:; cites: {cited}; document c{number} 197{number}:; cites: lost{number}"
  } else {
    "document c{number} 197{number}:; cites: {cited}"
  }

  if @also_cites is some(other) { text.add(", d{other}") }
  for at, said in sayings {
    if @leaves_out == at { continue }
    told = (if @gives_only_years { said.in_years() } else { said }).with_detail(@detail)
    text.add("; {Said { ..told, is_firsthand: false }.line()}")
  }

  text
}

test "ten catalogs that repeat a document change no spell, gap, count of sources or doubt" (
  draw: Draw,
  original: Choice,
  retellings: [Retelling; 10],
) {
  model = draw.model()
  sayings = model.sayings.filter(said => model.teller(said) == original)
  catalogs = List.filled_by(10, n => retellings[n].catalog(n, original, sayings))
  for heading in ["OWNERSHIP", "CUSTODY", "LOCATION"] {
    expect outline(printed_section(model.documents() + catalogs, heading))
      == outline(printed_section(model.documents(), heading))
  }

  expect printed_doubts(model.documents() + catalogs) == printed_doubts(model.documents())
}

test "each mention is listed once for each name, in a spell that includes it" (draw: Draw) {
  model = draw.model()
  dossier = dossier_of(model.documents().join("; "))
  for role in [Role.owner, :holder, :location] {
    var listed = List<(Text, Mention)>()
    for entry in timeline.arrange(spells.find(dossier, role)) {
      :spell(spell) = entry else continue
      expect evidence_lines(dossier, sources.weigh(dossier, spell.mentions, [])).size
        == spell.mentions.size
      for mention in spell.mentions {
        expect spell.period.implies(mention.period)
        listed.push((spell.name, mention))
      }
    }

    expect listed.size == dossier.mentions.sum(mention => mention.event.names(role).size)
    for mention in dossier.mentions {
      for name in mention.event.names(role) { expect listed.has((name, mention)) }
    }
  }
}

test "every mention is printed, beside its document" (draw: Draw) {
  model = draw.model()
  rows = printed(model.documents()).lines().map(line => cells(line).first_items(3).join("|"))
  for said in model.sayings { expect rows.has(model.row_of(said)) }
}

fn draws_on_later(model: Model, from: Int, to: Int) -> Bool {
  model.lineage(from).has(to)
    and model.date_of(from) is some(written)
    and model.date_of(to) is some(later)
    and written.last < later.first
}

test "each chain of citations that runs forward in time has a part reported" (draw: Draw) {
  model = draw.model()
  reported = printed_conflicts(model.documents()).filter_map(conflict => {
    words = (try conflict.heading.strip_suffix(", which was written later.")).words().list()
    (try words[0][1..].to_int(), try words[words.size - 1][1..].to_int())
  })

  expect reported.all(((citing, cited)) => draws_on_later(model, citing, cited))
  for from in 0..8 {
    for to in 0..8 {
      if not draws_on_later(model, from, to) { continue }
      expect reported.any(
        ((citing, cited)) => model.lineage(from).has(citing) and model.lineage(cited).has(to)
      )
    }
  }
}

test "the order of the documents doesn't matter" (draw: Draw) {
  model = draw.model()
  expect printed(model.documents().reversed()) == printed(model.documents())
}

// How the report is worded and laid out. report_tests/ has the rules for what it says.
import ./test_helpers/models { Draw }
import ./test_helpers/printouts { cells, printed }
import ./test_helpers/samples { dossier_of, dossier_of_mentions }

test "each kind of conflict is put into words" {
  (mentions, expected) = each(
    ("1931 owner: Ana", "None."),
    ("1920..1940 holder: Ana; 1930 holder: Bo", "Two holders at once:"),
    ("1920..1940 holder: Ana; 1930..1935 loan: Ana -> ?", "Two holders at once:"),
    ("1920..1940 holder: Cy; 1930..1935 loan: Ana -> ?", "None."),
    ("1920..1940 owner: Ana; 1930..1935 loan: Ana -> ?", "None."),
    ("1920..1940 owner: Ana; 1940 sale: ? -> ?", "None."),
    (
      "1920..1940 owner: Ana; 1930 sale: ? -> ?",
      "Two owners at once:\n    1920..1940  Ana           according to a\n    1930        sale: ? -> ?  according to a",
    ),
    (
      "1931 sale: Ana -> Bo; 1950 owner: Ana",
      "Ana is said to have owned it after parting with it:",
    ),
    ("1931 sale: Ana -> Bo; 1920 owner: Bo", "Bo is said to have owned it before acquiring it:"),
    (
      "1931 owner: Ana; 1931 loan: Bo -> Cy",
      "Bo is said to have lent it while someone else owned it:",
    ),
    (
      "1931 sale: Ana -> Bo; 1931 gift: Ana -> Bo",
      "Accounts of a transfer disagree:\n    1931  sale: Ana -> Bo  according to a",
    ),
  )

  expect write(dossier_of_mentions(mentions)).contains("CONFLICTS\n  {expected}\n")
}

expect write(dossier_of("document a 1931:; cites: b; document b 1970:"))
  .contains("a cites b, which was written later.")

test "a dossier with no documents is all gap" {
  expect write(dossier_of(""))
    .starts_with("Head\n\nEARLIEST FIRSTHAND RECORD\n  None.\n\nOWNERSHIP\n  GAP throughout\n")
}

test "a sale or a loan that names no owner or holder is still printed" {
  told = each("1970 sale: ? -> ?", "1960..1965 loan: Ana -> ?", "1960 loan: ? -> ?")
  documents: List<Text> = [
    "document letter 1925:; firsthand 1920..1925 owner: Ana",
    "document catalog 1970:; firsthand {told}",
  ]

  expect printed(documents).contains("  catalog  firsthand  {told}\n")
}

test "each mention is listed once for each name, in a spell that includes it" (draw: Draw) {
  model = draw.model()
  dossier = dossier_of(model.documents().join("; "))
  for role in [Role.owner, :holder, :location] {
    var listed = List<(Text, Mention)>()
    for entry in timeline.arrange(spells.find(dossier, role)) {
      :spell(spell) = entry else continue
      expect evidence_lines(dossier, sources.weigh(dossier, spell.mentions, [])).size
        == spell.mentions.size
      for mention in spell.mentions {
        expect spell.period.implies(mention.period)
        listed.push((spell.name, mention))
      }
    }

    expect listed.size == dossier.mentions.sum(mention => mention.event.names(role).size)
    for mention in dossier.mentions {
      for name in mention.event.names(role) { expect listed.has((name, mention)) }
    }
  }
}

test "every mention is printed, beside its document" (draw: Draw) {
  model = draw.model()
  rows = printed(model.documents()).lines().map(line => cells(line).first_items(3).join("|"))
  for said in model.sayings { expect rows.has(model.row_of(said)) }
}

test "the order of the documents doesn't matter" (draw: Draw) {
  model = draw.model()
  expect printed(model.documents().reversed()) == printed(model.documents())
}

import ./samples { dossier_of, dossier_of_mentions }

test "each kind of conflict is put into words" {
  (mentions, expected) = each(
    ("1931 owner: Ana", "None."),
    ("1920..1940 holder: Ana; 1930 holder: Bo", "Two holders at once:"),
    (
      "1931 sale: Ana -> Bo; 1950 owner: Ana",
      "Ana is said to have owned it after parting with it:",
    ),
    ("1931 sale: Ana -> Bo; 1920 owner: Bo", "Bo is said to have owned it before acquiring it:"),
    (
      "1931 owner: Ana; 1931 loan: Bo -> Cy",
      "Bo is said to have lent it while someone else owned it:",
    ),
    (
      "1931 sale: Ana -> Bo; 1931 gift: Ana -> Bo",
      "Accounts of a transfer disagree:\n    1931  sale: Ana -> Bo  according to a",
    ),
  )

  expect write(dossier_of_mentions(mentions)).contains("CONFLICTS\n  {expected}\n")
}

expect write(dossier_of("document a 1931:; cites: b; document b 1970:"))
  .contains("a cites b, which was written later.")

test "a dossier with no documents is all gap" {
  expect write(dossier_of(""))
    .starts_with("Head\n\nEARLIEST FIRSTHAND RECORD\n  None.\n\nOWNERSHIP\n  GAP throughout\n")
}

import ./samples { dossier_of, dossier_of_mentions }

fn reasons(mentions: Str) -> List<Reason> {
  find(dossier_of_mentions(mentions)).map(doubt => doubt.reason)
}

test "a story that hangs together raises no doubt" {
  mentions = each(
    "1920..1931 owner: Ana; 1931-05-02 sale: Ana -> Bo; 1931 sale: Ana -> ?; 1950 gift: Bo -> Cy",
    "1931 sale: Ana -> Bo; 1935 sale: Bo -> Ana; 1940 sale: Ana -> Cy",
    "1931 sale: Ana -> Bo; 1931 sale: Bo -> Ana; 1931 sale: Ana -> Cy",
    "1920..1940 owner: Ana; 1925..1930 holder: Dealer; 1930 loan: Dealer -> Museum",
    "1930 loan: Ana -> Museum",
  )

  expect reasons(mentions).is_empty()
}

test "a dealer may buy it, sell it and buy it back" {
  deals = "1931 sale: Ana -> Dealer; 1931-03 sale: Dealer -> Bo; 1931-06 sale: Bo -> Dealer"
  expect reasons(deals).is_empty()
}

test "telling a sale again without one of its names raises no doubt" {
  deals = "1931 sale: Ana -> Bo; 1931 sale: Bo -> Ana; 1920..1931 owner: Ana; 1940 owner: Ana"
  expect reasons("{deals}; 1931 sale: {each("Ana -> ?", "? -> Ana")}").is_empty()
}

test "a lender may have held it until the day before the loan" {
  held = "1920..1940 owner: Ana; 1925..1930-05-01 holder: Dealer"
  expect reasons("{held}; 1930-05-02..1931 loan: Dealer -> Museum").is_empty()
  expect reasons("{held}; 1930-05-03..1931 loan: Dealer -> Museum")
    == [:unexplained_lender("Dealer")]
}

test "owning it after selling it is doubted once, however often the sale is told" {
  mentions = each(
    "1931 sale: Ana -> Bo; 1935 sale: Ana -> Cy",
    "1931 sale: Ana -> Bo; 1931-05 sale: Ana -> Bo; 1950 owner: Ana",
    "1931 sale: Ana -> ?; 1920..1950 owner: Ana",
  )

  expect reasons(mentions) == [:owner_after_parting("Ana")]
}

test "owning it before buying it is doubted" {
  mentions =
    each("1965 owner: Bo; 1980 sale: Ana -> Bo", "1965..1990 owner: Bo; 1980 sale: ? -> Bo")
  expect reasons(mentions) == [:owner_before_acquiring("Bo")]
}

test "two versions of one transfer are doubted" {
  other = each("sale: Ana -> Cy", "sale: Cy -> Bo", "gift: Ana -> Bo")
  expect reasons("1931-05-02 sale: Ana -> Bo; 1931 {other}") == [:transfers_disagree]
}

test "a dealer's purchase in the year of a sale doesn't count as buying it back" {
  deals = "1931 sale: Ana -> Dealer; 1931 sale: Dealer -> Bo"
  expect reasons("{deals}; 1931 sale: Dealer -> Cy") == [:transfers_disagree]
  expect reasons("{deals}; 1950 owner: Dealer") == [:owner_after_parting("Dealer")]
  expect reasons("{deals}; 1920 owner: Dealer") == [:owner_before_acquiring("Dealer")]
}

expect reasons("1920..1940 owner: Ana; 1930 loan: Bo -> Museum") == [:unexplained_lender("Bo")]

expect find(dossier_of("document a 1931:; cites: b; document b 1970:")).map(doubt => doubt.reason)
  == [:cites_later_document(0, 1)]

import ./test_helpers/samples { dossier_of_mentions }

fn reasons(mentions: Str) -> List<Reason> {
  dossier = dossier_of_mentions(mentions)
  find(dossier, spells.find(dossier, :owner)).map(doubt => doubt.reason)
}

test "a story that hangs together raises no doubt" {
  mentions = each(
    "1920..1931 owner: Ana; 1931-05-02 sale: Ana -> Bo; 1931 sale: Ana -> ?; 1950 gift: Bo -> Cy",
    "1931 sale: Ana -> Bo; 1935 sale: Bo -> Ana; 1940 sale: Ana -> Cy",
    "1931 sale: Ana -> Bo; 1931 sale: Bo -> Ana; 1931 sale: Ana -> Cy",
    "1920..1940 owner: Ana; 1925..1930 holder: Dealer; 1930 loan: Dealer -> Museum",
    "1930 loan: Ana -> Museum",
  )

  expect reasons(mentions).is_empty()
}

test "a dealer may buy it, sell it and buy it back" {
  deals = "1931 sale: Ana -> Dealer; 1931-03 sale: Dealer -> Bo; 1931-06 sale: Bo -> Dealer"
  expect reasons(deals).is_empty()
}

test "telling a sale again without one of its names raises no doubt" {
  deals = "1931 sale: Ana -> Bo; 1931 sale: Bo -> Ana; 1920..1931 owner: Ana; 1940 owner: Ana"
  expect reasons("{deals}; 1931 sale: {each("Ana -> ?", "? -> Ana")}").is_empty()
}

test "a lender may have held it until the day before the loan" {
  held = "1920..1940 owner: Ana; 1925..1930-05-01 holder: Dealer"
  expect reasons("{held}; 1930-05-02..1931 loan: Dealer -> Museum").is_empty()
  expect reasons("{held}; 1930-05-03..1931 loan: Dealer -> Museum")
    == [:unexplained_lender("Dealer")]
}

test "having it at another time doesn't excuse a lender" {
  lent = "1930 owner: Ana; 1930 loan: Bo -> Museum"
  had_it = each("owner: Bo", "holder: Bo", "loan: ? -> Bo")
  expect reasons("{lent}; {each("1915", "1929", "1931", "1945")} {had_it}")
    == [:unexplained_lender("Bo")]
  expect reasons("{lent}; 1915 owner: Bo; 1945 holder: Bo") == [:unexplained_lender("Bo")]
  expect reasons("{lent}; 1930 {had_it}").is_empty()
}

// Bo has it by the end of the loan, so only its start can be doubted.
fn is_back_dated(start: Str, others: Str) -> Bool {
  reasons("{start}..1980 loan: Bo -> Museum; 1980 holder: Bo; {others}")
    .has(:unexplained_lender("Bo"))
}

test "a loan is back-dated only if another's spell certainly began before it and ended after" {
  expect is_back_dated("1965", "1964-12-31..1966-01-01 owner: Ana")
  expect is_back_dated("1965-03-10", "1965-03-09..1965-03-11 owner: Ana")
  expect not is_back_dated("1965", "{each("1965-01-01..1975", "1960..1965-12-31")} owner: Ana")
  expect not is_back_dated("1965-03-10", "{each("1965..1975", "1960..1965")} owner: Ana")
  expect not is_back_dated("1965", each("1960..1975 holder: Ana", "1966..1975 owner: Ana"))
}

test "a loan isn't back-dated if the lender could have had it on its first date" {
  had_it = each(
    "1965 owner: Bo",
    "1965-03-01 sale: Bo -> ?",
    "1965-03-31 gift: ? -> Bo",
    "1965-03-31 holder: Bo",
    "1962..1965-03-01 holder: Bo",
    "1962..1965 loan: Ana -> Bo",
  )

  expect not is_back_dated("1965-03", "1960..1975 owner: Ana; {had_it}")
}

test "a loan is back-dated though the lender had it just before its first date, or just after" {
  had_it = each(
    "1965-02-28 owner: Bo",
    "1965-04-01 owner: Bo",
    "1962..1965-02-27 holder: Bo",
    "1962..1965-02-28 holder: Bo",
    "1962..1965-02 loan: Ana -> Bo",
    "1965-04-01 holder: Bo",
    "1965-03 holder: Cy",
    "1965 owner: Bo; 1965-12 sale: Ana -> Bo",  // The vague mention counts as the exact one.
  )

  expect is_back_dated("1965-03", "1960..1975 owner: Ana; {had_it}")
}

test "earlier custody excuses a loan only if it certainly ran to the day before" {
  (held_until, lent_from, is_excused) = each(
    ("1964-12-31", "1965-01-01", true),
    ("1964-12-30", "1965-01-01", false),
    ("1964", "1965-01-01", false),
    ("1964-12-31", "1965", false),
    ("1964", "1965", false),
  )

  // Bo has bought it by 1980 but not by 1974, so this tries both rules.
  lent = "{lent_from}..{each("1974", "1980")} loan: Bo -> Museum"
  owned = "1960..1975 owner: Ana; 1975 sale: Ana -> Bo"
  expect reasons("{owned}; 1962..{held_until} holder: Bo; {lent}")
    == if is_excused { [] } else { [:unexplained_lender("Bo")] }
}

test "a loan counts as a longer one only if that's doubted, or the lender could have begun it" {
  (others, doubt_count) = each(
    ("1910..1980 loan: Bo -> Museum", 1),
    ("1910..1980 loan: Bo -> Museum; 1925..1935 loan: Bo -> Museum", 1),
    ("1925..1980 loan: Bo -> Museum", 1),
    ("1910..1980 loan: Bo -> Museum; 1910 {each("owner", "holder")}: Bo", 0),
    ("1910-01-01..1980 loan: Bo -> Museum; 1909-12-31 holder: Bo", 0),
    ("1910..1980 loan: Bo -> Museum; 1909 holder: Bo", 1),
    ("1910..1980 loan: Bo -> Museum; 1915..1935 loan: Bo -> Museum; 1915 holder: Bo", 0),
  )

  lent = "1920..1940 owner: Ana; 1975 owner: Bo; 1930 loan: Bo -> {each("Museum", "?")}"
  expect reasons("{lent}; {others}").size == doubt_count
}

test "a vaguer telling of a loan doesn't stretch the borrower's custody" {
  held = "1920..1940 owner: Ana; 1920..1931-03 loan: Ana -> Bo; 1931 loan: Ana -> Bo"
  expect reasons("{held}; 1931-09 loan: Bo -> Museum") == [:unexplained_lender("Bo")]
}

test "doubts about loans and sales are in the order that their deals are first mentioned" {
  lent = "1930 loan: Bo -> Museum"
  sold = "1935 sale: Ana -> ?"
  expect reasons("1920..1940 owner: Ana; {lent}; {sold}; 1938 loan: Bo -> Museum")
    == [:unexplained_lender("Bo"), :unexplained_lender("Bo"), :owner_after_parting("Ana")]
  expect reasons("1920..1940 owner: Ana; {sold}; {lent}")
    == [:owner_after_parting("Ana"), :unexplained_lender("Bo")]
}

test "a vaguer telling of a loan raises no doubt of its own" {
  expect reasons("1930-09 owner: Ana; 1930-05 loan: Bo -> Museum; 1930 loan: Bo -> Museum")
    .is_empty()
}

test "owning it after selling it is doubted once, however often the sale is told" {
  mentions = each(
    "1931 sale: Ana -> Bo; 1935 sale: Ana -> Cy",
    "1931 sale: Ana -> Bo; 1931-05 sale: Ana -> Bo; 1950 owner: Ana",
    "1931 sale: Ana -> ?; 1920..1950 owner: Ana",
  )

  expect reasons(mentions) == [:owner_after_parting("Ana")]
}

test "owning it before buying it is doubted" {
  mentions =
    each("1965 owner: Bo; 1980 sale: Ana -> Bo", "1965..1990 owner: Bo; 1980 sale: ? -> Bo")
  expect reasons(mentions) == [:owner_before_acquiring("Bo")]
}

test "buying it back doesn't excuse owning it in between" {
  deals = "1931 sale: Ana -> Bo; 1940 sale: Bo -> Ana"
  expect reasons("{deals}; {each("1935", "1932..1939")} owner: Ana")
    == [:owner_after_parting("Ana"), :owner_before_acquiring("Ana")]
  expect reasons("{deals}; 1935..1950 owner: Ana") == [:owner_after_parting("Ana")]
  expect reasons("{deals}; 1920..1935 owner: Ana") == [:owner_before_acquiring("Ana")]
  expect reasons("{deals}; 1920..1931 owner: Ana; 1940..1950 owner: Ana").is_empty()
}

test "two versions of one transfer are doubted" {
  other = each("sale: Ana -> Cy", "sale: Cy -> Bo", "gift: Ana -> Bo")
  expect reasons("1931-05-02 sale: Ana -> Bo; 1931 {other}") == [:transfers_disagree]
}

test "only a return between two rival sales reconciles them" {
  rivals = each(
    "1931-03 sale: Ana -> Bo; 1931 sale: Ana -> Cy",
    "1931 sale: Ana -> Cy; 1931-03 sale: Ana -> Bo",
    "1931 sale: Ana -> Bo; 1931 sale: Ana -> Cy",
  )

  returned = "sale: {each("Bo", "Cy")} -> Ana"
  expect reasons("{rivals}; {each("1920", "1940")} {returned}").has(:transfers_disagree)
  expect not reasons("{rivals}; 1931-03 {returned}").has(:transfers_disagree)
}

expect reasons("1931 sale: Ana -> Bo; 1940 sale: Bo -> Ana; 1931 sale: Ana -> Cy")
  == [:transfers_disagree]

test "a dealer's purchase in the year of a sale doesn't count as buying it back" {
  deals = "1931 sale: Ana -> Dealer; 1931 sale: Dealer -> Bo"
  expect reasons("{deals}; 1931 sale: Dealer -> Cy") == [:transfers_disagree]
  expect reasons("{deals}; 1950 owner: Dealer") == [:owner_after_parting("Dealer")]
  expect reasons("{deals}; 1920 owner: Dealer") == [:owner_before_acquiring("Dealer")]
}

expect reasons("1920..1940 owner: Ana; 1930 loan: Bo -> Museum") == [:unexplained_lender("Bo")]

import ./dossier { Dossier }
import ./test_helpers/samples { dossier_of, dossier_of_mentions }

// The owners in order, with each gap in parentheses.
fn owners(mentions: Str) -> Text { owners_in(dossier_of_mentions(mentions)) }

fn owners_in(dossier: Dossier) -> Text {
  arrange(spells.find(dossier, :owner))
    .map(entry => match entry {
      :spell(spell) => spell.name
      :gap(gap) => "({gap.after?.label else ""},{gap.before?.label else ""})"
    })
    .join(" ")
}

test "there's a gap wherever nobody is documented" {
  expect owners("1931 loan: Ana -> Bo") == "(,)"
  expect owners("1931 sale: Zed -> Bo; 1950 sale: Bo -> Ana")
    == "(,1931) Zed Bo (1931,1950) Bo Ana (1950,)"
  expect owners("1931..1940 owner: Bo; 1920..1931 owner: Zed") == "(,1920) Zed Bo (1940,)"
}

test "a short spell inside a long one opens no gap" {
  expect owners("1900..1950 owner: Ana; 1910 owner: Bo; 1950 owner: Cy")
    == "(,1900) Ana Bo Cy (1950,)"
}

test "a vague spell closes no gap" {
  expect owners("1931-01 owner: Ana; 1931-11 owner: Cy; 1931 sale: Cy -> Bo")
    == "(,1931-01) Ana (1931-01,1931-11) Cy Bo (1931-11,)"
}

test "a bare year doesn't bridge its January and its December" {
  expect owners("1931-01 owner: Ana; 1931 owner: Ana; 1931-12 owner: Ana")
    == "(,1931-01) Ana (1931-01,1931-12) Ana (1931-12,)"
}

test "a year that's cut short by its letter's date bridges no gap either" {
  end = each("1931-03", "1940")
  dossier = dossier_of("""
    document letter {each("1950", "1931-03-10")}:; firsthand 1931 owner: Cy
    document b 1950:; firsthand 1931-01 owner: Ana; firsthand 1931-03..{end} owner: Cy
    """)

  expect owners_in(dossier) == "(,1931-01) Ana (1931-01,1931-03) Cy ({end},)"
}

test "sales on one date are chained from seller to buyer" {
  expect owners("1931 sale: Bo -> Ana; 1931 sale: Cy -> Bo") == "(,1931) Cy Bo Ana (1931,)"
  expect owners("1931 sale: Bo -> Ana; 1931 sale: Ana -> Bo; 1931..1940 owner: Cy")
    == "(,1931) Ana Bo Cy (1940,)"
}

test "a chain of sales puts no spell ahead of one that's certainly earlier" {
  sales = "1931 sale: Ana -> Bo; 1931 sale: Bo -> Cy"
  expect owners("{sales}; 1931-06 owner: Ana; 1931-03..1931-06 owner: Cy")
    == "(,1931-03) Bo Cy Ana (1931-06,)"
}

// Which times of a spell are called firsthand, and which corroborated.
import ../report
import ../test_helpers/models { Draw, Span, sample_dates }
import ../test_helpers/printouts { PrintedSpell, Row, printed_spells, span_of }
import ../test_helpers/samples { dossier_of }

test "ends that only could be the same day make nothing between them firsthand or corroborated" {
  text = report.write(dossier_of("""
    document a 1950:; firsthand 1920..1931 owner: Ana; firsthand 1931..1940 owner: Ana
    {each("", "firsthand 1931-06 owner: Bo")}
    document b 1970:; secondhand 1920..1940 owner: Ana
    """))

  parts = "1920..1931, 1931..1940"
  expect text.contains("firsthand only for {parts}; corroborated only for {parts}.")
}

test "months that only a copy speaks for aren't corroborated" {
  text = report.write(dossier_of("""
    document a 1950:; firsthand 1920..1931-01 owner: Ana
    document b 1951:; firsthand 1920..1931 owner: Ana
    document c 1952:; firsthand 1931-12..1940 owner: Ana
    document d 1953:; firsthand 1931-12..1940 owner: Ana
    document e 1970:; cites: a; secondhand 1920..1940 owner: Ana
    """))

  expect text.contains("corroborated only for 1920..1931, 1931-12..1940.")
}

test "witnesses whose days follow on are firsthand throughout" {
  text = report.write(dossier_of("""
    document a 1950:; firsthand 1920..1931-12-31 owner: Ana
    document b 1951:; firsthand 1932-01-01..1940 owner: Ana
    document c 1970:; secondhand 1920..1940 owner: Ana
    """))

  expect text.contains("firsthand throughout; corroborated throughout.")
}

// Checks an extent such as "firsthand only for 1931". `is_earned` says whether the mentions that
// speak for a date are enough for it.
fn check_extent(spell: PrintedSpell, extent: Str, is_earned: fn([Row]) -> Bool) {
  var claimed = List<Span>()
  if extent.ends_with(" throughout") {
    claimed = [span_of(spell.dates)] + spell.rows.map(row => row.span)
  } else if extent.cut_text(" only for ").1 is some(labels) {
    claimed = labels.split_text(", ").map(label => span_of(label))
  }

  for date in sample_dates {
    if not is_earned(spell.rows.filter(row => row.span.must_touch(date))) {
      expect not claimed.any(span => span.must_touch(date))
    } else if date.first == date.last {
      expect claimed.any(span => span.may_include(date.first))
    }
  }
}

test "a time is called firsthand just when a witness speaks for it" (draw: Draw) {
  for spell in printed_spells(draw.model()) {
    check_extent(spell, spell.firsthand, rows => rows.any(row => row.is_firsthand))
  }
}

test "a time is called corroborated just when two sources speak for it" (draw: Draw) {
  for spell in printed_spells(draw.model()) {
    check_extent(
      spell,
      spell.corroborated,
      rows => Set.of(rows.filter_map(row => row.source)).size >= 2,
    )
  }
}

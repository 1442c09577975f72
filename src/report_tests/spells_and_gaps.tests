// Which days are printed as gaps, and what a spell of ownership says of how it began.
import ../test_helpers/models { Draw, Kind, Model, days_of, sample_days }
import ../test_helpers/printouts { printed_section, printed_spells }

test "a spell's note allows for a purchase above it, and the years between stay a gap" {
  documents: List<Text> = [
    "document a 1990:; firsthand 1920 owner: Bo; firsthand 1931 gift: ? -> Bo",
    "firsthand 1950 owner: Cy; firsthand 1960 owner: Bo; firsthand 1970 owner: Bo",
  ]

  lines = printed_section(documents, "OWNERSHIP").map(line => "{line.trim()}")
  expect lines.filter(line => not line.contains("source")) == [
    "GAP before 1920",
    "1920  Bo",
    "No record of how it was acquired.",
    "GAP between 1920 and 1931",
    "1931  Bo",
    "GAP between 1931 and 1950",
    "1950  Cy",
    "No record of how it was acquired.",
    "GAP between 1950 and 1960",
    "1960  Bo",
    "No record of how it was acquired, except in an earlier spell.",
    "GAP between 1960 and 1970",
    "1970  Bo",
    "No record of how it was acquired, except in an earlier spell.",
    "GAP after 1970",
  ]
}

test "a spell's note says whether its owner's purchase is listed there, above, or neither" (
  draw: Draw,
) {
  all_spells = printed_spells(draw.model())
  for at, spell in all_spells {
    purchases = all_spells.map(
      other => other.name == spell.name
        and other.rows.any(
          row => row.event.starts_with("sale:") and row.event.ends_with("-> {spell.name}")
        )
    )
    if spell.is_custody() or purchases[at] {
      expect spell.notes.is_empty()
    } else if purchases[..at].has(true) {
      expect spell.notes == ["No record of how it was acquired, except in an earlier spell."]
    } else {
      expect spell.notes == ["No record of how it was acquired."]
    }
  }
}

test "loans change nothing about ownership" (draw: Draw) {
  model = draw.model()
  without = Model { ..model, sayings: model.sayings.filter(said => said.kind != :loan) }
  expect printed_section(model.documents(), "OWNERSHIP")
    == printed_section(without.documents(), "OWNERSHIP")
}

// Whether a printed gap could include a day, and whether it must.
fn gap_includes(line: Str, day: Int) -> (Bool, Bool) {
  match line.words().list() {
    ["GAP", "throughout"] => (true, true)
    ["GAP", "before", end] => (day <= days_of(end).last, day < days_of(end).first)
    ["GAP", "after", start] => (days_of(start).first <= day, days_of(start).last < day)
    ["GAP", "between", start, "and", end] => (
      days_of(start).first <= day <= days_of(end).last,
      days_of(start).last < day < days_of(end).first,
    )
    else => (false, false)
  }
}

test "a day that nobody speaks of is in a gap, and a day in someone's time isn't" (draw: Draw) {
  model = draw.model()
  for (heading, role) in [("OWNERSHIP", Kind.owner), ("CUSTODY", Kind.holder)] {
    lines = printed_section(model.documents(), heading)
    spans = model.spans_in(role)
    for day in sample_days {
      if not spans.any(span => span.may_include(day)) {
        expect lines.any(line => gap_includes(line, day).0)
      }

      if spans.any(span => span.must_include(day)) {
        expect not lines.any(line => gap_includes(line, day).1)
      }
    }
  }
}

test "a vague date bridges no gap beside an exact one" (draw: Draw) {
  model = draw.model()
  for (heading, role) in [("OWNERSHIP", Kind.owner), ("CUSTODY", Kind.holder)] {
    lines = printed_section(model.documents(), heading)
    spans = model.spans_in(role)
    needed =
      spans.filter(span => span.start != span.end or not spans.any(other => other.says_more(span)))
    for day in sample_days {
      expect needed.any(span => span.may_include(day))
        or lines.any(line => gap_includes(line, day).0)
    }
  }
}

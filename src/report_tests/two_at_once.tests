// Two owners, holders or locations at once are reported, and both are quoted.
import ../test_helpers/models { Draw, Kind, Model, Person, Said }
import ../test_helpers/printouts { cells, printed_conflicts, printed_section, span_of }

test "a holder and a borrower at once are both named, and both keep their spells" {
  documents: List<Text> = [
    "document a 1950:; firsthand 1920..1940 holder: Cy",
    "document b 1951:; secondhand 1930..1935 loan: Ana -> Bo",
  ]

  expect printed_section(documents, "CONFLICTS") == [
    "  Two holders at once:",
    "    1920..1940  Cy  according to a",
    "    1930..1935  Bo  according to b",
  ]
  expect printed_section(documents, "CUSTODY").has(each("  1920..1940  Cy", "  1930..1935  Bo"))
}

test "a conflict where two of a spell's mentions join quotes both" {
  (before, after, lent) = each(
    ("1929..1931-12-31", "1932-01-01", "1929..1931-12-31"),
    ("1931-12-30", "1931-12-31..1934", "1931-12-31..1934"),
  )

  // The loan to "?" copies the longer one, so it doesn't split Ana's spell.
  documents: List<Text> = [
    "document a 1950:; secondhand {before} holder: Ana; secondhand {after} holder: Ana",
    "secondhand {lent} loan: Ana -> Bo; secondhand 1931-12-31 loan: Ana -> ?",
  ]

  expect printed_conflicts(documents).map(conflict => conflict.rows.map(row => cells(row)[0]))[1]
    == [before, after, "1931-12-31"]
}

// Whether a row of a conflict gives this person, for this mention's time, and cites its document.
fn is_row_for(row: Str, model: Model, said: Said, person: Person) -> Bool {
  [dates, name, documents] = cells(row) else return false
  name == person.name
    and dates == model.span(said).label()
    and documents.contains("d{model.teller(said)}")
}

fn is_quoted(rows: [Text], model: Model, said: Said) -> Bool {
  rows.any(
    row => cells(row)[0] == model.span(said).label()
      and cells(row)[2].contains("d{model.teller(said)}")
  )
}

test "two people who are said to have had it at once are both named" (draw: Draw) {
  model = draw.model()
  for role in [Kind.owner, :holder, :location] {
    reported = printed_conflicts(model.documents())
      .filter(conflict => conflict.heading == "Two {role.name}s at once:")
      .map(conflict => conflict.rows)
    sayings = model.sayings.filter(said => said.kind.role() == role)
    people = sayings.flat_map(said => said.people().map(person => (person, said)))
    for (one, a) in people {
      for (other, b) in people {
        if one == other or not model.told_span(a).clashes_with(model.told_span(b)) { continue }
        expect reported.any(
          rows => rows.any(row => is_row_for(row, model, a, one))
            and rows.any(row => is_row_for(row, model, b, other))
        )
      }
    }

    for rows in reported {
      for row in rows {
        expect people.any(((person, said)) => is_row_for(row, model, said, person))
          or sayings.any(said => said.people().is_empty() and is_quoted([row], model, said))
      }

      sides =
        rows.group_by(row => cells(row)[1]).map((_, own) => own.map(row => span_of(cells(row)[0])))
      expect sides.size == 2
      for side in 0..2 {
        expect sides[side].any(
          span => sides[1 - side].any(other => span.start.first < other.end.first)
        )
      }
    }
  }
}

test "a sale in someone's time, or a holder's own loan, is a conflict whoever is named" (
  draw: Draw,
) {
  model = draw.model()
  conflicts = printed_conflicts(model.documents())
  for kept in model.sayings {
    for deal in model.sayings {
      takes_it_away = kept.people().any(person => deal.kind == :sale or deal.lender() == person)
      if takes_it_away
          and deal.kind.role() == kept.kind.role()
          and model.told_span(deal).clashes_with(model.told_span(kept)) {
        expect conflicts.any(
          conflict => is_quoted(conflict.rows, model, kept)
            and is_quoted(conflict.rows, model, deal)
        )
      }
    }
  }
}

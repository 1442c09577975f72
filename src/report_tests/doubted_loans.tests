// Which loans are reported as lent while someone else owned it, and against which owners.
import random
import ../test_helpers/doubt_models {
  Doubt, distinct, doubt_of, fullest, may_have_had_it, printed_doubts, small_models,
}
import ../test_helpers/models {
  Days, Model, Person, Said, Span, calendar, day_before, pick, sample_days,
}
import ../test_helpers/printouts { cells, printed_section, span_of }

test "a loan from before the lender bought it is doubted, though it runs on past the sale" {
  documents: List<Text> = [
    "document invoice 1975:; firsthand 1960..1975 owner: Ana; firsthand 1975 sale: Ana -> Bo",
    "document catalog 1990:; secondhand 1965..1980 loan: Bo -> City Museum",
  ]

  expect printed_section(documents, "CONFLICTS") == [
    "  Bo is said to have lent it while someone else owned it:",
    "    1965..1980  loan: Bo -> City Museum  according to catalog",
    "    1960..1975  owner: Ana               according to invoice",
  ]
}

test "a loan from the middle of a spell is doubted, though no one mention spans its first date" {
  documents: List<Text> = [
    "document letter 1965:; firsthand 1960..1965 owner: Ana",
    "document policy 1985:; firsthand 1965..1985 owner: Ana; firsthand 1980..1985 holder: Bo",
    "document catalog 1990:; secondhand 1965..1980 loan: Bo -> City Museum",
  ]

  expect printed_section(documents, "CONFLICTS") == [
    "  Bo is said to have lent it while someone else owned it:",
    "    1965..1980  loan: Bo -> City Museum  according to catalog",
    "    1960..1965  owner: Ana               according to letter",
    "    1965..1985  owner: Ana               according to policy",
  ]
}

test "a doubted loan is printed once, with the owners of all its time if the lender never had it" {
  documents: List<Text> = [
    "document a 1990:; firsthand 1960..1975 owner: Ana; firsthand 1978 owner: Cy",
    "document b 1990:; secondhand 1965..1980 loan: Bo -> Museum; secondhand 1970 owner: Ana",
  ]

  at_outset: List<Text> = [
    "  Bo is said to have lent it while someone else owned it:",
    "    1965..1980  loan: Bo -> Museum  according to b",
    "    1960..1975  owner: Ana          according to a",
  ]

  expect printed_section(documents, "CONFLICTS")
    == at_outset + [
      "    1970        owner: Ana          according to b",
      "    1978        owner: Cy           according to a",
    ]
  expect printed_section(documents + ["secondhand 1980 owner: Bo"], "CONFLICTS") == at_outset
}

test "a loan may begin in the year that someone else's spell ends" {
  documents: List<Text> = [
    "document letter 1965:; firsthand 1960..1965 owner: Ana",
    "document register 1980:; firsthand 1965..1980 loan: Bo -> City Museum",
    "firsthand 1980 owner: Bo",
  ]

  expect printed_section(documents, "CONFLICTS") == ["  None."]
}

fn Span.is_longer(self, than: Span) -> Bool {
  @says_more(than) and sample_days.any(day => @may_include(day) and not than.may_include(day))
}

// Whether a printed spell of someone else's certainly began before a date and ended after it.
fn was_anothers(model: Model, lender: Person, date: Days) -> Bool {
  printed_section(model.documents(), "OWNERSHIP").any(line => {
    [dates, name] = cells(line) else return false
    span = span_of(dates)
    name != lender.name and span.start.last < date.first and date.last < span.end.first
  })
}

// The owners that a loan is quoted against, which are none if its own dates raise no doubt.
fn owners_against(model: Model, loan: Said, lender: Person) -> List<Said> {
  owners =
    fullest(model).filter(one => one.shows_an_owner() and one.span().may_share_a_day(loan.span()))
  if not may_have_had_it(model, lender, loan.span()) { return owners }
  if may_have_had_it(model, lender, loan.outset())
      or not was_anothers(model, lender, loan.span().start) {
    return []
  }

  owners.filter(one => one.span().may_share_a_day(loan.outset()))
}

// The loans that are judged by their own dates. A vaguer telling of another never is.
fn judged_loans(model: Model, lender: Person) -> List<Said> {
  told = model.sayings.filter(one => one.kind == :loan and one.giver() == lender)
  loans = told.filter(
    one => told.all(other => not other.absorbs(one) or other.span().is_longer(one.span()))
  )
  distinct(loans).filter(
    loan => not loans.any(
      longer => longer.absorbs(loan)
        and (not owners_against(model, longer, lender).is_empty()
          or may_have_had_it(model, lender, longer.outset()))
    )
  )
}

test "a loan is doubted if the lender never had it, or if it was another's at the start" (
  seed: u64,
) {
  ending = "is said to have lent it while someone else owned it:"
  for model in small_models(seed, [:loan, :loan, :owner, :owner, :owner, :holder, :sale]) {
    var expected = List<Doubt>()
    for lender in Person.all {
      for loan in judged_loans(model, lender) {
        owners = owners_against(model, loan, lender)
        if not owners.is_empty() {
          judged = if may_have_had_it(model, lender, loan.span()) {
            loan.outset()
          } else {
            loan.span()
          }

          expected.push(
            doubt_of(
              model,
              "{lender.name} {ending}",
              [loan],
              owners,
              span => span.may_share_a_day(judged),
            )
          )
        }
      }
    }

    expect printed_doubts(model, ending) == expected.sorted()
  }
}

// The loans that are doubted, less those that are only quoted as part of another.
fn doubted_loans(model: Model) -> List<Said> {
  rows = printed_doubts(model, " while someone else owned it:").flat_map(doubt => doubt.rows)
  quoted = model.sayings.filter(said => said.kind == :loan and rows.has(said.row()))
  quoted.filter(loan => not quoted.any(other => other.absorbs(loan)))
}

// Whether any mention has someone owning or holding it on a date, or holding it the day before.
fn is_recorded(model: Model, person: Person, date: Days) -> Bool {
  model.sayings.any(
    said => ((said.shows(person, :owner) or said.shows(person, :holder))
        and said.span().may_share_a_day(Span { start: date, end: date }))
      or (said.shows(person, :holder) and said.span().must_include(day_before(date.last)))
  )
}

test "a longer account of a doubted loan leaves it doubted, unless the lender had it at its start" (
  seed: u64,
) {
  var rng = random.new(seed)
  for model in small_models(seed, [:loan, :loan, :owner, :owner, :owner, :holder, :sale]) {
    for loan in doubted_loans(model) {
      lender = loan.giver() else panic("a doubted loan has a lender")
      for _ in 0..12 {
        account = Said {
          document: 0,
          is_firsthand: rng.below(2) == 0,
          from: rng.below(calendar.size),
          to: rng.below(calendar.size),
          kind: :loan,
          who: loan.receiver() else pick(edit rng, Person.all.filter(other => other != lender)),
          other: lender,
          omits_receiver: loan.receiver() is none and rng.below(2) == 0,
        }

        span = model.span(account)
        if not span.is_longer(loan.span()) or is_recorded(model, lender, span.start) { continue }
        retold = Model { ..model, sayings: model.sayings + [account] }
        expect doubted_loans(retold).any(doubted => doubted.says_all_of(loan))
      }
    }
  }
}

// Small dossiers whose mentions often contradict each other, and a plain model of the doubts that
// they should raise. Like models.tests, the model uses none of the program's code.
import random
import ../test_helpers/models {
  Days, Kind, Model, Person, Said, Span, Written, calendar, day_before, pick, sample_days,
}
import ../test_helpers/printouts { cells, printed_conflicts, printed_section, span_of }

// Most doubts take three or four mentions that line up, so each seed gives many dossiers. They're
// written long after, so no date is cut short.
fn small_models(seed: u64, kinds: [Kind]) -> List<Model> {
  var rng = random.new(seed), models = List<Model>()
  for _ in 0..20 {
    var model = Model { sayings: [], citations: [], written: [Written.long_after; 7] }
    for _ in 0..3 + rng.below(4) {
      model.sayings.push(Said {
        document: 0,
        is_firsthand: rng.below(2) == 0,
        from: rng.below(calendar.size),
        to: rng.below(calendar.size),
        kind: pick(edit rng, kinds),
        who: pick(edit rng, Person.all),
        other: pick(edit rng, Person.all),
        omits_receiver: rng.below(8) == 0,
      })
    }

    models.push(model)
  }

  models
}

// Its dates and its event, as a conflict quotes them.
fn Said.row(self) -> Text { "{@span().label()} {@event()}" }

// One of each set of mentions that read alike.
fn distinct(sayings: [Said]) -> List<Said> {
  sayings.group_by(said => said.row()).map((_, alike) => alike[0])
}

fn Said.shows_an_owner(self) -> Bool { Person.all.any(person => @shows(person, :owner)) }

fn Said.says_all_of(self, other: Said) -> Bool {
  @names_all_of(other)
    and @span().start.last <= other.span().start.last
    and other.span().end.first <= @span().end.first
}

// Of two that say the same, the one with the more exact dates stands for both.
fn Said.absorbs(self, other: Said) -> Bool {
  is_more_exact =
    (-@span().start.first, @span().end.last) < (-other.span().start.first, other.span().end.last)
  @says_all_of(other) and (is_more_exact or not other.says_all_of(self))
}

// The mentions that the rest add nothing to.
fn fullest(model: Model) -> List<Said> {
  told = model.sayings
  distinct(told.filter(one => not told.any(other => other.absorbs(one))))
}

fn Span.may_share_a_day(self, other: Span) -> Bool {
  sample_days.any(day => @may_include(day) and other.may_include(day))
}

fn Span.is_longer(self, than: Span) -> Bool {
  @says_more(than) and sample_days.any(day => @may_include(day) and not than.may_include(day))
}

// A conflict, with the dates and the event of each row, sorted.
data Finding { heading: Text, rows: List<Text> }

Finding is Ordered

// Each mention is quoted along with those that add nothing to it. But an owner is quoted only if
// `has_a_part` accepts its own dates, unless it's a telling of the deal that's doubted.
fn finding(
  model: Model,
  heading: Str,
  deals: [Said],
  against: [Said],
  has_a_part: fn(Span) -> Bool,
) -> Finding {
  rows = model.sayings.filter(
    said => (said.kind != :owner and deals.any(deal => deal.says_all_of(said)))
      or (has_a_part(said.span()) and (deals + against).any(full => full.says_all_of(said)))
  )
  Finding { heading, rows: Set.of(rows.map(said => said.row())).keys().sorted() }
}

fn printed_findings(model: Model, ending: Str) -> List<Finding> {
  printed_conflicts(model.documents())
    .filter(conflict => conflict.heading.ends_with(ending))
    .map(conflict => Finding {
      heading: conflict.heading,
      rows: conflict.rows.map(row => cells(row).first_items(2).join(" ")).sorted(),
    })
    .sorted()
}

// Whether a printed spell of someone else's certainly began before a date and ended after it.
fn was_anothers(model: Model, lender: Person, date: Days) -> Bool {
  printed_section(model.documents(), "OWNERSHIP").any(line => {
    [dates, name] = cells(line) else return false
    span = span_of(dates)
    name != lender.name and span.start.last < date.first and date.last < span.end.first
  })
}

// Whether the lender could have had it on a day of `span`, or certainly held it the day before.
fn may_have_had_it(model: Model, lender: Person, span: Span) -> Bool {
  start = span.start
  fullest(model).any(
    said => ((said.shows(lender, :owner) or said.shows(lender, :holder))
        and said.span().may_share_a_day(span))
      or (said.shows(lender, :holder)
        and [start.first, start.last].all(day => said.span().must_include(day_before(day))))
  )
}

fn Said.outset(self) -> Span { Span { start: @span().start, end: @span().start } }

// The owners that a loan is quoted against, which are none if its own dates raise no doubt.
fn owners_against(model: Model, loan: Said, lender: Person) -> List<Said> {
  owners =
    fullest(model).filter(one => one.shows_an_owner() and one.span().may_share_a_day(loan.span()))
  if not may_have_had_it(model, lender, loan.span()) { return owners }
  if may_have_had_it(model, lender, loan.outset())
      or not was_anothers(model, lender, loan.span().start) {
    return []
  }

  owners.filter(one => one.span().may_share_a_day(loan.outset()))
}

// The loans that are judged by their own dates. A vaguer telling of another never is.
fn judged_loans(model: Model, lender: Person) -> List<Said> {
  told = model.sayings.filter(one => one.kind == :loan and one.giver() == lender)
  loans = told.filter(
    one => told.all(other => not other.absorbs(one) or other.span().is_longer(one.span()))
  )
  distinct(loans).filter(
    loan => not loans.any(
      longer => longer.absorbs(loan)
        and (not owners_against(model, longer, lender).is_empty()
          or may_have_had_it(model, lender, longer.outset()))
    )
  )
}

test "a loan is doubted if the lender never had it, or if it was another's at the start" (
  seed: u64,
) {
  ending = "is said to have lent it while someone else owned it:"
  for model in small_models(seed, [:loan, :loan, :owner, :owner, :owner, :holder, :sale]) {
    var expected = List<Finding>()
    for lender in Person.all {
      for loan in judged_loans(model, lender) {
        owners = owners_against(model, loan, lender)
        if not owners.is_empty() {
          judged = if may_have_had_it(model, lender, loan.span()) {
            loan.outset()
          } else {
            loan.span()
          }

          expected.push(
            finding(
              model,
              "{lender.name} {ending}",
              [loan],
              owners,
              span => span.may_share_a_day(judged),
            )
          )
        }
      }
    }

    expect printed_findings(model, ending) == expected.sorted()
  }
}

// The loans that are doubted, less those that are only quoted as part of another.
fn doubted_loans(model: Model) -> List<Said> {
  rows = printed_findings(model, " while someone else owned it:").flat_map(found => found.rows)
  quoted = model.sayings.filter(said => said.kind == :loan and rows.has(said.row()))
  quoted.filter(loan => not quoted.any(other => other.absorbs(loan)))
}

// Whether any mention has someone owning or holding it on a date, or holding it the day before.
fn is_recorded(model: Model, person: Person, date: Days) -> Bool {
  model.sayings.any(
    said => ((said.shows(person, :owner) or said.shows(person, :holder))
        and said.span().may_share_a_day(Span { start: date, end: date }))
      or (said.shows(person, :holder) and said.span().must_include(day_before(date.last)))
  )
}

test "a longer account of a doubted loan leaves it doubted, unless the lender had it at its start" (
  seed: u64,
) {
  var rng = random.new(seed)
  for model in small_models(seed, [:loan, :loan, :owner, :owner, :owner, :holder, :sale]) {
    for loan in doubted_loans(model) {
      lender = loan.giver() else panic("a doubted loan has a lender")
      for _ in 0..12 {
        account = Said {
          document: 0,
          is_firsthand: rng.below(2) == 0,
          from: rng.below(calendar.size),
          to: rng.below(calendar.size),
          kind: :loan,
          who: loan.receiver() else pick(edit rng, Person.all.filter(other => other != lender)),
          other: lender,
          omits_receiver: loan.receiver() is none and rng.below(2) == 0,
        }

        span = model.span(account)
        if not span.is_longer(loan.span()) or is_recorded(model, lender, span.start) { continue }
        retold = Model { ..model, sayings: model.sayings + [account] }
        expect doubted_loans(retold).any(doubted => doubted.says_all_of(loan))
      }
    }
  }
}

// Whether this could have been over by the day that `other` began.
fn Said.may_lead_to(self, other: Said) -> Bool { @span().end.first <= other.span().start.last }

fn sales_in(model: Model) -> List<Said> { fullest(model).filter(said => said.kind == :sale) }

// Whether one sale undoes another. A vaguer telling of either may supply a name that it leaves out.
fn is_reversal(model: Model, a: Said, b: Said) -> Bool {
  told = model.sayings
  versions =
    told.filter(one => not told.any(other => other.absorbs(one) and one.names_all_of(other)))
  versions.any(
    one => one.fills_in(a)
      and one.giver() is not none
      and one.receiver() is not none
      and versions.any(
        other => other.fills_in(b)
          and other.giver() == one.receiver()
          and other.receiver() == one.giver()
      )
  )
}

fn Said.fills_in(self, sale: Said) -> Bool {
  @names_all_of(sale) and sale.span().must_touch(@span().start)
}

// The sales in which someone parts with it, each with one in which they could have got it back.
fn round_trips(model: Model, person: Person) -> List<(Said, Said)> {
  var trips = List<(Said, Said)>()
  for away in sales_in(model) {
    for back in sales_in(model) {
      if away.giver() != person or back.receiver() != person or not away.may_lead_to(back) {
        continue
      }

      if not back.may_lead_to(away) or is_reversal(model, away, back) { trips.push((away, back)) }
    }
  }

  trips
}

test "owning it after parting with it is doubted, unless it could have come back first" (
  seed: u64,
) {
  ending = "is said to have owned it after parting with it:"
  for model in small_models(seed, [:sale, :sale, :owner]) {
    var expected = List<Finding>()
    for sale in sales_in(model) {
      seller = sale.giver() else continue
      trips = round_trips(model, seller)
      against = fullest(model).filter(said => {
        if not said.shows(seller, :owner) or said.may_lead_to(sale) { return false }
        if not sale.may_lead_to(said) { return sale.receiver() is none }  // Or it's an overlap.
        not trips.any(((away, back)) => away == sale and back.may_lead_to(said))
      })

      if not against.is_empty() {
        expected.push(
          finding(
            model,
            "{seller.name} {ending}",
            [sale],
            against,
            span => span.end.last > sale.span().start.first,
          )
        )
      }
    }

    expect printed_findings(model, ending) == expected.sorted()
  }
}

test "owning it before acquiring it is doubted, unless it could have gone in between" (seed: u64) {
  ending = "is said to have owned it before acquiring it:"
  for model in small_models(seed, [:sale, :sale, :owner]) {
    var expected = List<Finding>()
    for sale in sales_in(model) {
      buyer = sale.receiver() else continue
      trips = round_trips(model, buyer)
      against = fullest(model).filter(said => {
        if not said.shows(buyer, :owner) or sale.may_lead_to(said) { return false }
        if not said.may_lead_to(sale) { return sale.giver() is none }  // Or it's an overlap.
        not trips.any(((away, back)) => back == sale and said.may_lead_to(away))
      })

      if not against.is_empty() {
        expected.push(
          finding(
            model,
            "{buyer.name} {ending}",
            [sale],
            against,
            span => span.start.first < sale.span().end.last,
          )
        )
      }
    }

    expect printed_findings(model, ending) == expected.sorted()
  }
}

test "an owner is quoted against a deal only for dates that could have a part in it" (seed: u64) {
  for model in small_models(seed, [:loan, :sale, :sale, :owner, :owner, :owner, :holder]) {
    for conflict in printed_conflicts(model.documents()) {
      if not conflict.heading.contains(" is said to have ") { continue }
      rows = conflict.rows.map(row => cells(row).first_items(2).join(" "))
      quoted = model.sayings.filter(said => rows.has(said.row()))

      // The first row is the deal, or a mention that adds nothing to it.
      first = quoted.first_where(said => said.row() == rows[0]) else panic("it's quoted")
      deals = quoted.filter(said => said.kind is :sale | :loan and said.says_all_of(first))
      for owner in quoted.filter(said => said.shows_an_owner()) {
        expect deals.any(deal => {
          if owner.kind == :sale and deal.says_all_of(owner) { return true }
          if conflict.heading.ends_with(" parting with it:") {
            deal.span().start.first < owner.span().end.last
          } else if conflict.heading.ends_with(" acquiring it:") {
            owner.span().start.first < deal.span().end.last
          } else {
            is_back_dated =
              deal.giver() is some(lender) and may_have_had_it(model, lender, deal.span())
            owner.span().may_share_a_day(if is_back_dated { deal.outset() } else { deal.span() })
          }
        })
      }
    }
  }
}

fn are_rival_sales(model: Model, a: Said, b: Said) -> Bool {
  named_sides = [(a.giver(), b.giver()), (a.receiver(), b.receiver())].filter(
    ((one, other)) => one is not none and other is not none
  )
  went_back = sales_in(model).any(
    back => (is_reversal(model, a, back) or is_reversal(model, b, back))
      and [(a, b), (b, a)].any(
        ((first, second)) => first.may_lead_to(back) and back.may_lead_to(second)
      )
  )

  named_sides.count(((one, other)) => one == other) == 1
    and named_sides.size == 2
    and a.span().may_share_a_day(b.span())
    and not went_back
}

test "two sales of one date disagree, unless it could have gone back between them" (seed: u64) {
  heading = "Accounts of a transfer disagree:"
  for model in small_models(seed, [:sale]) {
    sales = sales_in(model)
    disputed = sales.filter(sale => sales.any(other => are_rival_sales(model, sale, other)))
    quoted = printed_findings(model, heading).flat_map(found => found.rows)
    expect Set.of(quoted) == Set.of(finding(model, heading, disputed, [], _ => true).rows)
  }
}

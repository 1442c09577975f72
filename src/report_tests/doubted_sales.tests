// Which sales are doubted: for an owner after parting with it or before acquiring it, or for a
// rival.
import ../test_helpers/doubt_models { Doubt, doubt_of, fullest, printed_doubts, small_models }
import ../test_helpers/models { Model, Person, Said }

// Whether this could have been over by the day that `other` began.
fn Said.may_lead_to(self, other: Said) -> Bool { @span().end.first <= other.span().start.last }

fn sales_in(model: Model) -> List<Said> { fullest(model).filter(said => said.kind == :sale) }

// Whether one sale undoes another. A vaguer telling of either may supply a name that it leaves out.
fn is_reversal(model: Model, a: Said, b: Said) -> Bool {
  told = model.sayings
  versions =
    told.filter(one => not told.any(other => other.absorbs(one) and one.names_all_of(other)))
  versions.any(
    one => one.fills_in(a)
      and one.giver() is not none
      and one.receiver() is not none
      and versions.any(
        other => other.fills_in(b)
          and other.giver() == one.receiver()
          and other.receiver() == one.giver()
      )
  )
}

fn Said.fills_in(self, sale: Said) -> Bool {
  @names_all_of(sale) and sale.span().must_touch(@span().start)
}

// The sales in which someone parts with it, each with one in which they could have got it back.
fn round_trips(model: Model, person: Person) -> List<(Said, Said)> {
  var trips = List<(Said, Said)>()
  for away in sales_in(model) {
    for back in sales_in(model) {
      if away.giver() != person or back.receiver() != person or not away.may_lead_to(back) {
        continue
      }

      if not back.may_lead_to(away) or is_reversal(model, away, back) { trips.push((away, back)) }
    }
  }

  trips
}

test "owning it after parting with it is doubted, unless it could have come back first" (
  seed: u64,
) {
  ending = "is said to have owned it after parting with it:"
  for model in small_models(seed, [:sale, :sale, :owner]) {
    var expected = List<Doubt>()
    for sale in sales_in(model) {
      seller = sale.giver() else continue
      trips = round_trips(model, seller)
      against = fullest(model).filter(said => {
        if not said.shows(seller, :owner) or said.may_lead_to(sale) { return false }
        if not sale.may_lead_to(said) { return sale.receiver() is none }  // Or it's an overlap.
        not trips.any(((away, back)) => away == sale and back.may_lead_to(said))
      })

      if not against.is_empty() {
        expected.push(
          doubt_of(
            model,
            "{seller.name} {ending}",
            [sale],
            against,
            span => span.end.last > sale.span().start.first,
          )
        )
      }
    }

    expect printed_doubts(model, ending) == expected.sorted()
  }
}

test "owning it before acquiring it is doubted, unless it could have gone in between" (seed: u64) {
  ending = "is said to have owned it before acquiring it:"
  for model in small_models(seed, [:sale, :sale, :owner]) {
    var expected = List<Doubt>()
    for sale in sales_in(model) {
      buyer = sale.receiver() else continue
      trips = round_trips(model, buyer)
      against = fullest(model).filter(said => {
        if not said.shows(buyer, :owner) or sale.may_lead_to(said) { return false }
        if not said.may_lead_to(sale) { return sale.giver() is none }  // Or it's an overlap.
        not trips.any(((away, back)) => back == sale and said.may_lead_to(away))
      })

      if not against.is_empty() {
        expected.push(
          doubt_of(
            model,
            "{buyer.name} {ending}",
            [sale],
            against,
            span => span.start.first < sale.span().end.last,
          )
        )
      }
    }

    expect printed_doubts(model, ending) == expected.sorted()
  }
}

fn are_rival_sales(model: Model, a: Said, b: Said) -> Bool {
  named_sides = [(a.giver(), b.giver()), (a.receiver(), b.receiver())].filter(
    ((one, other)) => one is not none and other is not none
  )
  went_back = sales_in(model).any(
    back => (is_reversal(model, a, back) or is_reversal(model, b, back))
      and [(a, b), (b, a)].any(
        ((first, second)) => first.may_lead_to(back) and back.may_lead_to(second)
      )
  )

  named_sides.count(((one, other)) => one == other) == 1
    and named_sides.size == 2
    and a.span().may_share_a_day(b.span())
    and not went_back
}

test "two sales of one date disagree, unless it could have gone back between them" (seed: u64) {
  heading = "Accounts of a transfer disagree:"
  for model in small_models(seed, [:sale]) {
    sales = sales_in(model)
    disputed = sales.filter(sale => sales.any(other => are_rival_sales(model, sale, other)))
    quoted = printed_doubts(model, heading).flat_map(doubt => doubt.rows)
    expect Set.of(quoted) == Set.of(doubt_of(model, heading, disputed, [], _ => true).rows)
  }
}

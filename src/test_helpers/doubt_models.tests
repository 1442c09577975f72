// Small dossiers whose mentions often contradict each other, and what the plain models of doubted
// loans and sales have in common. Like models.tests, this uses none of the program's code.
import random
import ./models { Kind, Model, Person, Said, Span, Written, calendar, day_before, pick }
import ./printouts { cells, printed_conflicts }

// Most doubts take three or four mentions that line up, so each seed gives many dossiers. They're
// written long after, so no date is cut short.
pub fn small_models(seed: u64, kinds: [Kind]) -> List<Model> {
  var rng = random.new(seed), models = List<Model>()
  for _ in 0..20 {
    var model = Model { sayings: [], citations: [], written: [Written.long_after; 7] }
    for _ in 0..3 + rng.below(4) {
      model.sayings.push(Said {
        document: 0,
        is_firsthand: rng.below(2) == 0,
        from: rng.below(calendar.size),
        to: rng.below(calendar.size),
        kind: pick(edit rng, kinds),
        who: pick(edit rng, Person.all),
        other: pick(edit rng, Person.all),
        omits_receiver: rng.below(8) == 0,
      })
    }

    models.push(model)
  }

  models
}

// One of each set of mentions that read alike.
pub fn distinct(sayings: [Said]) -> List<Said> {
  sayings.group_by(said => said.row()).map((_, alike) => alike[0])
}

// The mentions that the rest add nothing to.
pub fn fullest(model: Model) -> List<Said> {
  told = model.sayings
  distinct(told.filter(one => not told.any(other => other.absorbs(one))))
}

// A conflict, with the dates and the event of each row, sorted.
pub data Doubt { heading: Text, rows: List<Text> }

pub Doubt is Ordered

// Each mention is quoted along with those that add nothing to it. But an owner is quoted only if
// `has_a_part` accepts its own dates, unless it's a telling of the deal that's doubted.
pub fn doubt_of(
  model: Model,
  heading: Str,
  deals: [Said],
  against: [Said],
  has_a_part: fn(Span) -> Bool,
) -> Doubt {
  rows = model.sayings.filter(
    said => (said.kind != :owner and deals.any(deal => deal.says_all_of(said)))
      or (has_a_part(said.span()) and (deals + against).any(full => full.says_all_of(said)))
  )
  Doubt { heading, rows: Set.of(rows.map(said => said.row())).keys().sorted() }
}

pub fn printed_doubts(model: Model, ending: Str) -> List<Doubt> {
  printed_conflicts(model.documents())
    .filter(conflict => conflict.heading.ends_with(ending))
    .map(conflict => Doubt {
      heading: conflict.heading,
      rows: conflict.rows.map(row => cells(row).first_items(2).join(" ")).sorted(),
    })
    .sorted()
}

// Whether the lender could have had it on a day of `span`, or certainly held it the day before.
pub fn may_have_had_it(model: Model, lender: Person, span: Span) -> Bool {
  start = span.start
  fullest(model).any(
    said => ((said.shows(lender, :owner) or said.shows(lender, :holder))
        and said.span().may_share_a_day(span))
      or (said.shows(lender, :holder)
        and [start.first, start.last].all(day => said.span().must_include(day_before(day))))
  )
}

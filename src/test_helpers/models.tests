// Models of dossiers for tests to draw, and what their mentions mean. They have few names and
// dates, so that mentions often meet. The program is held to these, so they use none of its code.
import random

// A date, with the first and last days that it could mean, as in 19310310.
pub data Days { label: Text, first: Int, last: Int }

pub const calendar: List<Days> = [
  Days { label: "1929", first: 1929_01_01, last: 1929_12_31 },
  Days { label: "1930", first: 1930_01_01, last: 1930_12_31 },
  Days { label: "1931", first: 1931_01_01, last: 1931_12_31 },
  Days { label: "1931-01", first: 1931_01_01, last: 1931_01_31 },
  Days { label: "1931-03", first: 1931_03_01, last: 1931_03_31 },
  Days { label: "1931-03-10", first: 1931_03_10, last: 1931_03_10 },
  Days { label: "1931-12", first: 1931_12_01, last: 1931_12_31 },
  Days { label: "1931-12-31", first: 1931_12_31, last: 1931_12_31 },
  Days { label: "1932", first: 1932_01_01, last: 1932_12_31 },
  Days { label: "1932-01-01", first: 1932_01_01, last: 1932_01_01 },
  Days { label: "1934", first: 1934_01_01, last: 1934_12_31 },
]

pub fn days_of(label: Str) -> Days {
  calendar.first_where(date => date.label == label) else panic("an invented date")
}

// The days on and beside the ends of the calendar's dates, and some in between.
pub const sample_days: List<Int> = List
  .filled_by(8, n => 1928 + n)
  .flat_map(
    year => [
      1_01, 1_31, 2_01, 2_28, 3_01, 3_09, 3_10, 3_11, 3_31, 4_01, 7_01, 11_30, 12_01, 12_31,
    ].map(day => year * 1_00_00 + day)
  )

// Each sample day, and each of the calendar's years and months.
pub const sample_dates: List<Days> =
  calendar + sample_days.map(day => Days { label: "{day}", first: day, last: day })

// New Year is the only turn of a month at which two of the calendar's dates meet.
pub fn day_before(day: Int) -> Int {
  if day % 1_00_00 == 1_01 { day - 1_00_00 + 11_30 } else { day - 1 }
}

pub data Span { start: Days, end: Days }

pub fn Span.label(self) -> Text {
  if @start == @end { @start.label } else { "{@start.label}..{@end.label}" }
}

pub fn Span.may_include(self, day: Int) -> Bool { @start.first <= day <= @end.last }
pub fn Span.must_include(self, day: Int) -> Bool { @start.last <= day <= @end.first }

// Whether it must include some day of the date.
pub fn Span.must_touch(self, date: Days) -> Bool {
  @start.last <= date.last and date.first <= @end.first
}

pub fn Span.says_more(self, than: Span) -> Bool {
  @start.last <= than.start.last
    and than.end.first <= @end.first
    and (@start.last, @end.first) != (than.start.last, than.end.first)
}

pub fn Span.clashes_with(self, other: Span) -> Bool {
  @start.last < other.end.first and other.start.last < @end.first
}

pub fn Span.may_share_a_day(self, other: Span) -> Bool {
  sample_days.any(day => @may_include(day) and other.may_include(day))
}

pub type Choice = Int where 0 <= it < 8
pub type When = Int where 0 <= it < 11
pub type Person = ana | bo | cy
pub type Kind = owner | holder | sale | loan | location
pub type Written = long_after | at_the_time(When) | undated

pub fn Kind.role(self) -> Kind {
  match self {
    :owner | :sale => :owner
    :holder | :loan => :holder
    :location => :location
  }
}

// One mention. Its fields are those that are easy to draw, and its methods say what they mean.
pub data Said {
  document: Choice,
  is_firsthand: Bool,
  from: When,
  to: When,
  kind: Kind,
  who: Person,
  other: Person,
  omits_receiver: Bool,
}

// The first side of a sale or a loan, if it's named.
pub fn Said.giver(self) -> Person? {
  if @kind is :sale | :loan and @other != @who { @other } else { none }
}

// The second side of a sale or a loan if it's named, or else the one name that the mention has.
pub fn Said.receiver(self) -> Person? {
  if @omits_receiver and @kind is :sale | :loan { none } else { @who }
}

fn Said.ends(self) -> (Days, Days) {
  to = if @kind == :sale { @from } else { @to }
  (calendar[min(@from, to)], calendar[max(@from, to)])
}

// Its dates as they're worded, whenever its document was written.
pub fn Said.span(self) -> Span {
  (start, end) = @ends()

  // 1931..1931-03 is 1931-03.
  Span { start: if end.last <= start.last { end } else { start }, end }
}

pub fn Said.outset(self) -> Span { Span { start: @span().start, end: @span().start } }

fn year_of(when: When) -> When {
  calendar.find_where(date => date.label == calendar[when].label[..4])
    else panic("the calendar has each date's year")
}

pub fn Said.in_years(self) -> Said { Said { ..self, from: year_of(@from), to: year_of(@to) } }

// How much is told of a sale or a loan.
pub type Detail = both_sides | no_giver | no_receiver | only_who_had_it

pub fn Said.with_detail(self, detail: Detail) -> Said {
  match detail {
    :both_sides => self
    :no_giver => Said { ..self, other: @who }
    :no_receiver => Said { ..self, omits_receiver: true }
    :only_who_had_it if @receiver() is none => self
    :only_who_had_it => Said {
      ..self,
      kind: @kind.role(),
      to: if @kind == :sale { @from } else { @to },
    }
  }
}

// Those whom it shows to have owned or held the object. A lender is neither.
pub fn Said.people(self) -> List<Person> {
  var people = List<Person>()
  if @kind == :sale and @giver() is some(seller) { people.push(seller) }
  if @receiver() is some(person) { people.push(person) }
  people
}

pub fn Said.shows(self, person: Person, role: Kind) -> Bool {
  @kind.role() == role and (@receiver() == person or (@kind == :sale and @giver() == person))
}

pub fn Said.shows_an_owner(self) -> Bool { Person.all.any(person => @shows(person, :owner)) }

pub fn Said.lender(self) -> Person? {
  if @kind == :loan { @giver() } else { none }
}

// Whether `other` adds nothing to this, leaving their dates aside.
pub fn Said.names_all_of(self, other: Said) -> Bool {
  if other.kind is :owner | :holder { return @shows(other.who, other.kind) }
  @kind == other.kind
    and (other.giver() is none or other.giver() == @giver())
    and (other.receiver() is none or other.receiver() == @receiver())
}

pub fn Said.says_all_of(self, other: Said) -> Bool {
  @names_all_of(other)
    and @span().start.last <= other.span().start.last
    and other.span().end.first <= @span().end.first
}

// Of two that say the same, the one with the more exact dates stands for both.
pub fn Said.absorbs(self, other: Said) -> Bool {
  is_more_exact =
    (-@span().start.first, @span().end.last) < (-other.span().start.first, other.span().end.last)
  @says_all_of(other) and (is_more_exact or not other.says_all_of(self))
}

pub fn Said.event(self) -> Text {
  receiver = @receiver()?.name else "?"
  names: Text = if @kind is :sale | :loan {
    "{@giver()?.name else "?"} -> {receiver}"
  } else {
    receiver
  }

  "{@kind.name}: {names}"
}

// Its dates and its event, as a conflict quotes them.
pub fn Said.row(self) -> Text { "{@span().label()} {@event()}" }

pub fn Said.line(self) -> Text {
  (start, end) = @ends()
  dates = Span { start, end }.label()
  "{if @is_firsthand { "firsthand" } else { "secondhand" }} {dates} {@event()}"
}

// A dossier whose documents are d0 to d7. The last is always written long after, so it can say
// anything.
pub data Model { sayings: List<Said>, citations: List<(Choice, Choice)>, written: [Written; 7] }

pub fn Model.date_of(self, document: Int) -> Days? {
  year = 1950 + document
  match @written.get(document) else :long_after {
    :long_after => Days {
      label: "{year}",
      first: year * 1_00_00 + 1_01,
      last: year * 1_00_00 + 12_31,
    }
    :at_the_time(when) => calendar[when]
    :undated => none
  }
}

// Whether one document was certainly written before another.
pub fn Model.is_before(self, one: Int, other: Int) -> Bool {
  @date_of(one) is some(earlier) and @date_of(other) is some(later) and earlier.last < later.first
}

// The document that says it. One that's undated, or too early, leaves that to the next.
pub fn Model.teller(self, said: Said) -> Int {
  for document in said.document..7 {
    if @date_of(document) is some(written) and said.ends().1.first <= written.last {
      return document
    }
  }

  7
}

// A document speaks for no day after it was written.
pub fn Model.cut_short(self, span: Span, document: Int) -> Span {
  written = @date_of(document) else panic("a teller is dated")
  Span {
    start: Days { ..span.start, last: min(span.start.last, written.last) },
    end: Days { ..span.end, last: min(span.end.last, written.last) },
  }
}

// The time that a mention speaks for.
pub fn Model.span(self, said: Said) -> Span { @cut_short(said.span(), @teller(said)) }

// A mention's dates, with its document and its footing.
pub data Dated { document: Int, is_firsthand: Bool, span: Span }

pub fn Model.dated(self, said: Said) -> Dated {
  Dated { document: @teller(said), is_firsthand: said.is_firsthand, span: @span(said) }
}

fn Span.as_worded(self) -> Span {
  Span { start: days_of(@start.label), end: days_of(@end.label) }
}

// Giving an original's own dates never adds to them, even by being written before they were over.
pub fn Model.span_beside(self, told: Dated, originals: [Dated]) -> Span {
  worded = told.span.as_worded()
  is_copy = originals.any(
    original => @lineage(told.document).has(original.document)
      and (original.is_firsthand or not told.is_firsthand)
      and original.span.as_worded().must_touch(worded.start)
      and original.span.as_worded().must_touch(worded.end)
      and original.span.may_include(told.span.end.last)
      and original.span.end.last != told.span.end.last
  )

  if is_copy { worded } else { told.span }
}

// The time that a mention speaks for in spells and conflicts.
pub fn Model.told_span(self, said: Said) -> Span {
  if @span(said) == @span(said).as_worded() { return @span(said) }
  originals = @sayings.filter(original => original.names_all_of(said))
  @span_beside(@dated(said), originals.map(original => @dated(original)))
}

// The cells that a mention is printed as, with "|" between them.
pub fn Model.row_of(self, said: Said) -> Text {
  basis = if said.is_firsthand { "firsthand" } else { "secondhand" }
  "d{@teller(said)}|{basis}|{@span(said).label()} {said.event()}"
}

// The times for which someone is named in a role.
pub fn Model.spans_in(self, role: Kind) -> List<Span> {
  @sayings
    .filter(said => said.kind.role() == role and not said.people().is_empty())
    .map(said => @told_span(said))
}

// A document, and all that it draws on.
pub fn Model.lineage(self, document: Int) -> Set<Int> {
  var lineage = Set.of([document])
  for _ in 0..8 {
    for (citing, cited) in @citations {
      if lineage.has(citing) { lineage.add(cited) }
    }
  }

  lineage
}

pub fn Model.documents(self) -> List<Text> {
  var texts = List.filled_by(8, n => "document d{n} {@date_of(n)?.label else ""}:")
  for said in @sayings { texts[@teller(said)].add("; {said.line()}") }
  for (citing, cited) in @citations { texts[citing].add("; cites: d{cited}") }
  texts
}

// The same model, with every mention of one kind. A location's country has a person's name.
pub fn Model.with_only(self, kind: Kind) -> Model {
  Model { ..self, sayings: @sayings.map(said => Said { ..said, kind }) }
}

// A generated Model seldom has many mentions in one spell. A crowded one is nearly all about one
// role, and mostly about Ana.
pub type Draw = scattered(Model) | crowded(seed: u64)

pub fn Draw.model(self) -> Model {
  match self {
    :scattered(model) => model
    :crowded(seed) => crowded_model(seed)
  }
}

pub fn pick<T: Copy>(edit rng: random.Rng, choices: [T]) -> T { choices[rng.below(choices.size)] }

fn crowded_model(seed: u64) -> Model {
  var rng = random.new(seed)
  kinds = pick(edit rng, [[Kind.owner, :owner, :sale], [Kind.holder, :holder, :loan]])
  var model = Model { sayings: [], citations: [], written: [Written.long_after; 7] }
  for edit written in model.written {
    at_the_time = Written.at_the_time(rng.below(calendar.size))
    written = pick(edit rng, [at_the_time, at_the_time, :long_after, :undated])
  }

  for _ in 0..rng.below(9) { model.citations.push((rng.below(8), rng.below(8))) }
  for _ in 0..3 + rng.below(8) {
    from = rng.below(calendar.size)
    model.sayings.push(Said {
      document: rng.below(8),
      is_firsthand: rng.below(2) == 0,
      from,
      to: if rng.below(3) == 0 { from } else { rng.below(calendar.size) },
      kind: pick(edit rng, kinds),
      who: pick(edit rng, [Person.ana, :ana, :ana, :bo]),
      other: pick(edit rng, Person.all),
      omits_receiver: rng.below(4) == 0,
    })
  }

  model
}

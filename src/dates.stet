// Dates as documents give them. "1931" means some day in 1931, and not the whole year.
import time

// A year, a month or a day, with the numbers of the first and last days that it could mean.
pub data Date {
  first: time.DayNumber,
  last: time.DayNumber,
  stated_last: time.DayNumber,  // The last that its label could mean, before it was cut short.
  label: Text,
} where first <= last and last <= stated_last

// Reads 1931, 1931-05 or 1931-05-02.
pub fn Date.parse(text: Str) -> Date? {
  (first, last) = match text.size {
    4 => (try time.Date.parse("{text}-01-01"), try time.Date.parse("{text}-12-31"))
    7 => {
      month = try time.YearMonth.parse(text)
      (month.first_day(), month.last_day())
    }
    else => {
      day = try time.Date.parse(text)
      (day, day)
    }
  }

  Date {
    first: first.day_number(),
    last: last.day_number(),
    stated_last: last.day_number(),
    label: text,
  }
}

// Whether this is the earlier date, whichever days the two mean.
pub fn Date.is_before(self, other: Date) -> Bool { @last < other.first }

pub spec fn Date.is_day(self) -> Bool { @first == @last }

fn Date.contains(self, other: Date) -> Bool { @first <= other.first and other.last <= @last }

// Leaves out the days after `limit`.
pub fn Date.no_later_than(self, limit: Date) -> Date {
  require not limit.is_before(self)

  Date { ..self, last: min(@last, limit.last) }
}

fn Date.as_stated(self) -> Date { Date { ..self, last: @stated_last } }

fn Date.as_of(self, day: time.DayNumber) -> Date { Date { ..self, last: min(@stated_last, day) } }

// All the time from one date to another. A single event has the same date at both ends.
pub data Period { start: Date, end: Date } where start.first <= end.first and start.last <= end.last

pub fn Period.at(date: Date) -> Period { Period { start: date, end: date } }

// Reads a date, or two with ".." between them. Of 1931..1931-05, only May is certain, so that's
// the result.
pub fn Period.parse(text: Str) -> Period? {
  (before, after) = text.cut_text("..")
  start = try Date.parse(before)
  end = try Date.parse(after else before)
  if start.contains(end) { return Period.at(end) }
  if end.contains(start) { return Period.at(start) }
  if start.is_before(end) { Period { start, end } } else { none }
}

pub fn Period.label(self) -> Text {
  if @start == @end { @start.label } else { "{@start.label}..{@end.label}" }
}

// Whether this could have ended by the day that `other` began.
pub fn Period.can_precede(self, other: Period) -> Bool { @end.first <= other.start.last }

// Whether this could include a day that's later than one of `other`'s.
pub fn Period.may_run_past(self, other: Period) -> Bool { other.start.first < @end.last }

pub fn Period.fits_between(self, earlier: Period, later: Period) -> Bool {
  earlier.can_precede(self) and @can_precede(later)
}

// Whether neither could have ended before the other began, so two people can't have taken turns.
pub fn Period.clashes_with(self, other: Period) -> Bool {
  not @can_precede(other) and not other.can_precede(self)
}

// Whether the two could have a day in common.
pub fn Period.may_overlap(self, other: Period) -> Bool {
  not @end.is_before(other.start) and not other.end.is_before(@start)
}

// Whether this must include some day of `date`, whichever days its own ends mean. 1920..1931 speaks
// for 1925-06-01 and for "1931", but not for 1931-06.
pub spec fn Period.speaks_for(self, date: Date) -> Bool {
  @start.last <= date.last and date.first <= @end.first
}

pub spec fn Period.may_include(self, day: Int) -> Bool { @start.first <= day <= @end.last }

// What claims mean by `implies`.
pub spec fn Period.covers(self, other: Period) -> Bool {
  @start.last <= other.start.last and other.end.first <= @end.first
}

// Whether this says all that `other` does, and more, as 1931-01 does of "1931".
pub spec fn Period.absorbs(self, other: Period) -> Bool {
  @covers(other) and not other.covers(self)
}

// Whether `other` adds nothing to this. Whoever owned it in 1920..1940, or on 1931-05-02, also
// owned it "in 1931".
pub fn Period.implies(self, other: Period) -> Bool {
  @start.last <= other.start.last and other.end.first <= @end.first
}

// Whether this says all that `other` does, and reaches beyond it. 1931-05 is only more exact than
// "1931", but 1931-05..1940 outlasts it.
pub fn Period.outlasts(self, other: Period) -> Bool {
  @implies(other)
    and not other.implies(self)
    and (@start.first < other.start.first or other.end.last < @end.last)
}

// The part that the two agree on. It stays vague, unless there's a day that both must include.
pub fn Period.common_part(self, other: Period) -> Period? {
  claim if result is some(common) { @implies(common) and other.implies(common) }
  claim every day: Date {
    if day.is_day() and @speaks_for(day) and other.speaks_for(day) {
      result is some(common) and common.speaks_for(day)
    }
  }

  start = if @start.contains(other.start) or other.start.last < @start.last {
    @start
  } else {
    other.start
  }

  end = if @end.contains(other.end) or @end.first < other.end.first { @end } else { other.end }
  is_certain = start.last <= end.first
  if start.contains(end) {
    return Period.at(if is_certain { end } else { start })
  }

  if end.contains(start) {
    return Period.at(if is_certain { start } else { end })
  }

  if is_certain { Period { start, end } } else { none }
}

// What these words mean if they were written by `day`. In a letter of March 1931, "1931" can't mean
// December.
pub fn Period.as_of(self, day: time.DayNumber) -> Period {
  Period { start: @start.as_of(day), end: @end.as_of(day) }
}

pub fn Period.is_cut_short(self) -> Bool { @end.last < @end.stated_last }

// A mention's dates, as if its document had been written long after them.
pub fn Period.as_stated(self) -> Period {
  Period { start: @start.as_stated(), end: @end.as_stated() }
}

// Whether these dates are worded as no more than `original`'s, but were cut short partway through
// them, as "1931" is by a review of June 1931.
pub fn Period.cuts_short(self, original: Period) -> Bool {
  original.start.first <= @end.last
    and @end.last < original.end.last
    and original.start.stated_last <= @start.stated_last
    and @end.first <= original.end.first
}

// Merges periods without adding any time to them.
import ./dates { Date, Period }

// Whether something that starts at `start` carries on from something that ends at `end`. One day
// leads to the next, but 1931 doesn't lead to 1932, since nearly two years may lie between them.
pub fn meets(end: Date, start: Date) -> Bool {
  not end.is_before(start) or start.last == end.first + 1
}

// Where two starts could be the same day, they're taken to be. Otherwise "1931" in a letter of 10
// March would pull 1931-03..1940 back to January.
fn narrowed(start: Date, later: Date) -> Date {
  if start.first < later.first <= start.last { later.no_later_than(start) } else { start }
}

pub spec fn may_include(periods: [Period], day: Int) -> Bool {
  any period in periods { period.may_include(day) }
}

pub spec fn speak_for(periods: [Period], date: Date) -> Bool {
  any period in periods { period.speaks_for(date) }
}

spec fn is_absorbed(period: Period, periods: [Period]) -> Bool {
  any other in periods { other.absorbs(period) }
}

pub spec fn may_include_unabsorbed(periods: [Period], day: Int) -> Bool {
  any period in periods { period.may_include(day) and not is_absorbed(period, periods) }
}

// Whether `date` lies between the vague ends of two periods, where those could be the same day.
spec fn is_in_seam(date: Date, earlier: Period, later: Period) -> Bool {
  later.start.first <= earlier.end.last
    and earlier.end.first < date.first
    and date.last < later.start.last
}

pub spec fn are_in_order(periods: [Period]) -> Bool {
  every later in 0..periods.size {
    every earlier in 0..later {
      periods[earlier].start.last <= periods[later].start.last
        and periods[earlier].end.first < periods[later].end.first
    }
  }
}

// A key that sorts each period ahead of those that add nothing to it.
pub fn precedence(period: Period) -> (Int, Int, Int, Int) {
  (period.start.last, -period.end.first, -period.start.first, period.end.last)
}

// Joins the periods that meet, unless `is_interrupted` objects to a pair.
pub fn merge(periods: [Period], is_interrupted: pure fn(Period, Period) -> Bool) -> List<Period> {
  claim are_in_order(result)

  // No gap is filled.
  claim every day: Int {
    if may_include(result, day) { may_include(periods, day) }
  }

  // Nor is one filled by a period that's absorbed, as if "1931" could bridge 1931-01 and 1931-12.
  claim every day: Int {
    if may_include(result, day) { may_include_unabsorbed(periods, day) }
  }

  // All that joining makes certain is the seam between two periods that aren't absorbed.
  claim every date: Date {
    if speak_for(result, date) and not speak_for(periods, date) {
      any earlier in periods {
        any later in periods {
          is_in_seam(date, earlier, later)
            and not is_absorbed(earlier, periods)
            and not is_absorbed(later, periods)
        }
      }
    }
  }

  // If every seam is objected to, nothing is made certain.
  claim if every earlier: Period {
    every later: Period {
      later.start.last <= earlier.end.first + 1 or is_interrupted(earlier, later)
    }
  } {
    every date: Date {
      if speak_for(result, date) { speak_for(periods, date) }
    }
  }

  // No period is lost.
  claim every period in periods {
    any whole in result { whole.covers(period) }
  }

  // Sorting by what's certain lets an exact date absorb a vague one. Otherwise "1931" would bridge
  // the gap between 1931-01 and 1931-12.
  in_order = periods.sorted_by(period => precedence(period))

  var merged = List<Period>()
  for at, next in in_order {
    invariant are_in_order(merged)
    invariant every period in in_order[..at] {
      any whole in merged { whole.covers(period) }
    }

    invariant if merged.last() is some(latest) {
      every later in at..in_order.size { latest.start.last <= in_order[later].start.last }
    }

    invariant if merged.last() is some(latest) {
      (every done in 0..at { in_order[done].end.first <= latest.end.first })
        and any period in periods {
          period.end == latest.end and not is_absorbed(period, periods)
        }
    } else {
      at == 0
    }

    prove (merged.last() is some(latest) and latest.covers(next)) or not is_absorbed(next, in_order)
    prove is_absorbed(next, in_order) == is_absorbed(next, periods)
    if merged.last() is some(current) {
      if current.implies(next) { continue }
      if meets(current.end, next.start) and not is_interrupted(current, next) {
        merged[merged.size - 1] = Period {
          start: narrowed(current.start, next.start),
          end: next.end,
        }

        continue
      }
    }

    merged.push(next)
  }

  merged
}

pub fn union(periods: [Period]) -> List<Period> {
  claim are_in_order(result)
  claim every period in periods {
    any whole in result { whole.covers(period) }
  }

  claim every day: Int {
    if may_include(result, day) { may_include_unabsorbed(periods, day) }
  }

  merge(periods, (_, _) => false)
}

// Joins periods only if no day can lie between them. So 1920..1931 stays apart from 1931..1940,
// since neither need include June 1931.
pub fn certain_union(periods: [Period]) -> List<Period> {
  claim every date: Date { speak_for(result, date) == speak_for(periods, date) }

  merge(periods, (earlier, later) => earlier.end.first + 1 < later.start.last)
}

// The times that both lists speak for, in no particular order.
pub fn intersection(ours: [Period], theirs: [Period]) -> List<Period> {
  claim every date: Date {
    if speak_for(result, date) { speak_for(ours, date) and speak_for(theirs, date) }
  }

  claim every day: Date {
    if day.is_day() and speak_for(ours, day) and speak_for(theirs, day) { speak_for(result, day) }
  }

  theirs.flat_map(their => ours.filter_map(our => our.common_part(their)))
}

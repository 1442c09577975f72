// Puts spells in order, and finds the gaps between them.
import ./coverage
import ./dates { Date, Period }
import ./spells { Spell }

// A time for which nobody is documented. The first gap has no start, and the last has no end.
pub data Gap { after: Date?, before: Date? }

pub type Entry = spell(Spell) | gap(Gap)

// A period that has to come before another has the lower key, even if both are vague.
fn sort_key(period: Period) -> (Int, Int) {
  (min(period.start.last, period.end.first), max(period.start.last, period.end.first))
}

fn has_to_precede(a: Spell, b: Spell) -> Bool {
  a.period.can_precede(b.period) and not b.period.can_precede(a.period)
}

// Whether no spell comes after one that it has to precede.
spec fn is_by_date(order: [Size], spells: [Spell]) -> Bool {
  every later in 0..order.size {
    every earlier in 0..later {
      not has_to_precede(spells[order[later]], spells[order[earlier]])
    }
  }
}

fn passes_to(seller: Spell, buyer: Spell) -> Bool {
  seller.period.can_precede(buyer.period)
    and buyer.mentions.any(
      mention => mention.event.former_owner() == seller.name
        and mention.event.new_owner() == buyer.name
    )
}

// Sorts by date. Where the dates leave the order open, a seller comes before the buyer.
fn in_order(spells: [Spell]) -> List<Size> {
  claim every at in 0..spells.size { result.has(at) }
  claim (every at in result { at < spells.size }) and is_by_date(result, spells)

  var waiting = List.filled_by(spells.size, at => Size(at))
  waiting.sort_by(at => (sort_key(spells[at].period), spells[at].name[..]))
  sellers = spells.map(
    buyer => waiting.filter(
      at => buyer.period.can_precede(spells[at].period) and passes_to(spells[at], buyer)
    )
  )

  var order = List<Size>(), is_placed = List.filled(spells.size, false)
  while not waiting.is_empty() {
    invariant every at in 0..spells.size { order.has(at) or waiting.has(at) }
    invariant every at in waiting { at < spells.size }, every at in order { at < spells.size }
    invariant is_by_date(waiting, spells), is_by_date(order, spells)
    invariant every placed in order {
      every at in waiting { not has_to_precede(spells[at], spells[placed]) }
    }

    earliest = spells[waiting[0]].period
    ready = waiting.find_where(
      at => (at == waiting[0] or spells[at].period.can_precede(earliest))
        and sellers[at].all(seller => is_placed[seller])
        and not waiting.any(other => has_to_precede(spells[other], spells[at]))
    )

    // If the sales go in a circle, or against the dates, then none is ready, and the dates decide.
    next = waiting.remove(ready else 0)
    is_placed[next] = true
    order.push(next)
  }

  order
}

// The spells of each stretch, in order.
fn members_of(stretches: [Period], spells: [Spell]) -> List<List<Spell>> {
  claim result.size == stretches.size
  claim every spell in spells {
    any members in result { members.has(spell) }
  }

  order = in_order(spells)
  var members = List.filled(stretches.size, List<Spell>()), current = 0
  for at in order {
    spell = spells[at]

    // A vague spell can suit several stretches, and stays with the spell before it if it can.
    if not stretches[current].implies(spell.period) {
      current = stretches.find_where(stretch => stretch.implies(spell.period))
        else panic("merging loses no period")
    }

    members[current].push(spell)
  }

  members
}

// Whether a gap includes a day, whichever days its ends mean.
spec fn is_in_a_gap(entries: [Entry], day: Int) -> Bool {
  any entry in entries {
    entry is :gap(gap)
      and is_past(gap.after, day)
      and not (gap.before is some(end) and end.first <= day)
  }
}

spec fn is_past(start: Date?, day: Int) -> Bool { not (start is some(date) and day <= date.last) }

spec fn must_include(period: Period, day: Int) -> Bool {
  period.start.last <= day <= period.end.first
}

fn with_gaps(stretches: [Period], members: [List<Spell>]) -> List<Entry> {
  proved require members.size == stretches.size, coverage.are_in_order(stretches)
  claim every day: Int {
    is_in_a_gap(result, day) or coverage.may_include(stretches, day)
  }

  claim every day: Int {
    every stretch in stretches {
      not (must_include(stretch, day) and is_in_a_gap(result, day))
    }
  }

  claim every group in members {
    every spell in group { result.has(:spell(spell)) }
  }

  var entries = List<Entry>(), after: Date? = none
  for at, stretch in stretches {
    invariant if at == 0 { after is none } else { after == stretches[at - 1].end }

    invariant every day: Int {
      every other in stretches { not (must_include(other, day) and is_in_a_gap(entries, day)) }
    }

    entries.push(:gap(Gap { after, before: stretch.start }))
    entries.append(members[at].map(spell => Entry.spell(spell)))
    after = stretch.end
  }

  entries.push(:gap(Gap { after, before: none }))
  entries
}

pub fn arrange(spells: [Spell]) -> List<Entry> {
  // A day is in a gap unless a spell could include it, and a vague spell closes no gap.
  claim every day: Int {
    is_in_a_gap(result, day)
      or coverage.may_include_unabsorbed(spells.map(spell => spell.period), day)
  }

  // No gap is made up, and no spell is dropped.
  claim every day: Int {
    every spell in spells {
      not (must_include(spell.period, day) and is_in_a_gap(result, day))
    }
  }

  claim every spell in spells { result.has(:spell(spell)) }

  // A stretch is an unbroken time for which someone or other is documented.
  stretches = coverage.union(spells.map(spell => spell.period))
  with_gaps(stretches, members_of(stretches, spells))
}

// Leaves out the spells and gaps whose last date is certainly before the cutoff.
pub fn since(entries: [Entry], cutoff: Date) -> List<Entry> {
  // From the cutoff on, no gap is hidden, and nor is anyone who could have had it.
  claim every day: Int {
    if cutoff.first <= day { is_in_a_gap(result, day) == is_in_a_gap(entries, day) }
  }

  claim every spell: Spell {
    result.has(:spell(spell))
      == (entries.has(:spell(spell)) and cutoff.first <= spell.period.end.last)
  }

  entries.filter(entry => match entry {
    :spell(spell) => not spell.period.end.is_before(cutoff)
    :gap(gap) => not (gap.before is some(end) and end.is_before(cutoff))
  })
}

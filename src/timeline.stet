// Puts spells in order, and finds the gaps between them.
import ./coverage
import ./dates { Date, Period }
import ./spells { Spell }

// A time for which nobody is documented. The first gap has no start, and the last has no end.
pub data Gap { after: Date?, before: Date? }

pub type Entry = spell(Spell) | gap(Gap)

// A period that has to come before another has the lower key, even if both are vague.
fn sort_key(period: Period) -> (Int, Int) {
  (min(period.start.last, period.end.first), max(period.start.last, period.end.first))
}

fn passes_to(seller: Spell, buyer: Spell) -> Bool {
  seller.period.can_precede(buyer.period)
    and buyer.mentions.any(
      mention => mention.event.former_owner() == seller.name
        and mention.event.new_owner() == buyer.name
    )
}

// Sorts by date. Where the dates leave the order open, a seller comes before the buyer.
fn in_order(spells: [Spell]) -> List<Size> {
  var waiting = List.filled_by(spells.size, at => Size(at))
  waiting.sort_by(at => (sort_key(spells[at].period), spells[at].name[..]))
  sellers = spells.map(
    buyer => waiting.filter(
      at => buyer.period.can_precede(spells[at].period) and passes_to(spells[at], buyer)
    )
  )

  var order = List<Size>(), is_placed = List.filled(spells.size, false)
  while not waiting.is_empty() {
    earliest = spells[waiting[0]].period
    ready = waiting.find_where(
      at => (at == waiting[0] or spells[at].period.can_precede(earliest))
        and sellers[at].all(seller => is_placed[seller])
    )

    // If the sales go in a circle then none is ready, and the dates decide.
    next = waiting.remove(ready else 0)
    is_placed[next] = true
    order.push(next)
  }

  order
}

pub fn arrange(spells: [Spell]) -> List<Entry> {
  // A stretch is an unbroken time for which someone or other is documented.
  stretches = coverage.union(spells.map(spell => spell.period))
  var members = List.filled(stretches.size, List<Entry>()), current = 0
  for at in in_order(spells) {
    spell = spells[at]

    // A vague spell can suit several stretches, and stays with the spell before it if it can.
    if not stretches[current].implies(spell.period) {
      current = stretches.find_where(stretch => stretch.implies(spell.period))
        else panic("merging loses no period")
    }

    members[current].push(:spell(spell))
  }

  var entries = List<Entry>(), after: Date? = none
  for at, stretch in stretches {
    entries.push(:gap(Gap { after, before: stretch.start }))
    entries.extend(members[at])
    after = stretch.end
  }

  entries.push(:gap(Gap { after, before: none }))
  entries
}

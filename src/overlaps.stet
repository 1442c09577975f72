// Finds spells that can't both be true, since only one name has a role at a time.
import ./dates { Period }
import ./dossier { Dossier, Mention }
import ./events { Event, Role }
import ./spells { Spell }

spec fn are_rivals(a: Spell, b: Spell) -> Bool {
  a.name != b.name
    and a.period.start.last < b.period.end.first
    and b.period.start.last < a.period.end.first
}

// Whether `pairs` has every two rivals among the first `count` spells.
spec fn has_all_rivals(pairs: [(Size, Size)], found: [Spell], count: Int) -> Bool {
  every b in 0..min(count, found.size) {
    every a in 0..b {
      if are_rivals(found[a], found[b]) { pairs.has((a, b)) }
    }
  }
}

// The positions of each two spells that clash.
pub fn find(found: [Spell]) -> List<(Size, Size)> {
  // Two names are reported exactly when each certainly began before the other ended.
  claim has_all_rivals(result, found, found.size)
  claim every pair in result {
    pair.0 < pair.1 < found.size and are_rivals(found[pair.0], found[pair.1])
  }

  var pairs = List<(Size, Size)>()
  for b in 0..found.size {
    for a in 0..b {
      invariant every done in 0..a {
        if are_rivals(found[done], found[b]) { pairs.has((done, b)) }
      }

      if found[a].period.clashes_with(found[b].period) and found[a].name != found[b].name {
        pairs.push((a, b))
      }
    }
  }

  pairs
}

// Whether an event gives the role to someone else in the middle of a spell. That needs no name: a
// sale changes the owner, and nobody lends to themselves.
pub fn cuts_into(event: Event, period: Period, spell: Spell, role: Role) -> Bool {
  period.clashes_with(spell.period) and event.shows_rival(spell.name, role)
}

// If mentions give two people the same role at once, a pair of spells names them both.
pub proof fn rivals_are_both_named(
  dossier: Dossier,
  role: Role,
  one: Text,
  a: Mention,
  other: Text,
  b: Mention,
) {
  require dossier.mentions.has(a), a.event.shows(one, role)
  require dossier.mentions.has(b), b.event.shows(other, role), one != other
  require a.period.start.last < b.period.end.first, b.period.start.last < a.period.end.first

  claim if spells.find(dossier, role) returns found and find(found) returns pairs {
    any pair in pairs {
      (found[pair.0].lists(one, a) and found[pair.1].lists(other, b))
        or (found[pair.0].lists(other, b) and found[pair.1].lists(one, a))
    }
  }
}

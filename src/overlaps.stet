// Finds spells that can't both be true, since only one name has a role at a time.
import ./coverage
import ./dates { Period }
import ./dossier { Dossier, Mention }
import ./events { Role }
import ./spells { Spell }

// What's quoted for one side of an overlap. It has no name if it's a deal that names nobody.
pub data Side { name: Text?, quoted: List<Mention> }

pub data Overlap { one: Side, other: Side }

spec fn are_rivals(a: Spell, b: Spell) -> Bool {
  a.name != b.name
    and a.period.start.last < b.period.end.first
    and b.period.start.last < a.period.end.first
}

// Whether `pairs` has every two rivals among the first `count` spells.
spec fn has_all_rivals(pairs: [(Size, Size)], found: [Spell], count: Int) -> Bool {
  every b in 0..min(count, found.size) {
    every a in 0..b {
      if are_rivals(found[a], found[b]) { pairs.has((a, b)) }
    }
  }
}

// The positions of each two spells that clash.
fn clashing_pairs(found: [Spell]) -> List<(Size, Size)> {
  // Two names are reported exactly when each certainly began before the other ended.
  claim has_all_rivals(result, found, found.size)
  claim every pair in result {
    pair.0 < pair.1 < found.size and are_rivals(found[pair.0], found[pair.1])
  }

  var pairs = List<(Size, Size)>()
  for b in 0..found.size {
    for a in 0..b {
      invariant every done in 0..a {
        if are_rivals(found[done], found[b]) { pairs.has((done, b)) }
      }

      if found[a].period.clashes_with(found[b].period) and found[a].name != found[b].name {
        pairs.push((a, b))
      }
    }
  }

  pairs
}

// What a spell's documents say of the time of its rival.
fn side_of(spell: Spell, rival: Period) -> Side {
  meanwhile = spell.mentions.filter(mention => mention.period.may_overlap(rival))
  if meanwhile.any(mention => not mention.period.can_precede(rival))
      and meanwhile.any(mention => not rival.can_precede(mention.period)) {
    return Side { name: spell.name, quoted: meanwhile }
  }

  // Those alone would read as a handover, so the mentions that carry the spell on are quoted too.
  adjoining = spell.mentions.filter(
    mention => meanwhile.any(
      other => coverage.meets(other.period.end, mention.period.start)
        and coverage.meets(mention.period.end, other.period.start)
    )
  )
  Side { name: spell.name, quoted: adjoining }
}

// `found` is the dossier's spells in that role.
pub fn find(dossier: Dossier, role: Role, found: [Spell]) -> List<Overlap> {
  var overlaps = clashing_pairs(found).map(((a, b)) => Overlap {
    one: side_of(found[a], found[b].period),
    other: side_of(found[b], found[a].period),
  })

  // A deal needs no name to cut into a spell: a sale changes the owner, and nobody lends to
  // themselves.
  deals = spells.left_over(dossier).group_by(mention => (mention.period, mention.event))
  for (period, event), told in deals {
    for spell in found {
      if period.clashes_with(spell.period) and event.shows_rival(spell.name, role) {
        overlaps.push(Overlap {
          one: side_of(spell, period),
          other: Side { name: none, quoted: told },
        })
      }
    }
  }

  overlaps
}

// If mentions give two people the same role at once, a pair of spells names them both.
pub proof fn rivals_are_both_named(
  dossier: Dossier,
  role: Role,
  one: Text,
  a: Mention,
  other: Text,
  b: Mention,
) {
  require dossier.mentions.has(a), a.event.shows(one, role)
  require dossier.mentions.has(b), b.event.shows(other, role), one != other
  require a.period.start.last < b.period.end.first, b.period.start.last < a.period.end.first

  claim if spells.find(dossier, role) returns found and clashing_pairs(found) returns pairs {
    any pair in pairs {
      (found[pair.0].lists(one, a) and found[pair.1].lists(other, b))
        or (found[pair.0].lists(other, b) and found[pair.1].lists(one, a))
    }
  }
}

// Arranges mentions into spells: unbroken times for which one name is documented in one role.
import ./coverage
import ./dates { Period }
import ./dossier { DocumentIndex, Dossier, Mention }
import ./events { Role }

pub data Spell { name: Text, period: Period, mentions: List<Mention> } where not mentions.is_empty()

pub fn Spell.documents(self) -> List<DocumentIndex> {
  Set.of(@mentions.map(mention => mention.document)).keys()
}

// Whether someone else may have had a turn between two periods whose vague ends meet, as when a
// museum holds it in 1950..1960 and 1960..1970, and an exhibition has it in 1960.
fn comes_between(turn: Period, earlier: Period, later: Period) -> Bool {
  earlier.can_precede(later)
    and turn.fits_between(earlier, later)
    and not turn.can_precede(earlier)
    and not later.can_precede(turn)
}

// Whether a sale would be at the end of its seller's period, or at the start of its buyer's.
fn is_at_right_end(name: Str, mention: Mention, period: Period) -> Bool {
  (mention.event.former_owner() != name or period.can_precede(mention.period))
    and (mention.event.new_owner() != name or mention.period.can_precede(period))
}

// Which of `name`'s periods a mention is listed under. Only a vague date leaves a choice.
fn home(
  dossier: Dossier,
  name: Str,
  mention: Mention,
  periods: [Period],
  others: [Mention],
) -> Period {
  candidates = periods.filter(period => period.implies(mention.period))
  if candidates is [only] { return only }
  more_exact = others.filter(
    other => other.period.implies(mention.period) and not mention.period.implies(other.period)
  )

  // A copy stays with its original, since anywhere else it would pass for a new source.
  cited = more_exact.filter(other => dossier.leads_to(mention.document, other.document))
  if cited.first_where(other => other.event == mention.event) is some(original) {
    return home(dossier, name, original, candidates, more_exact)
  }

  candidates.max_by(
    period => (
      is_at_right_end(name, mention, period),
      cited.any(other => period.implies(other.period)),
      more_exact.any(other => other.event == mention.event and period.implies(other.period)),
    )
  ) else panic("merging loses no period")
}

fn spells_of(dossier: Dossier, role: Role, name: Str, mentions: [Mention]) -> List<Spell> {
  periods = coverage.merge(
    mentions.map(mention => mention.period),
    (earlier, later) => dossier.mentions.any(
      other => comes_between(other.period, earlier, later) and other.event.shows_rival(name, role)
    ),
  )

  by_home = mentions.group_by(mention => home(dossier, name, mention, periods, mentions))
  by_home.map((period, group) => Spell { name, period, mentions: group })
}

// All the spells in a role, in no particular order.
pub fn find(dossier: Dossier, role: Role) -> List<Spell> {
  var by_name = Map<Text, List<Mention>>()
  for mention in dossier.mentions {
    for name in mention.event.names(role) { by_name.get_or_insert(name, []).push(mention) }
  }

  var spells = List<Spell>()
  for name, mentions in by_name { spells.append(spells_of(dossier, role, name, mentions)) }
  spells
}

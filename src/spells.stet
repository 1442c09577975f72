// Arranges mentions into spells: unbroken times for which one name is documented in one role.
import ./coverage
import ./dates { Period }
import ./dossier { DocumentIndex, Dossier, Mention }
import ./events { Role }

pub data Spell { name: Text, period: Period, mentions: List<Mention> } where not mentions.is_empty()

pub fn Spell.documents(self) -> List<DocumentIndex> {
  Set.of(@mentions.map(mention => mention.document)).keys()
}

// Whether someone else may have had a turn between two periods whose vague ends meet, as when a
// museum holds it in 1950..1960 and 1960..1970, and an exhibition has it in 1960.
fn comes_between(turn: Period, earlier: Period, later: Period) -> Bool {
  earlier.can_precede(later)
    and turn.fits_between(earlier, later)
    and not turn.can_precede(earlier)
    and not later.can_precede(turn)
}

fn says_more(mention: Mention, than: Mention) -> Bool {
  mention.period.implies(than.period) and not than.period.implies(mention.period)
}

// Whether `original` is behind `mention`, and says all that it does. Of equally exact mentions in
// documents that cite each other, the oldest is the original, so copying never goes in a circle.
fn copies(dossier: Dossier, mention: Mention, original: Mention) -> Bool {
  dossier.leads_to(mention.document, original.document)
    and original.period.implies(mention.period)
    and original.event.implies(mention.event)
    and (says_more(original, mention)
      or original.document < mention.document
      or not dossier.leads_to(original.document, mention.document))
}

// Hearsay that adds nothing to its original mustn't reshape the history.
fn is_echo(dossier: Dossier, mention: Mention) -> Bool {
  not mention.is_firsthand and dossier.mentions.any(original => copies(dossier, mention, original))
}

// Whether a sale would be at the end of its seller's period, or at the start of its buyer's.
fn is_at_right_end(name: Str, mention: Mention, period: Period) -> Bool {
  (mention.event.former_owner() != name or period.can_precede(mention.period))
    and (mention.event.new_owner() != name or mention.period.can_precede(period))
}

// Which of `name`'s periods a mention is listed under. Only a vague date leaves a choice.
fn home(
  dossier: Dossier,
  name: Str,
  mention: Mention,
  periods: [Period],
  others: [Mention],
) -> Period {
  candidates = periods.filter(period => period.implies(mention.period))
  if candidates is [only] { return only }

  // A copy stays with its original, since anywhere else it would pass for a new source.
  if others.first_where(other => copies(dossier, mention, other)) is some(original) {
    return home(dossier, name, original, candidates, others)
  }

  more_exact = others.filter(other => says_more(other, mention))
  cited = more_exact.filter(other => dossier.leads_to(mention.document, other.document))
  candidates.max_by(
    period => (
      is_at_right_end(name, mention, period),
      cited.any(other => period.implies(other.period)),
      more_exact.any(
        other => other.event == mention.event
          and period.implies(other.period)
          and not is_echo(dossier, other)
      ),
    )
  ) else panic("merging loses no period")
}

fn spells_of(dossier: Dossier, role: Role, name: Str, mentions: [Mention]) -> List<Spell> {
  periods = coverage.merge(
    mentions.map(mention => mention.period),
    (earlier, later) => dossier.mentions.any(
      other => comes_between(other.period, earlier, later)
        and other.event.shows_rival(name, role)
        and not is_echo(dossier, other)
    ),
  )

  by_home = mentions.group_by(mention => home(dossier, name, mention, periods, mentions))
  by_home.map((period, group) => Spell { name, period, mentions: group })
}

// All the spells in a role, in no particular order.
pub fn find(dossier: Dossier, role: Role) -> List<Spell> {
  var by_name = Map<Text, List<Mention>>()
  for mention in dossier.mentions {
    for name in mention.event.names(role) { by_name.get_or_insert(name, []).push(mention) }
  }

  var spells = List<Spell>()
  for name, mentions in by_name { spells.append(spells_of(dossier, role, name, mentions)) }
  spells
}

// Arranges mentions into spells: unbroken times for which one name is documented in one role.
import ./coverage
import ./dates { Period }
import ./dossier { DocumentIndex, Dossier, Mention }
import ./events { Role }

pub data Spell { name: Text, period: Period, mentions: List<Mention> } where not mentions.is_empty()

pub fn Spell.documents(self) -> List<DocumentIndex> {
  Set.of(@mentions.map(mention => mention.document)).keys()
}

// Whether someone else may have had a turn between two periods whose vague ends meet, as when a
// museum holds it in 1950..1960 and 1960..1970, and an exhibition has it in 1960.
fn comes_between(turn: Period, earlier: Period, later: Period) -> Bool {
  earlier.can_precede(later)
    and turn.fits_between(earlier, later)
    and not turn.can_precede(earlier)
    and not later.can_precede(turn)
}

// How well a mention suits one of `name`'s periods, where higher is better. A sale belongs at the
// end of its seller's time and the start of its buyer's. Next, a vague mention belongs beside a
// more exact one of the same event, or one that it cites.
fn fit(
  dossier: Dossier,
  name: Str,
  mention: Mention,
  period: Period,
  others: [Mention],
) -> (Bool, Bool, Bool, Bool) {
  is_at_right_end = (mention.event.former_owner() != name or period.can_precede(mention.period))
    and (mention.event.new_owner() != name or mention.period.can_precede(period))

  var has_original = false, has_same_event = false, has_cited = false
  for other in others {
    is_more_exact =
      other.period.implies(mention.period) and not mention.period.implies(other.period)
    if not is_more_exact or not period.implies(other.period) { continue }
    is_same_event = other.event == mention.event
    is_cited = dossier.leads_to(mention.document, other.document)
    if is_same_event and is_cited { has_original = true }
    if is_same_event { has_same_event = true }
    if is_cited { has_cited = true }
  }

  (is_at_right_end, has_original, has_same_event, has_cited)
}

// Which of `name`'s periods a mention is listed under. Only a vague date leaves a choice.
fn home(
  dossier: Dossier,
  name: Str,
  mention: Mention,
  periods: [Period],
  others: [Mention],
) -> Period {
  candidates = periods.filter(period => period.implies(mention.period))
  if candidates is [only] { return only }
  candidates.max_by(period => fit(dossier, name, mention, period, others))
    else panic("merging loses no period")
}

fn spells_of(dossier: Dossier, role: Role, name: Str, mentions: [Mention]) -> List<Spell> {
  periods = coverage.merge(
    mentions.map(mention => mention.period),
    (earlier, later) => dossier.mentions.any(
      other => comes_between(other.period, earlier, later) and other.event.shows_rival(name, role)
    ),
  )

  by_home = mentions.group_by(mention => home(dossier, name, mention, periods, mentions))
  by_home.map((period, group) => Spell { name, period, mentions: group })
}

// All the spells in a role, in no particular order.
pub fn find(dossier: Dossier, role: Role) -> List<Spell> {
  var by_name = Map<Text, List<Mention>>()
  for mention in dossier.mentions {
    for name in mention.event.names(role) { by_name.get_or_insert(name, []).push(mention) }
  }

  var spells = List<Spell>()
  for name, mentions in by_name { spells.append(spells_of(dossier, role, name, mentions)) }
  spells
}

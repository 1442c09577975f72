// Arranges mentions into spells: unbroken times for which one name is documented in one role.
import ./coverage
import ./dates { Period }
import ./dossier { DocumentIndex, Dossier, Mention }
import ./events { Role }

pub data Spell { name: Text, period: Period, mentions: List<Mention> } where not mentions.is_empty()

pub fn Spell.documents(self) -> List<DocumentIndex> {
  Set.of(@mentions.map(mention => mention.document)).keys()
}

pub fn Spell.lists_acquisition(self) -> Bool {
  @mentions.any(mention => mention.event.new_owner() == @name)
}

pub spec fn Spell.lists(self, name: Text, mention: Mention) -> Bool {
  @name == name and @mentions.has(mention) and @period.covers(mention.period)
}

fn says_more(mention: Mention, than: Mention) -> Bool {
  mention.period.implies(than.period) and not than.period.implies(mention.period)
}

// Whether `original` is behind `mention`, and says all that it does. Of equally exact mentions in
// documents that cite each other, the oldest is the original, so copying never goes in a circle.
fn copies(dossier: Dossier, mention: Mention, original: Mention) -> Bool {
  dossier.leads_to(mention.document, original.document)
    and original.implies(mention)
    and (says_more(original, mention)
      or original.document < mention.document
      or not dossier.leads_to(original.document, mention.document))
}

// Goes to the far end of a chain of copies in one pass, since a step at a time would take minutes
// on a long chain.
fn find_original(dossier: Dossier, mention: Mention, others: [Mention]) -> Size? {
  var furthest = try others.find_where(other => copies(dossier, mention, other))
  for at, other in others {
    if copies(dossier, others[furthest], other) { furthest = at }
  }

  furthest
}

// Hearsay that adds nothing to its original mustn't reshape the history.
fn is_echo(dossier: Dossier, mention: Mention) -> Bool {
  not mention.is_firsthand and dossier.mentions.any(original => copies(dossier, mention, original))
}

// Whether someone else may have had a turn between two periods whose ends meet, as when a museum
// holds it in 1950..1960 and 1960..1970, and an exhibition has it in 1960.
fn is_interrupted(dossier: Dossier, role: Role, name: Str, earlier: Period, later: Period) -> Bool {
  if not earlier.can_precede(later) { return false }
  turns = dossier.mentions.filter(
    turn => turn.period.fits_between(earlier, later)
      and turn.event.shows_rival(name, role)
      and not is_echo(dossier, turn)
  )

  // Where the dates can't tell, a buyer's turn still follows the seller's.
  after_earlier = turns.filter(
    turn => not turn.period.can_precede(earlier)
      or (turn.event.former_owner() == name and turn.period.implies(earlier))
  )
  before_later = turns.filter(
    turn => not later.can_precede(turn.period)
      or (turn.event.new_owner() == name and turn.period.implies(later))
  )

  // A turn may be told by one mention, or by two that name the same person.
  after_earlier.any(
    one => before_later.any(
      other => one == other
        or one.event.names(role).any(rival => rival != name and other.event.names(role).has(rival))
    )
  )
}

// Whether a sale would be at the end of its seller's period, or at the start of its buyer's.
fn is_at_right_end(name: Str, mention: Mention, period: Period) -> Bool {
  (mention.event.former_owner() != name or period.can_precede(mention.period))
    and (mention.event.new_owner() != name or mention.period.can_precede(period))
}

// Which of `name`'s periods a mention is listed under. Only a vague date leaves a choice.
fn home(
  dossier: Dossier,
  name: Str,
  mention: Mention,
  periods: [Period],
  others: [Mention],
) -> Period {
  claim periods.has(result) and result.covers(mention.period)

  candidates = periods.filter(period => period.implies(mention.period))
  if candidates is [only] { return only }

  // A copy stays with its original, since anywhere else it would pass for a new source.
  if find_original(dossier, mention, others) is some(at) {
    return home(dossier, name, others[at], candidates, others)
  }

  more_exact = others.filter(other => says_more(other, mention))
  cited = more_exact.filter(other => dossier.leads_to(mention.document, other.document))
  candidates.max_by(
    period => (
      is_at_right_end(name, mention, period),
      cited.any(other => period.implies(other.period)),
      more_exact.any(
        other => other.event == mention.event
          and period.implies(other.period)
          and not is_echo(dossier, other)
      ),
    )
  ) else panic("merging loses no period")
}

// Whether each day that a period could include is one that some mention could, not counting those
// that a more exact one absorbs.
spec fn stays_within(period: Period, mentions: [Mention]) -> Bool {
  every day: Int {
    if period.may_include(day) {
      any mention in mentions {
        mention.period.may_include(day)
          and every other in mentions { not other.period.absorbs(mention.period) }
      }
    }
  }
}

fn periods_of(dossier: Dossier, role: Role, name: Str, mentions: [Mention]) -> List<Period> {
  claim every period in result { stays_within(period, mentions) }

  // Periods that certainly overlap are joined first. Otherwise a turn might seem to fit after one
  // of them, and lose its place before it.
  unbroken = coverage.merge(
    mentions.map(mention => mention.period),
    (earlier, later) => earlier.can_precede(later),
  )
  coverage.merge(unbroken, (earlier, later) => is_interrupted(dossier, role, name, earlier, later))
}

fn spells_of(dossier: Dossier, role: Role, name: Str, mentions: [Mention]) -> List<Spell> {
  claim every mention in mentions {
    any spell in result { spell.lists(name, mention) }
  }

  claim every spell in result {
    spell.name == name and every mention in spell.mentions { mentions.has(mention) }
  }

  claim every spell in result { stays_within(spell.period, mentions) }

  periods = periods_of(dossier, role, name, mentions)
  var by_home = Map<Period, List<Mention>>()
  for at, mention in mentions {
    invariant every period, group in by_home {
      periods.has(period)
        and every member in group { mentions.has(member) and period.covers(member.period) }
    }

    invariant every done in mentions[..at] {
      any period in periods { by_home.get(period) is some(group) and group.has(done) }
    }

    by_home.get_or_insert(home(dossier, name, mention, periods, mentions), []).push(mention)
  }

  by_home.map((period, group) => Spell { name, period, mentions: group })
}

fn mentions_by_name(mentions: [Mention], role: Role) -> Map<Text, List<Mention>> {
  claim are_all_filed(result, mentions, role), has_only_evidence(result, mentions, role)

  var by_name = Map<Text, List<Mention>>()
  for at, mention in mentions {
    invariant are_all_filed(by_name, mentions[..at], role),
      has_only_evidence(by_name, mentions, role)

    names = mention.event.names(role)
    for next, name in names {
      invariant are_all_filed(by_name, mentions[..at], role),
        has_only_evidence(by_name, mentions, role)
      invariant every done in names[..next] { by_name.get(done) is some(own) and own.has(mention) }

      by_name.get_or_insert(name, []).push(mention)
    }
  }

  by_name
}

spec fn are_all_filed(by_name: Map<Text, List<Mention>>, mentions: [Mention], role: Role) -> Bool {
  every mention in mentions {
    every name: Text {
      if mention.event.shows(name, role) { by_name.get(name) is some(own) and own.has(mention) }
    }
  }
}

spec fn has_only_evidence(
  by_name: Map<Text, List<Mention>>,
  mentions: [Mention],
  role: Role,
) -> Bool {
  every name, own in by_name {
    every mention in own { mentions.has(mention) and mention.event.shows(name, role) }
  }
}

// Whether all that a spell lists, and each day that it could include, is evidence for its name in
// that role. So no loan is behind a spell of ownership, and no owner is assumed to have kept it.
spec fn Spell.is_documented(self, dossier: Dossier, role: Role) -> Bool {
  (every mention in @mentions {
    dossier.mentions.has(mention) and mention.event.shows(@name, role)
  })
    and every day: Int {
      if @period.may_include(day) {
        any mention in dossier.mentions {
          mention.event.shows(@name, role) and mention.period.may_include(day)
        }
      }
    }
}

// All the spells in a role, in no particular order.
pub fn find(dossier: Dossier, role: Role) -> List<Spell> {
  // No mention is left out.
  claim every mention in dossier.mentions {
    every name: Text {
      if mention.event.shows(name, role) {
        any spell in result { spell.lists(name, mention) }
      }
    }
  }

  claim every spell in result { spell.is_documented(dossier, role) }

  // No set-aside document is behind a spell.
  claim every spell in result {
    every mention in spell.mentions { not dossier.is_set_aside(mention.document) }
  }

  by_name = mentions_by_name(dossier.mentions, role)
  var spells = List<Spell>()
  for name, mentions in by_name {
    // The spells so far are documented, and list every mention of the names that are done.
    invariant every spell in spells { spell.is_documented(dossier, role) }
    invariant every done, own in by_name {
      _rest.has(done) or every mention in own {
        any spell in spells { spell.lists(done, mention) }
      }
    }

    spells.append(spells_of(dossier, role, name, mentions))
  }

  spells
}

// The mentions that no spell lists, such as an anonymous sale.
pub fn left_over(dossier: Dossier) -> List<Mention> {
  claim every mention: Mention {
    result.has(mention) == (dossier.mentions.has(mention) and mention.event.shows_nobody())
  }

  dossier.mentions.filter(mention => mention.event.names_nobody())
}

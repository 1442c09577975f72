// Finds mentions that don't fit together even where no spells overlap, such as selling it twice.
import ./coverage
import ./dates { Period }
import ./dossier { Dossier, Mention }
import ./events { Event }
import ./spells { Spell }

// One version of an event, however many documents tell it. Some of them may tell less of it.
data Account {
  period: Period,
  event: Event,
  mentions: List<Mention>,
  readings: List<Event>,  // A transfer as it's told here, and as vaguer accounts fill in its names.
  is_within_longer: Bool,  // Only a loan can be. It may still count as the longer one.
}

pub type Reason =
  | owner_after_parting(name: Text)
  | owner_before_acquiring(name: Text)
  | transfers_disagree
  | unexplained_lender(name: Text)

pub data Doubt { reason: Reason, quoted: List<Mention> }

data Version { period: Period, event: Event }

fn Version.implies(self, period: Period, event: Event) -> Bool {
  @period.implies(period) and @event.implies(event)
}

// Whether this tells of the same event as another version. A longer loan needn't.
fn Version.absorbs(self, other: Version) -> Bool {
  @implies(other.period, other.event)
    and not (other.event is :loan(_) and @period.outlasts(other.period))
}

fn versions_of(event: Event, mentions: [Mention]) -> List<Version> {
  var versions = List<Version>()
  for period in mentions
      .map(mention => mention.period)
      .sorted_by(period => coverage.precedence(period)) {
    version = Version { period, event }
    if not versions.any(other => other.absorbs(version)) { versions.push(version) }
  }

  versions
}

// A mention that adds nothing to another is part of that one's account, so a copy that's vaguer, or
// leaves out a name, neither raises a doubt nor settles one.
fn accounts_of(dossier: Dossier) -> List<Account> {
  var versions = List<Version>()
  for event, mentions in dossier.mentions.group_by(mention => mention.event) {
    versions.append(versions_of(event, mentions))
  }

  var accounts = List<Account>()
  for version in versions {
    Version { period, event } = version
    is_implied = versions.any(other => other.implies(period, event) and other != version)
    if is_implied and versions.any(other => other.absorbs(version) and other != version) {
      continue
    }

    mentions = dossier.mentions.filter(mention => version.implies(mention.period, mention.event))
    readings = versions
      .filter(
        other => event is :transfer(_, _)
          and period.implies(other.period)
          and other.event.implies(event)
      )
      .map(other => other.event)
    accounts.push(Account { period, event, mentions, readings, is_within_longer: is_implied })
  }

  accounts
}

// Someone unnamed is neither the same as anyone nor different.
fn are_same(a: Str?, b: Str?) -> Bool { a is not none and a == b }
fn are_different(a: Str?, b: Str?) -> Bool { a is not none and b is not none and a != b }

fn Account.reverses(self, other: Account) -> Bool {
  @readings.any(
    one => other.readings.any(
      another => are_same(one.former_owner(), another.new_owner())
        and are_same(one.new_owner(), another.former_owner())
    )
  )
}

// Whether someone who parted with the object in `away` got it again in `back`. If the dates leave
// the order open, they more likely bought it and then sold it, unless one deal reverses the other.
fn is_round_trip(away: Account, back: Account) -> Bool {
  are_same(away.event.former_owner(), back.event.new_owner())
    and away.period.can_precede(back.period)
    and (not back.period.can_precede(away.period) or back.reverses(away))
}

// A doubt about a deal, unless nothing speaks against it. An account of 1900..1950 takes in a deed
// of 1905, so an owner is quoted only if `has_a_part` accepts that mention's own dates.
fn raise(
  take reason: Reason,
  deal: Account,
  against: [Account],
  has_a_part: fn(Period) -> Bool,
) -> Doubt? {
  if against.is_empty() { return none }
  told =
    deal.mentions.filter(mention => mention.event is not :owner(_) or has_a_part(mention.period))
  opposed =
    against.flat_map(account => account.mentions.filter(mention => has_a_part(mention.period)))
  Doubt { reason, quoted: told + opposed }
}

fn owner_after_parting(parting: Account, accounts: [Account]) -> Doubt? {
  name = try parting.event.former_owner()
  returns = accounts.filter(back => is_round_trip(parting, back))
  against = accounts.filter(later => {
    if later.period.can_precede(parting.period) or not later.event.has_owner(name) { return false }

    // With a named buyer, this is reported as two owners at once.
    if later.period.clashes_with(parting.period) { return parting.event.new_owner() is none }
    not returns.any(back => back.period.can_precede(later.period))
  })

  raise(:owner_after_parting(name), parting, against, period => period.may_run_past(parting.period))
}

fn owner_before_acquiring(acquiring: Account, accounts: [Account]) -> Doubt? {
  name = try acquiring.event.new_owner()
  partings = accounts.filter(away => is_round_trip(away, acquiring))
  against = accounts.filter(earlier => {
    if acquiring.period.can_precede(earlier.period) or not earlier.event.has_owner(name) {
      return false
    }

    // With a named seller, this is reported as two owners at once.
    if earlier.period.clashes_with(acquiring.period) {
      return acquiring.event.former_owner() is none
    }

    not partings.any(away => earlier.period.can_precede(away.period))
  })

  raise(
    :owner_before_acquiring(name),
    acquiring,
    against,
    period => acquiring.period.may_run_past(period),
  )
}

// Whether two transfers of one date have a side in common, but not the other side or the manner.
fn transfers_disagree(a: Account, b: Account, accounts: [Account]) -> Bool {
  :transfer(a_manner, a_sides) = a.event else return false
  :transfer(b_manner, b_sides) = b.event else return false
  if not a.period.may_overlap(b.period) { return false }
  share_a_side =
    are_same(a_sides.giver, b_sides.giver) or are_same(a_sides.receiver, b_sides.receiver)
  differ = a_manner != b_manner
    or are_different(a_sides.giver, b_sides.giver)
    or are_different(a_sides.receiver, b_sides.receiver)

  // Both can be true if the object went back in between.
  share_a_side
    and differ
    and not accounts.any(
      back => (back.reverses(a) or back.reverses(b))
        and (back.period.fits_between(a.period, b.period)
          or back.period.fits_between(b.period, a.period))
    )
}

// Whether someone could have owned or held it during `period`, or certainly held it on the day
// before. A lender gives up custody, so theirs may end then.
fn may_have_had_it(name: Str, period: Period, accounts: [Account]) -> Bool {
  accounts.any(
    other => (other.period.may_overlap(period) and other.event.has_owner(name))
      or (coverage.meets(other.period.end, period.start)
        and not period.end.is_before(other.period.start)
        and not other.is_within_longer
        and other.event.names(:holder).has(name))
  )
}

// Someone lends what another owns during `period`, without being on record as an owner or a holder.
fn unexplained_lender(loan: Account, period: Period, accounts: [Account]) -> Doubt? {
  name = try loan.event.lender()
  if may_have_had_it(name, period, accounts) { return none }
  owners = accounts.filter(
    other => other.period.may_overlap(period) and not other.event.names(:owner).is_empty()
  )
  raise(:unexplained_lender(name), loan, owners, dates => dates.may_overlap(period))
}

fn Account.outset(self) -> Period { Period.at(@period.start) }

// A loan begins in the middle of another's spell of ownership. That the lender had it later in the
// loan is no excuse.
fn back_dated_loan(loan: Account, accounts: [Account], ownership: [Spell]) -> Doubt? {
  name = try loan.event.lender()
  outset = loan.outset()
  if not ownership.any(spell => spell.period.clashes_with(outset) and spell.name != name) {
    return none
  }

  unexplained_lender(loan, outset, accounts)
}

// The doubt about each account as a loan. One within a longer loan counts as that one only if the
// longer is doubted itself, or its lender could have had it at the start.
fn doubted_loans(accounts: [Account], ownership: [Spell]) -> List<Doubt?> {
  var doubts = List<Doubt?>(), settled = List<Version>()
  for loan in accounts {
    doubt = unexplained_lender(loan, loan.period, accounts)
      else back_dated_loan(loan, accounts, ownership)
    if loan.event.lender() is some(name)
        and (doubt is not none or may_have_had_it(name, loan.outset(), accounts)) {
      settled.push(Version { period: loan.period, event: loan.event })
    }

    doubts.push(doubt)
  }

  for at, loan in accounts {
    if loan.is_within_longer
        and settled.any(
          other => other.period.outlasts(loan.period) and other.event.implies(loan.event)
        ) {
      doubts[at] = none
    }
  }

  doubts
}

// `ownership` is the dossier's spells of ownership.
pub fn find(dossier: Dossier, ownership: [Spell]) -> List<Doubt> {
  accounts = accounts_of(dossier)
  lendings = doubted_loans(accounts, ownership)
  var doubts = List<Doubt>()
  for at, account in accounts {
    if owner_after_parting(account, accounts) is some(doubt) { doubts.push(doubt) }
    if owner_before_acquiring(account, accounts) is some(doubt) { doubts.push(doubt) }
    if lendings[at] is some(doubt) { doubts.push(doubt) }
    versions = accounts[at + 1..].filter(other => transfers_disagree(account, other, accounts))
    if raise(:transfers_disagree, account, versions, _ => true) is some(doubt) {
      doubts.push(doubt)
    }
  }

  doubts
}

// Finds mentions that don't fit together even where no spells overlap, such as selling it twice.
import ./accounts { Account, are_different, are_same }
import ./dates { Period }
import ./dossier { Dossier, Mention }
import ./events { Event }
import ./loans { DoubtedLoan }
import ./spells { Spell }

pub type Reason =
  | owner_after_parting(name: Text)
  | owner_before_acquiring(name: Text)
  | transfers_disagree
  | unexplained_lender(name: Text)

pub data Doubt { reason: Reason, deal: Event, quoted: List<Mention> }

// Whether someone who parted with the object in `away` got it again in `back`. If the dates leave
// the order open, they more likely bought it and then sold it, unless one deal reverses the other.
fn is_round_trip(away: Account, back: Account) -> Bool {
  are_same(away.event.former_owner(), back.event.new_owner())
    and away.period.can_precede(back.period)
    and (not back.period.can_precede(away.period) or back.reverses(away))
}

// A doubt about a deal, unless nothing speaks against it. An account of 1900..1950 takes in a deed
// of 1905, so an owner is quoted only if `has_a_part` accepts that mention's own dates.
fn raise(
  take reason: Reason,
  deal: Account,
  against: [Account],
  has_a_part: fn(Period) -> Bool,
) -> Doubt? {
  if against.is_empty() { return none }
  told =
    deal.mentions.filter(mention => mention.event is not :owner(_) or has_a_part(mention.period))
  opposed =
    against.flat_map(account => account.mentions.filter(mention => has_a_part(mention.period)))
  Doubt { reason, deal: deal.event, quoted: told + opposed }
}

fn owner_after_parting(parting: Account, accounts: [Account]) -> Doubt? {
  name = try parting.event.former_owner()
  returns = accounts.filter(back => is_round_trip(parting, back))
  against = accounts.filter(later => {
    if later.period.can_precede(parting.period) or not later.event.has_owner(name) { return false }

    // With a named buyer, this is reported as two owners at once.
    if later.period.clashes_with(parting.period) { return parting.event.new_owner() is none }
    not returns.any(back => back.period.can_precede(later.period))
  })

  raise(:owner_after_parting(name), parting, against, period => period.may_run_past(parting.period))
}

fn owner_before_acquiring(acquiring: Account, accounts: [Account]) -> Doubt? {
  name = try acquiring.event.new_owner()
  partings = accounts.filter(away => is_round_trip(away, acquiring))
  against = accounts.filter(earlier => {
    if acquiring.period.can_precede(earlier.period) or not earlier.event.has_owner(name) {
      return false
    }

    // With a named seller, this is reported as two owners at once.
    if earlier.period.clashes_with(acquiring.period) {
      return acquiring.event.former_owner() is none
    }

    not partings.any(away => earlier.period.can_precede(away.period))
  })

  raise(
    :owner_before_acquiring(name),
    acquiring,
    against,
    period => acquiring.period.may_run_past(period),
  )
}

// Whether two transfers of one date have a side in common, but not the other side or the manner.
fn transfers_disagree(a: Account, b: Account, accounts: [Account]) -> Bool {
  :transfer(a_manner, a_sides) = a.event else return false
  :transfer(b_manner, b_sides) = b.event else return false
  if not a.period.may_overlap(b.period) { return false }
  share_a_side =
    are_same(a_sides.giver, b_sides.giver) or are_same(a_sides.receiver, b_sides.receiver)
  differ = a_manner != b_manner
    or are_different(a_sides.giver, b_sides.giver)
    or are_different(a_sides.receiver, b_sides.receiver)

  // Both can be true if the object went back in between.
  share_a_side
    and differ
    and not accounts.any(
      back => (back.reverses(a) or back.reverses(b))
        and (back.period.fits_between(a.period, b.period)
          or back.period.fits_between(b.period, a.period))
    )
}

fn unexplained_lender(dossier: Dossier, doubted: DoubtedLoan, accounts: [Account]) -> Doubt? {
  DoubtedLoan { loan, lender, period } = doubted
  raise(
    :unexplained_lender(lender),
    Account.led_by(loan, dossier),
    accounts.filter(other => other.has_owner_during(period)),
    dates => dates.may_overlap(period),
  )
}

fn doubts_about_transfers(accounts: [Account]) -> List<Doubt> {
  var doubts = List<Doubt>()
  for at, account in accounts {
    if account.event is not :transfer(_, _) { continue }
    if owner_after_parting(account, accounts) is some(doubt) { doubts.push(doubt) }
    if owner_before_acquiring(account, accounts) is some(doubt) { doubts.push(doubt) }
    rivals = accounts[at + 1..].filter(other => transfers_disagree(account, other, accounts))
    if raise(:transfers_disagree, account, rivals, _ => true) is some(doubt) { doubts.push(doubt) }
  }

  doubts
}

// The doubts, in the order in which their deals are first mentioned. `ownership` is the dossier's
// spells of ownership.
pub fn find(dossier: Dossier, ownership: [Spell]) -> List<Doubt> {
  owners = accounts.of_ownership(dossier)
  var doubts = doubts_about_transfers(owners)
    + loans.find_doubted(dossier, owners, ownership)
      .filter_map(loan => unexplained_lender(dossier, loan, owners))

  var first_mention = Map<Event, Size>()
  for at, mention in reverse dossier.mentions { first_mention[mention.event] = at }
  doubts.sort_by_int(doubt => first_mention[doubt.deal])
  doubts
}

// Sorts mentions into accounts, so that a copy that's vaguer, or leaves out a name, neither raises
// a doubt nor settles one.
import ./coverage
import ./dates { Period }
import ./dossier { Dossier, Mention }
import ./events { Event }

// One version of an event, however many documents tell it. Some of them may tell less of it.
pub data Account {
  period: Period,
  event: Event,
  mentions: List<Mention>,
  // A transfer as it's told here, and as vaguer mentions name its sides.
  readings: List<Event> = [],
}

// The account that one mention gives, with all the mentions that add nothing to it.
pub fn Account.led_by(lead: Mention, dossier: Dossier) -> Account {
  mentions = dossier.mentions.filter(mention => lead.implies(mention))
  Account { period: lead.period, event: lead.event, mentions }
}

// Whether this names someone who could have owned it during `period`.
pub fn Account.has_owner_during(self, period: Period) -> Bool {
  @period.may_overlap(period) and not @event.names(:owner).is_empty()
}

// Someone unnamed is neither the same as anyone nor different.
pub fn are_same(a: Str?, b: Str?) -> Bool { a is not none and a == b }
pub fn are_different(a: Str?, b: Str?) -> Bool { a is not none and b is not none and a != b }

pub fn Account.reverses(self, other: Account) -> Bool {
  @readings.any(
    one => other.readings.any(
      another => are_same(one.former_owner(), another.new_owner())
        and are_same(one.new_owner(), another.former_owner())
    )
  )
}

// The mentions that no other of the same event absorbs, in the order that the events are first
// told.
fn datings(mentions: [Mention], absorbs: fn(Mention, Mention) -> Bool) -> List<Mention> {
  var found = List<Mention>()
  for _, told in mentions.group_by(mention => mention.event) {
    first = found.size
    var reach = Int.min_value()
    for mention in told.sorted_by(mention => coverage.precedence(mention.period)) {
      // One that ends later than all before it needs no search, as is usual in a long history.
      if mention.period.end.first <= reach
          and found[first..].any(other => absorbs(other, mention)) {
        continue
      }

      reach = max(reach, mention.period.end.first)
      found.push(mention)
    }
  }

  found
}

fn unabsorbed(told: [Mention], absorbs: fn(Mention, Mention) -> Bool) -> List<Mention> {
  told.filter(mention => not told.any(other => absorbs(other, mention) and other != mention))
}

// The mentions that no other absorbs. Of several that say the same, the most exact stands for all.
// `absorbs` may only hold where the first mention implies the second.
pub fn fullest(mentions: [Mention], absorbs: fn(Mention, Mention) -> Bool) -> List<Mention> {
  unabsorbed(datings(mentions, absorbs), absorbs)
}

// The accounts of owners and of transfers. A mention that adds nothing to another is part of that
// one's account.
pub fn of_ownership(dossier: Dossier) -> List<Account> {
  told = datings(
    dossier.mentions.filter(mention => mention.event is :owner(_) | :transfer(_, _)),
    Mention.implies,
  )
  unabsorbed(told, Mention.implies).map(lead => {
    account = Account.led_by(lead, dossier)
    if lead.event is not :transfer(_, _) { return account }
    vaguer =
      told.filter(other => lead.period.implies(other.period) and other.event.implies(lead.event))
    Account { ..account, readings: vaguer.map(other => other.event) }
  })
}

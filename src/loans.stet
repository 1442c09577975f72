// Decides which loans are doubted, because someone else owned what the lender is said to have lent.
import ./accounts { Account }
import ./coverage
import ./dates { Period }
import ./dossier { Dossier, Mention }
import ./spells { Spell }

// `period` is the time that's in doubt, which is the whole loan or just its first date.
pub data DoubtedLoan { loan: Mention, lender: Text, period: Period }

// What a loan is judged against.
data Evidence { owners: [Account], ownership: [Spell], custody: List<Mention> }

// Whether someone could have owned or held it during `period`, or certainly held it on the day
// before. A lender gives up custody, so theirs may end then.
fn Evidence.may_have_had_it(self, name: Str, period: Period) -> Bool {
  @owners.any(owner => owner.period.may_overlap(period) and owner.event.has_owner(name))
    or @custody.any(
      held => coverage.meets(held.period.end, period.start)
        and not period.end.is_before(held.period.start)
        and held.event.names(:holder).has(name)
    )
}

// Whether another may have owned it during `period`, with no record that the lender had it then.
fn Evidence.is_against(self, lender: Str, period: Period) -> Bool {
  @owners.any(owner => owner.has_owner_during(period)) and not @may_have_had_it(lender, period)
}

fn outset(loan: Mention) -> Period { Period.at(loan.period.start) }

// Judges a loan by its own dates. If it begins in the middle of another's spell of ownership, it's
// no excuse that the lender had it later in the loan.
fn Evidence.doubt_about(self, loan: Mention) -> DoubtedLoan? {
  lender = try loan.event.lender()
  if @is_against(lender, loan.period) { return DoubtedLoan { loan, lender, period: loan.period } }

  period = outset(loan)
  was_anothers = @ownership.any(spell => spell.period.clashes_with(period) and spell.name != lender)
  if was_anothers and @is_against(lender, period) {
    DoubtedLoan { loan, lender, period }
  } else {
    none
  }
}

fn Evidence.could_have_begun(self, loan: Mention) -> Bool {
  loan.event.lender() is some(lender) and @may_have_had_it(lender, outset(loan))
}

// Whether one mention tells of the same loan as another, only more exactly or with more names.
fn is_same_loan(one: Mention, other: Mention) -> Bool {
  one.implies(other) and not one.period.outlasts(other.period)
}

fn is_longer_loan(one: Mention, other: Mention) -> Bool {
  one.period.outlasts(other.period) and one.event.implies(other.event)
}

// `owners` and `ownership` are the dossier's accounts and spells of ownership.
pub fn find_doubted(dossier: Dossier, owners: [Account], ownership: [Spell]) -> List<DoubtedLoan> {
  // A loan within a longer one is judged, but it isn't evidence of custody. Otherwise a catalog's
  // "1931" for a loan that ended in 1931-03 would excuse the borrower for lending it on in 1931-09.
  held = dossier.mentions.filter(mention => mention.event is :holder(_) | :loan(_))
  evidence = Evidence { owners, ownership, custody: accounts.fullest(held, Mention.implies) }
  loans = accounts.fullest(held.filter(mention => mention.event is :loan(_)), is_same_loan)
  doubted = loans.filter_map(loan => evidence.doubt_about(loan))
  if doubted.is_empty() { return [] }

  // A loan counts as a longer one only if that one is doubted itself, or its lender could have
  // begun it. Otherwise a catalog could hide a doubt just by stretching the loan's dates.
  settled = doubted.map(doubt => doubt.loan) + loans.filter(loan => evidence.could_have_begun(loan))
  doubted.filter(doubt => not settled.any(other => is_longer_loan(other, doubt.loan)))
}

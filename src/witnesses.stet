// What a document saw for itself of one matter, such as a spell or a time abroad.
import ./coverage
import ./dates { Period }
import ./dossier { DocumentIndex }

// A witness has the dates of each of its mentions, and the same time with those joined.
pub type Basis = hearsay | witness(periods: List<Period>, joined: List<Period>)

// What each document saw of the matter. One that's left out saw nothing.
pub type Bases = Map<DocumentIndex, Basis>

pub fn witness_to(take periods: List<Period>) -> Basis {
  claim result is :witness(own, _) and own == periods
  claim every period in periods { result.covers(period) }

  joined = coverage.union(periods)
  :witness(periods, joined)
}

// What claims mean by `saw`.
pub spec fn Basis.covers(self, period: Period) -> Bool {
  self is :witness(_, joined) and any whole in joined { whole.covers(period) }
}

fn Basis.saw(self, period: Period) -> Bool {
  self is :witness(_, joined) and joined.any(whole => whole.implies(period))
}

// Whether `other` saw each of the unbroken times that this did.
pub fn Basis.saw_no_more_than(self, other: Basis) -> Bool {
  match self {
    :hearsay => true
    :witness(_, joined) => joined.all(period => other.saw(period))
  }
}

// Whether `other` saw what each of this one's mentions tells of, even if not as one unbroken time.
pub fn Basis.could_come_from(self, other: Basis) -> Bool {
  match self {
    :hearsay => true
    :witness(periods, _) => periods.all(period => other.saw(period))
  }
}

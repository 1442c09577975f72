// Traces the documents behind a spell back to their independent sources.
part proofs/sources

import ./citations
import ./copies
import ./coverage { speak_for }
import ./dates { Date, Period }
import ./dossier { DocumentIndex, Dossier, Mention }
import ./grouping { are_distinct, are_kin, group_into_sources }
import ./witnesses { Bases, Basis, witness_to }

// What one document says of a spell, either at first hand or not. The two are kept apart, so that
// a witness to one thing doesn't count as a witness to what it copied.
pub data Testimony { document: DocumentIndex, mentions: List<Mention>, basis: Basis }

// A testimony that repeats no other, as part of a source. `shares` has the documents that both it
// and another member draw on.
pub data Member { testimony: Testimony, shares: List<DocumentIndex> }

// One independent source. It has several members if they may all have copied the same document.
pub data Source { members: List<Member> }

// A document that repeats others, and those of its mentions that add dates to theirs. There are no
// originals if it's hearsay that only goes back to a witness in the same document.
pub data Repeat { testimony: Testimony, originals: List<DocumentIndex>, grown: List<Mention> }

pub data Support { sources: List<Source>, repeats: List<Repeat> }

pub spec fn Source.has(self, mention: Mention) -> Bool {
  any member in @members { member.testimony.mentions.has(mention) }
}

// Whether two mentions are in different documents, neither is hearsay that goes back to the other,
// and they aren't both hearsay that goes back to a third.
pub spec fn are_independent(dossier: Dossier, a: Mention, b: Mention) -> Bool {
  opaque
  a.document != b.document
    and (a.is_firsthand or not dossier.draws_on(a.document, b.document))
    and (b.is_firsthand or not dossier.draws_on(b.document, a.document))
    and (a.is_firsthand or b.is_firsthand or every third in 0..dossier.documents.size {
      not (dossier.draws_on(a.document, third) and dossier.draws_on(b.document, third))
    })
}

// Whether a mention goes back to a letter, and is hearsay or saw no more than a mention in it did.
spec fn repeats_letter(dossier: Dossier, mention: Mention, letter: Int, matter: [Mention]) -> Bool {
  dossier.draws_on(mention.document, letter)
    and (not mention.is_firsthand or any original in matter {
      original.document == letter
        and original.is_firsthand
        and original.period.covers(mention.period)
    })
}

// Whether each mention is in one letter, or only repeats it. The letter may be lost, or what it
// says may be among `others`.
pub spec fn repeat_one_letter(dossier: Dossier, mentions: [Mention], others: [Mention]) -> Bool {
  any letter in 0..dossier.documents.size {
    every mention in mentions { repeats_letter(dossier, mention, letter, mentions + others) }
  }
}

spec fn are_all_independent(dossier: Dossier, sources: [Source]) -> Bool {
  every one in 0..sources.size {
    every other in 0..one {
      every a: Mention {
        every b: Mention {
          if sources[one].has(a) and sources[other].has(b) { are_independent(dossier, a, b) }
        }
      }
    }
  }
}

spec fn Source.speaks_for(self, date: Date) -> Bool {
  any member in @members {
    any mention in member.testimony.mentions { mention.period.speaks_for(date) }
  }
}

fn Source.periods(self) -> List<Period> {
  claim every date: Date { speak_for(result, date) == @speaks_for(date) }

  certain_periods(@members.flat_map(member => member.testimony.mentions))
}

pub spec fn is_corroborated(dossier: Dossier, mentions: [Mention], date: Date) -> Bool {
  any a in mentions {
    any b in mentions {
      a.period.speaks_for(date) and b.period.speaks_for(date) and are_independent(dossier, a, b)
    }
  }
}

// Whether two of the first `count` sources speak for a date.
pub spec fn Support.two_speak_for(self, date: Date, count: Int) -> Bool {
  any one in 0..min(count, @sources.size) {
    @sources[one].speaks_for(date) and any other in 0..one { @sources[other].speaks_for(date) }
  }
}

// The periods that at least two independent sources speak for. Two sources for different parts of
// a spell don't confirm each other.
pub fn Support.corroborated(self) -> List<Period> {
  claim every date: Date {
    if speak_for(result, date) { @two_speak_for(date, @sources.size) }
  }

  // The reverse holds only for days, as 1931-01 and 1931-12 don't confirm "1931".
  claim every day: Date {
    if day.is_day() and @two_speak_for(day, @sources.size) { speak_for(result, day) }
  }

  var attested = List<Period>(), confirmed = List<Period>()
  for at, source in @sources {
    invariant every date: Date {
      speak_for(attested, date) == any done in 0..at { @sources[done].speaks_for(date) }
    }

    invariant every date: Date {
      if speak_for(confirmed, date) { @two_speak_for(date, at) }
    }

    invariant every day: Date {
      if day.is_day() and @two_speak_for(day, at) { speak_for(confirmed, day) }
    }

    own = source.periods()
    confirmed.append(coverage.intersection(attested, own))
    attested = coverage.certain_union(attested + own)
  }

  coverage.certain_union(confirmed)
}

// Whether the story has grown in the retelling.
pub fn Repeat.adds_dates(self, mention: Mention) -> Bool { @grown.has(mention) }

fn periods_of(mentions: [Mention]) -> List<Period> {
  claim every mention in mentions {
    any period in result { period.covers(mention.period) }
  }

  coverage.union(mentions.map(mention => mention.period))
}

// A researcher will quote these, so a vague end doesn't get the benefit of the doubt.
fn certain_periods(mentions: [Mention]) -> List<Period> {
  claim every date: Date {
    speak_for(result, date) == any mention in mentions { mention.period.speaks_for(date) }
  }

  coverage.certain_union(mentions.map(mention => mention.period))
}

pub spec fn is_witnessed(mentions: [Mention], date: Date) -> Bool {
  any mention in mentions { mention.is_firsthand and mention.period.speaks_for(date) }
}

pub fn witnessed_periods(mentions: [Mention]) -> List<Period> {
  claim every date: Date { speak_for(result, date) == is_witnessed(mentions, date) }

  certain_periods(mentions.filter(mention => mention.is_firsthand))
}

// Whether `teller` cites `other`, directly or not, and witnessed nothing that `other` didn't.
fn relies_on(dossier: Dossier, teller: Testimony, other: Testimony) -> Bool {
  dossier.leads_to(teller.document, other.document) and teller.basis.saw_no_more_than(other.basis)
}

// Of documents that rely on each other in a circle, the oldest is taken as the original.
fn repeats(dossier: Dossier, teller: Testimony, other: Testimony) -> Bool {
  claim result == retells(dossier, teller, other)

  relies_on(dossier, teller, other)
    and (other.document < teller.document or not relies_on(dossier, other, teller))
}

fn find_originals(dossier: Dossier, testimonies: [Testimony]) -> List<Testimony> {
  // Each testimony is an original, or goes back to one. So hearsay is never counted beside a
  // document that it cites, and a testimony that cites none of the others is always kept.
  claim every original in result {
    testimonies.has(original)
      and every other in testimonies { not retells(dossier, original, other) }
  }

  claim if are_distinct(testimonies) { are_distinct(result) }
  claim every teller in testimonies {
    any original in result { original == teller or retells(dossier, teller, original) }
  }

  originals =
    testimonies.filter(teller => not testimonies.any(other => repeats(dossier, teller, other)))
  prove every teller in testimonies {
    any original in originals { original == teller or retells(dossier, teller, original) }
  } by {
    tracing_ends(dossier, testimonies, teller)
  }

  originals
}

// A witness may have taken its dates from any mention of the matter, even one that's set aside or
// that says less of the event. The dossier doesn't count that as a copy, but it's no new source
// either.
fn testimonies_of(dossier: Dossier, mentions: [Mention], matter: [Mention]) -> List<Testimony> {
  claim are_distinct(result)
  claim every mention in mentions {
    any testimony in result { testimony.mentions.has(mention) }
  }

  claim every testimony in result {
    testimony.is_faithful() and every mention in testimony.mentions { mentions.has(mention) }
  }

  claim every a in result {
    every b in result {
      if a.document == b.document and (a.basis is :hearsay) == (b.basis is :hearsay) { a == b }
    }
  }

  mentions
    .group_by(mention => (mention.document, mention.is_firsthand))
    .map(((document, is_firsthand), own) => {
      basis: Basis = if is_firsthand {
        witness_to(own.map(mention => copies.period_beside(dossier, mention, matter, _ => true)))
      } else {
        :hearsay
      }

      Testimony { document, mentions: own, basis }
    })
}

spec fn has_every_witness(bases: Bases, matter: [Mention]) -> Bool {
  every mention in matter {
    if mention.is_firsthand {
      bases.get(mention.document) is some(basis) and basis.covers(mention.period)
    }
  }
}

fn basis_of_each(matter: [Mention]) -> Bases {
  claim has_every_witness(result, matter)

  var bases = Map<DocumentIndex, Basis>()
  firsthand = matter.filter(mention => mention.is_firsthand)
  by_document = firsthand.group_by(mention => mention.document)
  for document, own in by_document {
    invariant every done, mentions in by_document {
      _rest.has(done) or has_every_witness(bases, mentions)
    }

    bases[document] = witness_to(own.map(mention => mention.period))
  }

  bases
}

fn find_repeats(
  dossier: Dossier,
  mentions: [Mention],
  testimonies: [Testimony],
  originals: [Testimony],
) -> List<Repeat> {
  claim every testimony in testimonies {
    if any original in originals { retells(dossier, testimony, original) } {
      any repeat in result { repeat.testimony == testimony }
    }
  }

  var found = List<Repeat>()
  for testimony in testimonies {
    repeated = originals.filter(original => repeats(dossier, testimony, original))
    if repeated.is_empty() { continue }
    others =
      repeated.map(original => original.document).filter(document => document != testimony.document)
    behind = mentions.filter(mention => others.has(mention.document))
    backed = periods_of(behind)
    grown = testimony.mentions.filter(mention => {
      dates = copies.period_beside(dossier, mention, behind, _ => true)
      not backed.any(period => period.implies(dates))
    })

    found.push(Repeat { testimony, originals: others, grown })
  }

  found
}

// `others` are more mentions of the same matter, such as a set-aside letter's. They're no evidence,
// and only serve to tell who copied them.
pub fn weigh(dossier: Dossier, mentions: [Mention], others: [Mention]) -> Support {
  // Ten catalogs repeating one letter count as one source.
  claim if repeat_one_letter(dossier, mentions, others) and not mentions.is_empty() {
    result.sources.size == 1
  }

  // Nothing is counted twice, and no source is made up.
  claim are_all_independent(dossier, result.sources)
  claim every source in result.sources {
    (any mention in mentions { source.has(mention) }) and every mention: Mention {
      if source.has(mention) { mentions.has(mention) }
    }
  }

  // Each mention is listed, with a source or as a repeat.
  claim every mention in mentions {
    (any source in result.sources { source.has(mention) })
      or any repeat in result.repeats { repeat.testimony.mentions.has(mention) }
  }

  matter = mentions + others
  bases = basis_of_each(matter)
  testimonies = testimonies_of(dossier, mentions, matter)
  originals = find_originals(dossier, testimonies)
  prove every one in originals {
    every other in originals {
      every a in one.mentions {
        every b in other.mentions {
          one == other or are_kin(dossier, bases, one, other) or are_independent(dossier, a, b)
        }
      }
    }
  } by {
    originals_are_independent(dossier, bases, one, other)
  }

  sources = group_into_sources(dossier, bases, originals)
  prove are_all_independent(dossier, sources)
  prove every source in sources { source.has(source.members[0].testimony.mentions[0]) }

  prove every letter in 0..dossier.documents.size {
    if sources.size > 1 {
      not every mention in mentions { repeats_letter(dossier, mention, letter, matter) }
    }
  } by {
    if sources.size > 1
        and every mention in mentions { repeats_letter(dossier, mention, letter, matter) } {
      repeating_is_reading(dossier, bases, matter, sources[0].members[0].testimony, letter)
      repeating_is_reading(dossier, bases, matter, sources[1].members[0].testimony, letter)
      prove are_kin(
        dossier,
        bases,
        sources[0].members[0].testimony,
        sources[1].members[0].testimony,
      )
    }
  }

  prove if sources.size > 1 { not repeat_one_letter(dossier, mentions, others) }

  Support { sources, repeats: find_repeats(dossier, mentions, testimonies, originals) }
}

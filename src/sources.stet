// Traces the documents behind a spell back to their independent sources.
import ./coverage
import ./dates { Period }
import ./dossier { DocumentIndex, Dossier, Mention }
import ./grouping { group_into_sources }

// What one document says of a spell, either at first hand or not. The two are kept apart, so that
// a witness to one thing doesn't count as a witness to what it copied. Hearsay has no `witnessed`.
pub data Testimony { document: DocumentIndex, mentions: List<Mention>, witnessed: List<Period> }

// A document that repeats no other, and the documents that both it and another origin draw on.
pub data Origin { testimony: Testimony, shares: List<DocumentIndex> }

// One independent source. It has several origins if they may all have copied the same document.
pub data Source { origins: List<Origin> }

// A document that repeats others, and the periods that those speak for. There are no originals if
// it's hearsay that only goes back to a witness in the same document.
pub data Repeat { testimony: Testimony, originals: List<DocumentIndex>, backed: List<Period> }

pub data Support { sources: List<Source>, repeats: List<Repeat> }

// The periods that at least two independent sources speak for. Two sources for different parts of
// a spell don't confirm each other.
pub fn Support.corroborated(self) -> List<Period> {
  var attested = List<Period>(), confirmed = List<Period>()
  for source in @sources {
    own = certain_periods(source.origins.flat_map(origin => origin.testimony.mentions))
    for period in own {
      confirmed.append(attested.filter_map(other => other.common_part(period)))
    }

    attested = coverage.certain_union(attested + own)
  }

  coverage.certain_union(confirmed)
}

// Whether the story has grown in the retelling.
pub fn Repeat.adds_dates(self, mention: Mention) -> Bool {
  not @backed.any(period => period.implies(mention.period))
}

fn periods_of(mentions: [Mention]) -> List<Period> {
  coverage.union(mentions.map(mention => mention.period))
}

// A researcher will quote these, so a vague end doesn't get the benefit of the doubt.
fn certain_periods(mentions: [Mention]) -> List<Period> {
  coverage.certain_union(mentions.map(mention => mention.period))
}

pub fn witnessed_periods(mentions: [Mention]) -> List<Period> {
  certain_periods(mentions.filter(mention => mention.is_firsthand))
}

// Whether `teller` cites `other`, directly or not, and witnessed nothing that `other` didn't.
fn relies_on(dossier: Dossier, teller: Testimony, other: Testimony) -> Bool {
  dossier.leads_to(teller.document, other.document)
    and teller.witnessed.all(period => other.witnessed.any(seen => seen.implies(period)))
}

// Of documents that rely on each other in a circle, the oldest is taken as the original.
fn repeats(dossier: Dossier, teller: Testimony, other: Testimony) -> Bool {
  relies_on(dossier, teller, other)
    and (other.document < teller.document or not relies_on(dossier, other, teller))
}

fn find_originals(dossier: Dossier, testimonies: [Testimony]) -> List<Testimony> {
  // A secondhand account is never counted beside a document that it cites.
  claim every teller in result {
    every other in testimonies {
      if teller.witnessed.is_empty() and dossier.draws_on(teller.document, other.document) {
        dossier.draws_on(other.document, teller.document) and teller.document <= other.document
      }
    }
  }

  // An account that cites none of the others is always kept.
  claim every teller in testimonies {
    result.has(teller) or any other in testimonies {
      other != teller and dossier.draws_on(teller.document, other.document)
    }
  }

  testimonies.filter(teller => not testimonies.any(other => repeats(dossier, teller, other)))
}

pub fn weigh(dossier: Dossier, mentions: [Mention]) -> Support {
  testimonies = mentions
    .group_by(mention => (mention.document, mention.is_firsthand))
    .map(((document, _), own) => Testimony {
      document,
      mentions: own,
      witnessed: periods_of(own.filter(mention => mention.is_firsthand)),
    })

  originals = find_originals(dossier, testimonies)
  var support = Support { sources: group_into_sources(dossier, originals), repeats: [] }
  for testimony in testimonies {
    repeated = originals.filter(original => repeats(dossier, testimony, original))
    if repeated.is_empty() { continue }
    others =
      repeated.map(original => original.document).filter(document => document != testimony.document)
    backed = periods_of(mentions.filter(mention => others.has(mention.document)))
    support.repeats.push(Repeat { testimony, originals: others, backed })
  }

  support
}

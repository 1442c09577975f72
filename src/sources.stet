// Traces the documents behind a spell back to their independent sources.
import graph
import ./coverage
import ./dates { Period }
import ./dossier { DocumentIndex, Dossier, Mention }

// What one document says of a spell, and the periods for which that's firsthand.
pub data Testimony { document: DocumentIndex, mentions: List<Mention>, witnessed: List<Period> }

// A document that repeats no other. If it isn't a source by itself, `shares` is a document that
// both it and another origin draw on.
pub data Origin { testimony: Testimony, shares: DocumentIndex? }

// One independent source. It has several origins if they may all have copied the same document.
pub data Source { origins: List<Origin> }

// A document that repeats others, and the periods that those speak for.
pub data Repeat { testimony: Testimony, originals: List<DocumentIndex>, backed: List<Period> }

pub data Support { sources: List<Source>, repeats: List<Repeat> }

pub fn Support.document_count(self) -> Int {
  @sources.sum(source => source.origins.size) + @repeats.size
}

// Whether the story has grown in the retelling.
pub fn Repeat.adds_dates(self, mention: Mention) -> Bool {
  not @backed.any(period => period.implies(mention.period))
}

fn periods_of(mentions: [Mention]) -> List<Period> {
  coverage.merge(mentions.map(mention => mention.period), (_, _) => false)
}

pub fn witnessed_periods(mentions: [Mention]) -> List<Period> {
  periods_of(mentions.filter(mention => mention.is_firsthand))
}

// Whether `teller` cites `other`, directly or not, and witnessed nothing that `other` didn't.
fn relies_on(dossier: Dossier, teller: Testimony, other: Testimony) -> Bool {
  dossier.leads_to(teller.document, other.document)
    and teller.witnessed.all(period => other.witnessed.any(seen => seen.implies(period)))
}

// Of documents that rely on each other in a circle, the oldest is taken as the original.
fn repeats(dossier: Dossier, teller: Testimony, other: Testimony) -> Bool {
  relies_on(dossier, teller, other)
    and (other.document < teller.document or not relies_on(dossier, other, teller))
}

fn find_originals(dossier: Dossier, testimonies: [Testimony]) -> List<Testimony> {
  // A secondhand account is never counted beside a document that it cites.
  claim every teller in result {
    every other in testimonies {
      if teller.witnessed.is_empty() and dossier.leads_to(teller.document, other.document) {
        dossier.leads_to(other.document, teller.document) and teller.document <= other.document
      }
    }
  }

  testimonies.filter(teller => not testimonies.any(other => repeats(dossier, teller, other)))
}

// Secondhand accounts that lead to the same document are one source, even if the dossier doesn't
// record what that document says, as with a lost letter.
fn group_into_sources(dossier: Dossier, originals: [Testimony]) -> List<Source> {
  var origins = originals.map(testimony => Origin { testimony, shares: none })
  var groups = graph.UnionFind(), first_reader = Map<DocumentIndex, Size>()
  for reader, testimony in originals {
    if not testimony.witnessed.is_empty() { continue }

    // The oldest document comes last, so it's the one that stays in `shares`.
    for cited in reverse 0..dossier.documents.size {
      if not dossier.leads_to(testimony.document, cited) { continue }
      first = first_reader.get_or_insert(cited, reader)
      if first == reader { continue }
      _ = groups.union(first, reader)
      origins[first].shares = cited
      origins[reader].shares = cited
    }
  }

  var sources = Map<Size, Source>()
  for at, origin in origins {
    sources.get_or_insert(groups.find(at), Source { origins: [] }).origins.push(origin)
  }

  sources.values()
}

pub fn weigh(dossier: Dossier, mentions: [Mention]) -> Support {
  testimonies = mentions.group_by(mention => mention.document).map((document, own) => Testimony {
    document,
    mentions: own,
    witnessed: witnessed_periods(own),
  })

  originals = find_originals(dossier, testimonies)
  var support = Support { sources: group_into_sources(dossier, originals), repeats: [] }
  for testimony in testimonies {
    repeated = originals.filter(original => repeats(dossier, testimony, original))
    if repeated.is_empty() { continue }
    support.repeats.push(Repeat {
      testimony,
      originals: repeated.map(original => original.document),
      backed: periods_of(repeated.flat_map(original => original.mentions)),
    })
  }

  support
}

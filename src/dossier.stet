// All that a researcher has gathered about one object: documents, their mentions of it, and which
// documents cite which.
part setting_aside

import time
import ./citations
import ./copies
import ./dates { Date, Period }
import ./events { Event, Role }
import ./linking
import ./reading

// A position in `Dossier.documents`.
pub type DocumentIndex = Size

pub data Document { id: Text, written: Date?, title: Text, cites: List<DocumentIndex> }

// One thing that one document says.
pub data Mention {
  document: DocumentIndex,
  is_firsthand: Bool,
  period: Period,  // Cut short at `written_by`, unless it's a copy (see copies.stet).
  event: Event,
  written_by: time.DayNumber,  // The last day on which its document could have been written.
} where period.end.first <= written_by and period.start.stated_last <= period.end.stated_last

// Its dates, cut short at its document's date even if it's a copy. A cutoff and the earliest record
// go by these, since they ask what had been written down by some day. Spells and conflicts go by
// `period`, since copying a date doesn't make it more exact.
pub fn Mention.own_period(self) -> Period {
  claim result.start == Date { ..@period.start, last: min(@period.start.stated_last, @written_by) }
  claim result.end == Date { ..@period.end, last: min(@period.end.stated_last, @written_by) }

  @period.as_of(@written_by)
}

// Whether `other` adds nothing to this, in its dates or its event.
pub fn Mention.implies(self, other: Mention) -> Bool {
  @period.implies(other.period) and @event.implies(other.event)
}

// The mentions as they'd be read if their documents cited nothing.
pub fn each_alone(mentions: [Mention]) -> List<Mention> {
  claim result.size == mentions.size and every at in 0..mentions.size {
    result[at] == Mention { ..mentions[at], period: mentions[at].own_period() }
  }

  mentions.map(mention => Mention { ..mention, period: mention.own_period() })
}

pub type Dossier {
  pub readonly object: Text,
  pub readonly origins: List<Text>,  // The countries where it may have been found, as entered.
  pub readonly documents: List<Document>,  // The oldest first, and undated ones last.
  pub readonly mentions: List<Mention>,  // The evidence, in the order of its documents.
  pub readonly mentions_aside: List<Mention> = [],  // What the set-aside documents say.
  documents_aside: Set<DocumentIndex> = Set(),
  lineages: List<List<Bool>>,
}
  claim @lineages.size == @documents.size
  claim every from in 0..@lineages.size { citations.is_lineage(@lineages[from], @documents, from) }

  // No document speaks for a day after it was written.
  claim every mention in @mentions { is_in_time(mention, @documents) }

  // A mention only has less exact dates than its own if it cites another that says as much.
  claim every mention in @mentions { copies.is_backed(mention, @mentions, @documents) }

  // Nothing that a set-aside document says is evidence.
  claim every mention in @mentions { not @documents_aside.has(mention.document) }
  claim every mention in @mentions_aside { @documents_aside.has(mention.document) }

pub spec fn is_in_time(mention: Mention, documents: [Document]) -> Bool {
  documents.get(mention.document)?.written is some(written)
    and mention.written_by == written.last
    and mention.own_period().end.last <= written.last
}

pub fn Dossier.new(
  take object: Text,
  take origins: List<Text>,
  take documents: List<Document>,
  take mentions: List<Mention>,
) -> Dossier {
  proved require every mention in mentions {
    is_in_time(mention, documents) and mention.period == mention.own_period()
  }

  lineages = citations.lineages(documents)
  var dossier = Dossier { object, origins, documents, mentions, lineages }
  dossier.mentions = copies.with_originals_dates(dossier)
  dossier
}

pub fn Dossier.parse(input: [u8]) -> Dossier { linking.link(reading.read_draft(input)) }

// What claims mean by `leads_to`. It's defined by the citations, and not by the stored lineages.
pub spec fn Dossier.draws_on(self, from: Int, to: Int) -> Bool {
  citations.leads(@documents, from, to)
}

// Whether a chain of citations leads from one document to the other. Each leads to itself.
pub fn Dossier.leads_to(self, from: DocumentIndex, to: DocumentIndex) -> Bool {
  claim result == @draws_on(from, to)

  @lineages[from][to]
}

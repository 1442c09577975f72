// All that a researcher has gathered about one object: documents, their mentions of it, and which
// documents cite which.
import ./citations
import ./dates { Date, Period }
import ./events { Event, Role }
import ./lines { Line, Mistake, Vocabulary }

// A position in `Dossier.documents`.
pub type DocumentIndex = Size

pub data Document { id: Text, written: Date?, title: Text, cites: List<DocumentIndex> }

// One thing that one document says.
pub data Mention { document: DocumentIndex, is_firsthand: Bool, period: Period, event: Event }

// A copy's own date doesn't make its original's dates more exact. `lineage` marks the documents
// that this one draws on, and `is_same_matter` picks the mentions that it could be copying. A
// witness isn't a copy of hearsay.
fn Mention.dates_beside(
  self,
  others: [Mention],
  lineage: [Bool],
  is_same_matter: pure fn(Mention) -> Bool,
) -> Period {
  claim @period.covers(result)
  claim result == @period or any original in others {
    lineage.get(original.document) == true and original.period.covers(result)
  }

  if @period.end.last == @period.end.stated_last { return @period }
  is_copy = others.any(
    original => lineage[original.document]
      and @period.cuts_short(original.period)
      and (original.is_firsthand or not @is_firsthand)
      and is_same_matter(original)
  )

  if is_copy { @period.as_stated() } else { @period }
}

fn tellings_of(mentions: [Mention], lineages: [List<Bool>]) -> List<Mention> {
  claim are_tellings_of(result, mentions, lineages)

  mentions.map(mention => Mention {
    ..mention,
    period: mention.dates_beside(
      mentions,
      lineages[mention.document],
      original => original.event.implies(mention.event),
    ),
  })
}

pub type Dossier {
  pub readonly object: Text,
  pub readonly origins: List<Text>,  // The countries where it may have been found, as entered.
  pub readonly documents: List<Document>,  // The oldest first, and undated ones last.
  pub readonly mentions: List<Mention>,  // The evidence, in the order of its documents.
  pub readonly tellings: List<Mention>,  // The same, but a copy's dates aren't cut short.
  pub readonly mentions_aside: List<Mention> = [],  // What the set-aside documents say.
  documents_aside: Set<DocumentIndex> = Set(),
  lineages: List<List<Bool>>,
}
  claim @lineages.size == @documents.size
  claim every from in 0..@lineages.size { citations.is_lineage(@lineages[from], @documents, from) }

  // No document speaks for a day after it was written.
  claim are_in_time(@mentions, @documents)

  // The tellings are the mentions. One's dates are only less exact if it cites another with those.
  claim are_tellings_of(@tellings, @mentions, @lineages)

  // Nothing that a set-aside document says is evidence.
  claim every telling in @tellings { not @documents_aside.has(telling.document) }
  claim every mention in @mentions { not @documents_aside.has(mention.document) }
  claim every mention in @mentions_aside { @documents_aside.has(mention.document) }

spec fn ends_by(period: Period, written: Date?) -> Bool {
  written is some(date) and period.end.last <= date.last
}

spec fn are_in_time(mentions: [Mention], documents: [Document]) -> Bool {
  every mention in mentions {
    mention.document < documents.size
      and ends_by(mention.period, documents[mention.document].written)
  }
}

spec fn are_tellings_of(tellings: [Mention], mentions: [Mention], lineages: [List<Bool>]) -> Bool {
  tellings.size == mentions.size and every at in 0..mentions.size {
    tellings[at] == Mention { ..mentions[at], period: tellings[at].period }
      and mentions[at].period.covers(tellings[at].period)
      and (tellings[at] == mentions[at] or any original in mentions {
        lineages.get(mentions[at].document)?.get(original.document) == true
          and original.period.covers(tellings[at].period)
      })
  }
}

// What claims mean by `leads_to`. It's defined by the citations, and not by the stored lineages.
pub spec fn Dossier.draws_on(self, from: Int, to: Int) -> Bool {
  citations.leads(@documents, from, to)
}

// Whether a chain of citations leads from one document to the other. Each leads to itself.
pub fn Dossier.leads_to(self, from: DocumentIndex, to: DocumentIndex) -> Bool {
  claim result == @draws_on(from, to)

  @lineages[from][to]
}

// A mention's dates, for weighing it against `others` that tell of the same name or verdict.
pub fn Dossier.dates_beside(self, mention: Mention, others: [Mention]) -> Period {
  claim mention.period.covers(result)

  mention.dates_beside(others, @lineages[mention.document], _ => true)
}

pub fn Dossier.is_set_aside(self, document: DocumentIndex) -> Bool {
  @documents_aside.has(document)
}

// What the set-aside documents say of a name in a role.
pub fn Dossier.aside_about(self, name: Text, role: Role) -> List<Mention> {
  claim every mention: Mention {
    result.has(mention) == (@mentions_aside.has(mention) and mention.event.shows(name, role))
  }

  @mentions_aside.filter(mention => mention.event.names(role).has(name))
}

pub data UnknownDocument { id: Text }

// Takes these documents' mentions out of the evidence. Each stays in the chains of citations, as a
// lost letter does, or ten catalogs that repeat a forgery would become ten sources.
pub fn Dossier.set_aside(edit self, ids: [Text]) {
  claim fails == any id in ids {
    every document in @documents { document.id != id }
  }

  // Just the documents that are named are set aside, and every chain of citations stays.
  claim if succeeds {
    every index in 0..@documents.size {
      @is_set_aside(index) == ((old self).is_set_aside(index) or ids.has(@documents[index].id))
    }
  }

  claim @documents == old @documents and @origins == old @origins

  // No mention is lost or made up, and the other documents keep theirs.
  claim every mention: Mention {
    (@mentions.has(mention) or @mentions_aside.has(mention))
      == ((old @mentions).has(mention) or (old @mentions_aside).has(mention))
  }

  claim @mentions == (old @mentions).filter(mention => not @is_set_aside(mention.document))

  for id in ids {
    if not @documents.any(document => document.id == id) { fail UnknownDocument { id } }
  }

  for index, document in @documents {
    invariant every at in 0..@documents.size {
      @documents_aside.has(at)
        == ((old @documents_aside).has(at) or (at < index and ids.has(@documents[at].id)))
    }

    if ids.has(document.id) { @documents_aside.add(index) }
  }

  @mentions_aside.append(@mentions.filter(mention => @documents_aside.has(mention.document)))
  @mentions.retain(mention => not @documents_aside.has(mention.document))
  @tellings = tellings_of(@mentions, @lineages)
}

pub data Invalid { line_number: Int, message: Text }

// A document as it's read. It may cite one further down, so indexes are given out at the end.
type Entry {
  id: Text,
  written: Date?,
  title: Text,
  citations: List<Citation> = [],
  statements: List<Statement> = [],
}
  claim every statement in @statements { ends_by(statement.period, @written) }

data Citation { id: Text, line_number: Int }
data Statement { is_firsthand: Bool, period: Period, event: Event }
data Draft { object: Text? = none, origins: List<Text> = [], entries: List<Entry> = [] }

fn Entry.add_statement(edit self, take statement: Statement) {
  written = @written else fail Mistake { message: "'{@id}' needs a date, since it has a mention" }

  // An agreement to lend until 1960 doesn't show that the borrower still had it then.
  if written.is_before(statement.period.end) {
    fail Mistake {
      message: "a document of {written.label} can't be evidence for {statement.period.end.label}",
    }
  }

  period = Period {
    start: statement.period.start.no_later_than(written),
    end: statement.period.end.no_later_than(written),
  }

  @statements.push_unique(Statement { ..statement, period })
}

fn Draft.current_entry(self) -> edit Entry fails Mistake {
  if @entries.is_empty() {
    fail Mistake { message: "a 'document' line has to come before this" }
  }

  @entries[@entries.size - 1]
}

fn Draft.add(edit self, line: Line, line_number: Int) {
  match line {
    :blank => {}
    :object(name) => {
      if @object is not none {
        fail Mistake { message: "a dossier is about only one object" }
      }

      if name.is_empty() { fail Mistake { message: "the object needs a name" } }
      @object = name
    }
    :origin(country) => @origins.push_unique(country)
    :document(id, written, title) => {
      if @entries.any(entry => entry.id == id) {
        fail Mistake { message: "there's already a document '{id}'" }
      }

      @entries.push(Entry { id, written, title })
    }
    :cites(ids) => @current_entry().citations.append(ids.map(id => Citation { id, line_number }))
    :mention(is_firsthand, period, event) =>
      @current_entry().add_statement(Statement { is_firsthand, period, event })
  }
}

// Sorts the entries, so that their order in the file doesn't matter, and follows their citations.
fn link(object: Str, origins: [Text], take entries: List<Entry>) -> Dossier {
  entries.sort_by(entry => (entry.written is none, entry.written?.first else 0, entry.id[..]))
  var indexes = Map<Text, DocumentIndex>()
  for index, entry in entries { indexes[entry.id] = index }

  var documents = List<Document>(), mentions = List<Mention>()
  for document, entry in entries {
    invariant documents.size == document, are_in_time(mentions, documents)

    cites = entry.citations.map(citation => indexes.get(citation.id) else fail Invalid {
      line_number: citation.line_number,
      message: "there's no document '{citation.id}'",
    })

    documents.push(Document {
      id: entry.id,
      written: entry.written,
      title: entry.title,
      cites: Set.of(cites).keys(),
    })

    for Statement { is_firsthand, period, event } in entry.statements {
      mentions.push(Mention { document, is_firsthand, period, event })
    }
  }

  lineages = citations.lineages(documents)
  tellings = tellings_of(mentions, lineages)
  Dossier { object, origins, documents, mentions, tellings, lineages }
}

const byte_order_mark: [u8; 3] = [0xEF, 0xBB, 0xBF]

// What ends a line besides LF. CR LF goes first, since it's one break and not two.
const other_breaks: List<Text> = ["\r\n", "\r", "\u{B}", "\u{C}", "\u{85}", "\u{2028}", "\u{2029}"]

fn with_lf_breaks(input: [u8]) -> List<u8> {
  var bytes = copy input
  for line_break in other_breaks { bytes = bytes.replace(line_break, "\n") }
  bytes
}

pub fn Dossier.parse(input: [u8]) -> Dossier {
  var draft = Draft {}, vocabulary = Vocabulary()
  contents = with_lf_breaks(input.strip_prefix(byte_order_mark) else input)
  for index, bytes in contents.split('\n').list() {
    line_number = index + 1
    text = bytes.utf8() else fail Invalid { line_number, message: "the line isn't UTF-8" }
    draft.add(lines.parse(text, edit vocabulary), line_number) catch mistake {
      fail Invalid { line_number, message: mistake.message }
    }
  }

  object = draft.object else fail Invalid { line_number: 1, message: "'object: NAME' is missing" }
  link(object, draft.origins, draft.entries)
}

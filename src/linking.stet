// Makes a dossier of a draft, once all its documents are known.
import ./dossier { Document, DocumentIndex, Dossier, Mention, is_in_time }
import ./reading { Draft, DraftMention, Invalid }

// Sorts the entries, so that their order in the file doesn't matter, and looks up what they cite.
pub fn link(take draft: Draft) -> Dossier {
  object = draft.object else fail Invalid { line_number: 1, message: "'object: NAME' is missing" }
  var entries = take draft.entries
  entries.sort_by(entry => (entry.written is none, entry.written?.first else 0, entry.id[..]))
  var indexes = Map<Text, DocumentIndex>()
  for index, entry in entries { indexes[entry.id] = index }

  var documents = List<Document>(), mentions = List<Mention>()
  for document, entry in entries {
    invariant documents.size == document
    invariant every mention in mentions {
      is_in_time(mention, documents) and mention.period == mention.own_period()
    }

    cites = entry.citations.map(citation => indexes.get(citation.id) else fail Invalid {
      line_number: citation.line_number,
      message: "there's no document '{citation.id}'",
    })

    documents.push(Document {
      id: entry.id,
      written: entry.written,
      title: entry.title,
      cites: Set.of(cites).keys(),
    })

    written_by = entry.written?.last else continue
    for DraftMention { is_firsthand, period, event } in entry.mentions {
      mentions.push(Mention {
        document,
        is_firsthand,
        period: period.as_of(written_by),
        event,
        written_by,
      })
    }
  }

  Dossier(object, draft.origins, documents, mentions)
}

// Finds the earliest firsthand record. A record dates from when it was written, so a statement of
// 1998 that recalls 1968 is a record of 1998.
import ./dates { Date }
import ./dossier { Dossier, Mention }

pub data Record { written: Date, mention: Mention }

fn earliest_firsthand(records: [Record]) -> List<Record> {
  // A record is given exactly when it's firsthand, and no firsthand one was certainly written
  // before it.
  claim every record: Record {
    result.has(record)
      == (records.has(record) and record.mention.is_firsthand and every other in records {
        if other.mention.is_firsthand { record.written.first <= other.written.last }
      })
  }

  firsthand = records.filter(record => record.mention.is_firsthand)
  oldest = firsthand.min_by(record => record.written.last) else return []
  firsthand.filter(record => not oldest.written.is_before(record.written))
}

// There are several if the documents' dates can't settle which came first.
pub fn find(dossier: Dossier) -> List<Record> {
  earliest_firsthand(dossier.mentions.map(mention => Record {
    written: dossier.documents[mention.document].written
      else panic("an undated document has no mentions"),
    mention,
  }))
}

// The mentions that reach furthest back, if that's further than `records` do.
pub fn older_claims(dossier: Dossier, records: [Record]) -> List<Mention> {
  oldest = dossier.mentions.min_by(mention => mention.period.start.last) else return []
  dossier.mentions.filter(
    mention => not oldest.period.start.is_before(mention.period.start)
      and records.all(record => mention.period.start.is_before(record.mention.period.start))
  )
}

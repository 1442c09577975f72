// Finds the earliest firsthand record. A record dates from when it was written, so a memoir of
// 1998 that recalls 1968 is a record of 1998.
import ./dates { Date }
import ./dossier { Dossier, Mention }

pub data Record { written: Date, mention: Mention }

fn earliest_firsthand(records: [Record]) -> List<Record> {
  // A record is given exactly when it's firsthand, and no firsthand one was certainly written
  // before it.
  claim every record: Record {
    result.has(record)
      == (records.has(record) and record.mention.is_firsthand and every other in records {
        if other.mention.is_firsthand { record.written.first <= other.written.last }
      })
  }

  firsthand = records.filter(record => record.mention.is_firsthand)
  oldest = firsthand.min_by(record => record.written.last) else return []
  firsthand.filter(record => not oldest.written.is_before(record.written))
}

spec fn written_of(dossier: Dossier, mention: Mention) -> Date? {
  (try dossier.documents.get(mention.document)).written
}

// Whether a mention is firsthand, and no firsthand one is in a document that's certainly older.
spec fn may_be_earliest(dossier: Dossier, mention: Mention) -> Bool {
  mention.is_firsthand
    and written_of(dossier, mention) is some(written)
    and every other in dossier.mentions {
      if other.is_firsthand and written_of(dossier, other) is some(rival) {
        written.first <= rival.last
      }
    }
}

// There are several if the documents' dates can't settle which came first.
pub fn find(dossier: Dossier) -> List<Record> {
  claim every record in result {
    dossier.mentions.has(record.mention)
      and may_be_earliest(dossier, record.mention)
      and written_of(dossier, record.mention) == record.written
  }

  claim every mention in dossier.mentions {
    if may_be_earliest(dossier, mention) {
      any record in result { record.mention == mention }
    }
  }

  // Any other witness certainly wrote after one of them.
  claim every mention in dossier.mentions {
    if mention.is_firsthand and written_of(dossier, mention) is some(written) {
      any record in result {
        record.mention == mention or record.written.last < written.first
      }
    }
  }

  earliest_firsthand(dossier.mentions.map(mention => Record {
    written: dossier.documents[mention.document].written
      else panic("an undated document has no mentions"),
    mention,
  }))
}

spec fn starts_before(mention: Mention, other: Mention) -> Bool {
  mention.own_period().start.last < other.own_period().start.first
}

// The mentions that reach furthest back, if that's further than the earliest records do.
pub fn older_claims(dossier: Dossier) -> List<Mention> {
  claim every mention: Mention {
    result.has(mention)
      == (dossier.mentions.has(mention) and every other in dossier.mentions {
        if may_be_earliest(dossier, other) {
          starts_before(mention, other)
        } else {
          not starts_before(other, mention)
        }
      })
  }

  // It has no record from its time: each witness wrote after it began, going by the document's date
  // or by what it tells of.
  claim every mention in result {
    every witness in dossier.mentions {
      if witness.is_firsthand and written_of(dossier, witness) is some(written) {
        mention.own_period().start.last < max(written.first, witness.own_period().end.first)
      }
    }
  }

  recorded = find(dossier).map(record => record.mention.own_period().start)
  starts = dossier.mentions.map(mention => mention.own_period().start)
  oldest = starts.min_by(start => start.last) else return []
  dossier.mentions.filter(mention => {
    start = mention.own_period().start
    not oldest.is_before(start) and recorded.all(other => start.is_before(other))
  })
}

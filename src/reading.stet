// Reads a dossier's lines into a draft, and refuses the first that's mistaken or out of place.
import ./dates { Date, Period }
import ./events { Event }
import ./line_breaks
import ./lines { Line, Mistake, Vocabulary }

pub data Invalid { line_number: Int, message: Text }

// A document as it's read. It may cite one further down, so indexes are given out at the end.
pub type Entry {
  pub readonly id: Text,
  pub readonly written: Date?,
  pub readonly title: Text,
  pub readonly citations: List<Citation> = [],
  pub readonly mentions: List<DraftMention> = [],
}
  claim every mention in @mentions {
    @written is some(date) and mention.period.end.first <= date.last
  }

pub data Citation { id: Text, line_number: Int }
pub data DraftMention { is_firsthand: Bool, period: Period, event: Event }

// A dossier as it's read.
pub data Draft { object: Text? = none, origins: List<Text> = [], entries: List<Entry> = [] }

fn Entry.add_mention(edit self, take mention: DraftMention) {
  written = @written else fail Mistake { message: "'{@id}' needs a date, since it has a mention" }

  // An agreement to lend until 1960 doesn't show that the borrower still had it then.
  if written.is_before(mention.period.end) {
    fail Mistake {
      message: "a document of {written.label} can't be evidence for {mention.period.end.label}",
    }
  }

  @mentions.push_unique(mention)
}

fn Draft.current_entry(self) -> edit Entry fails Mistake {
  if @entries.is_empty() {
    fail Mistake { message: "a 'document' line has to come before this" }
  }

  @entries[@entries.size - 1]
}

fn Draft.add(edit self, line: Line, line_number: Int) {
  match line {
    :blank => {}
    :object(name) => {
      if @object is not none {
        fail Mistake { message: "a dossier is about only one object" }
      }

      if name.is_empty() { fail Mistake { message: "the object needs a name" } }
      @object = name
    }
    :origin(country) => @origins.push_unique(country)
    :document(id, written, title) => {
      if @entries.any(entry => entry.id == id) {
        fail Mistake { message: "there's already a document '{id}'" }
      }

      @entries.push(Entry { id, written, title })
    }
    :cites(ids) => @current_entry().citations.append(ids.map(id => Citation { id, line_number }))
    :mention(is_firsthand, period, event) =>
      @current_entry().add_mention(DraftMention { is_firsthand, period, event })
  }
}

pub fn read_draft(input: [u8]) -> Draft {
  var draft = Draft {}, vocabulary = Vocabulary()
  contents = line_breaks.normalize(input)
  for index, bytes in contents.split('\n').list() {
    line_number = index + 1
    text = bytes.utf8() else fail Invalid { line_number, message: "the line isn't UTF-8" }
    draft.add(lines.parse(text, edit vocabulary), line_number) catch mistake {
      fail Invalid { line_number, message: mistake.message }
    }
  }

  draft
}

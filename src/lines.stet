// The syntax of one line of a dossier.
import unicode
import ./dates { Date, Period }
import ./events { Event, Manner, Parties }

pub type Line =
  | blank
  | object(Text)
  | origin(Text)
  | document(id: Text, written: Date?, title: Text)
  | cites(List<Text>)
  | mention(is_firsthand: Bool, period: Period, event: Event)

// What's wrong with a line, in words for the researcher.
pub data Mistake { message: Text }

// The first spelling of each name, so that case and spacing don't make one person into two.
type Spellings { by_key: Map<Text, Text> = Map() }

// Countries are kept apart, so that a location can't change how an owner is spelled.
pub type Vocabulary { names: Spellings, countries: Spellings }

pub fn Vocabulary.new() -> Vocabulary {
  Vocabulary { names: Spellings {}, countries: Spellings {} }
}

// Turkish pairs i with İ and ı with I, where other languages pair i with I, so all four are one.
fn key_of(name: Str) -> Text {
  unicode.nfd(unicode.name_key(name)).replace("ı", "i").replace("i\u{307}", "i")
}

// Returns none for "?", which stands for someone unnamed.
fn Spellings.optional_name(edit self, text: Str) -> Text? {
  name = text.trim()
  if name.is_empty() { fail Mistake { message: "a name is missing" } }
  if name == "?" { return none }
  @by_key.get_or_insert(key_of(name), name)
}

fn Spellings.name(edit self, text: Str) -> Text {
  if text.contains("->") { fail Mistake { message: "expected one name, with no '->'" } }
  @optional_name(text) else fail Mistake { message: "'?' can only stand on one side of '->'" }
}

fn Spellings.parties(edit self, text: Str) -> Parties {
  [left, right] = text.split_text("->").list()
    else fail Mistake { message: "expected 'FROM -> TO', with '?' for a side that isn't named" }

  giver = @optional_name(left)
  receiver = @optional_name(right)
  if giver is not none and giver == receiver {
    fail Mistake { message: "the same name is on both sides of '->'" }
  }

  Parties { giver, receiver }
}

// Both "Italy, Greece" and "Rome, Italy" would make Italy count as abroad.
fn Vocabulary.country(edit self, text: Str) -> Text {
  if text.has(',') {
    fail Mistake { message: "'{text}' has a comma: give one country on a line" }
  }

  @countries.name(text)
}

fn parse_event(kind: Str, text: Str, edit vocabulary: Vocabulary) -> Event {
  if Manner.from_name(kind) is some(manner) {
    return :transfer(manner, vocabulary.names.parties(text))
  }

  match kind {
    "owner" => :owner(vocabulary.names.name(text))
    "holder" => :holder(vocabulary.names.name(text))
    "loan" => :loan(vocabulary.names.parties(text))
    "location" => :location(vocabulary.country(text))
    "publication" => :publication(vocabulary.names.name(text))
    "sighting" => :sighting(vocabulary.names.name(text))
    else => fail Mistake {
      message: "'{kind}' isn't owner, holder, sale, gift, bequest, loan, location, publication or sighting",
    }
  }
}

fn parse_period(text: Str) -> Period {
  Period.parse(text) else fail Mistake {
    message: "'{text}' isn't a date (1931, 1931-05, 1931-05-02) or a period (1925..1931)",
  }
}

fn parse_date(text: Str) -> Date {
  Date.parse(text)
    else fail Mistake { message: "'{text}' isn't a single date (1931, 1931-05, 1931-05-02)" }
}

fn parse_id(text: Str) -> Text {
  if text.is_empty() or text.has(',') or text.has(' ') {
    fail Mistake { message: "'{text}' isn't an id, which is one word with no comma" }
  }

  text
}

fn single_spaced(text: Str) -> Text { unicode.words(text).list().join(" ") }

// Text that's pasted from a page or a PDF brings marks that the researcher can't see.
fn visible(text: Str) -> Text {
  parts = unicode.split_where(
    text,
    c => unicode.is_default_ignorable(c) or unicode.category(c) == :format,
  )
  single_spaced(parts.join(""))
}

pub fn parse(text: Str, edit vocabulary: Vocabulary) -> Line {
  line = single_spaced(text)
  if line.is_empty() or line.starts_with("#") { return :blank }
  (head, some(tail)) = line.cut(':') else fail Mistake { message: "the line has no ':'" }
  value = tail.trim()

  match head.words().list() {
    ["object"] => :object(value)
    ["origin"] => :origin(vocabulary.country(visible(value)))
    ["document", id] => :document(parse_id(id), none, value)
    ["document", id, date] => :document(parse_id(id), parse_date(date), value)
    ["cites"] => :cites(value.split(',').map(id => parse_id(id.trim())))
    [basis, dates, kind] if basis is "firsthand" | "secondhand" => {
      event = parse_event(kind, visible(value), edit vocabulary)

      // A sale over a period would make both sides owners for all of it.
      period = if event is :transfer(_, _) {
        Period.at(parse_date(dates))
      } else {
        parse_period(dates)
      }

      :mention(basis == "firsthand", period, event)
    }
    else => fail Mistake {
      message: "expected 'object:', 'origin:', 'document ID DATE:', 'cites:', 'firsthand DATES KIND:' or 'secondhand DATES KIND:'",
    }
  }
}

// The syntax of one line of a dossier.
import ./dates { Date, Period }
import ./events { Event, Manner, Parties }
import ./spellings { Spellings, single_spaced, visible }

pub type Line =
  | blank
  | object(Text)
  | origin(Text)
  | document(id: Text, written: Date?, title: Text)
  | cites(List<Text>)
  | mention(is_firsthand: Bool, period: Period, event: Event)

// What's wrong with a line, in words for the researcher.
pub data Mistake { message: Text }

// Countries are kept apart, so that a location can't change how an owner is spelled.
pub type Vocabulary { names: Spellings, countries: Spellings }

pub fn Vocabulary.new() -> Vocabulary { Vocabulary { names: Spellings(), countries: Spellings() } }

// Returns none for "?", which stands for someone unnamed.
fn parse_optional_name(text: Str, edit known: Spellings) -> Text? {
  name = text.trim()
  if name.is_empty() { fail Mistake { message: "a name is missing" } }
  if name == "?" { return none }
  known.first_of(name)
}

fn parse_name(text: Str, edit known: Spellings) -> Text {
  if text.contains("->") { fail Mistake { message: "expected one name, with no '->'" } }
  parse_optional_name(text, edit known)
    else fail Mistake { message: "'?' can only stand on one side of '->'" }
}

fn parse_parties(text: Str, edit known: Spellings) -> Parties {
  [left, right] = text.split_text("->").list()
    else fail Mistake { message: "expected 'FROM -> TO', with '?' for a side that isn't named" }

  giver = parse_optional_name(left, edit known)
  receiver = parse_optional_name(right, edit known)
  if giver is not none and giver == receiver {
    fail Mistake { message: "the same name is on both sides of '->'" }
  }

  Parties { giver, receiver }
}

// Both "Italy, Greece" and "Rome, Italy" would make Italy count as abroad.
fn parse_country(text: Str, edit known: Spellings) -> Text {
  if text.has(',') {
    fail Mistake { message: "'{text}' has a comma: give one country on a line" }
  }

  parse_name(text, edit known)
}

fn parse_event(kind: Str, text: Str, edit vocabulary: Vocabulary) -> Event {
  if Manner.from_name(kind) is some(manner) {
    return :transfer(manner, parse_parties(text, edit vocabulary.names))
  }

  match kind {
    "owner" => :owner(parse_name(text, edit vocabulary.names))
    "holder" => :holder(parse_name(text, edit vocabulary.names))
    "loan" => :loan(parse_parties(text, edit vocabulary.names))
    "location" => :location(parse_country(text, edit vocabulary.countries))
    "publication" => :publication(parse_name(text, edit vocabulary.names))
    "sighting" => :sighting(parse_name(text, edit vocabulary.names))
    else => fail Mistake {
      message: "'{kind}' isn't owner, holder, sale, gift, bequest, loan, location, publication or sighting",
    }
  }
}

fn parse_period(text: Str) -> Period {
  Period.parse(text) else fail Mistake {
    message: "'{text}' isn't a date (1931, 1931-05, 1931-05-02) or a period (1925..1931)",
  }
}

fn parse_date(text: Str) -> Date {
  Date.parse(text)
    else fail Mistake { message: "'{text}' isn't a single date (1931, 1931-05, 1931-05-02)" }
}

fn parse_id(text: Str) -> Text {
  if text.is_empty() or text.has(',') or text.has(' ') {
    fail Mistake { message: "'{text}' isn't an id, which is one word with no comma" }
  }

  text
}

pub fn parse(text: Str, edit vocabulary: Vocabulary) -> Line {
  line = single_spaced(text)
  if line.is_empty() or line.starts_with("#") { return :blank }
  (head, some(tail)) = line.cut(':') else fail Mistake { message: "the line has no ':'" }
  value = tail.trim()

  match head.words().list() {
    ["object"] => :object(value)
    ["origin"] => :origin(parse_country(visible(value), edit vocabulary.countries))
    ["document", id] => :document(parse_id(id), none, value)
    ["document", id, date] => :document(parse_id(id), parse_date(date), value)
    ["cites"] => :cites(value.split(',').map(id => parse_id(id.trim())))
    [basis, dates, kind] if basis is "firsthand" | "secondhand" => {
      event = parse_event(kind, visible(value), edit vocabulary)

      // A sale over a period would make both sides owners for all of it.
      period = if event is :transfer(_, _) {
        Period.at(parse_date(dates))
      } else {
        parse_period(dates)
      }

      :mention(basis == "firsthand", period, event)
    }
    else => fail Mistake {
      message: "expected 'object:', 'origin:', 'document ID DATE:', 'cites:', 'firsthand DATES KIND:' or 'secondhand DATES KIND:'",
    }
  }
}

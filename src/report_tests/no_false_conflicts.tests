// Dossiers that are written from a true history, so that any conflict in them is a false alarm.
import ../test_helpers/printouts { printed_section }

// Several share a year or a month, and several follow on.
const days: List<Text> = [
  "1929-06-01", "1931-01-10", "1931-01-11", "1931-03-10", "1931-03-11", "1931-12-31", "1932-01-01",
  "1934-06-01",
]

table Precision | size: Size {
  day           | 10
  month         | 7
  year          | 4
}

fn Precision.of(self, day: Str) -> Str { day[..@size] }

// It goes to someone new, or back to whoever it came from. Longer circles are left out, since
// within one year they're doubted on purpose (see NOTES.md).
type Move = stays | goes_on | goes_back
type Omitted = nobody | seller | buyer

// What happens on one of the days, and how exactly that's told.
data Step {
  move: Move,
  precision: Precision,
  retold: (Precision, Omitted)?,
  tenure: (Precision, Precision)?,  // That of whoever owned it until this day.
}

fn mentions_of(steps: [Step]) -> List<Text> {
  var mentions = List<Text>(), owners: List<Text> = ["First"], since = "1925-06-01"
  for at, step in steps {
    day = days[at]
    seller = owners[owners.size - 1]
    if step.tenure is some((start, end)) {
      mentions.push("{start.of(since)}..{end.of(day)} owner: {seller}")
    }

    match step.move {
      :goes_on => owners.push("Buyer {at}")
      :goes_back if owners.size > 1 => _ = owners.pop()
      else => continue
    }

    buyer = owners[owners.size - 1]
    since = day
    mentions.push("{step.precision.of(day)} sale: {seller} -> {buyer}")
    if step.retold is some((precision, omitted)) {
      sides: Text = match omitted {
        :nobody => "{seller} -> {buyer}"
        :seller => "? -> {buyer}"
        :buyer => "{seller} -> ?"
      }

      mentions.push("{precision.of(day)} sale: {sides}")
    }
  }

  mentions
}

test "a true history with every sale on record has no conflict" (steps: [Step; 8]) {
  documents = mentions_of(steps).map(mention => "firsthand {mention}")
  expect printed_section(["document a 1950:; {documents.join("; ")}"], "CONFLICTS") == ["  None."]
}

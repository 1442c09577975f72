// Documents that only repeat another add nothing to it, however they're marked or dated.
import ./printouts { cells, printed, printed_conflicts, printed_section }
import ./worlds { Choice, Detail, Draw, Said, World, Written, calendar }

// How a document retells the letter.
data Retelling {
  follows: Choice,  // It cites the document this far back, or else the letter itself.
  is_firsthand: Bool,
  leaves_out: Choice?,
  gives_only_years: Bool,
  detail: Detail,
}

fn Retelling.of(self, said: Said) -> Said {
  told = (if @gives_only_years { said.in_years() } else { said }).with_detail(@detail)
  Said { ..told, is_firsthand: @is_firsthand }
}

// The letter is d0, and d1 to d7 retell it. Each leaves out what it was written too early to know.
fn retold(drawn: World, retellings: [Retelling; 7]) -> World {
  var world = World { ..drawn, sayings: [], citations: [] }
  if world.written[0] == :undated { world.written[0] = :long_after }
  letter = drawn.sayings.filter(said => world.teller(Said { ..said, document: 0 }) == 0)
  for said in letter {
    world.sayings.push(Said { ..said, document: 0, is_firsthand: true })
  }

  for before, retelling in retellings {
    document = before + 1
    world.citations.push((document, max(before - retelling.follows, 0)))
    for at, said in letter {
      if retelling.leaves_out == at or world.teller(Said { ..said, document }) != document {
        continue
      }

      world.sayings.push(Said { ..retelling.of(said), document })
    }
  }

  world
}

// A letter that cites a later book isn't "Documented at the time", though its copies may be.
type Fate = trusted | set_aside | misdated

test "documents that only repeat one letter are one source, whatever becomes of the letter" (
  draw: Draw,
  retellings: [Retelling; 7],
) {
  late = World { ..draw.world(), written: [Written.long_after; 7] }
  for letter in [draw.world(), late].flat_map(world => [world, world.with_only(:location)]) {
    for fate in Fate.all {
      var documents = retold(letter, retellings).documents() + ["origin: cy"]
      if fate == :misdated { documents[0].add("; cites: book; document book 1951:") }
      without: List<Text> = if fate == :set_aside { ["d0"] } else { [] }
      for line in printed(documents, "1970", without).lines() {
        if fate == :trusted { expect not line.ends_with(" but adds dates") }
        if not line.contains(" independent source") { continue }
        expect line.contains(" 1 independent source in ")
        expect line.ends_with("; not corroborated.") or not line.contains("corroborated")
      }
    }
  }
}

// The spells, their sources, the gaps and the conflicts. A copy's date may be before its
// original's. It also orders the rows, and may settle which of two originals a vague one is listed
// with.
fn history(documents: [Text]) -> List<Text> {
  spells = ["OWNERSHIP", "CUSTODY", "LOCATION"]
    .flat_map(heading => printed_section(documents, heading))
    .filter(line => cells(line).size < 4)
    .map(line => "{line.cut_text(" in ").0};{line.cut(';').1 else ""}")
  conflicts = printed_conflicts(documents)
    .map(conflict => conflict.heading)
    .filter(heading => not heading.ends_with(" written later."))
  spells + Set.of(conflicts).keys().sorted()
}

test "a word-for-word copy gives the same history, whenever it was written" (
  draw: Draw,
  original: Choice,
) {
  world = draw.world()
  for written in calendar {
    var said_again = "cites: d{original}"
    for said in world.sayings {
      if world.teller(said) == original and world.span(said).end.first <= written.last {
        said_again.add("; {said.line()}")
      }
    }

    for copied in [said_again, said_again.replace("firsthand", "secondhand")] {
      expect history(world.documents() + ["document z {written.label}:; {copied}"])
        == history(world.documents() + ["document z 1970:; {copied}"])
    }
  }
}

// Dossiers in which one letter is the only witness, and every other document repeats it.
import ./printouts { printed }
import ./worlds { Choice, Detail, Draw, Said, World, Written }

// How a document retells the letter.
data Retelling {
  follows: Choice,  // It cites the document this far back, or else the letter itself.
  is_firsthand: Bool,
  leaves_out: Choice?,
  gives_only_years: Bool,
  detail: Detail,
}

fn Retelling.of(self, said: Said) -> Said {
  told = (if @gives_only_years { said.in_years() } else { said }).with_detail(@detail)
  Said { ..told, is_firsthand: @is_firsthand }
}

// The letter is d0, and d1 to d7 retell it.
fn retold(letter: [Said], retellings: [Retelling; 7]) -> World {
  var world = World { sayings: [], citations: [], written: [Written.long_after; 7] }
  for said in letter {
    world.sayings.push(Said { ..said, document: 0, is_firsthand: true })
  }

  for before, retelling in retellings {
    document = before + 1
    world.citations.push((document, max(before - retelling.follows, 0)))
    for at, said in letter {
      if retelling.leaves_out != at { world.sayings.push(Said { ..retelling.of(said), document }) }
    }
  }

  world
}

// A letter that cites a later book isn't "Documented at the time", though its copies may be.
type Fate = trusted | set_aside | misdated

test "documents that only repeat one letter are one source, whatever becomes of the letter" (
  draw: Draw,
  retellings: [Retelling; 7],
) {
  for letter in [draw.world(), draw.world().with_only(:location)] {
    for fate in Fate.all {
      var documents = retold(letter.sayings, retellings).documents() + ["origin: cy"]
      if fate == :misdated { documents[0].add("; cites: book; document book 1951:") }
      without: List<Text> = if fate == :set_aside { ["d0"] } else { [] }
      for line in printed(documents, "1970", without).lines() {
        if not line.contains(" independent source") { continue }
        expect line.contains(" 1 independent source in ")
        expect line.ends_with("; not corroborated.") or not line.contains("corroborated")
      }
    }
  }
}

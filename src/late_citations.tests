import ./test_helpers/models { Draw, Model }
import ./test_helpers/printouts { printed_late_citations, printed_section }
import ./test_helpers/samples { dossier_of }

fn pairs_in(dossier: Dossier) -> List<(Size, Size)> {
  find(dossier).map(late => (late.citing, late.cited))
}

expect pairs_in(dossier_of("document a 1931:; cites: b; document b 1970:")) == [(0, 1)]

test "a set-aside document isn't reported for what it cites, but others are for citing it" {
  var dossier =
    dossier_of("document a 1931:; cites: b; document b 1950:; cites: c; document c 1970:")
  expect pairs_in(dossier) == [(0, 1), (1, 2)]
  dossier.set_aside(["b"])
  expect pairs_in(dossier) == [(0, 1)]
}

test "citing a later document through a lost one is a conflict too" {
  documents: List<Text> = [
    "document a 1931-03:; cites: note; secondhand 1930 owner: Ana",
    "document note {each("", "1931")}:; cites: b",
    "document b 1931-09:; firsthand 1930 owner: Ana",
  ]

  expect printed_section(documents, "CONFLICTS")
    == ["  a indirectly cites b, which was written later."]
}

fn draws_on_later(model: Model, from: Int, to: Int) -> Bool {
  model.lineage(from).has(to) and model.is_before(from, to)
}

test "each chain of citations that runs forward in time has a part reported" (draw: Draw) {
  model = draw.model()
  reported = printed_late_citations(model)
  expect reported.all(((citing, cited)) => draws_on_later(model, citing, cited))
  for from in 0..8 {
    for to in 0..8 {
      if not draws_on_later(model, from, to) { continue }
      expect reported.any(
        ((citing, cited)) => model.lineage(from).has(citing) and model.lineage(cited).has(to)
      )
    }
  }
}

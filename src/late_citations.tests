import ./test_helpers/samples { dossier_of }

fn pairs_in(dossier: Dossier) -> List<(Size, Size)> {
  find(dossier).map(late => (late.citing, late.cited))
}

expect pairs_in(dossier_of("document a 1931:; cites: b; document b 1970:")) == [(0, 1)]

test "a set-aside document isn't reported for what it cites, but others are for citing it" {
  var dossier =
    dossier_of("document a 1931:; cites: b; document b 1950:; cites: c; document c 1970:")
  expect pairs_in(dossier) == [(0, 1), (1, 2)]
  dossier.set_aside(["b"])
  expect pairs_in(dossier) == [(0, 1)]
}

import ./test_helpers/samples { dossier_of }

test "a set-aside document gives up its mentions, but still links those that it's between" {
  var dossier = dossier_of("""
    document diary 1920:; firsthand 1920 owner: Ana
    document letter 1931:; cites: diary; firsthand 1931 owner: Bo; secondhand 1925 owner: Ana
    document catalog 1970:; cites: letter; secondhand 1930 owner: Bo
    """)

  expect dossier.set_aside(["letter", "Diary", "will"]) fails UnknownDocument { id: "Diary" }
  expect dossier.mentions.size == 4

  dossier.set_aside(["letter", "letter"])
  expect dossier.mentions.map(mention => mention.period.label()) == ["1920", "1930"]
  expect dossier.mentions_aside.map(mention => mention.period.label()) == ["1931", "1925"]
  expect dossier.is_set_aside(1) and not dossier.is_set_aside(each(0, 2))
  expect dossier.leads_to(2, 0)
}

import ./test_helpers/samples { dossier_of }

test "documents are sorted by date, and keep their mentions and citations" {
  dossier = dossier_of("""
    document lost: Lost letter
    document catalog 1970: Catalog; cites: letter, letter; secondhand 1930 owner: Ana
    document letter 1931: Letter; cites: lost; firsthand 1931 owner: Ana; firsthand 1931 owner: Ana
    """)

  expect dossier.documents.map(document => document.id) == ["letter", "catalog", "lost"]
  expect dossier.documents[1].cites == [0]
  expect dossier.mentions.map(mention => "{mention.document} {mention.period.label()}")
    == ["0 1931", "1 1930"]
  expect dossier.leads_to(1, 2) and not dossier.leads_to(0, 1)
}

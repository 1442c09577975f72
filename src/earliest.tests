import ./samples { dossier_of }

fn earliest_ids(text: Str) -> List<Text> {
  dossier = dossier_of(text)
  find(dossier).map(record => dossier.documents[record.mention.document].id)
}

test "neither hearsay nor a recollection is the earliest record" {
  text = """
    document rumor 1900:; secondhand 1890 owner: Count
    document photo 1975:; firsthand 1975 sighting: Basel
    document memoir 1998:; firsthand 1960 owner: Ana
    """

  expect earliest_ids(text) == ["photo"]
  dossier = dossier_of(text)
  expect older_claims(dossier, find(dossier)).map(mention => mention.event) == [:owner("Count")]
}

test "every document that could be the earliest is given" {
  expect earliest_ids("""
    document a 1931:; firsthand 1931 owner: Ana
    document b 1931-05:; firsthand 1931 owner: Ana
    document c 1931-06:; firsthand 1931 owner: Ana
    """)
    == ["a", "b"]
}

expect earliest_ids(each("", "document a 1931:; secondhand 1931 owner: Ana")).is_empty()

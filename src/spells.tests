import ./test_helpers/samples { dossier_of }

fn summary(role: Role, text: Str) -> List<Text> {
  dossier = dossier_of(text)
  find(dossier, role)
    .map(spell => {
      ids = spell.mentions.map(mention => dossier.documents[mention.document].id)
      "{spell.name} {spell.period.label()} {ids.join(",")}"
    })
    .sorted()
}

test "a borrower holds what someone else owns" {
  text = """
    document a 1960:; firsthand 1940..1950 owner: Ana
    document b 1960:; firsthand 1945..1955 loan: Ana -> Museum
    """

  expect summary(:owner, text) == ["Ana 1940..1950 a"]
  expect summary(:holder, text) == ["Museum 1945..1955 b"]
}

test "buying and later selling doesn't document the years between" {
  text = """
    document a 1931:; firsthand 1931 sale: ? -> Bo
    document b 1950:; firsthand 1950 sale: Bo -> ?
    """

  expect summary(:owner, text) == ["Bo 1931 a", "Bo 1950 b"]
  expect summary(:owner, "{text}; document c 1960:; secondhand 1931..1950 owner: Bo")
    == ["Bo 1931..1950 a,b,c"]
}

test "a vague mention is listed beside the exact one that it echoes" {
  text = """
    document a 1931-03:; firsthand 1931-03 sale: ? -> Bo
    document b 1931-11:; firsthand 1931-11 sale: Bo -> ?
    document c 1970:; secondhand 1931 sale: Bo -> ?
    document d 1970:; secondhand 1931 sale: ? -> Bo
    document e 1970:; cites: b; secondhand 1931 owner: Bo
    """

  expect summary(:owner, text) == ["Bo 1931-03 a,d", "Bo 1931-11 b,c,e"]
}

test "a spell doesn't run on through someone else's turn" {
  text = "document a 1970:; firsthand 1950..1960 holder: Ana; firsthand 1960..1970 holder: Ana"
  expect summary(:holder, text) == ["Ana 1950..1970 a,a"]
  expect summary(:holder, "{text}; firsthand 1960 loan: Ana -> Bo")
    == ["Ana 1950..1960 a", "Ana 1960..1970 a", "Bo 1960 a"]
  expect summary(:holder, "{text}; firsthand 1960 loan: Ana -> ?")
    == ["Ana 1950..1960 a", "Ana 1960..1970 a"]
}

test "joining leaves room for a turn that fits in only one place" {
  text = """
    document a 1970:; firsthand 1920..1931 holder: Ana; firsthand 1931-06..1931-12 holder: Ana
    firsthand 1931-09..1940 holder: Ana; firsthand 1931 loan: Ana -> Bo
    """

  expect summary(:holder, text) == ["Ana 1920..1931 a", "Ana 1931-06..1940 a,a", "Bo 1931 a"]
}

test "handing it over for one night isn't two holders at once" {
  text = """
    document a 1931:; firsthand 1931-03-10 holder: Ana; firsthand 1931-03-11 holder: Ana
    document b 1931:; firsthand 1931-03-10 holder: Bo; firsthand 1931-03-11 holder: Bo
    """

  expect summary(:holder, text)
    == ["Ana 1931-03-10 a", "Ana 1931-03-11 a", "Bo 1931-03-10 b", "Bo 1931-03-11 b"]
}

test "a spell doesn't run on through its owner's own sale" {
  (mentions, expected) = each(
    (
      "1931-05-02 sale: Ana -> Bo; firsthand 1931-05-03 sale: Bo -> Ana",
      "Ana 1931-05-02 a|Ana 1931-05-03 a|Bo 1931-05-02 a|Bo 1931-05-03 a",
    ),
    (
      "1931-03 sale: Ana -> Bo; firsthand 1931 sale: Bo -> Ana; firsthand 1931..1940 owner: Ana",
      "Ana 1931-03 a,a|Ana 1931..1940 a|Bo 1931-03 a,a",
    ),
    (
      "1920..1931 owner: Ana; firsthand 1931 sale: Ana -> Bo; firsthand 1931-06 sale: Bo -> Ana",
      "Ana 1920..1931 a,a|Ana 1931-06 a|Bo 1931-06 a,a",
    ),
  )

  expect summary(:owner, "document a 1970:; firsthand {mentions}").join("|") == expected
}

test "a vague date doesn't carry an owner past the day that the document was written" {
  text = """
    document a 1931-03-10:; firsthand 1925..1931 owner: Ana
    document b 1931-12-20:; firsthand 1931-12-20 sale: Ana -> ?
    document c 1970:; cites: a; secondhand 1925..1931 owner: Ana
    """

  expect summary(:owner, text) == ["Ana 1925..1931 a,c", "Ana 1931-12-20 b"]
}

test "a copy stays with its original, even if another spell suits it better" {
  text = """
    document a 1931-01-01:; secondhand 1930..1931 owner: Bo; firsthand 1931-01 sale: ? -> Bo
    document b 1931-03:; secondhand 1931-01..1931-03-10 owner: Bo
    document c 1970:; cites: a; secondhand 1931-01 sale: ? -> Bo
    """

  expect summary(:owner, text) == ["Bo 1930..1931 a,a,c", "Bo 1931-01..1931-03-10 b"]
}

test "a vague copy doesn't split a spell that its original leaves whole" {
  original = each("1931-03-10:; firsthand 1931", "1950:; firsthand 1931-03")
  text = """
    document a {original} owner: Bo
    document b 1951:; firsthand 1920..1931-06 owner: Cy; firsthand 1931-06..1940 owner: Cy
    document c 1970:; cites: a; secondhand 1931 owner: Bo
    """

  expect summary(:owner, text)[1..] == ["Cy 1920..1940 b,b"]
}

test "a copy stays with an original that's just as vague" {
  text = """
    document a 1950:; firsthand 1931-01 owner: Bo
    document b 1951:; firsthand 1931-12 sale: Ana -> Bo
    document letter 1952:; secondhand 1931 sale: Ana -> Bo
    document catalog 1970:; cites: letter
    {each("secondhand 1931 owner: Bo", "cites: a; secondhand 1931 sale: Ana -> Bo")}
    """

  expect summary(:owner, text)[1..] == ["Bo 1931-01 a", "Bo 1931-12 b,letter,catalog"]
}

test "a copy doesn't draw someone else's vague mention into its spell" {
  text = """
    document a 1950:; firsthand 1931-01 sale: ? -> Bo; firsthand 1931-12 sale: Bo -> ?
    document b 1951:; secondhand 1931 owner: Bo
    document c 1970:; cites: a; secondhand 1931-12 owner: Bo
    """

  expect summary(:owner, text) == ["Bo 1931-01 a,b", "Bo 1931-12 a,c"]
}

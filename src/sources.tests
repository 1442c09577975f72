import ./test_helpers/samples { dossier_of }

const letter = "document letter 1931:; firsthand 1925..1931 owner: Ana"
const invoice = "document invoice 1931:; firsthand 1931 sale: Ana -> Bo"

fn catalog(id: Str, cites: Str, basis: Str = "secondhand", dates: Str = "1931") -> Text {
  "document {id} 1970:; cites: {cites}; {basis} {dates} owner: Ana"
}

// The sources, with "+" between the members of one, and then each repeat and its originals.
fn traced(documents: [Text]) -> Text {
  dossier = dossier_of(documents.join("; "))
  ids = dossier.documents.map(document => document.id)
  support = weigh(dossier, dossier.mentions, [])
  sources = support.sources.map(
    source => source.members.map(member => ids[member.testimony.document]).join("+")
  )
  copies = support.repeats.map(
    repeat => "{ids[repeat.testimony.document]}<{repeat.originals.map(at => ids[at]).join(",")}"
  )
  (sources + copies).join(" ")
}

test "ten catalogs repeating one letter are one source" {
  basis = each("secondhand", "firsthand")
  is_chain = each(false, true)
  catalogs = List.filled_by(
    10,
    n => catalog("c{n}", if is_chain and n > 0 { "c{n - 1}" } else { "letter" }, basis),
  )
  dossier = dossier_of("{letter}; {catalogs.join("; ")}")
  support = weigh(dossier, dossier.mentions, [])
  expect support.sources.size == 1 and support.repeats.size == 10
  expect support.repeats.all(repeat => repeat.originals == [0])
}

test "a catalog that cites two witnesses neither joins them nor adds to them" {
  expect traced([letter, invoice, catalog("c", "letter, invoice")])
    == "invoice letter c<invoice,letter"
}

test "a claim is traced through a document that doesn't make it" {
  expect traced([letter, "document b 1950:; cites: letter", catalog("c", "b")]) == "letter c<letter"
}

test "catalogs that draw on one lost letter are one source" {
  expect traced(["document lost:", catalog("a", "lost"), catalog("b", "lost")]) == "a+b"
  expect traced(["document x:; document y:", catalog("a", "x"), catalog("b", "y")]) == "a b"
}

test "testimonies are one source if lost documents link them, however indirectly" {
  lost = "document x:; document y:; document z:; cites: y"
  expect traced([lost, catalog("a", "x"), catalog("b", "z"), catalog("c", "x, y")]) == "a+b+c"
}

test "witnesses stay apart, though they cite one lost letter" {
  other = catalog("b", "lost", each("firsthand", "secondhand"))
  expect traced(["document lost:", catalog("a", "lost", "firsthand"), other]) == "a b"
}

test "documents that cite each other are one source, and a witness comes before hearsay" {
  expect traced([catalog("a", "b"), catalog("b", "c"), catalog("c", "a")]) == "a b<a c<a"
  expect traced([catalog("a", "b"), catalog("b", "a", "firsthand")]) == "b a<b"
  expect traced([catalog("a", "a")]) == "a"
}

test "a witness to something more is a source, whatever it cites" {
  expect traced([letter, catalog("c", "letter", "firsthand", "1931..1940")]) == "letter c"
}

test "a copy that stretches the dates is caught, and is no new source" {
  (dates, is_stretched) = each(("1910..1931", true), ("1925..1931", false), ("1928", false))
  dossier = dossier_of("{letter}; {catalog("c", "letter", dates: dates)}")
  support = weigh(dossier, dossier.mentions, [])
  expect support.sources.size == 1
  expect support.repeats[0].adds_dates(dossier.mentions[1]) == is_stretched
}

test "only the part that two independent sources speak for is corroborated" {
  copied = dossier_of("{letter}; {catalog("c", "letter", dates: "1925..1931")}")
  expect weigh(copied, copied.mentions, []).corroborated().is_empty()
  confirmed = dossier_of("{letter}; {invoice}; {catalog("c", "letter", dates: "1925..1931")}")
  expect weigh(confirmed, confirmed.mentions, []).corroborated().map(period => period.label())
    == ["1931"]
}

test "a witness doesn't corroborate what it only copied" {
  dossier =
    dossier_of("{letter}; {catalog("c", "letter", dates: "1925..1970")}; firsthand 1970 owner: Ana")
  support = weigh(dossier, dossier.mentions, [])
  expect support.sources.size == 2 and support.repeats.size == 1
  expect support.corroborated().is_empty()
}

test "repeating a witness's hearsay adds no dates" {
  dossier = dossier_of(
    "{letter}; secondhand 1910..1925 owner: Ana; {catalog("c", "letter", dates: "1910..1931")}"
  )
  expect not weigh(dossier, dossier.mentions, []).repeats[1].adds_dates(dossier.mentions[2])
}

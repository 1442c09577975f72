// A conflict quotes a document only for what it says, and only if that has a part in the conflict.
import ../test_helpers/models { Draw }
import ../test_helpers/printouts { cells, printed_conflicts, printed_section }

test "a conflict doesn't put a catalog's dates in the mouth of the letter that it cites" {
  documents: List<Text> = [
    "document letter 1925:; firsthand 1920..1925 owner: Ana",
    "document invoice 1931:; firsthand 1931 sale: Ana -> ?",
    "document will 1945:; firsthand 1940 owner: Bo",
    "document catalog 1970:; cites: letter; secondhand 1920..1950 owner: Ana",
  ]

  expect printed_section(documents, "CONFLICTS") == [
    "  Two owners at once:",
    "    1920..1950  Ana  according to catalog",
    "    1940        Bo   according to will",
    "  Ana is said to have owned it after parting with it:",
    "    1931        sale: Ana -> ?  according to invoice",
    "    1920..1950  owner: Ana      according to catalog",
  ]
}

test "owning it until the very day of a sale isn't quoted as owning it afterward" {
  documents: List<Text> = [
    "document invoice 1940:; firsthand 1940-05-02 sale: Ana -> ?",
    "document deed 1941:; firsthand 1905..1940-05-02 owner: Ana; firsthand 1940-05-02 owner: Ana",
    "document policy 1942:; firsthand 1905..1940-05 owner: Ana",
    "document catalog 1985:; secondhand 1900..1950 owner: Ana",
  ]

  expect printed_conflicts(documents).flat_map(conflict => conflict.rows.map(row => cells(row)[0]))
    == ["1940-05-02", "1905..1940-05", "1900..1950"]
}

test "a conflict quotes a document only for what that document says" (draw: Draw) {
  model = draw.model()
  for line in printed_section(model.documents(), "CONFLICTS") {
    [dates, what, documents] = cells(line) else continue
    for id in documents.trim_prefix("according to ").split_text(", ") {
      expect model.sayings.any(
        said => "d{model.teller(said)}" == id
          and model.span(said).label() == dates
          and (said.event() == what or said.people().any(person => person.name == what))
      )
    }
  }
}

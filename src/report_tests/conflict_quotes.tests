// A conflict quotes a document only for what it says, and only if that has a part in the conflict.
import ../test_helpers/doubt_models { may_have_had_it, small_models }
import ../test_helpers/models { Draw }
import ../test_helpers/printouts { cells, printed_conflicts, printed_section }

test "a conflict doesn't put a catalog's dates in the mouth of the letter that it cites" {
  documents: List<Text> = [
    "document letter 1925:; firsthand 1920..1925 owner: Ana",
    "document invoice 1931:; firsthand 1931 sale: Ana -> ?",
    "document will 1945:; firsthand 1940 owner: Bo",
    "document catalog 1970:; cites: letter; secondhand 1920..1950 owner: Ana",
  ]

  expect printed_section(documents, "CONFLICTS") == [
    "  Two owners at once:",
    "    1920..1950  Ana  according to catalog",
    "    1940        Bo   according to will",
    "  Ana is said to have owned it after parting with it:",
    "    1931        sale: Ana -> ?  according to invoice",
    "    1920..1950  owner: Ana      according to catalog",
  ]
}

test "owning it until the very day of a sale isn't quoted as owning it afterward" {
  documents: List<Text> = [
    "document invoice 1940:; firsthand 1940-05-02 sale: Ana -> ?",
    "document deed 1941:; firsthand 1905..1940-05-02 owner: Ana; firsthand 1940-05-02 owner: Ana",
    "document policy 1942:; firsthand 1905..1940-05 owner: Ana",
    "document catalog 1985:; secondhand 1900..1950 owner: Ana",
  ]

  expect printed_conflicts(documents).flat_map(conflict => conflict.rows.map(row => cells(row)[0]))
    == ["1940-05-02", "1905..1940-05", "1900..1950"]
}

test "a conflict quotes a document only for what that document says" (draw: Draw) {
  model = draw.model()
  for line in printed_section(model.documents(), "CONFLICTS") {
    [dates, what, documents] = cells(line) else continue
    for id in documents.trim_prefix("according to ").split_text(", ") {
      expect model.sayings.any(
        said => "d{model.teller(said)}" == id
          and model.span(said).label() == dates
          and (said.event() == what or said.people().any(person => person.name == what))
      )
    }
  }
}

test "an owner is quoted against a deal only for dates that could have a part in it" (seed: u64) {
  for model in small_models(seed, [:loan, :sale, :sale, :owner, :owner, :owner, :holder]) {
    for conflict in printed_conflicts(model.documents()) {
      if not conflict.heading.contains(" is said to have ") { continue }
      rows = conflict.rows.map(row => cells(row).first_items(2).join(" "))
      quoted = model.sayings.filter(said => rows.has(said.row()))

      // The first row is the deal, or a mention that adds nothing to it.
      first = quoted.first_where(said => said.row() == rows[0]) else panic("it's quoted")
      deals = quoted.filter(said => said.kind is :sale | :loan and said.says_all_of(first))
      for owner in quoted.filter(said => said.shows_an_owner()) {
        expect deals.any(deal => {
          if owner.kind == :sale and deal.says_all_of(owner) { return true }
          if conflict.heading.ends_with(" parting with it:") {
            deal.span().start.first < owner.span().end.last
          } else if conflict.heading.ends_with(" acquiring it:") {
            owner.span().start.first < deal.span().end.last
          } else {
            is_back_dated =
              deal.giver() is some(lender) and may_have_had_it(model, lender, deal.span())
            owner.span().may_share_a_day(if is_back_dated { deal.outset() } else { deal.span() })
          }
        })
      }
    }
  }
}

// Which loans are reported as lent while someone else owned it, and against which owners.
import ../test_helpers/printouts { printed_section }

test "a loan from before the lender bought it is doubted, though it runs on past the sale" {
  documents: List<Text> = [
    "document invoice 1975:; firsthand 1960..1975 owner: Ana; firsthand 1975 sale: Ana -> Bo",
    "document catalog 1990:; secondhand 1965..1980 loan: Bo -> City Museum",
  ]

  expect printed_section(documents, "CONFLICTS") == [
    "  Bo is said to have lent it while someone else owned it:",
    "    1965..1980  loan: Bo -> City Museum  according to catalog",
    "    1960..1975  owner: Ana               according to invoice",
  ]
}

test "a loan from the middle of a spell is doubted, though no one mention spans its first date" {
  documents: List<Text> = [
    "document letter 1965:; firsthand 1960..1965 owner: Ana",
    "document policy 1985:; firsthand 1965..1985 owner: Ana; firsthand 1980..1985 holder: Bo",
    "document catalog 1990:; secondhand 1965..1980 loan: Bo -> City Museum",
  ]

  expect printed_section(documents, "CONFLICTS") == [
    "  Bo is said to have lent it while someone else owned it:",
    "    1965..1980  loan: Bo -> City Museum  according to catalog",
    "    1960..1965  owner: Ana               according to letter",
    "    1965..1985  owner: Ana               according to policy",
  ]
}

test "a doubted loan is printed once, with the owners of all its time if the lender never had it" {
  documents: List<Text> = [
    "document a 1990:; firsthand 1960..1975 owner: Ana; firsthand 1978 owner: Cy",
    "document b 1990:; secondhand 1965..1980 loan: Bo -> Museum; secondhand 1970 owner: Ana",
  ]

  at_outset: List<Text> = [
    "  Bo is said to have lent it while someone else owned it:",
    "    1965..1980  loan: Bo -> Museum  according to b",
    "    1960..1975  owner: Ana          according to a",
  ]

  expect printed_section(documents, "CONFLICTS")
    == at_outset + [
      "    1970        owner: Ana          according to b",
      "    1978        owner: Cy           according to a",
    ]
  expect printed_section(documents + ["secondhand 1980 owner: Bo"], "CONFLICTS") == at_outset
}

test "a loan may begin in the year that someone else's spell ends" {
  documents: List<Text> = [
    "document letter 1965:; firsthand 1960..1965 owner: Ana",
    "document register 1980:; firsthand 1965..1980 loan: Bo -> City Museum",
    "firsthand 1980 owner: Bo",
  ]

  expect printed_section(documents, "CONFLICTS") == ["  None."]
}

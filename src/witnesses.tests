fn witness(text: Str) -> Basis {
  witness_to(text.words().map(word => Period.parse(word) else panic("a test's dates are valid")))
}

test "hearsay could come from anything, and a witness only from another that saw as much" {
  letter = witness("1920..1931 1931..1940")
  expect Basis.hearsay.saw_no_more_than(letter) and Basis.hearsay.could_come_from(:hearsay)
  expect not letter.saw_no_more_than(:hearsay) and not letter.could_come_from(:hearsay)
  expect witness("1920..1940").saw_no_more_than(letter)
  expect not witness("1920..1941").could_come_from(letter)
}

test "mentions that each come from a letter can join into more than it saw" {
  letter = witness("1920..1931-01 1931-12..1940")
  catalog = witness("1920..1931 1931..1940")
  expect catalog.could_come_from(letter) and not catalog.saw_no_more_than(letter)
}

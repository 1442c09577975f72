fn period(text: Str) -> Period { Period.parse(text) else panic("a test's dates are valid") }

test "a date stands for every day that it could mean" {
  (text, days) = each(("1931", 365), ("1932", 366), ("1932-02", 29), ("9999-12-31", 1))
  expect Date.parse(text) is some(date) and date.last - date.first + 1 == days
}

test "impossible dates and backward periods are refused" {
  text = each("", "31", "193x", "1931-13", "1931-02-29", "1931..", "..1931", "1932..1931", "é31")
  expect Period.parse(text) is none
}

expect period("1925..1931-05").label() == "1925..1931-05"
expect period("1931..1931-05").label() == "1931-05"
expect period("1931-05..1931").label() == "1931-05"

test "periods that could have come in turn don't clash" {
  expect not period("1920..1931").clashes_with(period(each("1931..1940", "1931-01-01", "1920")))
  expect not period("1920..1931-05-02").clashes_with(period("1931-05-02..1940"))
  expect period("1920..1931-05-03").clashes_with(period("1931-05-02..1940"))
  expect period("1920..1931").clashes_with(period(each("1930..1940", "1925", "1920..1931")))
}

test "an exact date implies a vague one, but not the reverse" {
  expect period("1931-05-02").implies(period("1931"))
  expect not period("1931").implies(period("1931-05-02"))
}

test "two periods agree only on what both say" {
  (a, b, common) = each(
    ("1920..1940", "1930..1950", "1930..1940"),
    ("1920..1931", "1931-05-02", "1931"),
    ("1920..1940", "1931-05-02", "1931-05-02"),
    ("1920..1931-12-31", "1931..1940", "1931-12-31"),
    ("1920..1931-04", "1931-05..1940", "nothing"),
  )

  expect (period(a).common_part(period(b))?.label() else "nothing") == common
  expect period(b).common_part(period(a)) == period(a).common_part(period(b))
}

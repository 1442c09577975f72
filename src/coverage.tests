fn merged(text: Str) -> Text {
  periods = text.words().map(word => Period.parse(word) else panic("a test's dates are valid"))
  union(periods).map(period => period.label()).join(" ")
}

test merged {
  ""                                  => ""
  "1930..1940 1920..1935 1925"        => "1920..1940"
  "1920..1931 1931..1940"             => "1920..1940"
  "1920..1931 1931-05-02"             => "1920..1931-05-02"
  "1920..1931 1932..1940"             => "1920..1931 1932..1940"
  "1920..1931-12-31 1932-01-01..1940" => "1920..1940"
  "1920..1931-12-30 1932-01-01..1940" => "1920..1931-12-30 1932-01-01..1940"
  "1931 1931-05 1931-05-02"           => "1931-05-02"
  "1931 1931-12-31"                   => "1931-12-31"
  "1931 1931-01-01"                   => "1931-01-01"
  "1931 1931-01 1931-12"              => "1931-01 1931-12"
}

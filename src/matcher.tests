import ./query { Query }

fn matches(patterns: [Text], stored: Str) -> List<Size> {
  query =
    Query.parse(`{"session":{"idle":"1s"},"within":"1s","steps":[` + patterns.join(",") + "]}")
  var found = List<Size>()
  Matcher.new(query.steps).each_match(stored, position => found.push(position))
  found.sorted()
}

fn accepts(pattern: Str, stored: Str) -> Bool { matches([pattern], stored) == [0] }

test "a pattern compares values, and not their spellings" {
  expect accepts(`"k"`, `{"n":1}`)
  expect accepts(`{"kind":"k","n":1,"s":"\u0041"}`, `{"s":"A","other":2,"n":1.0}`)
  expect not accepts(`{"kind":"k","n":1,"s":"A"}`, `{"s":"B","n":1}`)
  expect not accepts(`{"kind":"k","n":1}`, `{"n":"1"}`)
  expect not accepts(`{"kind":"k","n":null}`, `{}`)
}

table Key | written: Str {
  a       | `"a"`
  b       | `"b"`
  c       | `"c\n"`
  d       | `""`
}

table Value | in_pattern: Str    | in_event: Str {
  one       | "1"                | "1.0"
  text      | `"1"`              | `"\u0031"`
  object    | `{"x":null,"y":2}` | `{"y":2e0, "x":null}`
}

type Fields = List<(Key, Value)>

test "an event matches just the patterns whose fields it has" (
  first: Fields,
  rest: List<Fields>,
  has: Fields,
) {
  event = Map.of_pairs(has)
  members = event.map((key, value) => "{key.written}:{value.in_event}").join(",")

  // Some are parts of the event, so that there are long matches.
  patterns = ([first, has.reversed(), has.first_items(2)] + rest).map(pairs => Map.of_pairs(pairs))
  written = patterns.map(
    pattern => `{"kind":"k"`
      + pattern.map((key, value) => ",{key.written}:{value.in_pattern}").join("")
      + "}"
  )

  var expected = List<Size>()
  for position, pattern in patterns {
    if pattern.all((key, value) => event.get(key) == value) { expected.push(position) }
  }

  expect matches(written, if event.is_empty() { "" } else { "\{{members}}" }) == expected
}

fn problem(line: Str) -> Text {
  _ = Event.parse(line) catch e { return e.public_message() }
  "accepted"
}

test "an event keeps its other fields, and its time becomes UTC" {
  event = Event.parse(
    `{"n": 1.50, "kind":"panic", "time":"2020-03-01T10:00:00.25+01:00", "console":"a", "at":[1, {}]}`
  )
  expect event.fields == `{"n":1.50,"at":[1,{}]}`
  expect event.json()
    == `{"time":"2020-03-01T09:00:00.250Z","console":"a","kind":"panic","n":1.50,"at":[1,{}]}`
}

test "any names and text read back" (console: Name, kind: Name, message: Text?, micros: u32) {
  fields = message.map(text => json.object().put("message", text).finish()) else ""
  event = Event { time: Moment.epoch() + Int(micros) * 1us, console, kind, fields }
  expect Event.parse(event.json()) == event
}

test "a console's name is kept exactly, or refused if it isn't Unicode" {
  pieces = ["a", `\ufffd`, `\ud83d`, `\ude00`, `\\ud83d`]
  name = `"` + pieces[each(0..5)] + pieces[each(0..5)] + `"`
  line = `{"time":"2020-03-01T09:00:00Z","kind":"k","text":"\udc80","console":` + name + "}"
  if json.has_lone_surrogate(name) {
    expect problem(line).contains("surrogate")
  } else {
    expect json.normalize(json.quote(Event.parse(line).console)) == json.normalize(name)
  }
}

test "times keep their order around a leap second" (first: u8, second: u8) {
  (zone, seconds) = each(
    ("Z", ["2016-12-31T23:59:59", "2016-12-31T23:59:60", "2017-01-01T00:00:00"]),
    ("+01:00", ["1969-07-01 00:59:59", "1969-07-01 00:59:60", "1969-07-01 01:00:00"]),
  )
  var moments = List<Moment>()
  for whole in seconds {
    for fraction in ["{first}", "{second}"].sorted() {
      moments.push(read_time(json.parse(json.quote("{whole}.{fraction}{zone}")).root()))
    }
  }

  expect moments.is_sorted()
}

test "a line that isn't an event is refused" {
  expect problem(`[]`).contains("object")
  expect problem(`{"console":"a","kind":"k"}`).contains("time")
  expect problem(`{"time":"noon","console":"a","kind":"k"}`).contains("must be a time")
  expect problem(`{"time":"2020-03-01T09:00:00Z","console":"","kind":"k"}`).contains("empty")
  expect problem(`{"time":"2020-03-01T09:00:00Z","console":"a","kind":7}`).contains("kind")
  expect problem(`{"time":"2020-03-01T09:00:00Z","console":"a","kind":"k","kind":"j"}`)
    != "accepted"
}

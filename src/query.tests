const valid = `"session":{"start":["on"]},"steps":["a"],"within":"1s"`

// What's wrong with the valid query, once `before` has been replaced in it.
fn problem(before: Str, after: Str) -> Text {
  _ = Query.parse("\{" + valid.replace(before, after) + "}") catch e { return e.reason }
  "accepted"
}

test "every part of a query is read" {
  source = `
    {"session": {"start": ["on"], "end": ["off"], "idle": "5m"}, // a comment
     "steps": ["on", {"kind": "stage", "name": "kernel"}], "within": "1m30s",
     "disqualify": [{"kind": "stage", "ok": false}]}
    `
  query = Query.parse(source)
  expect query.session
    == Boundaries { start: [Pattern { kind: "on" }], end: [Pattern { kind: "off" }], idle: 5m }
  expect query.steps.map(step => step.label()) == ["on", `stage name="kernel"`]
  expect query.within == 90s
  expect query.disqualify.map(pattern => pattern.label()) == ["stage ok=false"]
}

test "a mistake in a query is named" {
  expect problem("1s", "0s") == "accepted"
  expect problem("1s", "-1s").contains("can't be negative")
  expect problem("1s", "soon").contains("must be a duration")
  expect problem("within", "whithin").contains("whithin")
  expect problem(`["a"]`, "[]").contains("at least one step")
  expect problem(`["on"]`, "[]").contains("needs a start")
  expect problem(`"a"`, `{"name":"a"}`).contains("steps[0].kind")
  expect problem(`"a"`, `{"kind":"a","console":"c"}`).contains("can't be used")
  expect problem(`["a"]`, `["b",{"kind":"a","n":1}],"disqualify":["a"]`).contains("steps[1]")
}

// A pattern or an event in a small world. Each of its fields is 1, 2 or absent.
data Shape { kind: Text, x: Int?, y: Int? }

fn shapes() -> List<Shape> {
  values: List<Int?> = [none, 1, 2]
  ["power", "reboot"].flat_map(kind => values.flat_map(x => values.map(y => Shape { kind, x, y })))
}

fn Shape.json(self, fraction: Str) -> Text {
  var object = json.object().put("kind", @kind)
  if @x is some(x) { object = object.raw("x", "{x}{fraction}") }
  if @y is some(y) { object = object.raw("y", "{y}{fraction}") }
  object.finish()
}

fn Shape.matches(self, event: Shape) -> Bool {
  @kind == event.kind and (@x is none or @x == event.x) and (@y is none or @y == event.y)
}

test "a query is refused just if all of a start's events are an end's, or the reverse" {
  for start in shapes() {
    for end in shapes() {
      starts = shapes().count(event => start.matches(event))
      ends = shapes().count(event => end.matches(event))
      both = shapes().count(event => start.matches(event) and end.matches(event))
      boundaries = read_boundaries(
        json.parse(`{"start":["on",` + start.json("") + `],"end":["off",` + end.json(".0") + "]}")
          .root()
      )
      expect boundaries.clashing_kind()
        == if both == starts or both == ends { start.kind } else { none }
    }
  }
}

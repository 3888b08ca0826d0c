fn query_with(boundaries: Str) -> Query {
  Query.parse(`{"steps":["a","b"],"within":"1m","session":{` + boundaries + "}}")
}

fn describe(session: Session) -> Text {
  ending = match session.ending {
    some(:restarted(mark)) => "restarted by {mark.id}"
    some(:ended(mark)) => "ended by {mark.id}"
    some(:idle(mark)) => "idle after {mark.id}"
    none => "pending"
  }

  "{session.first.id}: {session.chain.size} steps, {ending}"
}

// Splits events such as "(a@0 b@1 )@5", and then lets the first clock reach `now`. A "("
// starts a session, a ")" ends one, and "a" and "b" are the steps. A "'" means a second console.
fn split(boundaries: Str, script: Str, now: Int = 0) -> List<Text> {
  query = query_with(boundaries)
  var splitter = Splitter {}, finished = List<Session>()
  for id, word in script.words().list() {
    (letters, some(second)) = word.cut('@') else panic("no time")
    time = Moment.from_seconds(second.to_int() else panic("bad time"))
    signal = Signal {
      console: if letters.has('\'') { 1 } else { 0 },
      sighting: Sighting {
        mark: Mark { id, time },
        steps: letters.bytes.filter_map(letter => Size.of(Int(letter) - 'a')),
      },
      is_start: letters.has('('),
      is_end: letters.has(')'),
    }

    splitter.observe(query, signal, edit finished)
  }

  splitter.pass_time(query, 0, Moment.from_seconds(now), edit finished)
  (finished + splitter.pending()).map(describe)
}

const starts = `"start":["on"]`
const idles = `"idle":"10s"`

test "a start event ends the last session, and belongs to the next" {
  expect split(starts, "(@0 a@1 (a@2 b@3") == ["0: 1 steps, restarted by 2", "2: 2 steps, pending"]
}

test "an end event belongs to its session, and events between sessions to none" {
  expect split(starts, "a@0 (a@1 b)@2 a@3 )@4") == ["1: 2 steps, ended by 2"]
}

test "an attempt doesn't carry over to the next session, or to another console" {
  expect split(starts, "(a@0 (@1 b@2") == ["0: 1 steps, restarted by 1", "1: 0 steps, pending"]
  expect split(starts, "(a@0 '(@1 'b@2") == ["0: 1 steps, pending", "1: 0 steps, pending"]
}

test "only a silence longer than the idle time ends a session" {
  expect split(idles, "a@0 @10 b@20", now: 30) == ["0: 2 steps, pending"]
  expect split(idles, "a@0 @10 b@20", now: 31) == ["0: 2 steps, idle after 2"]
  expect split(idles, "a@0 b@11") == ["0: 1 steps, idle after 0", "1: 0 steps, pending"]
}

test "a session that went idle isn't said to be restarted" {
  expect split("{starts},{idles}", "(a@0 (@11")
    == ["0: 1 steps, idle after 0", "1: 0 steps, pending"]
}

test "without an idle time, a session stays pending however long it's silent" {
  expect split(starts, "(a@0", now: 1_000_000_000) == ["0: 1 steps, pending"]
}

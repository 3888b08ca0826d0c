// Which of a query's sessions a command covers. The query itself always runs over all of them.
import ./sessions { Session }

pub data Choice {
  since: Moment? = none,
  until: Moment? = none,
  consoles: Set<Size>? = none,  // none for all of them
}

// Whether it began at a chosen time, on a chosen console.
pub fn Choice.covers(self, session: Session) -> Bool {
  began = session.first.time
  if @since is some(since) and began < since { return false }
  if @until is some(until) and began >= until { return false }

  if @consoles is some(consoles) { consoles.has(session.console) } else { true }
}

// A session as a line of JSON, for other programs to read.
import json { Json }
import ./attempts { Mark }
import ./funnel
import ./query { Query }
import ./sessions { Session }

pub data Record {
  console: Text,
  began: Moment,
  steps: List<Moment>,  // when it reached each
  outcome: Text,
  disqualified_by: Text? = none,
  stopped: Moment? = none,  // the time of the event that explains the outcome
}

pub Record is Json

pub fn line(query: Query, console: Str, session: Session) -> Text {
  outcome = funnel.outcome(session, query.steps.size)
  record = Record {
    console,
    began: session.first.time,
    steps: session.chain.map(mark => mark.time),
    outcome: outcome.name,
    disqualified_by: if outcome is :disqualified(at) { query.disqualify[at].label() } else { none },
    stopped: if outcome is :complete | :pending { none } else { stop_mark(session)?.time },
  }

  json.encode(record) + "\n"
}

fn stop_mark(session: Session) -> Mark? {
  if session.obstacle is some(:disqualified(_, mark) | :late(mark)) { return mark }

  match try session.ending {
    :restarted(mark) | :ended(mark) | :idle(mark) => mark
  }
}

// Decides which indexes a query needs, and merges those into one stream in the order of ids.
import ./attempts { Mark, Sighting }
import ./event { Name }
import ./matcher { Matcher }
import ./query { Pattern, Query }
import ./segment { Index, Segment, Timeline }
import ./sessions { Signal }

type Role = start | end | step(Size) | disqualifier(Size)
type Rule { pattern: Pattern, role: Role }

// One kind's rules. Each role is at the position of its pattern in the matcher.
type Rules { matcher: Matcher, roles: List<Role> }

fn Rules.new(rules: [Rule]) -> Rules {
  Rules {
    matcher: Matcher.new(rules.map(rule => rule.pattern)),
    roles: rules.map(rule => rule.role),
  }
}

pub type Plan {
  rules_by_kind: Map<Name, Rules>,
  // Whether events that match no pattern matter too: they can break a silence or open a session.
  pub readonly needs_timeline: Bool,
}

pub fn Plan.new(query: Query) -> Plan {
  var rules = List<Rule>()
  for pattern in query.session.start { rules.push(Rule { pattern, role: :start }) }
  for pattern in query.session.end { rules.push(Rule { pattern, role: :end }) }
  for at, pattern in query.steps { rules.push(Rule { pattern, role: :step(at) }) }
  for at, pattern in query.disqualify { rules.push(Rule { pattern, role: :disqualifier(at) }) }

  var rules_by_kind = Map<Name, Rules>()
  for kind, own in rules.group_by(rule => rule.pattern.kind) {
    rules_by_kind[kind] = Rules.new(own)
  }

  Plan {
    rules_by_kind,
    needs_timeline: query.session.idle is not none or query.session.start.is_empty(),
  }
}

pub fn Plan.kinds(self) -> List<Name> { @rules_by_kind.keys() }

// One index that's being merged.
type Source { index: Index, rules: read Rules }

// The next event of a source, which is at position `at` in its index.
type Head { id: Size, source: Size, at: Size }

fn is_earlier(a: Head, b: Head) -> Bool { a.id < b.id }

// Passes on the segment's events from the id `from`, apart from those that can't matter.
pub fn Plan.scan(self, segment: Segment, from: Size, visit: fn(Signal)) {
  var sources = List<Source>(), heads = Heap<Head>()
  for listing in segment.listings() {
    rules = @rules_by_kind.get(listing.kind) else continue
    source = Source { index: segment.index(listing), rules }
    at = source.index.ids.partition_point(id => id < from)
    if source.index.ids.get(at) is some(id) {
      heads.push(Head { id, source: sources.size, at }, is_earlier)
      sources.push(source)
    }
  }

  timeline: Timeline? = if @needs_timeline { segment.timeline() } else { none }
  first_id = segment.summary.first_id
  var next_id = max(from, first_id)
  loop {
    // The timeline supplies the events between those of the indexes.
    if timeline is some(all) {
      for id in next_id..(heads.peek()?.id else segment.summary.end_id()) {
        mark = Mark { id, time: all.times[id - first_id] }
        visit(Signal { console: all.consoles[id - first_id], sighting: Sighting { mark } })
      }
    }

    head = heads.pop(is_earlier) else return
    source = sources[head.source]
    visit(source.signal(head.at))
    next_id = head.id + 1
    if source.index.ids.get(head.at + 1) is some(id) {
      heads.push(Head { id, source: head.source, at: head.at + 1 }, is_earlier)
    }
  }
}

fn Source.signal(self, at: Size) -> Signal {
  mark = Mark { id: @index.ids[at], time: @index.times[at] }
  var signal = Signal { console: @index.consoles[at], sighting: Sighting { mark } }
  @rules.matcher.each_match(@index.fields[at], position => match @rules.roles[position] {
    :start => signal.is_start = true
    :end => signal.is_end = true
    :step(step) => signal.sighting.steps.push(step)
    :disqualifier(pattern) =>
      signal.sighting.disqualifier = min(signal.sighting.disqualifier else pattern, pattern)
  })

  signal.sighting.steps.sort()
  signal
}

# Notes

## Open questions about the spec
- **Does a disqualified attempt keep the steps that it had reached?** Here it does: a boot that
  reaches the kernel and then panics counts at the kernel, since that's where it stalled. The other
  reading would count it at no step.
- **Is there a time limit for each step?** The summary says "time limits", but a query is said to
  define "an overall time limit". Here there's one, from an attempt's first step to its last.
- **What about an event that arrives late?** It could change a session that's already saved, so it's
  refused. Each console's events have to come in time order, but consoles may lag behind each other.
- **Is an open session that has reached the last step pending?** Here it is, like any open session.

## Rules that must always hold
1. Each session counts once, at its furthest valid step, so counts never rise along the sequence.
2. A step is credited only for a real chain: its events are in order, within the time limit and
   with nothing disqualifying among them, and one event never satisfies two steps.
3. An early failed start never hides a later success.
4. A session that's still open is pending, and a finished one never changes. The answer doesn't
   depend on how the events were batched, or on when the query was run.
5. What a command has acknowledged survives a crash, and a retry stores nothing twice.
6. A damaged file is reported, and never turned into a wrong answer.

# Notes

## Open questions about the spec
- **Does a disqualified attempt keep the steps that it had reached?** Here it does: a boot that
  reaches the kernel and then panics counts at the kernel, since that's where it stalled. The other
  reading would count it at no step.
- **Is there a time limit for each step?** The summary says "time limits", but a query is said to
  define "an overall time limit". Here there's one, from an attempt's first step to its last.
- **What about an event that arrives late?** It could change a session that's already saved, so it's
  refused. Each console's events have to come in time order, but consoles may lag behind each other.
- **Is an open session that has reached the last step pending?** Here it is, like any open session.
- **How is a retry told from a real repeat?** Events have no ids, so here only a whole batch is
  recognized. An identical line that's sent alone twice is stored once, and a console's latest line
  that's sent again in another batch is stored twice, and can then satisfy two steps. The
  alternative is to require a sequence number from each console.
- **Should an older manifest be refused even if all its files are there?** Here it rolls the store
  back, and the next command that writes deletes the newer events. Noticing it would take a second
  record of each commit, which a deliberate restore would have to remove.
- **Are any stores from the first release in use?** Here they still work, but another query's log or
  another store's segment could pass in one. The alternative is to refuse them until they're rebuilt.
- **Should a live stream be stored as it comes?** Here an `add` is one batch, so nothing shows until
  its input ends, and one bad or late line refuses it all. The alternative is to commit in parts.

## Rules that must always hold
1. Each session counts once, at its furthest valid step, so counts never rise along the sequence.
2. A step is credited only for a real chain: its events are in order, within the time limit and
   with nothing disqualifying among them, and one event never satisfies two steps.
3. An early failed start never hides a later success.
4. A session that's still open is pending, and a finished one never changes. The answer doesn't
   depend on how the events were batched, or on when the query was run, as long as no two batches
   have just the same lines.
5. What a command has acknowledged survives a crash, and a retry stores nothing twice.
6. A damaged file is reported, and never turned into a wrong answer. That includes a whole block or
   file that's in the wrong place, apart from the cases in the questions above.

## Other rules that a user would notice
- Times are kept to the microsecond. A console's events with the same time keep the order they were
  added in. All of a leap second counts as the first instant of the next second.
- An event more than a day ahead of this machine's clock is refused, and so is a seal that's ahead of
  it at all. Either would shut a console out until that time, and neither can be undone.
- A seal covers only the consoles that the store already knows, and never moves a clock back. An
  event at exactly the sealed time is still accepted.
- A batch with the same lines as a stored one adds nothing. It's answered with "already stored", or
  refused as too late once all its consoles have moved on. Batches that only overlap aren't
  recognized, so send each line once. Blank lines are skipped.
- Any event breaks a silence, even one that no pattern matches. Events between sessions count for
  nothing. A start or an end event may satisfy a step too.
- An event that disqualifies satisfies no step. A query is refused if that rules out a whole step.
- A console's name is refused if it has half a surrogate pair, such as `\udc80`. In a kind or a
  field's name that becomes U+FFFD, and in a field's value it's kept.
- A pattern compares JSON values, so 1 equals 1.0 but not "1". It can't name `time` or `console`.
- Of the attempts that got equally far, the one that started last is shown, with the earliest event
  for each of its steps.
- The reason for a stop is the first thing after that attempt's last step: a disqualifying event
  (even past the time limit), the next step coming too late, or else how the session finished.
- A place's examples are its latest sessions. Shares are rounded down.
- An example's events are shown in the order they came. "Last heard" is the session's last event,
  apart from an end event.
- A missing segment or log is a failed read, with exit code 2. If the folder also has a numbered
  file that the manifest doesn't name, the manifest may be the wrong one, so every command that
  writes fails that way and changes nothing. Put the right manifest back, or move those files away.
- `sessions` prints the finished ones in the order they were saved, and then the pending ones.
- A query can't be changed, only dropped and defined again. Dropping a missing one succeeds.
- `init` refuses a folder that holds other files, and leaves an existing store and its segment size
  as they are.
- Commands that write take turns, and wait for readers. So an `events` or a `sessions` whose output
  isn't read holds them up.
- An `add` from a pipe takes its turn when its input ends, and is judged by the clocks as they are
  then, so a seal in the meantime can make it too late. Until then it keeps a copy of its input on
  the store's disk. A line that isn't an event is refused at once.

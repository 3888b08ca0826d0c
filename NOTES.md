# Notes

## Open questions about the spec
None.

## Rules that must always hold
1. Each session counts once, at its furthest valid step, so counts never rise along the sequence.
2. A step is credited only for a real chain: its events are in order, within the time limit and
   with nothing disqualifying among them, and one event never satisfies two steps.
3. An early failed start never hides a later success.
4. A session that's still open is pending, even at its last step, and a finished one never changes.
   So an event behind its console's clock is refused, and so is an `unseal` that would make a saved
   session pending again.
5. A session's values come only from its own events. Neither they nor how far it got depend on how
   the events were batched or when the query ran, as long as no two batches have just the same lines.
6. Each chosen session is in exactly one group, so at every step the groups' counts add up to those
   of `run` with the same choices. Choosing and grouping never change how far a session got, or what
   a later command reports.
7. What a command has acknowledged survives a crash, and a retry stores nothing twice.
8. A damaged file is reported, and never turned into a wrong answer. That includes a whole block or
   file that's in the wrong place, apart from two of the limits in README.md: an older manifest,
   and a store from the first release.
9. `unseal` takes effect for all the chosen consoles or for none, even across a crash. It moves no
   other console's clock, removes or alters no event, and keeps each console's events in time order.
10. Commands don't disturb one another. Each works wholly on the store that STORE named when it
    started, whatever is renamed while it waits or works, and never touches another store's files. A
    writer never waits for a reader or for anyone's output to be read. A reader never waits for a
    writer, prints the store as it was at one commit, and never calls a sound store damaged.

## Other rules that a user would notice

### Events and seals
- Times are kept to the microsecond. A console's events with the same time keep the order they were
  added in. All of a leap second counts as the first instant of the next second.
- An event more than a day ahead of this machine's clock is refused, and so is a seal that's ahead of
  it at all. Either would shut a console out until that time, and only the seal can be taken back.
- A console's name is refused if it has half a surrogate pair, such as `\udc80`. In a kind or a
  field's name that becomes U+FFFD, and in a field's value it's kept.
- An `add` from a pipe takes its turn when its input ends, and is judged by the clocks as they are
  then, so a seal in the meantime can make it too late. Until then it keeps a copy of its input on
  the store's disk. A line that isn't an event is refused at once, and blank lines are skipped.
- A retry is answered with "already stored", or refused as too late once all its consoles' clocks have
  moved on. After `unseal`, it's answered as it was before the seal.
- A seal made by a release without `unseal` erased its consoles' record of their last batches. Once
  they're unsealed, a batch that lies wholly at their last events' times is "already stored" if the
  store has the same events in a row, even as part of a larger batch. Rule 7 needs that.
- A seal covers only the consoles that the store already knows. An event at exactly the sealed time
  is still accepted.
- `unseal` takes back all of a console's seals at once, and succeeds if it has none. A query that has
  merely run since the seal is no obstacle. A new seal may be earlier or later.
- Any command that's given an unknown `--console` is refused.

### Queries
- Any event breaks a silence, even one that no pattern matches. Events between sessions count for
  nothing. A start or an end event is one of its session's own, and may satisfy a step too.
- An event that disqualifies satisfies no step. A query is refused if that rules out a whole step.
- A pattern compares JSON values, so 1 equals 1.0 but not "1". It can't name `time` or `console`.
- A saved query that `define` would now refuse still runs. Defining it again is refused, and leaves it
  as it is.
- A query can't be changed, only dropped and defined again. Dropping a missing one succeeds.

### Reports and comparisons
- Of the attempts that got equally far, the one that started last is shown, with the earliest event
  for each of its steps.
- The reason for a stop is the first thing after that attempt's last step: a disqualifying event
  (even past the time limit), the next step coming too late, or else how the session finished.
- A place's examples are its latest sessions, with their events in the order they came. "Last heard"
  is the session's last event, apart from an end event.
- `sessions` prints the finished ones in the order they were saved, and then the pending ones. It
  takes no value from an event that came after the last run.
- Values compare as in patterns, and print as in step titles. The start that restarts a session gives
  it no value, since it belongs to the next one.
- A malformed time, key or value is a bad command line, and so is a key with an empty part, or whose
  FIELD is `time`, `console` or `kind`. As in a pattern, an object that repeats a name is malformed.
- Groups are ordered key by key, by the bytes of the printed value, with `(none)` last. Control
  characters print as U+FFFD, so two groups may print alike. They stay apart, in the order of their
  real bytes.
- Shares are rounded down. Of two middle times the median is the lower. A time is worked out to the
  microsecond, and then rounded down to the millisecond.

### The store
- `init` refuses a folder that holds other files, and leaves an existing store and its segment size
  as they are.
- STORE may be a link, but a store's own files may not be.
- Writers get their turns in no set order.
- The space of a file that a reader has open isn't freed until it ends. `check` skips the log of a
  query that's dropped before it gets there.
- A missing segment or log is a failed read, with exit code 2, and so is any file that a command needs
  after its store's folder has been deleted.
- If a file is missing and the folder also has a numbered file that the manifest doesn't name, the
  manifest may be the wrong one. Every command that writes then exits with 2 and changes nothing. Put
  the right manifest back, or move those files away.

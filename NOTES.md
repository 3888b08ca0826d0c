# Notes

## Open questions about the spec
None.

## Rules that must always hold
1. Each session counts once, at its furthest valid step, so counts never rise along the sequence.
2. A step is credited only for a real chain: its events are in order, within the time limit and
   with nothing disqualifying among them, and one event never satisfies two steps.
3. An early failed start never hides a later success.
4. A session that's still open is pending, and a finished one never changes. The answer doesn't
   depend on how the events were batched, or on when the query was run, as long as no two batches
   have just the same lines.
5. What a command has acknowledged survives a crash, and a retry stores nothing twice.
6. A damaged file is reported, and never turned into a wrong answer. That includes a whole block or
   file that's in the wrong place, apart from an older manifest and a first-release store (below).
7. Each chosen session is in exactly one group, so at every step the groups' counts add up to those
   of `run` with the same choices.
8. A session's values come only from its own events. A finished one's never change, and don't depend
   on how events were batched or when the query ran.
9. Choosing and grouping never change how far a session got, or what a later command reports.
10. `unseal` never removes or alters a stored event, and each console's events stay in time order.
11. `unseal` takes effect for all the chosen consoles or for none, even across a crash, and moves no
    other console's clock.
12. A command works wholly on one store, and never changes or deletes another's files. Events that
    `add` acknowledged are in the store that took them, whatever its folder is renamed to.
13. A command that writes never waits for a reader, or for anyone's output to be read.
14. Whatever is written meanwhile, a reader prints the store as it was at one moment, and never calls
    a sound store damaged.
15. `unseal` is refused if a query has saved a session that would be pending again without the seal.
16. A query gives the answers that earlier releases gave, and so does a saved one that `define` would
    now refuse.

## Other rules that a user would notice
- A disqualified attempt keeps the steps that it had reached, so a boot that reaches the kernel and
  then panics counts at the kernel.
- A query has one time limit, from an attempt's first step to its last, and none for each step.
- An open session is pending, even if it has reached the last step.
- An event that's behind its console's clock is refused, since it could change a saved session.
- Times are kept to the microsecond. A console's events with the same time keep the order they were
  added in. All of a leap second counts as the first instant of the next second.
- An event more than a day ahead of this machine's clock is refused, and so is a seal that's ahead of
  it at all. Either would shut a console out until that time, and only the seal can be taken back.
- A seal covers only the consoles that the store already knows, and never moves a clock back. An
  event at exactly the sealed time is still accepted.
- `unseal` moves each chosen console's clock back to its own last stored event, however many seals
  have moved it. One that's already there is left as it is. A new seal may be earlier or later.
- `unseal` is refused if a console is unknown. A query that has merely run since the seal is no
  obstacle.
- A batch with the same lines as a stored one adds nothing. It's answered with "already stored", or
  refused as too late once all its consoles have moved on. Blank lines are skipped. After `unseal`,
  it's answered as it was before the seal.
- A seal made by a release without `unseal` erased its consoles' record of their last batches. Once
  they're unsealed, a batch that lies wholly at their last events' times is "already stored" if the
  store has the same events in a row, even as part of a larger batch. Rule 5 needs that.
- Events have no ids, so only a whole batch is recognized as a retry. A line that's sent again in a
  different batch is a second event, and the two can satisfy two steps. An identical line that's
  sent alone twice is stored once.
- An `add` is one batch, even from a live stream. Nothing shows until its input ends, and one bad or
  late line refuses it all.
- Any event breaks a silence, even one that no pattern matches. Events between sessions count for
  nothing. A start or an end event may satisfy a step too.
- An event that disqualifies satisfies no step. A query is refused if that rules out a whole step.
- `define` refuses a start that's also an end even if just that query is saved already. The saved one
  stays as it is.
- A console's name is refused if it has half a surrogate pair, such as `\udc80`. In a kind or a
  field's name that becomes U+FFFD, and in a field's value it's kept.
- A pattern compares JSON values, so 1 equals 1.0 but not "1". It can't name `time` or `console`.
- Of the attempts that got equally far, the one that started last is shown, with the earliest event
  for each of its steps.
- The reason for a stop is the first thing after that attempt's last step: a disqualifying event
  (even past the time limit), the next step coming too late, or else how the session finished.
- A place's examples are its latest sessions. Shares are rounded down.
- An example's events are shown in the order they came. "Last heard" is the session's last event,
  apart from an end event.
- A missing segment or log is a failed read, with exit code 2. If the folder also has a numbered
  file that the manifest doesn't name, the manifest may be the wrong one, so every command that
  writes fails that way and changes nothing. Put the right manifest back, or move those files away.
- An older manifest whose files are all there rolls the store back, and the next command that writes
  deletes the newer events.
- A store from the first release still works, though another query's log or another store's segment
  could pass in one.
- `sessions` prints the finished ones in the order they were saved, and then the pending ones.
- A query can't be changed, only dropped and defined again. Dropping a missing one succeeds.
- A command works on the store that STORE named when it started, even if it then waits for its input
  or its turn. If it needs a file after that folder has been deleted, it fails with exit code 2.
- STORE may be a link, but a store's own files may not be.
- `init` refuses a folder that holds other files, and leaves an existing store and its segment size
  as they are.
- Commands that write take turns, in no set order. `run` and `compare` are among them.
- A reader doesn't wait for a writer, and shows nothing of a command that hasn't committed yet. The
  space of a file that it has open isn't freed until it ends.
- `check` skips the log of a query that's dropped before it gets there.
- An `add` from a pipe takes its turn when its input ends, and is judged by the clocks as they are
  then, so a seal in the meantime can make it too late. Until then it keeps a copy of its input on
  the store's disk. A line that isn't an event is refused at once.

### Choosing and comparing sessions
- A session's value for `KIND.FIELD`, split at its last dot, is that field in its first event of that
  kind that has it. Any kind works. Its start and end events count, but not events between sessions
  or the start that restarts it. Without one it has `(none)`, which differs from `null`.
- Values compare as in patterns, and print as in step titles.
- `run`, `sessions` and `compare` cover only the sessions that pass every option: began at or after
  the last `--since` and before the last `--until`, on one of the `--console`s, and with each
  `--where`'s value. A session is still judged on all its events, and `sessions` takes no value from
  after the last run.
- An unknown console is refused. A malformed time, key or value is a bad command line, and so is a
  key with an empty part, or whose FIELD is `time`, `console` or `kind`. As in a pattern, an object
  that repeats a name is malformed.
- `compare` brings the query up to date as `run` does, whatever was chosen. Sessions that agree on
  every `--by` key form a group, and each step has a row for every group.
- Groups are ordered key by key, by the bytes of the printed value, with `(none)` last. Control
  characters print as U+FFFD, so two groups may print alike. They stay apart, in the order of their
  real bytes.
- `median` and `slowest` are of the time to a step from the one before, or from when the session
  began, over the group's finished sessions that reached it. Of two middle times the median is the
  lower. A time is worked out to the microsecond, and then rounded down to the millisecond.

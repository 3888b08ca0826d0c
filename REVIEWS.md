# Reviews

## 2027-01-08, at cd42af3

Two bugs, both seen in the built program. Neither is particular to `unseal`.

### Bug 1: a store that's swapped in during an `add` loses its events, with no warning

    seq 2000000 |
      sed 's/.*/{"time":"2026-03-01T09:00:00Z","console":"a","kind":"log","n":&}/' > big.jsonl
    howfar a init
    howfar b init
    howfar b add example/soak.jsonl    # added 44 events
    ln -s a current
    howfar current add big.jsonl &
    sleep 0.1; ln -sfn b current; wait

**Right answer:** the batch goes whole into one store, or `add` fails. Either way b keeps its 44
events. They were acknowledged (rule 5 in NOTES.md), and no command was asked to remove them.
Pointing a `current` link at the next soak while a log is loading is an ordinary thing to do.

**What it did,** in all three tries: `add` printed "added 2,000,000 events" and exited with 0. Store
a was empty. Store b had the 2,000,000 events and none of its own, and `howfar b check` said "ok".

- With `sleep 0.7`, partway through the batch, `add` still reports success, but neither store can
  give the batch back. Store a has 0 events, and `howfar b check` says that 00000001.blocks is
  damaged. Adding the batch to b again answers "these events are already stored".
- It needs no link. During `howfar db add big.jsonl`, run `mv db aside`, `howfar db init`, and add one
  event to the new db. Both adds report success, and then that event is gone.

### Bug 2: `run` takes minutes if many steps share a kind

Ten million events from 500 consoles, where each boot is an `on` and then 199 POST codes:

    awk 'BEGIN { for (t = 0; t < 20000; t++) for (c = 0; c < 500; c++) { p = t % 200
      printf "{\"time\":\"2026-03-01T%02d:%02d:%02dZ\",\"console\":\"r%d\",\"kind\":\"%s\",\"code\":%d}\n",
        t / 3600, t / 60 % 60, t % 60, c, p ? "post" : "on", p ? p : t * 500 + c } }' > ten.jsonl

The query has `"session": {"start": ["on"], "idle": "5m"}`, `"within": "10m"`, and the steps
`{"kind": "post", "code": 1}` to `{"kind": "post", "code": 60}`.

**Right answer:** a first run in seconds. README.md gives under 4 s for a store of this size, and
writes its own `stage` step in this form. With a kind for each code, as in
`{"kind": "post7", "code": 7}`, the same events and 60 steps took 4.9 s.

**What it did:** the counts were right, but took 227 s, and 262 s on a second try. With 20 steps it took
72 s, and with 3 steps 14 s. The store is locked meanwhile, so a `status` waited over four minutes.

### For the owner to decide

README.md or NOTES.md names the first five of these gaps. I tried each, and each could hurt a user.

1. **An older manifest costs the newer events.** Add a batch, copy the manifest, add one event, and put
   the copy back. `check` says "ok". The next command that writes deletes the newer event's file, even
   if it's a `run`, or an `unseal --console nope` that's refused.
2. **One `run` after an early seal can block `unseal`,** if the seal made a session idle. A report full
   of silent boots is a likely way to notice such a seal. The way out is to drop the query, but no
   command prints its definition, and the message doesn't say to keep it.
3. **A line that's sent again can fake a step.** Add a log that ends with `r`, and resume from that same
   line. The steps `["r", "r"]` are then both reached. `events | add` into the same store can also double
   the events, if each console's all have one time. Otherwise it's refused as too late.
4. **A new event can be skipped after an older release's seal is taken back.** If it's sent alone and
   equals its console's last event, it's "already stored", though no such batch was ever added.
5. **One event that's 22 hours ahead shuts its console out** for those hours, and `unseal` can't help.
6. **A copy made with hard links isn't safe to use.** After `cp -al db copy`, add to db and run a query
   that saves a session. A `run` of it on the copy then damages db's log. `check` reports that.
7. **One long value widens every row of a comparison.** With 20,000 groups and 3 steps, one value of
   20 KB took the output from 7 MB to 1.6 GB, and memory from 51 MB to 3 GB.

### What else I tried, and found right

- 1,500 random histories of adds, retries, seals, unseals, runs, comparisons and drops, against a
  model written for this review. About half began with the release before `unseal`. Clocks, refusals,
  stored events, sessions, chains and `--where` all agreed, and no retry was stored twice.
- Odd JSON (repeated names, half surrogates, huge numbers, deep nesting, control characters), odd
  times and durations, and consoles named like paths or options.
- Input from pipes and links, input and store files that are cut short, a store inside a store, a
  segment that links elsewhere, a store replaced while `add` waits for its input, and a full output.
- On ten million events, `compare`, `unseal`, `check` and a report with every example each took under
  4 s. With 100,000 consoles and 900,000 kinds, only `--examples 100000` was slow, at 41 s.

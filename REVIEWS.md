# Reviews

## 2027-01-08, at cd42af3

Two bugs, both seen in the built program. Neither is particular to `unseal`.

### Bug 1: a store that's swapped in during an `add` loses its events, with no warning

    seq 2000000 |
      sed 's/.*/{"time":"2026-03-01T09:00:00Z","console":"a","kind":"log","n":&}/' > big.jsonl
    howfar a init
    howfar b init
    howfar b add example/soak.jsonl    # added 44 events
    ln -s a current
    howfar current add big.jsonl &
    sleep 0.1; ln -sfn b current; wait

**Right answer:** the batch goes whole into one store, or `add` fails. Either way b keeps its 44
events. They were acknowledged (rule 5 in NOTES.md), and no command was asked to remove them.
Pointing a `current` link at the next soak while a log is loading is an ordinary thing to do.

**What it did,** in all three tries: `add` printed "added 2,000,000 events" and exited with 0. Store
a was empty. Store b had the 2,000,000 events and none of its own, and `howfar b check` said "ok".

- With `sleep 0.7`, partway through the batch, `add` still reports success, but neither store can
  give the batch back. Store a has 0 events, and `howfar b check` says that 00000001.blocks is
  damaged. Adding the batch to b again answers "these events are already stored".
- It needs no link. During `howfar db add big.jsonl`, run `mv db aside`, `howfar db init`, and add one
  event to the new db. Both adds report success, and then that event is gone.

### Bug 2: `run` takes minutes if many steps share a kind

Ten million events from 500 consoles, where each boot is an `on` and then 199 POST codes:

    awk 'BEGIN { for (t = 0; t < 20000; t++) for (c = 0; c < 500; c++) { p = t % 200
      printf "{\"time\":\"2026-03-01T%02d:%02d:%02dZ\",\"console\":\"r%d\",\"kind\":\"%s\",\"code\":%d}\n",
        t / 3600, t / 60 % 60, t % 60, c, p ? "post" : "on", p ? p : t * 500 + c } }' > ten.jsonl

The query has `"session": {"start": ["on"], "idle": "5m"}`, `"within": "10m"`, and the steps
`{"kind": "post", "code": 1}` to `{"kind": "post", "code": 60}`.

**Right answer:** a first run in seconds. README.md gives under 4 s for a store of this size, and
writes its own `stage` step in this form. With a kind for each code, as in
`{"kind": "post7", "code": 7}`, the same events and 60 steps took 4.9 s.

**What it did:** the counts were right, but took 227 s, and 262 s on a second try. With 20 steps it took
72 s, and with 3 steps 14 s. The store is locked meanwhile, so a `status` waited over four minutes.

### For the owner to decide

README.md or NOTES.md names the first five of these gaps. I tried each, and each could hurt a user.

1. **An older manifest costs the newer events.** Add a batch, copy the manifest, add one event, and put
   the copy back. `check` says "ok". The next command that writes deletes the newer event's file, even
   if it's a `run`, or an `unseal --console nope` that's refused.
2. **One `run` after an early seal can block `unseal`,** if the seal made a session idle. A report full
   of silent boots is a likely way to notice such a seal. The way out is to drop the query, but no
   command prints its definition, and the message doesn't say to keep it.
3. **A line that's sent again can fake a step.** Add a log that ends with `r`, and resume from that same
   line. The steps `["r", "r"]` are then both reached. `events | add` into the same store can also double
   the events, if each console's all have one time. Otherwise it's refused as too late.
4. **A new event can be skipped after an older release's seal is taken back.** If it's sent alone and
   equals its console's last event, it's "already stored", though no such batch was ever added.
5. **One event that's 22 hours ahead shuts its console out** for those hours, and `unseal` can't help.
6. **A copy made with hard links isn't safe to use.** After `cp -al db copy`, add to db and run a query
   that saves a session. A `run` of it on the copy then damages db's log. `check` reports that.
7. **One long value widens every row of a comparison.** With 20,000 groups and 3 steps, one value of
   20 KB took the output from 7 MB to 1.6 GB, and memory from 51 MB to 3 GB.

### What else I tried, and found right

- 1,500 random histories of adds, retries, seals, unseals, runs, comparisons and drops, against a
  model written for this review. About half began with the release before `unseal`. Clocks, refusals,
  stored events, sessions, chains and `--where` all agreed, and no retry was stored twice.
- Odd JSON (repeated names, half surrogates, huge numbers, deep nesting, control characters), odd
  times and durations, and consoles named like paths or options.
- Input from pipes and links, input and store files that are cut short, a store inside a store, a
  segment that links elsewhere, a store replaced while `add` waits for its input, and a full output.
- On ten million events, `compare`, `unseal`, `check` and a report with every example each took under
  4 s. With 100,000 consoles and 900,000 kinds, only `--examples 100000` was slow, at 41 s.

## 2027-01-08, a second review, at 4d77278

It looks where the review above didn't. I found one bug, of speed and memory, and no wrong answer or
lost event beyond the gaps below. I didn't try that review's bugs again, and the code hasn't changed.

### Bug 3: pending sessions of a long query make every `add` a hundred times slower

500 consoles have each booted once through 200 POST codes. Each code has its own kind, which avoids
bug 2. Then each console adds one line:

    awk 'BEGIN { for (t = 0; t <= 200; t++) for (c = 0; c < 500; c++)
      printf "{\"time\":\"2026-03-01T09:%02d:%02dZ\",\"console\":\"r%d\",\"kind\":\"%s\"}\n",
        t / 60, t % 60, c, t ? "post" t : "on" }' > boots.jsonl
    howfar db init
    howfar db add boots.jsonl    # 100,500 events, 6.5 MB
    echo "{\"session\": {\"start\": [\"on\"]}, \"within\": \"10m\",
      \"steps\": [$(seq -f '"post%g"' -s, 200)]}" | howfar db define q
    howfar db run q              # 0 finished sessions, 500 pending
    for c in $(seq 0 499); do
      echo "{\"time\":\"2026-03-01T09:04:00Z\",\"console\":\"r$c\",\"kind\":\"log\"}" | howfar db add
    done

**Right answer:** the loop takes seconds, as it does without the query (1.6 s). `add` doesn't use the
query, the store is a hundredth of the size that README.md measures, and no limit on steps is given.
With only a `start`, every console always has a pending session, so this is the bench's usual state.

**What it did:** the loop took 175 s, and 181 s on a second try. The manifest was 114 MB, beside 2.5 MB
of stored events, until the query was dropped. With 60 steps the loop took 26 s. With 1,000 codes and
steps, which is 500,500 events, the manifest was 3 GB. Then `run` needed 13 GB of memory and `status`
8 GB, and adding one line took 11 s.

### More for the owner to decide

README.md or NOTES.md allows each of these. I tried each, and each could hurt a user.

8. **Readers that start later can keep a writer out for as long as they keep coming.** On ten million
   events, three loops shared out the 500 consoles and ran `events --console` for each, at 0.5 s a
   call. A one-line `add` waited 102 s, until they had all ended. Two loops of `sessions` held one for
   128 s, until they stopped.
9. **A script that acts on each session hangs, but only once the store has grown.** Pipe `sessions q`
   into a `while read` loop that runs `seal --console` for each line. It works with 100 sessions, and
   with 2,000 it was still stuck when I stopped it. After 10 s it says to "end the run that has it",
   though no `run` is involved, and speaks of WASI and of a `.saving~` file.
10. **A live stream's events are thrown away when its batch is refused.** A `seal` from elsewhere
    during the stream does that, even to other consoles' events, and `unseal` doesn't bring them back.
    So does one byte of serial noise that isn't UTF-8. It's reported, but there may be no other copy.
11. **A kind that's both a start and an end makes good boots look stalled.** Take
    `"start": ["power_on", "reboot"]` and `"end": ["power_off", "reboot"]`. A `reboot` then begins a
    session and ends it at once. The `rom` and `login` after it count for nothing, and the report says
    "Stopped at step 0". `define` accepts the query with no warning.
12. **A field with a dot in its name can't be compared or chosen.** For `"fw.version": "2"` in an `on`
    event, `--by on.fw.version` gives `(none)` with no warning, since it looks for the kind `on.fw`.
    And `--where` can't name a kind that has `=` in it, though `--by` can.
13. **A second `--since` replaces the first,** with no warning, though NOTES.md says that a session has
    to pass every option. `--since 2026-03-01T09:00:05Z --since 2026-03-01T09:00:00Z` gives those
    that began at 09:00:00 too.
14. **In a first-release store, another query's log gives its answers.** Copy one log over another of
    the same size. `check` says "ok", and `sessions` shows a boot that completed as one that failed.

### What else I tried, and found right

- 2,000 random histories that began in one of three older releases, most of them in the first, and
  went on through later ones. Sessions, reasons for stops, groups, medians and slowest times agreed with
  a new model. Each report matched that of a store rebuilt from `events`. A first-release store of ten
  million events was unsealed, checked and compared in about a second each.
- Six piped `add` loops and three loops of other commands at once, with 6,166 real kills and retries.
  No event was lost or doubled, no command failed, and the report matched a fresh store's.
- Input that's appended to, renamed over or emptied during an `add`. It takes the file as it was when
  opened, or fails and stores nothing. Only a file that's overwritten in place is stored as a mix.
- Signals during a stream, closed standard streams, input that's partly read, limits on file size and
  open files, and a manifest that links elsewhere, which is refused.
- Odd names for stores and queries, of which only `db/.` was refused for no good reason. Mistyped
  queries, the year 0, limits of 10,000 years, an event of 300 MB and one with a million fields.
- Ten million events in segments of 4 KB and in one segment, and 3,000 one-line adds to a store of that
  size. Only a report with a million examples on the 4 KB segments was slow, at 65 s.

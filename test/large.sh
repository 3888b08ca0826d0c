#!/bin/sh
# Puts about two million events through the built program, from four writers at once, and kills it
# partway through an add, a run and an unseal.
set -eu

# Each of a rack's 50 consoles boots 800 times. Boot n reaches n % 4 steps, among ten other events,
# and its firmware is n % 2.
rack_events() {
  awk -v rack="$1" '
    function event(kind, fields) {
      for (c = 0; c < 50; c++) {
        printf "{\"time\":\"2026-03-01T%02d:%02d:%02dZ\",\"console\":\"%s-%d\",\"kind\":\"%s\"%s}\n",
          t / 3600, t / 60 % 60, t % 60, rack, c, kind, fields
      }
      t++
    }
    BEGIN {
      for (n = 0; n < 800; n++) {
        event("on", ",\"fw\":" n % 2)
        for (step = 1; step <= n % 4; step++) event("stage", ",\"n\":" step)
        for (i = 0; i < 10; i++) event("log", ",\"text\":\"probing device " i "\"")
      }
    }'
}

# The command may finish first. Either way, running it again has to give the same store.
interrupt() {
  delay=$1
  shift
  "$PROGRAM" db "$@" > /dev/null &
  sleep "$delay"
  kill -9 $! 2> /dev/null || true
  wait $! 2> /dev/null || true
}

for rack in a b c d; do rack_events $rack > $rack; done

"$PROGRAM" db init
"$PROGRAM" db define boot << 'END'
{"session": {"start": ["on"], "idle": "1m"}, "within": "10s",
 "steps": [{"kind": "stage", "n": 1}, {"kind": "stage", "n": 2}, {"kind": "stage", "n": 3}]}
END

interrupt 0.3 add a
writers=
for rack in a b c d; do
  "$PROGRAM" db add $rack > /dev/null &
  writers="$writers $!"
done
for writer in $writers; do wait "$writer"; done

interrupt 0.1 run boot
"$PROGRAM" db run boot > report
head -n 7 report > counts
diff - counts << 'END'
159,800 finished sessions, 200 pending

step               reached   share  stopped  pending
0 (session began)  159,800  100.0%   40,000        0
1 stage n=1        119,800   74.9%   40,000        0
2 stage n=2         79,800   49.9%   40,000        0
3 stage n=3         39,800   24.9%        -      200
END

# No log event has a level, so all of them are searched.
"$PROGRAM" db compare boot --by on.fw --where 'log.level=(none)' > comparison
diff - comparison << 'END'
159,800 finished sessions, 200 pending

step               on.fw  reached   share  stopped  pending  median  slowest
0 (session began)  0       80,000  100.0%   40,000        0       -        -
0 (session began)  1       79,800  100.0%        0        0       -        -
1 stage n=1        0       40,000   50.0%        0        0  1.000s   1.000s
1 stage n=1        1       79,800  100.0%   40,000        0  1.000s   1.000s
2 stage n=2        0       40,000   50.0%   40,000        0  1.000s   1.000s
2 stage n=2        1       39,800   49.8%        0        0  1.000s   1.000s
3 stage n=3        0            0    0.0%        -        0       -        -
3 stage n=3        1       39,800   49.8%        -      200  1.000s   1.000s
END

# Each rack's last events are in a different segment.
"$PROGRAM" db status > unsealed
"$PROGRAM" db seal 2026-03-01T12:00:00Z
interrupt 0.02 unseal
"$PROGRAM" db unseal
"$PROGRAM" db status | diff unsealed -

test "$("$PROGRAM" db sessions boot --where stage.n=1 --console a-0 | wc -l)" -eq 600
test "$("$PROGRAM" db sessions boot | wc -l)" -eq 160000
test "$("$PROGRAM" db events | wc -l)" -eq 2000000
test "$("$PROGRAM" db check)" = ok

#!/bin/sh
# Runs queries that have many steps.
set -eu

# 500 consoles each have one pending boot, through 200 codes that are each a kind.
awk 'BEGIN {
  for (t = 0; t <= 200; t++) for (c = 0; c < 500; c++) {
    printf "{\"time\":\"2026-03-01T09:%02d:%02dZ\",\"console\":\"r%d\",\"kind\":\"%s\"}\n",
      t / 60, t % 60, c, t ? "post" t : "on"
  }
}' > boots
"$PROGRAM" db init
"$PROGRAM" db add boots > /dev/null
"$PROGRAM" db define q << END
{"session": {"start": ["on"]}, "within": "10m", "steps": [$(seq -f '"post%g"' -s, 200)]}
END
"$PROGRAM" db run q | grep -q '^200 post200 .* 500$'

size=$(cat db/* | wc -c)
test "$size" -lt 5000000 || { echo "the store has $size bytes"; exit 1; }

timeout 60 sh -ec 'for c in $(seq 0 499); do
  echo "{\"time\":\"2026-03-01T09:04:00Z\",\"console\":\"r$c\",\"kind\":\"log\"}" | "$PROGRAM" db add
done' > /dev/null

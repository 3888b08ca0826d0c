#!/bin/sh
# Tests the output and exit codes of the built program, $PROGRAM. It runs in an empty folder.
set -eu

example=$(dirname "$0")/../example

# Runs a command, saves what it prints in the files out and err, and checks its exit code.
expect_exit() {
  expected_code=$1
  shift
  code=0
  "$@" > out 2> err || code=$?
  if [ "$code" != "$expected_code" ]; then
    echo "$*: expected exit code $expected_code, but got $code: $(cat err)"
    exit 1
  fi
}

expect_text() {
  grep -qF -- "$2" "$1" || { echo "expected '$2' in $1, but got: $(cat "$1")"; exit 1; }
}

expect_exit 1 "$PROGRAM" db status
expect_text err 'no store'

# The example in README.md.
expect_exit 0 "$PROGRAM" db init
expect_exit 0 "$PROGRAM" db add "$example/bench.jsonl"
expect_exit 0 "$PROGRAM" db define boot "$example/boot.json"
expect_exit 0 "$PROGRAM" db seal 2026-03-01T09:10:00Z
expect_exit 0 "$PROGRAM" db run boot
diff "$example/report.txt" out

# Its seal can be taken back once the query is dropped.
expect_exit 1 "$PROGRAM" db unseal --console rack-2
expect_text err "rack-2 can't be unsealed"
expect_exit 0 "$PROGRAM" db drop boot
expect_exit 0 "$PROGRAM" db unseal --console rack-2
expect_exit 0 "$PROGRAM" db define boot "$example/boot.json"

# Its comparison.
expect_exit 0 "$PROGRAM" soak init
expect_exit 0 "$PROGRAM" soak add "$example/soak.jsonl"
expect_exit 0 "$PROGRAM" soak define boot "$example/soak.json"
expect_exit 0 "$PROGRAM" soak compare boot --by power_on.fw
diff "$example/comparison.txt" out
expect_exit 0 "$PROGRAM" soak run boot --where 'power_on.fw="2.1"'
expect_text out '3 finished sessions, 1 pending'

expect_exit 2 "$PROGRAM" db add missing
expect_text err 'no such file or folder'

# A store's own output can be piped back into it, even if that's more than a pipe holds.
"$PROGRAM" copies init
yes '{"time":"2026-03-01T09:00:00Z","console":"old","kind":"on"}' | head -n 20000 > many
expect_exit 0 "$PROGRAM" copies add many
"$PROGRAM" copies events | sed s/old/new/ | expect_exit 0 timeout 20 "$PROGRAM" copies add
expect_text out 'added 20,000 events'

truncate -s 20 db/00000001.blocks
expect_exit 3 "$PROGRAM" db check
expect_text err 'db/00000001.blocks is damaged'

expect_exit 0 "$PROGRAM" --help
expect_text out usage
expect_text out unseal

#!/bin/sh
# Writes to a store while its readers' output is left unread.
set -eu

# Boots of one console, from the first of these seconds to the second.
boots() {
  awk -v first="$1" -v last="$2" 'BEGIN {
    for (t = first; t <= last; t++) {
      printf "{\"time\":\"2026-03-01T%02d:%02d:%02dZ\",\"console\":\"a\",\"kind\":\"on\"}\n",
        t / 3600, t / 60 % 60, t % 60
    }
  }'
}

howfar() { timeout 30 "$PROGRAM" db "$@"; }

# There are more segments and more queries than a command may have files open.
query='{"session": {"start": ["on"]}, "steps": ["on"], "within": "1s"}'
howfar init --segment-size 2400
boots 1 5010 | howfar add > /dev/null
for name in q $(seq 40); do echo "$query" | howfar define "$name"; done
howfar run q > /dev/null
ulimit -n 32

# Each reader is stopped by a full pipe after its first line. It has to print the store as it was.
second=5010
for reader in events 'sessions q' 'sessions q --where on.fw=(none)'; do
  howfar $reader > expected
  howfar $reader | {
    read -r first
    boots $((second + 1)) $((second + 10)) | howfar add > /dev/null
    howfar seal 2026-03-01T00:00:00Z --console a
    howfar run q > /dev/null
    howfar drop q
    echo "$query" | howfar define q
    howfar run q > /dev/null
    echo "$first"
    cat
  } > printed
  cmp expected printed
  second=$((second + 10))
done

# A writer's own output holds up nobody either.
howfar run q --examples 5000 | {
  read -r first
  boots $((second + 1)) $((second + 1)) | howfar add > /dev/null
  cat > /dev/null
}

test "$(howfar check)" = ok

#!/bin/sh
# Puts another store under a store's name, partway through an add.
set -eu

example=$(dirname "$0")/../example
seq 500000 | sed 's/.*/{"time":"2026-03-01T09:00:00Z","console":"a","kind":"log","n":&}/' > big

# Runs this command once the add has written its first segment to the folder "old".
swap_during_add() {
  name=$1
  swap=$2
  "$PROGRAM" old init --segment-size 1000000
  "$PROGRAM" new init
  "$PROGRAM" new add "$example/soak.jsonl" > /dev/null
  "$PROGRAM" "$name" add big > added &
  adding=$!
  timeout 60 sh -c 'until [ -e old/00000001.blocks ]; do sleep 0.01; done'
  sh -c "$swap"
  wait $adding
  test "$(cat added)" = 'added 500,000 events'
}

expect_events() {
  test "$("$PROGRAM" "$1" check)" = ok
  count=$("$PROGRAM" "$1" events | wc -l)
  test "$count" -eq "$2" || { echo "$1 should have $2 events, but has $count"; exit 1; }
}

ln -s old current
swap_during_add current 'ln -sfn new current'
expect_events old 500000
expect_events new 44

rm -r old new
swap_during_add old 'mv old aside; mv new old'
expect_events aside 500000
expect_events old 44

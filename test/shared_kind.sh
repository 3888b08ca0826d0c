#!/bin/sh
# Runs queries in which many patterns have the same kind.
set -eu

# 500 consoles each boot this many times, through this many codes. The last argument gives a code's
# fields, with a & for its number.
new_store() {
  rm -rf db
  "$PROGRAM" db init
  awk -v boots="$1" -v codes="$2" -v fields="$3" 'BEGIN {
    for (t = 0; t < boots * (codes + 1); t++) {
      code = t % (codes + 1)
      rest = code
      sub(/.*/, "\"kind\":\"post\"," fields, rest)
      for (c = 0; c < 500; c++) {
        printf "{\"time\":\"2026-03-01T%02d:%02d:%02dZ\",\"console\":\"r%d\",%s}\n",
          t / 3600, t / 60 % 60, t % 60, c, code ? rest : "\"kind\":\"on\""
      }
    }
  }' | "$PROGRAM" db add > /dev/null
}

# A pattern for each code from the first number to the second, with these fields.
patterns() { seq "$1" "$2" | sed "s/.*/{\"kind\":\"post\",$3}/" | paste -sd,; }

# The query has to run in a few seconds, and its report has to have this line.
expect_quick() {
  "$PROGRAM" db define q
  timeout 20 "$PROGRAM" db run q > report || { echo "the run failed or was too slow: $1"; exit 1; }
  grep -qxF "$1" report || { echo "expected '$1' in: $(cat report)"; exit 1; }
  "$PROGRAM" db drop q
}

new_store 20 199 '"code":&'
expect_quick 'Reached every step: 9,500 sessions' << END
{"session": {"start": ["on"], "idle": "5m"}, "within": "10m", "steps": [$(patterns 1 60 '"code":&')]}
END

# An event mustn't cost more for the patterns that it doesn't match, whichever part of the query they
# are in, and however they differ.
for fields in '"code":&' '"phase":"dxe","code":&' '"code":"&","ok":true' '"seen&":true'; do
  new_store 5 99 "$fields"
  expect_quick 'Reached every step: 2,000 sessions' << END
{"session": {"start": ["on", $(patterns 100 20099 "$fields")]}, "within": "10m",
 "steps": [$(patterns 1 99 "$fields")]}
END
  expect_quick 'Reached every step: 2,000 sessions' << END
{"session": {"start": ["on"], "end": [$(patterns 100 20099 "$fields")]}, "within": "10m",
 "steps": [$(patterns 1 99 "$fields")], "disqualify": [$(patterns 100 20099 "$fields")]}
END
  expect_quick '2,000 finished sessions, 500 pending' << END
{"session": {"start": ["on"]}, "within": "10m", "steps": [$(patterns 1 20000 "$fields")]}
END
done

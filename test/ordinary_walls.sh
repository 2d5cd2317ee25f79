#!/bin/sh
# Plans ordinary walls at the default effort, which takes too long for a unit test.
set -eu

# Plans the job on standard input, and matches the verdict against a pattern.
expect_verdict() {
  "$PROGRAM" > out || true
  head -n 1 out | grep -qE -- "$2" || { echo "$1: expected '$2', but got: $(head -n 1 out)"; exit 1; }
}

any_plan='^(Proven minimum|Best found):'

expect_verdict 'a front with half blocks' "$any_plan" << END
length 8000
courses 190 190 190 190 190 190 190 190 190 190 190 190
joint 8 12
stagger 100
kerf 4
opening 940 2140 6 9 150
opening 4050 4960 1 9
opening 5930 7130 4 9 150
stone 390 190 244
stone 1500 190 2
stone 190 190 24
END

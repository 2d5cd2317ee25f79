#!/bin/sh
# Plans ordinary walls at the default effort, which takes too long for a unit test.
set -eu

# Plans the job on standard input, and matches the verdict against a pattern.
expect_verdict() {
  "$PROGRAM" > out || true
  head -n 1 out | grep -qE -- "$2" || { echo "$1: expected '$2', but got: $(head -n 1 out)"; exit 1; }
}

any_plan='^(Proven minimum|Best found):'

expect_verdict 'a front with half blocks' "$any_plan" << END
length 8000
courses 190 190 190 190 190 190 190 190 190 190 190 190
joint 8 12
stagger 100
kerf 4
opening 940 2140 6 9 150
opening 4050 4960 1 9
opening 5930 7130 4 9 150
stone 390 190 244
stone 1500 190 2
stone 190 190 24
END

expect_verdict 'a front with few long stones' "$any_plan" << END
length 7050
courses 215 140 140 215 215 215 140 215 215 215 140 140
joint 10 10
stagger 75
kerf 4
shortest 150
opening 955 2155 4 10 150
opening 3005 3915 1 10
opening 4820 6320 3 10 150
stone 290 140 40
stone 440 140 27
stone 365 140 32
stone 215 215 75
stone 590 215 28
stone 1500 140 1
stone 1800 140 1
END

expect_verdict 'a brick wall with two odd stones' "$any_plan 14 cuts" << END
length 7300
courses 65 65 65 65 65 65 65 65 65 65 65 65 65 65
joint 8 12
stagger 86
kerf 4
shortest 50
stone 215 65 594
stone 617 65 2
END

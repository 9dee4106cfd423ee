#!/bin/sh
# Replays two long runs with --percentiles: one with a costly tail, and one with the widest costs.
set -eu
. "$(dirname "$0")/helpers.sh"

# Four hours with a text turn every second, of which one in thirty draws 35% too much.
awk 'BEGIN {
  for (s = 0; s <= 14400; s++) {
    printf "pulse %d %d000000\n", s, s > "readings"
    printf "1 %d000000 pulse %d\n", s, s > "markers"
    if (s == 14400) break
    printf "%d000000 %d000000 %d\n", s, s + 1, s % 30 == 29 ? 1350 : 1000 + s % 10 > "readings"
    printf "1 %d100000 begin turn text\n1 %d300000 end turn\n", s, s > "markers"
  }
}'

"$PROGRAM" readings markers --percentiles > out
tail -n 6 out > last
figures="p50_pc=200000000 p95_pc=201000000 p99_pc=270000000"
expect last "^average .* activity=turn count=14400 .* $figures$"
expect last "^kind .* kind=text count=14400 .* $figures$"

# 100,000 turns, each with a reading of its own, whose costs have either sign and up to 17 digits.
awk 'BEGIN {
  turns = 100000
  for (n = 0; n <= turns; n++) {
    printf "pulse %d %d0000000\n", n, n > "readings"
    printf "1 %d0000000 pulse %d\n", n, n > "markers"
    if (n == turns) break
    current = int(2 ^ (31 * (n * 7919 % turns) / turns)) * (n % 3 ? 1 : -1)
    zeros = substr("0000000", 1, n % 8)
    printf "%d0000000 %d0000000 %d\n", n, n + 1, current > "readings"
    printf "1 %d0000000 begin turn k%d\n", n, n % 41 > "markers"
    printf "1 %.0f end turn\n", n * 10000000 + (1 zeros) > "markers"
    printf "%d%s\n", current, zeros > "costs"
  }
}'

"$PROGRAM" readings markers --percentiles --wait 1m --report-every 1h > out
grep '^average .* activity=turn ' out | tail -n 1 > last
sort -n costs > rising

# These three costs are positive, so rounding down turns their later digits into zeros.
for percent in 50 95 99; do
  cost=$(sed -n "${percent}000p" rising)
  rounded=$(echo "$cost" | cut -c 1-3)$(echo "$cost" | cut -c 4- | tr 1-9 0)
  expect last " count=100000 .* p${percent}_pc=$rounded\b"
done

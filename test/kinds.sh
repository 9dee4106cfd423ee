#!/bin/sh
# Replays a day with a page turn every second, of which every sixth is a full flash. Ten text turns
# draw 70% too much, and a flash's current creeps up by 30%. The radio gives 40 kinds in rotation,
# each with a name of the greatest length.
set -eu
. "$(dirname "$0")/helpers.sh"

awk 'function mark(ms, what) { printf "1 %d000 %s\n", s * 1000 + ms, what > "markers" }
BEGIN {
  for (s = 0; s <= 86400; s++) {
    printf "pulse %d %d000000\n", s, s > "readings"
    mark(0, "pulse " s)
    if (s == 86400) break
    is_flash = s % 6 == 0
    current = is_flash ? 23000 + 300 * int(s / 3600) : s % 8640 == 1001 ? 1700 : 1000
    printf "%d000000 %d000000 %d\n", s, s + 1, current > "readings"
    mark(100, is_flash ? "begin turn flash" : "begin turn text")
    mark(200, is_flash ? "begin refresh full" : "begin refresh partial")
    mark(300, "end refresh")
    mark(300, "end turn")
    mark(500, sprintf("begin radio %024d", s % 40))
    mark(600, "end radio")
  }
}'

"$PROGRAM" readings markers > out

tail -n 42 out > last
expect last "kind=text count=72000 left_out=0 .* min_pc=200000000 max_pc=340000000 recent_pc=200000000 "
expect last "kind=full count=14400 .* mean_pc=2645000000 min_pc=2300000000 .* recent_pc=2990000000 mean_us=100000$"
expect last "activity=radio kind=other count=$((86400 * 8 / 40)) left_out=0 "
test "$(grep -c '^kind .* activity=radio ' last)" = 33
test "$(grep -c '^costly .* charge_pc=340000000 .* kind=text$' out)" = 10
test "$(grep -c '^costly ' out)" = 10

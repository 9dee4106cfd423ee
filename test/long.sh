#!/bin/sh
# Replays a simulated bench through pipes: HOURS hours (24 unless set) at 100 readings a second, with
# a page turn every 10 s, on a device whose clock runs 0.1% fast. Every 100th turn uses the radio.
# A reading is missing from the turn at 1,010 s, and the device restarts in the one at 2,010 s.
set -eu
. "$(dirname "$0")/helpers.sh"
seconds=$((${HOURS:-24} * 3600))
mkfifo readings markers

awk -v seconds=$seconds 'BEGIN {
  for (s = 0; s <= seconds; s++) {
    printf "pulse %d %d000000\n", s, s
    for (i = 0; i < 100 && s < seconds; i++) {
      current = 1000
      if (s % 10 == 0 && i >= 10 && i < 60) current = s % 1000 == 500 ? 300000 : 100000
      if (s != 1010 || i != 30) printf "%d0000 %d0000 %d\n", s * 100 + i, s * 100 + i + 1, current
    }
  }
}' > readings &

awk -v seconds=$seconds '
function mark(ms, what) { printf "%d %.0f %s\n", boot, (ms - booted) * 1001, what }
BEGIN {
  for (s = 0; s <= seconds; s++) {
    mark(s * 1000, "pulse " s)
    if (s % 10 != 0 || s == seconds) continue
    mark(s * 1000 + 100, "begin turn")
    if (s == 2010) { boot++; booted = s * 1000 + 900; continue }
    mark(s * 1000 + 200, "begin refresh")
    if (s % 1000 == 500) { mark(s * 1000 + 300, "begin radio"); mark(s * 1000 + 500, "end radio") }
    mark(s * 1000 + 600, "end refresh")
    mark(s * 1000 + 600, "end turn")
  }
}' > markers &

"$PROGRAM" readings markers --replay > out
wait

turns=$((seconds / 10))
costly=$(((seconds + 499) / 1000))
usual_pc=50000000000
turns_pc=$(((turns + 2 * costly) * usual_pc))
measured_pc=$((turns_pc + (seconds * 1000000 - turns * 500000) * 1000 - 1000000000))

tail -n 5 out > last
expect last "activity=turn count=$((turns - 2)) left_out=2 mean_pc=$(((turns_pc - 2 * usual_pc) / (turns - 2)))$"
expect last "activity=radio count=$costly left_out=0 mean_pc=30000000000$"
expect last "missing_us=10000 merged_readings=0 restarts=1 unmatched_pulses=0 rejected_windows=1$"
expect last "^final .* measured_pc=$measured_pc .* unknown_pc=50500000000 waiting_pc=0$"
test "$(grep -c '^costly .* charge_pc=150000000000 ' out)" = $costly
test "$(grep -c '^costly ' out)" = $costly
test "$(grep -c '^totals ' out)" = $((seconds / 60))

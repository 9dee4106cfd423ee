#!/bin/sh
# Tests the built program, $PROGRAM, with real pipes and signals. It runs in an empty folder.
set -eu
. "$(dirname "$0")/helpers.sh"

# wait_for TEST...: waits up to twenty seconds for the test to pass.
wait_for() {
  for _ in $(seq 200); do
    if "$@"; then return; fi
    sleep 0.1
  done
  echo "still not true: $*"
  cat out
  exit 1
}

# start_worker [OPTION]...: starts a live run, with the bench's pipe as 3 and the device's as 4.
start_worker() {
  "$PROGRAM" readings markers "$@" > out &
  worker=$!
  exec 3> readings 4> markers
}

# Sends 30 s of the bench's lines at once.
burst() {
  awk 'BEGIN {
    for (s = 0; s <= 30; s++) printf "pulse %d %d\n%d %d 1\n", s, s * 1e6, s * 1e6, (s + 1) * 1e6
  }' >&3
}

finish_worker() {
  exec 3>&- 4>&-
  expect_exit 0 wait $worker
}

mkfifo readings markers
trap 'kill $worker 2> /dev/null || true' EXIT

# Late markers are joined while both pipes stay open, and SIGTERM prints the final totals.
start_worker --wait 1m --report-every 1ms
printf 'pulse 1 0\n0 1000 5\npulse 2 1000\n' >&3
wait_for grep -q '^totals .* waiting_pc=5000$' out
printf '1 70 pulse 1\n1 170 begin turn\n1 370 end turn\n1 1070 pulse 2\n' >&4
now=1000
add_reading_and_look() {
  echo "$now $((now + 1000)) 0" >&3
  now=$((now + 1000))
  grep -q 'activity=turn count=1 left_out=0 mean_pc=1000$' out
}
wait_for add_reading_and_look
kill -TERM $worker
expect_exit 143 wait $worker
expect out '^final .* measured_pc=5000 turn_pc=1000 .* idle_pc=4000 unknown_pc=0 waiting_pc=0$'
exec 3>&- 4>&-

# The device writes on time, while 30 s of the bench's lines are held up and then come at once.
start_worker
for second in $(seq 0 30); do
  echo "1 ${second}000000 pulse $second" >&4
  sleep 0.01
done
burst
finish_worker
expect out '^final .* idle_pc=30000000 unknown_pc=1000000 '

# The same, but the worker is stopped meanwhile, so both are still in their pipes when it goes on.
start_worker
pulses() { seq "$1" "$2" | sed 's/.*/1 &000000 pulse &/'; }
pulses 0 2 >&4
sleep 0.2
kill -STOP $worker
pulses 3 30 >&4
burst
kill -CONT $worker
finish_worker
expect out '^final .* idle_pc=30000000 unknown_pc=1000000 '

# The same, with almost 4 MB of markers, which is far more than their pipe holds.
start_worker
expect_exit 0 timeout 20 awk 'BEGIN {
  for (t = 0; t < 30e6; t += 400) {
    if (t % 1e6 == 0) printf "1 %d pulse %d\n", t, t / 1e6
    printf "1 %d begin refresh\n1 %d end refresh\n", t, t + 100
  }
  print "1 30000000 pulse 30"
}' >&4
burst
finish_worker
expect out '^final .* refresh_pc=7500000 .* unknown_pc=1000000 '

# A device that never even opens its pipe holds up neither the bench nor the end of the run.
"$PROGRAM" readings markers --wait 1s --buffer 100 > out &
worker=$!
awk 'BEGIN { for (t = 0; t < 500000; t++) { if (t % 1000 == 0) print "pulse", t, t; print t, t + 1, 3 } }' > readings
expect_exit 0 wait $worker
expect out '^final .* measured_pc=1500000 .* unknown_pc=1500000 waiting_pc=0$'
expect out '^health .* merged_readings=[1-9]'

# Nor does a device that never stops writing.
printf 'pulse 1 0\n0 10 3\npulse 2 10\n' |
  expect_exit 0 timeout 20 "$PROGRAM" - /dev/zero --wait 100ms > out
expect out '^final .* measured_pc=30 .* unknown_pc=30 '

# A signal is noticed even when the bench never pauses.
awk 'BEGIN { for (t = 0; t < 1e9; t++) print t, t + 1, 3 }' > readings &
"$PROGRAM" readings markers --report-every 100ms > out &
worker=$!
wait_for grep -q '^totals at_us=100000 ' out
kill -TERM $worker
expect_exit 143 wait $worker
expect out '^final '

# An input that can't be read ends the run, and so does output that can't be written.
expect_exit 2 "$PROGRAM" readings . > out 2> err
expect err 'folder'
expect_exit 3 "$PROGRAM" /dev/null /dev/null > /dev/full 2> err
expect err 'output was lost'

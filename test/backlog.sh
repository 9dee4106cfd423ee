#!/bin/sh
# Checks that memory doesn't grow with the length of a live run when the writers outrun the worker.
# Unlike memory.sh, it doesn't compare an early peak with a late one, which a late backlog would
# upset. It allows for a full backlog at any time, over a run so long that a small leak is larger.
set -eu
. "$(dirname "$0")/helpers.sh"
[ -r /proc/self/status ] || { echo "measuring memory needs /proc" > "$SKIP_FILE"; exit 0; }
seconds=400  # on the bench's clock
pulses_per_second=9999  # They're 100 us apart, and stop just short of the next second.
pulses=$((seconds * pulses_per_second))

# The worker keeps up to 4 MB of the log, which passes through two lists that each grow by copying.
# With its queues, that has come to 9 to 17 MB, even over 10 million pulses. Keeping 8 bytes for each
# pulse would be over this limit with no backlog at all.
allowed_growth_kb=28672

mkfifo readings markers
trap 'kill $worker 2> /dev/null || true' EXIT

# One second of each input, with ABC for the three digits of its number.
awk -v pulses=$pulses_per_second 'BEGIN {
  for (n = 0; n < pulses; n++) {
    t = n * 100
    printf "pulse ABC%04d ABC%06d\n", n, t > "bench"
    printf "ABC%06d ABC%06d 1\nABC%06d ABC%06d 1\n", t, t + 20, t + 20, t + 100 > "bench"
    printf "1 ABC%06d pulse ABC%04d\n1 ABC%06d begin turn\n", t, n, t + 10 > "device"
    printf "1 ABC%06d end turn\n", t + (n % 50 == 49 ? 90 : 30) > "device"
  }
}'

# write_seconds FILE FIRST LAST: tr is several times as fast as the worker, and awk is slower.
write_seconds() {
  for second in $(seq -f %03g "$2" "$3"); do tr ABC "$second" < "$1"; done
}

peak_kb() { awk '$1 == "VmHWM:" { print $2 }' "/proc/$worker/status"; }

# measure CASE EXIT_CODE BENCH_EDIT DEVICE_EDIT [OPTION]: the edits are sed scripts.
measure() {
  sed -E "$3" bench > bench.edited
  sed -E "$4" device > device.edited
  "$PROGRAM" readings markers --wait 50ms --buffer 1000 --report-every 10ms ${5:-} > out 2> /dev/null &
  worker=$!
  exec 3> readings 4> markers
  before=$(peak_kb)

  # The log starts 3 MB ahead, so there's a large backlog on any machine.
  write_seconds device.edited 0 3 >&4
  write_seconds device.edited 4 $((seconds - 1)) >&4 &
  write_seconds bench.edited 0 $((seconds - 1)) >&3
  wait $!
  after=$(peak_kb)
  echo "$1: the peak went from $before KB to $after KB"
  [ "$before" -gt 0 ] && [ "$after" -le $((before + allowed_growth_kb)) ] || exit 1

  exec 3>&- 4>&-
  expect_exit "$2" wait $worker
  tail -n 5 out > last
}

all_measured="^final .* measured_pc=$((pulses * 100)) "

measure healthy 0 '' ''
expect last "$all_measured"
expect out '^costly '  # The markers really were joined.

measure new_kinds 0 '' 's/(ABC[0-9]+) begin turn/& k\1/'
expect last "$all_measured"
expect last '^kind .* kind=other count=[1-9]'

measure new_costs 0 's/^(ABC[0-9]+) (.*) 1$/\1 \2 \1/' '' --percentiles
expect last '^average .* p99_pc=[1-9]'

measure silent 0 '' 'd'
expect last "$all_measured"

measure no_pulses 0 '' '1!{/pulse/d}'
expect last "$all_measured"

# Readings are missing, some ends are damaged, and every tenth pulse has a new boot number.
measure faulty 1 '/20 1$/d' 's/([147]30 end) turn/\1 rad/; s/^1( .* pulse (.*0))$/\2\1/'
expect last "^final .* measured_pc=$((pulses * 80)) "
expect last '^health .* restarts=[1-9]'

measure stopped_clocks 1 's/^ABC.*/0 100 1/; s/ABC[0-9]{6}/0/' 's/ABC[0-9]{6}/0/'
expect last '^final .* measured_pc=100 '

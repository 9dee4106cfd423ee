#!/bin/sh
# Feeds the worker long live runs, and checks that its peak memory stops growing after the first
# quarter. A run has 400,000 pulses, as 4.6 days would at one a second, but they're 100 us apart so
# that the worker's own clock also goes through many waits.
set -eu
. "$(dirname "$0")/helpers.sh"
[ -r /proc/self/status ] || { echo "measuring memory needs /proc" > "$SKIP_FILE"; exit 0; }
pulses=400000
allowed_growth_kb=2048  # Keeping 8 bytes for each pulse would be more.
mkfifo readings markers
trap 'kill $worker 2> /dev/null || true' EXIT

# measure CASE EXIT_CODE MEASURED_PC [OPTION]
measure() {
  "$PROGRAM" readings markers --wait 50ms --buffer 1000 --report-every 10ms ${4:-} > out 2> /dev/null &
  worker=$!
  awk -v how="$1" -v pulses=$pulses -v allowed=$allowed_growth_kb -v status="/proc/$worker/status" '
  function peak_kb(kb) {
    while ((getline < status) > 0) if ($1 == "VmHWM:") kb = $2
    close(status)
    return kb
  }
  function is_busy(state) {
    while ((getline < status) > 0) if ($1 == "State:") state = $2
    close(status)
    return state == "R"
  }
  function mark(offset, what) { if (how != "silent") print boot, t + offset, what > "markers" }
  BEGIN {
    boot = 1
    printf "" > "markers"
    for (n = 0; n < pulses; n++) {
      t = how == "stopped_clocks" ? 0 : n * 100
      print "pulse", n, t > "readings"
      current = how == "new_costs" ? n + 1 : 1
      for (i = 0; i < 100; i += 20) {
        print t + i, t + i + (how == "faulty" ? 10 : 20), current > "readings"
      }
      if (how != "no_pulses" || n == 0) mark(0, "pulse " n)
      mark(10, how == "new_kinds" ? "begin turn k" n : "begin turn")
      mark(n % 50 == 49 ? 90 : 30, "end turn")
      if (how == "faulty" && n % 3 == 0) mark(95, "end rad")
      if (how == "faulty" && n % 7 == 0) boot++
      fflush("markers")
      fflush("readings")

      # A backlog takes up to 3 MB, which would look like growth if the first one came late.
      if (n % 200 == 0) for (tries = 0; tries < 10000 && is_busy(); tries++) {}
      if (n == pulses / 4) early = peak_kb()
    }

    late = peak_kb()
    print how ": the peak went from " early " KB to " late " KB"
    exit !(early > 0 && late > 0 && late - early <= allowed)
  }'

  expect_exit "$2" wait $worker
  tail -n 1 out | grep -q "^final .* measured_pc=$3 " || { tail -n 5 out; exit 1; }
}

measure healthy 0 $((pulses * 100))
grep -q '^costly ' out  # The markers really were joined.
measure new_kinds 0 $((pulses * 100))
tail -n 5 out | grep -q '^kind .* kind=other count=[1-9]'
measure new_costs 0 $((pulses * (pulses + 1) * 50)) --percentiles
tail -n 5 out | grep -q '^average .* p99_pc=[1-9]'
measure silent 0 $((pulses * 100))
measure no_pulses 0 $((pulses * 100))
measure faulty 1 $((pulses * 50))
measure stopped_clocks 1 100

#!/bin/sh
# Puts one hiccup into runs of a real size.
set -eu
. "$(dirname "$0")/helpers.sh"

# An hour at 1,000 uA, with a page turn every second.
awk 'BEGIN { for (s = 0; s <= 3600; s++) {
  printf "pulse %d %d000000\n", s, s > "R"; printf "1 %d000000 pulse %d\n", s, s > "M"
  if (s == 3600) break
  printf "%d000000 %d000000 1000\n", s, s + 1 > "R"
  printf "1 %d100000 begin turn\n1 %d300000 end turn\n", s, s > "M" } }'
mkfifo readings markers

# live_hour EDIT: garbles a pulse, and sends the markers only once the worker has all the readings.
live_hour() {
  : > out
  timeout 60 "$PROGRAM" readings markers --wait 2h > out &
  sed "$1" R > readings
  timeout 20 sh -c 'until grep -q "^totals at_us=3600000000 " out; do sleep 0.1; done'
  sed "$1" M > markers
  wait $!
}

for garbled in '180 1800000000' '1800 180000000' '1800 18000000000'; do
  live_hour "s/^pulse 1800 .*/pulse $garbled/"
  expect out 'activity=turn count=3600 left_out=0 mean_pc=200000000$'
done
live_hour 's/ pulse 1200$/ pulse 1700/'
expect out 'activity=turn count=3598 left_out=2 mean_pc=200000000$'

# The bench's clock steps back over nearly all of a million waiting readings. Closing up the buffer
# behind each of them would take many minutes.
awk 'BEGIN { for (t = 0; t < 1000000; t++) print t, t + 1, 1; for (t = 10; t <= 1000000; t++) print t, t + 1, 2 }' > R
code=0
timeout 30 "$PROGRAM" R /dev/null --buffer 1000000 --report-every 1000001us > out 2> /dev/null || code=$?
[ $code = 1 ] || { echo "expected exit code 1, but got $code"; exit 1; }
expect out '^totals .* measured_pc=1000002 .* unknown_pc=999990 waiting_pc=12$'
expect out '^health .* missing_us=0 merged_readings=0 '

# Reviews

## 2027-01-07, at 25dcc68

### What I tried
- 1,500 sound logs against a model of my own, with drift at its limit, gaps, overlaps, negative currents,
  times near 2^53 and over 32 kinds. Shares, means, kinds' costs, percentiles and costly turns all matched.
- The same logs with lines lost, repeated, swapped or garbled, and with small buffers. Nothing panicked,
  every total added up, and `--percentiles` added only its fields.
- The edges of the options, CRLF, inputs given twice or swapped, links, the program's own output as input,
  and a full disk. Late, silent and unopened pipes, a 3 MB backlog, a slow reader, signals and `nohup`.
  Three days at 50 readings a second took 1.2 s and 14 MB with `--percentiles`.

### Bugs, worst first
Each starts from this hour at 1,000 µA, with a page turn every second, and runs as `tmp/main R M`. To add a
line "in second N", put it just before the device's `pulse N+1`.

    awk 'BEGIN { for (s = 0; s <= 3600; s++) {
      printf "pulse %d %d000000\n", s, s > "R"; printf "1 %d000000 pulse %d\n", s, s > "M"
      if (s == 3600) break
      printf "%d000000 %d000000 1000\n", s, s + 1 > "R"
      printf "1 %d100000 begin turn\n1 %d300000 end turn\n", s, s > "M" } }'

**1. Old markers that come again bill the radio for an hour when it was off.**
- Input: add `1 5400000 begin radio`, `1 6400000 end radio`, `1 7400000 begin radio` and
  `1 30400000 end radio`, each in its own second. Repeat the middle two, unchanged, in second 100. Resending
  the whole first eight seconds of the log there does the same.
- Right: `radio_pc=24000000000`, with the later charge unknown or going to turns and idle time. Rule 4 of
  NOTES.md blames only what was running, and an activity whose markers step back is in doubt until they catch
  up. These never catch up, and none of README.md's limits gives this input.
- Got: `radio_pc=3523000000000`, which is 98% of the hour, with no `in_doubt=1`, no warning and exit code 0.
  With `--wait 1m` the answer is right.

**2. One time that's garbled far ahead can make the rest of the run unknown.**
- Input: add `1 95400000 begin radio` (for 5400000) in second 5, and `1 7600000 end radio` in second 7.
- Right: only those few seconds are unknown. NOTES.md says that a time over `--wait` ahead "is taken as
  garbled, and isn't waited for", and the sound `end` says that the radio is off.
- Got: `unknown_pc=3594000000000` of 3600000000000, the radio `in_doubt=1` to the end, and exit code 0. If the
  radio is next used after half an hour, that half hour is unknown.

**3. One garbled pulse number before a flood of junk loses the rest of the log.**
- Input: change the device's `pulse 5` to `pulse 5555`, and add 9,997 lines of `oops` in second 5, as a crash
  dump might.
- Right: about two seconds are unknown and 3,598 turns are averaged, as happens with 9,996 lines. README.md's
  limit takes two garbled numbers in a row, and every later line is sound.
- Got: 4 turns averaged, 2 left out, and `unknown_pc=3596000000000`. Only the junk is reported, with exit code 1.

**4. Just as it starts, a live burst can overtake markers that came first.** This is minor.
- Input: start the worker on two named pipes. At once, from one process, write the first 30 seconds of M and
  close that pipe. Only then open the other, and write those of R.
- Right: 30 turns and `unknown_pc=0`, since NOTES.md has markers that have arrived used first.
- Got: 10 turns and `unknown_pc=20000000000`, with exit code 0, in 18 of 300 tries. I never saw it with 1 ms
  between the writes, or once the worker had both pipes open.

### For the owner to decide
These follow README.md or NOTES.md, but could hurt. The exit code is 0 unless it's given.
- One garbled boot number turns a running radio off. A run of 95 s was charged for 3.6 s, and nearly all the
  rest went to turns and idle time. NOTES.md has this rule, but README.md's limits don't.
- If the time on the last `end radio` loses a digit, the rest of the run is unknown. One line of junk after
  that `end` does the same, with exit code 1.
- A run of no length is averaged at zero, even inside missing readings. One halved a mean and made `p50_pc` 0.
- A recording given as `- < R`, with markers from a pipe that starts a second late, is taken as live. Without
  `--replay`, all but 10 s of 11 hours was unknown.

Earlier tickets accepted the next ones. This is what they cost in a run of 100 s:
- With five seconds of the log lost, two turns became one. That gave a false `costly` line and a `p99_pc`
  26 times too high, with nothing on the `health` line. Percentiles came after this limit was accepted.
- A lost `end radio` took 45% off the refreshes' mean. When the radio never began again, it kept 95% of all charge.
- A radio that was on before the log began, or whose first `begin` was damaged, paid nothing for 90 s or more.
- Two pulse numbers in a row that were garbled too high left 96% unknown.
- One reading with both times garbled ahead lost the other 94 s of readings, with exit code 1.
- `--buffer 8` halved the mean turn, and left none out.

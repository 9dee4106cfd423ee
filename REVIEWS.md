# Reviews
Bugs 1, 2, 5 and 6 have since been fixed, and so has the doubt after a boot banner. README.md's limits give the rest.

## 2027-01-07, at 25dcc68

### What I tried
- 1,500 sound logs against a model of my own, with drift at its limit, gaps, overlaps, negative currents,
  times near 2^53 and over 32 kinds. Shares, means, kinds' costs, percentiles and costly turns all matched.
- The same logs with lines lost, repeated, swapped or garbled, and with small buffers. Nothing panicked,
  every total added up, and `--percentiles` added only its fields.
- The edges of the options, CRLF, inputs given twice or swapped, links, the program's own output as input,
  and a full disk. Late, silent and unopened pipes, a 3 MB backlog, a slow reader, signals and `nohup`.
  Three days at 50 readings a second took 1.2 s and 14 MB with `--percentiles`.

### Bugs, worst first
Each starts from this hour at 1,000 µA, with a page turn every second, and runs as `tmp/main R M`. To add a
line "in second N", put it just before the device's `pulse N+1`.

    awk 'BEGIN { for (s = 0; s <= 3600; s++) {
      printf "pulse %d %d000000\n", s, s > "R"; printf "1 %d000000 pulse %d\n", s, s > "M"
      if (s == 3600) break
      printf "%d000000 %d000000 1000\n", s, s + 1 > "R"
      printf "1 %d100000 begin turn\n1 %d300000 end turn\n", s, s > "M" } }'

**1. Old markers that come again bill the radio for an hour when it was off.**
- Input: add `1 5400000 begin radio`, `1 6400000 end radio`, `1 7400000 begin radio` and
  `1 30400000 end radio`, each in its own second. Repeat the middle two, unchanged, in second 100. Resending
  the whole first eight seconds of the log there does the same.
- Right: `radio_pc=24000000000`, with the later charge unknown or going to turns and idle time. Rule 4 of
  NOTES.md blames only what was running, and an activity whose markers step back is in doubt until they catch
  up. These never catch up, and none of README.md's limits gives this input.
- Got: `radio_pc=3523000000000`, which is 98% of the hour, with no `in_doubt=1`, no warning and exit code 0.
  With `--wait 1m` the answer is right.

**2. One time that's garbled far ahead can make the rest of the run unknown.**
- Input: add `1 95400000 begin radio` (for 5400000) in second 5, and `1 7600000 end radio` in second 7.
- Right: only those few seconds are unknown. NOTES.md says that a time over `--wait` ahead "is taken as
  garbled, and isn't waited for", and the sound `end` says that the radio is off.
- Got: `unknown_pc=3594000000000` of 3600000000000, the radio `in_doubt=1` to the end, and exit code 0. If the
  radio is next used after half an hour, that half hour is unknown.

**3. One garbled pulse number before a flood of junk loses the rest of the log.**
- Input: change the device's `pulse 5` to `pulse 5555`, and add 9,997 lines of `oops` in second 5, as a crash
  dump might.
- Right: about two seconds are unknown and 3,598 turns are averaged, as happens with 9,996 lines. README.md's
  limit takes two garbled numbers in a row, and every later line is sound.
- Got: 4 turns averaged, 2 left out, and `unknown_pc=3596000000000`. Only the junk is reported, with exit code 1.

**4. Just as it starts, a live burst can overtake markers that came first.** This is minor.
- Input: start the worker on two named pipes. At once, from one process, write the first 30 seconds of M and
  close that pipe. Only then open the other, and write those of R.
- Right: 30 turns and `unknown_pc=0`, since NOTES.md has markers that have arrived used first.
- Got: 10 turns and `unknown_pc=20000000000`, with exit code 0, in 18 of 300 tries. I never saw it with 1 ms
  between the writes, or once the worker had both pipes open.

### For the owner to decide
These follow README.md or NOTES.md, but could hurt. The exit code is 0 unless it's given.
- One garbled boot number turns a running radio off. A run of 95 s was charged for 3.6 s, and nearly all the
  rest went to turns and idle time. NOTES.md has this rule, but README.md's limits don't.
- If the time on the last `end radio` loses a digit, the rest of the run is unknown. One line of junk after
  that `end` does the same, with exit code 1.
- A run of no length is averaged at zero, even inside missing readings. One halved a mean and made `p50_pc` 0.
- A recording given as `- < R`, with markers from a pipe that starts a second late, is taken as live. Without
  `--replay`, all but 10 s of 11 hours was unknown.

Earlier tickets accepted the next ones. This is what they cost in a run of 100 s:
- With five seconds of the log lost, two turns became one. That gave a false `costly` line and a `p99_pc`
  26 times too high, with nothing on the `health` line. Percentiles came after this limit was accepted.
- A lost `end radio` took 45% off the refreshes' mean. When the radio never began again, it kept 95% of all charge.
- A radio that was on before the log began, or whose first `begin` was damaged, paid nothing for 90 s or more.
- Two pulse numbers in a row that were garbled too high left 96% unknown.
- One reading with both times garbled ahead lost the other 94 s of readings, with exit code 1.
- `--buffer 8` halved the mean turn, and left none out.

## 2027-01-07, second review, at f4ac8dc
The code hasn't changed, so the four bugs above are still open. These are new.

### What I tried
- 600 logs run both live and from files, with markers up to 20 s early, up to 7 s late, or in batches. They had
  missed pulses, gaps, restarts, lost markers and junk. The final reports and `costly` lines all matched.
- Memory over 800,000 live pulses with the log always behind, just ahead or 3 MB ahead. It leveled off.
- Stopping and resuming the worker, a flood of junk on either live input, a terminal that hangs up, and a file
  that's emptied or replaced while it's read. I found nothing wrong there.
- Either clock stepping back, one garbled pulse while markers are late, and one process feeding both pipes.

### Bugs, worst first
**5. After the bench's clock steps back, a page turn is averaged with charge that was drawn before it began.**
- Input: 30 s at 1,000 µA with a turn every second, and the radio drawing 100 mA from 20.4 s to 20.8 s. At
  20.9 s the bench's clock steps back by 0.7 s. Run `tmp/main R M --percentiles`.

      awk 'BEGIN { for (t = 0; t <= 300; t++) { s = int(t / 10); b = t < 209 ? t : t - 7
        if (t % 10 == 0) { printf "pulse %d %d00000\n", s, b > "R"; printf "1 %d000000 pulse %d\n", s, s > "M" }
        if (t == 300) break
        if (t % 10 == 1) printf "1 %d100000 begin turn\n1 %d300000 end turn\n", s, s > "M"
        if (t == 204) print "1 20400000 begin radio\n1 20800000 end radio" > "M"
        printf "%d00000 %d00000 %d\n", b, b + 1, (t >= 204 && t < 208 ? 100000 : 1000) > "R" } }'

- Right: the turn after `pulse 21` is left out, since both of its readings were refused, and a damaged reading
  is a missing one (SPEC.md, and rules 3 and 4 of NOTES.md). Every turn drew 200000000, so that's `mean_pc` and
  `p99_pc`, and none is costly. README.md's limit says only that readings are refused after such a step.
- Got: that turn is averaged, with the radio's charge. There's a false `costly` line with
  `charge_pc=20000000000` and `radio_pc=0`, then `mean_pc=882758620` and `p99_pc=20000000000`, which is 100 times
  too high. Only the refused readings are reported, with exit code 1. Live pipes do the same, and a step of
  3.7 s gives the same `costly` line and `p99_pc`.

**6. On a live bench, one garbled pulse loses about as much time as the markers are late.**
- Input: the hour from the first review, with the bench's `pulse 1800` changed to `pulse 180`. Feed it through
  two pipes with `--wait 10m`, keeping the markers 540 pulses behind the readings.
- Right: 3,600 turns and `unknown_pc=0`, as the same lines give from files, and as the pipes give without the
  garbling. Both sides saw every other pulse, and every marker came within the wait. README.md's limit takes
  two garbled numbers in a row.
- Got: 482 turns left out and `unknown_pc=482000000000`, with no warning and exit code 0. Dropping a digit from
  that pulse's time does the same, and changing the device's `pulse 1200` to `pulse 1700` loses 502 turns.
  With the default wait and markers 7 s late, 6 turns were lost.
- To see it from a shell, run `tmp/main <(cat R) <(sleep 1; cat M) --wait 2h`, which leaves out 1,622 turns.

**7. `--replay` can take ten times as long as the recording, if one process feeds both pipes.**
- Input: 12 s at 10,000 readings a second, written in order of time, as a script that splits one capture
  would. No marker is late.

      mkfifo r m
      awk 'BEGIN { for (s = 0; s <= 12; s++) {
        printf "1 %d000000 pulse %d\n", s, s > "m"; fflush("m"); printf "pulse %d %d000000\n", s, s > "r"
        if (s < 12) for (t = s * 1e6; t < (s + 1) * 1e6; t += 100) printf "%d %d 1000\n", t, t + 100 > "r" } }' &
      time tmp/main r m --replay

- Right: well under a second. README.md gives `--replay` for pipes that carry a recording, and without it the
  same totals take 0.03 s.
- Got: the right totals after 120 s, nearly all of it idle, with no warning. That's a whole `--wait` for each
  pulse, so an hour would take ten. With 5,000 readings a second and markers 2 s late it took 60 s, and with
  1,000 it didn't stall.

### For the owner to decide
These follow README.md or NOTES.md, but could hurt. The exit code is 0 unless it's given.
- A `begin radio` that was written half an hour early, with its true time, billed the radio for 1,795 s though
  it ran for 0.4 s. NOTES.md takes such a time as garbled. But README.md says that markers written too early
  never make anyone pay for more than it drew, and that holds only within `--wait`.
- The device's clock was set back by 1 s during a short use of the radio, as a time sync might do. The radio
  wasn't used again, and all the rest of the hour was unknown.
- One line of boot banner at a restart left 96% of an hour unknown, with exit code 1, since the radio had been
  used in the old boot and never in the new. NOTES.md has this rule, but README.md says that a restart ends doubt.
- A pulse counter that wraps around on both sides loses everything after the wrap, with no warning.
- With live readings, and markers in a regular file that's still being written, all that's added to that file
  is ignored with no warning, and its charge is unknown.
- If the markers come from a terminal and it hangs up, as a USB console may at a restart, the whole run ends
  with exit code 2, though the bench is still sending.
- An extra digit on the end time of one reading at 100 mA stretched it to 52 s. That made the hour's
  `measured_pc` 2.4 times too high and gave false `costly` lines, with exit code 1.

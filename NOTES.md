# Notes

## Open questions
None.

## Rules that must always hold
1. In every report, the charge of the activities, idle time, unknown time and what's waiting adds up exactly to what was measured. An activity's `kind` lines, if it has any, add up exactly to its total, its `count` and its `left_out`.
2. Coarsening never changes the total.
3. No run is averaged if it spans missing readings, a device restart, or waiting charge that a refused reading contradicts.
4. Charge is only blamed on an activity that was running at the time, by the bench's clock. If the worker can't tell, the charge is unknown. The owner has two exceptions: a damaged line casts no doubt on an activity that no sound marker has named, and a restart ends all doubt, even with damaged lines just before the new boot's first marker. README.md's limits give the inputs that can still mislead it.
5. On a live bench, no reading waits for markers longer than the limit, and a silent device never holds up the readings.
6. Memory doesn't grow with the length of the run. So percentiles come from a count for each rounded cost, of which there are only so many, and never from a list of the runs.
7. Charge that moves goes only to unknown, and is exactly what that one run had been given. It comes out of that run's kind.
8. A run counts under its own kind only, and one that's left out touches no mean, lowest or highest.
9. A percentile covers the same runs and costs as its line's `mean_pc`. It's exactly the cost at place P × `count` ÷ 100, rounded up, in rising order, and is then rounded down to three significant digits. So `p50_pc` ≤ `p95_pc` ≤ `p99_pc`.
10. One garbled pulse number, or pulse time on the bench, costs at most three pulse intervals, however late the markers are within the wait. The owner lets one exception stay, for a flood of lines behind such a pulse, which is in README.md's limits.
11. Resent markers, older than an activity's latest, never bill it while it's off. The owner accepts one exception: after the device's clock is set back, a marker that's resent from before that is believed if its time is within `--wait` of the new clock's.

## Other rules
### Waiting for markers
- A live reading's wait ends when either the bench's clock or the worker's own has moved on by `--wait`. Markers that have already arrived are used before either clock ends a wait: the backlog, and up to 1 MB more for each chunk of readings. If the worker's clock leaves nothing waiting, a status is printed.
- In a replay, only the bench's clock ends a reading's wait. If a wanted marker doesn't come for a whole `--wait`, the readings go on without it until markers come again. A damaged line counts as a marker here, and a comment doesn't. But bytes that have already arrived are always read first, so an endless flood such as /dev/zero holds up a replay.
- Markers after the bench's last pulse charge nobody and change no mean. The log may be read for two pulses past it, and what's read there can still show that an end was lost, and counts toward `left_out`, `in_doubt`, `health` and damaged lines.
- A window with over 100,000 begins and ends is unknown.

### Markers out of order
- After a marker steps back in time, charge is unknown from the last pulse until the first one that has caught up.
- The clock counts as set back for good if the log steps back by over `--wait`, and its next shared pulse is still behind an earlier pulse. An activity that was already in doubt stays so until its next marker. After that, a time that's over `--wait` ahead, but older than the activity's latest on the old clock, is taken as resent and not as garbled, by rule 11.
- An activity's marker that follows a garbled time in the same window shows as `in_doubt=1` until the next shared pulse. It stays in doubt if it's also older than the last shared pulse, or than a sound marker of its own.

### Garbled pulse and boot numbers
- A pulse in the device's log whose next has a lower number may be garbled. It's paired only if the bench has already seen it.
- One pulse number that's garbled upward just before a restart doesn't condemn the new boot. If its pair skipped pulses of the bench's, the new boot's first number is low only up to the first of those.
- If the log comes back to a boot with no shared pulse in between, as after a garbled boot number or a resend, that boot's markers are still held to its earlier times.
- A boot that counted its pulses afresh stays refused across a garbled boot number, until another boot has had two pulses.

### Runs and kinds
- Nothing is taken to be running after a restart. A run that it cuts counts as left out, as does one that's still going at the end, and an `end` with no `begin`.
- An `end` after a damaged line counts under the kind of the run that was open, though the damage may have hidden a change of kind. That run is left out.
- A kind keeps its place among the 32 for the whole run, even if it never gets a line. A `begin` that's out of order takes a place too, and a damaged one doesn't.
- No page turn is costly while its kind's mean is zero or negative, as it is when the battery charges. Costly turns stay in the averages and percentiles, and in their kind's highest and recent cost.

### Damaged lines
- A line of over 4,096 bytes is damaged, and so is a last line with no line ending. Of several damaged lines in a row, only the first is named on standard error, but all are counted.
- A damaged reading is a missing one, and isn't part of the measured total. It casts no doubt, and doesn't stop a lost end's charge from moving. One that's refused for an overlap spoils only readings that came before it, and their charge is unknown at once.

### Printing and stopping
- Reports are never dropped. If 4,096 are waiting to be read, the worker stops reading its inputs.
- If either input can't be read, the run ends, and the final totals cover what was read.
- After a signal, the final totals have 5 s to print, and then the program ends by that signal.

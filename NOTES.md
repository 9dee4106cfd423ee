# Notes

## Open questions
SPEC.md is a short brief, so these were decided here. README.md gives each decision in full.
- **What do benches and devices write?** The brief has no format. Both write lines of text, and the bench numbers the pulses.
- **Who pays when activities overlap?** A refresh and the radio split the charge evenly. A page turn costs all that was drawn while it ran.
- **What is unusually costly?** More than 150% of the average of the earlier page turns, once there are ten.
- **Can markers overtake each other?** They're taken to be late but in order. One that steps back in time makes the time around it unknown.
- **Energy or charge?** No voltage is measured, so every figure is a charge.

## Rules that must always hold
1. The charge of the activities, idle time and unknown time adds up exactly to what was measured.
2. Coarsening never changes the total.
3. An activity that spans missing readings or a device restart is never in an average.
4. Charge is only blamed on an activity that was running at the time, by the bench's clock. If the worker can't tell, the charge is unknown.
5. No reading waits for markers longer than the limit, and a silent device never holds up a live bench.
6. Memory doesn't grow with the length of the run.

// Pairs each pulse in the device's log with the same pulse on the bench.
//
// Any pulse may be garbled, so nothing that would lose many others is done on the word of just one.
// Each side's next pulse has to confirm it:
//
// - The bench's seems too low: it displaces no run of waiting pulses yet (`BenchPulses.suspect`).
// - The bench's seems too high: the device's aren't given up on yet (`BenchPulses.has_passed`).
// - The device's seems too high: if the bench lacks that number, the log waits only until a lower
//   one follows (`is_contradicted`). If the bench has it, they're paired, but the pulses that this
//   skips are kept for now (`discard_if_confirmed`), and don't count against a new boot
//   (`Numbering.first_skipped`).
// - The device's seems too low: it takes two to refuse a boot (`Numbering`).
import ./bench_pulses { BenchPulses }
import ./input { Marker, Pulse }
import ./numbering { Numbering }
import ./units { Time }

// How far to look for the device's next pulse, while the bench has yet to see the one before it.
const max_lookahead = 10_000

// A line of the device's log. `bench_time` is set for a pulse that the bench saw too.
pub type Entry = marker(Marker, bench_time: Time?) | damaged

data DevicePulse { boot: Int, number: Int, at: Time }

pub type Matcher {
  bench: BenchPulses,
  device: Deque<Marker?> = Deque(),  // none stands for a damaged line
  previous: DevicePulse? = none,     // the latest that has come out
  has_bench_ended: Bool = false,
  numbering: Numbering = Numbering(),
  pub readonly unmatched: Int = 0,  // the device's pulses that found no partner
}

// The device's lines that have gone in, and have yet to come out.
pub spec fn Matcher.held(self) -> [Marker?] { @device.items() }

// Whether no line is held, except from a pulse on.
pub spec fn Matcher.is_drained(self) -> Bool {
  if @held().first() is some(first) {
    first is some(marker) and marker.mark is :pulse(_)
  } else {
    true
  }
}

pub spec fn line_of(entry: Entry) -> Marker? {
  if entry is :marker(marker, _) { marker } else { none }
}

pub fn Matcher.new(wait: Duration) -> Matcher { Matcher { bench: BenchPulses(wait) } }

// `reached` is how far the bench's readings have got.
pub fn Matcher.add_bench_pulse(edit self, pulse: Pulse, reached: Time) {
  @bench.add(pulse, reached)
}

pub fn Matcher.end_bench(edit self) { @has_bench_ended = true }

pub fn Matcher.take_recounts(edit self) -> List<Int> { @numbering.take_recounts() }

// Whether no marker could be paired any more.
pub fn Matcher.is_exhausted(self) -> Bool { @has_bench_ended and @bench.waiting.is_empty() }

// Whether another marker could help now. Reading no further ahead keeps a long log out of memory.
pub fn Matcher.wants_markers(self) -> Bool {
  not @is_exhausted() and @next_pulse_number() is none and @device.size < max_lookahead
}

pub fn Matcher.add_marker(edit self, marker: Marker?) {
  claim @held() == (old self).held() + [marker]

  @device.push_back(marker)
}

fn pulse_number(marker: Marker?) -> Int? {
  if (try marker).mark is :pulse(number) { number } else { none }
}

// The pulse after the one that holds up the log, if it has been read. Reading stops there.
fn Matcher.next_pulse_number(self) -> Int? {
  if @device.size < 2 { none } else { pulse_number(@device[@device.size - 1]) }
}

// Returns the log's next entry, or none while that's a pulse which the bench may yet see.
pub fn Matcher.next(edit self) -> Entry? {
  // No line is lost, changed or moved.
  claim (old self).held()
    == if result is some(entry) { [line_of(entry)] + @held() } else { @held() }

  // A pulse is only paired with one of the bench's that has its number.
  claim if result is some(:marker(marker, some(at))) {
    marker.mark is :pulse(number) and (old @bench).has(Pulse { number, at })
  }

  first = try @device.first()
  var bench_time: Time? = none
  if first is some(marker) and marker.mark is :pulse(number) {
    if @must_wait_for(number) { return none }
    pulse = DevicePulse { boot: marker.boot, number, at: marker.at }
    if @previous is some(previous) { @discard_if_confirmed(previous, pulse) }
    @previous = pulse
    bench_time = @pair(pulse)
    if bench_time is none { @unmatched += 1 }
  }

  @device.pop_front()
  if first is some(marker) { :marker(marker, bench_time) } else { :damaged }
}

// Whether the bench may yet see the pulse that holds up the log.
fn Matcher.must_wait_for(self, number: Int) -> Bool {
  if @has_bench_ended or @bench.has_passed(number) { return false }
  @bench.time_of(number) is none and not @is_contradicted(number)
}

// Numbers rise, so if the device's next is lower, this one may be garbled, and waiting for it could
// hold up the log for good.
fn Matcher.is_contradicted(self, number: Int) -> Bool {
  @next_pulse_number() is some(next) and next < number
}

// Discards the bench's pulses up to `previous`, if `next` confirms that the device got so far. A
// lower number doesn't, unless `previous` was paired and `next` is a resend.
fn Matcher.discard_if_confirmed(edit self, previous: DevicePulse, next: DevicePulse) {
  is_resent = next.boot == previous.boot and next.at < previous.at
  was_paired = previous.number == @numbering.last_paired
  if next.number >= previous.number or (is_resent and was_paired) {
    @bench.discard_through(previous.number)
  }
}

// Returns the bench's time for the pulse. Its partner is used up, unless the pair skips some of the
// bench's pulses and so has yet to be confirmed.
fn Matcher.pair(edit self, pulse: DevicePulse) -> Time? {
  claim if result is some(at) { (old @bench).has(Pulse { number: pulse.number, at }) }

  if not @numbering.admit(pulse.boot, pulse.number) { return none }
  bench_time = try @bench.time_of(pulse.number)
  oldest = @bench.waiting[0].number
  @numbering.note_pair(pulse.number, oldest_waiting: oldest)
  if oldest == pulse.number { @bench.discard_oldest() }
  bench_time
}

// Pairs each pulse in the device's log with the same pulse on the bench. Any pulse may be garbled,
// so no run of the bench's pulses is forgotten on the word of just one.
import ./input { Marker, Pulse }
import ./numbering { Numbering }
import ./units { Time }

// How far to look for the device's next pulse, while the bench has yet to see the one before it.
const max_lookahead = 10_000

// A line of the device's log. `bench_time` is set for a pulse that the bench saw too.
pub type Entry = marker(Marker, bench_time: Time?) | damaged

data DevicePulse { boot: Int, number: Int, at: Time }

pub type Matcher {
  wait: Int,                         // how long a bench pulse is kept, in microseconds
  bench: Deque<Pulse> = Deque(),     // yet to be paired, and rising in both number and time
  device: Deque<Marker?> = Deque(),  // none stands for a damaged line
  suspect: Pulse? = none,            // the bench's latest, if it stepped back over several
  previous: DevicePulse? = none,     // the latest that has come out
  latest_number: Int = -1,

  // The lower of the bench's two latest numbers. Going by the latest alone, one garbled number
  // would make all of the device's pulses look stale.
  passed_number: Int = -1,
  has_bench_ended: Bool = false,
  pub readonly numbering: Numbering = Numbering(),
  pub readonly unmatched: Int = 0,  // the device's pulses that found no partner
}

// The device's lines that have gone in, and have yet to come out.
pub spec fn Matcher.held(self) -> [Marker?] { @device.items() }

// Whether no line is held, except from a pulse on.
pub spec fn Matcher.is_drained(self) -> Bool {
  if @held().first() is some(first) {
    first is some(marker) and marker.mark is :pulse(_)
  } else {
    true
  }
}

pub spec fn line_of(entry: Entry) -> Marker? {
  if entry is :marker(marker, _) { marker } else { none }
}

pub fn Matcher.new(wait: Duration) -> Matcher { Matcher { wait: wait.micros() } }

// `reached` is how far the bench's readings have got.
pub fn Matcher.add_bench_pulse(edit self, pulse: Pulse, reached: Time) {
  // If two in a row are behind, the bench has really stepped back.
  if @suspect.take() is some(suspect) and is_behind(pulse, @bench.last()) {
    @keep_bench_pulse(suspect, reached)
  }

  if is_behind(pulse, @bench.get(@bench.size - 2)) {
    @suspect = pulse
  } else {
    @keep_bench_pulse(pulse, reached)
  }

  @passed_number = min(@latest_number, pulse.number)
  @latest_number = pulse.number
}

fn is_behind(pulse: Pulse, earlier: Pulse?) -> Bool {
  earlier is some(other) and (pulse.number <= other.number or pulse.at <= other.at)
}

fn Matcher.keep_bench_pulse(edit self, pulse: Pulse, reached: Time) {
  while is_behind(pulse, @bench.last()) { @bench.pop_back() }

  // Its time ends others' wait only as far as a reading or another pulse bears it out.
  now = min(pulse.at, max(reached, @bench.last()?.at else 0))
  while @bench.first() is some(first) and now - first.at > @wait { @bench.pop_front() }
  @bench.push_back(pulse)
}

pub fn Matcher.end_bench(edit self) { @has_bench_ended = true }

pub fn Matcher.take_recounts(edit self) -> List<Int> { @numbering.take_recounts() }

// Whether no marker could be paired any more.
pub fn Matcher.is_exhausted(self) -> Bool { @has_bench_ended and @bench.is_empty() }

// Whether another marker could help now. Reading no further ahead keeps a long log out of memory.
pub fn Matcher.wants_markers(self) -> Bool {
  not @is_exhausted() and @next_pulse_number() is none and @device.size < max_lookahead
}

pub fn Matcher.add_marker(edit self, marker: Marker?) {
  claim @held() == (old self).held() + [marker]

  @device.push_back(marker)
}

fn pulse_number(marker: Marker?) -> Int? {
  if (try marker).mark is :pulse(number) { number } else { none }
}

// The pulse after the one that holds up the log, if it has been read. Reading stops there.
fn Matcher.next_pulse_number(self) -> Int? {
  if @device.size < 2 { none } else { pulse_number(@device[@device.size - 1]) }
}

// Returns the log's next entry, or none while that's a pulse which the bench may yet see.
pub fn Matcher.next(edit self) -> Entry? {
  // No line is lost, changed or moved.
  claim (old self).held()
    == if result is some(entry) { [line_of(entry)] + @held() } else { @held() }

  // A pulse is only paired with one of the bench's that has its number.
  claim if result is some(:marker(marker, some(at))) {
    marker.mark is :pulse(number) and (old @bench).items().has(Pulse { number, at })
  }

  first = try @device.first()
  var bench_time: Time? = none
  if first is some(marker) and marker.mark is :pulse(number) {
    // Numbers rise, so this one is garbled, and waiting for it would hold up the log for good.
    is_garbled = @next_pulse_number() is some(next) and next < number
    has_passed = number <= @passed_number or @has_bench_ended
    if not is_garbled and not has_passed and @bench_time_of(number) is none { return none }
    bench_time = @pair(DevicePulse { boot: marker.boot, number, at: marker.at })
    if bench_time is none { @unmatched += 1 }
  }

  @device.pop_front()
  if first is some(marker) { :marker(marker, bench_time) } else { :damaged }
}

fn Matcher.bench_time_of(self, number: Int) -> Time? {
  claim if result is some(at) { @bench.items().has(Pulse { number, at }) }

  if number > (try @bench.last()).number { return none }
  for pulse in @bench {
    if pulse.number == number { return pulse.at }
    if pulse.number > number { break }
  }

  none
}

// Returns the bench's time for the pulse. If that skips some of the bench's pulses, they're kept
// until the device's next one bears it out.
fn Matcher.pair(edit self, pulse: DevicePulse) -> Time? {
  claim if result is some(at) { (old @bench).items().has(Pulse { number: pulse.number, at }) }

  if replace(edit @previous, pulse) is some(previous) and @bears_out(previous, pulse) {
    while @bench.first() is some(first) and first.number <= previous.number { @bench.pop_front() }
  }

  if not @numbering.admit(pulse.boot, pulse.number) { return none }
  bench_time = try @bench_time_of(pulse.number)
  @numbering.note_pair(pulse.number, oldest_waiting: @bench[0].number)
  if @bench[0].number == pulse.number { @bench.pop_front() }
  bench_time
}

// A lower number puts the previous one in question, unless that was paired and this is a resend.
fn Matcher.bears_out(self, previous: DevicePulse, pulse: DevicePulse) -> Bool {
  is_resent = pulse.boot == previous.boot and pulse.at < previous.at
  pulse.number >= previous.number or (is_resent and previous.number == @numbering.last_paired)
}

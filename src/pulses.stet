// Pairs each pulse in the device's log with the same pulse on the bench.
import ./input { Marker, Pulse }
import ./units { Time }

// How far to look for the device's next pulse, while the bench has yet to see the one before it.
const max_lookahead = 10_000

// A line of the device's log. `bench_time` is set for a pulse that the bench saw too.
pub type Entry = marker(Marker, bench_time: Time?) | damaged

pub type Matcher {
  wait: Int,                         // how long a bench pulse is kept, in microseconds
  bench: Deque<Pulse> = Deque(),     // unpaired, and rising in both number and time
  device: Deque<Marker?> = Deque(),  // none stands for a damaged line
  latest_number: Int = -1,

  // The lower of the bench's two latest numbers. Going by the latest alone, one garbled number
  // would make all of the device's pulses look stale.
  passed_number: Int = -1,
  has_bench_ended: Bool = false,
  pub readonly unmatched: Int = 0,  // the device's pulses that found no partner
}

// The device's lines that have gone in, and have yet to come out.
pub spec fn Matcher.held(self) -> [Marker?] { @device.items() }

// Whether no line is held, except from a pulse on.
pub spec fn Matcher.is_drained(self) -> Bool {
  if @held().first() is some(first) {
    first is some(marker) and marker.mark is :pulse(_)
  } else {
    true
  }
}

pub spec fn line_of(entry: Entry) -> Marker? {
  if entry is :marker(marker, _) { marker } else { none }
}

pub fn Matcher.new(wait: Duration) -> Matcher { Matcher { wait: wait.micros() } }

pub fn Matcher.add_bench_pulse(edit self, pulse: Pulse) {
  while @bench.last() is some(last) and (last.number >= pulse.number or last.at >= pulse.at) {
    @bench.pop_back()
  }

  while @bench.first() is some(first) and pulse.at - first.at > @wait { @bench.pop_front() }
  @bench.push_back(pulse)
  @passed_number = min(@latest_number, pulse.number)
  @latest_number = pulse.number
}

pub fn Matcher.end_bench(edit self) { @has_bench_ended = true }

// Whether no marker could be paired any more.
pub fn Matcher.is_exhausted(self) -> Bool { @has_bench_ended and @bench.is_empty() }

// Whether another marker could help now. Reading no further ahead keeps a long log out of memory.
pub fn Matcher.wants_markers(self) -> Bool {
  not @is_exhausted() and @next_pulse_number() is none and @device.size < max_lookahead
}

pub fn Matcher.add_marker(edit self, marker: Marker?) {
  claim @held() == (old self).held() + [marker]

  @device.push_back(marker)
}

fn pulse_number(marker: Marker?) -> Int? {
  if (try marker).mark is :pulse(number) { number } else { none }
}

// The pulse after the one that holds up the log, if it has been read. Reading stops there.
fn Matcher.next_pulse_number(self) -> Int? {
  if @device.size < 2 { none } else { pulse_number(@device[@device.size - 1]) }
}

// Returns the log's next entry, or none while that's a pulse which the bench may yet see.
pub fn Matcher.next(edit self) -> Entry? {
  // No line is lost, changed or moved.
  claim (old self).held()
    == if result is some(entry) { [line_of(entry)] + @held() } else { @held() }

  // A pulse is only paired with one of the bench's that has its number.
  claim if result is some(:marker(marker, some(at))) {
    marker.mark is :pulse(number) and (old @bench).items().has(Pulse { number, at })
  }

  first = try @device.first()
  var bench_time: Time? = none
  if pulse_number(first) is some(number) {
    // Numbers rise, so this one is garbled, and waiting for it would hold up the log for good.
    is_garbled = @next_pulse_number() is some(next) and next < number
    if @has_bench_pulse(number) or number <= @passed_number or @has_bench_ended {
      bench_time = @remove_bench_pulses_through(number)
    } else if not is_garbled {
      return none
    }

    if bench_time is none { @unmatched += 1 }
  }

  @device.pop_front()
  if first is some(marker) { :marker(marker, bench_time) } else { :damaged }
}

fn Matcher.has_bench_pulse(self, number: Int) -> Bool {
  number <= @latest_number and @bench.any(pulse => pulse.number == number)
}

// Returns the time of the pulse with this number, if it was among those removed.
fn Matcher.remove_bench_pulses_through(edit self, number: Int) -> Time? {
  while @bench.first() is some(first) and first.number <= number {
    @bench.pop_front()
    if first.number == number { return first.at }
  }

  none
}

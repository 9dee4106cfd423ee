// The bench's pulses that are waiting for the device's. Any one of them may be garbled, so it takes
// two to discard several others, or to show that the bench has gone past a number.
import ./input { Pulse }
import ./units { Time }

pub type BenchPulses {
  wait: Int,                                     // how long a pulse is kept, in microseconds
  pub readonly waiting: Deque<Pulse> = Deque(),  // rising in both number and time

  // The latest pulse, if it stepped back over several. It's set aside until the next one shows
  // whether the bench really went back.
  suspect: Pulse? = none,
  latest_number: Int? = none,
  previous_number: Int? = none,
}

pub spec fn BenchPulses.has(self, pulse: Pulse) -> Bool { @waiting.items().has(pulse) }

pub fn BenchPulses.new(wait: Duration) -> BenchPulses { BenchPulses { wait: wait.micros() } }

// `reached` is how far the bench's readings have got.
pub fn BenchPulses.add(edit self, pulse: Pulse, reached: Time) {
  // If two in a row are behind, the bench has really stepped back.
  set_aside = @suspect.take()
  if set_aside is some(suspect) and is_behind(pulse, @waiting.last()) { @keep(suspect, reached) }

  if is_behind(pulse, @waiting.get(@waiting.size - 2)) {
    @suspect = pulse
  } else {
    @keep(pulse, reached)
  }

  @previous_number = @latest_number
  @latest_number = pulse.number
}

fn is_behind(pulse: Pulse, earlier: Pulse?) -> Bool {
  earlier is some(other) and (pulse.number <= other.number or pulse.at <= other.at)
}

fn BenchPulses.keep(edit self, pulse: Pulse, reached: Time) {
  while is_behind(pulse, @waiting.last()) { @waiting.pop_back() }

  // Its time ends others' wait only as far as a reading or another pulse confirms it.
  now = min(pulse.at, max(reached, @waiting.last()?.at else 0))
  while @waiting.first() is some(first) and now - first.at > @wait { @waiting.pop_front() }
  @waiting.push_back(pulse)
}

// Whether both of the latest two pulses have got as far as this number. Going by the latest alone,
// one garbled number would make all of the device's pulses look stale.
pub fn BenchPulses.has_passed(self, number: Int) -> Bool {
  (some(previous), some(latest)) = (@previous_number, @latest_number) else return false
  number <= min(previous, latest)
}

pub fn BenchPulses.time_of(self, number: Int) -> Time? {
  claim if result is some(at) { @has(Pulse { number, at }) }

  if number > (try @waiting.last()).number { return none }
  for pulse in @waiting {
    if pulse.number == number { return pulse.at }
    if pulse.number > number { break }
  }

  none
}

pub fn BenchPulses.discard_oldest(edit self) { @waiting.pop_front() }

pub fn BenchPulses.discard_through(edit self, number: Int) {
  claim every pulse: Pulse {
    if @has(pulse) { (old self).has(pulse) }
  }

  while @waiting.first() is some(first) and first.number <= number { @waiting.pop_front() }
}

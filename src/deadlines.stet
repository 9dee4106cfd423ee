// When a live bench's readings stop waiting by the worker's own clock. The join limits the wait in
// bench time, but that stands still when the bench does.
import ./units { Time }

// At `due`, the wait is over for the readings before `reached`.
data Deadline { due: MonotonicTime, reached: Time }

pub type Deadlines { wait: Duration, pending: Deque<Deadline> = Deque(), reached: Time = 0 }

pub fn Deadlines.new(wait: Duration) -> Deadlines { Deadlines { wait } }

// Starts the wait for the readings that have arrived since the last call.
pub fn Deadlines.note(edit self, reached: Time, now: MonotonicTime) {
  if reached <= @reached { return }
  @reached = reached
  @pending.push_back(Deadline { due: now + @wait, reached })

  // A busy worker may not take them for a long time, and only the latest that has expired matters.
  while @pending.get(1) is some(second) and second.due <= now { @pending.pop_front() }
}

// Returns the bench time before which readings have waited long enough, if that has moved on.
pub fn Deadlines.take_expired(edit self, now: MonotonicTime) -> Time? {
  var expired: Time? = none
  while @pending.first() is some(first) and first.due <= now {
    expired = first.reached
    @pending.pop_front()
  }

  expired
}

pub fn Deadlines.time_left(self, now: MonotonicTime) -> Duration {
  if @pending.first() is some(first) { first.due - now } else { forever }
}

test "each batch of readings has its own deadline" {
  start = Clock.monotonic()
  var deadlines = Deadlines(10s)
  deadlines.note(100, start)
  deadlines.note(100, start + 1s)
  deadlines.note(200, start + 2s)
  expect deadlines.take_expired(start + 9s) is none and deadlines.time_left(start + 9s) == 1s
  expect deadlines.take_expired(start + 10s) == 100 and deadlines.time_left(start + 10s) == 2s
  expect deadlines.take_expired(start + 12s) == 200 and deadlines.time_left(start + 12s) == forever
}

test "deadlines don't pile up while the worker is too busy to take them" {
  start = Clock.monotonic()
  var deadlines = Deadlines(10s)
  for second in 1..=1000 {
    deadlines.note(second, start + 1s * second)
    expect deadlines.pending.size <= 11
  }

  expect deadlines.take_expired(start + 1000s) == 990
}

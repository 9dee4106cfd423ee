fn pulse(number: Int) -> Marker { Marker { boot: 1, at: 0, mark: :pulse(number) } }

// Replays both sides as the worker does, reading the log only when it's wanted. The bench's pulses
// are 100 us apart. Returns the bench's time for each of the device's pulses that came out.
fn pair_up(bench: [Int], device: [Int]) -> List<Time?> {
  var matcher = Matcher.new(1ms), log = Deque.of(copy device), times = List<Time?>()
  for step in 0..=bench.size {
    if bench.get(step) is some(number) {
      matcher.add_bench_pulse(Pulse { number, at: step * 100 }, reached: step * 100)
    } else {
      matcher.end_bench()
    }

    loop {
      while matcher.next() is some(:marker(_, time)) { times.push(time) }
      if not matcher.wants_markers() { break }
      matcher.add_marker(pulse(log.pop_front() else break))
    }
  }

  times
}

expect pair_up([1, 2, 3], [1, 2, 3]) == [0, 100, 200]

test "a pulse that either side missed is passed over" {
  expect pair_up([1, 2, 3], [1, 3]) == [0, 200]
  expect pair_up([1, 3, 4, 5], [1, 2, 3, 4, 5]) == [0, none, 100, 200, 300]
  expect pair_up([1, 3], [1, 2, 3]) == [0, none, 100]
}

test "either side may start first" {
  expect pair_up([3, 4], [1, 2, 3, 4]) == [none, none, 0, 100]
  expect pair_up([1, 2, 3, 4], [3, 4]) == [200, 300]
}

test "one garbled number leaves the later pulses paired" {
  garbled = each(0, 9999)
  expect pair_up([1, 2, 3, 4, 5], [1, garbled, 3, 4, 5]) == [0, none, 200, 300, 400]
  expect pair_up([1, garbled, 3, 4, 5], [1, 2, 3, 4, 5]) == [0, none, 200, 300, 400]
}

test "a silent device leaves only the recent pulses in memory" {
  var matcher = Matcher.new(1ms)
  for number in 0..1000 {
    matcher.add_bench_pulse(Pulse { number, at: number * 100 }, reached: number * 100)
  }

  expect matcher.bench.waiting.size == 11
  matcher.add_marker(pulse(5))
  expect matcher.next() == :marker(pulse(5), none) and matcher.unmatched == 1
}

test "a log that's ahead of the bench is read only so far" {
  var matcher = Matcher.new(1ms)
  matcher.add_marker(pulse(1))
  while matcher.wants_markers() { matcher.add_marker(none) }
  expect matcher.next() is none and matcher.device.size == max_lookahead
}

test "a bench with no readings, or whose pulses stand still or go back, doesn't fill memory" {
  (number_step, time_step) = (each(1, 0, -1), each(100, 0, -100))
  var matcher = Matcher.new(1ms)
  for i in 0..1000 {
    pulse = Pulse { number: 1000 + i * number_step, at: 100_000 + i * time_step }
    matcher.add_bench_pulse(pulse, reached: 0)
    expect matcher.bench.waiting.size <= 12
  }
}

test "a bench whose clock has really stepped back is paired from that pulse on" {
  var matcher = Matcher.new(1ms)
  for number, at in [500, 600, 700, 100, 200] {
    matcher.add_bench_pulse(Pulse { number, at }, reached: 700)
  }

  matcher.add_marker(pulse(3))
  expect matcher.next() == :marker(pulse(3), 100)
}

test "a resent pulse is paired only if no later one has been" {
  is_log_late = each(false, true)
  expected: List<Int> = if is_log_late { [3] } else { [1, 3] }
  var matcher = Matcher.new(1ms), paired = List<Int>()
  var log = Deque.of([3, 1, 3].map(number => Marker { ..pulse(number), at: number }))
  for number in 1..=3 {
    matcher.add_bench_pulse(Pulse { number, at: number }, reached: number)
    if is_log_late and number < 3 { continue }
    loop {
      while matcher.next() is some(entry) {
        if entry is :marker(_, some(at)) { paired.push(at) }
      }

      if not matcher.wants_markers() { break }
      matcher.add_marker(log.pop_front() else break)
    }
  }

  expect paired == expected
}

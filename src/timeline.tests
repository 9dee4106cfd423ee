import ./input
import ./kinds { unnamed }

// Takes lines of a device's log. A paired pulse is followed by its bench time, as in "@500".
fn events_of(lines: [Str]) -> List<Event> {
  var timeline = Timeline.new(10ms, 2)
  for line in lines {
    (text, bench) = line.cut('@')
    timeline.add(Entry.marker(input.parse_marker(text), bench?.to_int()) catch _ { :damaged })
  }

  timeline.take_events()
}

test "markers are placed by the drift of their own window" {
  expect events_of([
    "1 0 pulse 1 @5000",
    "1 505 begin radio",
    "1 1010 pulse 2 @6000",
    "1 1505 end radio",
    "1 2000 pulse 3 @7000",
  ])
    == [
      :stretch(5000, 5500),
      :edge(:begin(:radio, unnamed)),
      :stretch(5500, 6000),
      :stretch(6000, 6500),
      :edge(:end(:radio)),
      :stretch(6500, 7000),
    ]
}

test "a pulse that the bench missed makes one window of two" {
  expect events_of(["1 0 pulse 1 @0", "1 1000 pulse 2", "1 2000 pulse 3 @2000"])
    == [:stretch(0, 2000)]
}

test "markers before the first pulse aren't placed" {
  expect events_of(["1 0 begin turn", "1 10 pulse 1 @0", "1 20 pulse 2 @10"])
    == [:edge(:begin(:turn, unnamed)), :unknown_time, :stretch(0, 10)]
}

test "drift is accepted up to the limit" {
  (device, is_accepted) = each((979, false), (980, true), (1020, true), (1021, false), (0, false))
  expected: Event = if is_accepted { :stretch(0, 1000) } else { :unknown_time }
  expect events_of(["1 0 pulse 1 @0", "1 {device} pulse 2 @1000"]) == [expected]
}

test "a restart is noticed even if the clock seems to carry on" {
  expect events_of(["1 0 pulse 1 @0", "2 1000 pulse 2 @1000", "2 2000 pulse 3 @2000"])
    == [:unknown_time, :restart, :stretch(1000, 2000)]
}

test "a damaged, lost or out-of-order marker spoils its own window, and not the next" {
  fault = each("garbage", "1 600 begin turn", "1 600 end radio", "1 400 end turn")
  events = events_of([
    "1 0 pulse 1 @0",
    "1 500 begin turn",
    fault,
    "1 1000 pulse 2 @1000",
    "1 2000 pulse 3 @2000",
  ])
  expect events.filter(event => event is :stretch(_, _)) == [:stretch(1000, 2000)]
  expect events.filter(event => event is not :doubt(_)).last_items(2)
    == [:unknown_time, :stretch(1000, 2000)]
}

test "a window that's longer than the wait is rejected" {
  expect events_of(["1 0 pulse 1 @0", "1 10000 pulse 2 @10000"]) == [:stretch(0, 10_000)]
  expect events_of(["1 0 pulse 1 @0", "1 10001 pulse 2 @10001"]) == [:unknown_time]
}

test "a stopped clock doesn't fill memory" {
  var timeline = Timeline.new(10ms, 2)
  timeline.add(:marker(Marker { boot: 1, at: 0, mark: :pulse(1) }, 0))
  for i in 0..=max_window_edges {
    edge: Edge = if i % 2 == 0 { :begin(:radio, unnamed) } else { :end(:radio) }
    timeline.add(:marker(Marker { boot: 1, at: 0, mark: :edge(edge) }, none))
  }

  expect timeline.window is none and timeline.rejected_windows == 1
}

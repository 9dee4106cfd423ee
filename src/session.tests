import ./kinds
import ./reports { Status }
import ./shares { Shares }
import ./tally { Average }

const usual = Settings { wait: 1s, report_interval: 1s, capacity: 8, costly: 150, max_drift: 2 }

// Turns the activity on if it's off, or else off, and returns the edge that the device would log.
fn toggle(edit running: Set<input.Activity>, activity: input.Activity) -> input.Edge {
  if running.swap_remove(activity) { return :end(activity) }
  running.add(activity)
  :begin(activity, kinds.unnamed)
}

fn edge_line(at: Int, edge: input.Edge) -> Text {
  "1 {at} {if edge is :end(_) { "end" } else { "begin" }} {edge.activity().name}\n"
}

fn with_readings(text: Str) -> Session {
  var session = Session(usual)
  session.readings.receive(:bytes(text.bytes))
  session.readings.receive(:end)
  session
}

test "readings are held back until the markers are there" {
  var session = with_readings("pulse 1 0\n0 10 1\npulse 2 10\n")
  expect session.advance(false) == :markers and session.join.ledger.measured == 0
  session.markers.receive(:bytes("1 0 pulse 1\n1 10 pulse 2\n".bytes))
  session.markers.receive(:end)
  expect session.advance(false) == :nothing and session.join.ledger.shares == Shares { idle: 10 }
}

test "a quiet device holds nothing back, and isn't waited for once the last pulse is paired" {
  var session = with_readings("pulse 1 0\n0 10 1\npulse 2 10\n")
  expect session.advance(true) == :any_input and session.join.ledger.measured == 10
  session.markers.receive(:bytes("1 0 pulse 1\n1 10 pulse 2\n".bytes))
  expect session.advance(false) == :nothing and session.join.ledger.shares == Shares { idle: 10 }
}

test "an overlapping reading is named by its line" {
  var session = with_readings("0 10 1\n9 20 1\n20 30 1\n")
  expect session.advance(true) == :nothing and session.join.ledger.measured == 20
  expect session.take_warnings()
    == [:damaged_line(DamagedLine { source: "readings", line_number: 2, damage: :overlap })]
}

// The bench reads 1 uA, and both clocks have a pulse every 1000 us. Each text is what the device
// writes between two pulses.
fn final_status(windows: [Str]) -> Status {
  var bench = "pulse 0 0\n", device = "1 0 pulse 0\n"
  for i, lines in windows {
    end = (i + 1) * 1000
    bench.add("{end - 1000} {end} 1\npulse {i + 1} {end}\n")
    device.add("{lines}\n1 {end} pulse {i + 1}\n")
  }

  var session = with_readings(bench)
  session.markers.receive(:bytes(device.bytes))
  session.markers.receive(:end)
  _ = session.advance(false)
  session.join.finish()
}

const one_refresh = "1 3100 begin refresh\n1 3300 end refresh"

test "an activity whose end may have been damaged isn't charged from then on" {
  status = final_status(["1 100 begin radio", "1 1100 end rad", "", one_refresh, "", ""])
  expect status.shares == Shares { radio: 900, idle: 100, unknown: 5000 }
  expect status.trackers.all(tracker => tracker.average.count == 0)
  expect status.trackers.map(tracker => tracker.left_out) == [0, 1, 1]
}

test "time isn't idle after what may have been a begin, until each activity is heard of again" {
  name_all = "1 1000 end turn\n1 1000 end refresh\n1 1000 end radio"
  status = final_status([
    "",
    "{name_all}\n1 1100 begin rad",
    "",
    one_refresh,
    "1 4100 end radio",
    "1 5400 begin turn\n1 5500 end turn",
  ])
  expect status.shares == Shares { turn: 100, idle: 1500, unknown: 4400 }
  expect status.trackers.map(tracker => tracker.average.count) == [1, 0, 0]
}

test "if an activity's very first begin is damaged, others pay for that run" {
  status = final_status(["1 100 begin rad", "", "", one_refresh, "1 4100 end radio"])
  expect status.shares == Shares { refresh: 200, idle: 2800, unknown: 2000 }
  expect status.trackers.map(tracker => tracker.left_out) == [0, 0, 1]
}

test "page turns are still averaged while the radio is in doubt" {
  status = final_status(["1 0 end radio\ngarbage", "1 1100 begin turn\n1 1400 end turn"])
  expect status.shares == Shares { unknown: 2000 }
  expect status.trackers[0].average == Average { count: 1, total: 300 }
}

test "a restart ends the doubt, even if the damaged line may have come after it" {
  lines = each("garbage\n1 5 pulse 0\n", "1 5 pulse 0\ngarbage\n")
  var session = with_readings("pulse 1 0\n0 10 1\npulse 2 10\n")
  session.markers.receive(:bytes("1 0 end radio\n{lines}2 0 pulse 1\n2 10 pulse 2\n".bytes))
  _ = session.advance(true)
  expect session.join.finish().shares == Shares { idle: 10 }
}

test "a begin that was overtaken by its own end isn't charged from then on" {
  between = each("", "1 1050 begin turn\n1 1060 end turn\n")
  status = final_status(["", "1 1200 end radio\n{between}1 1100 begin radio", "", one_refresh])
  expect status.shares == Shares { idle: 1000, unknown: 3000 }
}

test "markers of different activities that change places cost only their own window" {
  swapped = "1 1200 begin turn\n1 1300 end turn\n1 1100 begin radio"
  status = final_status(["", swapped, "1 2500 end radio"])
  expect status.shares == Shares { radio: 500, idle: 1500, unknown: 1000 }
}

test "a pulse between an end and the begin that it overtook changes nothing" {
  status = final_status(["1 1200 end radio", "1 1100 begin radio", ""])
  expect status.shares == Shares { unknown: 3000 }
}

test "a marker that's written ahead of earlier pulses isn't acted on before its time" {
  early_begin = final_status(["1 2500 begin radio", "", "", "1 3100 end radio"])
  expect early_begin.shares == Shares { radio: 100, idle: 900, unknown: 3000 }
  early_end = final_status(["1 100 begin radio\n1 2500 end radio", "", "", ""])
  expect early_end.shares == Shares { idle: 1000, unknown: 3000 }
  expect early_end.health.rejected_windows == 3
}

test "an end that overtook three markers doesn't leave its activity charged" {
  overtaken = "1 1100 begin radio\n1 1200 end radio\n1 1300 begin radio"
  status = final_status(["", "1 1400 end radio\n{overtaken}", "", ""])
  expect status.shares == Shares { idle: 1000, unknown: 3000 }
}

test "a marker's time that's garbled far into the future doesn't spoil the rest of the run" {
  status = final_status(["1 99999100 begin radio\n1 200 end radio", "1 1100 begin radio", ""])
  expect status.shares == Shares { radio: 1900, idle: 100, unknown: 1000 }
}

type Gap = Int where 1 <= it <= 800
type Lead = Int where 0 <= it <= 3000

// A begin or an end that comes `gap` us after the last, and is written `lead` us too early.
data EarlyEdge { activity: input.Activity, gap: Gap, lead: Lead? }

// What the activities that were really running would pay for 1 uA.
fn true_shares(running: Set<input.Activity>, duration: Int) -> Shares {
  (turn, refresh, radio) = (running.has(:turn), running.has(:refresh), running.has(:radio))
  shares.divide(duration, shares.Running { turn, refresh, radio })
}

test "however early markers are written, nobody pays for more than it drew in any window" (
  edges: List<EarlyEdge>,
) {
  var log = List<(Int, Text)>(), happenings = List<(Int, input.Activity)>(), now = 0
  var begun = Set<input.Activity>()
  for edge in edges {
    now += edge.gap
    log.push((now - (edge.lead else 0), edge_line(now, toggle(edit begun, edge.activity))))
    happenings.push((now, edge.activity))
  }

  end = (now + 2000).round_up(1000)
  for at in 0..=end by 1000 { log.push((at, "1 {at} pulse {at}\n")) }
  var session = Session(usual)
  session.markers.receive(:bytes(log.sorted_by(line => line.0).map(line => line.1).join("").bytes))
  session.readings.receive(:bytes("pulse 0 0\n".bytes))

  var running = Set<input.Activity>(), from = 0
  for to in 1000..=end by 1000 {
    var most = session.join.ledger.shares
    for (at, activity) in happenings.filter(((at, _)) => to - 1000 < at <= to) {
      most = most.plus(true_shares(running, at - replace(edit from, at)))
      _ = toggle(edit running, activity)
    }

    most = most.plus(true_shares(running, to - replace(edit from, to)))
    session.readings.receive(:bytes("{to - 1000} {to} 1\npulse {to} {to}\n".bytes))
    _ = session.advance(true)
    paid = session.join.ledger.shares
    expect paid.turn <= most.turn and paid.idle <= most.idle
    expect paid.refresh <= most.refresh and paid.radio <= most.radio
  }
}

test "a lost end takes nothing from an earlier run that a restart or a damaged line cut" {
  cut = each("garbage", "2 1100 end turn")
  status = final_status(["1 100 begin radio", cut, "1 2100 begin radio", "", "1 4100 begin radio"])
  expect status.shares.radio == 900
}

test "a lost end moves charge even while another activity is in doubt" {
  doubt_refresh = "1 1200 end refresh\n1 1100 begin refresh"
  status = final_status(["1 100 begin radio", doubt_refresh, "1 2100 begin radio"])
  expect status.shares == Shares { idle: 100, unknown: 2900 }
}

test "a second begin after the bench's last pulse moves charge, unless the run has ended by then" {
  (is_log_late, radio) = each((false, 0), (true, 8))
  var session = with_readings("pulse 1 0\n0 10 1\npulse 2 10\n")
  if is_log_late { _ = session.advance(true) }
  log = "1 0 pulse 1\n1 2 begin radio\n1 10 pulse 2\n1 12 begin radio\n"
  session.markers.receive(:bytes(log.bytes))
  expect session.advance(true) == :nothing
  expect session.join.finish().shares == Shares { radio, idle: 2, unknown: 8 - radio }
}

type PulseField = bench_number | bench_time | device_number

// The field of pulse `index` is written as `value`.
data Garbling { index: Int, field: PulseField, value: Int }

fn Garbling.written(self, index: Int, field: PulseField, sound: Int) -> Int {
  if index == @index and field == @field { @value } else { sound }
}

const intervals = 16

// Each interval is 1000 us and has a page turn. The log is `delay` intervals behind the bench.
fn expect_at_most_three_lost(garbling: Garbling, delay: Int, spare_wait: Int) {
  wait = 1ms * (max(delay, 0) + spare_wait)
  var session = Session(Settings { ..usual, wait, capacity: 100 })
  for step in min(delay, 0)..=intervals + max(delay, 0) {
    if 0 <= step <= intervals {
      at = step * 1000
      number = garbling.written(step, :bench_number, step)
      pulse = "pulse {number} {garbling.written(step, :bench_time, at)}\n"
      reading = "{at} {at + 1000} 1\n"
      session.readings.receive(:bytes(pulse.bytes))
      session.readings.receive(if step < intervals { :bytes(reading.bytes) } else { :end })
    }

    index = step - delay
    if 0 <= index <= intervals {
      at = index * 1000
      var log = "1 {at} pulse {garbling.written(index, :device_number, index)}\n"
      if index < intervals { log.add("1 {at + 100} begin turn\n1 {at + 300} end turn\n") }
      session.markers.receive(:bytes(log.bytes))
    }

    _ = session.advance(true)
  }

  status = session.join.finish()
  turns = status.trackers[0].average
  expect status.shares.unknown <= 3000 and turns.count >= intervals - 3
  expect turns.total == 200 * turns.count
}

test "one garbled pulse costs at most three intervals, wherever it is and however late the log" {
  field = each(PulseField.all)
  delay = each(-intervals, -1, 0, 1, 2, 3, 7, intervals + 1)
  for index in 0..=intervals {
    for value in List.filled_by(intervals + 2, i => i) + [9999] {
      scales: [Int] = if field is :bench_time { [1000, 1100] } else { [1] }
      for scale in scales {
        for spare_wait in [1, 3] {
          expect_at_most_three_lost(
            Garbling { index, field, value: value * scale },
            delay,
            spare_wait,
          )
        }
      }
    }
  }
}

// What the device does in the middle of an interval of 1000 us.
type Deed = toggle(input.Activity) | rest | restart

// A sound log, and what was really running in the two halves of each interval.
data Story { log: List<Marker>, halves: List<[Set<input.Activity>; 2]> }

const story_wait = 3ms

fn tell(deeds: [Deed]) -> Story {
  var log = List<Marker>(), halves = List<[Set<input.Activity>; 2]>()
  var running = Set<input.Activity>(), boot = 1, at = 100_000
  for number, deed in deeds {
    log.push(Marker { boot, at, mark: :pulse(number) })
    first_half = running
    match deed {
      :toggle(activity) =>
        log.push(Marker { boot, at: at + 500, mark: :edge(toggle(edit running, activity)) })
      :rest => {}
      :restart => {
        running.clear()
        boot += 1
        at = 0
      }
    }

    halves.push([first_half, running])
    at += 1000
  }

  Story { log: log + [Marker { boot, at, mark: :pulse(deeds.size) }], halves }
}

// Joins this log with the story's readings, and checks each activity's bill in each interval.
fn Story.play(self, log: [Marker]) -> Status {
  var books = Join(Settings { ..usual, wait: story_wait })
  var unread = Deque.of(copy log)
  books.add_bench_line(input.parse_bench_line("pulse 0 0"))
  for i, halves in @halves {
    before = books.ledger.shares
    end = (i + 1) * 1000
    books.add_bench_line(input.parse_bench_line("{end - 1000} {end} 1"))
    books.add_bench_line(input.parse_bench_line("pulse {i + 1} {end}"))
    while books.wants_markers() and unread.pop_front() is some(marker) { books.add_marker(marker) }
    for activity in input.Activity.all {
      bill = books.ledger.shares.paid_by(activity) - before.paid_by(activity)
      expect bill <= 500 * halves.count(running => running.has(activity))
    }
  }

  books.finish()
}

fn with_rests(deeds: [Deed]) -> List<Deed> { deeds + List.filled(5, Deed.rest) }

test "whatever part of the log is resent, and whenever, no activity is billed while it's off" (
  deeds: [Deed; 10],
) {
  story = tell(with_rests(deeds))
  for place in 1..story.log.size {
    for from in 0..place {
      for to in from + 1..=place {
        _ = story.play(story.log[..place] + story.log[from..to] + story.log[place..])
      }
    }
  }
}

test "a clock that's set back for good by over a wait costs one window" (deeds: [Deed; 10]) {
  story = tell(with_rests(deeds.filter(deed => deed is not :restart)))
  step = each(4001, 6000, 90_000)
  for place in 1..story.log.size {
    later = story.log[place..].map(marker => Marker { ..marker, at: marker.at - step })
    status = story.play(story.log[..place] + later)
    expect status.shares.unknown == 1000 and status.trackers.all(tracker => not tracker.is_in_doubt)
  }
}

// A begin or an end, whose time may be garbled to some 100 s ahead or more.
data Stamp { activity: input.Activity, ahead: u8? }

test "edges that are garbled far ahead cost their own windows, and take effect in their places" (
  windows: [List<Stamp>; 4],
) {
  var log = List<Text>(), running = Set<input.Activity>(), expected = Shares {}
  for i, stamps in windows {
    var lines = ""
    for stamp in stamps {
      at = if stamp.ahead is some(ahead) { (100 + Int(ahead)) * 1_000_000 } else { i * 2000 }
      lines.add(edge_line(at, toggle(edit running, stamp.activity)))
    }

    log += [lines, ""]
    drawn = true_shares(running, 1000)
    is_spoiled = stamps.any(stamp => stamp.ahead is not none)
    expected = expected.plus(if is_spoiled { Shares { unknown: 1000 } } else { drawn }).plus(drawn)
  }

  status = final_status(log.map(lines => lines[..]))
  expect status.shares == expected and status.trackers.all(tracker => not tracker.is_in_doubt)
}

test "an edge is garbled only if it's over a whole wait ahead of the next shared pulse" {
  (at, is_garbled) = each((1_001_000, false), (1_001_001, true))
  status = final_status(["1 {at} begin radio\n1 200 end radio", ""])
  expect status.trackers[2].is_in_doubt != is_garbled
  expect status.shares.unknown == if is_garbled { 1000 } else { 2000 }
}

test "a garbled time doesn't excuse a damaged line or a resent marker" {
  fault = each("garbage", "1 100 begin radio")
  garbled = "1 99001100 end radio\n"
  (same, later) = each((fault, ""), ("", fault))
  status = final_status(["1 100 begin radio", "{garbled}{same}", later, ""])
  expect status.shares.radio == 900 and status.trackers[2].is_in_doubt
}

test "a resent marker stays in doubt though the clock is set back, or a pulse's time is garbled" {
  story = tell(with_rests(with_rests([:toggle(:radio), :toggle(:radio)])))
  (resent_at, from, length) = (each(5..12), each(5..12), each(1, 99))
  var log = copy story.log
  for edit marker in log[from..min(from + length, log.size)] { marker.at -= 50_000 }
  log.insert(resent_at, story.log[1])
  expect story.play(log).trackers[2].is_in_doubt
}

import ./input

const usual = Settings {
  wait: 300us,
  report_interval: 1s,
  capacity: 1000,
  costly: 150,
  max_drift: 2,
}

// Four fields make a marker, and three make a line of the bench's.
fn Join.add_lines(edit self, lines: [Str]) {
  for line in lines {
    if line.words().count() == 4 {
      @add_marker(input.parse_marker(line))
    } else {
      @add_bench_line(input.parse_bench_line(line))
    }
  }
}

const one_turn: [Str] = ["1 500 pulse 1", "1 510 begin turn", "1 590 end turn", "1 600 pulse 2"]

test "a pulse may be written before the reading that it falls in" {
  var join = Join(usual)
  join.add_lines(one_turn)
  join.add_lines(["pulse 1 0", "0 50 1", "pulse 2 100", "50 120 1"])
  expect join.finish().shares == Shares { turn: 80, idle: 20, unknown: 20 }
  expect join.ledger.tracker(:turn).average.count == 1
}

test "markers count up to the last microsecond of the wait" {
  (now, unknown, count) = each((300, 0, 1), (310, 10, 1), (311, 11, 0))
  var join = Join(usual)
  join.add_lines(["pulse 1 0", "0 100 1", "pulse 2 100", "100 {now} 1"])
  join.add_lines(one_turn)
  expect join.ledger.shares.unknown == unknown
  expect join.ledger.tracker(:turn).average.count == count
}

test "a reading that overlaps is refused, and a gap is counted" {
  var join = Join(usual)
  join.add_lines(["10 20 1", "25 30 1"])
  expect join.add_lines(["29 40 1"]) fails Damage.overlap
  status = join.finish()
  expect status.measured == 15 and status.health.missing_us == 5
}

test "a status comes once for each interval that the readings reach" {
  var join = Join(Settings { ..usual, report_interval: 100us })
  join.add_lines(["150 199 1", "199 200 1", "200 299 1", "299 950 1"])
  times = join.take_reports().map(report => if report is :running(status) { status.at } else { 0 })
  expect times == [200, 950]
}

test "a costly page turn is reported, and a costly refresh isn't" {
  activity = each("turn", "refresh")
  var join = Join(usual)
  join.add_lines(["pulse 0 0", "1 0 pulse 0"])
  for i in 0..13 {
    at = i * 100
    current = if i == 5 or i == 11 { 30 } else { 10 }  // The first of them is too early to judge.
    join.add_lines(["{at} {at + 100} {current}", "pulse {i + 1} {at + 100}"])
    join.add_lines(["1 {at + 20} begin {activity}", "1 {at + 30} end {activity}"])
    join.add_lines(["1 {at + 100} pulse {i + 1}"])
  }

  costly = "costly at_us=1120 duration_us=10 charge_pc=300 mean_pc=118 turn_pc=300 refresh_pc=0 radio_pc=0\n"
  expect join.take_reports().map(report => report.lines()).join("")
    == if activity == "turn" { costly } else { "" }
}

test "a pulse at the very end of a reading is paired as soon as that reading comes" {
  var join = Join(usual)
  join.add_lines(one_turn)
  join.add_lines(["pulse 1 0", "pulse 2 100", "0 100 1"])
  expect join.ledger.shares == Shares { turn: 80, idle: 20 }
}

test "three pulse intervals are a long enough wait when the bench misses a pulse" {
  var join = Join(usual)
  join.add_lines(one_turn)
  join.add_lines(["1 700 pulse 3", "pulse 1 0", "0 200 1", "pulse 3 200", "200 300 1"])
  join.add_lines(["pulse 4 300", "300 400 1"])
  expect join.ledger.shares == Shares { turn: 80, idle: 120 }
}

test "the health line has each count in its own place" {
  var join = Join(usual)
  join.add_lines(["pulse 4 0", "0 10 1", "15 100 1", "pulse 5 100", "100 200 1", "pulse 6 200"])
  join.add_lines(["1 0 pulse 1", "1 100 pulse 2", "1 200 pulse 3", "1 300 pulse 4"])
  join.add_lines(["2 0 pulse 5", "2 50 pulse 6"])
  expect Report.final(join.finish())
    .lines()
    .contains(" missing_us=5 merged_readings=0 restarts=1 unmatched_pulses=3 rejected_windows=2\n")
}

test "a running total falls when an end turns out to be lost, and each status adds up" {
  var join = Join(Settings { ..usual, report_interval: 100us })
  join.add_lines(["1 0 pulse 1", "1 10 begin radio", "1 100 pulse 2"])
  join.add_lines(["pulse 1 0", "0 100 1", "pulse 2 100", "100 200 1"])
  join.add_lines(["1 150 begin radio", "200 300 1"])
  totals = join.take_reports().filter_map(report => {
    :running(status) = report else return none
    (status.measured, status.shares, status.waiting)
  })

  expect totals == [
    (100, Shares {}, 100),
    (200, Shares { radio: 90, idle: 10 }, 100),
    (300, Shares { idle: 10, unknown: 90 }, 200),
  ]
}

type Short = Int where 1 <= it <= 30

type Step =
  | accepted(length: Short, current: i8)
  | refused(back: Short, length: Short)
  | repeated
  | turn(length: Short)  // it fills the next window, which may end inside a reading

test "just the waiting part of each contradicted reading is unknown, and no turn over it counts" (
  steps: List<Step>,
) {
  var join = Join(Settings { ..usual, wait: 1s })
  var last = Reading { start: 0, end: 30, current: 1 }, sound: List<Reading> = [last]
  var settled = 0, expected = Shares {}, costs = List<Int>()
  join.add_lines(["pulse 0 0", "1 0 pulse 0", "0 30 1"])
  for step in steps + steps {
    match step {
      :accepted(length, current) => {
        last = Reading { start: last.end, end: last.end + length, current }
        sound.push(last)
        join.add_bench_line(:reading(last))
      }
      :refused(back, length) => {
        start = last.end - back
        expect join.add_lines(["{start} {start + length} 1000"]) fails Damage.overlap
        spoiled = sound.filter(reading => reading.start < start + length and start < reading.end)
        expected.unknown += currents(spoiled, settled, last.end).sum()
        sound.retain(reading => not spoiled.has(reading))
      }
      :repeated => expect join.add_bench_line(:reading(last)) fails Damage.overlap
      :turn(length) => {
        end = min(settled + length, last.end)
        if end == settled { continue }
        join.add_lines(["1 {settled} begin turn", "1 {end} end turn"])
        join.add_lines(["pulse {end} {end}", "1 {end} pulse {end}"])
        drawn = currents(sound, settled, end)
        expected.turn += drawn.sum()
        if drawn.size == end - replace(edit settled, end) { costs.push(drawn.sum()) }
      }
    }

    average = join.ledger.tracker(:turn).average
    expect join.ledger.shares == expected
    expect average.count == costs.size and average.total == costs.sum()
  }
}

// The current in each microsecond from `from` up to `to` that these readings cover.
fn currents(readings: [Reading], from: Int, to: Int) -> List<Int> {
  readings.flat_map(reading => {
    List.filled(max(min(reading.end, to) - max(reading.start, from), 0), Int(reading.current))
  })
}

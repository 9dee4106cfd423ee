import ./shares { Shares }

fn with_readings(text: Str) -> Session {
  var session =
    Session(Settings { wait: 1s, report_interval: 1s, capacity: 8, costly: 150, max_drift: 2 })
  session.readings.receive(:bytes(text.bytes))
  session.readings.receive(:end)
  session
}

test "readings are held back until the markers are there" {
  var session = with_readings("pulse 1 0\n0 10 1\npulse 2 10\n")
  expect session.advance(false) == :markers and session.join.ledger.measured == 0
  session.markers.receive(:bytes("1 0 pulse 1\n1 10 pulse 2\n".bytes))
  session.markers.receive(:end)
  expect session.advance(false) == :nothing and session.join.ledger.shares == Shares { idle: 10 }
}

test "a quiet device holds nothing back, and isn't waited for once the last pulse is paired" {
  var session = with_readings("pulse 1 0\n0 10 1\npulse 2 10\n")
  expect session.advance(true) == :any_input and session.join.ledger.measured == 10
  session.markers.receive(:bytes("1 0 pulse 1\n1 10 pulse 2\n".bytes))
  expect session.advance(false) == :nothing and session.join.ledger.shares == Shares { idle: 10 }
}

test "an overlapping reading is named by its line" {
  var session = with_readings("0 10 1\n9 20 1\n20 30 1\n")
  expect session.advance(true) == :nothing and session.join.ledger.measured == 20
  expect session.take_warnings()
    == [Warning { source: "readings", line_number: 2, damage: :overlap }]
}

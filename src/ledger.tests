import ./kinds { other, unnamed }
import ./tally { Average }

// Applies events to readings of 10 us at 2 uA, which cover 0 to 100 except for 50 to 60.
fn after(events: [Event]) -> Ledger {
  var ledger = Ledger(100)
  for start in 0..100 by 10 {
    if start != 50 {
      ledger.add_reading(Reading { start, end: start + 10, current: 2 })
    }
  }

  for event in events { _ = ledger.apply(event) }
  ledger
}

test "a page turn costs all that was drawn during it, and each share is counted once" {
  ledger = after([
    :stretch(1, 5),
    :edge(:begin(:turn, unnamed)),
    :stretch(5, 10),
    :edge(:begin(:refresh, unnamed)),
    :stretch(10, 20),
    :edge(:begin(:radio, unnamed)),
    :stretch(20, 30),
    :edge(:end(:refresh)),
    :edge(:end(:turn)),
    :stretch(30, 33),
    :edge(:end(:radio)),
  ])
  expect ledger.shares == Shares { turn: 10, refresh: 30, radio: 16, idle: 8, unknown: 2 }
  expect ledger.trackers.map(each_tracker => each_tracker.average.total) == [50, 30, 16]
  expect ledger.measured == 180 and ledger.buffer.charge == 114
}

test "a run over missing readings pays for what was measured, and isn't averaged" {
  ledger =
    after([:edge(:begin(:radio, unnamed)), :stretch(40, 70), :stretch(70, 80), :edge(:end(:radio))])
  expect ledger.shares.radio == 60
  expect ledger.tracker(:radio).average == Average {} and ledger.tracker(:radio).left_out == 1
}

test "a run that only touches a gap is averaged" {
  (from, to) = each((40, 50), (60, 70))
  ledger = after([:edge(:begin(:radio, unnamed)), :stretch(from, to), :edge(:end(:radio))])
  expect ledger.tracker(:radio).average == Average { count: 1, total: 20 }
}

test "a run over a restart or unknown time isn't averaged" {
  fault = each(Event.restart, Event.unknown_time)
  ledger = after([
    :edge(:begin(:turn, unnamed)),
    :stretch(0, 10),
    fault,
    :stretch(20, 30),
    :edge(:end(:turn)),
  ])
  expect ledger.tracker(:turn).average == Average {} and ledger.shares.unknown == 20

  // A restart stops the activity too.
  expect ledger.shares.turn == if fault is :restart { 20 } else { 40 }
}

test "markers that come after the wait can't claim what was given up" {
  var ledger = after([:edge(:begin(:turn, unnamed))])
  ledger.give_up_before(15)
  _ = ledger.apply(:stretch(10, 20))
  expect ledger.apply(:edge(:end(:turn))) is none
  expect ledger.shares == Shares { turn: 10, unknown: 30 }
}

test "at the end, what's waiting is unknown and what's running is left out" {
  var ledger = after([:edge(:begin(:turn, unnamed)), :stretch(0, 10)])
  ledger.finish()
  expect ledger.shares == Shares { turn: 20, unknown: 160 } and ledger.tracker(:turn).left_out == 1
}

test "a run whose end was lost is left out, and the next one starts afresh" {
  begin = Event.edge(:begin(:radio, unnamed))
  ledger = after([begin, :stretch(0, 10), begin, :stretch(10, 15), :edge(:end(:radio))])
  expect ledger.tracker(:radio).average == Average { count: 1, total: 10 }
  expect ledger.tracker(:radio).left_out == 1
}

test "a mean is rounded down, even below zero" {
  expect Average { count: 2, total: 7 }.mean() == 3 and Average { count: 2, total: -7 }.mean() == -4
}

test "a lost end's charge comes out of the earlier run's kind, which keeps its other runs'" {
  ledger = after([
    :edge(:begin(:radio, other)),
    :stretch(0, 1),
    :edge(:end(:radio)),
    :edge(:begin(:radio, other)),
    :stretch(1, 10),
    :lost_end(:radio),
    :edge(:begin(:radio, unnamed)),
    :stretch(10, 15),
  ])
  expect ledger.shares == Shares { radio: 12, unknown: 18 }
  expect ledger.tracker(:radio).tallies.map(one => (one.kind, one.share, one.left_out))
    == [(unnamed, 10, 0), (other, 2, 1)]
}

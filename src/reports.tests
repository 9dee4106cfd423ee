fn is_costly(charge: Charge, earlier: Average) -> Bool {
  as_costly(Run { drawn: Shares { refresh: charge } }, kinds.unnamed, earlier, 150) is not none
}

expect is_costly(151, Average { count: 10, total: 1000 })
expect not is_costly(150, Average { count: 10, total: 1000 })
expect not is_costly(999, Average { count: 9, total: 900 })
expect not is_costly(999, Average { count: 10, total: -1000 })  // The battery is charging.

test "a costly turn's line says when it began, and where its charge went" {
  run = Run { duration: 30, until: 100, drawn: Shares { turn: 1, refresh: 20, radio: 300 } }
  expect Report.costly(CostlyTurn { run, kind: kinds.unnamed, mean: 25 }).lines()
    == "costly at_us=70 duration_us=30 charge_pc=321 mean_pc=25 turn_pc=1 refresh_pc=20 radio_pc=300\n"
}

test "a costly turn's parts add up even if it's unknown who drew some of it" {
  run = Run { duration: 30, until: 100, drawn: Shares { turn: 1, unknown: 50 } }
  expect Report.costly(CostlyTurn { run, kind: kinds.unnamed, mean: 25 })
    .lines()
    .ends_with(" charge_pc=51 mean_pc=25 turn_pc=1 refresh_pc=0 radio_pc=0 unknown_pc=50\n")
}

test "a costly turn's kind comes last on its line" {
  run = Run { duration: 30, until: 100, drawn: Shares { turn: 1, unknown: 50 } }
  line = costly_line(CostlyTurn { run, kind: kinds.other, mean: 25 })
  expect line.ends_with(" unknown_pc=50 kind=other\n")
}

test "an activity's line says if it's in doubt" {
  var radio = Tracker(:radio)
  radio.doubt()
  expect average_line(5, radio, none)
    == "average at_us=5 activity=radio count=0 left_out=0 in_doubt=1\n"
}

// Begins a run of each kind, and leaves the last one going with this share.
fn listed_names(names: [Str], share: Charge) -> List<Text> {
  var radio = Tracker(:radio)
  for name in names {
    radio.begin(kinds.Kind.from_name(name) else panic("the name is sound"))
  }

  radio.add_to_share(share)
  listed_tallies(radio).map(listed => listed.kind.name())
}

test "kinds are listed in byte order, and a name comes before those that extend it" {
  expect listed_names(["z", "unnamed", "a-", "other", "_", "a", "B", "9", "10", "-"], 1)
    == ["-", "10", "9", "B", "_", "a", "a-", "other", "unnamed", "z"]
}

test "a kind with nothing to show has no line, and nor has unnamed by itself" {
  expect listed_names(["unnamed"], 5).is_empty()
  expect listed_names(["unnamed", "scan"], 0).is_empty()
  expect listed_names(["unnamed", "scan"], each(-1, 1)) == ["scan", "unnamed"]
  expect listed_names(["other", "scan"], 0) == ["other"]
}

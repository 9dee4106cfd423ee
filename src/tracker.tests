fn Tracker.begin_named(edit self, name: Str) {
  @begin(Kind.from_name(name) else panic("a test's names are sound"))
}

// The name, count and left_out of each kind that has had a run.
fn Tracker.counts(self) -> Text {
  @tallies
    .filter(one => one.averaged.average.count + one.left_out > 0)
    .map(one => "{one.kind.name()} {one.averaged.average.count} {one.left_out}")
    .join(", ")
}

type Trouble = spoiled | doubted | restarted | unfinished | begun_again

test "a run that's left out counts under its begin's kind, and touches none of its figures" {
  var radio = Tracker(:radio)
  radio.begin_named("sync")
  radio.record(0, 10, Shares { radio: 7 })
  trouble = each(Trouble.all)
  match trouble {
    :spoiled => radio.spoil()
    :doubted => radio.doubt()
    :restarted => radio.confirm_off()
    :unfinished => radio.leave_out_open_run()
    :begun_again => radio.begin_named("scan")
  }

  if trouble is :spoiled | :doubted { expect radio.end() is none }
  expect radio.counts() == "sync 0 1"
  expect radio.tallies.all(one => one == Tally { kind: one.kind, left_out: one.left_out })
}

test "an end with no begin counts under unnamed, whatever ran last" {
  var radio = Tracker(:radio)
  radio.begin_named("sync")
  _ = radio.end()
  _ = radio.end()
  radio.begin_named("scan")
  radio.confirm_off()
  _ = radio.end()
  expect radio.counts() == "unnamed 0 2, sync 1 0, scan 0 1"
}

test "the first 32 kinds are kept apart across restarts, besides unnamed and other" {
  var radio = Tracker(:radio)
  for name in ["other", "unnamed"] { radio.begin_named(name) }
  for number in 1..=40 { radio.begin_named("k{number}") }
  radio.confirm_off()
  (given, counted) =
    each(("k1", "k1"), ("k32", "k32"), ("k33", "other"), ("new", "other"), ("unnamed", "unnamed"))
  radio.begin_named(given)
  expect radio.tally().kind.name() == counted and radio.tallies.size == 34
}

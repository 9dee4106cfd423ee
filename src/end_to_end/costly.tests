// Which page turns are reported as costly.
import server/scenarios { CommandResult, run_command }
import ../main { replay, steady_readings, with_files }

test "--costly decides which page turns are reported" with scenarios {
  (option, count) = each(("", 0), (" --costly 119", 1), (" --costly 120", 0))
  var markers = "1 0 pulse 1\n"
  for at in 0..=10 { markers.add("1 {at} begin turn\n1 {at + 1} end turn\n") }
  files: [(Str, [u8])] = [("readings", "pulse 1 0\n0 10 100\n10 11 120\npulse 2 11\n")]
  with_files(files, () => {
    result = run_command("readings -{option}", input: markers + "1 11 pulse 2\n")
    expect result.exit_code == 0 and result.stdout.count("costly ") == count
  })
}

test "a page turn at exactly --costly isn't reported, and one just over it is" with scenarios {
  readings = steady_readings(1, 1000)
  markers = """
    1 0 pulse 1
    1 10000 begin turn
    1 20000 end turn
    1 60000 begin turn
    1 70000 end turn
    1 110000 begin turn
    1 120000 end turn
    1 160000 begin turn
    1 170000 end turn
    1 210000 begin turn
    1 220000 end turn
    1 260000 begin turn
    1 270000 end turn
    1 310000 begin turn
    1 320000 end turn
    1 360000 begin turn
    1 370000 end turn
    1 410000 begin turn
    1 420000 end turn
    1 460000 begin turn
    1 470000 end turn
    1 510000 begin turn
    1 522000 end turn
    1 560000 begin turn
    1 572219 end turn
    1 1000000 pulse 2

    """
  stdout = """
    costly at_us=560000 duration_us=12219 charge_pc=12219000 mean_pc=10181818 turn_pc=12219000 refresh_pc=0 radio_pc=0
    average at_us=1000000 activity=turn count=12 left_out=0 mean_pc=10351583
    average at_us=1000000 activity=refresh count=0 left_out=0
    average at_us=1000000 activity=radio count=0 left_out=0
    health at_us=1000000 missing_us=0 merged_readings=0 restarts=0 unmatched_pulses=0 rejected_windows=0
    final at_us=1000000 measured_pc=1000000000 turn_pc=124219000 refresh_pc=0 radio_pc=0 idle_pc=875781000 unknown_pc=0 waiting_pc=0

    """
  expect replay(readings, markers, "--costly 120") == CommandResult { stdout }
}

test "a page turn is judged against its own kind, once that has ten" with scenarios {
  turns = List.filled(10, ("text", 10_000))
    + List.filled(9, ("flash", 30_000))
    + List.filled(10, ("", 20_000))
    + [("flash", 60_000), ("text", 16_000), ("unnamed", 31_000)]
  var markers = ""
  for i, (kind, duration) in turns {
    if i % 10 == 0 { markers.add("1 {i * 100_000} pulse {i / 10 + 1}\n") }
    at = i * 100_000 + 10_000
    markers.add("1 {at} begin turn {kind}\n1 {at + duration} end turn\n")
  }

  markers.add("1 4000000 pulse 5\n")
  stdout = """
    costly at_us=3010000 duration_us=16000 charge_pc=160000 mean_pc=100000 turn_pc=160000 refresh_pc=0 radio_pc=0 kind=text
    costly at_us=3110000 duration_us=31000 charge_pc=310000 mean_pc=200000 turn_pc=310000 refresh_pc=0 radio_pc=0
    average at_us=4000000 activity=turn count=32 left_out=0 mean_pc=211562
    kind at_us=4000000 activity=turn kind=flash count=10 left_out=0 share_pc=3300000 mean_pc=330000 min_pc=300000 max_pc=600000 recent_pc=330000 mean_us=33000
    kind at_us=4000000 activity=turn kind=text count=11 left_out=0 share_pc=1160000 mean_pc=105454 min_pc=100000 max_pc=160000 recent_pc=105454 mean_us=10545
    kind at_us=4000000 activity=turn kind=unnamed count=11 left_out=0 share_pc=2310000 mean_pc=210000 min_pc=200000 max_pc=310000 recent_pc=210000 mean_us=21000
    average at_us=4000000 activity=refresh count=0 left_out=0
    average at_us=4000000 activity=radio count=0 left_out=0
    health at_us=4000000 missing_us=0 merged_readings=0 restarts=0 unmatched_pulses=0 rejected_windows=0
    final at_us=4000000 measured_pc=40000000 turn_pc=6770000 refresh_pc=0 radio_pc=0 idle_pc=33230000 unknown_pc=0 waiting_pc=0

    """
  expect replay(steady_readings(4), markers) == CommandResult { stdout }
}

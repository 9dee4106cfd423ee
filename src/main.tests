// These tests run the real main on a simulated machine. This file has the examples, the command
// line and the ways that a run ends. end_to_end/ has a file for each other group of rules, and
// shares the helpers here.
import unix
import server/scenarios { CommandResult, run_command, start_command }

pub const example_readings: Str = embed "../example/readings.txt"
pub const example_markers: Str = embed "../example/markers.txt"
const example_with_kinds: Str = embed "../example/markers-with-kinds.txt"

pub const example_output = """
  average at_us=1100000 activity=turn count=1 left_out=0 mean_pc=52000000000
  average at_us=1100000 activity=refresh count=1 left_out=0 mean_pc=48000000000
  average at_us=1100000 activity=radio count=1 left_out=0 mean_pc=9000000000
  health at_us=1100000 missing_us=0 merged_readings=0 restarts=0 unmatched_pulses=0 rejected_windows=0
  final at_us=1100000 measured_pc=61500000000 turn_pc=4000000000 refresh_pc=48000000000 radio_pc=9000000000 idle_pc=400000000 unknown_pc=100000000 waiting_pc=0

  """

pub const not_a_marker =
  "expected BOOT TIME and then pulse NUMBER, begin ACTIVITY [KIND] or end ACTIVITY"

pub fn with_files(files: [(Str, [u8])], scene: fn()) {
  scenarios.run(main, autostart: false, files: files, scene)
}

pub fn with_example(scene: fn()) {
  files: [(Str, [u8])] = [
    ("readings", example_readings),
    ("markers", example_markers),
    ("empty", ""),
    ("/dev/bench", example_readings),  // A device isn't a recording, so it makes a run live.
    ("/dev/reader", example_markers),
  ]
  with_files(files, scene)
}

// Runs the command on two files with these contents.
pub fn replay(readings: Str, markers: Str, options: Str = "") -> CommandResult {
  files: [(Str, [u8])] = [("readings", readings), ("markers", markers)]
  var result = CommandResult {}
  with_files(files, () => { result = run_command("readings markers {options}") })

  result
}

pub fn one_warning(message: Str) -> Text {
  "page-energy: {message}\npage-energy: damaged lines skipped: 1\n"
}

// Readings of one second each at a steady current, with a pulse before and after each.
pub fn steady_readings(seconds: Int, current: Int = 10) -> Text {
  var readings = "pulse 1 0\n"
  for second in 1..=seconds {
    end = second * 1_000_000
    readings.add("{end - 1_000_000} {end} {current}\npulse {second + 1} {end}\n")
  }

  readings
}

test "README.md's example prints the same from files or standard input" with scenarios {
  (arguments, input) =
    each(("readings markers", ""), ("- markers", example_readings), ("readings -", example_markers))
  with_example(() => {
    expect run_command(arguments, input: input) == CommandResult { stdout: example_output }
  })
}

test "README.md's example with kinds prints a line for each kind" with scenarios {
  stdout = """
    average at_us=1100000 activity=turn count=3 left_out=0 mean_pc=20033333333
    kind at_us=1100000 activity=turn kind=flash count=1 left_out=0 share_pc=4000000000 mean_pc=52000000000 min_pc=52000000000 max_pc=52000000000 recent_pc=52000000000 mean_us=500000
    kind at_us=1100000 activity=turn kind=text count=2 left_out=0 share_pc=8100000000 mean_pc=4050000000 min_pc=3600000000 max_pc=4500000000 recent_pc=4050000000 mean_us=45000
    average at_us=1100000 activity=refresh count=1 left_out=0 mean_pc=48000000000
    kind at_us=1100000 activity=refresh kind=full count=1 left_out=0 share_pc=48000000000 mean_pc=48000000000 min_pc=48000000000 max_pc=48000000000 recent_pc=48000000000 mean_us=400000
    average at_us=1100000 activity=radio count=0 left_out=0
    health at_us=1100000 missing_us=0 merged_readings=0 restarts=0 unmatched_pulses=0 rejected_windows=0
    final at_us=1100000 measured_pc=61500000000 turn_pc=12100000000 refresh_pc=48000000000 radio_pc=0 idle_pc=1300000000 unknown_pc=100000000 waiting_pc=0

    """
  expect replay(example_readings, example_with_kinds) == CommandResult { stdout }
}

test "the order in which the tasks run doesn't matter" with scenarios {
  with_example(() => {
    expect simulate(only: [], () => run_command("readings markers")).stdout == example_output
  })
}

test "with no markers, all is unknown, and with no readings, all is zero" with scenarios {
  with_example(() => {
    expect run_command("readings empty").stdout.contains(" unknown_pc=61500000000 ")
    expect run_command("empty markers").stdout.contains("final at_us=0 measured_pc=0 ")
  })
}

test "a wrong command line or a missing file ends with 2" with scenarios {
  (arguments, message) = each(
    ("- -", "only one input can be -"),
    ("readings markers --wait 0s", "must be more than zero"),
    ("readings markers --buffer 7", "--buffer"),
    ("nothing markers", "no such file"),
    ("readings nothing", "no such file"),
  )
  with_example(() => {
    result = run_command(arguments)
    expect result.exit_code == 2 and result.stderr.contains(message)
  })
}

test "lost output ends the worker with 3, even though its input is still open" with scenarios {
  with_example(() => {
    process = start_command("- markers --report-every 100ms")
    process.close_output()
    process.type_text(example_readings)
    expect process.wait_for_exit(1s) == 3
  })
}

test "a signal closes the books, without the line that was being written" with scenarios {
  (signal, exit_code) = each((unix.SignalKind.int, 130), (unix.SignalKind.term, 143))
  arguments = each("- /dev/reader", "- markers")
  with_example(() => {
    process = start_command(arguments)
    process.type_text(example_readings + "1100000 1200000 10")
    expect process.wait_for_exit(1s) is none
    process.signal(signal)
    expect process.wait_for_exit(1s) == exit_code
    expect process.stdout() == example_output and process.stderr() == ""
  })
}

test "--costly decides which page turns are reported" with scenarios {
  (option, count) = each(("", 0), (" --costly 119", 1), (" --costly 120", 0))
  var markers = "1 0 pulse 1\n"
  for at in 0..=10 { markers.add("1 {at} begin turn\n1 {at + 1} end turn\n") }
  files: [(Str, [u8])] = [("readings", "pulse 1 0\n0 10 100\n10 11 120\npulse 2 11\n")]
  with_files(files, () => {
    result = run_command("readings -{option}", input: markers + "1 11 pulse 2\n")
    expect result.exit_code == 0 and result.stdout.count("costly ") == count
  })
}

test "each kind has a line after its activity's average" with scenarios {
  readings = """
    pulse 1 0
    0 1000000 10
    pulse 2 1000000
    1000000 2000000 20
    pulse 3 2000000
    2000000 3000000 10
    pulse 4 3000000

    """
  markers = """
    1 5000000 pulse 1
    1 5101000 begin turn text
    1 5202000 begin refresh partial
    1 5404000 end turn
    1 5404000 end refresh
    1 6010000 pulse 2
    1 6111000 begin turn flash
    1 6212000 begin refresh full
    1 6616000 begin radio
    1 6818000 end turn
    1 6818000 end refresh
    1 6919000 end radio
    1 7020000 pulse 3
    1 7121000 begin turn text
    1 7323000 begin refresh partial
    1 7626000 end turn
    1 7626000 end refresh
    1 7727000 begin turn
    1 7828000 end turn
    1 8030000 pulse 4

    """
  stdout = """
    average at_us=3000000 activity=turn count=4 left_out=0 mean_pc=5750000
    kind at_us=3000000 activity=turn kind=flash count=1 left_out=0 share_pc=2000000 mean_pc=14000000 min_pc=14000000 max_pc=14000000 recent_pc=14000000 mean_us=700000
    kind at_us=3000000 activity=turn kind=text count=2 left_out=0 share_pc=3000000 mean_pc=4000000 min_pc=3000000 max_pc=5000000 recent_pc=4000000 mean_us=400000
    kind at_us=3000000 activity=turn kind=unnamed count=1 left_out=0 share_pc=1000000 mean_pc=1000000 min_pc=1000000 max_pc=1000000 recent_pc=1000000 mean_us=100000
    average at_us=3000000 activity=refresh count=3 left_out=0 mean_pc=5000000
    kind at_us=3000000 activity=refresh kind=full count=1 left_out=0 share_pc=10000000 mean_pc=10000000 min_pc=10000000 max_pc=10000000 recent_pc=10000000 mean_us=600000
    kind at_us=3000000 activity=refresh kind=partial count=2 left_out=0 share_pc=5000000 mean_pc=2500000 min_pc=2000000 max_pc=3000000 recent_pc=2500000 mean_us=250000
    average at_us=3000000 activity=radio count=1 left_out=0 mean_pc=4000000
    health at_us=3000000 missing_us=0 merged_readings=0 restarts=0 unmatched_pulses=0 rejected_windows=0
    final at_us=3000000 measured_pc=40000000 turn_pc=6000000 refresh_pc=15000000 radio_pc=4000000 idle_pc=15000000 unknown_pc=0 waiting_pc=0

    """
  expect replay(readings, markers) == CommandResult { stdout }
}

test "a running report has the share of a run that's still going" with scenarios {
  markers = """
    1 0 pulse 1
    1 500000 begin radio download
    1 1000000 pulse 2
    1 2000000 pulse 3
    1 3000000 pulse 4
    1 4000000 pulse 5
    1 4500000 end radio
    1 5000000 pulse 6

    """
  stdout = """
    average at_us=3000000 activity=turn count=0 left_out=0
    average at_us=3000000 activity=refresh count=0 left_out=0
    average at_us=3000000 activity=radio count=0 left_out=0
    kind at_us=3000000 activity=radio kind=download count=0 left_out=0 share_pc=15000000
    health at_us=3000000 missing_us=0 merged_readings=0 restarts=0 unmatched_pulses=0 rejected_windows=0
    totals at_us=3000000 measured_pc=30000000 turn_pc=0 refresh_pc=0 radio_pc=15000000 idle_pc=5000000 unknown_pc=0 waiting_pc=10000000
    average at_us=5000000 activity=turn count=0 left_out=0
    average at_us=5000000 activity=refresh count=0 left_out=0
    average at_us=5000000 activity=radio count=1 left_out=0 mean_pc=40000000
    kind at_us=5000000 activity=radio kind=download count=1 left_out=0 share_pc=40000000 mean_pc=40000000 min_pc=40000000 max_pc=40000000 recent_pc=40000000 mean_us=4000000
    health at_us=5000000 missing_us=0 merged_readings=0 restarts=0 unmatched_pulses=0 rejected_windows=0
    final at_us=5000000 measured_pc=50000000 turn_pc=0 refresh_pc=0 radio_pc=40000000 idle_pc=10000000 unknown_pc=0 waiting_pc=0

    """
  expect replay(steady_readings(5), markers, "--report-every 3s") == CommandResult { stdout }
}

test "a run that's left out keeps its kind, and an end with no begin is unnamed" with scenarios {
  readings = """
    pulse 1 0
    0 1000000 10
    pulse 2 1000000
    pulse 3 2000000
    2000000 3000000 10
    pulse 4 3000000
    3000000 4000000 10
    pulse 5 4000000
    4000000 5000000 10
    pulse 6 5000000

    """
  markers = """
    1 0 pulse 1
    1 100000 begin turn text
    1 300000 end turn
    1 900000 begin turn text
    1 1000000 pulse 2
    1 2000000 pulse 3
    1 2100000 end turn
    1 2700000 begin turn image
    1 3000000 pulse 4
    2 100000 end turn
    2 500000 pulse 5
    2 700000 begin turn text
    2 1100000 end turn
    2 1500000 pulse 6

    """
  stdout = """
    average at_us=5000000 activity=turn count=2 left_out=3 mean_pc=3000000
    kind at_us=5000000 activity=turn kind=image count=0 left_out=1 share_pc=3000000
    kind at_us=5000000 activity=turn kind=text count=2 left_out=1 share_pc=8000000 mean_pc=3000000 min_pc=2000000 max_pc=4000000 recent_pc=3000000 mean_us=300000
    kind at_us=5000000 activity=turn kind=unnamed count=0 left_out=1 share_pc=0
    average at_us=5000000 activity=refresh count=0 left_out=0
    average at_us=5000000 activity=radio count=0 left_out=0
    health at_us=5000000 missing_us=1000000 merged_readings=0 restarts=1 unmatched_pulses=0 rejected_windows=1
    final at_us=5000000 measured_pc=40000000 turn_pc=11000000 refresh_pc=0 radio_pc=0 idle_pc=19000000 unknown_pc=10000000 waiting_pc=0

    """
  expect replay(readings, markers) == CommandResult { stdout }
}

test "a bad kind is a damaged line, and sound ones differ by case" with scenarios {
  markers = """
    1 0 pulse 1
    1 500000 begin radio a=b
    1 1000000 pulse 2
    1 1500000 begin radio abcdefghijklmnopqrstuvwxy
    1 2000000 pulse 3
    1 2500000 begin radio wifi scan
    1 3000000 pulse 4
    1 3500000 end radio sync
    1 4000000 pulse 5
    1 4100000 begin refresh gc16
    1 4200000 end refresh
    1 4300000 begin refresh GC16
    1 4500000 end refresh
    1 5000000 pulse 6
    1 5100000 begin refresh abcdefghijklmnopqrstuvwx
    1 5400000 end refresh
    1 5500000 begin refresh _a-2
    1 5900000 end refresh
    1 6000000 pulse 7

    """
  stdout = """
    average at_us=6000000 activity=turn count=0 left_out=0
    average at_us=6000000 activity=refresh count=4 left_out=0 mean_pc=2500000
    kind at_us=6000000 activity=refresh kind=GC16 count=1 left_out=0 share_pc=2000000 mean_pc=2000000 min_pc=2000000 max_pc=2000000 recent_pc=2000000 mean_us=200000
    kind at_us=6000000 activity=refresh kind=_a-2 count=1 left_out=0 share_pc=4000000 mean_pc=4000000 min_pc=4000000 max_pc=4000000 recent_pc=4000000 mean_us=400000
    kind at_us=6000000 activity=refresh kind=abcdefghijklmnopqrstuvwx count=1 left_out=0 share_pc=3000000 mean_pc=3000000 min_pc=3000000 max_pc=3000000 recent_pc=3000000 mean_us=300000
    kind at_us=6000000 activity=refresh kind=gc16 count=1 left_out=0 share_pc=1000000 mean_pc=1000000 min_pc=1000000 max_pc=1000000 recent_pc=1000000 mean_us=100000
    average at_us=6000000 activity=radio count=0 left_out=0
    health at_us=6000000 missing_us=0 merged_readings=0 restarts=0 unmatched_pulses=0 rejected_windows=4
    final at_us=6000000 measured_pc=60000000 turn_pc=0 refresh_pc=10000000 radio_pc=0 idle_pc=10000000 unknown_pc=40000000 waiting_pc=0

    """
  stderr = """
    page-energy: markers line 2: a kind must be 1 to 24 ASCII letters, digits, - or _
    page-energy: markers line 4: a kind must be 1 to 24 ASCII letters, digits, - or _
    page-energy: markers line 6: {not_a_marker}
    page-energy: markers line 8: {not_a_marker}
    page-energy: damaged lines skipped: 4

    """
  expect replay(steady_readings(6), markers) == CommandResult { exit_code: 1, stdout, stderr }
}

test "kinds after an activity's first 32 are other" with scenarios {
  numbered = List.filled_by(34, i => "k{(i + 1).zero_pad(2)}")
  var markers = "1 0 pulse 1\n", at = 5000
  for name in "other unnamed {numbered.join(" ")} k01".words() {
    markers.add("1 {at} begin refresh {name}\n1 {at + 10_000} end refresh\n")
    at += 20_000
  }

  markers.add("1 1000000 pulse 2\n1 1100000 begin radio k34\n")
  markers.add("1 1200000 end radio\n1 2000000 pulse 3\n")
  used_once = numbered[1..32].map(name => {
    "kind at_us=2000000 activity=refresh kind={name} count=1 left_out=0 share_pc=100000"
      + " mean_pc=100000 min_pc=100000 max_pc=100000 recent_pc=100000 mean_us=10000"
  })

  stdout = """
    average at_us=2000000 activity=turn count=0 left_out=0
    average at_us=2000000 activity=refresh count=37 left_out=0 mean_pc=100000
    kind at_us=2000000 activity=refresh kind=k01 count=2 left_out=0 share_pc=200000 mean_pc=100000 min_pc=100000 max_pc=100000 recent_pc=100000 mean_us=10000
    {used_once.join("\n")}
    kind at_us=2000000 activity=refresh kind=other count=3 left_out=0 share_pc=300000 mean_pc=100000 min_pc=100000 max_pc=100000 recent_pc=100000 mean_us=10000
    kind at_us=2000000 activity=refresh kind=unnamed count=1 left_out=0 share_pc=100000 mean_pc=100000 min_pc=100000 max_pc=100000 recent_pc=100000 mean_us=10000
    average at_us=2000000 activity=radio count=1 left_out=0 mean_pc=1000000
    kind at_us=2000000 activity=radio kind=k34 count=1 left_out=0 share_pc=1000000 mean_pc=1000000 min_pc=1000000 max_pc=1000000 recent_pc=1000000 mean_us=100000
    health at_us=2000000 missing_us=0 merged_readings=0 restarts=0 unmatched_pulses=0 rejected_windows=0
    final at_us=2000000 measured_pc=20000000 turn_pc=0 refresh_pc=3700000 radio_pc=1000000 idle_pc=15300000 unknown_pc=0 waiting_pc=0

    """
  expect replay(steady_readings(2), markers) == CommandResult { stdout }
}

test "recent_pc covers the last 20 runs, and negative means round down" with scenarios {
  var markers = "1 0 pulse 1\n"
  for i in 0..22 {
    at = 5000 + i * 40_000
    duration = match i {
      0 => 30_000
      1 => 20_000
      21 => 10_001
      else => 10_000
    }

    markers.add("1 {at} begin turn text\n1 {at + duration} end turn\n")
  }

  markers.add("1 1000000 pulse 2\n1 2000000 pulse 3\n")
  stdout = """
    average at_us=2000000 activity=turn count=22 left_out=0 mean_pc=-11364
    kind at_us=2000000 activity=turn kind=text count=22 left_out=0 share_pc=-250001 mean_pc=-11364 min_pc=-30000 max_pc=-10000 recent_pc=-10001 mean_us=11363
    average at_us=2000000 activity=refresh count=0 left_out=0
    average at_us=2000000 activity=radio count=0 left_out=0
    health at_us=2000000 missing_us=0 merged_readings=0 restarts=0 unmatched_pulses=0 rejected_windows=0
    final at_us=2000000 measured_pc=-2000000 turn_pc=-250001 refresh_pc=0 radio_pc=0 idle_pc=-1749999 unknown_pc=0 waiting_pc=0

    """
  expect replay(steady_readings(2, -1), markers) == CommandResult { stdout }
}

test "a page turn is judged against its own kind, once that has ten" with scenarios {
  turns = List.filled(10, ("text", 10_000))
    + List.filled(9, ("flash", 30_000))
    + List.filled(10, ("", 20_000))
    + [("flash", 60_000), ("text", 16_000), ("unnamed", 31_000)]
  var markers = ""
  for i, (kind, duration) in turns {
    if i % 10 == 0 { markers.add("1 {i * 100_000} pulse {i / 10 + 1}\n") }
    at = i * 100_000 + 10_000
    markers.add("1 {at} begin turn {kind}\n1 {at + duration} end turn\n")
  }

  markers.add("1 4000000 pulse 5\n")
  stdout = """
    costly at_us=3010000 duration_us=16000 charge_pc=160000 mean_pc=100000 turn_pc=160000 refresh_pc=0 radio_pc=0 kind=text
    costly at_us=3110000 duration_us=31000 charge_pc=310000 mean_pc=200000 turn_pc=310000 refresh_pc=0 radio_pc=0
    average at_us=4000000 activity=turn count=32 left_out=0 mean_pc=211562
    kind at_us=4000000 activity=turn kind=flash count=10 left_out=0 share_pc=3300000 mean_pc=330000 min_pc=300000 max_pc=600000 recent_pc=330000 mean_us=33000
    kind at_us=4000000 activity=turn kind=text count=11 left_out=0 share_pc=1160000 mean_pc=105454 min_pc=100000 max_pc=160000 recent_pc=105454 mean_us=10545
    kind at_us=4000000 activity=turn kind=unnamed count=11 left_out=0 share_pc=2310000 mean_pc=210000 min_pc=200000 max_pc=310000 recent_pc=210000 mean_us=21000
    average at_us=4000000 activity=refresh count=0 left_out=0
    average at_us=4000000 activity=radio count=0 left_out=0
    health at_us=4000000 missing_us=0 merged_readings=0 restarts=0 unmatched_pulses=0 rejected_windows=0
    final at_us=4000000 measured_pc=40000000 turn_pc=6770000 refresh_pc=0 radio_pc=0 idle_pc=33230000 unknown_pc=0 waiting_pc=0

    """
  expect replay(steady_readings(4), markers) == CommandResult { stdout }
}

test "--percentiles is in the help, and takes no value" with scenarios {
  with_example(() => {
    expect run_command("--help").stdout.contains("\n  --percentiles  ")
    expect run_command("readings markers --percentiles 95").exit_code == 2
    expect run_command("readings markers --percentiles=95").exit_code == 2
  })
}

test "running and final reports have percentiles of the means' costs" with scenarios {
  readings = """
    pulse 1 0
    0 1000000 123457
    pulse 2 1000000
    1000000 1500000 20001
    1500000 2000000 20001
    pulse 3 2000000

    """
  markers = """
    1 0 pulse 1
    1 100000 begin turn
    1 200000 begin refresh
    1 400000 begin radio
    1 600000 end refresh
    1 600000 end turn
    1 700000 end radio
    1 1000000 pulse 2
    1 1100000 begin turn
    1 1400000 end turn
    1 2000000 pulse 3

    """
  stdout = """
    average at_us=1500000 activity=turn count=1 left_out=0 mean_pc=61728500000 p50_pc=61700000000 p95_pc=61700000000 p99_pc=61700000000
    average at_us=1500000 activity=refresh count=1 left_out=0 mean_pc=37037100000 p50_pc=37000000000 p95_pc=37000000000 p99_pc=37000000000
    average at_us=1500000 activity=radio count=1 left_out=0 mean_pc=24691400000 p50_pc=24600000000 p95_pc=24600000000 p99_pc=24600000000
    health at_us=1500000 missing_us=0 merged_readings=0 restarts=0 unmatched_pulses=0 rejected_windows=0
    totals at_us=1500000 measured_pc=133457500000 turn_pc=12345700000 refresh_pc=37037100000 radio_pc=24691400000 idle_pc=49382800000 unknown_pc=0 waiting_pc=10000500000
    average at_us=2000000 activity=turn count=2 left_out=0 mean_pc=33864400000 p50_pc=6000000000 p95_pc=61700000000 p99_pc=61700000000
    average at_us=2000000 activity=refresh count=1 left_out=0 mean_pc=37037100000 p50_pc=37000000000 p95_pc=37000000000 p99_pc=37000000000
    average at_us=2000000 activity=radio count=1 left_out=0 mean_pc=24691400000 p50_pc=24600000000 p95_pc=24600000000 p99_pc=24600000000
    health at_us=2000000 missing_us=0 merged_readings=0 restarts=0 unmatched_pulses=0 rejected_windows=0
    final at_us=2000000 measured_pc=143458000000 turn_pc=18346000000 refresh_pc=37037100000 radio_pc=24691400000 idle_pc=63383500000 unknown_pc=0 waiting_pc=0

    """
  expect replay(readings, markers, "--report-every 1500ms --percentiles")
    == CommandResult { stdout }
}

test "percentiles outlast a restart, skip left-out runs and precede a doubt" with scenarios {
  readings = """
    pulse 1 0
    0 1000 3
    pulse 2 1000
    1000 1400 900
    1500 2000 900
    pulse 3 2000
    2000 3000 800
    pulse 4 3000
    3000 4000 7
    pulse 5 4000
    4000 5000 1
    pulse 6 5000

    """
  markers = """
    1 0 pulse 1
    1 100 begin turn text
    1 200 end turn
    1 1000 pulse 2
    1 1300 begin turn flash
    1 1600 end turn
    1 1800 begin turn text
    1 2000 pulse 3
    2 0 pulse 4
    2 100 begin turn text
    2 200 end turn
    2 1000 pulse 5
    junk
    2 2000 pulse 6

    """
  stdout = """
    average at_us=5000 activity=turn count=2 left_out=2 mean_pc=500 p50_pc=300 p95_pc=700 p99_pc=700 in_doubt=1
    kind at_us=5000 activity=turn kind=flash count=0 left_out=1 share_pc=180000
    kind at_us=5000 activity=turn kind=text count=2 left_out=1 share_pc=181000 mean_pc=500 min_pc=300 max_pc=700 recent_pc=500 mean_us=100 p50_pc=300 p95_pc=700 p99_pc=700
    average at_us=5000 activity=refresh count=0 left_out=0
    average at_us=5000 activity=radio count=0 left_out=0
    health at_us=5000 missing_us=100 merged_readings=0 restarts=1 unmatched_pulses=0 rejected_windows=2
    final at_us=5000 measured_pc=1621000 turn_pc=361000 refresh_pc=0 radio_pc=0 idle_pc=459000 unknown_pc=801000 waiting_pc=0

    """
  stderr = one_warning("markers line 13: {not_a_marker}")
  expect replay(readings, markers, "--percentiles")
    == CommandResult { exit_code: 1, stdout, stderr }
}

// Each run takes 1 us, so that it costs its reading's current. It's given as the words after
// `begin`, and that current.
fn replay_short_runs(runs: [(Str, Int)], runs_per_pulse: Int = 1) -> CommandResult {
  var readings = "pulse 1 0\n", markers = "1 0 pulse 1\n"
  for i, (begun, current) in runs {
    start = i * 100
    end = start + 100
    (activity, _) = begun.cut(' ')
    readings.add("{start} {end} {current}\n")
    markers.add("1 {start + 10} begin {begun}\n1 {start + 11} end {activity}\n")
    if (i + 1) % runs_per_pulse == 0 or i + 1 == runs.size {
      readings.add("pulse {i + 2} {end}\n")
      markers.add("1 {end} pulse {i + 2}\n")
    }
  }

  replay(readings, markers, "--percentiles")
}

test "the median of four is the second, and equal costs each take a place" with scenarios {
  runs =
    [400, 100, 300, 200].map(cost => ("turn", cost)) + [900, 50, 50].map(cost => ("refresh", cost))
  stdout = """
    average at_us=700 activity=turn count=4 left_out=0 mean_pc=250 p50_pc=200 p95_pc=400 p99_pc=400
    average at_us=700 activity=refresh count=3 left_out=0 mean_pc=333 p50_pc=50 p95_pc=900 p99_pc=900
    average at_us=700 activity=radio count=0 left_out=0
    health at_us=700 missing_us=0 merged_readings=0 restarts=0 unmatched_pulses=0 rejected_windows=0
    final at_us=700 measured_pc=200000 turn_pc=1000 refresh_pc=1000 radio_pc=0 idle_pc=198000 unknown_pc=0 waiting_pc=0

    """
  expect replay_short_runs(runs) == CommandResult { stdout }
}

test "a percentile is rounded down to three digits, even below zero" with scenarios {
  runs = [1009, 999].map(cost => ("turn", cost))
    + [74_268, 0, -999].map(cost => ("refresh", cost))
    + [-1234, -9991].map(cost => ("radio", cost))
  stdout = """
    average at_us=700 activity=turn count=2 left_out=0 mean_pc=1004 p50_pc=999 p95_pc=1000 p99_pc=1000
    average at_us=700 activity=refresh count=3 left_out=0 mean_pc=24423 p50_pc=0 p95_pc=74200 p99_pc=74200
    average at_us=700 activity=radio count=2 left_out=0 mean_pc=-5613 p50_pc=-10000 p95_pc=-1240 p99_pc=-1240
    health at_us=700 missing_us=0 merged_readings=0 restarts=0 unmatched_pulses=0 rejected_windows=0
    final at_us=700 measured_pc=6405200 turn_pc=2008 refresh_pc=73269 radio_pc=-11225 idle_pc=6341148 unknown_pc=0 waiting_pc=0

    """
  expect replay_short_runs(runs) == CommandResult { stdout }
}

test "each kind has its own percentiles, and an average's cover them all" with scenarios {
  runs = [
    ("turn text", 68_543),
    ("turn flash", 177_205),
    ("turn text", 63_637),
    ("turn", 5000),
    ("turn text", 118_296),
    ("turn flash", 157_138),
  ]
  stdout = """
    average at_us=600 activity=turn count=6 left_out=0 mean_pc=98303 p50_pc=68500 p95_pc=177000 p99_pc=177000
    kind at_us=600 activity=turn kind=flash count=2 left_out=0 share_pc=334343 mean_pc=167171 min_pc=157138 max_pc=177205 recent_pc=167171 mean_us=1 p50_pc=157000 p95_pc=177000 p99_pc=177000
    kind at_us=600 activity=turn kind=text count=3 left_out=0 share_pc=250476 mean_pc=83492 min_pc=63637 max_pc=118296 recent_pc=83492 mean_us=1 p50_pc=68500 p95_pc=118000 p99_pc=118000
    kind at_us=600 activity=turn kind=unnamed count=1 left_out=0 share_pc=5000 mean_pc=5000 min_pc=5000 max_pc=5000 recent_pc=5000 mean_us=1 p50_pc=5000 p95_pc=5000 p99_pc=5000
    average at_us=600 activity=refresh count=0 left_out=0
    average at_us=600 activity=radio count=0 left_out=0
    health at_us=600 missing_us=0 merged_readings=0 restarts=0 unmatched_pulses=0 rejected_windows=0
    final at_us=600 measured_pc=58981900 turn_pc=589819 refresh_pc=0 radio_pc=0 idle_pc=58392081 unknown_pc=0 waiting_pc=0

    """
  expect replay_short_runs(runs) == CommandResult { stdout }
}

test "a percentile's place is rounded up, among 20, 101 and 21 runs" with scenarios {
  runs = List.filled_by(20, i => ("turn", 501 + i * 7 % 20))
    + List.filled_by(101, i => ("refresh", 1 + i * 37 % 101))
    + List.filled_by(21, i => ("radio", 21 - i))
  stdout = """
    average at_us=14200 activity=turn count=20 left_out=0 mean_pc=510 p50_pc=510 p95_pc=519 p99_pc=520
    average at_us=14200 activity=refresh count=101 left_out=0 mean_pc=51 p50_pc=51 p95_pc=96 p99_pc=100
    average at_us=14200 activity=radio count=21 left_out=0 mean_pc=11 p50_pc=11 p95_pc=20 p99_pc=21
    health at_us=14200 missing_us=0 merged_readings=0 restarts=0 unmatched_pulses=0 rejected_windows=0
    final at_us=14200 measured_pc=1559200 turn_pc=10210 refresh_pc=5151 radio_pc=231 idle_pc=1543608 unknown_pc=0 waiting_pc=0

    """
  expect replay_short_runs(runs, runs_per_pulse: 20) == CommandResult { stdout }
}

// These tests run the real main on a simulated machine. This file has the examples, the command
// line and the ways that a run ends. end_to_end/ has a file for each other group of rules, and
// shares the helpers here.
import unix
import server/scenarios { CommandResult, run_command, start_command }

pub const example_readings: Str = embed "../example/readings.txt"
pub const example_markers: Str = embed "../example/markers.txt"
const example_with_kinds: Str = embed "../example/markers-with-kinds.txt"

pub const example_output = """
  average at_us=1100000 activity=turn count=1 left_out=0 mean_pc=52000000000
  average at_us=1100000 activity=refresh count=1 left_out=0 mean_pc=48000000000
  average at_us=1100000 activity=radio count=1 left_out=0 mean_pc=9000000000
  health at_us=1100000 missing_us=0 merged_readings=0 restarts=0 unmatched_pulses=0 rejected_windows=0
  final at_us=1100000 measured_pc=61500000000 turn_pc=4000000000 refresh_pc=48000000000 radio_pc=9000000000 idle_pc=400000000 unknown_pc=100000000 waiting_pc=0

  """

pub const not_a_marker =
  "expected BOOT TIME and then pulse NUMBER, begin ACTIVITY [KIND] or end ACTIVITY"

pub fn with_files(files: [(Str, [u8])], scene: fn()) {
  scenarios.run(main, autostart: false, files: files, scene)
}

pub fn with_example(scene: fn()) {
  files: [(Str, [u8])] = [
    ("readings", example_readings),
    ("markers", example_markers),
    ("empty", ""),
    ("/dev/bench", example_readings),  // A device isn't a recording, so it makes a run live.
    ("/dev/reader", example_markers),
  ]
  with_files(files, scene)
}

// Runs the command on two files with these contents.
pub fn replay(readings: Str, markers: Str, options: Str = "") -> CommandResult {
  files: [(Str, [u8])] = [("readings", readings), ("markers", markers)]
  var result = CommandResult {}
  with_files(files, () => { result = run_command("readings markers {options}") })

  result
}

pub fn one_warning(message: Str) -> Text {
  "page-energy: {message}\npage-energy: damaged lines skipped: 1\n"
}

// Readings of one second each at a steady current, with a pulse before and after each.
pub fn steady_readings(seconds: Int, current: Int = 10) -> Text {
  var readings = "pulse 1 0\n"
  for second in 1..=seconds {
    end = second * 1_000_000
    readings.add("{end - 1_000_000} {end} {current}\npulse {second + 1} {end}\n")
  }

  readings
}

test "README.md's example prints the same from files or standard input" with scenarios {
  (arguments, input) =
    each(("readings markers", ""), ("- markers", example_readings), ("readings -", example_markers))
  with_example(() => {
    expect run_command(arguments, input: input) == CommandResult { stdout: example_output }
  })
}

test "README.md's example with kinds prints a line for each kind" with scenarios {
  stdout = """
    average at_us=1100000 activity=turn count=3 left_out=0 mean_pc=20033333333
    kind at_us=1100000 activity=turn kind=flash count=1 left_out=0 share_pc=4000000000 mean_pc=52000000000 min_pc=52000000000 max_pc=52000000000 recent_pc=52000000000 mean_us=500000
    kind at_us=1100000 activity=turn kind=text count=2 left_out=0 share_pc=8100000000 mean_pc=4050000000 min_pc=3600000000 max_pc=4500000000 recent_pc=4050000000 mean_us=45000
    average at_us=1100000 activity=refresh count=1 left_out=0 mean_pc=48000000000
    kind at_us=1100000 activity=refresh kind=full count=1 left_out=0 share_pc=48000000000 mean_pc=48000000000 min_pc=48000000000 max_pc=48000000000 recent_pc=48000000000 mean_us=400000
    average at_us=1100000 activity=radio count=0 left_out=0
    health at_us=1100000 missing_us=0 merged_readings=0 restarts=0 unmatched_pulses=0 rejected_windows=0
    final at_us=1100000 measured_pc=61500000000 turn_pc=12100000000 refresh_pc=48000000000 radio_pc=0 idle_pc=1300000000 unknown_pc=100000000 waiting_pc=0

    """
  expect replay(example_readings, example_with_kinds) == CommandResult { stdout }
}

test "the order in which the tasks run doesn't matter" with scenarios {
  with_example(() => {
    expect simulate(only: [], () => run_command("readings markers")).stdout == example_output
  })
}

test "with no markers, all is unknown, and with no readings, all is zero" with scenarios {
  with_example(() => {
    expect run_command("readings empty").stdout.contains(" unknown_pc=61500000000 ")
    expect run_command("empty markers").stdout.contains("final at_us=0 measured_pc=0 ")
  })
}

test "a wrong command line or a missing file ends with 2" with scenarios {
  (arguments, message) = each(
    ("- -", "only one input can be -"),
    ("readings markers --wait 0s", "must be more than zero"),
    ("readings markers --buffer 7", "--buffer"),
    ("nothing markers", "no such file"),
    ("readings nothing", "no such file"),
  )
  with_example(() => {
    result = run_command(arguments)
    expect result.exit_code == 2 and result.stderr.contains(message)
  })
}

test "giving - for both inputs prints no report" with scenarios {
  with_example(() => {
    result = run_command("- -")
    expect result.exit_code == 2 and result.stdout == "" and result.stderr.contains("only")
  })
}

test "lost output ends the worker with 3, even though its input is still open" with scenarios {
  with_example(() => {
    process = start_command("- markers --report-every 100ms")
    process.close_output()
    process.type_text(example_readings)
    expect process.wait_for_exit(1s) == 3
  })
}

test "a signal closes the books, without the line that was being written" with scenarios {
  (signal, exit_code) = each((unix.SignalKind.int, 130), (unix.SignalKind.term, 143))
  arguments = each("- /dev/reader", "- markers")
  with_example(() => {
    process = start_command(arguments)
    process.type_text(example_readings + "1100000 1200000 10")
    expect process.wait_for_exit(1s) is none
    process.signal(signal)
    expect process.wait_for_exit(1s) == exit_code
    expect process.stdout() == example_output and process.stderr() == ""
  })
}

// These tests run the real main on a simulated machine.
import server/scenarios { CommandResult, run_command, start_command }

const example_readings: Str = embed "../example/readings.txt"
const example_markers: Str = embed "../example/markers.txt"

const example_output = """
  average at_us=1100000 activity=turn count=1 left_out=0 mean_pc=52000000000
  average at_us=1100000 activity=refresh count=1 left_out=0 mean_pc=48000000000
  average at_us=1100000 activity=radio count=1 left_out=0 mean_pc=9000000000
  health at_us=1100000 missing_us=0 merged_readings=0 restarts=0 unmatched_pulses=0 rejected_windows=0
  final at_us=1100000 measured_pc=61500000000 turn_pc=4000000000 refresh_pc=48000000000 radio_pc=9000000000 idle_pc=400000000 unknown_pc=100000000 waiting_pc=0

  """

fn with_example(scene: fn()) {
  files: [(Str, [u8])] = [
    ("readings", example_readings),
    ("markers", example_markers),
    ("empty", ""),
  ]
  scenarios.run(main, autostart: false, files: files, scene)
}

test "the example, from files or standard input" with scenarios {
  (arguments, input) =
    each(("readings markers", ""), ("- markers", example_readings), ("readings -", example_markers))
  with_example(() => {
    expect run_command(arguments, input: input) == CommandResult { stdout: example_output }
  })
}

test "the order in which the tasks run doesn't matter" with scenarios {
  with_example(() => {
    expect simulate(only: [], () => run_command("readings markers")).stdout == example_output
  })
}

test "with no markers, all is unknown, and with no readings, all is zero" with scenarios {
  with_example(() => {
    expect run_command("readings empty").stdout.contains(" unknown_pc=61500000000 ")
    expect run_command("empty markers").stdout.contains("final at_us=0 measured_pc=0 ")
  })
}

test "a damaged line is named and skipped" with scenarios {
  with_example(() => {
    expect run_command("- markers", input: "1 1 5\n" + example_readings) == CommandResult {
      exit_code: 1,
      stdout: example_output,
      stderr: "page-energy: readings line 1: a reading must end after it starts\n"
        + "page-energy: damaged lines skipped: 1\n",
    }
  })
}

test "a wrong command line or a missing file ends with 2" with scenarios {
  (arguments, message) = each(
    ("- -", "only one input can be -"),
    ("readings markers --wait 0s", "must be more than zero"),
    ("readings markers --buffer 7", "--buffer"),
    ("nothing markers", "no such file"),
    ("readings nothing", "no such file"),
  )
  with_example(() => {
    result = run_command(arguments)
    expect result.exit_code == 2 and result.stderr.contains(message)
  })
}

test "lost output ends the worker with 3, even though its input is still open" with scenarios {
  with_example(() => {
    process = start_command("- markers --report-every 100ms")
    process.close_output()
    process.type_text(example_readings)
    expect process.wait_for_exit(1s) == 3
  })
}

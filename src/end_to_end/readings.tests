// Readings that are damaged, refused or coarsened.
import server/scenarios { CommandResult, run_command }
import ../main { example_output, example_readings, one_warning, replay, with_example }

test "a damaged line is named and skipped" with scenarios {
  with_example(() => {
    expect run_command("- markers", input: "1 1 5\n" + example_readings) == CommandResult {
      exit_code: 1,
      stdout: example_output,
      stderr: "page-energy: readings line 1: a reading must end after it starts\n"
        + "page-energy: damaged lines skipped: 1\n",
    }
  })
}

test "a reading whose end is garbled is missing, and the later ones count" with scenarios {
  readings = """
    pulse 1 0
    0 1000000 10
    pulse 2 1000000
    1000000 2000000000 10
    pulse 3 2000000
    2000000 3000000 10
    pulse 4 3000000

    """
  markers = """
    1 0 pulse 1
    1 1000000 pulse 2
    1 2000000 pulse 3
    1 2200000 begin turn
    1 2600000 end turn
    1 3000000 pulse 4

    """
  stdout = """
    average at_us=3000000 activity=turn count=1 left_out=0 mean_pc=4000000
    average at_us=3000000 activity=refresh count=0 left_out=0
    average at_us=3000000 activity=radio count=0 left_out=0
    health at_us=3000000 missing_us=1000000 merged_readings=0 restarts=0 unmatched_pulses=0 rejected_windows=0
    final at_us=3000000 measured_pc=20000000 turn_pc=4000000 refresh_pc=0 radio_pc=0 idle_pc=16000000 unknown_pc=0 waiting_pc=0

    """
  stderr = one_warning("readings line 4: a reading must not be longer than 60 seconds")
  expect replay(readings, markers) == CommandResult { exit_code: 1, stdout, stderr }
}

test "a reading may last exactly 60 seconds, and a gap longer" with scenarios {
  readings = """
    0 60000000 1
    60000000 120000001 5
    120000001 121000001 2

    """
  markers = ""
  stdout = """
    average at_us=121000001 activity=turn count=0 left_out=0
    average at_us=121000001 activity=refresh count=0 left_out=0
    average at_us=121000001 activity=radio count=0 left_out=0
    health at_us=121000001 missing_us=60000001 merged_readings=0 restarts=0 unmatched_pulses=0 rejected_windows=0
    final at_us=121000001 measured_pc=62000000 turn_pc=0 refresh_pc=0 radio_pc=0 idle_pc=0 unknown_pc=62000000 waiting_pc=0

    """
  stderr = one_warning("readings line 2: a reading must not be longer than 60 seconds")
  expect replay(readings, markers, "--report-every 10m")
    == CommandResult { exit_code: 1, stdout, stderr }
}

test "after the bench's clock steps back, no turn is averaged with older charge" with scenarios {
  var readings = ""
  for tenth in 0..=50 {
    at = (if tenth < 29 { tenth } else { tenth - 7 }) * 100_000
    current = if tenth is 24..=27 { 100_000 } else { 1000 }
    if tenth % 10 == 0 { readings.add("pulse {tenth / 10 + 1} {at}\n") }
    if tenth < 50 { readings.add("{at} {at + 100_000} {current}\n") }
  }

  markers = """
    1 0 pulse 1
    1 100000 begin turn
    1 300000 end turn
    1 1000000 pulse 2
    1 1100000 begin turn
    1 1300000 end turn
    1 2000000 pulse 3
    1 2100000 begin turn
    1 2300000 end turn
    1 2400000 begin radio
    1 2800000 end radio
    1 3000000 pulse 4
    1 3100000 begin turn
    1 3300000 end turn
    1 4000000 pulse 5
    1 4100000 begin turn
    1 4300000 end turn
    1 5000000 pulse 6

    """
  stdout = """
    average at_us=4300000 activity=turn count=3 left_out=2 mean_pc=200000000 p50_pc=200000000 p95_pc=200000000 p99_pc=200000000
    average at_us=4300000 activity=refresh count=0 left_out=0
    average at_us=4300000 activity=radio count=0 left_out=1
    health at_us=4300000 missing_us=0 merged_readings=0 restarts=0 unmatched_pulses=0 rejected_windows=1
    final at_us=4300000 measured_pc=43900000000 turn_pc=600000000 refresh_pc=0 radio_pc=0 idle_pc=2900000000 unknown_pc=40400000000 waiting_pc=0

    """
  result = replay(readings, markers, "--percentiles")
  expect result.exit_code == 1 and result.stdout == stdout
}

test "a refused reading spoils nothing that's assigned, and nor does an exact repeat"
    with scenarios {
  readings = """
    pulse 1 0
    0 500000 1000
    0 500000 1000
    500000 1000000 1000
    pulse 2 1000000
    1000000 1500000 3000
    1400000 1500000 7000
    1500000 2000000 1000
    pulse 3 2000000
    1500000 1900000 7000
    2000000 3000000 2000
    pulse 4 3000000

    """
  markers = """
    1 0 pulse 1
    1 100000 begin turn
    1 300000 end turn
    1 1000000 pulse 2
    1 1100000 begin turn
    1 1300000 end turn
    1 2000000 pulse 3
    1 2100000 begin turn
    1 2300000 end turn
    1 3000000 pulse 4

    """
  stdout = """
    average at_us=3000000 activity=turn count=2 left_out=1 mean_pc=300000000
    average at_us=3000000 activity=refresh count=0 left_out=0
    average at_us=3000000 activity=radio count=0 left_out=0
    health at_us=3000000 missing_us=0 merged_readings=0 restarts=0 unmatched_pulses=0 rejected_windows=0
    final at_us=3000000 measured_pc=5000000000 turn_pc=600000000 refresh_pc=0 radio_pc=0 idle_pc=2900000000 unknown_pc=1500000000 waiting_pc=0

    """
  result = replay(readings, markers)
  expect result.exit_code == 1 and result.stdout == stdout
  expect result.stderr.ends_with("damaged lines skipped: 3\n")
}

test "--buffer decides when readings are coarsened" with scenarios {
  (capacity, merged) = each((9, 0), (8, 6))
  readings = List.filled_by(9, at => "{at} {at + 1} 1\n").join("")
  with_example(() => {
    result = run_command("- empty --buffer {capacity}", input: readings)
    expect result.stdout.contains(" merged_readings={merged} ")
  })
}

test "a marker inside a coarsened block splits its charge by time" with scenarios {
  readings = """
    pulse 1 0
    0 100000 1000
    100000 200000 9000
    200000 300000 9000
    300000 400000 1000
    400000 500000 1000
    500000 600000 1000
    600000 700000 1000
    700000 800000 1000
    800000 900000 1000
    900000 1000000 1000
    pulse 2 1000000

    """
  markers = """
    1 0 pulse 1
    1 100000 begin turn
    1 300000 end turn
    1 1000000 pulse 2

    """
  stdout = """
    average at_us=1000000 activity=turn count=1 left_out=0 mean_pc=1000000000
    average at_us=1000000 activity=refresh count=0 left_out=0
    average at_us=1000000 activity=radio count=0 left_out=0
    health at_us=1000000 missing_us=0 merged_readings=6 restarts=0 unmatched_pulses=0 rejected_windows=0
    final at_us=1000000 measured_pc=2600000000 turn_pc=1000000000 refresh_pc=0 radio_pc=0 idle_pc=1600000000 unknown_pc=0 waiting_pc=0

    """
  expect replay(readings, markers, "--buffer 8") == CommandResult { stdout }
}

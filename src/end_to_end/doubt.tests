// What a damaged line in the device's log puts in doubt, and for how long.
import server/scenarios { CommandResult, run_command }
import ../main { not_a_marker, one_warning, replay, steady_readings, with_files }

test "a log that's joined in mid line gives the clean log's output" with scenarios {
  readings = steady_readings(2)
  markers = """
    ulse 0
    1 0 pulse 1
    1 1000000 pulse 2
    1 1100000 begin turn
    1 1200000 begin refresh
    1 1500000 end refresh
    1 1600000 end turn
    1 2000000 pulse 3

    """
  stdout = """
    average at_us=2000000 activity=turn count=1 left_out=0 mean_pc=5000000
    average at_us=2000000 activity=refresh count=1 left_out=0 mean_pc=3000000
    average at_us=2000000 activity=radio count=0 left_out=0
    health at_us=2000000 missing_us=0 merged_readings=0 restarts=0 unmatched_pulses=0 rejected_windows=0
    final at_us=2000000 measured_pc=20000000 turn_pc=2000000 refresh_pc=3000000 radio_pc=0 idle_pc=15000000 unknown_pc=0 waiting_pc=0

    """
  stderr = one_warning("markers line 1: {not_a_marker}")
  expect replay(readings, markers) == CommandResult { exit_code: 1, stdout, stderr }
}

test "a damaged line casts doubt on just the activities that any boot has named" with scenarios {
  readings = steady_readings(4)
  markers = """
    1 0 pulse 1
    1 200000 begin radio
    1 400000 end radio
    1 1000000 pulse 2
    2 2000000 pulse 3
    junk
    2 3000000 pulse 4
    2 4000000 pulse 5

    """
  stdout = """
    average at_us=4000000 activity=turn count=0 left_out=0
    average at_us=4000000 activity=refresh count=0 left_out=0
    average at_us=4000000 activity=radio count=1 left_out=0 mean_pc=2000000 in_doubt=1
    health at_us=4000000 missing_us=0 merged_readings=0 restarts=1 unmatched_pulses=0 rejected_windows=2
    final at_us=4000000 measured_pc=40000000 turn_pc=0 refresh_pc=0 radio_pc=2000000 idle_pc=8000000 unknown_pc=30000000 waiting_pc=0

    """
  stderr = one_warning("markers line 6: {not_a_marker}")
  expect replay(readings, markers) == CommandResult { exit_code: 1, stdout, stderr }
}

test "a boot banner leaves no doubt after the restart, and later damage does" with scenarios {
  readings = steady_readings(7, 1000)
  markers = """
    1 0 pulse 1
    1 400000 begin radio
    1 900000 end radio
    1 1000000 pulse 2
    1 1100000 begin turn
    1 1300000 end turn
    1 2000000 pulse 3
    U-Boot 2024.01
    2 500000 pulse 4
    2 600000 begin turn
    2 800000 end turn
    2 1500000 pulse 5
    2 2500000 pulse 6
    oops
    2 3500000 pulse 7
    2 4500000 pulse 8

    """
  stdout = """
    average at_us=7000000 activity=turn count=2 left_out=0 mean_pc=200000000 in_doubt=1
    average at_us=7000000 activity=refresh count=0 left_out=0
    average at_us=7000000 activity=radio count=1 left_out=0 mean_pc=500000000 in_doubt=1
    health at_us=7000000 missing_us=0 merged_readings=0 restarts=1 unmatched_pulses=0 rejected_windows=2
    final at_us=7000000 measured_pc=7000000000 turn_pc=400000000 refresh_pc=0 radio_pc=500000000 idle_pc=3100000000 unknown_pc=3000000000 waiting_pc=0

    """
  stderr = """
    page-energy: markers line 8: {not_a_marker}
    page-energy: markers line 14: {not_a_marker}
    page-energy: damaged lines skipped: 2

    """
  expect replay(readings, markers) == CommandResult { exit_code: 1, stdout, stderr }
}

test "a log may use CRLF, and a last line with no ending casts doubt" with scenarios {
  markers = """
    # device log

    1 0 pulse 1
    1 100000 begin turn
    1 300000 end turn
    1 1000000 pulse 2
    1 1100000 begin turn
    1 1300000 end turn
    1 2000000 pulse 3
    """
  stdout = """
    average at_us=2000000 activity=turn count=1 left_out=1 mean_pc=200000000 in_doubt=1
    average at_us=2000000 activity=refresh count=0 left_out=0
    average at_us=2000000 activity=radio count=0 left_out=0
    health at_us=2000000 missing_us=0 merged_readings=0 restarts=0 unmatched_pulses=0 rejected_windows=1
    final at_us=2000000 measured_pc=2000000000 turn_pc=200000000 refresh_pc=0 radio_pc=0 idle_pc=800000000 unknown_pc=1000000000 waiting_pc=0

    """
  stderr =
    one_warning("markers line 9: the last line has no line ending, so it may have been cut off")
  readings = steady_readings(2, 1000)
  files: [(Str, [u8])] = [("readings", readings)]
  with_files(files, () => {
    expect run_command("readings -", input: markers.replace("\n", "\r\n"))
      == CommandResult { exit_code: 1, stdout, stderr }
  })
}

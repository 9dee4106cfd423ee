// What --percentiles adds to a report.
import server/scenarios { CommandResult, run_command }
import ../main { not_a_marker, one_warning, replay, with_example }

// Each run takes 1 us, so that it costs its reading's current. It's given as the words after
// `begin`, and that current.
fn replay_short_runs(runs: [(Str, Int)], runs_per_pulse: Int = 1) -> CommandResult {
  var readings = "pulse 1 0\n", markers = "1 0 pulse 1\n"
  for i, (begun, current) in runs {
    start = i * 100
    end = start + 100
    (activity, _) = begun.cut(' ')
    readings.add("{start} {end} {current}\n")
    markers.add("1 {start + 10} begin {begun}\n1 {start + 11} end {activity}\n")
    if (i + 1) % runs_per_pulse == 0 or i + 1 == runs.size {
      readings.add("pulse {i + 2} {end}\n")
      markers.add("1 {end} pulse {i + 2}\n")
    }
  }

  replay(readings, markers, "--percentiles")
}

test "--percentiles is in the help, and takes no value" with scenarios {
  with_example(() => {
    expect run_command("--help").stdout.contains("\n  --percentiles  ")
    expect run_command("readings markers --percentiles 95").exit_code == 2
    expect run_command("readings markers --percentiles=95").exit_code == 2
  })
}

test "running and final reports have percentiles of the means' costs" with scenarios {
  readings = """
    pulse 1 0
    0 1000000 123457
    pulse 2 1000000
    1000000 1500000 20001
    1500000 2000000 20001
    pulse 3 2000000

    """
  markers = """
    1 0 pulse 1
    1 100000 begin turn
    1 200000 begin refresh
    1 400000 begin radio
    1 600000 end refresh
    1 600000 end turn
    1 700000 end radio
    1 1000000 pulse 2
    1 1100000 begin turn
    1 1400000 end turn
    1 2000000 pulse 3

    """
  stdout = """
    average at_us=1500000 activity=turn count=1 left_out=0 mean_pc=61728500000 p50_pc=61700000000 p95_pc=61700000000 p99_pc=61700000000
    average at_us=1500000 activity=refresh count=1 left_out=0 mean_pc=37037100000 p50_pc=37000000000 p95_pc=37000000000 p99_pc=37000000000
    average at_us=1500000 activity=radio count=1 left_out=0 mean_pc=24691400000 p50_pc=24600000000 p95_pc=24600000000 p99_pc=24600000000
    health at_us=1500000 missing_us=0 merged_readings=0 restarts=0 unmatched_pulses=0 rejected_windows=0
    totals at_us=1500000 measured_pc=133457500000 turn_pc=12345700000 refresh_pc=37037100000 radio_pc=24691400000 idle_pc=49382800000 unknown_pc=0 waiting_pc=10000500000
    average at_us=2000000 activity=turn count=2 left_out=0 mean_pc=33864400000 p50_pc=6000000000 p95_pc=61700000000 p99_pc=61700000000
    average at_us=2000000 activity=refresh count=1 left_out=0 mean_pc=37037100000 p50_pc=37000000000 p95_pc=37000000000 p99_pc=37000000000
    average at_us=2000000 activity=radio count=1 left_out=0 mean_pc=24691400000 p50_pc=24600000000 p95_pc=24600000000 p99_pc=24600000000
    health at_us=2000000 missing_us=0 merged_readings=0 restarts=0 unmatched_pulses=0 rejected_windows=0
    final at_us=2000000 measured_pc=143458000000 turn_pc=18346000000 refresh_pc=37037100000 radio_pc=24691400000 idle_pc=63383500000 unknown_pc=0 waiting_pc=0

    """
  expect replay(readings, markers, "--report-every 1500ms --percentiles")
    == CommandResult { stdout }
}

test "percentiles outlast a restart, skip left-out runs and precede a doubt" with scenarios {
  readings = """
    pulse 1 0
    0 1000 3
    pulse 2 1000
    1000 1400 900
    1500 2000 900
    pulse 3 2000
    2000 3000 800
    pulse 4 3000
    3000 4000 7
    pulse 5 4000
    4000 5000 1
    pulse 6 5000

    """
  markers = """
    1 0 pulse 1
    1 100 begin turn text
    1 200 end turn
    1 1000 pulse 2
    1 1300 begin turn flash
    1 1600 end turn
    1 1800 begin turn text
    1 2000 pulse 3
    2 0 pulse 4
    2 100 begin turn text
    2 200 end turn
    2 1000 pulse 5
    junk
    2 2000 pulse 6

    """
  stdout = """
    average at_us=5000 activity=turn count=2 left_out=2 mean_pc=500 p50_pc=300 p95_pc=700 p99_pc=700 in_doubt=1
    kind at_us=5000 activity=turn kind=flash count=0 left_out=1 share_pc=180000
    kind at_us=5000 activity=turn kind=text count=2 left_out=1 share_pc=181000 mean_pc=500 min_pc=300 max_pc=700 recent_pc=500 mean_us=100 p50_pc=300 p95_pc=700 p99_pc=700
    average at_us=5000 activity=refresh count=0 left_out=0
    average at_us=5000 activity=radio count=0 left_out=0
    health at_us=5000 missing_us=100 merged_readings=0 restarts=1 unmatched_pulses=0 rejected_windows=2
    final at_us=5000 measured_pc=1621000 turn_pc=361000 refresh_pc=0 radio_pc=0 idle_pc=459000 unknown_pc=801000 waiting_pc=0

    """
  stderr = one_warning("markers line 13: {not_a_marker}")
  expect replay(readings, markers, "--percentiles")
    == CommandResult { exit_code: 1, stdout, stderr }
}

test "each kind has its own percentiles, and an average's cover them all" with scenarios {
  runs = [
    ("turn text", 68_543),
    ("turn flash", 177_205),
    ("turn text", 63_637),
    ("turn", 5000),
    ("turn text", 118_296),
    ("turn flash", 157_138),
  ]
  stdout = """
    average at_us=600 activity=turn count=6 left_out=0 mean_pc=98303 p50_pc=68500 p95_pc=177000 p99_pc=177000
    kind at_us=600 activity=turn kind=flash count=2 left_out=0 share_pc=334343 mean_pc=167171 min_pc=157138 max_pc=177205 recent_pc=167171 mean_us=1 p50_pc=157000 p95_pc=177000 p99_pc=177000
    kind at_us=600 activity=turn kind=text count=3 left_out=0 share_pc=250476 mean_pc=83492 min_pc=63637 max_pc=118296 recent_pc=83492 mean_us=1 p50_pc=68500 p95_pc=118000 p99_pc=118000
    kind at_us=600 activity=turn kind=unnamed count=1 left_out=0 share_pc=5000 mean_pc=5000 min_pc=5000 max_pc=5000 recent_pc=5000 mean_us=1 p50_pc=5000 p95_pc=5000 p99_pc=5000
    average at_us=600 activity=refresh count=0 left_out=0
    average at_us=600 activity=radio count=0 left_out=0
    health at_us=600 missing_us=0 merged_readings=0 restarts=0 unmatched_pulses=0 rejected_windows=0
    final at_us=600 measured_pc=58981900 turn_pc=589819 refresh_pc=0 radio_pc=0 idle_pc=58392081 unknown_pc=0 waiting_pc=0

    """
  expect replay_short_runs(runs) == CommandResult { stdout }
}

test "the median of four is the second, and equal costs each take a place" with scenarios {
  runs =
    [400, 100, 300, 200].map(cost => ("turn", cost)) + [900, 50, 50].map(cost => ("refresh", cost))
  stdout = """
    average at_us=700 activity=turn count=4 left_out=0 mean_pc=250 p50_pc=200 p95_pc=400 p99_pc=400
    average at_us=700 activity=refresh count=3 left_out=0 mean_pc=333 p50_pc=50 p95_pc=900 p99_pc=900
    average at_us=700 activity=radio count=0 left_out=0
    health at_us=700 missing_us=0 merged_readings=0 restarts=0 unmatched_pulses=0 rejected_windows=0
    final at_us=700 measured_pc=200000 turn_pc=1000 refresh_pc=1000 radio_pc=0 idle_pc=198000 unknown_pc=0 waiting_pc=0

    """
  expect replay_short_runs(runs) == CommandResult { stdout }
}

test "a percentile's place is rounded up, among 20, 101 and 21 runs" with scenarios {
  runs = List.filled_by(20, i => ("turn", 501 + i * 7 % 20))
    + List.filled_by(101, i => ("refresh", 1 + i * 37 % 101))
    + List.filled_by(21, i => ("radio", 21 - i))
  stdout = """
    average at_us=14200 activity=turn count=20 left_out=0 mean_pc=510 p50_pc=510 p95_pc=519 p99_pc=520
    average at_us=14200 activity=refresh count=101 left_out=0 mean_pc=51 p50_pc=51 p95_pc=96 p99_pc=100
    average at_us=14200 activity=radio count=21 left_out=0 mean_pc=11 p50_pc=11 p95_pc=20 p99_pc=21
    health at_us=14200 missing_us=0 merged_readings=0 restarts=0 unmatched_pulses=0 rejected_windows=0
    final at_us=14200 measured_pc=1559200 turn_pc=10210 refresh_pc=5151 radio_pc=231 idle_pc=1543608 unknown_pc=0 waiting_pc=0

    """
  expect replay_short_runs(runs, runs_per_pulse: 20) == CommandResult { stdout }
}

test "a percentile is rounded down to three digits, even below zero" with scenarios {
  runs = [1009, 999].map(cost => ("turn", cost))
    + [74_268, 0, -999].map(cost => ("refresh", cost))
    + [-1234, -9991].map(cost => ("radio", cost))
  stdout = """
    average at_us=700 activity=turn count=2 left_out=0 mean_pc=1004 p50_pc=999 p95_pc=1000 p99_pc=1000
    average at_us=700 activity=refresh count=3 left_out=0 mean_pc=24423 p50_pc=0 p95_pc=74200 p99_pc=74200
    average at_us=700 activity=radio count=2 left_out=0 mean_pc=-5613 p50_pc=-10000 p95_pc=-1240 p99_pc=-1240
    health at_us=700 missing_us=0 merged_readings=0 restarts=0 unmatched_pulses=0 rejected_windows=0
    final at_us=700 measured_pc=6405200 turn_pc=2008 refresh_pc=73269 radio_pc=-11225 idle_pc=6341148 unknown_pc=0 waiting_pc=0

    """
  expect replay_short_runs(runs) == CommandResult { stdout }
}

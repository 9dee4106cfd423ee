// What happens to the charge of a run that begins again without an end.
import server/scenarios { CommandResult }
import ../main { one_warning, replay, steady_readings }

test "what the radio paid for a run whose end was lost becomes unknown" with scenarios {
  readings = steady_readings(5)
  markers = """
    1 0 pulse 1
    1 500000 begin radio
    1 1000000 pulse 2
    1 2000000 pulse 3
    1 2200000 begin refresh
    1 2600000 end refresh
    1 3000000 pulse 4
    1 3500000 begin radio
    1 4000000 pulse 5
    1 4500000 end radio
    1 5000000 pulse 6

    """
  stdout = """
    average at_us=5000000 activity=turn count=0 left_out=0
    average at_us=5000000 activity=refresh count=1 left_out=0 mean_pc=2000000
    average at_us=5000000 activity=radio count=0 left_out=2
    health at_us=5000000 missing_us=0 merged_readings=0 restarts=0 unmatched_pulses=0 rejected_windows=1
    final at_us=5000000 measured_pc=50000000 turn_pc=0 refresh_pc=2000000 radio_pc=5000000 idle_pc=10000000 unknown_pc=33000000 waiting_pc=0

    """
  expect replay(readings, markers) == CommandResult { stdout }
}

test "a page turn's lost end leaves earlier turns, and its own refresh, as they were"
    with scenarios {
  readings = steady_readings(4)
  markers = """
    1 0 pulse 1
    1 100000 begin turn
    1 300000 end turn
    1 500000 begin turn
    1 600000 begin refresh
    1 900000 end refresh
    1 1000000 pulse 2
    1 2000000 pulse 3
    1 2500000 begin turn
    1 2700000 end turn
    1 3000000 pulse 4
    1 4000000 pulse 5

    """
  stdout = """
    average at_us=4000000 activity=turn count=1 left_out=2 mean_pc=2000000
    average at_us=4000000 activity=refresh count=1 left_out=0 mean_pc=3000000
    average at_us=4000000 activity=radio count=0 left_out=0
    health at_us=4000000 missing_us=0 merged_readings=0 restarts=0 unmatched_pulses=0 rejected_windows=1
    final at_us=4000000 measured_pc=40000000 turn_pc=2000000 refresh_pc=3000000 radio_pc=0 idle_pc=13000000 unknown_pc=22000000 waiting_pc=0

    """
  expect replay(readings, markers) == CommandResult { stdout }
}

test "a second begin of another kind shows a lost end, whose charge leaves the first"
    with scenarios {
  markers = """
    1 0 pulse 1
    1 100000 begin radio sync
    1 300000 end radio
    1 500000 begin radio sync
    1 1000000 pulse 2
    1 2000000 pulse 3
    1 3000000 pulse 4
    1 3500000 begin radio scan
    1 4000000 pulse 5
    1 4500000 end radio
    1 5000000 pulse 6

    """
  stdout = """
    average at_us=5000000 activity=turn count=0 left_out=0
    average at_us=5000000 activity=refresh count=0 left_out=0
    average at_us=5000000 activity=radio count=1 left_out=2 mean_pc=2000000
    kind at_us=5000000 activity=radio kind=scan count=0 left_out=1 share_pc=5000000
    kind at_us=5000000 activity=radio kind=sync count=1 left_out=1 share_pc=2000000 mean_pc=2000000 min_pc=2000000 max_pc=2000000 recent_pc=2000000 mean_us=200000
    health at_us=5000000 missing_us=0 merged_readings=0 restarts=0 unmatched_pulses=0 rejected_windows=1
    final at_us=5000000 measured_pc=50000000 turn_pc=0 refresh_pc=0 radio_pc=7000000 idle_pc=8000000 unknown_pc=35000000 waiting_pc=0

    """
  expect replay(steady_readings(5), markers) == CommandResult { stdout }
}

test "no charge moves if there's a damaged line between two begins" with scenarios {
  readings = steady_readings(5)
  markers = """
    1 0 pulse 1
    1 500000 begin radio
    1 1000000 pulse 2
    1 1500000 end rad
    1 2000000 pulse 3
    1 3000000 pulse 4
    1 3500000 begin radio
    1 4000000 pulse 5
    1 4500000 end radio
    1 5000000 pulse 6

    """
  stdout = """
    average at_us=5000000 activity=turn count=0 left_out=0
    average at_us=5000000 activity=refresh count=0 left_out=0
    average at_us=5000000 activity=radio count=0 left_out=2
    health at_us=5000000 missing_us=0 merged_readings=0 restarts=0 unmatched_pulses=0 rejected_windows=2
    final at_us=5000000 measured_pc=50000000 turn_pc=0 refresh_pc=0 radio_pc=10000000 idle_pc=10000000 unknown_pc=30000000 waiting_pc=0

    """
  stderr = one_warning("markers line 4: an activity must be turn, refresh or radio")
  expect replay(readings, markers) == CommandResult { exit_code: 1, stdout, stderr }
}

// Markers that are resent, or whose times are wrong.
import server/scenarios { CommandResult }
import ../main { replay, steady_readings }

// The radio is used twice, and is off from 15.4 s on.
const log_before_resend = """
  1 0 pulse 1
  1 100000 begin turn
  1 300000 end turn
  1 1000000 pulse 2
  1 1400000 begin radio
  1 2000000 pulse 3
  1 2400000 end radio
  1 3000000 pulse 4
  1 3400000 begin radio
  1 4000000 pulse 5
  1 5000000 pulse 6
  1 6000000 pulse 7
  1 7000000 pulse 8
  1 8000000 pulse 9
  1 9000000 pulse 10
  1 10000000 pulse 11
  1 11000000 pulse 12
  1 12000000 pulse 13
  1 13000000 pulse 14
  1 14000000 pulse 15
  1 15000000 pulse 16
  1 15400000 end radio
  1 16000000 pulse 17
  1 16100000 begin turn
  1 16300000 end turn
  1 17000000 pulse 18

  """

test "an old end and begin that come again put the radio in doubt" with scenarios {
  readings = steady_readings(20, 1000)
  markers = """
    1 2400000 end radio
    1 3400000 begin radio
    1 18000000 pulse 19
    1 19000000 pulse 20
    1 19100000 begin turn
    1 19300000 end turn
    1 20000000 pulse 21

    """
  stdout = """
    average at_us=20000000 activity=turn count=3 left_out=0 mean_pc=200000000
    average at_us=20000000 activity=refresh count=0 left_out=0
    average at_us=20000000 activity=radio count=2 left_out=2 mean_pc=6500000000 in_doubt=1
    health at_us=20000000 missing_us=0 merged_readings=0 restarts=0 unmatched_pulses=0 rejected_windows=1
    final at_us=20000000 measured_pc=20000000000 turn_pc=400000000 refresh_pc=0 radio_pc=13000000000 idle_pc=3600000000 unknown_pc=3000000000 waiting_pc=0

    """
  expect replay(readings, log_before_resend + markers) == CommandResult { stdout }
}

test "a resend with its pulses puts the radio in doubt until its next marker" with scenarios {
  readings = steady_readings(24, 1000).replace("pulse 18 17000000\n", "")
  markers = """
    1 0 pulse 1
    1 100000 begin turn
    1 300000 end turn
    1 1000000 pulse 2
    1 1400000 begin radio
    1 2000000 pulse 3
    1 2400000 end radio
    1 3000000 pulse 4
    1 3400000 begin radio
    1 18000000 pulse 19
    1 19000000 pulse 20
    1 19100000 begin turn
    1 19300000 end turn
    1 20000000 pulse 21
    1 20400000 begin radio
    1 21000000 pulse 22
    1 22000000 pulse 23
    1 22400000 end radio
    1 23000000 pulse 24
    1 23100000 begin turn
    1 23300000 end turn
    1 24000000 pulse 25

    """
  stdout = """
    average at_us=24000000 activity=turn count=3 left_out=1 mean_pc=200000000
    average at_us=24000000 activity=refresh count=0 left_out=0
    average at_us=24000000 activity=radio count=2 left_out=3 mean_pc=6500000000
    health at_us=24000000 missing_us=0 merged_readings=0 restarts=0 unmatched_pulses=5 rejected_windows=2
    final at_us=24000000 measured_pc=24000000000 turn_pc=400000000 refresh_pc=0 radio_pc=14400000000 idle_pc=4200000000 unknown_pc=5000000000 waiting_pc=0

    """
  earlier = log_before_resend.replace("1 16100000 begin turn\n1 16300000 end turn\n", "")
  expect replay(readings, earlier + markers) == CommandResult { stdout }
}

test "a begin that's garbled far ahead spoils only its own window" with scenarios {
  readings = steady_readings(8, 1000)
  markers = """
    1 0 pulse 1
    1 100000 begin turn
    1 300000 end turn
    1 1000000 pulse 2
    1 91400000 begin radio
    1 2000000 pulse 3
    1 3000000 pulse 4
    1 3600000 end radio
    1 4000000 pulse 5
    1 4100000 begin turn
    1 4300000 end turn
    1 5000000 pulse 6
    1 95400000 begin radio
    1 5800000 end radio
    1 6000000 pulse 7
    1 7000000 pulse 8
    1 7100000 begin turn
    1 7300000 end turn
    1 8000000 pulse 9

    """
  stdout = """
    average at_us=8000000 activity=turn count=3 left_out=0 mean_pc=200000000
    average at_us=8000000 activity=refresh count=0 left_out=0
    average at_us=8000000 activity=radio count=0 left_out=2
    health at_us=8000000 missing_us=0 merged_readings=0 restarts=0 unmatched_pulses=0 rejected_windows=2
    final at_us=8000000 measured_pc=8000000000 turn_pc=600000000 refresh_pc=0 radio_pc=1600000000 idle_pc=3800000000 unknown_pc=2000000000 waiting_pc=0

    """
  expect replay(readings, markers) == CommandResult { stdout }
}

test "runs after the device's clock is set back by an hour are averaged" with scenarios {
  readings = steady_readings(3, 1000)
  markers = """
    1 3600000000 pulse 1
    1 3600200000 begin radio
    1 3600600000 end radio
    1 3601000000 pulse 2
    1 2000000 pulse 3
    1 2100000 begin turn
    1 2300000 end turn
    1 2400000 begin radio
    1 2600000 end radio
    1 3000000 pulse 4

    """
  stdout = """
    average at_us=3000000 activity=turn count=1 left_out=0 mean_pc=200000000
    average at_us=3000000 activity=refresh count=0 left_out=0
    average at_us=3000000 activity=radio count=2 left_out=0 mean_pc=300000000
    health at_us=3000000 missing_us=0 merged_readings=0 restarts=0 unmatched_pulses=0 rejected_windows=1
    final at_us=3000000 measured_pc=3000000000 turn_pc=200000000 refresh_pc=0 radio_pc=600000000 idle_pc=1200000000 unknown_pc=1000000000 waiting_pc=0

    """
  expect replay(readings, markers) == CommandResult { stdout }
}

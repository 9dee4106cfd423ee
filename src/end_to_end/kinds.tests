// The kinds that a begin may give, and each one's figures.
import server/scenarios { CommandResult }
import ../main { not_a_marker, replay, steady_readings }

test "each kind has a line after its activity's average" with scenarios {
  readings = """
    pulse 1 0
    0 1000000 10
    pulse 2 1000000
    1000000 2000000 20
    pulse 3 2000000
    2000000 3000000 10
    pulse 4 3000000

    """
  markers = """
    1 5000000 pulse 1
    1 5101000 begin turn text
    1 5202000 begin refresh partial
    1 5404000 end turn
    1 5404000 end refresh
    1 6010000 pulse 2
    1 6111000 begin turn flash
    1 6212000 begin refresh full
    1 6616000 begin radio
    1 6818000 end turn
    1 6818000 end refresh
    1 6919000 end radio
    1 7020000 pulse 3
    1 7121000 begin turn text
    1 7323000 begin refresh partial
    1 7626000 end turn
    1 7626000 end refresh
    1 7727000 begin turn
    1 7828000 end turn
    1 8030000 pulse 4

    """
  stdout = """
    average at_us=3000000 activity=turn count=4 left_out=0 mean_pc=5750000
    kind at_us=3000000 activity=turn kind=flash count=1 left_out=0 share_pc=2000000 mean_pc=14000000 min_pc=14000000 max_pc=14000000 recent_pc=14000000 mean_us=700000
    kind at_us=3000000 activity=turn kind=text count=2 left_out=0 share_pc=3000000 mean_pc=4000000 min_pc=3000000 max_pc=5000000 recent_pc=4000000 mean_us=400000
    kind at_us=3000000 activity=turn kind=unnamed count=1 left_out=0 share_pc=1000000 mean_pc=1000000 min_pc=1000000 max_pc=1000000 recent_pc=1000000 mean_us=100000
    average at_us=3000000 activity=refresh count=3 left_out=0 mean_pc=5000000
    kind at_us=3000000 activity=refresh kind=full count=1 left_out=0 share_pc=10000000 mean_pc=10000000 min_pc=10000000 max_pc=10000000 recent_pc=10000000 mean_us=600000
    kind at_us=3000000 activity=refresh kind=partial count=2 left_out=0 share_pc=5000000 mean_pc=2500000 min_pc=2000000 max_pc=3000000 recent_pc=2500000 mean_us=250000
    average at_us=3000000 activity=radio count=1 left_out=0 mean_pc=4000000
    health at_us=3000000 missing_us=0 merged_readings=0 restarts=0 unmatched_pulses=0 rejected_windows=0
    final at_us=3000000 measured_pc=40000000 turn_pc=6000000 refresh_pc=15000000 radio_pc=4000000 idle_pc=15000000 unknown_pc=0 waiting_pc=0

    """
  expect replay(readings, markers) == CommandResult { stdout }
}

test "a running report has the share of a run that's still going" with scenarios {
  markers = """
    1 0 pulse 1
    1 500000 begin radio download
    1 1000000 pulse 2
    1 2000000 pulse 3
    1 3000000 pulse 4
    1 4000000 pulse 5
    1 4500000 end radio
    1 5000000 pulse 6

    """
  stdout = """
    average at_us=3000000 activity=turn count=0 left_out=0
    average at_us=3000000 activity=refresh count=0 left_out=0
    average at_us=3000000 activity=radio count=0 left_out=0
    kind at_us=3000000 activity=radio kind=download count=0 left_out=0 share_pc=15000000
    health at_us=3000000 missing_us=0 merged_readings=0 restarts=0 unmatched_pulses=0 rejected_windows=0
    totals at_us=3000000 measured_pc=30000000 turn_pc=0 refresh_pc=0 radio_pc=15000000 idle_pc=5000000 unknown_pc=0 waiting_pc=10000000
    average at_us=5000000 activity=turn count=0 left_out=0
    average at_us=5000000 activity=refresh count=0 left_out=0
    average at_us=5000000 activity=radio count=1 left_out=0 mean_pc=40000000
    kind at_us=5000000 activity=radio kind=download count=1 left_out=0 share_pc=40000000 mean_pc=40000000 min_pc=40000000 max_pc=40000000 recent_pc=40000000 mean_us=4000000
    health at_us=5000000 missing_us=0 merged_readings=0 restarts=0 unmatched_pulses=0 rejected_windows=0
    final at_us=5000000 measured_pc=50000000 turn_pc=0 refresh_pc=0 radio_pc=40000000 idle_pc=10000000 unknown_pc=0 waiting_pc=0

    """
  expect replay(steady_readings(5), markers, "--report-every 3s") == CommandResult { stdout }
}

test "recent_pc covers the last 20 runs, and negative means round down" with scenarios {
  var markers = "1 0 pulse 1\n"
  for i in 0..22 {
    at = 5000 + i * 40_000
    duration = match i {
      0 => 30_000
      1 => 20_000
      21 => 10_001
      else => 10_000
    }

    markers.add("1 {at} begin turn text\n1 {at + duration} end turn\n")
  }

  markers.add("1 1000000 pulse 2\n1 2000000 pulse 3\n")
  stdout = """
    average at_us=2000000 activity=turn count=22 left_out=0 mean_pc=-11364
    kind at_us=2000000 activity=turn kind=text count=22 left_out=0 share_pc=-250001 mean_pc=-11364 min_pc=-30000 max_pc=-10000 recent_pc=-10001 mean_us=11363
    average at_us=2000000 activity=refresh count=0 left_out=0
    average at_us=2000000 activity=radio count=0 left_out=0
    health at_us=2000000 missing_us=0 merged_readings=0 restarts=0 unmatched_pulses=0 rejected_windows=0
    final at_us=2000000 measured_pc=-2000000 turn_pc=-250001 refresh_pc=0 radio_pc=0 idle_pc=-1749999 unknown_pc=0 waiting_pc=0

    """
  expect replay(steady_readings(2, -1), markers) == CommandResult { stdout }
}

test "a run that's left out keeps its kind, and an end with no begin is unnamed" with scenarios {
  readings = """
    pulse 1 0
    0 1000000 10
    pulse 2 1000000
    pulse 3 2000000
    2000000 3000000 10
    pulse 4 3000000
    3000000 4000000 10
    pulse 5 4000000
    4000000 5000000 10
    pulse 6 5000000

    """
  markers = """
    1 0 pulse 1
    1 100000 begin turn text
    1 300000 end turn
    1 900000 begin turn text
    1 1000000 pulse 2
    1 2000000 pulse 3
    1 2100000 end turn
    1 2700000 begin turn image
    1 3000000 pulse 4
    2 100000 end turn
    2 500000 pulse 5
    2 700000 begin turn text
    2 1100000 end turn
    2 1500000 pulse 6

    """
  stdout = """
    average at_us=5000000 activity=turn count=2 left_out=3 mean_pc=3000000
    kind at_us=5000000 activity=turn kind=image count=0 left_out=1 share_pc=3000000
    kind at_us=5000000 activity=turn kind=text count=2 left_out=1 share_pc=8000000 mean_pc=3000000 min_pc=2000000 max_pc=4000000 recent_pc=3000000 mean_us=300000
    kind at_us=5000000 activity=turn kind=unnamed count=0 left_out=1 share_pc=0
    average at_us=5000000 activity=refresh count=0 left_out=0
    average at_us=5000000 activity=radio count=0 left_out=0
    health at_us=5000000 missing_us=1000000 merged_readings=0 restarts=1 unmatched_pulses=0 rejected_windows=1
    final at_us=5000000 measured_pc=40000000 turn_pc=11000000 refresh_pc=0 radio_pc=0 idle_pc=19000000 unknown_pc=10000000 waiting_pc=0

    """
  expect replay(readings, markers) == CommandResult { stdout }
}

test "a bad kind is a damaged line, and sound ones differ by case" with scenarios {
  markers = """
    1 0 pulse 1
    1 500000 begin radio a=b
    1 1000000 pulse 2
    1 1500000 begin radio abcdefghijklmnopqrstuvwxy
    1 2000000 pulse 3
    1 2500000 begin radio wifi scan
    1 3000000 pulse 4
    1 3500000 end radio sync
    1 4000000 pulse 5
    1 4100000 begin refresh gc16
    1 4200000 end refresh
    1 4300000 begin refresh GC16
    1 4500000 end refresh
    1 5000000 pulse 6
    1 5100000 begin refresh abcdefghijklmnopqrstuvwx
    1 5400000 end refresh
    1 5500000 begin refresh _a-2
    1 5900000 end refresh
    1 6000000 pulse 7

    """
  stdout = """
    average at_us=6000000 activity=turn count=0 left_out=0
    average at_us=6000000 activity=refresh count=4 left_out=0 mean_pc=2500000
    kind at_us=6000000 activity=refresh kind=GC16 count=1 left_out=0 share_pc=2000000 mean_pc=2000000 min_pc=2000000 max_pc=2000000 recent_pc=2000000 mean_us=200000
    kind at_us=6000000 activity=refresh kind=_a-2 count=1 left_out=0 share_pc=4000000 mean_pc=4000000 min_pc=4000000 max_pc=4000000 recent_pc=4000000 mean_us=400000
    kind at_us=6000000 activity=refresh kind=abcdefghijklmnopqrstuvwx count=1 left_out=0 share_pc=3000000 mean_pc=3000000 min_pc=3000000 max_pc=3000000 recent_pc=3000000 mean_us=300000
    kind at_us=6000000 activity=refresh kind=gc16 count=1 left_out=0 share_pc=1000000 mean_pc=1000000 min_pc=1000000 max_pc=1000000 recent_pc=1000000 mean_us=100000
    average at_us=6000000 activity=radio count=0 left_out=0
    health at_us=6000000 missing_us=0 merged_readings=0 restarts=0 unmatched_pulses=0 rejected_windows=4
    final at_us=6000000 measured_pc=60000000 turn_pc=0 refresh_pc=10000000 radio_pc=0 idle_pc=10000000 unknown_pc=40000000 waiting_pc=0

    """
  stderr = """
    page-energy: markers line 2: a kind must be 1 to 24 ASCII letters, digits, - or _
    page-energy: markers line 4: a kind must be 1 to 24 ASCII letters, digits, - or _
    page-energy: markers line 6: {not_a_marker}
    page-energy: markers line 8: {not_a_marker}
    page-energy: damaged lines skipped: 4

    """
  expect replay(steady_readings(6), markers) == CommandResult { exit_code: 1, stdout, stderr }
}

test "kinds after an activity's first 32 are other" with scenarios {
  numbered = List.filled_by(34, i => "k{(i + 1).zero_pad(2)}")
  var markers = "1 0 pulse 1\n", at = 5000
  for name in "other unnamed {numbered.join(" ")} k01".words() {
    markers.add("1 {at} begin refresh {name}\n1 {at + 10_000} end refresh\n")
    at += 20_000
  }

  markers.add("1 1000000 pulse 2\n1 1100000 begin radio k34\n")
  markers.add("1 1200000 end radio\n1 2000000 pulse 3\n")
  used_once = numbered[1..32].map(name => {
    "kind at_us=2000000 activity=refresh kind={name} count=1 left_out=0 share_pc=100000"
      + " mean_pc=100000 min_pc=100000 max_pc=100000 recent_pc=100000 mean_us=10000"
  })

  stdout = """
    average at_us=2000000 activity=turn count=0 left_out=0
    average at_us=2000000 activity=refresh count=37 left_out=0 mean_pc=100000
    kind at_us=2000000 activity=refresh kind=k01 count=2 left_out=0 share_pc=200000 mean_pc=100000 min_pc=100000 max_pc=100000 recent_pc=100000 mean_us=10000
    {used_once.join("\n")}
    kind at_us=2000000 activity=refresh kind=other count=3 left_out=0 share_pc=300000 mean_pc=100000 min_pc=100000 max_pc=100000 recent_pc=100000 mean_us=10000
    kind at_us=2000000 activity=refresh kind=unnamed count=1 left_out=0 share_pc=100000 mean_pc=100000 min_pc=100000 max_pc=100000 recent_pc=100000 mean_us=10000
    average at_us=2000000 activity=radio count=1 left_out=0 mean_pc=1000000
    kind at_us=2000000 activity=radio kind=k34 count=1 left_out=0 share_pc=1000000 mean_pc=1000000 min_pc=1000000 max_pc=1000000 recent_pc=1000000 mean_us=100000
    health at_us=2000000 missing_us=0 merged_readings=0 restarts=0 unmatched_pulses=0 rejected_windows=0
    final at_us=2000000 measured_pc=20000000 turn_pc=0 refresh_pc=3700000 radio_pc=1000000 idle_pc=15300000 unknown_pc=0 waiting_pc=0

    """
  expect replay(steady_readings(2), markers) == CommandResult { stdout }
}

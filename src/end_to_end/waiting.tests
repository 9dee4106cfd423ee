// How long readings wait for markers, in a replay and on a live bench.
import sim
import server/scenarios { CommandResult, start_command }
import ../main {
  example_markers, example_output, example_readings, replay, with_example, with_files,
}

table Chatter     | written: Str {
  silence         | ""
  blank           | "\n"
  comment         | "# still here\n"
  unfinished_line | " "
  marker          | "1 0 pulse 0\n"
}

// Some seconds of the bench's lines, which come all at once after a pause.
data Burst { pause_s: u8, seconds: u8, turns_per_second: u8 }

test "a window may last exactly --wait, and no longer" with scenarios {
  readings = """
    pulse 1 0
    0 2000000 1000
    pulse 2 2000000
    2000000 4000001 1000
    pulse 3 4000001
    4000001 5000000 1000
    pulse 4 5000000

    """
  markers = """
    1 0 pulse 1
    1 100000 begin turn
    1 300000 end turn
    1 2000000 pulse 2
    1 2100000 begin turn
    1 2300000 end turn
    1 4000001 pulse 3
    1 4100000 begin turn
    1 4300000 end turn
    1 5000000 pulse 4

    """
  stdout = """
    average at_us=5000000 activity=turn count=2 left_out=1 mean_pc=200000000
    average at_us=5000000 activity=refresh count=0 left_out=0
    average at_us=5000000 activity=radio count=0 left_out=0
    health at_us=5000000 missing_us=0 merged_readings=0 restarts=0 unmatched_pulses=0 rejected_windows=1
    final at_us=5000000 measured_pc=5000000000 turn_pc=400000000 refresh_pc=0 radio_pc=0 idle_pc=2599999000 unknown_pc=2000001000 waiting_pc=0

    """
  expect replay(readings, markers, "--wait 2s") == CommandResult { stdout }
}

test "a replay waits for slow markers, but only so long" with scenarios {
  (delay, unknown) = each((9s, "100000000"), (11s, "61500000000"))
  with_example(() => {
    process = start_command("readings -")
    if process.wait_for_exit(delay) is none {
      process.type_text(example_markers)
      process.close_input()
    }

    expect process.wait_for_exit(1s) == 0 and process.stdout().contains(" unknown_pc={unknown} ")
  })
}

test "a replay gives up on a device that only writes comments" with scenarios {
  with_example(() => {
    process = start_command("readings - --wait 5s")
    for _ in 0..4 {
      process.type_text("# still here\n")
      expect process.wait_for_exit(1s) is none
    }

    expect process.wait_for_exit(1500ms) == 0
    expect process.stdout().ends_with(" idle_pc=0 unknown_pc=61500000000 waiting_pc=0\n")
  })
}

test "a replay goes on one wait after the last marker, whatever else the device writes" (
  seconds: List<Chatter>,
) with scenarios {
  with_example(() => {
    process = start_command("readings - --wait 3500ms")
    var since_marker = 0s
    for chatter in seconds + List.filled(4, Chatter.silence) {
      process.type_text(chatter.written)
      since_marker = if chatter is :marker { 1s } else { since_marker + 1s }
      if since_marker > 3500ms { break }
      expect process.wait_for_exit(1s) is none
    }

    expect process.wait_for_exit(1s) == 0
  })
}

test "a live run takes markers that are late, but within the wait" with scenarios {
  with_example(() => {
    process = start_command("/dev/bench -")
    expect process.wait_for_exit(9s) is none
    process.type_text(example_markers)
    expect process.wait_for_exit(100ms) == 0 and process.stdout() == example_output
  })
}

test "a live run gives up on a device that only chatters" with scenarios {
  with_example(() => {
    process = start_command("/dev/bench - --wait 5s")
    for second in 0..4 {
      process.type_text("1 {second} pulse 0\n")
      expect process.wait_for_exit(1s) is none
    }

    expect process.wait_for_exit(1500ms) == 0
    expect process.stdout().ends_with(" idle_pc=0 unknown_pc=61500000000 waiting_pc=0\n")
  })
}

test "when a live bench goes silent, its last readings stop waiting, and the run goes on"
    with scenarios {
  with_example(() => {
    process = start_command("- /dev/reader")
    process.type_text(example_readings)
    expect process.wait_for_exit(9s) is none and process.stdout() == ""
    expect process.wait_for_exit(2s) is none
    expect process.stdout() == example_output.replace("final", "totals")
    process.type_text("1100000 1100001 7\n")
    process.close_input()
    expect process.wait_for_exit(1s) == 0
    expect process.stdout().ends_with(" unknown_pc=100000007 waiting_pc=0\n")
  })
}

test "each live reading gets its whole wait and no more, whatever the order of the tasks"
    with scenarios {
  with_example(() => simulate(only: [], () => {
    sim.set_max_delay(1ms)  // The usual delays would hide a wait that's 100 ms off.
    process = start_command("- /dev/reader --wait 5s")
    process.type_text("0 10 1\n")
    expect process.wait_for_exit(3s) is none
    process.type_text("10 20 100\n")
    expect process.wait_for_exit(4900ms) is none and process.stdout() == ""
    expect process.wait_for_exit(200ms) is none
    expect process.stdout().ends_with(" unknown_pc=1010 waiting_pc=0\n")
    process.close_input()
    expect process.wait_for_exit(1s) == 0
  }))
}

test "a burst doesn't wait for markers that have yet to be written" with scenarios {
  delay = each(50ms, 200ms)
  var readings = "#\n".repeat(20_000)  // These let the device's first lines get ahead.
  for s in 0..=30 {
    readings.add("pulse {s} {s}000000\n{s}000000 {s + 1}000000 1\n")
  }

  pulses = List.filled_by(31, s => "1 {s}000000 pulse {s}\n")
  files: [(Str, [u8])] = [("/dev/bench", readings)]
  with_files(files, () => {
    process = start_command("/dev/bench -")
    process.type_text(pulses[..6].join(""))
    expect process.wait_for_exit(delay) is none
    process.type_text(pulses[6..].join(""))
    expect process.wait_for_exit(1s) == 0
    expect process.stdout().ends_with(" unknown_pc=17000000 waiting_pc=0\n")
  })
}

test "a live run uses every marker that came first, however the bench's lines are bunched" (
  bursts: [Burst; 3],
) with scenarios {
  sim.set_max_delay(0ms)  // A read that's slow to return looks just like a silent device.
  var pieces = List<Text>(), markers = "1 0 pulse 0\n", now = 0, turns = 0
  for burst in bursts {
    var piece = ""
    for _ in 0..burst.seconds {
      for i in 0..Int(burst.turns_per_second) % 8 {
        markers.add("1 {now + i} begin turn\n1 {now + i + 1} end turn\n")
        turns += 1
      }

      now += 1_000_000
      piece.add("{now - 1_000_000} {now} 1\npulse {now} {now}\n")
      markers.add("1 {now} pulse {now}\n")
    }

    pieces.push(piece)
  }

  files: [(Str, [u8])] = [("/dev/reader", markers)]
  with_files(files, () => {
    process = start_command("- /dev/reader")
    process.type_text("pulse 0 0\n")
    for i, piece in pieces {
      expect process.wait_for_exit(1ms + 1s * bursts[i].pause_s) is none
      process.type_text(piece)
    }

    process.close_input()
    expect process.wait_for_exit(1s) == 0
    expect process.stdout().contains("at_us={now} activity=turn count={turns} left_out=0")
    expect process.stdout().ends_with(" idle_pc={now - turns} unknown_pc=0 waiting_pc=0\n")
  })
}

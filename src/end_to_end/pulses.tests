// Lining up the clocks despite drift, garbled pulses and boots that count afresh.
import server/scenarios { CommandResult, run_command, start_command }
import ../main { replay, steady_readings, with_files }

fn recount_warning(boot: Int) -> Text {
  "page-energy: boot {boot} started its pulse numbers again, so none of its pulses are paired\n"
}

// From files, or live with the markers after all of the readings.
fn run_early_or_late(readings: Str, markers: Str, is_late: Bool) -> CommandResult {
  options = "--wait 1h --report-every 1h"
  if not is_late { return replay(readings, markers, options) }
  files: [(Str, [u8])] = [("/dev/bench", readings)]
  var result = CommandResult {}
  with_files(files, () => {
    process = start_command("/dev/bench - {options}")
    expect process.wait_for_exit(1m) is none
    process.type_text(markers)
    process.close_input()
    exit_code = process.wait_for_exit(1m) else panic("both inputs have ended")
    result = CommandResult { exit_code, stdout: process.stdout(), stderr: process.stderr() }
  })

  result
}

type PulseCount = Int where 3 <= it <= 12

data Boot { pulses: PulseCount, counts_afresh: Bool }

test "--max-drift decides which windows are used" with scenarios {
  (option, idle) = each(("", "0"), (" --max-drift 3", "1000"))
  files: [(Str, [u8])] = [("readings", "pulse 1 0\n0 1000 1\npulse 2 1000\n")]
  with_files(files, () => {
    result = run_command("readings -{option}", input: "1 0 pulse 1\n1 1030 pulse 2\n")
    expect result.stdout.contains(" idle_pc={idle} ")
  })
}

test "a window may drift by exactly --max-drift, and no more" with scenarios {
  readings = steady_readings(2, 1000)
  markers = """
    1 0 pulse 1
    1 103000 begin turn
    1 309000 end turn
    1 1030000 pulse 2
    1 1130000 begin turn
    1 1330000 end turn
    1 2060001 pulse 3

    """
  stdout = """
    average at_us=2000000 activity=turn count=1 left_out=1 mean_pc=200000000
    average at_us=2000000 activity=refresh count=0 left_out=0
    average at_us=2000000 activity=radio count=0 left_out=0
    health at_us=2000000 missing_us=0 merged_readings=0 restarts=0 unmatched_pulses=0 rejected_windows=1
    final at_us=2000000 measured_pc=2000000000 turn_pc=200000000 refresh_pc=0 radio_pc=0 idle_pc=800000000 unknown_pc=1000000000 waiting_pc=0

    """
  expect replay(readings, markers, "--max-drift 3") == CommandResult { stdout }
}

test "a page turn that spans a garbled pulse number, on either side, is averaged" with scenarios {
  readings = steady_readings(7, 1000).replace("pulse 3 ", "pulse 30 ")
  markers = """
    1 0 pulse 1
    1 1000000 pulse 2
    1 1900000 begin turn
    1 2000000 pulse 3
    1 2100000 end turn
    1 3000000 pulse 4
    1 4000000 pulse 5
    1 4800000 begin turn
    1 5000000 pulse 60
    1 5200000 end turn
    1 6000000 pulse 7
    1 7000000 pulse 8

    """
  stdout = """
    average at_us=7000000 activity=turn count=2 left_out=0 mean_pc=300000000
    average at_us=7000000 activity=refresh count=0 left_out=0
    average at_us=7000000 activity=radio count=0 left_out=0
    health at_us=7000000 missing_us=0 merged_readings=0 restarts=0 unmatched_pulses=2 rejected_windows=0
    final at_us=7000000 measured_pc=7000000000 turn_pc=600000000 refresh_pc=0 radio_pc=0 idle_pc=6400000000 unknown_pc=0 waiting_pc=0

    """
  expect replay(readings, markers) == CommandResult { stdout }
}

test "one garbled pulse loses almost nothing, though the markers are an hour late" with scenarios {
  (sound, garbled) = each(
    ("\npulse 1800 ", "\npulse 180 "),
    ("pulse 1800 1799000000", "pulse 1800 179900000"),
    ("pulse 1800 1799000000", "pulse 1800 17990000000"),
    (" pulse 1200\n", " pulse 1700\n"),
  )
  var markers = "1 0 pulse 1\n"
  for s in 0..3600 {
    markers.add("1 {s}100000 begin turn\n1 {s}300000 end turn\n1 {s + 1}000000 pulse {s + 2}\n")
  }

  readings = steady_readings(3600, 1000).replace(sound, garbled)
  left_out = if markers.contains(sound) { 2 } else { 0 }
  files: [(Str, [u8])] = [("/dev/bench", readings)]
  with_files(files, () => {
    process = start_command("/dev/bench - --wait 2h --report-every 2h")
    expect process.wait_for_exit(1s) is none
    process.type_text(markers.replace(sound, garbled))
    process.close_input()
    expect process.wait_for_exit(1s) == 0
    expect process.stdout()
      .lines()[0]
      .ends_with("turn count={3600 - left_out} left_out={left_out} mean_pc=200000000")
  })
}

test "a boot that counts its pulses afresh isn't paired, and the next one is" with scenarios {
  readings = steady_readings(12, 1000)
    .replace("pulse 4 3000000\n", "")
    .replace("4000000 5000000 1000", "4000000 5000000 10000")
  markers = """
    1 0 pulse 1
    1 100000 begin turn
    1 300000 end turn
    1 1000000 pulse 2
    1 2000000 pulse 3
    1 3000000 pulse 4
    2 500000 pulse 1
    2 1500000 pulse 2
    2 2500000 pulse 3
    2 3500000 pulse 4
    2 4500000 pulse 5
    2 4600000 begin turn
    2 4800000 end turn
    2 5500000 pulse 6
    3 500000 pulse 11
    3 600000 begin turn
    3 800000 end turn
    3 1500000 pulse 12
    3 2500000 pulse 13

    """
  stdout = """
    average at_us=12000000 activity=turn count=2 left_out=1 mean_pc=200000000
    average at_us=12000000 activity=refresh count=0 left_out=0
    average at_us=12000000 activity=radio count=0 left_out=0
    health at_us=12000000 missing_us=0 merged_readings=0 restarts=2 unmatched_pulses=7 rejected_windows=1
    final at_us=12000000 measured_pc=21000000000 turn_pc=400000000 refresh_pc=0 radio_pc=0 idle_pc=3600000000 unknown_pc=17000000000 waiting_pc=0

    """
  stderr = recount_warning(2)
  expect replay(readings, markers) == CommandResult { exit_code: 1, stdout, stderr }
}

test "one low pulse number doesn't count against a boot" with scenarios {
  readings = steady_readings(7, 1000).replace("pulse 4 3000000\n", "")
  markers = """
    1 0 pulse 1
    1 100000 begin turn
    1 300000 end turn
    1 1000000 pulse 2
    1 2000000 pulse 3
    1 3000000 pulse 4
    2 500000 pulse 1
    2 1500000 pulse 6
    2 1600000 begin turn
    2 1800000 end turn
    2 2500000 pulse 7
    2 3500000 pulse 8

    """
  stdout = """
    average at_us=7000000 activity=turn count=2 left_out=0 mean_pc=200000000
    average at_us=7000000 activity=refresh count=0 left_out=0
    average at_us=7000000 activity=radio count=0 left_out=0
    health at_us=7000000 missing_us=0 merged_readings=0 restarts=1 unmatched_pulses=2 rejected_windows=1
    final at_us=7000000 measured_pc=7000000000 turn_pc=400000000 refresh_pc=0 radio_pc=0 idle_pc=3600000000 unknown_pc=3000000000 waiting_pc=0

    """
  expect replay(readings, markers) == CommandResult { stdout }
}

test "just the boots that count afresh are warned of, and each other turn has its true cost" (
  boots: [Boot; 5],
) with scenarios {
  is_late = each(false, true)
  var readings = "", markers = "", stderr = "", second = 0, costs = List<Int>()
  for i, boot in boots {
    is_sound = i == 0 or not boot.counts_afresh
    id = i % 2  // A boot's number only has to differ from the last one's.
    if not is_sound { stderr.add(recount_warning(id)) }

    // The bench isn't waited for if a lower number is next, so the old boot loses its last window.
    if not is_late and not is_sound and (i == 1 or not boots[i - 1].counts_afresh) { costs.pop() }
    for own in 1..=boot.pulses {
      second += 1
      readings.add("pulse {second} {second}000000\n{second}000000 {second + 1}000000 {second}\n")
      markers.add("{id} {own}000000 pulse {if is_sound { second } else { own }}\n")
      if own == boot.pulses { break }
      markers.add("{id} {own}100000 begin turn\n{id} {own}300000 end turn\n")
      if is_sound { costs.push(200_000 * second) }
    }
  }

  result = run_early_or_late(readings, markers, is_late)
  expect result.stderr == stderr and result.exit_code == if stderr.is_empty() { 0 } else { 1 }
  turns = result.stdout.lines().filter(line => line.starts_with("average "))[0]
  expect turns.contains(" count={costs.size} ")
  expect turns.words().has("mean_pc={costs.sum() / costs.size}")
}

test "one garbled number beside a restart isn't taken for a fresh count" with scenarios {
  (garbled, number) = (each(3..=6), each(0, 5, 6, 7, 11, 99))
  markers = List.filled_by(12, i => {
    "{if i < 4 { 1 } else { 2 }} {i}000000 pulse {if i + 1 == garbled { number } else { i + 1 }}\n"
  })

  result = run_early_or_late(steady_readings(11, 1), markers.join(""), is_late: each(false, true))
  expect result.exit_code == 0 and result.stderr == ""
  expect [1, 2, 3, 4].any(lost => result.stdout.contains(" unknown_pc={lost}000000 "))
}

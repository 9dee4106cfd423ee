// These tests stand in for the tasks that read and print, so that both inputs can stay open.
with ReadingQueue = Queue<Delivery>.new(queued_chunks),
  MarkerQueue = Queue<Delivery>.new(queued_chunks),
  OutputQueue = Queue<Text>.new(queued_outputs)

fn run_live(scene: concurrent fn()) {
  settings = Settings { wait: 10s, report_interval: 1s, capacity: 100, costly: 150, max_drift: 2 }
  job = Job { readings: none, markers: none, settings, is_replay: false }
  _ = tasks.race(() => join_inputs(job), scene)
}

// Returns false if the worker has stopped reading the log.
fn write_log(bytes: [u8]) -> Bool {
  tasks.limit_waits(1s, () => queue.put(markers, :bytes(bytes)))
}

fn device_pulse(second: Int) -> Text { "1 {second}000000 pulse {second}\n" }

// Sends these seconds of readings at once, and returns their last status.
fn burst(from: Int, to: Int) -> Text {
  var text = ""
  for s in from..to { text.add("pulse {s} {s}000000\n{s}000000 {s + 1}000000 1\n") }
  expect queue.put(readings, :bytes(text.bytes))
  loop {
    :ok(report) = queue.pop(output) else panic("the bench is still open")
    if report.contains("totals at_us={to}000000 ") { return report }
  }
}

// Computing takes no time on the test's clock, so any pause at all fails here.
fn burst_without_pause(from: Int, to: Int) -> Text {
  sent_at = Clock.monotonic()
  report = burst(from, to)
  expect Clock.monotonic() - sent_at == 0s
  report
}

test "a device that falls silent after three pulses doesn't hold up a burst" {
  run_live(() => {
    for second in 0..3 { expect write_log(device_pulse(second)) }
    _ = tasks.sleep(1s)
    expect burst_without_pause(0, 31).contains(" idle_pc=2000000 ")
  })
}

table LastWords   | written: Str {
  nothing         | ""
  comment         | "# going to sleep\n"
  damaged_line    | "junk\n"
  unfinished_line | " "
}

// The device writes some pulses and falls silent, and then the bench sends a burst.
data Round { pulses: u8, last_words: LastWords, pause_ms: u16, seconds: u8 }

test "a silent device never holds up the readings, however far ahead or behind it is" (
  rounds: [Round; 3],
) {
  run_live(() => {
    var pulses = 0, now = 0
    for round in rounds {
      log = List.filled_by(round.pulses, i => device_pulse(pulses + i)).join("")
      pulses += round.pulses
      expect write_log(log + round.last_words.written)
      _ = tasks.sleep(1ms * round.pause_ms)
      from = replace(edit now, now + 1 + round.seconds)
      _ = burst_without_pause(from, now)
    }
  })
}

test "a stalled bench doesn't back up the log, and all of it is used before the burst" (
  seconds: u8,
  piece_size: u8,
) {
  end = Int(seconds) + 1
  log = List.filled_by(end, second => device_pulse(second)).join("")
  run_live(() => {
    for piece in log.bytes.chunks(Int(piece_size) + 1) { expect write_log(piece) }
    expect burst(0, end).ends_with(" unknown_pc=0 waiting_pc=1000000\n")
  })
}

test "4 MB of a log that's ahead are kept, and past that the readings still go on" {
  run_live(() => {
    var seconds = 0
    padding = "#".repeat(1023) + "\n"
    while seconds < 100 and write_log(device_pulse(seconds) + padding.repeat(64)) { seconds += 1 }
    expect seconds == 1 + 64 + queued_chunks  // The first was used before the log got ahead.
    expect burst_without_pause(0, 100).contains(" idle_pc={seconds - 1}000000 ")
    expect write_log(device_pulse(seconds))
  })
}

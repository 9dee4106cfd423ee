// These tests stand in for the tasks that read and print, so that both inputs can stay open.
with ReadingQueue = Queue<Delivery>.new(queued_chunks),
  MarkerQueue = Queue<Delivery>.new(queued_chunks),
  OutputQueue = Queue<Text>.new(queued_outputs)

fn run_live(scene: concurrent fn()) {
  settings = Settings { wait: 10s, report_interval: 1s, capacity: 100, costly: 150, max_drift: 2 }
  job = Job { readings: none, markers: none, settings, is_replay: false }
  _ = tasks.race(() => join_inputs(job), scene)
}

// Returns false if the worker has stopped reading the log.
fn write_log(text: Str) -> Bool {
  tasks.limit_waits(1s, () => queue.put(markers, :bytes(text.bytes)))
}

fn device_pulse(second: Int) -> Text { "1 {second}000000 pulse {second}\n" }

// Sends these seconds of readings at once, and returns their last status. The test's clock only
// moves while every task waits, so any pause at all fails here.
fn burst_without_pause(from: Int, to: Int) -> Text {
  var text = ""
  for s in from..to { text.add("pulse {s} {s}000000\n{s}000000 {s + 1}000000 1\n") }
  sent_at = Clock.monotonic()
  expect queue.put(readings, :bytes(text.bytes))
  loop {
    :ok(report) = queue.pop(output) else panic("the bench is still open")
    expect Clock.monotonic() - sent_at == 0s
    if report.contains("totals at_us={to}000000 ") { return report }
  }
}

test "a device that falls silent after three pulses doesn't hold up a burst" {
  run_live(() => {
    for second in 0..3 { expect write_log(device_pulse(second)) }
    _ = tasks.sleep(1s)
    expect burst_without_pause(0, 31).contains(" idle_pc=2000000 ")
  })
}

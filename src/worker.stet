// Four tasks, with queues between them: one reads each input, one joins, and one prints.
import io
import queue { Queue }
import tasks
import ./deadlines { Deadlines }
import ./feed { Delivery, Feed }
import ./join { Settings }
import ./reports { Report }
import ./session { Faults, Need, Session, Warning }

const queued_chunks = 4  // A chunk is at most 64 KB.
const queued_outputs = 4096

// How much more of a live device's log may be read for one chunk of readings, so that a flood can't
// starve the bench. It's well over what the queue and a pipe hold.
const max_catch_up_bytes = 1 << 20

// How much of a live device's log is kept while it's ahead of the bench.
const max_backlog_bytes = 4 << 20

shared port ReadingQueue = Queue<Delivery> { handle }
shared port MarkerQueue = Queue<Delivery> { handle }
shared port OutputQueue = Queue<Text> { handle }

fn readings(take request: queue.Request<Delivery>) -> queue.Response<Delivery> {
  ReadingQueue.handle(request)
}

fn markers(take request: queue.Request<Delivery>) -> queue.Response<Delivery> {
  MarkerQueue.handle(request)
}

fn output(take request: queue.Request<Text>) -> queue.Response<Text> { OutputQueue.handle(request) }

pub data Job {
  readings: Path?,  // none is standard input
  markers: Path?,
  settings: Settings,
  is_replay: Bool,  // whether the readings can be paused to let the markers catch up
}

pub type Outcome = done(Faults) | read_failed(io.Error) | write_failed(io.Error)

// A cancel or a failed read stops only the reading, so what was read is still accounted for.
pub fn run(job: Job) -> Outcome {
  with ReadingQueue = Queue<Delivery>.new(queued_chunks),
      MarkerQueue = Queue<Delivery>.new(queued_chunks),
      OutputQueue = Queue<Text>.new(queued_outputs) {
    (outcome, read_error) =
      tasks.race(() => tasks.uncanceled(forever, () => join_and_print(job)), () => read_inputs(job))
    if read_error is some(error) { :read_failed(error) } else { outcome }
  }
}

fn read_inputs(job: Job) -> io.Error? {
  error: io.Error? = {
    _ = tasks.all(() => pump(job.readings, readings), () => pump(job.markers, markers))
    none
  } catch e {
    if e.reason is :canceled { none } else { e }
  }

  queue.close(readings)
  queue.close(markers)
  error
}

fn pump(path: Path?, to: fn(take queue.Request<Delivery>) -> queue.Response<Delivery>) {
  var reader = io.reader_or_stdin(path)
  while reader.next() is some(chunk) {
    if not queue.put(to, :bytes(chunk)) { return }
  }

  _ = queue.put(to, :end)  // This only fails after a cancel, and then the queue is closed instead.
}

fn join_and_print(job: Job) -> Outcome {
  (faults, _) = tasks.all(() => join_inputs(job), print_reports) catch e { return :write_failed(e) }

  :done(faults)
}

fn print_reports() {
  while queue.pop_many(output, queued_outputs) is :ok(texts) { io.write_stdout(texts.join("")) }
}

fn join_inputs(job: Job) -> Faults {
  var state = Session(job.settings)
  if job.is_replay {
    replay(edit state, job.settings.wait)
  } else {
    follow(edit state, job.settings.wait)
  }

  publish(edit state)
  last = Report.final(state.join.finish())
  _ = queue.put(output, last.lines())  // This only fails if printing has, which is reported.
  queue.close(output)
  state.faults()
}

// Pauses the readings whenever a marker is wanted, unless the device has let a whole wait go by.
fn replay(edit state: Session, wait: Duration) {
  var is_device_quiet = false, markers_used = 0, due = Clock.monotonic() + wait
  while not tasks.is_canceled() {
    need = state.advance(is_device_quiet)
    publish(edit state)
    match need {
      :markers => {
        // Only a marker starts the wait again, since a logger may write comments forever.
        if replace(edit markers_used, state.markers_used) < state.markers_used {
          due = Clock.monotonic() + wait
        }

        _ = tasks.limit_waits(due - Clock.monotonic(), () => queue.wait_for_item(markers))
        is_device_quiet = not receive(edit state.markers, markers)
      }
      :any_input => {
        if state.has_bench_ended { return }
        wait_for_input(state, state.wants_markers(), forever)
        _ = receive(edit state.readings, readings)
        if state.wants_markers() { is_device_quiet = not receive(edit state.markers, markers) }
      }
      :nothing => return
    }
  }
}

// Keeps up with a live bench, and takes the markers as they come.
fn follow(edit state: Session, wait: Duration) {
  var waits = Deadlines(wait)
  while not tasks.is_canceled() {
    looked_at = Clock.monotonic()
    need = catch_up(edit state)
    if state.join.reached() is some(reached) { waits.note(reached, looked_at) }
    publish(edit state)
    if need is :nothing { return }
    read_ahead(edit state)
    if receive(edit state.readings, readings) { continue }

    // Deadlines come last, so that markers aren't called late when it's the worker that's behind.
    if waits.take_expired(looked_at) is some(time) { state.join.time_out_before(time) }
    if state.has_bench_ended and state.join.ledger.buffer.is_empty() { return }
    publish(edit state)
    wants_markers = state.wants_markers() or can_read_ahead(state)
    wait_for_input(state, wants_markers, waits.time_left(Clock.monotonic()))
  }
}

// Uses the readings in hand, without letting them overtake a marker that has already arrived. One
// chunk of them can span many waits on the bench's clock.
fn catch_up(edit state: Session) -> Need {
  limit = state.markers.bytes_received + max_catch_up_bytes
  while state.advance(is_device_quiet: false) is :markers and state.markers.bytes_received < limit {
    publish(edit state)
    if not receive(edit state.markers, markers) { break }
  }

  state.advance(is_device_quiet: true)
}

// Keeps reading a log that's ahead of the bench. If it backed up behind its pipe instead, the next
// burst of readings couldn't tell it from a silent one without pausing.
fn read_ahead(edit state: Session) {
  while can_read_ahead(state) and receive(edit state.markers, markers) {}
}

fn can_read_ahead(state: Session) -> Bool {
  state.markers.is_open
    and not state.wants_markers()
    and state.markers.backlog_bytes() < max_backlog_bytes
}

// Returns false if nothing has arrived.
fn receive(
  edit into: Feed,
  from: fn(take queue.Request<Delivery>) -> queue.Response<Delivery>,
) -> Bool {
  if not into.is_open { return false }
  _ = tasks.sleep(0s)  // An empty queue says nothing about the pipe until its pump has had a turn.
  match queue.try_pop(from) {
    :ok(delivery) => into.receive(delivery)
    :done => into.receive(:stopped)
    :not_yet => return false
  }

  true
}

fn wait_for_input(state: Session, wants_markers: Bool, limit: Duration) {
  wants_readings = state.readings.is_open
  _ = tasks.race(
    () => tasks.sleep(limit),
    () => if wants_readings { _ = queue.wait_for_item(readings) } else { _ = tasks.sleep(forever) },
    () => if wants_markers { _ = queue.wait_for_item(markers) } else { _ = tasks.sleep(forever) },
  )
}

fn warn(warning: Warning) {
  match warning {
    :damaged_line(line) =>
      Log.line("page-energy: {line.source} line {line.line_number}: {line.damage.message}")
    :recount(boot) => Log.line(
      "page-energy: boot {boot} started its pulse numbers again, so none of its pulses are paired"
    )
  }
}

fn publish(edit state: Session) {
  for warning in state.take_warnings() { warn(warning) }
  for report in state.join.take_reports() {
    if not queue.put(output, report.lines()) { return }
  }
}

// Four tasks, with queues between them: one reads each input, one joins, and one prints.
import io
import queue { Queue }
import tasks
import ./feed { Delivery }
import ./join { Settings }
import ./reports { Report }
import ./session { Session }

const queued_chunks = 4  // A chunk is at most 64 KB.
const queued_outputs = 4096

shared port ReadingQueue = Queue<Delivery> { handle }
shared port MarkerQueue = Queue<Delivery> { handle }
shared port OutputQueue = Queue<Text> { handle }

fn readings(take request: queue.Request<Delivery>) -> queue.Response<Delivery> {
  ReadingQueue.handle(request)
}

fn markers(take request: queue.Request<Delivery>) -> queue.Response<Delivery> {
  MarkerQueue.handle(request)
}

fn output(take request: queue.Request<Text>) -> queue.Response<Text> { OutputQueue.handle(request) }

pub data Job {
  readings: Path?,  // none is standard input
  markers: Path?,
  settings: Settings,
}

pub type Outcome = done(damaged_lines: Int) | read_failed(io.Error) | write_failed(io.Error)

// A cancel or a failed read stops only the reading, so what was read is still accounted for.
pub fn run(job: Job) -> Outcome {
  with ReadingQueue = Queue<Delivery>.new(queued_chunks),
      MarkerQueue = Queue<Delivery>.new(queued_chunks),
      OutputQueue = Queue<Text>.new(queued_outputs) {
    (outcome, read_error) =
      tasks.race(() => tasks.uncanceled(forever, () => join_and_print(job)), () => read_inputs(job))
    if read_error is some(error) { :read_failed(error) } else { outcome }
  }
}

fn read_inputs(job: Job) -> io.Error? {
  error: io.Error? = {
    _ = tasks.all(() => pump(job.readings, readings), () => pump(job.markers, markers))
    none
  } catch e {
    if e.reason is :canceled { none } else { e }
  }

  queue.close(readings)
  queue.close(markers)
  error
}

fn pump(path: Path?, to: fn(take queue.Request<Delivery>) -> queue.Response<Delivery>) {
  var reader = io.reader_or_stdin(path)
  while reader.next() is some(chunk) {
    if not queue.put(to, :bytes(chunk)) { return }
  }

  _ = queue.put(to, :end)  // This only fails after a cancel, and then the queue is closed instead.
}

fn join_and_print(job: Job) -> Outcome {
  (damaged_lines, _) = tasks.all(() => join_inputs(job), print_reports) catch e {
    return :write_failed(e)
  }

  :done(damaged_lines)
}

fn print_reports() {
  while queue.pop_many(output, queued_outputs) is :ok(texts) { io.write_stdout(texts.join("")) }
}

// Returns the number of damaged lines.
fn join_inputs(job: Job) -> Int {
  var state = Session(job.settings)
  while not tasks.is_canceled() {
    need = state.advance(is_device_quiet: false)
    publish(edit state)
    match need {
      :markers => if delivery(queue.pop(markers)) is some(got) { state.markers.receive(got) }
      :any_input => if delivery(queue.pop(readings)) is some(got) { state.readings.receive(got) }
      :nothing => break
    }
  }

  last = Report.final(state.join.finish())
  _ = queue.put(output, last.lines())  // This only fails if printing has, which is reported.
  queue.close(output)
  state.damaged_lines()
}

fn delivery(take next: tasks.Next<Delivery>) -> Delivery? {
  match take next {
    :ok(got) => got
    :done => :stopped
    :not_yet => none
  }
}

fn publish(edit state: Session) {
  for warning in state.take_warnings() {
    Log.line("page-energy: {warning.source} line {warning.line_number}: {warning.damage.message}")
  }

  for report in state.join.take_reports() {
    if not queue.put(output, report.lines()) { return }
  }
}

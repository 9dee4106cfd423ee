// page-energy READINGS MARKERS [OPTIONS]
import cli
import io
import sockets
import ./buffer { Capacity }
import ./join { Interval, Settings }
import ./reports { CostlyPercent }
import ./timeline { DriftPercent }
import ./worker { Job }

const stop_grace = 5s  // how long the final totals may take to print after a signal

// Charges an e-reader's battery use to the activities that were running.
data Options {
  readings: cli.FileOrDash,     // the bench's readings and pulses: a file, a pipe or -
  markers: cli.FileOrDash,      // the device's markers and pulses
  wait: Interval = 10s,         // how long a reading waits for markers
  report_every: Interval = 1m,  // the bench time between running totals
  buffer: Capacity = 200_000,   // how many readings may wait before they're coarsened
  costly: CostlyPercent = 150,  // report a page turn that costs over this much of the average
  max_drift: DriftPercent = 2,  // how far the clocks may disagree between two pulses
  percentiles: Bool,            // add the median cost, and the 95th and 99th percentiles
  replay: Bool,                 // the inputs are pipes from a recording, and not a live bench
} where readings.text() != "-" or markers.text() != "-", "only one input can be -"

Options is cli.Cli {
  readings as "READINGS"
  markers as "MARKERS"
  wait as "--wait DURATION"
  report_every as "--report-every DURATION"
  costly as "--costly PERCENT"
  max_drift as "--max-drift PERCENT"
}

fn is_recording(source: Path?) -> Bool {
  path = source else return false
  io.stat(path) is some(found) and found.kind is :file
}

fn run(options: Options) -> u8 {
  settings = Settings {
    wait: options.wait,
    report_interval: options.report_every,
    capacity: options.buffer,
    costly: options.costly,
    max_drift: options.max_drift,
    wants_percentiles: options.percentiles,
  }

  readings = options.readings.path()
  markers = options.markers.path()
  is_replay = (options.replay or is_recording(readings) or is_recording(markers)) catch e {
    return io.report(2, "page-energy: {e}")
  }

  job = Job { readings, markers, settings, is_replay }
  match worker.run(job) {
    :done(faults) if faults.damaged_lines > 0 =>
      io.report(1, "page-energy: damaged lines skipped: {faults.damaged_lines}")
    :done(faults) => if faults.recounts > 0 { 1 } else { 0 }
    :read_failed(e) => io.report(2, "page-energy: {e}")
    :write_failed(e) => io.report(3, "page-energy: output was lost: {e}")
  }
}

fn main() -> u8 {
  options = cli.read<Options>("page-energy") catch e { return cli.report(e) }
  (exit_code, received) = sockets.until_signal([:int, :term, :hup], stop_grace, () => run(options))

  // Shells expect a program to end by the signal that it received.
  if received is some(signal) { Signals.exit_with_signal(signal) }
  exit_code
}

// Decides which input's line goes into the join next. Markers go first whenever they're wanted, so
// a recording gives the same answer however its bytes arrive.
import ./feed { Feed, DamagedLine }
import ./input { BenchLine, Marker }
import ./join { Join, Settings }

// Why the session can't go on yet.
pub type Need = markers | any_input | nothing

// A fault in the inputs that the user is told of.
pub type Warning = damaged_line(DamagedLine) | recount(boot: Int)

// What has been warned of, which decides the exit code.
pub data Faults { damaged_lines: Int, recounts: Int }

pub unique type Session {
  pub join: Join,
  pub readings: Feed = Feed("readings"),
  pub markers: Feed = Feed("markers"),
  pub readonly markers_used: Int = 0,  // including damaged ones
  pub readonly has_bench_ended: Bool = false,
  recounts: Int = 0,  // how many have been warned of
}

pub fn Session.new(settings: Settings) -> Session { Session { join: Join(settings) } }

pub fn Session.wants_markers(self) -> Bool { @markers.is_open and @join.wants_markers() }

// Uses the lines that have arrived. Unless the device is quiet, it stops when it lacks a marker.
pub fn Session.advance(edit self, is_device_quiet: Bool) -> Need {
  // The join is told of each line of the bench's that could be read.
  claim after Feed.next<BenchLine>(_, _) returned some(:parsed(line)) {
    any Join.add_bench_line(_, told) returned _ { told == line }
      or any Join.add_bench_line(_, told) failed { told == line }
  }

  loop {
    @use_markers()
    if @wants_markers() and not is_device_quiet { return :markers }
    if @has_bench_ended {
      return if @wants_markers() { :any_input } else { :nothing }
    }

    match @readings.next(input.parse_bench_line) {
      some(:parsed(line)) => @join.add_bench_line(line) catch damage { @readings.reject(damage) }
      some(:damaged) => {}  // It leaves a gap, like any other missing reading.
      none if @readings.is_open => return :any_input
      none => {
        @join.end_bench()
        @has_bench_ended = true
      }
    }
  }
}

fn Session.use_markers(edit self) {
  // The join is told of each line, even a damaged one.
  claim after Feed.next<Marker>(_, _) returned some(line) {
    any Join.add_marker(_, told) returned _ {
      match line {
        :parsed(marker) => told == marker
        :damaged => told is none
      }
    }
  }

  while @join.wants_markers() and @markers.next(input.parse_marker) is some(line) {
    @join.add_marker(if line is :parsed(marker) { marker } else { none })
    @markers_used += 1
  }
}

// Returns the warnings that have come up since the last call.
pub fn Session.take_warnings(edit self) -> List<Warning> {
  lines = @readings.take_warnings() + @markers.take_warnings()
  var warnings = List<Warning>()
  for line in take lines { warnings.push(:damaged_line(line)) }
  for boot in @join.take_recounts() {
    warnings.push(:recount(boot))
    @recounts += 1
  }

  warnings
}

pub fn Session.faults(self) -> Faults {
  Faults { damaged_lines: @readings.damaged_lines + @markers.damaged_lines, recounts: @recounts }
}

// Joins the bench's lines with the device's, and says what to report. It uses no ports.
import ./buffer { Capacity }
import ./input { BenchLine, Damage, Marker, Pulse, Reading }
import ./ledger { Ledger }
import ./pulses { Entry, Matcher }
import ./reports { CostlyPercent, Health, Report, Status }
import ./shares { sum_of }
import ./timeline { DriftPercent, Event, Timeline }
import ./units { Time }

pub type Interval = Duration where it > 0s, "must be more than zero"

pub data Settings {
  wait: Interval,
  report_interval: Interval,
  capacity: Capacity,
  costly: CostlyPercent,
  max_drift: DriftPercent,
}

pub type Join {
  settings: Settings,
  matcher: Matcher,
  timeline: Timeline,
  pub readonly ledger: Ledger,
  pub readonly reached: Time? = none,  // the end of the newest reading
  missing_us: Int = 0,

  // A bench may write a pulse before the reading that it falls in. Pairing it at once would make
  // that reading look missing.
  early_pulse: Pulse? = none,
  reports: List<Report> = [],
}
  claim @timeline.events.is_empty()

pub fn Join.new(settings: Settings) -> Join {
  Join {
    settings,
    matcher: Matcher(settings.wait),
    timeline: Timeline(settings.wait, settings.max_drift),
    ledger: Ledger(settings.capacity),
  }
}

pub fn Join.add_bench_line(edit self, line: BenchLine) {
  // Only a reading that overlaps is refused, and any other adds just its own charge.
  claim fails == (line is :reading(reading) and old @reached is some(end) and reading.start < end)
  claim @reached == if succeeds and line is :reading(reading) { reading.end } else { old @reached }
  claim @ledger.measured
    == old @ledger.measured
      + if succeeds and line is :reading(reading) {
        reading.current * (reading.end - reading.start)
      } else {
        0
      }

  match line {
    :reading(reading) => @add_reading(reading)
    :pulse(pulse) => {
      @release_pulse()
      @early_pulse = pulse
      if pulse.at <= (@reached else 0) { @release_pulse() }
    }
  }
}

fn Join.add_reading(edit self, reading: Reading) {
  previous_end = @reached else reading.start
  if reading.start < previous_end { fail Damage.overlap }
  @missing_us += reading.start - previous_end
  @reached = reading.end
  @ledger.add_reading(reading)
  if @early_pulse is some(pulse) and pulse.at <= reading.end { @release_pulse() }
  if Time.of(reading.end - @settings.wait.micros()) is some(cutoff) {
    @ledger.give_up_before(cutoff)
  }

  interval = @settings.report_interval.micros()
  if reading.end / interval > previous_end / interval { @report_status() }
}

fn Join.release_pulse(edit self) {
  @matcher.add_bench_pulse(@early_pulse.take() else return)
  @advance()
}

pub fn Join.end_bench(edit self) {
  claim @ledger.measured == old @ledger.measured and @reached == old @reached

  @release_pulse()
  @matcher.end_bench()
  @advance()
}

pub fn Join.wants_markers(self) -> Bool { @matcher.wants_markers() }

// None stands for a line that couldn't be read.
pub fn Join.add_marker(edit self, marker: Marker?) {
  claim @ledger.measured == old @ledger.measured and @reached == old @reached

  @matcher.add_marker(marker)
  @advance()
}

fn Join.advance(edit self) {
  while @matcher.next() is some(entry) { @add_entry(entry) }
}

// Takes a line of the device's log to the books.
fn Join.add_entry(edit self, entry: Entry) {
  @timeline.add(entry)
  apply_events(edit @ledger, edit @reports, @timeline.take_events(), @settings.costly)
}

fn apply_events(
  edit books: Ledger,
  edit news: List<Report>,
  events: [Event],
  costly: CostlyPercent,
) {
  for event in events {
    earlier = books.tracker(:turn).average
    if books.apply(event) is some(run)
        and event is :edge(:end(:turn))
        and reports.as_costly(run, earlier, costly) is some(turn) {
      news.push(:costly(turn))
    }
  }
}

// Gives up on readings because of the worker's own clock. If that leaves none, the bench has gone
// silent and won't prompt another status, so this reports one.
pub fn Join.time_out_before(edit self, time: Time) {
  claim @ledger.measured == old @ledger.measured and @reached == old @reached

  if @ledger.buffer.is_empty() { return }
  @ledger.give_up_before(time)
  if @ledger.buffer.is_empty() { @report_status() }
}

fn Join.report_status(edit self) { @reports.push(:running(@status())) }

// Returns the reports that have come up since the last call.
pub fn Join.take_reports(edit self) -> List<Report> { replace(edit @reports, []) }

// Closes the books. Whatever is still waiting for markers becomes unknown.
pub fn Join.finish(edit self) -> Status {
  claim result.measured == old @ledger.measured
  claim sum_of(result.shares) == result.measured and result.waiting == 0

  @timeline.finish()
  apply_events(edit @ledger, edit @reports, @timeline.take_events(), @settings.costly)
  @ledger.finish()
  @status()
}

fn Join.status(self) -> Status {
  health = Health {
    missing_us: @missing_us,
    merged_readings: @ledger.buffer.merged,
    restarts: @timeline.restarts,
    unmatched_pulses: @matcher.unmatched,
    rejected_windows: @timeline.rejected_windows,
  }

  reports.status_of(@ledger, @reached else 0, health)
}

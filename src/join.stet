// Joins the bench's lines with the device's, and says what to report. It uses no ports.
import ./buffer { Capacity }
import ./input { Activity, BenchLine, Damage, Marker, Pulse, Reading }
import ./ledger { Ledger }
import ./pulses { Entry, Matcher, line_of }
import ./reports { CostlyPercent, Health, Report, Status }
import ./shares { Shares, sum_of }
import ./timeline {
  DriftPercent, Event, Timeline, are_abandoned, are_placed, are_unplaced, is_edge_of, is_restart,
}
import ./units { Time }

pub type Interval = Duration where it > 0s, "must be more than zero"

pub data Settings {
  wait: Interval,
  report_interval: Interval,
  capacity: Capacity,
  costly: CostlyPercent,
  max_drift: DriftPercent,
  wants_percentiles: Bool = false,
}

pub type Join {
  settings: Settings,
  matcher: Matcher,
  timeline: Timeline,
  pub readonly ledger: Ledger,
  newest_reading: Reading? = none,
  missing_us: Int = 0,

  // A bench may write a pulse before the reading that it falls in. Pairing it at once would make
  // that reading look missing.
  early_pulse: Pulse? = none,
  reports: List<Report> = [],
  booked: ProofOnly<List<Marker?>> = proof_only([]),  // the lines that `add_entry` has had
}
  claim @timeline.events.is_empty()
  claim @ledger.buffer.lies_within(0, @reached() else 0)
  claim @newest_reading == @ledger.readings.last()

  // The limits that it keeps to are the ones that it was given.
  claim @ledger.buffer.capacity == @settings.capacity
  claim @ledger.keeps_histograms == @settings.wants_percentiles
  claim every method { @settings == old @settings }

  // Outside a window, no run is on its way to an average.
  claim every activity: Activity {
    if @ledger.is_unspoiled(activity) { @timeline.opened_at() is not none }
  }

  // Each window starts where the runs have got to, so no gap can fall between two of them.
  claim if @timeline.opened_at() is some(from) { @ledger.can_go_on_from(from) }

  // An activity that the device has never named is never in doubt.
  claim every activity: Activity {
    if @ledger.doubts(activity) { names(@booked, activity) }
  }
  claim every activity: Activity { @timeline.has_named(activity) == names(@booked, activity) }

// Whether any of these lines is a sound begin or end of the activity.
spec fn names(lines: [Marker?], activity: Activity) -> Bool {
  any line in lines {
    line is some(marker) and marker.mark is :edge(edge) and edge.activity() == activity
  }
}

// The device's log so far.
pub spec fn Join.log(self) -> [Marker?] { @booked + @matcher.held() }

// Whether it's in doubt in the books, with no marker on its way to settle that.
spec fn Join.doubts(self, activity: Activity) -> Bool {
  @ledger.doubts(activity) and not @timeline.holds(activity) and not @timeline.may_trust(activity)
}

pub fn Join.new(settings: Settings) -> Join {
  claim result.settings == settings

  Join {
    settings,
    matcher: Matcher(settings.wait),
    timeline: Timeline(settings.wait, settings.max_drift),
    ledger: Ledger(settings.capacity, keeps_histograms: settings.wants_percentiles),
  }
}

// How far the bench's readings have got.
pub fn Join.reached(self) -> Time? { @newest_reading?.end }

pub fn Join.add_bench_line(edit self, line: BenchLine) {
  // Only a reading that overlaps is refused, and any other adds just its own charge.
  claim fails
    == (line is :reading(reading) and (old self).reached() is some(end) and reading.start < end)
  claim @reached()
    == if succeeds and line is :reading(reading) { reading.end } else { (old self).reached() }
  claim @ledger.measured
    == old @ledger.measured
      + if succeeds and line is :reading(reading) {
        reading.current * (reading.end - reading.start)
      } else {
        0
      }

  // Nothing waits for longer than the limit, by the bench's clock.
  claim if succeeds and line is :reading(reading) {
    @ledger.buffer.lies_within(reading.end - @settings.wait.micros(), reading.end)
  }

  // No run can be averaged over the time of a refused reading, unless that only repeats the last.
  claim if fails and line is :reading(reading) and @ledger.readings.last() != reading {
    every time in reading.start..reading.end { not @ledger.buffer.covers(time) }
  }

  // A refusal takes back nothing that was assigned, and a repeat changes nothing at all.
  claim if fails {
    @ledger.shares == Shares { ..old @ledger.shares, unknown: @ledger.shares.unknown }
      and @missing_us == old @missing_us
  }

  claim if fails and line is :reading(reading) and @ledger.readings.last() == reading {
    identical(@ledger, old @ledger)
  }

  // The books know of exactly the readings that were accepted.
  claim @ledger.readings
    == if succeeds and line is :reading(reading) {
      old @ledger.readings + [reading]
    } else {
      old @ledger.readings
    }

  claim @log() == (old self).log()

  match line {
    :reading(reading) => @add_reading(reading)
    :pulse(pulse) => {
      @release_pulse()
      @early_pulse = pulse
      if pulse.at <= (@reached() else 0) { @release_pulse() }
    }
  }
}

fn Join.add_reading(edit self, reading: Reading) {
  previous_end = @reached() else reading.start
  if reading.start < previous_end {
    if @newest_reading != reading { @ledger.give_up_overlapping(reading) }
    fail Damage.overlap
  }

  @missing_us += reading.start - previous_end
  @newest_reading = reading
  @ledger.add_reading(reading)
  if @early_pulse is some(pulse) and pulse.at <= reading.end { @release_pulse() }
  if Time.of(reading.end - @settings.wait.micros()) is some(cutoff) {
    @ledger.give_up_before(cutoff)
  }

  interval = @settings.report_interval.micros()
  if reading.end / interval > previous_end / interval { @report_status() }
}

fn Join.release_pulse(edit self) {
  pulse = @early_pulse.take() else return
  @matcher.add_bench_pulse(pulse, @reached() else 0)
  @advance()
}

pub fn Join.end_bench(edit self) {
  claim @ledger.measured == old @ledger.measured and @reached() == (old self).reached()
  claim @ledger.readings == old @ledger.readings and @log() == (old self).log()

  @release_pulse()
  @matcher.end_bench()
  @advance()
}

pub fn Join.wants_markers(self) -> Bool { @matcher.wants_markers() }

// None stands for a line that couldn't be read.
pub fn Join.add_marker(edit self, marker: Marker?) {
  claim @ledger.measured == old @ledger.measured and @reached() == (old self).reached()
  claim @ledger.readings == old @ledger.readings

  // Each line goes to the books once, in order, unless it's still held up behind a pulse.
  claim @log() == (old self).log() + [marker] and @matcher.is_drained()

  @matcher.add_marker(marker)
  @advance()
}

fn Join.advance(edit self) {
  claim @log() == (old self).log() and @matcher.is_drained()

  while @matcher.next() is some(entry) { @add_entry(entry) }
}

// Takes a line of the device's log to the books.
fn Join.add_entry(edit self, entry: Entry) {
  claim @booked == old @booked + [line_of(entry)]

  spec has_restarted = is_restart((old @timeline).boot(), entry)
  claim @timeline.boot()
    == if entry is :marker(marker, _) { marker.boot } else { (old @timeline).boot() }

  // A change of boot or a damaged line adds nothing to an average. Nor does it leave a run, or a
  // begin that's still to be placed, that could be added later.
  claim if has_restarted or entry is :damaged {
    @ledger.shares == old @ledger.shares and every activity: Activity {
      @ledger.tracker(activity).average == (old @ledger).tracker(activity).average
        and not @ledger.is_unspoiled(activity)
        and not @timeline.holds(activity)
    }
  }

  // A damaged line puts each named activity in doubt, until its next marker or a change of boot.
  claim every activity: Activity {
    if (entry is :damaged and names(old @booked, activity))
        or ((old self).doubts(activity) and not is_edge_of(entry, activity) and not has_restarted) {
      @doubts(activity)
    }
  }

  // A restart ends all doubt, whatever came before it.
  claim every activity: Activity {
    if has_restarted and not is_edge_of(entry, activity) { not @ledger.doubts(activity) }
  }

  @booked = proof_only(@booked + [line_of(entry)])
  @timeline.add(entry)
  apply_events(edit @ledger, edit @reports, @timeline.take_events(), @settings.costly)
}

// Whether none of the events in this range settles a doubt about the activity.
spec fn keeps_doubt(events: [Event], from: Int, to: Int, activity: Activity) -> Bool {
  every i in max(from, 0)..min(to, events.size) {
    events[i] is not :restart
      and events[i] != :trust(activity)
      and not (events[i] is :edge(edge) and edge.activity() == activity)
  }
}

spec fn span_of(events: [Event]) -> (Time, Time)? {
  :stretch(from, _) = try events.first() else return none
  :stretch(_, to) = try events.last() else return none
  (from, to)
}

fn apply_events(
  edit books: Ledger,
  edit news: List<Report>,
  events: [Event],
  costly: CostlyPercent,
) {
  // A placed window takes the runs from its start to its end.
  proved require are_unplaced(events)
    or (span_of(events) is some((from, to))
      and are_placed(events, from, to)
      and books.can_go_on_from(from))
  claim if span_of(events) is some((_, to)) { books.can_go_on_from(to) }
  claim if events.is_empty() { identical(books, old books) }
  claim every first: Int, last: Int {
    if (old books.buffer).lies_within(first, last) { books.buffer.lies_within(first, last) }
  }

  // Unplaced edges move no charge without a lost end, and no run gets through them to an average.
  claim if are_unplaced(events) and every event in events { event is not :lost_end(_) } {
    books.shares == old books.shares
  }

  claim every activity: Activity {
    if are_abandoned(events) or (are_unplaced(events) and not (old books).is_unspoiled(activity)) {
      not books.is_unspoiled(activity)
        and books.tracker(activity).average == (old books).tracker(activity).average
    }
  }

  // A doubt, old or new, stays unless a later event settles it.
  claim every activity: Activity {
    if (old books).doubts(activity) and keeps_doubt(events, 0, events.size, activity) {
      books.doubts(activity)
    }
  }

  claim every i, event in events {
    if event is :doubt(activity) and keeps_doubt(events, i, events.size, activity) {
      books.doubts(activity)
    }
  }

  // No doubt is made up, or outlasts a restart.
  claim every activity: Activity {
    if books.doubts(activity) {
      ((old books).doubts(activity) and not events.has(:restart)) or events.has(:doubt(activity))
    }
  }

  for done, event in events {
    invariant if events.get(done + done % 2) is some(:stretch(from, _)) {
      books.can_go_on_from(from)
    }

    invariant every activity: Activity {
      if are_abandoned(events)
          or (are_unplaced(events) and not (old books).is_unspoiled(activity)) {
        books.tracker(activity).average == (old books).tracker(activity).average
          and if books.is_unspoiled(activity) { events.get(done) is some(:unknown_time) }
      }
    }

    invariant every i in 0..done {
      if events[i] is :doubt(activity) and keeps_doubt(events, i, done, activity) {
        books.doubts(activity)
      }
    }

    if event is not :edge(:end(:turn)) {
      _ = books.apply(event)
      continue
    }

    // These are read first, since ending a run forgets its kind and adds it to that kind's average.
    kind = books.tracker(:turn).tally().kind
    earlier = books.tracker(:turn).tally().averaged.average
    if books.apply(event) is some(run)
        and reports.as_costly(run, kind, earlier, costly) is some(turn) {
      news.push(:costly(turn))
    }
  }
}

// Gives up on readings because of the worker's own clock. If that leaves none, the bench has gone
// silent and won't prompt another status, so this reports one.
pub fn Join.time_out_before(edit self, time: Time) {
  claim @ledger.measured == old @ledger.measured and @reached() == (old self).reached()
  claim @ledger.readings == old @ledger.readings and @log() == (old self).log()

  if @ledger.buffer.is_empty() { return }
  @ledger.give_up_before(time)
  if @ledger.buffer.is_empty() { @report_status() }
}

fn Join.report_status(edit self) { @reports.push(:running(@status())) }

// Returns the reports that have come up since the last call.
pub fn Join.take_reports(edit self) -> List<Report> { replace(edit @reports, []) }

// Returns the boots that have been found to count their pulses afresh since the last call.
pub fn Join.take_recounts(edit self) -> List<Int> { @matcher.take_recounts() }

// Closes the books. Whatever is still waiting for markers becomes unknown.
pub fn Join.finish(edit self) -> Status {
  claim result.measured == old @ledger.measured
  claim sum_of(result.shares) == result.measured and result.waiting == 0

  @timeline.finish()
  apply_events(edit @ledger, edit @reports, @timeline.take_events(), @settings.costly)
  @ledger.finish()
  @status()
}

fn Join.status(self) -> Status {
  claim result.measured == @ledger.measured and result.shares == @ledger.shares
  claim identical(result.trackers, @ledger.trackers)

  health = Health {
    missing_us: @missing_us,
    merged_readings: @ledger.buffer.merged,
    restarts: @timeline.restarts,
    unmatched_pulses: @matcher.unmatched,
    rejected_windows: @timeline.rejected_windows,
  }

  reports.status_of(@ledger, @reached() else 0, health)
}

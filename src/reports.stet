// What the worker prints: lines of one word, followed by name=value pairs.
import ./histogram { Percentiles }
import ./input { Activity }
import ./kinds { Kind }
import ./ledger { Group, Ledger, costs_in }
import ./shares { Shares, share_of, sum_of }
import ./tally { Average, Tally }
import ./tracker { Run, Tracker }
import ./units { Charge, Time }

const warm_up_turns = 10  // An average of fewer says little about what's usual.

pub type CostlyPercent = i32 where it >= 100

pub data CostlyTurn { run: Run, kind: Kind, mean: Charge }

// Counts of what went wrong, which explain unknown charge and runs that were left out.
pub data Health {
  missing_us: Int,
  merged_readings: Int,
  restarts: Int,
  unmatched_pulses: Int,
  rejected_windows: Int,
}

pub type Status {
  pub readonly at: Time,
  pub readonly measured: Charge,
  pub readonly shares: Shares,
  pub readonly waiting: Charge,
  pub readonly trackers: [Tracker; 3],
  pub readonly percentiles: Map<Group, Percentiles>,
  pub readonly health: Health,
}
  claim @measured == sum_of(@shares) + @waiting
  claim every tracker in @trackers { share_of(@shares, tracker.activity) == tracker.kinds_share() }

pub type Report = costly(CostlyTurn) | running(Status) | final(Status)

pub fn status_of(books: Ledger, at: Time, health: Health) -> Status {
  claim every group: Group {
    if result.percentiles.get(group) is some(figures) {
      figures.are_those_of(costs_in(books.histograms, group))
        and figures.p50 <= figures.p95 <= figures.p99
    } else {
      costs_in(books.histograms, group).is_empty()
    }
  }

  // Thousands of statuses may wait to be printed, so they don't get copies of the histograms.
  var percentiles = Map<Group, Percentiles>()
  for group, costs in books.histograms {
    if costs.percentiles() is some(figures) { percentiles[group] = figures }
  }

  Status {
    at,
    measured: books.measured,
    shares: books.shares,
    waiting: books.buffer.charge,
    trackers: books.trackers,
    percentiles,
    health,
  }
}

// Compares a page turn with earlier ones of its kind, so that it can't hide by raising the average.
pub fn as_costly(run: Run, kind: Kind, earlier: Average, threshold: CostlyPercent) -> CostlyTurn? {
  claim (result is not none)
    == (earlier.count >= 10
      and earlier.total >= earlier.count
      and 100 * sum_of(run.drawn) > threshold * (earlier.total / earlier.count))
  claim if result is some(turn) {
    turn.run == run and turn.kind == kind and turn.mean == earlier.total / earlier.count
  }

  // Rounding never makes an average turn, or a cheaper one, look costly.
  claim if result is not none { sum_of(run.drawn) * earlier.count > earlier.total }

  mean = try earlier.mean()
  if earlier.count < warm_up_turns or mean <= 0 { return none }
  if run.drawn.total() * 100 > mean * threshold { CostlyTurn { run, kind, mean } } else { none }
}

pub fn Report.lines(self) -> Text {
  match self {
    :costly(turn) => costly_line(turn)
    :running(status) => status_lines("totals", status)
    :final(status) => status_lines("final", status)
  }
}

fn costly_line(turn: CostlyTurn) -> Text {
  Run { duration, until, drawn } = turn.run
  unknown = if drawn.unknown != 0 { " unknown_pc={drawn.unknown}" } else { "" }
  kind = if turn.kind != kinds.unnamed { " kind={turn.kind.name()}" } else { "" }
  "costly at_us={until - duration} duration_us={duration} charge_pc={drawn.total()}"
    + " mean_pc={turn.mean} turn_pc={drawn.turn} refresh_pc={drawn.refresh} radio_pc={drawn.radio}"
    + "{unknown}{kind}\n"
}

fn status_lines(title: Str, status: Status) -> Text {
  Status { at, measured, waiting, trackers, percentiles, health, .. } = status
  Shares { turn, refresh, radio, idle, unknown } = status.shares
  var text = ""
  for tracker in trackers {
    activity = tracker.activity
    text.add(average_line(at, tracker, percentiles.get(Group { activity })))
    for listed in listed_tallies(tracker) {
      group = Group { activity, kind: listed.kind }
      text.add(kind_line(at, activity, listed, percentiles.get(group)))
    }
  }

  text.add("health at_us={at} missing_us={health.missing_us}")
  text.add(" merged_readings={health.merged_readings} restarts={health.restarts}")
  text.add(" unmatched_pulses={health.unmatched_pulses}")
  text.add(" rejected_windows={health.rejected_windows}\n")
  text.add("{title} at_us={at} measured_pc={measured} turn_pc={turn} refresh_pc={refresh}")
  text.add(" radio_pc={radio} idle_pc={idle} unknown_pc={unknown} waiting_pc={waiting}\n")
  text
}

fn average_line(at: Time, tracker: Tracker, percentiles: Percentiles?) -> Text {
  mean = if tracker.average.mean() is some(charge) { " mean_pc={charge}" } else { "" }
  doubt = if tracker.is_in_doubt { " in_doubt=1" } else { "" }
  "average at_us={at} activity={tracker.activity.name} count={tracker.average.count}"
    + " left_out={tracker.left_out}{mean}{percentile_fields(percentiles)}{doubt}\n"
}

// The tallies that get a line, in the order of their lines.
fn listed_tallies(tracker: Tracker) -> List<Tally> {
  claim result.is_empty() == tracker.tallies.all(one => one.kind == kinds.unnamed or one.is_blank())
  claim if not result.is_empty() {
    result.sum(one => one.share) == tracker.kinds_share()
      and result.sum(one => one.averaged.average.count) == tracker.average.count
      and result.sum(one => one.left_out) == tracker.left_out
  }

  var listed = tracker.tallies.filter(one => not one.is_blank())
  if listed.all(one => one.kind == kinds.unnamed) { return [] }
  listed.sort_by(one => one.kind)
  listed
}

fn kind_line(at: Time, activity: Activity, listed: Tally, percentiles: Percentiles?) -> Text {
  Tally { kind, share, left_out, averaged } = listed
  start = "kind at_us={at} activity={activity.name} kind={kind.name()}"
    + " count={averaged.average.count} left_out={left_out} share_pc={share}"
  mean = averaged.average.mean() else return "{start}\n"
  "{start} mean_pc={mean} min_pc={averaged.lowest} max_pc={averaged.highest}"
    + " recent_pc={averaged.recent_mean()} mean_us={averaged.mean_us()}"
    + "{percentile_fields(percentiles)}\n"
}

fn percentile_fields(percentiles: Percentiles?) -> Text {
  figures = percentiles else return ""
  " p50_pc={figures.p50} p95_pc={figures.p95} p99_pc={figures.p99}"
}

// Decides whether to believe a marker that's behind an earlier one on the device's clock. At first
// its activity is put in doubt, since three faults look alike. The next shared pulse tells them
// apart, because a pulse that's resent is never paired again.
//
// - A resend: the marker really is old, and the doubt stays. `Series.latest` notices it, and
//   `Order.left_boots` keeps that time while a resend passes through an earlier boot.
// - A garbled time: the earlier marker was over a wait ahead of the pulse. Its time is forgotten,
//   and `latest` is rebuilt from `Series.confirmed` and `Series.unconfirmed`.
// - A clock that's set back: `Boot.is_set_back` notices it. Every time that's ahead of the pulse is
//   forgotten, except that `Series.before_set_back` keeps one, to notice resends from the old
//   clock.
import ./input { Activity, Marker }
import ./units { Time }

// If no pulse is shared for this many markers, only the latest of their times is kept.
const max_unconfirmed = 1000

// A log of ever new boots could otherwise fill memory.
const max_left_boots = 16

// How far a series of markers has got.
type Series {
  latest: Time = 0,              // A marker that's behind this has stepped back.
  confirmed: Time = 0,           // `latest`, as of the last shared pulse
  unconfirmed: List<Time> = [],  // the times since then, any of which may be garbled
  before_set_back: Time = 0,     // the highest that `confirmed` was before a set-back

  // Whether its latest time was forgotten. Each shared pulse stands in for that until a newer
  // marker comes, or a resend of the markers before it could pass as new.
  follows_pulses: Bool = false,
}

// How far one boot's clock has got.
type Boot {
  markers: Series = Series {},                             // pulses and edges alike
  edges: [Series; 3] = [Series {}, Series {}, Series {}],  // for each activity
  shared_pulse: Time = 0,                                  // the last one

  // The signs of a set-back. Each starts afresh at a shared pulse.
  latest_pulse: Time = 0,         // shared or not
  has_jumped_back: Bool = false,  // whether a marker has stepped back by over a wait
  was_resumed: Bool = false,      // whether the log has left this boot and come back to it
}

pub type Order {
  wait: Int,  // in microseconds
  boot: Boot = Boot {},

  // The boots that the log has left since the last shared pulse, by number. It comes back to one
  // after a garbled boot number, or a resend that reaches into an earlier boot.
  left_boots: Map<Int, Boot> = Map(),
}

// What a shared pulse shows about the times that were written before it.
data Evidence {
  pulse: Time,
  previous_pulse: Time,
  is_set_back: Bool,
  horizon: Int,  // A later time is garbled, or is from before the clock was set back.
}

// How things stand at a shared pulse, once the wrong times are left aside.
pub data Verdict {
  was_overtaken: Bool,     // whether a marker is still ahead of the pulse
  is_believed: [Bool; 3],  // for each activity's last edge since the shared pulse before
}

pub fn Order.new(wait: Int) -> Order { Order { wait } }

// Takes every marker, and returns whether an earlier line was ahead of it.
pub fn Order.add_marker(edit self, marker: Marker) -> Bool {
  if marker.mark is :pulse(_) { @boot.latest_pulse = max(@boot.latest_pulse, marker.at) }
  if @boot.markers.latest - marker.at > @wait { @boot.has_jumped_back = true }
  @boot.markers.add(marker.at)
}

// Returns whether the edge may have been resent. Either an earlier edge of its activity was ahead
// of it, or it's too far ahead for the present clock and behind where the activity was on the old
// one.
pub fn Order.add_edge(edit self, activity: Activity, at: Time) -> Bool {
  edit series = @boot.edges[Int(activity)]
  has_stepped_back = series.add(at)
  is_from_old_clock = @boot.shared_pulse + @wait < at < series.before_set_back
  has_stepped_back or is_from_old_clock
}

// For a pulse that `add_marker` has had, and that the bench saw too.
pub fn Order.add_shared_pulse(edit self, pulse: Time) -> Verdict {
  evidence = @boot.evidence_of(pulse, @wait)
  var is_believed = [false; 3]
  for i, edit series in @boot.edges {
    series.restore_old_clock(pulse)
    is_believed[i] = series.is_last_believed(evidence, @wait)
    series.confirm(evidence)
  }

  @boot.markers.confirm(evidence)
  @boot.go_on_from(pulse)
  @left_boots.clear()
  Verdict { was_overtaken: pulse < @boot.markers.latest, is_believed }
}

pub fn Order.change_boot(edit self, from: Int, to: Int) {
  left = replace(edit @boot, Boot {})
  if @left_boots.swap_remove(to) is some(earlier) {
    @boot = earlier
    @boot.was_resumed = true
  }

  if @left_boots.size < max_left_boots { @left_boots[from] = left }
}

// A boot that was resumed may really be a new one with the same number. Its clock then counts as
// set back, however small the step.
fn Boot.is_set_back(self, pulse: Time) -> Bool {
  (@has_jumped_back or @was_resumed) and pulse < @latest_pulse
}

fn Boot.evidence_of(self, pulse: Time, wait: Int) -> Evidence {
  is_set_back = @is_set_back(pulse)
  horizon = if is_set_back { pulse } else { pulse + wait }
  Evidence { pulse, previous_pulse: @shared_pulse, is_set_back, horizon }
}

fn Boot.go_on_from(edit self, shared_pulse: Time) {
  @shared_pulse = shared_pulse
  @latest_pulse = shared_pulse
  @has_jumped_back = false
  @was_resumed = false
}

// Returns whether the time has stepped back.
fn Series.add(edit self, at: Time) -> Bool {
  if @unconfirmed.size >= max_unconfirmed { @unconfirmed = [@latest] }
  @unconfirmed.push(at)
  @latest = max(@latest, at)
  at < @latest
}

// Whether the last unconfirmed marker can be taken as the last that happened.
fn Series.is_last_believed(self, evidence: Evidence, wait: Int) -> Bool {
  Evidence { pulse, previous_pulse, is_set_back, horizon } = evidence
  last = @unconfirmed.last() else return false

  // It's garbled, and takes effect at its place, unless it's from before the clock was set back.
  if last > horizon { return not is_set_back and last >= @before_set_back }

  earliest = if is_set_back { pulse - wait } else { max(previous_pulse, @confirmed) }
  last >= earliest and not @unconfirmed.any(at => last < at <= horizon)
}

// Once the clock is past `before_set_back`, that time counts again. The pulse that seemed to set
// the clock back may only have been garbled.
fn Series.restore_old_clock(edit self, pulse: Time) {
  if @before_set_back > pulse { return }
  @confirmed = max(@confirmed, @before_set_back)
  @latest = max(@latest, @before_set_back)
}

// Keeps only the latest time that the pulse allows.
fn Series.confirm(edit self, evidence: Evidence) {
  if @latest > evidence.horizon {
    @forget_after(evidence.horizon)
    @follows_pulses = true
  } else if @latest > @confirmed {
    @follows_pulses = false
  }

  if @follows_pulses { @latest = max(@latest, evidence.pulse) }
  @confirmed = @latest
  @unconfirmed.clear()
}

fn Series.forget_after(edit self, horizon: Int) {
  // An earlier pulse allowed this time, so it's from an older clock and isn't garbled.
  if @confirmed > horizon {
    @before_set_back = max(@before_set_back, @confirmed)
    @confirmed = 0
  }

  @unconfirmed.retain(at => at <= horizon)
  @latest = max(@confirmed, @unconfirmed.max() else 0)
}

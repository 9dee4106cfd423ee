// Follows how far one boot's markers have got on the device's clock, to notice those that step
// back. A marker alone can't show whether it's old or the one before it was garbled. A shared pulse
// can, since one that's resent is never paired again.
import ./input { Activity, Marker }
import ./units { Time }

// If no pulse is shared for this many markers, only the latest of their times is kept.
const max_recent = 1000

// How far a series of markers has got.
type Progress {
  latest: Time = 0,
  settled: Time = 0,        // `latest`, as of the last shared pulse
  recent: List<Time> = [],  // the times since then
  former: Time = 0,         // how far it had got before the clock was set back

  // Whether its true latest time is unknown, so that each shared pulse has to stand in for it.
  is_adrift: Bool = false,
}

pub type Order {
  wait: Int,  // in microseconds
  markers: Progress = Progress {},
  edges: [Progress; 3] = [Progress {}, Progress {}, Progress {}],  // for each activity
  shared_pulse: Time = 0,  // the last one
  latest_pulse: Time = 0,  // from that one on, shared or not
  has_jumped: Bool = false,  // whether it has gone back by over a wait since the last shared pulse
}

// How things stand at a shared pulse, once the wrong times are left aside.
pub data Verdict {
  was_overtaken: Bool,     // whether a marker is still ahead of the pulse
  is_in_order: [Bool; 3],  // for each activity's last edge since the shared pulse before
}

pub fn Order.new(wait: Int) -> Order { Order { wait } }

// Takes every marker, and returns whether an earlier line was ahead of it.
pub fn Order.add_marker(edit self, marker: Marker) -> Bool {
  if marker.mark is :pulse(_) { @latest_pulse = max(@latest_pulse, marker.at) }
  if @markers.latest - marker.at > @wait { @has_jumped = true }
  @markers.add(marker.at)
}

// Returns whether an earlier edge of the same activity was ahead of it.
pub fn Order.add_edge(edit self, activity: Activity, at: Time) -> Bool {
  edit progress = @edges[Int(activity)]
  progress.add(at) or @shared_pulse + @wait < at < progress.former
}

// Stops waiting for the times that this shared pulse shows to be wrong.
pub fn Order.settle(edit self, pulse: Time) -> Verdict {
  is_set_back = replace(edit @has_jumped, false) and pulse < @latest_pulse
  limit = if is_set_back { pulse } else { pulse + @wait }
  var is_in_order = [false; 3]
  for i, edit progress in @edges {
    progress.recall_former(pulse)
    earliest = if is_set_back { pulse - @wait } else { max(@shared_pulse, progress.settled) }
    is_in_order[i] = match progress.recent.last() {
      // It's garbled, and takes effect at its place, unless it's from before the clock was set
      // back.
      some(last) if last > limit => not is_set_back and last >= progress.former
      some(last) => last >= earliest and not progress.recent.any(at => last < at <= limit)
      none => false
    }

    progress.settle(pulse, limit)
  }

  @shared_pulse = pulse
  @latest_pulse = pulse
  @markers.settle(pulse, limit)
  Verdict { was_overtaken: pulse < @markers.latest, is_in_order }
}

// For when the log comes back to this boot. It may be a new one with the same number, whose next
// shared pulse then looks like a clock that was set back.
pub fn Order.resume(edit self) { @has_jumped = true }

fn Progress.add(edit self, at: Time) -> Bool {
  if @recent.size >= max_recent { @recent = [@latest] }
  @recent.push(at)
  @latest = max(@latest, at)
  at < @latest
}

// Once the clock is past the former time, that counts again. The pulse that seemed to set it back
// may only have been garbled.
fn Progress.recall_former(edit self, pulse: Time) {
  if @former > pulse { return }
  @settled = max(@settled, @former)
  @latest = max(@latest, @former)
}

// Forgets the times after `limit`.
fn Progress.settle(edit self, pulse: Time, limit: Int) {
  if @latest > limit {
    if @settled > limit { @former = max(@former, replace(edit @settled, 0)) }
    @recent.retain(at => at <= limit)
    @latest = max(@settled, @recent.max() else 0)
    @is_adrift = true
  } else if @latest > @settled {
    @is_adrift = false
  }

  if @is_adrift { @latest = max(@latest, pulse) }
  @settled = @latest
  @recent.clear()
}

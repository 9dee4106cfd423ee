// Moves the device's markers to the bench's clock, one window at a time. A window runs from one
// paired pulse to the next. If anything casts doubt on a window, none of its markers are placed.
import ./input { Activity, Edge, Marker }
import ./pulses { Entry }
import ./units { Time }

// A device whose clock has stopped could otherwise fill one window forever.
const max_window_edges = 100_000

pub type DriftPercent = Int where 1 <= it <= 50

// What happened on the device, in order.
pub type Event =
  | stretch(from: Time, to: Time)  // bench time in which nothing began or ended
  | edge(Edge)
  | unknown_time     // time passed here that can't be placed
  | doubt(Activity)  // it may have begun or ended unseen, which only its next edge can settle
  | restart

// One pulse, on both clocks.
data Anchor { device: Time, bench: Time }

data Window { opening: Anchor, edges: List<(Time, Edge)> = [] }

pub type Timeline {
  max_window: Int,  // in microseconds
  max_drift: DriftPercent,
  previous: Marker? = none,
  follows_damage: Bool = false,  // whether a damaged line has come since `previous`
  running: Set<Activity> = Set(),
  edge_times: [Time; 3] = [0; 3],  // each activity's last edge in this boot, on the device's clock
  window: Window? = none,
  events: List<Event> = [],
  pub readonly restarts: Int = 0,
  pub readonly rejected_windows: Int = 0,
}

pub fn Timeline.new(max_window: Duration, max_drift: DriftPercent) -> Timeline {
  Timeline { max_window: max_window.micros(), max_drift }
}

// Returns the events that have been settled since the last call.
pub fn Timeline.take_events(edit self) -> List<Event> { replace(edit @events, []) }

pub fn Timeline.add(edit self, entry: Entry) {
  :marker(marker, bench_time) = entry else return @add_damage()
  @check_clock(marker)
  @follows_damage = false
  if marker.mark is :edge(edge) {
    @add_edge(marker.at, edge)
  } else if bench_time is some(bench) {
    @add_anchor(Anchor { device: marker.at, bench })
  }
}

// Gives up on the markers that no pulse came after.
pub fn Timeline.finish(edit self) { @abandon_window() }

// The line could have been any marker.
fn Timeline.add_damage(edit self) {
  @reject_window()
  @doubt_all()
  @follows_damage = true
}

fn Timeline.doubt_all(edit self) {
  for activity in Activity.all { @events.push(:doubt(activity)) }
}

fn Timeline.check_clock(edit self, marker: Marker) {
  previous = replace(edit @previous, marker) else return
  if marker.boot != previous.boot {
    @reject_window()
    @running.clear()
    @edge_times = [0; 3]
    @restarts += 1
    @events.push(:restart)

    // The damaged line may have been the new boot's first.
    if @follows_damage { @doubt_all() }
  } else if marker.at < previous.at or @is_window_too_long(marker.at) {
    @reject_window()
  }
}

fn Timeline.is_window_too_long(self, now: Time) -> Bool {
  window = @window else return false
  now - window.opening.device > @max_window or window.edges.size >= max_window_edges
}

fn Timeline.add_edge(edit self, at: Time, edge: Edge) {
  // Two begins or two ends in a row mean that a marker was lost.
  is_expected = match edge {
    :begin(activity) => @running.add(activity)
    :end(activity) => @running.swap_remove(activity)
  }

  // If an activity's edges overtook each other, the last to come needn't be the last that happened.
  activity = edge.activity()
  was_overtaken = at < replace(edit @edge_times[Int(activity)], at)
  if not is_expected or was_overtaken { @reject_window() }
  if edit @window is some(window) { window.edges.push((at, edge)) } else { @add_unplaced(edge) }
  if was_overtaken { @events.push(:doubt(activity)) }
}

fn Timeline.add_anchor(edit self, closing: Anchor) {
  if @window is some(window) and clocks_agree(window.opening, closing, @max_drift) {
    var from = window.opening.bench
    for (at, edge) in window.edges {
      to = to_bench_time(at, window.opening, closing)
      @events.push(:stretch(from, to))
      @events.push(:edge(edge))
      from = to
    }

    @events.push(:stretch(from, closing.bench))
  } else {
    @reject_window()
  }

  @window = Window { opening: closing }
}

fn Timeline.reject_window(edit self) {
  if @window is not none { @rejected_windows += 1 }
  @abandon_window()
}

// The edges still say what's running once there's a good window again.
fn Timeline.abandon_window(edit self) {
  window = @window.take() else return
  @events.push(:unknown_time)
  for (_, edge) in window.edges { @add_unplaced(edge) }
}

fn Timeline.add_unplaced(edit self, edge: Edge) {
  @events.push(:edge(edge))
  @events.push(:unknown_time)
}

// More than drift means that the device's clock paused or jumped, or that a pulse was misread.
fn clocks_agree(opening: Anchor, closing: Anchor, max_drift: DriftPercent) -> Bool {
  on_bench = closing.bench - opening.bench
  on_device = closing.device - opening.device
  on_bench > 0 and (on_device - on_bench).abs() * 100 <= on_bench * max_drift
}

// Takes the drift to be steady between the two pulses, and rounds down.
fn to_bench_time(at: Time, opening: Anchor, closing: Anchor) -> Time {
  require opening.device <= at <= closing.device
  require opening.device < closing.device and opening.bench < closing.bench
  claim opening.bench <= result <= closing.bench
  claim if at == opening.device { result == opening.bench }
  claim if at == closing.device { result == closing.bench }

  scaled = i128(at - opening.device) * (closing.bench - opening.bench)
  opening.bench + Int(scaled / (closing.device - opening.device))
}

pub proof fn order_is_kept(earlier: Time, later: Time, opening: Anchor, closing: Anchor) {
  require opening.device <= earlier <= later <= closing.device
  require opening.device < closing.device and opening.bench < closing.bench
  claim to_bench_time(earlier, opening, closing) <= to_bench_time(later, opening, closing)
}

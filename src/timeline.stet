// Moves the device's markers to the bench's clock, one window at a time. A window runs from one
// paired pulse to the next. If anything casts doubt on a window, none of its markers are placed.
import ./input { Activity, Edge, Marker }
import ./order { Order }
import ./pulses { Entry }
import ./units { Time }

// A device whose clock has stopped could otherwise fill one window forever.
const max_window_edges = 100_000

pub type DriftPercent = Int where 1 <= it <= 50

// What happened on the device, in order.
pub type Event =
  | stretch(from: Time, to: Time)  // bench time in which nothing began or ended
  | edge(Edge)
  | unknown_time        // time passed here that can't be placed
  | doubt(Activity)     // it may have begun or ended unseen
  | trust(Activity)     // its last edge only seemed to step back, because an earlier time was wrong
  | lost_end(Activity)  // it's about to begin again, though no end was read
  | restart

// One pulse, on both clocks.
data Anchor { device: Time, bench: Time }

data Window { opening: Anchor, edges: List<(Time, Edge)> = [] }

pub type Timeline {
  max_window: Int,  // in microseconds
  max_drift: DriftPercent,
  last_boot: Int? = none,
  named: [Bool; 3] = [false; 3],  // whether each activity has had an edge, in any boot
  running: Set<Activity> = Set(),
  order: Order,

  // Whether each activity is in doubt only because its last edge may have been resent. The order's
  // verdict at the next shared pulse can lift that doubt, but not one about a damaged line.
  awaits_verdict: [Bool; 3] = [false; 3],
  window: Window? = none,
  pub readonly events: List<Event> = [],
  pub readonly restarts: Int = 0,
  pub readonly rejected_windows: Int = 0,
}
  claim every activity: Activity {
    if @awaits_verdict[Int(activity)] { @window is none }
  }

// Where the open window starts on the bench's clock, if there is one.
pub spec fn Timeline.opened_at(self) -> Time? { (try @window).opening.bench }

// The boot of the latest marker.
pub spec fn Timeline.boot(self) -> Int? { @last_boot }

pub spec fn Timeline.has_named(self, activity: Activity) -> Bool { @named[Int(activity)] }

pub spec fn Timeline.may_trust(self, activity: Activity) -> Bool { @awaits_verdict[Int(activity)] }

// Whether an edge of the activity is waiting for the next pulse.
pub spec fn Timeline.holds(self, activity: Activity) -> Bool {
  @window is some(window) and any held in window.edges { held.1.activity() == activity }
}

pub spec fn is_restart(boot: Int?, entry: Entry) -> Bool {
  boot is some(earlier) and entry is :marker(marker, _) and marker.boot != earlier
}

pub spec fn is_edge_of(entry: Entry, activity: Activity) -> Bool {
  entry is :marker(marker, _) and marker.mark is :edge(edge) and edge.activity() == activity
}

pub spec fn begins(event: Event, activity: Activity) -> Bool {
  event is :edge(:begin(begun, _)) and begun == activity
}

// Stretches that lead from `from` to `to` with no hole, and with an edge between each two.
pub spec fn are_placed(events: [Event], from: Time, to: Time) -> Bool {
  events.size % 2 == 1
    and events[0] is :stretch(first, _)
    and first == from
    and events[events.size - 1] is :stretch(_, last)
    and last == to
    and every i in 1..events.size {
      if i % 2 == 1 {
        events[i] is :edge(_)
      } else {
        events[i - 2] is :stretch(_, end) and events[i] is :stretch(start, _) and start == end
      }
    }
}

// No stretch, and unknown time straight after each edge.
pub spec fn are_unplaced(events: [Event]) -> Bool {
  every i in 0..events.size {
    events[i] is not :stretch(_, _)
      and if events[i] is :edge(_) { i + 1 < events.size and events[i + 1] is :unknown_time }
  }
}

// The events of a window that's given up on.
pub spec fn are_abandoned(events: [Event]) -> Bool {
  are_unplaced(events) and events.size > 0 and events[0] is :unknown_time
}

// Whether there's a doubt about the activity, with only other doubts after it.
spec fn ends_in_doubt(events: [Event], activity: Activity) -> Bool {
  any i in 0..events.size {
    events[i] == :doubt(activity) and every later in i..events.size { events[later] is :doubt(_) }
  }
}

pub fn Timeline.new(max_window: Duration, max_drift: DriftPercent) -> Timeline {
  Timeline { max_window: max_window.micros(), max_drift, order: Order(max_window.micros()) }
}

// Returns the events that have come up since the last call.
pub fn Timeline.take_events(edit self) -> List<Event> { replace(edit @events, []) }

pub fn Timeline.add(edit self, entry: Entry) {
  proved require @events.is_empty()

  // An open window stays open, is given up on, or is placed whole up to where the next one opens.
  claim if (old self).opened_at() is some(from) {
    (@events.is_empty() and @opened_at() == from)
      or are_abandoned(@events)
      or (@opened_at() is some(to) and are_placed(@events, from, to))
  } else {
    are_unplaced(@events)
  }

  // No window gets past a damaged line or a change of boot.
  claim @boot() == if entry is :marker(marker, _) { marker.boot } else { (old self).boot() }
  claim if entry is :damaged or is_restart((old self).boot(), entry) {
    ((old self).opened_at() is none or are_abandoned(@events))
      and every activity: Activity { not @holds(activity) }
  }

  claim every activity: Activity {
    @has_named(activity) == ((old self).has_named(activity) or is_edge_of(entry, activity))
  }

  // Doubt about each named activity is the last word about a damaged line.
  claim every activity: Activity {
    if entry is :damaged and @has_named(activity) {
      ends_in_doubt(@events, activity) and not @may_trust(activity)
    }
  }

  // A restart is passed on, and a sound line casts doubt only on its own activity.
  claim if is_restart((old self).boot(), entry) { @events.has(:restart) }
  claim every event in @events {
    if event is :doubt(activity) { entry is :damaged or is_edge_of(entry, activity) }
  }

  // No restart, edge, doubt, trust or lost end is made up.
  claim every event in @events {
    match event {
      :restart => is_restart((old self).boot(), entry)
      :edge(edge) => (old self).holds(edge.activity()) or is_edge_of(entry, edge.activity())
      :doubt(activity) => @has_named(activity)
      :trust(activity) => (old self).may_trust(activity)
      :lost_end(activity) =>
        is_edge_of(entry, activity) and not is_restart((old self).boot(), entry)
      else => true
    }
  }

  claim every activity: Activity {
    if @holds(activity) { (old self).holds(activity) or is_edge_of(entry, activity) }
  }

  claim every activity: Activity {
    if @may_trust(activity) {
      (old self).may_trust(activity) or is_edge_of(entry, activity)
    }
  }

  :marker(marker, bench_time) = entry else return @add_damage()
  @follow_boot(marker)
  @check_clock(marker)
  if marker.mark is :edge(edge) {
    @add_edge(marker.at, edge)
  } else if bench_time is some(bench) {
    @add_shared_pulse(Anchor { device: marker.at, bench })
  }
}

// Gives up on the markers that no pulse came after.
pub fn Timeline.finish(edit self) {
  proved require @events.is_empty()
  claim if (old self).opened_at() is none { @events.is_empty() } else { are_abandoned(@events) }
  claim every event in @events { event is not :doubt(_) }

  @abandon_window()
}

// The line could have been any marker.
fn Timeline.add_damage(edit self) {
  @reject_window()
  @awaits_verdict = [false; 3]
  @doubt_named()
}

// The others are taken as off. The device may never use them, and then no edge would end the doubt.
fn Timeline.doubt_named(edit self) {
  claim every activity: Activity {
    if @has_named(activity) { ends_in_doubt(@events, activity) }
  }

  claim @events.size >= old @events.size and every i, event in @events {
    if i < old @events.size {
      event == (old @events)[i]
    } else {
      event is :doubt(activity) and @has_named(activity)
    }
  }

  for activity in Activity.all {
    if @named[Int(activity)] { @events.push(:doubt(activity)) }
  }
}

// Carries out a restart if the boot has changed.
fn Timeline.follow_boot(edit self, marker: Marker) {
  proved require @events.is_empty()
  spec has_restarted = (old self).boot() is some(earlier) and marker.boot != earlier
  claim are_unplaced(@events) and @boot() == marker.boot
  claim if @window is none {
    old @window is none or are_abandoned(@events)
  } else {
    identical(@window, old @window) and @events.is_empty() and not has_restarted
  }

  claim if has_restarted { @events.last() is some(:restart) }
  claim every event in @events {
    event is :unknown_time
      or (event is :restart and has_restarted)
      or (event is :edge(edge) and (old self).holds(edge.activity()))
  }

  if @last_boot is some(boot) and marker.boot != boot {
    @reject_window()
    @running.clear()
    @awaits_verdict = [false; 3]
    @order.change_boot(from: boot, to: marker.boot)
    @restarts += 1
    @events.push(:restart)
  }

  @last_boot = marker.boot
}

// Rejects the open window if the marker is out of order, or too far on for it.
fn Timeline.check_clock(edit self, marker: Marker) {
  was_overtaken = @order.add_marker(marker)
  if was_overtaken or @is_window_too_long(marker.at) { @reject_window() }
}

fn Timeline.is_window_too_long(self, now: Time) -> Bool {
  window = @window else return false
  now - window.opening.device > @max_window or window.edges.size >= max_window_edges
}

fn Timeline.add_edge(edit self, at: Time, edge: Edge) {
  proved require are_unplaced(@events) and (@window is none or @events.is_empty())
  claim are_unplaced(@events)
  claim if @window is none {
    old @window is none or are_abandoned(@events)
  } else {
    @opened_at() == (old self).opened_at() and @events.is_empty()
  }

  claim every other: Activity {
    if @holds(other) { (old self).holds(other) or other == edge.activity() }
  }

  claim @events.size >= old @events.size and every i, event in @events {
    if i < old @events.size {
      event == (old @events)[i]
    } else {
      match event {
        :edge(added) => added == edge or (old self).holds(added.activity())
        :doubt(other) => other == edge.activity()
        :lost_end(other) => other == edge.activity() and (old @running).has(other)
        else => event is :unknown_time
      }
    }
  }

  activity = edge.activity()
  @named[Int(activity)] = true

  // Two begins or two ends in a row mean that a marker was lost.
  is_expected = match edge {
    :begin(_, _) => @running.add(activity)
    :end(_) => @running.swap_remove(activity)
  }

  // If an activity's edges overtook each other, the last to come needn't be the last that happened.
  may_be_resent = @order.add_edge(activity, at)
  if not is_expected or may_be_resent { @reject_window() }
  if not is_expected and edge is :begin(_, _) { @events.push(:lost_end(activity)) }
  if edit @window is some(window) { window.edges.push((at, edge)) } else { @add_unplaced(edge) }
  if may_be_resent { @events.push(:doubt(activity)) }
  @awaits_verdict[Int(activity)] = may_be_resent
}

fn Timeline.add_shared_pulse(edit self, pulse: Anchor) {
  verdict = @order.add_shared_pulse(pulse.device)
  @lift_doubts(verdict.is_believed)

  // A marker that overtook this pulse is already in the books, so a window can't start here.
  if verdict.was_overtaken { @rejected_windows += 1 } else { @add_anchor(pulse) }
}

fn Timeline.lift_doubts(edit self, is_believed: [Bool; 3]) {
  claim every activity: Activity { not @may_trust(activity) }
  claim if @window is not none { @events == old @events }
  claim @events.size >= old @events.size and every i, event in @events {
    if i < old @events.size {
      event == (old @events)[i]
    } else {
      event is :trust(activity) and (old self).may_trust(activity)
    }
  }

  for activity in Activity.all {
    if @awaits_verdict[Int(activity)] and is_believed[Int(activity)] {
      @events.push(:trust(activity))
    }
  }

  @awaits_verdict = [false; 3]
}

fn Timeline.add_anchor(edit self, closing: Anchor) {
  proved require every activity: Activity { not @may_trust(activity) }

  if @window is some(window) and clocks_agree(window.opening, closing, @max_drift) {
    @events.append(window.place(closing))
  } else {
    @reject_window()
  }

  @window = Window { opening: closing }
}

fn Window.place(self, closing: Anchor) -> List<Event> {
  claim are_placed(result, @opening.bench, closing.bench)

  // Each edge comes once, in order, and at its own time.
  claim result.size == 2 * @edges.size + 1
  claim every i in 0..result.size {
    if i % 2 == 1 {
      result[i] == :edge(@edges[i / 2].1)
        and result[i - 1] is :stretch(_, to)
        and to == to_bench_time(@edges[i / 2].0, @opening, closing)
    }
  }

  var events = List<Event>(), from = @opening.bench
  for done, (at, edge) in @edges {
    invariant events.size == 2 * done  // Each edge follows one stretch.

    to = to_bench_time(at, @opening, closing)
    events.push(:stretch(from, to))
    events.push(:edge(edge))
    from = to
  }

  events.push(:stretch(from, closing.bench))
  events
}

fn Timeline.reject_window(edit self) {
  if @window is not none { @rejected_windows += 1 }
  @abandon_window()
}

// The edges still say what's running once there's a good window again.
fn Timeline.abandon_window(edit self) {
  window = @window.take() else return
  @events.push(:unknown_time)
  for (_, edge) in window.edges { @add_unplaced(edge) }
}

fn Timeline.add_unplaced(edit self, edge: Edge) {
  @events.push(:edge(edge))
  @events.push(:unknown_time)
}

// More than drift means that the device's clock paused or jumped, or that a pulse was misread.
fn clocks_agree(opening: Anchor, closing: Anchor, max_drift: DriftPercent) -> Bool {
  on_bench = closing.bench - opening.bench
  on_device = closing.device - opening.device
  on_bench > 0 and (on_device - on_bench).abs() * 100 <= on_bench * max_drift
}

// Takes the drift to be steady between the two pulses, and rounds down.
fn to_bench_time(at: Time, opening: Anchor, closing: Anchor) -> Time {
  require opening.device <= at <= closing.device
  require opening.device < closing.device and opening.bench < closing.bench
  claim opening.bench <= result <= closing.bench
  claim if at == opening.device { result == opening.bench }
  claim if at == closing.device { result == closing.bench }

  scaled = i128(at - opening.device) * (closing.bench - opening.bench)
  opening.bench + Int(scaled / (closing.device - opening.device))
}

pub proof fn order_is_kept(earlier: Time, later: Time, opening: Anchor, closing: Anchor) {
  require opening.device <= earlier <= later <= closing.device
  require opening.device < closing.device and opening.bench < closing.bench
  claim to_bench_time(earlier, opening, closing) <= to_bench_time(later, opening, closing)
}

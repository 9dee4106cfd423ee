// Compares the worker with a model that knows what the device was really doing at each moment.
import random
import ./input { Activity }
import ./join { Settings }
import ./reports { Report, Status }
import ./session { Session }

const tick_us = 100
const ticks_per_pulse = 4
const longest_reading = 3  // in ticks

type Fault =
  | missing_reading
  | damaged_reading
  | restart
  | bench_misses_pulse
  | device_misses_pulse
  | damaged_pulse   // in the device's log
  | damaged_toggle  // the tick's first
  | lost_end        // a running activity begins again, and its end isn't in the log

// How long a tick takes on the device's clock. The two ends are more drift than is allowed.
type Pace = Int where 89 <= it <= 111

// A pulse, a restart or a lost end, and then the toggles happen as a tick starts.
data Tick {
  current: i8,
  extends_reading: Bool,
  pace: Pace,
  toggles: List<Activity>,
  fault: Fault?,
  fault_dice: u8,
  unended: Activity,  // whose end is lost
  kind_dice: u8,
}

// What this tick's begins give as their kind. A few kinds are common, and over 32 are rare.
fn Tick.kind(self) -> Text {
  common = ["", "text", "", "text", "", "text", "unnamed", "other"]
  if @kind_dice < 128 { common[Int(@kind_dice) % 8] } else { "K{@kind_dice}" }
}

fn Tick.has(self, fault: Fault) -> Bool { @fault == fault and @fault_dice % 3 == 1 }

fn Tick.is_measured(self) -> Bool { not (@has(:missing_reading) or @has(:damaged_reading)) }

fn Tick.damages_toggle(self, position: Int) -> Bool { position == 0 and @has(:damaged_toggle) }

fn Tick.loses_end(self, running: [Activity]) -> Bool { @has(:lost_end) and running.has(@unended) }

fn has_fault(ticks: [Tick], i: Int, fault: Fault) -> Bool {
  ticks.get(i) is some(tick) and tick.has(fault)
}

fn has_shared_pulse(ticks: [Tick], i: Int) -> Bool {
  misses: [Fault] = [:bench_misses_pulse, :device_misses_pulse, :damaged_pulse]
  i % ticks_per_pulse == 0 and not misses.any(fault => has_fault(ticks, i, fault))
}

fn has_damaged_pulse(ticks: [Tick], i: Int) -> Bool {
  i % ticks_per_pulse == 0 and has_fault(ticks, i, :damaged_pulse)
}

// The ticks at which each pair of neighboring shared pulses came.
fn windows(ticks: [Tick]) -> List<(Int, Int)> {
  pulses = List.filled_by(ticks.size + 1, i => i).filter(i => has_shared_pulse(ticks, i))
  List.filled_by(max(pulses.size - 1, 0), i => (pulses[i], pulses[i + 1]))
}

// Keeps the current steady within a reading, and the drift between two shared pulses. The logs
// couldn't show a change there, so no worker could be exact about one.
fn steadied(take ticks: List<Tick>) -> List<Tick> {
  var length = 0
  for i in 0..ticks.size {
    can_extend = 0 < length < longest_reading and ticks[i].is_measured()
    ticks[i].extends_reading = ticks[i].extends_reading and can_extend
    if ticks[i].extends_reading { ticks[i].current = ticks[i - 1].current } else { length = 0 }
    if ticks[i].is_measured() { length += 1 }
    if i > 0 and not has_shared_pulse(ticks, i) { ticks[i].pace = ticks[i - 1].pace }
  }

  ticks
}

// The lines that each side writes at a tick.
data Lines { bench: Text = "", device: Text = "" }

// The device's clock starts again at each boot.
fn write_lines(ticks: [Tick]) -> List<Lines> {
  var all = List<Lines>(), running = Set<Activity>(), boot = 1, device_time = 777
  var reading_start = 0
  for i in 0..=ticks.size {
    var lines = Lines {}
    if i % ticks_per_pulse == 0 {
      if not has_fault(ticks, i, :bench_misses_pulse) {
        lines.bench.add("pulse {i} {i * tick_us}\n")
      }

      if has_damaged_pulse(ticks, i) {
        lines.device.add("{boot} {device_time} pul\n")
      } else if not has_fault(ticks, i, :device_misses_pulse) {
        lines.device.add("{boot} {device_time} pulse {i}\n")
      }
    }

    if ticks.get(i) is some(tick) {
      if tick.has(:damaged_reading) { lines.bench.add("{i * tick_us} ? {tick.current}\n") }
      if not tick.extends_reading { reading_start = i * tick_us }
      if tick.is_measured() and ticks.get(i + 1)?.extends_reading != true {
        lines.bench.add("{reading_start} {(i + 1) * tick_us} {tick.current}\n")
      }

      if tick.has(:restart) {
        boot += 1
        device_time = 0
        running.clear()
      }

      if tick.loses_end(running.keys()) {
        lines.device.add("{boot} {device_time} begin {tick.unended.name} {tick.kind()}\n")
      }

      for position, activity in tick.toggles {
        is_begin = toggle(edit running, activity)
        name = if tick.damages_toggle(position) { "?" } else { "{activity.name}" }
        edge = if is_begin { "begin {name} {tick.kind()}" } else { "end {name}" }
        lines.device.add("{boot} {device_time} {edge}\n")
      }

      device_time += tick.pace
    }

    all.push(lines)
  }

  all
}

// The wait that markers need on top of their delay. That the bench missed a pulse only shows two
// pulses later.
fn ticks_to_settle(ticks: [Tick]) -> Int {
  longest = windows(ticks).map(((first, last)) => last - first).max() else 0
  has_misses = ticks.any(tick => tick.has(:bench_misses_pulse))
  longest_reading + if has_misses { 2 * longest } else { longest }
}

data Costly { start: Int, end: Int, kind: Text, charge: i128, mean: i128 }

data Output { status: Status, costly: List<Costly>, markers_used: Int, reports: List<Report> }

fn run_worker(
  ticks: [Tick],
  delay_ticks: Int,
  wait_ticks: Int,
  capacity: Int = 1000,
  wants_percentiles: Bool = true,
) -> Output {
  wait = 1us * (wait_ticks * tick_us)
  var state = Session(Settings {
    wait,
    report_interval: 10ms,
    capacity,
    costly: 150,
    max_drift: 10,
    wants_percentiles,
  })

  all = write_lines(ticks)
  for i in 0..all.size + delay_ticks {
    if all.get(i) is some(lines) { state.readings.receive(:bytes(lines.bench.bytes)) }
    if i == all.size - 1 { state.readings.receive(:end) }
    if all.get(i - delay_ticks) is some(lines) { state.markers.receive(:bytes(lines.device.bytes)) }
    _ = state.advance(is_device_quiet: true)
  }

  status = state.join.finish()
  earlier = state.join.take_reports()
  costly = earlier.filter_map(report => {
    :costly(turn) = report else return none
    start = turn.run.until - turn.run.duration
    kind = turn.kind.name()
    Costly { start, end: turn.run.until, kind, charge: turn.run.drawn.total(), mean: turn.mean }
  })

  Output { status, costly, markers_used: state.markers_used, reports: earlier + [:final(status)] }
}

// The lists are of the runs that belong in the kind's average.
data KindTruth { share: Int = 0, costs: List<Int> = [], lengths: List<Int> = [] }

data Truth {
  drawn: Map<Text, Int> = Map(),            // by payer's name, what each really drew
  charges: Map<Text, Int> = Map(),          // the same, as far as the logs can tell
  costs: Map<Activity, List<Int>> = Map(),  // of the runs that belong in each average
  costly: List<Costly> = [],
  kept_apart: Map<Activity, List<Text>> = Map(),
  by_kind: Map<(Activity, Text), KindTruth> = Map(),
}

// `paid` is what the run has added to its own activity's total.
data OpenRun {
  start: Int,
  kind: Text,
  cost: Int = 0,
  paid: Int = 0,
  has_damaged_line: Bool = false,
  is_unseen: Bool = false,  // whether it began before its boot's first sound line
}

fn Truth.see_sound_begin(edit self, activity: Activity, given: Str) {
  edit kept = @kept_apart.get_or_insert(activity, [])
  if given is not ("" | "unnamed" | "other") and kept.size < 32 { kept.push_unique(given) }
}

fn Truth.kind_of(self, activity: Activity, given: Str) -> Text {
  if given is "" | "unnamed" { return "unnamed" }
  if @kept_apart.get(activity) is some(kept) and kept.has(given) { given } else { "other" }
}

fn Truth.add_share(edit self, activity: Activity, kind: Str, charge: Int) {
  @by_kind.get_or_insert((activity, kind), KindTruth {}).share += charge
}

fn Truth.add_run(edit self, activity: Activity, run: OpenRun, end: Int) {
  edit alike = @by_kind.get_or_insert((activity, run.kind), KindTruth {})
  earlier = alike.costs
  if activity is :turn and earlier.size >= 10 {
    mean = earlier.sum() / earlier.size
    if mean > 0 and 2 * run.cost > 3 * mean {
      @costly.push(Costly { start: run.start, end, kind: run.kind, charge: run.cost, mean })
    }
  }

  alike.costs.push(run.cost)
  alike.lengths.push(end - run.start)
  @costs.get_or_insert(activity, []).push(run.cost)
}

// Returns whether the activity is now running.
fn toggle(edit running: Set<Activity>, activity: Activity) -> Bool {
  not running.swap_remove(activity) and running.add(activity)
}

// For each tick, whether the log has a damaged line, or a second begin or end in a row.
fn visible_damage(ticks: [Tick]) -> List<Bool> {
  var shows = List<Bool>(), running = Set<Activity>(), out_of_step = Set<Activity>()
  for i, tick in ticks {
    shows.push(has_damaged_pulse(ticks, i))
    if tick.has(:restart) {
      running.clear()
      out_of_step.clear()
    }

    if tick.loses_end(running.keys()) and not out_of_step.swap_remove(tick.unended) {
      shows[i] = true
    }

    for position, activity in tick.toggles {
      _ = toggle(edit running, activity)
      if tick.damages_toggle(position) {
        _ = toggle(edit out_of_step, activity)
        shows[i] = true
      } else if out_of_step.swap_remove(activity) {
        shows[i] = true
      }
    }
  }

  shows
}

// For each tick, whether the logs say where it lies on both clocks.
fn placeable(ticks: [Tick]) -> List<Bool> {
  var is_placed = List.filled(ticks.size, false)
  shows_damage = visible_damage(ticks)
  for (first, last) in windows(ticks) {
    is_sound = ticks[first..last].all(tick => 90 <= tick.pace <= 110 and not tick.has(:restart))
      and not shows_damage[first..last].has(true)
    for i in first..last { is_placed[i] = is_sound }
  }

  is_placed
}

fn payers_of(running: [Activity]) -> List<Text> {
  names = running.filter(activity => activity is not :turn).map(activity => "{activity.name}")
  if names.is_empty() {
    [if running.has(:turn) { "turn" } else { "idle" }]
  } else {
    names.sorted()
  }
}

// Whether the same ones would pay if the log were wrong about an activity that's in doubt.
fn are_payers_certain(running: [Activity], doubted: Set<Activity>) -> Bool {
  doubted.all(activity => {
    var otherwise = Set.of(running)
    _ = toggle(edit otherwise, activity)
    payers_of(otherwise.keys()) == payers_of(running)
  })
}

// Sees all that the device does, and also what its log fails to say.
data Observer {
  truth: Truth = Truth {},
  now: Int = 0,
  open: Map<Activity, OpenRun> = Map(),
  spoiled: Set<Activity> = Set(),
  named: Set<Activity> = Set(),  // by a sound line, in any boot
  doubted: Set<Activity> = Set(),
  is_boot_unseen: Bool = false,  // whether no sound line has come since a restart
}

fn Observer.see_damage(edit self) {
  @doubted.add_all(@named)
  for _, edit run in @open { run.has_damaged_line = true }
}

fn Observer.see_restart(edit self) {
  @open.clear()
  @is_boot_unseen = true
}

// A restart ends all doubt as soon as it shows.
fn Observer.see_sound_line(edit self) {
  if not replace(edit @is_boot_unseen, false) { return }
  @doubted.clear()
  for _, edit run in @open { run.is_unseen = true }
}

fn Observer.see_toggle(edit self, activity: Activity, given: Str, is_placed: Bool) {
  @doubted.swap_remove(activity)
  if @open.swap_remove(activity) is some(run) {
    if is_placed and not @spoiled.has(activity) { @truth.add_run(activity, run, @now) }
  } else {
    @open[activity] = OpenRun { start: @now, kind: @truth.kind_of(activity, given) }
    @spoiled.swap_remove(activity)
    if activity is not :turn and @doubted.any(other => other is not :turn) {
      @spoiled.add(activity)
    }
  }
}

fn Observer.see_second_begin(edit self, activity: Activity, given: Str, is_placed: Bool) {
  if @open.swap_remove(activity) is some(run) and not run.has_damaged_line {
    @truth.charges.get_or_insert(activity.name, 0) -= run.paid
    @truth.charges.get_or_insert("unknown", 0) += run.paid
    @truth.add_share(activity, run.kind, -run.paid)
  }

  @see_sound_line()
  @truth.see_sound_begin(activity, given)
  @see_toggle(activity, given, is_placed)
  @named.add(activity)
}

fn Observer.see_charge(edit self, charge: Int, is_placed: Bool) {
  // These are the exceptions to rule 4: others pay for an activity that no sound line has named,
  // and for a run that began before its boot's first sound line.
  running = @open.keys().filter(activity => @named.has(activity) and not @open[activity].is_unseen)
  payers = payers_of(running)
  is_known = is_placed and are_payers_certain(running, @doubted)
  for payer in payers {
    @truth.drawn.get_or_insert(payer, 0) += charge / payers.size
    @truth.charges.get_or_insert(if is_known { payer } else { "unknown" }, 0) += charge
      / payers.size
  }

  for activity in running {
    @open[activity].cost += if activity is :turn { charge } else { charge / payers.size }
    if is_known and payers.has(activity.name) {
      @open[activity].paid += charge / payers.size
      @truth.add_share(activity, @open[activity].kind, charge / payers.size)
    }
  }
}

fn work_out(ticks: [Tick]) -> Truth {
  var observer = Observer {}
  is_placed = placeable(ticks)
  for i, tick in ticks {
    observer.now = i * tick_us
    if has_damaged_pulse(ticks, i) {
      observer.see_damage()
    } else if i % ticks_per_pulse == 0 and not tick.has(:device_misses_pulse) {
      observer.see_sound_line()
    }

    if tick.has(:restart) { observer.see_restart() }
    if tick.loses_end(observer.open.keys()) {
      observer.see_second_begin(tick.unended, tick.kind(), is_placed[i])
    }

    for position, activity in tick.toggles {
      if not tick.damages_toggle(position) { observer.see_sound_line() }
      if not observer.open.has(activity) and not tick.damages_toggle(position) {
        observer.truth.see_sound_begin(activity, tick.kind())
      }

      observer.see_toggle(activity, tick.kind(), is_placed[i])
      if tick.damages_toggle(position) {
        observer.see_damage()
      } else {
        observer.named.add(activity)
      }
    }

    if not (is_placed[i] and tick.is_measured()) { observer.spoiled.extend(observer.open.keys()) }
    if tick.is_measured() {
      observer.see_charge(Int(tick.current) * tick_us, is_placed[i])
    }
  }

  observer.truth
}

fn Truth.charge(self, payer: Str) -> Int { @charges.get(payer) else 0 }

fn Truth.costs_of(self, activity: Activity) -> List<Int> { @costs.get(activity) else [] }

// The kind of each run that these lines show, averaged or not.
fn Truth.logged_runs(self, activity: Activity, log: [Str]) -> List<Text> {
  var runs = List<Text>(), begun_in_boot = ""
  for line in log {
    words = line.words().list()
    if words.get(3) != activity.name { continue }
    if words[2] == "begin" {
      runs.push(@kind_of(activity, words.get(4) else ""))
      begun_in_boot = words[0]
    } else if replace(edit begun_in_boot, "") != words[0] {
      runs.push("unnamed")
    }
  }

  runs
}

fn mean_of(values: [Int]) -> Int { values.sum().floor_div(values.size) }

fn to_three_digits(cost: Int) -> Int {
  digits = "{cost.abs()}".size
  cost - cost.floor_mod(10.pow(max(digits - 3, 0)))
}

fn percentile_fields(costs: [Int]) -> Text {
  rising = costs.sorted()
  [50, 95, 99]
    .map(percent => {
      place = (percent * costs.size + 99) / 100
      " p{percent}_pc={to_three_digits(rising[place - 1])}"
    })
    .join("")
}

// `log` is the part of the device's log that was read before the run ended.
fn Truth.final_kind_lines(self, at: Int, activity: Activity, log: [Str]) -> List<Text> {
  runs = @logged_runs(activity, log)
  if runs.all(kind => kind == "unnamed") { return [] }
  Set.of(runs).keys().sorted().map(kind => {
    KindTruth { share, costs, lengths } = (@by_kind.get((activity, kind)) else KindTruth {})
    var line = "kind at_us={at} activity={activity.name} kind={kind} count={costs.size}"
    line.add(" left_out={runs.count(logged => logged == kind) - costs.size} share_pc={share}")
    if (costs.min(), costs.max()) is (some(lowest), some(highest)) {
      line.add(" mean_pc={mean_of(costs)} min_pc={lowest} max_pc={highest}")
      line.add(" recent_pc={mean_of(costs.last_items(20))} mean_us={mean_of(lengths)}")
      line.add(percentile_fields(costs))
    }

    line
  })
}

// A run ends once the bench's last pulse is paired, so a second begin after that may go unread.
fn without_last_losses(take ticks: List<Tick>) -> List<Tick> {
  last_pulse = windows(ticks).last()?.1 else 0
  for edit tick in ticks[last_pulse..] {
    if tick.has(:lost_end) { tick.fault = none }
  }

  ticks
}

fn expect_exact(pattern: [Tick], lateness: u8) {
  ticks = without_last_losses(steadied(pattern))
  truth = work_out(ticks)
  delay = Int(lateness) % 25
  Output { status, costly, markers_used, .. } =
    run_worker(ticks, delay, delay + ticks_to_settle(ticks))
  expect status.measured == truth.charges.values().sum()
  expect status.shares.turn == truth.charge("turn") and status.shares.idle == truth.charge("idle")
  expect status.shares.refresh == truth.charge("refresh")
  expect status.shares.radio == truth.charge("radio")
  expect status.shares.unknown == truth.charge("unknown")
  expect costly == truth.costly
  for tracker in status.trackers {
    costs = truth.costs_of(tracker.activity)
    expect tracker.average.count == costs.size and tracker.average.total == costs.sum()
  }

  log = write_lines(ticks).map(lines => lines.device).join("")
  log_lines = log.lines()
  report = Report.final(status).lines()
  expect report.lines().filter(line => line.starts_with("kind ")).map(line => copy line)
    == Activity.all.flat_map(activity => {
      truth.final_kind_lines(status.at, activity, log_lines[..markers_used])
    })

  averages = report.lines().filter(line => line.starts_with("average "))
  for i, activity in Activity.all {
    costs = truth.costs_of(activity)
    if costs.is_empty() { continue }
    figures = " mean_pc={mean_of(costs)}{percentile_fields(costs)}"
    expect averages[i].trim_suffix(" in_doubt=1").ends_with(figures)
  }
}

fn expect_safe_under_pressure(pattern: [Tick], lateness: u8) {
  ticks = steadied(pattern)

  // A pulse that's too late to pair makes one window of two, whose drifts may then even out.
  truth = work_out(ticks.map(tick => Tick { ..tick, pace: 100 }))
  status = run_worker(ticks, Int(lateness) % 50, 30, capacity: 8).status
  expect status.shares.total() == truth.charges.values().sum() and status.waiting == 0
  for tracker in status.trackers {
    expect tracker.average.count <= truth.costs_of(tracker.activity).size
  }
}

// This doesn't depend on any rule about what's unknown.
fn expect_nobody_overcharged(pattern: [Tick], lateness: u8) {
  // The battery only discharges. The drift is steady, since any pulse may be too late to pair.
  ticks = steadied(pattern.map(tick => Tick {
    ..tick,
    pace: 107,
    current: i8(Int(tick.current).abs() / 2 + 1),
  }))

  drawn = work_out(ticks).drawn
  shares = run_worker(ticks, Int(lateness) % 50, 30).status.shares
  expect shares.turn <= (drawn.get("turn") else 0) and shares.idle <= (drawn.get("idle") else 0)
  expect shares.refresh <= (drawn.get("refresh") else 0)
  expect shares.radio <= (drawn.get("radio") else 0)
}

test "shares and averages are the true ones, however late the markers are within the wait" (
  pattern: List<Tick>,
  lateness: u8,
) {
  expect_exact(pattern + pattern + pattern, lateness)
}

test "under pressure and with markers too late, the total holds and no bad run is averaged" (
  pattern: List<Tick>,
  lateness: u8,
) {
  expect_safe_under_pressure(pattern + pattern + pattern, lateness)
}

test "nobody is charged more than it really drew, however damaged or late the log is" (
  pattern: List<Tick>,
  lateness: u8,
) {
  expect_nobody_overcharged(pattern + pattern + pattern, lateness)
}

// Generated lists are too short and too full of faults to get past the first ten page turns.
fn long_run(seed: u64) -> List<Tick> {
  var rng = random.new(seed)
  List.filled_by(800, _ => Tick {
    current: i8(rng.between(-10, 100)),
    extends_reading: rng.chance(0.5),
    pace: rng.between(89, 111),
    toggles: rng.sample(Activity.all, rng.below(3)),
    fault: if rng.chance(0.06) { rng.choice(Fault.all) } else { none },
    fault_dice: 1,
    unended: Activity.all[rng.below(3)],
    kind_dice: u8(rng.below(256)),
  })
}

test "a long run with few faults has the true shares, averages and costly turns" (
  seed: u64,
  lateness: u8,
) {
  ticks = long_run(seed)
  expect_exact(ticks, lateness)
  expect_safe_under_pressure(ticks, lateness)
  expect_nobody_overcharged(ticks, lateness)
}

test "shares and averages are the true ones with damaged lines on either side of each restart" (
  seed: u64,
  lateness: u8,
) {
  var ticks = copy long_run(seed)[..200]
  for i in 20..ticks.size - 1 by 21 {
    ticks[i - 1].fault = :damaged_toggle
    ticks[i].fault = :restart
    ticks[i + 1].fault = :damaged_toggle
  }

  expect_exact(ticks, lateness)
  expect_nobody_overcharged(ticks, lateness)
}

test "long runs do have costly turns, unknown charge and runs of every activity" {
  truth = work_out(steadied(long_run(each(1, 2, 3))))
  expect not truth.costly.is_empty() and truth.charge("unknown") > 0
  expect Activity.all.all(activity => truth.costs_of(activity).size > 10)
}

test "long runs do have too many kinds, and costly turns of several" {
  truth = work_out(steadied(long_run(each(1, 2, 3))))
  expect truth.kept_apart.values().map(kept => kept.size) == [32, 32, 32]
  expect Set.of(truth.costly.map(turn => turn.kind)).size > 1
}

// Also checks that the line has all three, in rising order, if it should have any.
fn without_percentiles(line: Str) -> Text {
  if not line.contains(" count=") or line.contains(" count=0 ") { return line }
  var words = line.words().list()
  end = if words.last() == "in_doubt=1" { words.size - 1 } else { words.size }
  var figures = List<Int>()
  for i, name in ["p50_pc=", "p95_pc=", "p99_pc="] {
    figures.push(words[end - 3 + i].strip_prefix(name)?.to_int() else panic("a field is missing"))
  }

  expect figures.is_sorted()
  words.remove_range(end - 3, end)
  words.join(" ")
}

test "--percentiles only adds its three fields, to every report" (seed: u64, lateness: u8) {
  ticks = steadied(long_run(seed)[..300])
  delay = Int(lateness) % 25
  plain = run_worker(ticks, delay, 40, wants_percentiles: false).reports
  extended = run_worker(ticks, delay, 40).reports
  expect extended.size == plain.size and plain.any(report => report is :running(_))
  for i, report in extended {
    text = report.lines()
    expect text.lines().map(without_percentiles).join("\n") + "\n" == plain[i].lines()
  }
}

// Each moves its clock or its number by a little, which may be backward.
type Noise =
  | reading(gap: i8, length: u8, current: i32)
  | bench_pulse(step: i8, offset: i8)
  | device_pulse(step: i8, offset: i8)
  | edge(begins: Bool, Activity, kind: u8, offset: i8)
  | restart
  | garbage(List<u8>)

test "the books balance whatever the two sides write" (noise: List<Noise>) {
  var state = Session(Settings {
    wait: 500us,
    report_interval: 50us,
    capacity: 8,
    costly: 100,
    max_drift: 50,
  })

  var now = 1000, bench_number = 0, device_number = 0, boot = 0, measured = 0
  for item in noise + noise + noise {
    var bench = "", device = List<u8>()
    match item {
      :reading(gap, length, current) => {
        start = now + max(Int(gap), 0)
        now = start + Int(length) + 1
        measured += (now - start) * Int(current)
        bench = "{start} {now} {current}\n"
      }
      :bench_pulse(step, offset) => {
        bench_number += 1 + Int(step) % 3
        bench = "pulse {bench_number} {now + Int(offset)}\n"
      }
      :device_pulse(step, offset) => {
        device_number += 1 + Int(step) % 3
        device.extend("{boot} {now + Int(offset)} pulse {device_number}\n")
      }
      :edge(begins, activity, kind, offset) => {
        name = ["", "a", "b"][Int(kind) % 3]
        edge = if begins { "begin {activity.name} {name}" } else { "end {activity.name}" }
        device.extend("{boot} {now + Int(offset)} {edge}\n")
      }
      :restart => boot += 1
      :garbage(bytes) => device = bytes
    }

    state.readings.receive(:bytes(bench.bytes))
    state.markers.receive(:bytes(device))
    _ = state.advance(is_device_quiet: true)
    for report in state.join.take_reports() {
      if report is :running(status) {
        expect status.shares.total() + status.waiting == status.measured
        for tracker in status.trackers {
          expect tracker.tallies.sum(one => one.share) == status.shares.paid_by(tracker.activity)
        }
      }
    }
  }

  expect state.join.finish().shares.total() == measured
}

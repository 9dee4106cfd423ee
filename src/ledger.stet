// The books: every reading goes in, waits in the buffer, and comes out as someone's share.
import ./buffer { Buffer, Capacity }
import ./histogram { Histogram }
import ./input { Activity, Reading }
import ./kinds { Kind }
import ./shares { Running, Shares, share_of, sum_of }
import ./timeline { Event, begins }
import ./tracker { Run, Tracker }
import ./units { Charge, Time }

// The runs of one kind of an activity, or with no kind, all of its runs.
pub data Group { activity: Activity, kind: Kind? = none }

pub type Ledger {
  pub readonly buffer: Buffer,
  pub readonly measured: Charge = 0,
  pub readonly shares: Shares = Shares {},
  shares_at_begin: [Shares; 3] = [Shares {}; 3],  // as they were at each activity's latest begin
  pub readonly trackers: [Tracker; 3] = [Tracker(:turn), Tracker(:refresh), Tracker(:radio)],
  pub readonly keeps_histograms: Bool,
  pub readonly histograms: Map<Group, Histogram> = Map(),  // of the costs of averaged runs
  pub readonly readings: ProofOnly<List<Reading>> = proof_only([]),  // all that were ever added
}
  // Every picocoulomb is in exactly one share, or is still waiting.
  claim @measured == sum_of(@shares) + @buffer.charge
  claim every activity: Activity { @trackers[Int(activity)].activity == activity }

  // An activity's share is divided exactly among its kinds.
  claim every activity: Activity {
    share_of(@shares, activity) == @trackers[Int(activity)].kinds_share()
  }

  // An activity's percentiles cover the costs that its mean does.
  claim every activity: Activity {
    if @keeps_histograms {
      costs_in(@histograms, Group { activity }).size == @trackers[Int(activity)].average.count
        and costs_in(@histograms, Group { activity }).sum()
          == @trackers[Int(activity)].average.total
    }
  }

  // Neither the buffer nor an unspoiled run has a microsecond that the bench didn't measure.
  claim every time: Int {
    if @buffer.covers(time) { was_measured(@readings, time) }
  }
  claim every activity: Activity {
    if @trackers[Int(activity)].state is :running(run) {
      every time in run.until - run.duration..run.until { was_measured(@readings, time) }
    }
  }

pub spec fn costs_in(histograms: Map<Group, Histogram>, group: Group) -> [Charge] {
  if histograms.get(group) is some(found) { found.costs } else { [] }
}

spec fn was_measured(readings: [Reading], time: Int) -> Bool {
  any reading in readings { reading.start <= time < reading.end }
}

pub fn Ledger.new(capacity: Capacity, keeps_histograms: Bool = false) -> Ledger {
  Ledger { buffer: Buffer(capacity), keeps_histograms }
}

pub fn Ledger.tracker(self, activity: Activity) -> read Tracker { @trackers[Int(activity)] }

pub spec fn Ledger.is_unspoiled(self, activity: Activity) -> Bool {
  @tracker(activity).state is :running(_)
}

// Whether a stretch from `time` would leave no hole in any unspoiled run.
pub spec fn Ledger.can_go_on_from(self, time: Time) -> Bool {
  every activity: Activity {
    if @tracker(activity).state is :running(run) { run == Run {} or run.until == time }
  }
}

pub spec fn Ledger.doubts(self, activity: Activity) -> Bool { @tracker(activity).is_in_doubt }

pub fn Ledger.add_reading(edit self, reading: Reading) {
  proved require @buffer.lies_within(0, reading.start)
  claim @buffer.lies_within(0, reading.end)
  claim @readings == old @readings + [reading]
  claim identical(@trackers, old @trackers)
  claim every time: Int {
    if @buffer.covers(time) {
      (old @buffer).covers(time) or reading.start <= time < reading.end
    }
  }

  @measured += reading.charge()
  @buffer.add(reading)
  @readings = proof_only(@readings + [reading])
}

// Stops waiting for markers about anything before `time`.
pub fn Ledger.give_up_before(edit self, time: Time) {
  claim @buffer.lies_within(time, units.end_of_time)
  claim every first: Int, last: Int {
    if (old @buffer).lies_within(first, last) { @buffer.lies_within(first, last) }
  }

  claim identical(@trackers, old @trackers)
  claim @shares == Shares { ..old @shares, unknown: @shares.unknown }
  claim every other: Int {
    if @buffer.covers(other) { (old @buffer).covers(other) }
  }

  @shares.unknown += @buffer.remove_before(time)
}

// Stops waiting for markers about the readings that this one contradicts.
pub fn Ledger.give_up_overlapping(edit self, refused: Reading) {
  @shares.unknown += @buffer.remove_overlapping(refused.start, refused.end)
}

// Returns the run that this event ended, if it went into an average.
pub fn Ledger.apply(edit self, event: Event) -> Run? {
  proved require if event is :stretch(from, _) { @can_go_on_from(from) }
  claim @readings == old @readings
  claim every first: Int, last: Int {
    if (old @buffer).lies_within(first, last) { @buffer.lies_within(first, last) }
  }

  // An unspoiled run spans exactly the stretches since its begin.
  claim every activity: Activity {
    if @tracker(activity).state is :running(run) {
      if begins(event, activity) {
        run == Run {}
      } else {
        (old self).tracker(activity).state is :running(earlier)
          and if event is :stretch(from, to) {
            run.until == to and run.duration == earlier.duration + to - from
          } else {
            run == earlier
          }
      }
    }
  }

  // An average changes only at the end of a run that's still unspoiled, and then by that run.
  claim every activity: Activity {
    if event == :edge(:end(activity)) and (old self).tracker(activity).state is :running(run) {
      @tracker(activity).average.count == (old self).tracker(activity).average.count + 1
        and @tracker(activity).average.total
          == (old self).tracker(activity).average.total + run.drawn.cost_of(activity)
    } else {
      @tracker(activity).average == (old self).tracker(activity).average
    }
  }

  // That run's cost is added for its activity and for its own kind, and no other cost ever is.
  claim every group: Group {
    costs_in(@histograms, group)
      == if @keeps_histograms
          and event == :edge(:end(group.activity))
          and (old self).tracker(group.activity).state is :running(run)
          and (group.kind is none
            or group.kind == (old self).tracker(group.activity).tally().kind) {
              costs_in(old @histograms, group) + [run.drawn.cost_of(group.activity)]
            } else {
              costs_in(old @histograms, group)
            }
  }

  // A run has the kind of its begin for as long as it goes on.
  claim if event is :edge(:begin(activity, kind)) {
    @tracker(activity).tally().kind
      == if (old self).tracker(activity).has_place_for(kind) { kind } else { kinds.other }
  }

  claim every activity: Activity {
    if @tracker(activity).is_running() and not begins(event, activity) {
      @tracker(activity).current == (old self).tracker(activity).current
    }
  }

  // No run touches another kind's figures, and one that's left out touches none of its own costs.
  claim every activity: Activity {
    @tracker(activity).spares_other_kinds((old self).tracker(activity))
  }

  claim every activity: Activity {
    (event == :edge(:end(activity)) and (old self).is_unspoiled(activity))
      or @tracker(activity).keeps_costs((old self).tracker(activity))
  }

  // Only a new begin makes up for a spoiled run.
  claim every activity: Activity {
    if @is_unspoiled(activity) and not begins(event, activity) { (old self).is_unspoiled(activity) }
  }

  // No run gets past a restart, unknown time or a missing reading unspoiled.
  claim every activity: Activity {
    if @is_unspoiled(activity) {
      event is not (:restart | :unknown_time)
        and if event is :stretch(from, to) {
          every time in from..to { (old @buffer).covers(time) }
        }
    }
  }

  claim every time: Int {
    if @buffer.covers(time) { (old @buffer).covers(time) }
  }

  // An activity that isn't running is charged nothing.
  claim (old self).tracker(:turn).is_running() or @shares.turn == old @shares.turn
  claim (old self).tracker(:refresh).is_running() or @shares.refresh == old @shares.refresh
  claim (old self).tracker(:radio).is_running() or @shares.radio == old @shares.radio

  // A lost end moves all that its run was given to unknown, unless a damaged line may have been
  // that end. It touches nobody else's charge.
  claim every activity: Activity {
    @shares_at_begin[Int(activity)]
      == if begins(event, activity) { @shares } else { old @shares_at_begin[Int(activity)] }
  }

  claim if event is :lost_end(lost) {
    @measured == old @measured
      and @buffer.charge == old @buffer.charge
      and @shares.idle == old @shares.idle
      and every activity: Activity {
        if activity == lost
            and (old self).tracker(lost).is_running()
            and not (old self).doubts(lost) {
          share_of(@shares, activity) == share_of(@shares_at_begin[Int(activity)], activity)
        } else {
          share_of(@shares, activity) == share_of(old @shares, activity)
        }
      }
  }

  claim if event is not (:stretch(_, _) | :lost_end(_)) { @shares == old @shares }

  // Nobody is charged for what an activity that's in doubt could have to pay.
  claim if (old self).doubts(:turn) {
    @shares.turn == old @shares.turn and @shares.idle == old @shares.idle
  }

  claim if ((old self).doubts(:refresh) or (old self).doubts(:radio))
      and event is not :lost_end(_) {
    @shares == Shares { ..old @shares, unknown: @shares.unknown }
  }

  // Only the activity's own edge, trust in that edge, or a restart ends a doubt.
  claim every activity: Activity {
    @doubts(activity) == match event {
      :doubt(doubted) if doubted == activity => true
      :edge(:begin(named, _) | :end(named)) if named == activity => false
      :trust(trusted) if trusted == activity => false
      :restart => false
      else => (old self).doubts(activity)
    }
  }

  match event {
    :stretch(from, to) => @assign_stretch(from, to)
    :edge(:begin(activity, kind)) => {
      @shares_at_begin[Int(activity)] = @shares
      @trackers[Int(activity)].begin(kind)
    }
    :edge(:end(activity)) => return @end_run(activity)
    :unknown_time => for done, edit each_tracker in @trackers {
      invariant every i in 0..done { @trackers[i].state is not :running(_) }

      each_tracker.spoil()
    }
    :doubt(activity) => @trackers[Int(activity)].doubt()
    :trust(activity) => @trackers[Int(activity)].trust()
    :lost_end(activity) => if @tracker(activity).belief() == true {
      moved = @shares.take_back(activity, @shares_at_begin[Int(activity)])
      @trackers[Int(activity)].add_to_share(-moved)
    }
    :restart => for done, edit each_tracker in @trackers {
      invariant every i in 0..done { @trackers[i].state is :stopped }
      invariant every i in 0..done { not @trackers[i].is_in_doubt }

      each_tracker.confirm_off()
    }
  }

  none
}

fn Ledger.end_run(edit self, activity: Activity) -> Run? {
  kind = @tracker(activity).tally().kind
  run = try @trackers[Int(activity)].end()
  if @keeps_histograms {
    cost = run.drawn.cost_of(activity)
    @histograms.get_or_insert(Group { activity }, Histogram()).add(cost)
    @histograms.get_or_insert(Group { activity, kind }, Histogram()).add(cost)
  }

  run
}

// Moves a stretch's charge out of the buffer, to whoever was running.
fn Ledger.assign_stretch(edit self, from: Time, to: Time) {
  proved require @can_go_on_from(from)
  claim every first: Int, last: Int {
    if (old @buffer).lies_within(first, last) { @buffer.lies_within(first, last) }
  }

  claim every time: Int {
    if @buffer.covers(time) { (old @buffer).covers(time) }
  }

  claim every activity: Activity {
    if @tracker(activity).state is :running(run) {
      (old self).tracker(activity).state is :running(earlier)
        and run.until == to
        and run.duration == earlier.duration + to - from
        and every time in from..to { (old @buffer).covers(time) }
    }
  }

  claim every activity: Activity {
    @tracker(activity).spares_other_kinds((old self).tracker(activity))
      and @tracker(activity).keeps_costs((old self).tracker(activity))
  }

  // Only an activity that's known to be running pays.
  claim every activity: Activity {
    (old self).tracker(activity).belief() == true
      or share_of(@shares, activity) == share_of(old @shares, activity)
  }

  // What an activity that's in doubt could have to pay is unknown, and the doubt stays.
  claim if (old self).doubts(:turn) { @shares.idle == old @shares.idle }
  claim if (old self).doubts(:refresh) or (old self).doubts(:radio) {
    @shares == Shares { ..old @shares, unknown: @shares.unknown }
  }

  claim every activity: Activity { @doubts(activity) == (old self).doubts(activity) }

  running = Running {
    turn: @tracker(:turn).belief(),
    refresh: @tracker(:refresh).belief(),
    radio: @tracker(:radio).belief(),
  }

  portion = @buffer.remove_stretch(from, to)
  drawn = shares.divide(portion.inside, running)
  @shares = @shares.plus(drawn)
  @shares.unknown += portion.unplaced
  for edit each_tracker in @trackers {
    each_tracker.add_to_share(drawn.paid_by(each_tracker.activity))
    if portion.is_whole and running.knows_cost_of(each_tracker.activity) {
      each_tracker.record(from, to, drawn)
    } else {
      each_tracker.spoil()
    }
  }
}

pub fn Ledger.finish(edit self) {
  claim sum_of(@shares) == old @measured and @measured == old @measured
  claim every activity: Activity { not @tracker(activity).is_running() }
  claim every activity: Activity { @doubts(activity) == (old self).doubts(activity) }
  claim every activity: Activity {
    @tracker(activity).average == (old self).tracker(activity).average
      and @tracker(activity).spares_other_kinds((old self).tracker(activity))
      and @tracker(activity).keeps_costs((old self).tracker(activity))
  }

  claim every first: Int, last: Int {
    if (old @buffer).lies_within(first, last) { @buffer.lies_within(first, last) }
  }

  @give_up_before(units.end_of_time)
  for edit each_tracker in @trackers { each_tracker.leave_out_open_run() }
}

// The books: every reading goes in, waits in the buffer, and comes out as someone's share.
import ./buffer { Buffer, Capacity }
import ./input { Activity, Reading }
import ./shares { Running, Shares, sum_of }
import ./timeline { Event }
import ./tracker { Run, Tracker }
import ./units { Charge, Time }

pub type Ledger {
  pub readonly buffer: Buffer,
  pub readonly measured: Charge = 0,
  pub readonly shares: Shares = Shares {},
  pub readonly trackers: [Tracker; 3] = [Tracker(:turn), Tracker(:refresh), Tracker(:radio)],
}
  // Every picocoulomb is in exactly one share, or is still waiting.
  claim @measured == sum_of(@shares) + @buffer.charge

pub fn Ledger.new(capacity: Capacity) -> Ledger { Ledger { buffer: Buffer(capacity) } }

pub fn Ledger.tracker(self, activity: Activity) -> Tracker { @trackers[Int(activity)] }

pub fn Ledger.add_reading(edit self, reading: Reading) {
  @measured += reading.charge()
  @buffer.add(reading)
}

// Stops waiting for markers about anything before `time`.
pub fn Ledger.give_up_before(edit self, time: Time) {
  @shares.unknown += @buffer.remove_before(time)
}

// Returns the run that this event ended, if it went into an average.
pub fn Ledger.apply(edit self, event: Event) -> Run? {
  match event {
    :stretch(from, to) => @settle(from, to)
    :edge(:begin(activity)) => @trackers[Int(activity)].begin()
    :edge(:end(activity)) => return @trackers[Int(activity)].end()
    :unknown_time => for edit each_tracker in @trackers { each_tracker.spoil() }
    :restart => @cut_off_runs()
  }

  none
}

fn Ledger.settle(edit self, from: Time, to: Time) {
  running = Running {
    turn: @tracker(:turn).is_running(),
    refresh: @tracker(:refresh).is_running(),
    radio: @tracker(:radio).is_running(),
  }

  portion = @buffer.remove_stretch(from, to)
  drawn = shares.divide(portion.inside, running)
  @shares = @shares.plus(Shares { ..drawn, unknown: portion.unplaced })
  for edit each_tracker in @trackers {
    if portion.is_whole { each_tracker.record(from, to, drawn) } else { each_tracker.spoil() }
  }
}

fn Ledger.cut_off_runs(edit self) {
  for edit each_tracker in @trackers { each_tracker.cut_off() }
}

pub fn Ledger.finish(edit self) {
  claim sum_of(@shares) == old @measured and @measured == old @measured

  @give_up_before(units.end_of_time)
  @cut_off_runs()
}

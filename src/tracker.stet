// Follows the runs of one activity, and averages those that were seen from begin to end.
import ./input { Activity }
import ./shares { Shares }
import ./units { Charge, Time }

// One occurrence of an activity. `drawn` is all the charge while it ran, whoever paid for it.
pub data Run { duration: Int = 0, until: Time = 0, drawn: Shares = Shares {} }

pub type State = stopped | running(Run) | spoiled  // A spoiled run goes on, but won't be averaged.

pub data Average { count: Int = 0, total: Charge = 0 }

pub type Tracker {
  pub readonly activity: Activity,
  pub readonly state: State = :stopped,
  pub readonly is_in_doubt: Bool = false,  // It may have begun or ended unseen.
  pub readonly average: Average = Average {},
  pub readonly left_out: Int = 0,
}

// Rounds down.
pub fn Average.mean(self) -> Charge? {
  if @count > 0 { @total.floor_div(@count) } else { none }
}

pub fn Tracker.new(activity: Activity) -> Tracker { Tracker { activity } }

pub fn Tracker.is_running(self) -> Bool { @state is not :stopped }

// Whether it's running, or none if there's no telling.
pub fn Tracker.belief(self) -> Bool? {
  if @is_in_doubt { none } else { @is_running() }
}

pub fn Tracker.begin(edit self) {
  @reset()
  @state = :running(Run {})
}

// Adds a stretch of time for which no reading is missing.
pub fn Tracker.record(edit self, from: Time, to: Time, drawn: Shares) {
  :running(run) = @state else return
  @state =
    :running(Run { duration: run.duration + (to - from), until: to, drawn: run.drawn.plus(drawn) })
}

pub fn Tracker.spoil(edit self) {
  if @is_running() { @state = :spoiled }
}

// The doubt lasts until the next begin, end or reset.
pub fn Tracker.doubt(edit self) {
  @spoil()
  @is_in_doubt = true
}

// For when the activity is known to have stopped, though no end was seen.
pub fn Tracker.reset(edit self) {
  @cut_off()
  @is_in_doubt = false
}

// Stops a run whose end will never come.
pub fn Tracker.cut_off(edit self) {
  if @is_running() { @left_out += 1 }
  @state = :stopped
}

// Returns the run, if it went into the average.
pub fn Tracker.end(edit self) -> Run? {
  @is_in_doubt = false
  :running(run) = replace(edit @state, :stopped) else {
    @left_out += 1
    return none
  }

  @average = Average {
    count: @average.count + 1,
    total: @average.total + run.drawn.cost_of(@activity),
  }

  run
}

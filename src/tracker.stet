// Follows the runs of one activity, and averages those that were seen from begin to end.
import ./input { Activity }
import ./kinds { Kind }
import ./shares { Shares }
import ./tally { Average, Tally }
import ./units { Charge, Time }

// The tallies of `unnamed` and `other` come first, and don't count toward the limit.
const unnamed_at = 0
const other_at = 1
const max_kinds = 32

// One occurrence of an activity. `drawn` is all the charge while it ran, whoever paid for it.
pub data Run { duration: Int = 0, until: Time = 0, drawn: Shares = Shares {} }

pub type State = stopped | running(Run) | spoiled  // A spoiled run goes on, but won't be averaged.

pub type Tracker {
  pub readonly activity: Activity,
  pub readonly state: State = :stopped,
  pub readonly is_in_doubt: Bool = false,  // It may have begun or ended unseen.
  pub readonly average: Average = Average {},
  pub readonly left_out: Int = 0,
  pub readonly tallies: List<Tally> = [Tally { kind: kinds.unnamed }, Tally { kind: kinds.other }],
  pub readonly current: Int = unnamed_at,  // the run's tally, or between runs that of `unnamed`
}
  // Each run that's counted is in exactly one tally.
  claim @average.count == @tallies.sum(one => one.averaged.average.count)
  claim @left_out == @tallies.sum(one => one.left_out)

  // No kind has two tallies, and no log can make more than 32 besides the first two.
  claim every i in 0..@tallies.size, j in 0..i { @tallies[i].kind != @tallies[j].kind }
  claim 2 <= @tallies.size <= 34 and 0 <= @current < @tallies.size
  claim @tallies[unnamed_at].kind == kinds.unnamed and @tallies[other_at].kind == kinds.other

  // An end with no begin can't count under the kind of an earlier run.
  claim if @state is :stopped { @current == unnamed_at }

pub spec fn Tracker.kinds_share(self) -> Int { @tallies.sum(one => one.share) }

pub spec fn Tracker.has_place_for(self, kind: Kind) -> Bool {
  @tallies.size < 34 or any one in @tallies { one.kind == kind }
}

// Whether nothing but the current run's tally has changed since `earlier`. A new one is empty.
pub spec fn Tracker.spares_other_kinds(self, earlier: Tracker) -> Bool {
  @tallies.size >= earlier.tallies.size and every i, one in @tallies {
    if i == earlier.current {
      one.kind == earlier.tallies[i].kind
    } else if i < earlier.tallies.size {
      one == earlier.tallies[i]
    } else {
      one.is_blank()
    }
  }
}

// Whether every kind that `earlier` had still has the same means, lowest and highest.
pub spec fn Tracker.keeps_costs(self, earlier: Tracker) -> Bool {
  every i, one in earlier.tallies { i < @tallies.size and @tallies[i].averaged == one.averaged }
}

pub fn Tracker.new(activity: Activity) -> Tracker { Tracker { activity } }

pub fn Tracker.is_running(self) -> Bool { @state is not :stopped }

// Whether it's running, or none if there's no telling.
pub fn Tracker.belief(self) -> Bool? {
  if @is_in_doubt { none } else { @is_running() }
}

// The tally that the next charge or end counts under.
pub fn Tracker.tally(self) -> read Tally { @tallies[@current] }

pub fn Tracker.begin(edit self, kind: Kind) {
  claim @tally().kind == if (old self).has_place_for(kind) { kind } else { kinds.other }
  claim @spares_other_kinds(old self) and @keeps_costs(old self)
  claim @kinds_share() == (old self).kinds_share()
  claim @state == :running(Run {})

  @confirm_off()
  @current = find_or_admit(edit @tallies, kind)
  @state = :running(Run {})
}

fn find_or_admit(edit tallies: List<Tally>, kind: Kind) -> Int {
  if tallies.find_where(known => known.kind == kind) is some(at) { return at }
  if tallies.size - 2 >= max_kinds { return other_at }
  tallies.push(Tally { kind })
  tallies.size - 1
}

// Passes a change in the activity's total on to the run's kind.
pub fn Tracker.add_to_share(edit self, charge: Charge) {
  claim @kinds_share() == (old self).kinds_share() + charge
  claim @spares_other_kinds(old self) and @keeps_costs(old self)

  @tallies[@current].share += charge
}

// Adds a stretch of time for which no reading is missing.
pub fn Tracker.record(edit self, from: Time, to: Time, drawn: Shares) {
  :running(run) = @state else return
  @state =
    :running(Run { duration: run.duration + (to - from), until: to, drawn: run.drawn.plus(drawn) })
}

pub fn Tracker.spoil(edit self) {
  if @is_running() { @state = :spoiled }
}

// The doubt lasts until the next `begin`, `end`, `trust` or `confirm_off`.
pub fn Tracker.doubt(edit self) {
  @spoil()
  @is_in_doubt = true
}

pub fn Tracker.trust(edit self) { @is_in_doubt = false }

// For when the activity is known to be off, though no end was seen. That ends any doubt too.
pub fn Tracker.confirm_off(edit self) {
  @leave_out_open_run()
  @is_in_doubt = false
}

// For a run whose end will never come, if there is one. Any doubt stays.
pub fn Tracker.leave_out_open_run(edit self) {
  claim @spares_other_kinds(old self) and @keeps_costs(old self)
  claim @kinds_share() == (old self).kinds_share()

  if not @is_running() { return }
  @count_left_out()
  @clear_run()
}

// Returns the run, if it went into the average.
pub fn Tracker.end(edit self) -> Run? {
  claim @spares_other_kinds(old self)
  claim if old @state is not :running(_) { @keeps_costs(old self) }
  claim @kinds_share() == (old self).kinds_share()
  claim @state is :stopped

  @is_in_doubt = false
  :running(run) = @state else {
    @count_left_out()
    @clear_run()
    return none
  }

  cost = run.drawn.cost_of(@activity)
  @average = @average.plus(cost)
  @tallies[@current].averaged.add(cost, run.duration)
  @clear_run()
  run
}

fn Tracker.count_left_out(edit self) {
  @left_out += 1
  @tallies[@current].left_out += 1
}

fn Tracker.clear_run(edit self) {
  @state = :stopped
  @current = unnamed_at
}

// The figures for one kind of one activity.
import ./kinds { Kind }
import ./units { Charge }

const recent_runs = 20

pub data Average { count: Int = 0, total: Charge = 0 }

// The runs that went into an average. Its figures mean nothing until there's one.
pub type Runs {
  pub readonly average: Average = Average {},
  pub readonly lowest: Charge = 0,
  pub readonly highest: Charge = 0,
  recent: List<Charge> = [],  // the oldest comes first
  total_us: Int = 0,
}

// `share` is the kind's part of its activity's total, so it covers runs that weren't averaged too.
pub data Tally { kind: Kind, share: Charge = 0, left_out: Int = 0, averaged: Runs = Runs {} }

// Rounds down.
pub fn Average.mean(self) -> Charge? {
  if @count > 0 { @total.floor_div(@count) } else { none }
}

pub fn Average.plus(self, cost: Charge) -> Average {
  Average { count: @count + 1, total: @total + cost }
}

pub fn Runs.add(edit self, cost: Charge, duration: Int) {
  is_first = @average.count == 0
  if is_first or cost < @lowest { @lowest = cost }
  if is_first or cost > @highest { @highest = cost }
  if @recent.size == recent_runs { @recent.remove(0) }
  @recent.push(cost)
  @average = @average.plus(cost)
  @total_us += duration
}

pub fn Runs.recent_mean(self) -> Charge { @recent.sum().floor_div(@recent.size) }

pub fn Runs.mean_us(self) -> Int { @total_us.floor_div(@average.count) }

pub fn Tally.is_blank(self) -> Bool {
  @averaged.average.count == 0 and @left_out == 0 and @share == 0
}

test "the figures are those of a plain list of the runs" (drawn: List<(i32, u16)>) {
  var runs = Runs {}, costs = List<Int>(), total_us = 0
  for (cost, duration) in drawn + drawn + drawn {
    runs.add(cost, duration)
    costs.push(cost)
    total_us += duration
    expect runs.average.mean() == costs.sum().floor_div(costs.size)
    expect Int(runs.lowest) == costs.min() and Int(runs.highest) == costs.max()
    expect runs.recent_mean() == costs.last_items(20).sum().floor_div(min(costs.size, 20))
    expect runs.mean_us() == total_us / costs.size
  }
}

test "a run is recent until 20 more have followed it" {
  var runs = Runs {}
  runs.add(-2001, 1)
  for _ in 0..19 { runs.add(0, 1) }
  expect runs.recent_mean() == -101
  runs.add(0, 1)
  expect runs.recent_mean() == 0 and runs.lowest == -2001
}

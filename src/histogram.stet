// Exact percentiles in bounded memory. Rounding keeps costs in order, so rounding each one first
// gives the same figure, and then it's enough to count how often each rounded cost came.
import ./units { Charge }

type Percent = Int where 1 <= it <= 100

pub data Percentiles { p50: Charge, p95: Charge, p99: Charge }

// How many runs had this cost, once it was rounded.
data Bucket { cost: Charge, count: Int }

pub type Histogram {
  buckets: List<Bucket> = [],  // the cheapest comes first
  count: Int = 0,
  pub readonly costs: ProofOnly<List<Charge>> = proof_only([]),  // all that were added, unrounded
}
  claim every i in 0..@buckets.size, j in 0..i { @buckets[j].cost < @buckets[i].cost }
  claim @count == @costs.size and @count == @buckets.sum(bucket => bucket.count)
  claim every bucket in @buckets { bucket.cost > i128.min_value() }  // so there's a limit below it

  // Up to any limit, the buckets count just the costs that were added.
  claim every limit: Charge {
    counted_up_to(@buckets, limit) == rounded_up_to(@costs, limit)
  }

spec fn counted_up_to(buckets: [Bucket], limit: Int) -> Int {
  buckets.sum(bucket => if bucket.cost <= limit { bucket.count } else { 0 })
}

spec fn rounded_up_to(costs: [Charge], limit: Int) -> Int {
  costs.count(cost => three_digits(cost) <= limit)
}

spec fn three_digits(cost: Int) -> Int {
  claim if cost > 999 { result > 999 }

  // Rounding never raises a cost, and takes off less than 1% of the figure.
  claim result <= cost
  claim if cost.abs() >= 100 { 100 * (cost - result + 1) <= result.abs() }
  decreases cost.abs()

  if -999 <= cost <= 999 { cost } else { 10 * three_digits(cost.floor_div(10)) }
}

// Whether it's the lowest figure that this percentage of the rounded costs are within.
pub spec fn is_percentile(figure: Int, costs: [Charge], percent: Int) -> Bool {
  100 * rounded_up_to(costs, figure - 1)
    < percent * costs.size
    <= 100 * rounded_up_to(costs, figure)
}

pub spec fn Percentiles.are_those_of(self, costs: [Charge]) -> Bool {
  is_percentile(@p50, costs, 50)
    and is_percentile(@p95, costs, 95)
    and is_percentile(@p99, costs, 99)
}

// That's the figure that README.md describes by its place in rising order.
pub proof fn percentile_is_at_its_place(
  figure: Charge,
  costs: [Charge],
  percent: Percent,
  rising: [Charge],
) {
  require costs.size > 0, is_percentile(figure, costs, percent)
  require is_permutation(costs, rising), is_rising(rising)
  claim figure == three_digits(rising[(percent * costs.size + 99) / 100 - 1])

  place = (percent * costs.size + 99) / 100
  if three_digits(rising[place - 1]) < figure {
    prove every cost in rising[..place] { three_digits(cost) < figure } by {
      rounding_keeps_order(cost, rising[place - 1])
    }

    prove rounded_up_to(rising[..place], figure - 1) == place
  } else if three_digits(rising[place - 1]) > figure {
    prove every cost in rising[place - 1..] { three_digits(cost) > figure } by {
      rounding_keeps_order(rising[place - 1], cost)
    }

    prove rounded_up_to(rising[place - 1..], figure) == 0
  }
}

spec fn is_rising(costs: [Charge]) -> Bool {
  every i in 0..costs.size, j in 0..i { costs[j] <= costs[i] }
}

proof fn rounding_keeps_order(low: Charge, high: Charge) {
  claim if low <= high { three_digits(low) <= three_digits(high) }

  decreases max(low, -low)

  if not (-999 <= low <= 999 or -999 <= high <= 999) {
    rounding_keeps_order(low.floor_div(10), high.floor_div(10))
  }
}

// If just the first buckets are within a limit, they count the costs that are.
proof fn counts_a_prefix(histogram: Histogram, size: Int, limit: Charge) {
  require 0 <= size <= histogram.buckets.size
  require every i, bucket in histogram.buckets { (bucket.cost <= limit) == (i < size) }
  claim rounded_up_to(histogram.costs, limit) == histogram.buckets[..size].sum(one => one.count)

  prove counted_up_to(histogram.buckets, limit) == histogram.buckets[..size].sum(one => one.count)
}

// Keeps three significant digits. A negative cost moves away from zero.
fn round_down(cost: Charge) -> Charge {
  claim result == three_digits(cost)

  if -999 <= cost <= 999 { cost } else { 10 * round_down(cost.floor_div(10)) }
}

pub fn Histogram.new() -> Histogram { Histogram {} }

pub fn Histogram.add(edit self, cost: Charge) {
  claim @costs == old @costs + [cost]

  rounded = round_down(cost)
  at = @buckets.partition_point(bucket => bucket.cost < rounded)
  if at < @buckets.size and @buckets[at].cost == rounded {
    @buckets[at].count += 1
  } else {
    @buckets.insert(at, Bucket { cost: rounded, count: 1 })
  }

  @count += 1
  @costs = proof_only(@costs + [cost])
}

pub fn Histogram.percentiles(self) -> Percentiles? {
  claim (result is none) == @costs.is_empty()
  claim if result is some(figures) { figures.are_those_of(@costs) }
  claim if result is some(figures) { figures.p50 <= figures.p95 <= figures.p99 }

  if @count == 0 { return none }
  Percentiles { p50: @percentile(50), p95: @percentile(95), p99: @percentile(99) }
}

// Searches from the dearest cost, since two of the three percentiles are near it.
fn Histogram.percentile(self, percent: Percent) -> Charge {
  require @count > 0
  claim is_percentile(result, @costs, percent)

  place = (percent * @count).ceil_div(100)
  var cheaper = @count
  for at, bucket in reverse @buckets {
    invariant place <= cheaper and cheaper == @buckets[..at].sum(one => one.count)

    cheaper -= bucket.count
    if cheaper < place {
      proof counts_a_prefix(self, at, bucket.cost - 1)
      proof counts_a_prefix(self, at + 1, bucket.cost)
      return bucket.cost
    }
  }

  panic("the buckets add up to the count")
}

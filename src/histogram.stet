// Exact percentiles in bounded memory. Rounding keeps costs in order, so rounding each one first
// gives the same figure, and then it's enough to count how often each rounded cost came.
import ./units { Charge }

type Percent = Int where 1 <= it <= 100

pub data Percentiles { p50: Charge, p95: Charge, p99: Charge }

// How many runs had this cost, once it was rounded.
data Bucket { cost: Charge, count: Int }

pub type Histogram {
  buckets: List<Bucket> = [],  // the cheapest comes first
  count: Int = 0,
}

// Keeps three significant digits. A negative cost moves away from zero.
fn round_down(cost: Charge) -> Charge {
  if -999 <= cost <= 999 { cost } else { 10 * round_down(cost.floor_div(10)) }
}

pub fn Histogram.new() -> Histogram { Histogram {} }

pub fn Histogram.add(edit self, cost: Charge) {
  rounded = round_down(cost)
  at = @buckets.partition_point(bucket => bucket.cost < rounded)
  if at < @buckets.size and @buckets[at].cost == rounded {
    @buckets[at].count += 1
  } else {
    @buckets.insert(at, Bucket { cost: rounded, count: 1 })
  }

  @count += 1
}

pub fn Histogram.percentiles(self) -> Percentiles? {
  if @count == 0 { return none }
  Percentiles { p50: @percentile(50), p95: @percentile(95), p99: @percentile(99) }
}

// Searches from the dearest cost, since two of the three percentiles are near it.
fn Histogram.percentile(self, percent: Percent) -> Charge {
  require @count > 0

  place = (percent * @count).ceil_div(100)
  var cheaper = @count
  for bucket in reverse @buckets {
    cheaper -= bucket.count
    if cheaper < place { return bucket.cost }
  }

  panic("the buckets add up to the count")
}

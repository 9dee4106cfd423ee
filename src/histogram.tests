expect round_down(74_268_482_849) == 74_200_000_000
expect round_down(1000) == 1000 and round_down(1009) == 1000 and round_down(9999) == 9990
expect round_down(-1000) == -1000 and round_down(-1001) == -1010 and round_down(-1234) == -1240
expect round_down(-9991) == -10_000 and round_down(-10_001) == -10_100

test "a cost from -999 to 999 stays as it is" {
  for cost in -999..=999 { expect round_down(cost) == cost }
}

test "the greatest current for all of time is rounded like any other cost" {
  cost = i128(1 << 31) * units.end_of_time
  expect "{cost}" == "19342813113834066795298816"
  expect "{round_down(cost)}" == "19300000000000000000000000"
  expect "{round_down(-cost)}" == "-19400000000000000000000000"
}

fn percentiles_of(costs: [Int]) -> Percentiles? {
  var histogram = Histogram()
  for cost in costs { histogram.add(cost) }
  histogram.percentiles()
}

expect percentiles_of([]) is none
expect percentiles_of([1009]) == Percentiles { p50: 1000, p95: 1000, p99: 1000 }
expect percentiles_of([4, 1, 3, 2]) == Percentiles { p50: 2, p95: 4, p99: 4 }
expect percentiles_of([900, -50, -50]) == Percentiles { p50: -50, p95: 900, p99: 900 }

test "a place is rounded up only if it isn't whole" {
  expect percentiles_of(List.filled_by(100, i => 100 - i))
    == Percentiles { p50: 50, p95: 95, p99: 99 }
  expect percentiles_of(List.filled_by(101, i => 101 - i))
    == Percentiles { p50: 51, p95: 96, p99: 100 }
}

test "a percentile is that of a plain list of the costs" (drawn: List<i32>, percent: Percent) {
  var histogram = Histogram(), costs = List<Int>()
  for cost in drawn + drawn + drawn {
    histogram.add(cost)
    costs.push(cost)
    costs.sort()
    expect histogram.percentile(percent) == round_down(costs[(percent * costs.size - 1) / 100])
  }
}

test "costs of one length share 900 buckets, however many runs there are" {
  var histogram = Histogram()
  for cost in 10_000..100_000 { histogram.add(cost) }
  expect histogram.buckets.size == 900
}

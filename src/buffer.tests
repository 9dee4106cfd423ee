// Adds a reading of 10 us at 3 uA for each start.
fn filled(capacity: Capacity, starts: [Int]) -> Buffer {
  var buffer = Buffer.new(capacity)
  for start in starts { buffer.add(Reading { start, end: start + 10, current: 3 }) }
  buffer
}

test "a stretch gets its share of the readings at its ends" {
  var buffer = filled(8, [0, 10, 20])
  expect buffer.remove_stretch(4, 25) == Portion { inside: 63, unplaced: 12, is_whole: true }
  expect buffer.charge == 15
}

test "a stretch isn't whole if readings are missing at its start, middle or end" {
  var buffer = filled(8, [10, 30])
  (from, to) = each((9, 20), (10, 40), (30, 41), (22, 28))
  expect not buffer.remove_stretch(from, to).is_whole
}

test "a split that doesn't come out even loses nothing" {
  (early, late) = Block { start: 0, end: 3, charge: -10 }.split(1)
  expect early.charge == -4 and late.charge == -6
}

test "the largest block can be split" {
  charge = i128(1) << 83
  var buffer = Buffer {
    capacity: 8,
    blocks: Deque.of([Block { start: 0, end: 1 << 53, charge }]),
    charge,
  }

  expect buffer.remove_before((1 << 53) - 1) == charge - (1 << 30)
}

test "coarsening keeps old and new readings equally fine" {
  buffer = filled(100, List.filled_by(10_000, i => i * 10))
  expect buffer.blocks.all(block => block.end - block.start <= 4 * 100_000 / 100)
  expect buffer.merged == 10_000 - buffer.blocks.size
}

test "coarsening steps around a gap while it can" {
  var buffer = filled(16, List.filled_by(100, i => if i < 51 { i * 10 } else { i * 10 + 1 }))
  expect buffer.remove_stretch(0, 510) == Portion { inside: 1530, unplaced: 0, is_whole: true }
  expect buffer.remove_stretch(511, 1001) == Portion { inside: 1470, unplaced: 0, is_whole: true }
}

test "when there are too many gaps to step around, the merged charge is unplaced" {
  var buffer = filled(8, List.filled_by(9, i => i * 11))
  expect buffer.remove_stretch(0, 10) == Portion { inside: 0, unplaced: 27, is_whole: false }
}

test "an overlapped block goes whole, even if it was coarsened or the overlap has been split off" {
  var buffer = filled(8, List.filled_by(9, i => i * 10))
  assigned = buffer.remove_before(each(0, 25))
  expect assigned + buffer.remove_overlapping(11, 12) == 120
  expect buffer.remove_stretch(39, 40) == Portion { inside: 0, unplaced: 0, is_whole: false }
  expect buffer.remove_stretch(40, 90) == Portion { inside: 150, unplaced: 0, is_whole: true }
}

test "an overlapped block frees its place, and coarsening steps around it" {
  var buffer = filled(8, List.filled_by(8, i => i * 10))
  expect buffer.remove_overlapping(10, 20) == 30
  buffer.add(Reading { start: 80, end: 90, current: 3 })
  expect buffer.merged == 0
  buffer.add(Reading { start: 90, end: 100, current: 3 })
  expect buffer.merged == 5 and buffer.remove_stretch(0, 10).is_whole
  expect not buffer.remove_stretch(10, 20).is_whole
  expect buffer.remove_stretch(20, 100) == Portion { inside: 240, unplaced: 0, is_whole: true }
}

data Step { gap: u8?, length: u8, current: i8 }

test "a buffer stays within its capacity, and keeps the total" (steps: List<Step>) {
  capacity = each(8, 9, 11, 30)
  var buffer = Buffer.new(capacity), now = 0, total = 0
  for _ in 0..10 {
    for step in steps {
      start = now + Int(step.gap else 0)
      now = start + Int(step.length) + 1
      total += (now - start) * Int(step.current)
      buffer.add(Reading { start, end: now, current: step.current })
      expect buffer.blocks.size <= capacity
    }
  }

  expect buffer.remove_before(now) == total and buffer.is_empty()
}

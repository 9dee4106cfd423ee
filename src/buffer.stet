// The readings that are waiting for markers.
import ./input { Reading }
import ./units { Charge, Time }

// The most blocks that a buffer holds. Coarsening needs a few to work with.
pub type Capacity = Int where it >= 8

type Content =
  | measured  // Readings cover all of the block.
  | gapped    // It was merged across missing readings, so its charge can't be placed.
  | removed   // Its charge has been taken out, and it only holds its place until the next sweep.

// One reading, or several that were merged.
data Block {
  start: Time,
  end: Time,
  charge: Charge,
  content: Content = :measured,
  split_off_us: Time = 0,  // how much of its beginning has already left the buffer
} where start < end and (content is not :removed or charge == 0)

// What was removed from the buffer for a stretch of time.
pub data Portion {
  inside: Charge,    // drawn during the stretch
  unplaced: Charge,  // drawn before it, or somewhere in a block that has a gap
  is_whole: Bool,    // whether readings covered all of the stretch
}

pub type Buffer {
  pub readonly capacity: Capacity,
  blocks: Deque<Block> = Deque(),
  needs_sweep: Bool = false,  // whether any block has been removed since the last sweep
  pub readonly charge: Charge = 0,
  pub readonly merged: Int = 0,  // how many readings were merged into an earlier one
}
  claim @charge == charge_of(@blocks.items())
  claim are_in_order(@blocks.items())
  claim @blocks.size <= @capacity

spec fn are_in_order(blocks: [Block]) -> Bool {
  every later in 0..blocks.size {
    every earlier in 0..later { blocks[earlier].end <= blocks[later].start }
  }
}

spec fn lie_within(blocks: [Block], from: Int, to: Int) -> Bool {
  every block in blocks { from <= block.start and block.end <= to }
}

pub spec fn Buffer.lies_within(self, from: Int, to: Int) -> Bool {
  lie_within(@blocks.items(), from, to)
}

spec fn charge_of(blocks: [Block]) -> Int { blocks.sum(block => block.charge) }

// Whether the microsecond at `time` is held as one that was measured.
spec fn covers(blocks: [Block], time: Int) -> Bool {
  any block in blocks {
    block.content is :measured and block.start <= time < block.end
  }
}

pub spec fn Buffer.covers(self, time: Int) -> Bool { covers(@blocks.items(), time) }

pub fn Buffer.new(capacity: Capacity) -> Buffer { Buffer { capacity } }

pub fn Buffer.is_empty(self) -> Bool {
  claim if result { @charge == 0 }

  @blocks.is_empty()
}

// Readings have to be added in order of time.
pub fn Buffer.add(edit self, reading: Reading) {
  proved require @lies_within(0, reading.start)
  claim @lies_within(0, reading.end)
  claim @charge == old @charge + reading.current * (reading.end - reading.start)

  // Coarsening never passes a missing reading off as measured.
  claim every time: Int {
    if @covers(time) {
      (old self).covers(time) or reading.start <= time < reading.end
    }
  }

  if @blocks.size >= @capacity and @needs_sweep { @sweep() }
  if @blocks.size >= @capacity { @coarsen() }
  @blocks.push_back(Block { start: reading.start, end: reading.end, charge: reading.charge() })
  @charge += reading.charge()
}

// Frees the places of removed blocks. That's a pass over the whole buffer, which is too slow to
// make before every coarsening.
fn Buffer.sweep(edit self) {
  @blocks.retain(block => block.content is not :removed)
  @needs_sweep = false
}

// Frees at least a quarter of a full buffer. Merging by length, and not in pairs, keeps the oldest
// blocks from doubling each time while the newest stay fine.
fn Buffer.coarsen(edit self) {
  claim @blocks.size <= @capacity - @capacity / 4
  claim every to: Int {
    if (old self).lies_within(0, to) { @lies_within(0, to) }
  }

  claim charge_of(@blocks.items()) == charge_of(old @blocks.items())
  claim every time: Int {
    if @covers(time) { (old self).covers(time) }
  }

  old_size = @blocks.size
  extent = @blocks[old_size - 1].end - @blocks[0].start

  // Any two neighbors that stay apart span more than this, which leaves about half the capacity.
  grain = (4 * extent).ceil_div(@capacity)
  var coarse = merge(replace(edit @blocks, Deque()).into_list(), grain, crosses_gaps: false)

  // A block with a gap loses its charge to unknown time, so that's the last resort.
  if coarse.size > @capacity - @capacity / 4 {
    coarse = merge(coarse, grain, crosses_gaps: true)

    // Each pair spans over a grain, and the extent is at most capacity / 4 grains.
    proof sparse_blocks_span(coarse, grain, coarse.size / 2)
    prove coarse.size / 2 * 4 <= @capacity
  }

  @merged += old_size - coarse.size
  @blocks = Deque.of(coarse)
}

// Merges neighbors into blocks that are at most `grain` long.
fn merge(blocks: [Block], grain: Int, crosses_gaps: Bool) -> List<Block> {
  proved require are_in_order(blocks)
  claim are_in_order(result)
  claim result.is_empty() == blocks.is_empty()
  claim result.first()?.start == blocks.first()?.start and result.last()?.end == blocks.last()?.end
  claim if crosses_gaps { are_sparse(result, grain) }
  claim charge_of(result) == charge_of(blocks)
  claim every time: Int {
    if covers(result, time) { covers(blocks, time) }
  }

  var coarse = List<Block>()
  for done, block in blocks {
    invariant if done > 0 {
      coarse[0].start == blocks[0].start and coarse[coarse.size - 1].end == blocks[done - 1].end
    }

    if coarse.last() is some(last)
        and block.end - last.start <= grain
        and (crosses_gaps or last.end == block.start) {
      coarse[coarse.size - 1] = last.joined(block)
    } else {
      coarse.push(block)
    }
  }

  coarse
}

// Whether any two neighbors span more than `grain`.
spec fn are_sparse(blocks: [Block], grain: Int) -> Bool {
  every i in 1..blocks.size { blocks[i].end - blocks[i - 1].start > grain }
}

proof fn sparse_blocks_span(blocks: [Block], grain: Int, pairs: Int) {
  require are_in_order(blocks), are_sparse(blocks, grain), 0 <= 2 * pairs <= blocks.size
  claim if pairs > 0 { blocks[2 * pairs - 1].end - blocks[0].start >= pairs * grain }

  if pairs > 1 { sparse_blocks_span(blocks, grain, pairs - 1) }
}

// Where it started before it was split. A refused reading that overlaps only the part that's gone
// still contradicts the rest.
fn Block.original_start(self) -> Int { @start - @split_off_us }

fn Block.joined(self, next: Block) -> Block {
  is_whole = @content is :measured and next.content is :measured and @end == next.start
  Block {
    start: @start,
    end: next.end,
    charge: @charge + next.charge,
    content: if is_whole { :measured } else { :gapped },
  }
}

// Divides the charge in proportion to time. What rounding leaves over goes to the later part.
fn Block.split(self, at: Time) -> (Block, Block) {
  require @start < at < @end

  early = @charge.mul_div(at - @start, @end - @start, :floor) else panic("a part fits if all does")
  split_off_us = @split_off_us + (at - @start)
  late = Block { ..self, start: at, charge: @charge - early, split_off_us }
  (Block { ..self, end: at, charge: early }, late)
}

// Removes the oldest block, or as much of it as is before `time`.
fn Buffer.pop_before(edit self, time: Time) -> Block? {
  claim if result is none { @lies_within(time, units.end_of_time) }
  claim every first: Int, last: Int {
    if (old self).lies_within(first, last) { @lies_within(first, last) }
  }

  claim every other: Int {
    if @covers(other) { (old self).covers(other) }
  }

  claim if result is some(block) and block.content is :measured {
    every other in block.start..block.end { (old self).covers(other) }
  }

  if (try @blocks.first()).start >= time { return none }
  var block = try @blocks.pop_front()
  if block.end > time {
    (early, late) = block.split(time)
    @blocks.push_front(late)
    block = early
  }

  @charge -= block.charge
  block
}

// Removes all that was drawn before `time`, and returns its charge.
pub fn Buffer.remove_before(edit self, time: Time) -> Charge {
  claim result + @charge == old @charge
  claim @lies_within(time, units.end_of_time)
  claim every first: Int, last: Int {
    if (old self).lies_within(first, last) { @lies_within(first, last) }
  }

  claim if time == units.end_of_time { @charge == 0 }
  claim every other: Int {
    if @covers(other) { (old self).covers(other) }
  }

  var removed: Charge = 0
  while @pop_before(time) is some(block) { removed += block.charge }

  removed
}

// Removes all that was drawn before `to`, and tells apart what was drawn since `from`.
pub fn Buffer.remove_stretch(edit self, from: Time, to: Time) -> Portion {
  claim every first: Int, last: Int {
    if (old self).lies_within(first, last) { @lies_within(first, last) }
  }

  claim result.inside + result.unplaced + @charge == old @charge
  claim every time: Int {
    if @covers(time) { (old self).covers(time) }
  }

  claim if result.is_whole {
    every time in from..to { (old self).covers(time) }
  }

  var inside: Charge = 0, unplaced = @remove_before(from), covered_to = from
  while @pop_before(to) is some(block) {
    invariant every time: Int {
      if @covers(time) { (old self).covers(time) }
    }

    invariant every time in from..covered_to { (old self).covers(time) }

    match block.content {
      :measured => {
        inside += block.charge
        if block.start == covered_to { covered_to = block.end }
      }
      :gapped => unplaced += block.charge
      :removed => {}
    }
  }

  Portion { inside, unplaced, is_whole: covered_to == to }
}

// Removes all that's left of each block that overlaps `from..to`, or did before it was split, and
// returns that charge.
pub fn Buffer.remove_overlapping(edit self, from: Time, to: Time) -> Charge {
  claim result + @charge == old @charge
  claim every first: Int, last: Int {
    if (old self).lies_within(first, last) { @lies_within(first, last) }
  }

  claim every time: Int {
    if @covers(time) { (old self).covers(time) and not (from <= time < to) }
  }

  // A clock that steps back hits each block in turn, and closing up behind each would take too
  // long. So they're only marked here, and `add` sweeps them out when it needs the room.
  var removed: Charge = 0
  for i in @count_ended_by(from)..@blocks.size {
    invariant every j, now in @blocks.items() {
      was = (old @blocks)[j]
      now.start == was.start
        and now.end == was.end
        and now.content == if j < i and from < was.end { Content.removed } else { was.content }
    }

    block = @blocks[i]
    if block.original_start() >= to { break }
    removed += block.charge
    @blocks[i] = Block { ..block, charge: 0, content: :removed }
  }

  while @blocks.last() is some(last) and last.content is :removed { @blocks.pop_back() }
  @needs_sweep = true
  @charge -= removed
  removed
}

// How many blocks end at or before `time`.
fn Buffer.count_ended_by(self, time: Time) -> Int {
  claim 0 <= result <= @blocks.size
  claim every i in 0..@blocks.size { (i < result) == (@blocks[i].end <= time) }

  var low = 0, high = @blocks.size
  while low < high {
    middle = (low + high) / 2
    if @blocks[middle].end <= time { low = middle + 1 } else { high = middle }
  }

  low
}

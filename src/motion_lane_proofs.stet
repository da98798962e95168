// Proves that a block's lanes add up to the plain version's totals, and that none of them wraps
// unless the block is thrown away.
part of motion

// The most that a vector adds to a sum of two lanes' squares.
const max_pair = 2 * (2 * max_block_step) * (2 * max_block_step)

// The part of some totals that's kept lane by lane. Squares are kept for pairs of lanes.
spec fn Tally.in_lanes(self) -> Tally {
  Tally {
    ..self,
    falling: Group { ..@falling, frames: 0 },
    still: Group { ..@still, frames: 0 },
    rising: Group { ..@rising, frames: 0 },
    squared_accelerations: 0,
    reversals: 0,
  }
}

spec fn HeadingLanes.lane(self, k: Int) -> Group {
  require 0 <= k < lanes

  Group { frames: 0, sum: @sum[k], least: @least[k], most: @most[k] }
}

spec fn BlockLanes.lane(self, k: Int) -> Tally {
  require 0 <= k < lanes

  Tally {
    ..empty_tally(),
    falling: @falling.lane(k),
    still: @still.lane(k),
    rising: @rising.lane(k),
    peak_step: @peak_steps[k],
    travel: @travels[k],
  }
}

// These add up the first `count` lanes.
spec fn HeadingLanes.up_to(self, count: Int) -> Group {
  require 0 <= count <= lanes
  claim result.frames == 0 and result.least <= i32.max_value() and result.most >= i32.min_value()

  if count == 0 { empty_group() } else { @up_to(count - 1).plus(@lane(count - 1)) }
}

spec fn BlockLanes.up_to(self, count: Int) -> Tally {
  require 0 <= count <= lanes
  claim result.falling == @falling.up_to(count)
  claim result.still == @still.up_to(count)
  claim result.rising == @rising.up_to(count)
  claim result == result.in_lanes() and result.peak_step >= 0

  if count == 0 { empty_tally() } else { @up_to(count - 1).plus(@lane(count - 1)) }
}

spec fn BlockLanes.squares_up_to(self, pairs: Int) -> Int {
  require 0 <= pairs <= lanes / 2

  if pairs == 0 { 0 } else { @squares_up_to(pairs - 1) + @squares[pairs - 1] }
}

// The sums are no more than this many frames of small steps could make them.
spec fn Group.is_within(self, frames: Int) -> Bool {
  -2 * max_block_step * frames <= @sum <= 2 * max_block_step * frames
}

spec fn Tally.is_within(self, frames: Int) -> Bool {
  @falling.is_within(frames)
    and @still.is_within(frames)
    and @rising.is_within(frames)
    and @travel <= max_block_step * frames
}

spec fn BlockLanes.is_within(self, vectors: Int) -> Bool {
  (every k in 0..lanes { @lane(k).is_within(vectors) })
    and every k in 0..lanes / 2 { 0 <= @squares[k] <= max_pair * vectors }
}

spec fn is_gentle(window: [Angle]) -> Bool {
  every at in 1..window.size {
    -max_block_step <= window[at] - window[at - 1] <= max_block_step
  }
}

// A window's frame, as the lanes see it.
spec fn lane_frame(window: [Angle], at: Int) -> Frame {
  require 0 <= at < window.size - 2

  step = window[at + 2] - window[at + 1]
  Frame { step, acceleration: step - (window[at + 1] - window[at]), is_reversal: false }
}

spec fn new_acceleration(window: [Angle], k: Int, skipped: Int) -> Int {
  if 0 <= k < window.size - 2 and k >= skipped { lane_frame(window, k).acceleration } else { 0 }
}

spec fn new_tally(window: [Angle], k: Int, skipped: Int) -> Tally {
  if 0 <= k < window.size - 2 and k >= skipped {
    lane_frame(window, k).tally().in_lanes()
  } else {
    empty_tally()
  }
}

// A lane has gained its frame, unless that would wrap it.
spec fn lane_gains(before: Tally, after: Tally, window: [Angle], k: Int, skipped: Int) -> Bool {
  exact = before.plus(new_tally(window, k, skipped))
  after.peak_step == exact.peak_step and (after == exact or not exact.is_within(block_vectors))
}

spec fn new_squares(window: [Angle], pair: Int, skipped: Int) -> Int {
  even = new_acceleration(window, 2 * pair, skipped)
  odd = new_acceleration(window, 2 * pair + 1, skipped)
  even * even + odd * odd
}

spec fn pair_gains(before: Int, after: Int, window: [Angle], pair: Int, skipped: Int) -> Bool {
  exact = before + new_squares(window, pair, skipped)
  after == exact or not (0 <= before and exact <= max_pair * block_vectors)
}

spec fn BlockLanes.gains(self, before: BlockLanes, window: [Angle], skipped: Int) -> Bool {
  (every k in 0..lanes { lane_gains(before.lane(k), @lane(k), window, k, skipped) })
    and every k in 0..lanes / 2 {
      pair_gains(before.squares[k], @squares[k], window, k, skipped)
    }
}

spec fn tally_up_to(start: Tracker, window: [Angle], done: Int) -> Tally {
  require 0 <= done <= window.size - 2

  tally_of(start.frames(window[2..][..done]))
}

// The lanes have a block's first `done` frames, from this many vectors.
spec fn BlockLanes.has_frames(
  self,
  start: Tracker,
  window: [Angle],
  done: Int,
  vectors: Int,
) -> Bool {
  opaque

  require 0 <= done <= window.size - 2

  tally = tally_up_to(start, window, done)
  is_exact = @is_within(vectors)
    and @up_to(lanes) == tally.in_lanes()
    and @squares_up_to(lanes / 2) == tally.squared_accelerations
  has_large_step = any k in 0..lanes { @peak_steps[k] > max_block_step }
  (is_exact or not is_gentle(window))
    and (has_large_step
      or every at in 0..done { lane_frame(window, at).tally().peak_step <= max_block_step })
}

proof fn lanes_hold_the_block(block: BlockLanes, start: Tracker, window: [Angle], vectors: Int) {
  require window.size >= 2, vectors <= block_vectors
  require block.has_frames(start, window, window.size - 2, vectors)
  require every k in 0..lanes { block.peak_steps[k] <= max_block_step }
  require -max_block_step <= window[1] - window[0] <= max_block_step

  spec tally = tally_of(start.frames(window[2..]))
  claim block.is_within(block_vectors) and block.up_to(lanes) == tally.in_lanes()
  claim block.squares_up_to(lanes / 2) == tally.squared_accelerations

  prove is_gentle(window)
}

proof fn frame_is_added(start: Tracker, window: [Angle], at: Int) {
  require 0 <= at < window.size - 2, start == start_of(window, start.last_move)

  spec before = tally_up_to(start, window, at)
  spec after = tally_up_to(start, window, at + 1)
  spec frame = lane_frame(window, at)
  claim after.in_lanes() == before.in_lanes().plus(frame.tally().in_lanes())
  claim after.squared_accelerations
    == before.squared_accelerations + frame.tally().squared_accelerations

  one_more_angle(start, window[2..], at)
  if at > 0 { one_more_angle(start, window[2..], at - 1) }
}

// Lanes that start from the frames before `first + skipped` end up with those in the vector too.
proof fn lanes_add_frames(
  before: BlockLanes,
  after: BlockLanes,
  start: Tracker,
  window: [Angle],
  first: Int,
  skipped: Int,
  count: Int,
) {
  require 0 <= first, first + lanes <= window.size - 2, 0 <= skipped < lanes, 0 <= count <= lanes
  require start == start_of(window, start.last_move)
  require every k in 0..lanes {
    after.lane(k) == before.lane(k).plus(new_tally(window, first + k, first + skipped))
  }

  claim after.up_to(count).plus(tally_up_to(start, window, first + skipped).in_lanes())
    == before.up_to(count).plus(tally_up_to(start, window, first + max(skipped, count)).in_lanes())
  claim before.up_to(count).is_covered_by(after.up_to(count))

  if count > 0 {
    lanes_add_frames(before, after, start, window, first, skipped, count - 1)
    frame_is_added(start, window, first + count - 1)
  }
}

spec fn Group.is_covered_by(self, other: Group) -> Bool {
  other.least <= @least and @most <= other.most
}

spec fn Tally.is_covered_by(self, other: Tally) -> Bool {
  @falling.is_covered_by(other.falling)
    and @still.is_covered_by(other.still)
    and @rising.is_covered_by(other.rising)
    and @peak_step <= other.peak_step
}

proof fn common_part_cancels(common: Tally, a: Tally, b: Tally) {
  require a.plus(common) == common.plus(b), common.is_covered_by(a), common.is_covered_by(b)
  claim a == b
}

proof fn later_frames_cover(start: Tracker, window: [Angle], from: Int, to: Int) {
  require 0 <= from <= to <= window.size - 2
  claim tally_up_to(start, window, from).is_covered_by(tally_up_to(start, window, to))

  if from < to { later_frames_cover(start, window, from, to - 1) }
}

proof fn pairs_add_frames(
  before: BlockLanes,
  after: BlockLanes,
  start: Tracker,
  window: [Angle],
  first: Int,
  skipped: Int,
  pairs: Int,
) {
  require 0 <= first,
    first + lanes <= window.size - 2,
    0 <= skipped < lanes,
    0 <= pairs <= lanes / 2
  require start == start_of(window, start.last_move)
  require every k in 0..lanes / 2 {
    after.squares[k]
      == before.squares[k] + new_squares(window[first..first + lanes + 2], k, skipped)
  }

  claim after.squares_up_to(pairs) - before.squares_up_to(pairs)
    == tally_up_to(start, window, first + max(skipped, 2 * pairs)).squared_accelerations
      - tally_up_to(start, window, first + skipped).squared_accelerations

  if pairs > 0 {
    pairs_add_frames(before, after, start, window, first, skipped, pairs - 1)
    frame_is_added(start, window, first + 2 * pairs - 2)
    frame_is_added(start, window, first + 2 * pairs - 1)
  }
}

proof fn gentle_frames_are_small(window: [Angle], k: Int, skipped: Int) {
  require is_gentle(window)

  spec acceleration = new_acceleration(window, k, skipped)
  claim new_tally(window, k, skipped).is_within(1)
  claim 0 <= 2 * (acceleration * acceleration) <= max_pair

  prove -2 * max_block_step <= acceleration <= 2 * max_block_step
}

proof fn vector_adds_frames(
  before: BlockLanes,
  after: BlockLanes,
  start: Tracker,
  window: [Angle],
  first: Int,
  skipped: Int,
  vectors: Int,
) {
  require 0 <= first, first + lanes <= window.size - 2, 0 <= skipped < lanes
  require 0 <= vectors < block_vectors, start == start_of(window, start.last_move)
  require before.has_frames(start, window, first + skipped, vectors)
  require after.gains(before, window[first..first + lanes + 2], skipped)
  claim after.has_frames(start, window, first + lanes, vectors + 1)

  spec vector = window[first..first + lanes + 2]

  prove every k in 0..lanes { before.peak_steps[k] <= after.peak_steps[k] }

  prove every at in first + skipped..first + lanes {
    lane_frame(window, at).tally().peak_step <= after.peak_steps[at - first]
  }

  if is_gentle(window) {
    prove every k in 0..lanes {
      after.lane(k) == before.lane(k).plus(new_tally(vector, k, skipped))
        and after.lane(k).is_within(vectors + 1)
    } by {
      gentle_frames_are_small(vector, k, skipped)
    }

    prove every k in 0..lanes / 2 {
      after.squares[k] == before.squares[k] + new_squares(vector, k, skipped)
        and 0 <= after.squares[k] <= max_pair * (vectors + 1)
    } by {
      gentle_frames_are_small(vector, 2 * k, skipped)
      gentle_frames_are_small(vector, 2 * k + 1, skipped)
    }

    lanes_add_frames(before, after, start, window, first, skipped, lanes)
    pairs_add_frames(before, after, start, window, first, skipped, lanes / 2)
    prove after.is_within(vectors + 1)
    spec earlier = tally_up_to(start, window, first + skipped).in_lanes()
    spec later = tally_up_to(start, window, first + lanes).in_lanes()
    later_frames_cover(start, window, first + skipped, first + lanes)
    common_part_cancels(earlier, after.up_to(lanes), later)
  }
}

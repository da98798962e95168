// The vector code, which totals a block of frames at once with successive frames in its lanes. A
// *window* is a block's angles, with the two that came before them in front.
part of motion

import masks

const lanes = 16
const block_frames = 2048
const block_vectors = block_frames / lanes

type Lane = Int where 0 <= it < lanes

// Steps of up to 262 degrees a frame keep a block's sums within 32-bit lanes: 2^11 accelerations
// that are each below 2^19.
const max_block_step = (1 << 18) - 1

// Where a joint is as a block begins.
spec fn start_of(window: [Angle], last_move: Heading) -> Tracker {
  require window.size >= 2

  Tracker { angle: window[1], step: window[1] - window[0], last_move }
}

spec fn block_tally(window: [Angle], last_move: Heading) -> Tally {
  require window.size >= 2

  tally_of(start_of(window, last_move).frames(window[2..]))
}

// Follows a block and adds its totals. If it has a step above max_block_step, this changes nothing
// and returns false.
fn Tracker.follow_block(edit self, window: [Angle], edit totals: Totals) -> Bool {
  require 2 + lanes <= window.size <= 2 + block_frames
  proved require self == start_of(window, @last_move)
  claim if result {
    self == (old self).after(window[2..])
      and totals.tally() == (old totals).tally().plus(tally_of((old self).frames(window[2..])))
  } else {
    self == old self and totals == old totals
  }

  if is_standing(window) {
    proof standing_frames(self, window[2..])
    totals.still.add(Accelerations { frames: window.size - 2, least: 0, most: 0 })
  } else {
    totals.add(reduce_block(window, edit @last_move) else return false)
  }

  @angle = window[window.size - 1]
  @step = @angle - window[window.size - 2]
  true
}

simd fn is_standing(window: [Angle]) -> Bool {
  require window.size >= lanes
  claim if result {
    every angle in window { angle == window[0] }
  }

  angle = window[window.size - 1]
  if window[0] != angle { return false }

  var changes = [i32(0); lanes], at: Size = 0
  while at + lanes < window.size {
    invariant every done in 0..at { window[done] == angle or changes[done % lanes] != 0 }
    invariant at % lanes == 0

    for k in 0..lanes { changes[k] |= window[at + k] ^ angle }
    at += lanes
  }

  for k in 0..lanes { changes[k] |= window[window.size - lanes + k] ^ angle }
  masks.bitmask_x16(k => changes[k] != 0) == 0
}

// A lane's share of an Accelerations.
data HeadingLanes {
  sum: [i32; lanes] = [0; lanes],
  least: [i32; lanes] = [i32.max_value(); lanes],
  most: [i32; lanes] = [i32.min_value(); lanes],
}

inline fn HeadingLanes.add(edit self, k: Lane, has_heading: Bool, acceleration: i32) {
  @sum[k] = if has_heading { @sum[k] +% acceleration } else { @sum[k] }
  @least[k] = if has_heading { min(@least[k], acceleration) } else { @least[k] }
  @most[k] = if has_heading { max(@most[k], acceleration) } else { @most[k] }
}

// The frames are left for the masks to count.
inline fn HeadingLanes.total(self) -> Accelerations {
  spec fits = every k in 0..lanes { @lane(k).is_within(block_vectors) }
  claim if fits { result.group() == @up_to(lanes) }

  var sum: i32 = 0, least = i32.max_value(), most = i32.min_value()
  for k in 0..lanes {
    invariant if fits {
      sum == @up_to(k).sum and @up_to(k).is_within(k * block_vectors)
    }

    sum +%= @sum[k]
  }

  for k in 0..lanes {
    invariant least == @up_to(k).least

    least = min(least, @least[k])
  }

  for k in 0..lanes {
    invariant most == @up_to(k).most

    most = max(most, @most[k])
  }

  Accelerations { sum, least, most }
}

// Each lane's share of a block's totals. The lanes only wrap if there's a step above
// max_block_step, and then they're thrown away.
data BlockLanes {
  falling: HeadingLanes = HeadingLanes {},
  still: HeadingLanes = HeadingLanes {},
  rising: HeadingLanes = HeadingLanes {},
  peak_steps: [u32; lanes] = [0; lanes],
  travels: [u32; lanes] = [0; lanes],
  squares: [Int; lanes / 2] = [0; lanes / 2],
}

// Adds a vector of frames, apart from the first `skipped`. Returns masks of those that fall and
// rise, in which the skipped ones look still.
inline fn BlockLanes.add(edit self, window: [Angle], skipped: i32) -> (u16, u16) {
  require window.size == lanes + 2
  claim @gains(old self, window, skipped)
  claim every k in 0..lanes {
    has_bit(result.0, k) == (k >= skipped and heads(window, k, :falling))
      and has_bit(result.1, k) == (k >= skipped and heads(window, k, :rising))
  }

  var steps = [i32(0); lanes], accelerations = [i32(0); lanes]
  for k in 0..lanes {
    invariant every done in 0..k {
      lane_gains((old self).lane(done), @lane(done), window, done, skipped)
    }

    invariant every left in k..lanes { @lane(left) == (old self).lane(left) }

    is_new = i32(k) >= skipped
    step = if is_new { window[k + 2] - window[k + 1] } else { 0 }
    acceleration = if is_new { step - (window[k + 1] - window[k]) } else { 0 }
    @peak_steps[k] = max(@peak_steps[k], step.abs())
    @travels[k] +%= step.abs()
    @falling.add(k, step < 0, acceleration)
    @still.add(k, is_new & (step == 0), acceleration)
    @rising.add(k, step > 0, acceleration)
    (steps[k], accelerations[k]) = (step, acceleration)
  }

  for k in 0..lanes / 2 {
    (even, odd) = (Int(accelerations[2 * k]), Int(accelerations[2 * k + 1]))
    @squares[k] +%= even * even +% odd * odd
  }

  (masks.bitmask_x16(k => steps[k] < 0), masks.bitmask_x16(k => steps[k] > 0))
}

// The frames and reversals are left for the masks to count.
inline fn BlockLanes.total(self) -> Totals {
  spec fits = @is_within(block_vectors)
  claim every k in 0..lanes { @peak_steps[k] <= result.peak_step }
  claim if fits {
    result.tally() == Tally { ..@up_to(lanes), squared_accelerations: @squares_up_to(lanes / 2) }
  }

  var peak_step: u32 = 0, travel: u32 = 0, squared_accelerations = 0
  for k in 0..lanes {
    invariant peak_step == @up_to(k).peak_step

    peak_step = max(peak_step, @peak_steps[k])
  }

  for k in 0..lanes {
    invariant if fits {
      travel == @up_to(k).travel and travel <= k * block_vectors * max_block_step
    }

    travel +%= @travels[k]
  }

  for k in 0..lanes / 2 {
    invariant if fits {
      squared_accelerations == @squares_up_to(k)
        and 0 <= squared_accelerations <= k * block_vectors * max_pair
    }

    squared_accelerations +%= @squares[k]
  }

  Totals {
    falling: @falling.total(),
    still: @still.total(),
    rising: @rising.total(),
    squared_accelerations,
    peak_step,
    travel,
  }
}

// Returns a block's totals. If a step is too large, it returns none and leaves `last_move` alone.
simd fn reduce_block(window: [Angle], edit last_move: Heading) -> Totals? {
  require 2 + lanes <= window.size <= 2 + block_frames
  claim if result is some(totals) {
    totals.tally() == block_tally(window, old last_move)
      and last_move == start_of(window, old last_move).after(window[2..]).last_move
  } else {
    last_move == old last_move
  }

  // These have a bit for each frame.
  var falls = [u8(0); block_frames / 8], rises = [u8(0); block_frames / 8]
  var block = BlockLanes {}
  frames = window.size - 2
  spec start = start_of(window, last_move)
  for vector in 0..frames / lanes {
    // The lanes have the totals of the frames so far, and the masks have their headings.
    invariant block.has_frames(start, window, vector * lanes, vector)
    invariant marks(falls, window, vector * lanes, :falling)
    invariant marks(rises, window, vector * lanes, :rising)

    window.prefetch((vector + 16) * lanes)
    spec before = block
    (falling, rising) = block.add(window[vector * lanes..vector * lanes + lanes + 2], 0)
    proof vector_adds_frames(before, block, start, window, vector * lanes, 0, vector)
    mark(edit falls, vector, falling)
    mark(edit rises, vector, rising)
  }

  // The last vector overlaps the one before it.
  if frames % lanes != 0 {
    skipped = lanes - frames % lanes
    spec before = block
    (falling, rising) = block.add(window[frames - lanes..], i32(skipped))
    proof vector_adds_frames(before, block, start, window, frames - lanes, skipped, frames / lanes)
    mark(edit falls, frames / lanes, falling >> skipped)
    mark(edit rises, frames / lanes, rising >> skipped)
  }

  var totals = block.total()
  if totals.peak_step > max_block_step or (window[1] - window[0]).abs() > max_block_step {
    return none
  }

  proof lanes_hold_the_block(block, start, window, frames.ceil_div(lanes))
  proof tally_counts_each_frame(start.frames(window[2..]))
  (falling_frames, rising_frames, reversals) = count_moves(falls, rises, window, edit last_move)
  totals.falling.frames = falling_frames
  totals.still.frames = frames - falling_frames - rising_frames
  totals.rising.frames = rising_frames
  totals.reversals = reversals
  totals
}

// Stores the bits of one vector's frames.
inline fn mark(edit bits: [u8], vector: Size, mask: u16) {
  require 2 * vector + 2 <= bits.size
  claim bits.size == (old bits).size
  claim every at in 0..8 * bits.size {
    bit_at(bits, at)
      == if at / lanes == vector {
        has_bit(mask, at - vector * lanes)
      } else {
        bit_at(old bits, at)
      }
  }

  bits.store_le16(2 * vector, mask)
}

// Returns how many of a block's frames fall, rise and reverse.
inline fn count_moves(
  falls: [u8],
  rises: [u8],
  window: [Angle],
  edit last_move: Heading,
) -> (Size, Size, Size) {
  require 2 <= window.size <= 2 + block_frames
  proved require marks(falls, window, window.size - 2, :falling)
  proved require marks(rises, window, window.size - 2, :rising)
  spec start = start_of(window, old last_move)
  claim are_moves(start, window[2..], result.0, result.1, result.2, last_move)

  var falling_frames: Size = 0, rising_frames: Size = 0, reversals: Size = 0
  for word in 0..(window.size - 2).ceil_div(64) {
    invariant are_moves(
      start,
      window[2..][..min(64 * word, window.size - 2)],
      falling_frames,
      rising_frames,
      reversals,
      last_move,
    )

    (falling, rising) = (falls.load_le64(8 * word), rises.load_le64(8 * word))
    proof word_has_marks(falls, window, word, :falling)
    proof word_has_marks(rises, window, word, :rising)
    turns = reversal_bits(rising, falling, last_move)
    proof word_adds_moves(
      start,
      window,
      64 * word,
      rising,
      falling,
      turns,
      falling_frames,
      rising_frames,
      reversals,
      last_move,
    )
    falling_frames += falling.count_ones()
    rising_frames += rising.count_ones()
    reversals += turns.count_ones()

    // The masks share no bit, so the greater one has the latest move.
    if rising != falling {
      last_move = if rising > falling { :rising } else { :falling }
    }
  }

  (falling_frames, rising_frames, reversals)
}

// Marks the frames that move against the latest move before them. A bit is put just after each
// move, and adding the still frames carries it across any pause to the next move.
inline fn reversal_bits(rising: u64, falling: u64, last_move: Heading) -> u64 {
  claim if (rising & falling) == 0 {
    every k in 0..64 {
      has_bit(result, k)
        == ((has_bit(falling, k) and moved_last(rising, falling, k, last_move is :rising))
          or (has_bit(rising, k) and moved_last(falling, rising, k, last_move is :falling)))
    }
  } by bits

  still = ~(rising | falling)
  after_rising = ((rising <<% 1) | u64(last_move is :rising)) +% still
  after_falling = ((falling <<% 1) | u64(last_move is :falling)) +% still
  (after_rising & falling) | (after_falling & rising)
}

// The latest move before frame k is one of `these`. If there's none, the answer is `did_before`.
spec fn moved_last(these: u64, others: u64, k: Int, did_before: Bool) -> Bool {
  require 0 <= k < 64

  earlier = (u64(1) << k) - 1
  if ((these | others) & earlier) == 0 {
    did_before
  } else {
    (these & earlier) > (others & earlier)
  }
}

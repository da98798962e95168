// The vector code, which totals a block of frames at once with successive frames in its lanes. A
// *window* is a block's angles, with the two that came before them in front.
part of motion

import masks

const lanes = 8
const mask_frames = 64
const block_frames = 2048

type Lane = Int where 0 <= it < lanes

// Steps of up to 262 degrees a frame keep a block's sums within 32-bit lanes: 2^11 accelerations
// that are each below 2^19.
const max_block_step = (1 << 18) - 1

// Follows a block and adds its totals. If it has a step above max_block_step, this changes nothing
// and returns false.
fn Tracker.follow_block(edit self, window: [Angle], edit totals: Totals) -> Bool {
  require 2 + mask_frames <= window.size <= 2 + block_frames, window.size % mask_frames == 2

  var block = reduce_block(window) else return false
  block.reversals = count_reversals(window[1..], edit @last_move)
  totals.add(block)
  @angle = window[window.size - 1]
  @step = @angle - window[window.size - 2]
  true
}

// A lane's share of an Accelerations. The extremes are kept as distances from `bias`, which are
// always positive. So a frame with another heading can be masked to 0, which is faster than a
// blend.
data HeadingLanes {
  frames: [u32; lanes] = [0; lanes],
  sum: [i32; lanes] = [0; lanes],
  bias_less_least: [i32; lanes] = [0; lanes],
  bias_plus_most: [i32; lanes] = [0; lanes],
}

const bias = 2 * max_block_step + 1

inline fn HeadingLanes.add(edit self, k: Lane, has_heading: Bool, acceleration: i32) {
  mask: i32 = if has_heading { -1 } else { 0 }
  @frames[k] -%= u32.wrap(mask)
  @sum[k] +%= acceleration & mask
  @bias_less_least[k] = max(@bias_less_least[k], (bias -% acceleration) & mask)
  @bias_plus_most[k] = max(@bias_plus_most[k], (bias +% acceleration) & mask)
}

inline fn HeadingLanes.total(self) -> Accelerations {
  var frames: u32 = 0, sum: i32 = 0, below: i32 = 0, above: i32 = 0
  for k in 0..lanes {
    frames +%= @frames[k]
    sum +%= @sum[k]
    below = max(below, @bias_less_least[k])
    above = max(above, @bias_plus_most[k])
  }

  if frames == 0 { return Accelerations {} }
  Accelerations { frames, sum, least: bias - below, most: above - bias }
}

// Returns all of a block's totals but its reversals, or none if a step is too large. The lanes only
// wrap if there is such a step, and then they're thrown away.
simd fn reduce_block(window: [Angle]) -> Totals? {
  require 2 <= window.size <= 2 + block_frames, window.size % lanes == 2

  var falling = HeadingLanes {}, still = HeadingLanes {}, rising = HeadingLanes {}
  var peak_steps = [u32(0); lanes], travels = [u32(0); lanes], squares = [0; lanes]
  var at: Size = 0
  while at + lanes + 2 <= window.size {
    for k in 0..lanes {
      step = window[at + k + 2] - window[at + k + 1]
      acceleration = step - (window[at + k + 1] - window[at + k])
      peak_steps[k] = max(peak_steps[k], u32(step.abs()))
      travels[k] +%= u32(step.abs())
      squares[k] +%= Int(acceleration) * Int(acceleration)
      falling.add(k, step < 0, acceleration)
      still.add(k, step == 0, acceleration)
      rising.add(k, step > 0, acceleration)
    }

    at += lanes
  }

  var peak_step: u32 = 0, travel: u32 = 0, squared_accelerations = 0
  for k in 0..lanes {
    peak_step = max(peak_step, peak_steps[k])
    travel +%= travels[k]
    squared_accelerations +%= squares[k]
  }

  if peak_step > max_block_step or (window[1] - window[0]).abs() > max_block_step { return none }

  Totals {
    falling: falling.total(),
    still: still.total(),
    rising: rising.total(),
    squared_accelerations,
    peak_step,
    travel,
  }
}

// Counts the reversals among the steps between these angles, with a bit for each step.
simd fn count_reversals(angles: [Angle], edit last_move: Heading) -> Size {
  require angles.size % mask_frames == 1

  var reversals: Size = 0, at: Size = 0
  while at + mask_frames < angles.size {
    rising = masks.bitmask_x64(k => angles[at + k + 1] > angles[at + k])
    falling = masks.bitmask_x64(k => angles[at + k + 1] < angles[at + k])
    reversals += reversal_bits(rising, falling, last_move).count_ones()

    // The masks share no bit, so the greater one has the latest move.
    if rising != falling {
      last_move = if rising > falling { :rising } else { :falling }
    }

    at += mask_frames
  }

  reversals
}

// Marks the frames that move against the latest move before them. A bit is put just after each
// move, and adding the still frames carries it across any pause to the next move.
inline fn reversal_bits(rising: u64, falling: u64, last_move: Heading) -> u64 {
  claim if (rising & falling) == 0 {
    every k in 0..64 {
      has_bit(result, k)
        == ((has_bit(falling, k) and moved_last(rising, falling, k, last_move is :rising))
          or (has_bit(rising, k) and moved_last(falling, rising, k, last_move is :falling)))
    }
  } by bits

  still = ~(rising | falling)
  after_rising = ((rising <<% 1) | u64(last_move is :rising)) +% still
  after_falling = ((falling <<% 1) | u64(last_move is :falling)) +% still
  (after_rising & falling) | (after_falling & rising)
}

spec fn has_bit(mask: u64, k: Int) -> Bool {
  require 0 <= k < 64

  ((mask >> k) & 1) == 1
}

// The latest move before frame k is one of `these`. If there's none, the answer is `did_before`.
spec fn moved_last(these: u64, others: u64, k: Int, did_before: Bool) -> Bool {
  require 0 <= k < 64

  earlier = (u64(1) << k) - 1
  if ((these | others) & earlier) == 0 {
    did_before
  } else {
    (these & earlier) > (others & earlier)
  }
}

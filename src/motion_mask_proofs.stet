// Proves that a block's masks count its frames and reversals as the plain version does.
part of motion

// A block's frame has this heading.
spec fn heads(window: [Angle], frame: Int, heading: Heading) -> Bool {
  0 <= frame < window.size - 2 and match heading {
    :falling => window[frame + 2] < window[frame + 1]
    :still => window[frame + 2] == window[frame + 1]
    :rising => window[frame + 2] > window[frame + 1]
  }
}

spec fn bit_at(bits: [u8], at: Int) -> Bool {
  0 <= at < 8 * bits.size and has_bit(bits[at / 8], at % 8)
}

// The bits that are set are those of the first `done` frames that have this heading.
spec fn marks(bits: [u8], window: [Angle], done: Int, heading: Heading) -> Bool {
  bits.size == block_frames / 8 and every at in 0..block_frames {
    bit_at(bits, at) == (at < done and heads(window, at, heading))
  }
}

spec fn is_word_of(mask: u64, window: [Angle], first: Int, heading: Heading) -> Bool {
  every k in 0..64 { has_bit(mask, k) == heads(window, first + k, heading) }
}

// These are the counts of the frames through these angles, and their latest move.
spec fn are_moves(
  start: Tracker,
  angles: [Angle],
  falling_frames: Int,
  rising_frames: Int,
  reversals: Int,
  last_move: Heading,
) -> Bool {
  tally = tally_of(start.frames(angles))
  falling_frames == tally.falling.frames
    and rising_frames == tally.rising.frames
    and reversals == tally.reversals
    and last_move == start.after(angles).last_move
}

proof fn word_has_marks(bits: [u8], window: [Angle], word: Int, heading: Heading) {
  require 0 <= word < block_frames / 64, marks(bits, window, window.size - 2, heading)
  claim is_word_of(bits.load_le64(8 * word), window, 64 * word, heading)

  prove every k in 0..64 {
    has_bit(bits.load_le64(8 * word), k) == bit_at(bits, 64 * word + k)
  } by {
    loaded_bit(bits, 8 * word, k)
  }
}

proof fn loaded_bit(bytes: [u8], at: Int, k: Int) {
  require 0 <= at, at + 8 <= bytes.size, 0 <= k < 64
  claim has_bit(bytes.load_le64(at), k) == has_bit(bytes[at + k / 8], k % 8)
}

spec fn ones_below(mask: u64, k: Int) -> Int {
  if k <= 0 { 0 } else { ones_below(mask, k - 1) + Int(has_bit(mask, k - 1)) }
}

proof fn ones_are_counted(mask: u64) { claim mask.count_ones() == ones_below(mask, 64) }

// The latest move before a word's frame k, found a frame at a time.
spec fn move_before(rising: u64, falling: u64, k: Int, before: Heading) -> Heading {
  if k <= 0 { return before }
  if has_bit(rising, k - 1) { return :rising }
  if has_bit(falling, k - 1) { return :falling }
  move_before(rising, falling, k - 1, before)
}

proof fn moved_last_steps(these: u64, others: u64, k: Int, did_before: Bool) {
  require 0 <= k < 64, (these & others) == 0

  spec is_latest =
    has_bit(these, k) or (not has_bit(others, k) and moved_last(these, others, k, did_before))
  claim if k < 63 { is_latest == moved_last(these, others, k + 1, did_before) } by bits
  claim if k == 63 {
    is_latest == (these > others or (these == others and did_before))
  } by bits
}

proof fn masks_know_the_move(rising: u64, falling: u64, k: Int, before: Heading) {
  require 0 <= k < 64, (rising & falling) == 0

  spec latest = move_before(rising, falling, k, before)
  claim moved_last(rising, falling, k, before is :rising) == (latest is :rising)
  claim moved_last(falling, rising, k, before is :falling) == (latest is :falling)

  if k > 0 {
    masks_know_the_move(rising, falling, k - 1, before)
    moved_last_steps(rising, falling, k - 1, before is :rising)
    moved_last_steps(falling, rising, k - 1, before is :falling)
  }
}

proof fn greater_mask_moved_last(rising: u64, falling: u64, before: Heading) {
  require (rising & falling) == 0
  claim move_before(rising, falling, 64, before)
    == if rising == falling {
      before
    } else if rising > falling {
      Heading.rising
    } else {
      Heading.falling
    }

  masks_know_the_move(rising, falling, 63, before)
}

proof fn masks_are_apart(rising: u64, falling: u64) {
  require every k in 0..64 { not (has_bit(rising, k) and has_bit(falling, k)) }
  claim (rising & falling) == 0 by bits
}

proof fn word_adds_moves(
  start: Tracker,
  window: [Angle],
  first: Int,
  rising: u64,
  falling: u64,
  turns: u64,
  falling_frames: Int,
  rising_frames: Int,
  reversals: Int,
  before: Heading,
) {
  require 0 <= first <= window.size - 2, start.angle == window[1]
  require is_word_of(rising, window, first, :rising), is_word_of(falling, window, first, :falling)
  require turns == reversal_bits(rising, falling, before)
  require are_moves(start, window[2..][..first], falling_frames, rising_frames, reversals, before)
  claim are_moves(
    start,
    window[2..][..min(first + 64, window.size - 2)],
    falling_frames + falling.count_ones(),
    rising_frames + rising.count_ones(),
    reversals + turns.count_ones(),
    if rising == falling { before } else if rising > falling { :rising } else { :falling },
  )

  masks_are_apart(rising, falling)
  prove every k in 0..64 {
    has_bit(turns, k)
      == ((has_bit(falling, k) and move_before(rising, falling, k, before) is :rising)
        or (has_bit(rising, k) and move_before(rising, falling, k, before) is :falling))
  } by {
    masks_know_the_move(rising, falling, k, before)
  }

  prove every k in 0..=64 {
    are_moves(
      start,
      window[2..][..min(first + k, window.size - 2)],
      falling_frames + ones_below(falling, k),
      rising_frames + ones_below(rising, k),
      reversals + ones_below(turns, k),
      move_before(rising, falling, k, before),
    )
  } by {
    if 0 < k and first + k <= window.size - 2 { one_more_angle(start, window[2..], first + k - 1) }
  }

  ones_are_counted(falling)
  ones_are_counted(rising)
  ones_are_counted(turns)
  greater_mask_moved_last(rising, falling, before)
}

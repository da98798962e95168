// Converts cells to angles. A cell's *word* is the eight bytes that end where it does, so a short
// cell's word also has the comma before it.
part of rows

import ./tiles { tiled }

const lanes = 16

type Lane = Int where 0 <= it < lanes

// Converts one column's words, and returns the total size of their cells. It returns none if a cell
// isn't a short number. A cell that's longer than its word is misread, but comes out too small, so
// the caller has to check the total.
inline fn convert_column(words: [u64], edit angles: [Angle]) -> Size? {
  require words.size == angles.size, lanes <= words.size <= block_rows, words.size % lanes == 0

  convert_still(words, edit angles)
    else convert_three_places(words, edit angles)
    else convert_short(words, edit angles)
}

// Converts the cells if they're all the same, as they are while a joint holds still.
inline fn convert_still(words: [u64], edit angles: [Angle]) -> Size? {
  require words.size == angles.size, lanes <= words.size <= block_rows, words.size % lanes == 0

  first = words[0]
  size = cell_size(first)
  cell_and_comma = u64.max_value() <<% (8 * max(7 - size, 0))
  if ((first ^ words[words.size - 1]) & cell_and_comma) != 0 { return none }

  var changes = [u64(0); 8]
  for at in 0..words.size by 8 {
    for k in 0..8 { changes[k] |= words[at + k] ^ first }
  }

  var changed: u64 = 0
  for k in 0..8 { changed |= changes[k] }
  angle = word_angle(first, size)
  if (changed & cell_and_comma) != 0 or angle == not_short { return none }
  for at in 0..angles.size by lanes {
    for k in 0..lanes { angles[at + k] = angle }
  }

  size * words.size
}

// Converts the cells if each is an optional minus, up to three digits, a point and three more. The
// two halves of a word each get a 32-bit lane, so a vector holds twice as many cells.
inline fn convert_three_places(words: [u64], edit angles: [Angle]) -> Size? {
  require words.size == angles.size, lanes <= words.size <= block_rows, words.size % lanes == 0

  // A cell adds at most 35 to `bits`, and a block has 64 cells, so their sums never wrap.
  var highest = [u8(0); 4 * lanes], odd_marks = [u32(0); lanes], bits = [u32(0); lanes]
  for at in 0..words.size by lanes {
    var halves = [u32(0); 2 * lanes]
    for k in 0..lanes {
      halves[2 * k] = u32.wrap(words[at + k])
      halves[2 * k + 1] = u32.wrap(words[at + k] >> 32)
    }

    // Digits become 0 to 9 and the point 0. A comma becomes 0x1c and a minus 0x1d, so the last byte
    // with bit 4 is the mark that the whole degrees follow. The first byte is a mark if no other
    // is.
    var wholes = [u32(0); lanes], fractions = [u32(0); lanes], marks = [u32(0); lanes]
    for k in 0..lanes {
      front = halves[2 * k] ^ 0x3030_3030
      above_mark = ((front & 0x1010_1010) | 0x10).leading_zeros()
      wholes[k] = front & ~(u32.max_value() >> above_mark)
      fractions[k] = halves[2 * k + 1] ^ 0x3030_302e
      marks[k] = front <<% above_mark
      odd_marks[k] |= marks[k] ^ (0x1c << 27)
      bits[k] +%= u32(above_mark)
      bits[k] = if is_minus(marks[k]) { bits[k] +% 8 } else { bits[k] }
    }

    (whole_digits, fraction_digits) = (bytes_of(wholes), bytes_of(fractions))
    for k in 0..4 * lanes {
      highest[k] = max(highest[k], max(whole_digits[k], fraction_digits[k]))
    }

    for k in 0..lanes {
      magnitude = three_digits(whole_digits, k) * 1000 + three_digits(fraction_digits, k)
      angles[at + k] = if is_minus(marks[k]) { -magnitude } else { magnitude }
    }
  }

  bad_digits = masks.bitmask_x64(k => highest[k] > highest_digits[k])
  bad_marks = masks.bitmask_x16(k => odd_marks[k] >= 1 << 28)
  if bad_digits != 0 or bad_marks != 0 { return none }

  // Each cell counted 3 bits of its mark, and none of the 32 from its point on.
  var total: u32 = 0
  for k in 0..lanes { total +%= bits[k] }
  (Int(total) + (32 - 3) * words.size) / 8
}

// A mark is in the top five bits.
inline fn is_minus(mark: u32) -> Bool { (mark & (1 << 27)) != 0 }

const highest_digits: [u8; 4 * lanes] = tiled<u8>([0, 9, 9, 9])
const place_values: [i8; 4 * lanes] = tiled<i8>([0, 100, 10, 1])

// This takes no instructions, as the vector's bits stay where they are.
inline fn bytes_of(numbers: [u32; lanes]) -> [u8; 4 * lanes] {
  var bytes = [u8(0); 4 * lanes]
  for k in 0..lanes {
    for byte in 0..4 { bytes[4 * k + byte] = u8.wrap(numbers[k] >> (8 * byte)) }
  }

  bytes
}

// Written as a sum of four products, this is one instruction for all the lanes.
inline fn three_digits(digits: [u8; 4 * lanes], k: Lane) -> i32 {
  i32(digits[4 * k]) * i32(place_values[4 * k])
    + i32(digits[4 * k + 1]) * i32(place_values[4 * k + 1])
    + i32(digits[4 * k + 2]) * i32(place_values[4 * k + 2])
    + i32(digits[4 * k + 3]) * i32(place_values[4 * k + 3])
}

// Converts short numbers of any shape, each in a 64-bit lane.
simd fn convert_short(words: [u64], edit angles: [Angle]) -> Size? {
  require words.size == angles.size, words.size <= block_rows, words.size % lanes == 0

  // A lane adds up at most four sizes of up to 8, so it never wraps.
  var sizes = [0; lanes], misses: u16 = 0
  for at in 0..words.size by lanes {
    var values = [i32(0); lanes]
    for k in 0..lanes {
      size = cell_size(words[at + k])
      sizes[k] +%= size
      values[k] = word_angle(words[at + k], size)
    }

    for k in 0..lanes { angles[at + k] = values[k] }
    misses |= masks.bitmask_x16(k => values[k] == not_short)
  }

  if misses == 0 { sizes.sum() } else { none }
}

type CellSize = Int where 0 <= it <= 8

// Counts the bytes after a word's last comma, or all eight if it has none.
inline fn cell_size(word: u64) -> CellSize {
  others = word ^ 0x2c2c_2c2c_2c2c_2c2c
  commas = ~(((others & 0x7f7f_7f7f_7f7f_7f7f) +% 0x7f7f_7f7f_7f7f_7f7f) | others)
  (commas & 0x8080_8080_8080_8080).leading_zeros() >> 3
}

inline fn word_angle(word: u64, size: CellSize) -> Angle {
  short_angle(word >> ((64 - 8 * size) & 63), size)
}

// This is more than any short number.
const not_short = max_angle

// Reads the first `size` bytes of a word, if they're an optional minus, up to four digits, and then
// perhaps a point and up to three more. Otherwise it returns not_short. It has no branches or
// guards, so that it can run in a lane.
inline fn short_angle(word: u64, size: Int) -> Angle {
  // Digits become 0 to 9, a minus 0 and a point 0x1e. The number then moves to the word's end.
  is_negative = (word & 0xff) == '-'
  flips: u64 = if is_negative { 0x3030_3030_3030_302d } else { 0x3030_3030_3030_3030 }
  cell = (word ^ flips) <<% ((0 -% size *% 8) & 63)

  // Shift it into the form dddd.ddd, as if a whole number had a point after it. Only a point has
  // bit 4, and the shift is 8 for each of the last four bytes that comes before it.
  point = (cell >> 36) & 0x0101_0101
  eights = (point -% 1) & 0x0808_0808
  sixteens = eights +% (eights >> 16)
  shift = Int((sixteens +% (sixteens >> 8)) & 63)
  digits = (cell >> shift) ^ if point == 0 { u64(0) } else { 0x1e_0000_0000 }

  // Every byte has to be a digit, with 0 where the point was, and none can be lost by the shift.
  too_high = ((digits +% 0x7676_767f_7676_7676) | digits) & 0x8080_8080_8080_8080
  lost = cell ^ ((cell >> shift) <<% shift)
  marks = Int(is_negative) + Int(point != 0)
  is_valid = ((too_high | lost) == 0) & (marks < size) & (size <= 8)

  // Join neighboring digits into pairs, and pairs into the two halves.
  pairs = (digits *% 10 +% (digits >> 8)) & 0x00ff_00ff_00ff_00ff
  halves = pairs *% 100 +% (pairs >> 16)
  magnitude = Int((halves & 0xffff) * 1000 + ((halves >> 32) & 0xffff))
  i32(if not is_valid { not_short } else if is_negative { -magnitude } else { magnitude })
}

fn long_angle(cell: [u8]) -> Angle? {
  text = try cell.utf8()
  unquoted = text.strip_prefix("\"")?.strip_suffix("\"") else text
  read_angle(unquoted.trim_chars(" "))
}

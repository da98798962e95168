// Reads rows whose angles all have three decimal places, by expecting each to look like the last.
//
// A smooth motion seldom changes how many characters an angle has. So a *group* of seven cells
// usually has its digits, signs, points and commas just where the row above has them. One vector
// compare with that *pattern* checks every byte, one shuffle lines the digits up, and one multiply
// turns them into numbers. When the compare fails, a new pattern is learned from the row.
import masks
import ./motion { Angle }
import ./tiles { tiled }

const window_bytes = 64

// This many cells always fit in a window, even if each is "-999.999," and the last has a CR LF.
const group_cells = 7

// Rows are read this many at a time, and are then turned into columns.
pub const batch_rows = 16

type Row = Int where 0 <= it < batch_rows
pub type RowCount = Int where 0 <= it <= batch_rows
type Window = [u8; window_bytes]

// A sum of four bytes times their weights.
type Half = i32 where -(1 << 17) <= it <= 1 << 17

// The whole degrees and then the thousandths of each cell in a group.
type Halves = [Half; 16]

type CellCount = u8 where 1 <= it <= group_cells

// `zeros` is the group's text with each digit as '0'. A window that's been xored with it matches if
// no byte is above its `highest`. Each cell then gets eight bytes, which come from `sources`: four
// for its whole degrees, and four for its thousandths. `weights` has their signed place values.
data Group {
  zeros: Window = [0; window_bytes],
  highest: Window = [0; window_bytes],
  sources: Window = [0; window_bytes],
  weights: [i8; window_bytes] = [0; window_bytes],
  rows: [Halves; batch_rows] = [[0; 16]; batch_rows],
  size: u8 = 0,  // of the text, with the comma or line ending after it
  cells: CellCount,
  is_last: Bool,
  padding: [u8; 61] = [0; 61],  // so that no vector straddles two cache lines
}

// `credit` is the time that patterns have lately saved, less what it took to learn them.
pub type Patterns { groups: List<Group>, credit: Int = 0 }

// Learning a pattern takes about as long as this many matches save.
const learning_cost = 12

pub fn Patterns.new(columns: Size) -> Patterns {
  var groups = List<Group>()
  for first in 0..columns by group_cells {
    cells = min(columns - first, group_cells)
    var group = Group { cells: u8(cells), is_last: first + cells == columns }

    // Any real pattern will do to start with.
    text = "{"0.000,".repeat(cells - 1)}0.000{if group.is_last { "\n" } else { "," }}"
    if not group.learn(last_window(text)) { panic("zeros are angles") }
    groups.push(group)
  }

  Patterns { groups }
}

// Allows every pattern to change in each row of a batch, as it may when a scene starts.
fn Patterns.full_credit(self) -> Int { learning_cost * batch_rows * @groups.size }

pub fn Patterns.renew_credit(edit self) { @credit = @full_credit() }

// False once the patterns have changed so often that it's faster to do without them.
pub fn Patterns.are_paying_off(self) -> Bool { @credit > 0 }

// Reads up to `most` rows. It stops at one that doesn't begin with `prefix`, or isn't a whole line
// of angles with three places.
pub fn Patterns.read(edit self, bytes: [u8], prefix: [u8], most: RowCount) -> Batch {
  batch = read_batch(edit @groups, bytes, prefix, most)
  saved = batch.rows * @groups.size - batch.changes * learning_cost
  @credit = min(@credit + saved, @full_credit())
  batch
}

// `changes` counts the patterns that had to be learned.
pub data Batch { rows: RowCount, bytes: Size, changes: Size }

simd fn read_batch(edit groups: [Group], bytes: [u8], prefix: [u8], most: RowCount) -> Batch {
  var at: Size = 0, changes: Size = 0
  for row in 0..most {
    if not has_prefix(bytes[at..], prefix) { return Batch { rows: row, bytes: at, changes } }
    var cell = at + prefix.size
    for edit group in groups {
      var window = [u8(0); window_bytes]
      if cell <= bytes.size - window_bytes {
        for k in 0..window_bytes { window[k] = bytes[cell + k] }
      } else {
        window = last_window(bytes[cell..])
      }

      bytes.prefetch(cell + 16 * window_bytes)
      var values = group.values_in(window)
      if not group.matches(values) {
        if not group.learn(window) { return Batch { rows: row, bytes: at, changes } }
        values = group.values_in(window)
        changes += 1
      }

      group.convert(values, row)
      cell += group.size
    }

    at = cell
  }

  Batch { rows: most, bytes: at, changes }
}

// Compares a word at a time, as a call would take longer than the rest of a short row.
inline fn has_prefix(bytes: [u8], prefix: [u8]) -> Bool {
  if bytes.size < prefix.size { return false }
  if prefix.size < 8 { return bytes.starts_with(prefix) }
  var at: Size = 0
  while at + 8 < prefix.size {
    if bytes.load_le64(at) != prefix.load_le64(at) { return false }
    at += 8
  }

  bytes.load_le64(prefix.size - 8) == prefix.load_le64(prefix.size - 8)
}

// Pads the end of the bytes with zeros, which no pattern has.
fn last_window(bytes: [u8]) -> Window {
  require bytes.size <= window_bytes

  var window = [u8(0); window_bytes]
  window[..bytes.size].copy_from(bytes)
  window
}

inline fn Group.values_in(self, window: Window) -> Window {
  var values = [u8(0); window_bytes]
  for k in 0..window_bytes { values[k] = window[k] ^ @zeros[k] }
  values
}

inline fn Group.matches(self, values: Window) -> Bool {
  masks.bitmask_x64(k => values[k] > @highest[k]) == 0
}

inline fn Group.convert(edit self, values: Window, row: Row) {
  edit halves = @rows[row]
  var digits = [u8(0); window_bytes]
  for k in 0..window_bytes { digits[k] = values[Int(@sources[k] & 63)] }

  // Written as a sum of four products, this is one instruction.
  for k in 0..16 {
    halves[k] = i32(digits[4 * k]) * i32(@weights[4 * k])
      + i32(digits[4 * k + 1]) * i32(@weights[4 * k + 1])
      + i32(digits[4 * k + 2]) * i32(@weights[4 * k + 2])
      + i32(digits[4 * k + 3]) * i32(@weights[4 * k + 3])
  }
}

// For each of a cell's eight bytes, its distance from the point and its place value.
const distances: [i8; window_bytes] = tiled<i8>([-4, -3, -2, -1, 0, 1, 2, 3])
const place_values: [i8; window_bytes] = tiled<i8>([0, 100, 10, 1])

// Takes the pattern of a window's first cells. Each has to be an optional minus, up to three
// digits, a point and three more. If not, this returns false and changes nothing.
inline fn Group.learn(edit self, window: Window) -> Bool {
  all_points = masks.bitmask_x64(k => window[k] == '.')
  var left = all_points, places: u64 = 0, point = 0
  for cell in 0..group_cells {
    if cell == @cells { break }
    point = masks.first_set_bit(left)
    left = masks.clear_first_set_bit(left)
    places |= u64(point) << (8 * cell)
  }

  end = point + 4
  if end >= window_bytes - 1 { return false }
  (in_cells, at_end) = ((u64(1) << end) - 1, u64(1) << end)
  points = all_points & in_cells
  digits = masks.bitmask_x64(k => (window[k] ^ '0') <= 9) & in_cells
  commas = masks.bitmask_x64(k => window[k] == ',')
  separators = (points <<% 4) & in_cells
  signs = masks.bitmask_x64(k => window[k] == '-') & ((separators <<% 1) | 1)
  flaws = (in_cells ^ (points | digits | (separators & commas) | signs))
    | (separators & ~commas)
    | (((points <<% 1) | (points <<% 2) | (points <<% 3)) & ~digits)
    | (digits & (digits >> 1) & (digits >> 2) & (digits >> 3))
  if flaws != 0 { return false }

  var size = end + 1
  if @is_last {
    newlines = masks.bitmask_x64(k => window[k] == '\n')
    has_return = (masks.bitmask_x64(k => window[k] == '\r') & at_end) != 0
    size += Int(has_return)
    if ((newlines >> (size - 1)) & 1) == 0 { return false }
  } else if (commas & at_end) == 0 {
    return false
  }

  // A cell starts five bytes after the point before it.
  (point_at, start_at) = (spread(places), spread((places <<% 8) +% 0x0505_0505_0505_0500))
  var firsts = [u8(0); window_bytes]
  for k in 0..window_bytes { firsts[k] = window[Int(start_at[k] & 63)] }
  for k in 0..window_bytes {
    is_digit = (window[k] ^ '0') <= 9
    @zeros[k] = if is_digit { '0' } else { window[k] }
    @highest[k] = if u8(k) >= u8(size) { 255 } else if is_digit { 9 } else { 0 }

    source = i8.wrap(point_at[k]) +% distances[k]
    weight = if firsts[k] == '-' { 0 -% place_values[k] } else { place_values[k] }
    @sources[k] = u8.wrap(source)
    @weights[k] = if source < i8.wrap(start_at[k]) { 0 } else { weight }
  }

  @size = u8(size)
  true
}

// Repeats each of a word's bytes eight times.
inline fn spread(word: u64) -> Window {
  var bytes = [u8(0); window_bytes], spread_bytes = [u8(0); window_bytes]
  words = [word; 8]
  for k in 0..8 {
    for byte in 0..8 { bytes[8 * k + byte] = u8.wrap(words[k] >> (8 * byte)) }
  }

  for k in 0..window_bytes { spread_bytes[k] = bytes[k / 8 * 9] }
  spread_bytes
}

// Stores the rows that were last read, at `start` in each column of `angles`. It writes batch_rows
// of them, however many there were.
pub simd fn Patterns.store(self, edit angles: [Angle], column_size: Size, start: Size) {
  var slot = start
  for group in @groups {
    // Each vector starts with two rows of eight cells. Three rounds of shuffles then leave it with
    // one column.
    var vectors = [[Angle(0); 16]; 8]
    for pair in 0..8 {
      var both = [Half(0); 32]
      for k in 0..16 {
        (both[k], both[16 + k]) = (group.rows[2 * pair][k], group.rows[2 * pair + 1][k])
      }

      for k in 0..16 { vectors[pair][k] = both[2 * k] * 1000 + both[2 * k + 1] }
    }

    columns = unzip(unzip(unzip(vectors)))
    for cell in 0..group_cells {
      if cell == group.cells { break }
      edit to = angles[slot..slot + batch_rows]
      for k in 0..batch_rows { to[k] = columns[cell][k] }
      slot += column_size
    }
  }
}

// Puts the items at even positions first, and then those at odd ones.
inline fn unzip(vectors: [[Angle; 16]; 8]) -> [[Angle; 16]; 8] {
  var unzipped = [[Angle(0); 16]; 8]
  for pair in 0..4 {
    var both = [Angle(0); 32]
    for k in 0..16 {
      (both[k], both[16 + k]) = (vectors[2 * pair][k], vectors[2 * pair + 1][k])
    }

    for k in 0..16 { unzipped[pair][k] = both[2 * k] }
    for k in 0..16 { unzipped[4 + pair][k] = both[2 * k + 1] }
  }

  unzipped
}

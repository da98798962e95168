// The fast way to read rows that are in the same scene as the row before. It finds their cells with
// vector compares, and then converts a column's numbers side by side, each in a 64-bit lane. It
// never rejects a row: any that it's unsure of is left to `add_line`.
part of rows

import masks

const scan_bytes = 64
const group_rows = 16

type Lane = Int where 0 <= it < group_rows

// The cells of up to group_rows rows, by column and then row. `words` has each cell's first eight
// bytes. A cell ends a byte before the next one starts, so `starts` has an extra column.
data Group { words: List<[u64; group_rows]>, starts: List<[Int; group_rows]> }

fn Group.new(columns: Size) -> Group {
  Group {
    words: List.filled(columns, [u64(0); group_rows]),
    starts: List.filled(columns + 1, [0; group_rows]),
  }
}

// Adds the rows from `start` on that begin with `prefix`, and returns where it stopped. The prefix
// is the last row's scene and the comma after it, just as they were written. The batch has to have
// been made with room for these same bytes.
simd fn Batch.add_rows_like(
  edit self,
  bytes: [u8],
  start: Size,
  prefix: [u8],
  edit group: Group,
) -> Size {
  require start <= bytes.size

  var line_starts = [start; group_rows + 1]
  loop {
    var found = 0
    while found < group_rows and bytes[line_starts[found]..].starts_with(prefix) {
      cell = line_starts[found] + prefix.size
      line_starts[found + 1] = group.find_cells(found, bytes, cell) else break
      found += 1
    }

    added = @store_angles(bytes, group, found)
    @lines += added
    @end_frames(added)
    if added < group_rows { return line_starts[added] }
    line_starts[0] = line_starts[group_rows]
  }
}

// Splits a row at its commas and its line ending, and returns where the next line starts. If the
// row has too few or too many commas, a cell gets a newline or a comma, and so won't convert.
inline fn Group.find_cells(edit self, row: Lane, bytes: [u8], start: Size) -> Size? {
  last = @words.size - 1
  var cell = start, scanned = start, commas = try bits_for(',', bytes, start)
  for column in 0..last {
    while commas == 0 {
      scanned += scan_bytes
      commas = try bits_for(',', bytes, scanned)
    }

    @words[column][row] = bytes.load_le64(cell)
    @starts[column][row] = cell
    cell = scanned + masks.first_set_bit(commas) + 1
    commas = masks.clear_first_set_bit(commas)
  }

  newlines = try bits_for('\n', bytes, cell)
  if newlines == 0 { return none }
  next_line = cell + masks.first_set_bit(newlines) + 1
  @words[last][row] = bytes.load_le64(cell)
  @starts[last][row] = cell
  @starts[last + 1][row] = next_line - Int(bytes[next_line - 2] == '\r')
  next_line
}

// Marks where a byte is, in the scan_bytes from `at`. Returns none if the bytes end too soon for a
// word to be loaded from each of those.
inline fn bits_for(byte: u8, bytes: [u8], at: Size) -> u64? {
  if at + scan_bytes + 8 > bytes.size { return none }
  masks.bitmask_x64(k => bytes[at + k] == byte)
}

// Stores the angles of a group's first rows after the batch's frames. Returns how many of those
// rows come before the first that has a cell which isn't an angle.
inline fn Batch.store_angles(edit self, bytes: [u8], group: Group, rows: Size) -> Size {
  var good_rows = rows
  for column, words in group.words {
    (starts, next_starts) = (group.starts[column], group.starts[column + 1])
    var values = [i32(0); group_rows]
    for k in 0..group_rows {
      values[k] = short_angle(words[k], next_starts[k] -% starts[k] -% 1)
    }

    slot = column * @column_size + @frames
    edit angles = @angles[slot..slot + group_rows]
    for k in 0..group_rows { angles[k] = values[k] }

    var missed = u64(masks.bitmask_x16(k => values[k] == not_short))
    while missed != 0 and masks.first_set_bit(missed) < good_rows {
      row = masks.first_set_bit(missed)
      missed = masks.clear_first_set_bit(missed)
      match long_angle(bytes[group.starts[column][row]..group.starts[column + 1][row] - 1]) {
        some(angle) => angles[row] = angle
        none => good_rows = row
      }
    }
  }

  good_rows
}

// This is more than any short number, but can be stored as an angle until it's replaced.
const not_short = max_angle

// Reads the first `size` bytes of a word, if they're an optional minus, up to four digits, and then
// perhaps a point and up to three more. Otherwise it returns not_short. It has no branches or
// guards, so that it can run in a lane, and takes any size, as a spare lane's is stale.
inline fn short_angle(word: u64, size: Int) -> Angle {
  // Digits become 0 to 9, a minus 0 and a point 0x1e. The number then moves to the word's end.
  is_negative = (word & 0xff) == '-'
  flips: u64 = if is_negative { 0x3030_3030_3030_302d } else { 0x3030_3030_3030_3030 }
  cell = (word ^ flips) <<% ((0 -% size *% 8) & 63)

  // Shift it into the form dddd.ddd, as if a whole number had a point after it. Only a point has
  // bit 4, and the shift is 8 for each of the last four bytes that comes before it.
  point = (cell >> 36) & 0x0101_0101
  eights = (point -% 1) & 0x0808_0808
  sixteens = eights +% (eights >> 16)
  shift = Int((sixteens +% (sixteens >> 8)) & 63)
  digits = (cell >> shift) ^ if point == 0 { u64(0) } else { 0x1e_0000_0000 }

  // Every byte has to be a digit, with 0 where the point was, and none can be lost by the shift.
  too_high = ((digits +% 0x7676_767f_7676_7676) | digits) & 0x8080_8080_8080_8080
  lost = cell ^ ((cell >> shift) <<% shift)
  marks = Int(is_negative) + Int(point != 0)
  is_valid = ((too_high | lost) == 0) & (marks < size) & (size <= 8)

  // Join neighboring digits into pairs, and pairs into the two halves.
  pairs = (digits *% 10 +% (digits >> 8)) & 0x00ff_00ff_00ff_00ff
  halves = pairs *% 100 +% (pairs >> 16)
  magnitude = Int((halves & 0xffff) * 1000 + ((halves >> 32) & 0xffff))
  i32(if not is_valid { not_short } else if is_negative { -magnitude } else { magnitude })
}

fn long_angle(cell: [u8]) -> Angle? {
  text = try cell.utf8()
  unquoted = text.strip_prefix("\"")?.strip_suffix("\"") else text
  read_angle(unquoted.trim_chars(" "))
}

// The fast ways to read rows. They never reject one: any that they're unsure of is left to
// `add_line`. The top of rows.stet says when each takes over.
part of rows

// A fast reader stores its rows' angles after the run's frames, and they only count once it has
// called this. If one of the lines is a header, this returns false and counts none of them.
inline fn RowReader.accept_stored(edit self, lines: [u8], rows: Size) -> Bool {
  if @has_stored_header(lines, rows) { return false }
  @lines += rows
  @run.frames += rows
  true
}

// Narrower rows than this leave most of a pattern's vector empty.
const min_patterned_columns = 3

// Reads rows for as long as patterns suit them, and returns where they end.
fn RowReader.read_patterned(edit self, bytes: [u8], add: fn(Run)) -> Size {
  @patterns.renew_credit()
  var at: Size = 0
  while at < bytes.size and @patterns.are_paying_off() {
    if not @enter_scene_of(bytes[at..].cut('\n').0, add) { break }
    end = @add_patterned_rows(bytes, at, add)
    if end == at { break }
    at = end
  }

  at
}

// The same, within the current scene.
fn RowReader.add_patterned_rows(edit self, bytes: [u8], start: Size, add: fn(Run)) -> Size {
  var at = start
  while @patterns.are_paying_off() {
    if @run.frames + batch_rows > @run.column_size { @flush(add) }

    // One short batch makes up for another, so that the rest are stored as whole cache lines.
    most = batch_rows - @run.frames % batch_rows
    batch = @patterns.read(bytes[at..], @prefix, most)
    if batch.rows > 0 {
      @patterns.store(edit @run.angles, @run.column_size, @run.frames)
      if not @accept_stored(bytes[at..at + batch.bytes], batch.rows) { break }
    }

    at += batch.bytes
    if batch.rows < most { break }
  }

  at
}

// A *block* is some rows that begin with the same prefix as the row before them. Their commas are
// found with vector compares, and their cells are sorted into columns, to be converted side by
// side.
const block_rows = 64

const scan_bytes = 64

// Fewer rows than this are read faster one at a time.
const min_block_rows = 3

// This many short cells and their commas always fit in one scan.
const scan_cells = 7

// `cursors` has where each row's next cell starts, and `ends` where its last one ends. `words` has
// the words of the columns from one scan.
data Block {
  cursors: [Size; block_rows] = [0; block_rows],
  ends: [Size; block_rows] = [0; block_rows],
  words: [[u64; block_rows]; scan_cells] = [[0; block_rows]; scan_cells],
}

// Lists where each line starts, and then where the last one ends.
simd fn find_line_starts(bytes: [u8], edit starts: List<Size>) {
  starts.clear()
  starts.push(0)

  // Most scans find nothing, so 64 are made before any is looked at.
  var newlines = [u64(0); 64], at: Size = 0
  while at + 64 * scan_bytes <= bytes.size {
    page = bytes[at..at + 64 * scan_bytes]
    for scan in 0..64 {
      newlines[scan] = masks.bitmask_x64(k => page[scan * scan_bytes + k] == '\n')
    }

    var scans = masks.bitmask_x64(k => newlines[k] != 0)
    while scans != 0 {
      scan = masks.first_set_bit(scans)
      scans = masks.clear_first_set_bit(scans)
      push_line_starts(newlines[scan], at + scan * scan_bytes, edit starts)
    }

    at += 64 * scan_bytes
  }

  while at + scan_bytes <= bytes.size {
    push_line_starts(masks.bitmask_x64(k => bytes[at + k] == '\n'), at, edit starts)
    at += scan_bytes
  }

  for k in at..bytes.size {
    if bytes[k] == '\n' { starts.push(k + 1) }
  }

  if starts.last() != bytes.size { starts.push(bytes.size) }
}

inline fn push_line_starts(newlines: u64, at: Size, edit starts: List<Size>) {
  var left = newlines
  while left != 0 {
    starts.push(at + masks.first_set_bit(left) + 1)
    left = masks.clear_first_set_bit(left)
  }
}

// Makes a block of the lines from `first` on, and returns how many it has. A line is left out if
// it's too near either end of the bytes for a word to be loaded or a scan to be made.
fn RowReader.find_block(edit self, bytes: [u8], first: Size) -> Size {
  size = @prefix.size
  if size == 0 or @line_starts[first] + size < 8 { return 0 }

  // The prefix is compared a word at a time. Its last word may overlap the one before.
  var last_word: u64 = 0, last_mask: u64 = 0
  for byte in @prefix.last_items(8) {
    last_word = (last_word >> 8) | (u64(byte) << 56)
    last_mask = (last_mask >> 8) | (0xff << 56)
  }

  starts = @line_starts[first..].first_items(block_rows + 1)
  for row in 0..starts.size - 1 {
    (cell, next) = (starts[row] + size, starts[row + 1])
    if cell >= next or next + scan_bytes > bytes.size { return row }
    if (bytes.load_le64(cell - 8) & last_mask) != last_word { return row }

    var at: Size = 0
    while at + 8 < size {
      if bytes.load_le64(starts[row] + at) != @prefix.load_le64(at) { return row }
      at += 8
    }

    @block.cursors[row] = cell
    @block.ends[row] = next - 1 - Int(bytes[next - 2] == '\r')
  }

  starts.size - 1
}

// Adds all of a block's rows, or returns false and adds none. `first_line` is where `find_block`
// began it, and the run has to have room for a block.
simd fn RowReader.add_block(edit self, bytes: [u8], first_line: Size, rows: Size) -> Bool {
  require 0 < rows <= block_rows

  // Spare lanes read the last row again, and their angles are left beyond the run's frames.
  padded = rows.round_up(lanes)
  for row in rows..padded {
    (@block.cursors[row], @block.ends[row]) = (@block.cursors[rows - 1], @block.ends[rows - 1])
  }

  // Each byte but the commas has to be accounted for by a cell that was converted.
  last = @names.size - 1
  var unread = -padded * last
  for row in 0..padded { unread += @block.ends[row] - @block.cursors[row] }

  for first in 0..=last by scan_cells {
    commas = min(last - first, scan_cells)
    is_split = if commas == scan_cells {
      @block.split(bytes, padded, scan_cells)
    } else {
      @block.split(bytes, padded, commas) and @block.split_last(bytes, padded, commas)
    }

    if not is_split { return false }
    for cell in 0..min(commas + 1, scan_cells) {
      slot = @run.next_slot(first + cell)
      unread -= convert_column(@block.words[cell][..padded], edit @run.angles[slot..slot + padded])
        else return false
    }
  }

  lines = bytes[@line_starts[first_line]..@line_starts[first_line + rows]]
  unread == 0 and @accept_stored(lines, rows)
}

// Takes the words before each row's next few commas. Returns false if a scan has too few.
inline fn Block.split(edit self, bytes: [u8], rows: Size, commas: Size) -> Bool {
  require rows <= block_rows, commas <= scan_cells

  if commas == 0 { return true }
  var all_offsets = 0
  for row in 0..rows {
    cell = @cursors[row]
    if cell < 8 or cell > bytes.size - scan_bytes { return false }
    window = bytes[cell - 8..cell + scan_bytes]
    var found = masks.bitmask_x64(k => window[8 + k] == ','), offset = 0
    for comma in 0..scan_cells {
      if comma == commas { break }
      offset = masks.first_set_bit(found)
      found = masks.clear_first_set_bit(found)
      @words[comma][row] = window.load_le64(offset)
    }

    all_offsets |= offset
    @cursors[row] = cell + offset + 1
  }

  all_offsets < scan_bytes
}

// Takes each row's last word. Returns false if a row had too few commas, and ran into the next.
inline fn Block.split_last(edit self, bytes: [u8], rows: Size, cell: Size) -> Bool {
  require rows <= block_rows, cell < scan_cells

  for row in 0..rows {
    if @cursors[row] > @ends[row] { return false }
    @words[cell][row] = bytes.load_le64(@ends[row] - 8)
  }

  true
}

// A longer prefix is likely to be a damaged line, which only `add_line` should spend memory on.
const max_prefix_bytes = 4096

// Takes a line's scene and prefix, if they're new. Returns false if they can't be read, or are too
// long.
fn RowReader.enter_scene_of(edit self, line: [u8], add: fn(Run)) -> Bool {
  if not @prefix.is_empty() and line.starts_with(@prefix) { return true }
  if not line.has(',') { return false }
  prefix = scene_prefix(line, @names.size)
  if prefix.size > max_prefix_bytes { return false }
  [scene, ""] = (read_cells(prefix, 1, 3).first catch BadLine(_) { return false }) else return false
  if scene.is_empty() { return false }
  @enter(scene, prefix, add)
  true
}

// Adds a row a cell at a time, or returns false.
fn RowReader.add_simple_row(edit self, line: [u8], add: fn(Run)) -> Bool {
  if not @enter_scene_of(line, add) { return false }

  var start = @prefix.size
  for column in 0..@names.size {
    if start > line.size { return false }
    end = start + line[start..].find_or_end(',')
    var angle: Angle = not_short
    if end >= 8 and end - start <= 8 { angle = word_angle(line.load_le64(end - 8), end - start) }
    if angle == not_short { angle = long_angle(line[start..end]) else return false }
    @run.angles[@run.next_slot(column)] = angle
    start = end + 1
  }

  start > line.size and @accept_stored(line, 1)
}

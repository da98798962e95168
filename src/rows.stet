// Reads the lines of a show: a CSV file with a row for each frame, which has the scene's name and
// then each joint's angle in degrees.
//
// There are four readers. Each takes what those above it leave, and the first three are the fast
// ones, in rows_fast.stet.
//
// 1. `read_patterned` goes first, if the show has at least `min_patterned_columns` joints. It takes
//    rows whose angles all have three places. At the first other line, or once its patterns change
//    too often to pay, it leaves the rest of the bytes to `read_blocks`, which picks from the
//    others.
// 2. `add_block` takes from `min_block_rows` to `block_rows` rows of the current scene at once, if
//    all their angles are short numbers.
// 3. `add_simple_row` takes one row that no block took, such as one that starts a scene, or has a
//    long number or spaces.
// 4. `add_line` takes any line, by the full rules of CSV. Only it skips a blank line, or refuses
//    one.
part rows_cells, rows_fast, rows_header, rows_numbers

import csv
import masks
import ./motion { Angle, max_angle }
import ./patterns { Patterns, batch_rows }
import ./rig { Degrees }

// `line` counts from 1, at the start of the bytes that were being read.
pub data BadLine { line: Size, message: Text }

pub fn is_blank(line: [u8]) -> Bool { line.utf8() is some(text) and text.is_blank() }

// Successive frames of one scene, with the angles of each column side by side for the vector code.
pub type Run {
  pub readonly scene: Text = "",
  pub readonly frames: Size = 0,
  column_size: Size,
  angles: List<Angle>,
}

pub fn Run.angles_in(self, column: Size) -> [Angle] {
  claim result == @column(column) and result.size == @frames

  @angles[column * @column_size..column * @column_size + @frames]
}

// Where a column's next angle goes in `angles`.
inline fn Run.next_slot(self, column: Size) -> Int { column * @column_size + @frames }

pub spec fn Run.column(self, column: Int) -> [Angle] {
  start = column * @column_size
  if 0 <= start and start + @frames <= @angles.size { @angles[start..start + @frames] } else { [] }
}

// A run is passed on once it has about this many angles, so that it stays in a core's cache.
const run_angles = 64 * 1024

// `names` has the name of the joint in each column of angles. `prefix` is the latest row's scene
// and the comma after it, just as they were written.
pub type RowReader {
  names: List<Text>,
  header: HeaderSigns,
  pub readonly lines: Size = 0,
  run: Run,
  prefix: List<u8> = [],
  patterns: Patterns,
  line_starts: List<Size> = [],
  block: Block = Block {},
}

// The most that will be read is `bytes`, which only guides how much room is made.
pub fn RowReader.new(take names: List<Text>, bytes: Size) -> RowReader {
  require names.size > 0

  column_size = min(run_angles, bytes / 8).ceil_div(names.size).round_up(lanes) + block_rows
  angles = List<Angle>.filled(column_size * names.size, 0)
  run = Run { column_size, angles }
  RowReader { header: HeaderSigns(names), patterns: Patterns(names.size), names, run }
}

// Reads whole lines, and passes each run to `add` as it ends. The last one is left for `flush`.
pub fn RowReader.read(edit self, bytes: [u8], add: fn(Run)) {
  end = if @names.size >= min_patterned_columns { @read_patterned(bytes, add) } else { 0 }
  if end < bytes.size { @read_blocks(bytes[end..], add) }
}

// Reads every line: in a block if it can, and otherwise by itself.
fn RowReader.read_blocks(edit self, bytes: [u8], add: fn(Run)) {
  find_line_starts(bytes, edit @line_starts)
  var next: Size = 0
  while next < @line_starts.size - 1 {
    if @run.frames + block_rows > @run.column_size { @flush(add) }
    rows = @find_block(bytes, next)
    if rows >= min_block_rows and @add_block(bytes, next, rows) {
      next += rows
      continue
    }

    for _ in 0..max(rows, 1) {
      line = without_ending(bytes[@line_starts[next]..@line_starts[next + 1]])
      if not @add_simple_row(line, add) { @add_line(line, add) }
      next += 1
    }
  }
}

// Passes on the frames that have been read, if there are any.
pub fn RowReader.flush(edit self, add: fn(Run)) {
  if @run.frames > 0 { add(@run) }
  @run.frames = 0
}

fn without_ending(line: [u8]) -> [u8] {
  line.strip_suffix("\r\n") else line.strip_suffix("\n") else line
}

// Reads any line, slowly.
fn RowReader.add_line(edit self, line: [u8], add: fn(Run)) {
  @lines += 1
  if @is_header(line) {
    fail BadLine { line: @lines, message: "the header is repeated" }
  }

  Cells { first: cells, count } = read_cells(line, @lines, @names.size + 1)
  if count == 0 { return }
  if count != @names.size + 1 {
    message = "expected {@names.size + 1} cells, but found {count}"
    fail BadLine { line: @lines, message }
  }

  if cells[0].is_empty() {
    fail BadLine { line: @lines, message: "the scene has no name" }
  }

  @enter(cells[0], scene_prefix(line, @names.size), add)
  for column, name in @names {
    @run.angles[@run.next_slot(column)] = read_angle(cells[column + 1]) else {
      message = "{name} must be -500000 to 500000 degrees, with at most 3 decimal places"
      fail BadLine { line: @lines, message }
    }
  }

  @run.frames += 1
}

fn RowReader.enter(edit self, scene: Str, prefix: [u8], add: fn(Run)) {
  if scene != @run.scene {
    @flush(add)
    @run.scene = scene
  }

  @prefix = copy prefix
}

// A valid row up to its first angle. Commas are counted from the end, as a name may have some.
fn scene_prefix(line: [u8], columns: Size) -> [u8] {
  require line.has(',')

  var name = line
  for _ in 0..columns { name = name.cut_last(',').0 }
  line[..name.size + 1]
}

fn read_angle(cell: Str) -> Angle? { Angle.of((try Degrees.read(cell)).units) }

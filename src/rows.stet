// Reads the lines of a show: a CSV file with a row for each frame, which has the scene's name and
// then each joint's angle in degrees.
part rows_cells, rows_fast, rows_header, rows_numbers

import csv
import masks
import ./motion { Angle, max_angle }
import ./patterns { Patterns, batch_rows }
import ./rig { Degrees }

// `line` counts from 1, at the start of the bytes that were being read.
pub data BadLine { line: Size, message: Text }

pub fn is_blank(line: [u8]) -> Bool { line.utf8() is some(text) and text.is_blank() }

// Returns the position in `joints` of the name over each column of angles.
pub fn read_header(line: [u8], number: Size, joints: [Text]) -> List<Size> {
  claim if succeeds { result.size == joints.size and is_one_each(result) }

  // If there are too many columns, the first spare one is enough to refuse them.
  cells = read_cells(line, number, joints.size + 2).first
  ["scene", ..] = cells
    else fail BadLine { line: number, message: "the first column must be scene" }

  positions = Map.of_pairs(List.filled_by(joints.size, at => (joints[at][..], at)))
  var columns = List<Size>(), has_column = List.filled(joints.size, false)
  for name in cells[1..] {
    invariant columns.size == has_column.count(has => has)
    invariant every at in columns { at < joints.size }
    invariant every at in 0..joints.size { has_column[at] == columns.has(at) }
    invariant are_distinct(columns)

    at = positions.get(name)
      else fail BadLine { line: number, message: "the rig has no joint {shortened(name)}" }
    if has_column[at] {
      fail BadLine { line: number, message: "there are two columns for {name}" }
    }

    has_column[at] = true
    columns.push(at)
  }

  if has_column.find(false) is some(at) {
    fail BadLine { line: number, message: "there's no column for {joints[at]}" }
  }

  columns
}

// A damaged header may have a cell of megabytes.
fn shortened(name: Str) -> Text {
  if name.size <= 200 { name } else { "{name.first_bytes(200)}…" }
}

// Each joint has exactly one column, and each column has a joint.
pub spec fn is_one_each(columns: [Size]) -> Bool {
  are_distinct(columns)
    and (every joint in columns { joint < columns.size })
    and every joint in 0..columns.size {
      any each in columns { each == joint }
    }
}

pub spec fn are_distinct(columns: [Size]) -> Bool {
  every later in 0..columns.size {
    every earlier in 0..later { columns[earlier] != columns[later] }
  }
}

// Successive frames of one scene, with the angles of each column side by side for the vector code.
pub type Run {
  pub readonly scene: Text = "",
  pub readonly frames: Size = 0,
  column_size: Size,
  angles: List<Angle>,
}

pub fn Run.angles_in(self, column: Size) -> [Angle] {
  claim result == @column(column) and result.size == @frames

  @angles[column * @column_size..column * @column_size + @frames]
}

pub spec fn Run.column(self, column: Int) -> [Angle] {
  start = column * @column_size
  if 0 <= start and start + @frames <= @angles.size { @angles[start..start + @frames] } else { [] }
}

// A run is passed on once it has about this many angles, so that it stays in a core's cache.
const run_angles = 64 * 1024

// `names` has the name of the joint in each column of angles. `prefix` is the latest row's scene
// and the comma after it, just as they were written.
pub type RowReader {
  names: List<Text>,
  header: HeaderSigns,
  pub readonly lines: Size = 0,
  run: Run,
  prefix: List<u8> = [],
  patterns: Patterns,
  line_starts: List<Size> = [],
  block: Block = Block {},
}

// The most that will be read is `bytes`, which only guides how much room is made.
pub fn RowReader.new(take names: List<Text>, bytes: Size) -> RowReader {
  require names.size > 0

  column_size = min(run_angles, bytes / 8).ceil_div(names.size).round_up(lanes) + block_rows
  angles = List<Angle>.filled(column_size * names.size, 0)
  run = Run { column_size, angles }
  RowReader { header: HeaderSigns(names), patterns: Patterns(names.size), names, run }
}

// Reads whole lines, and passes each run to `add` as it ends. The last one is left for `flush`.
pub fn RowReader.read(edit self, bytes: [u8], add: fn(Run)) {
  end = if @names.size >= min_patterned_columns { @read_patterned(bytes, add) } else { 0 }
  if end < bytes.size { @read_blocks(bytes[end..], add) }
}

// Narrower rows than this leave most of a pattern's vector empty.
const min_patterned_columns = 3

// Reads rows for as long as patterns suit them, and returns where they end.
fn RowReader.read_patterned(edit self, bytes: [u8], add: fn(Run)) -> Size {
  @patterns.renew_credit()
  var at: Size = 0
  while at < bytes.size and @patterns.are_paying_off() {
    if not @enter_scene_of(bytes[at..].cut('\n').0, add) { break }
    end = @add_patterned_rows(bytes, at, add)
    if end == at { break }
    at = end
  }

  at
}

// The same, within the current scene.
fn RowReader.add_patterned_rows(edit self, bytes: [u8], start: Size, add: fn(Run)) -> Size {
  var at = start
  while @patterns.are_paying_off() {
    if @run.frames + batch_rows > @run.column_size { @flush(add) }

    // One short batch makes up for another, so that the rest are stored as whole cache lines.
    most = batch_rows - @run.frames % batch_rows
    batch = @patterns.read(bytes[at..], @prefix, most)
    if batch.rows > 0 {
      @patterns.store(edit @run.angles, @run.column_size, @run.frames)
      if @has_stored_header(bytes[at..at + batch.bytes], batch.rows) { break }
    }

    @lines += batch.rows
    @run.frames += batch.rows
    at += batch.bytes
    if batch.rows < most { break }
  }

  at
}

fn RowReader.read_blocks(edit self, bytes: [u8], add: fn(Run)) {
  find_line_starts(bytes, edit @line_starts)
  var next: Size = 0
  while next < @line_starts.size - 1 {
    if @run.frames + block_rows > @run.column_size { @flush(add) }
    rows = @find_block(bytes, next)
    if rows >= min_block_rows and @add_block(bytes, next, rows) {
      next += rows
      continue
    }

    for _ in 0..max(rows, 1) {
      line = without_ending(bytes[@line_starts[next]..@line_starts[next + 1]])
      if not @add_simple_row(line, add) { @add_line(line, add) }
      next += 1
    }
  }
}

// Passes on the frames that have been read, if there are any.
pub fn RowReader.flush(edit self, add: fn(Run)) {
  if @run.frames > 0 { add(@run) }
  @run.frames = 0
}

fn without_ending(line: [u8]) -> [u8] {
  line.strip_suffix("\r\n") else line.strip_suffix("\n") else line
}

// Reads any line, slowly.
fn RowReader.add_line(edit self, line: [u8], add: fn(Run)) {
  @lines += 1
  if @is_header(line) {
    fail BadLine { line: @lines, message: "the header is repeated" }
  }

  Cells { first: cells, count } = read_cells(line, @lines, @names.size + 1)
  if count == 0 { return }
  if count != @names.size + 1 {
    message = "expected {@names.size + 1} cells, but found {count}"
    fail BadLine { line: @lines, message }
  }

  if cells[0].is_empty() {
    fail BadLine { line: @lines, message: "the scene has no name" }
  }

  @enter(cells[0], scene_prefix(line, @names.size), add)
  for column, name in @names {
    @run.angles[column * @run.column_size + @run.frames] = read_angle(cells[column + 1]) else {
      message = "{name} must be -500000 to 500000 degrees, with at most 3 decimal places"
      fail BadLine { line: @lines, message }
    }
  }

  @run.frames += 1
}

fn RowReader.enter(edit self, scene: Str, prefix: [u8], add: fn(Run)) {
  if scene != @run.scene {
    @flush(add)
    @run.scene = scene
  }

  @prefix = copy prefix
}

// A valid row up to its first angle. Commas are counted from the end, as a name may have some.
fn scene_prefix(line: [u8], columns: Size) -> [u8] {
  require line.has(',')

  var name = line
  for _ in 0..columns { name = name.cut_last(',').0 }
  line[..name.size + 1]
}

fn read_angle(cell: Str) -> Angle? { Angle.of((try Degrees.read(cell)).units) }

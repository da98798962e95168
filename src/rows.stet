// Reads the lines of a show: a CSV file with a row for each frame, which has the scene's name and
// then each joint's angle in degrees.
part rows_fast

import csv
import ./motion { Angle, max_angle }
import ./rig { Degrees, Joint }

// `line` counts from 1, at the start of the bytes that were being read.
pub data BadLine { line: Size, message: Text }

// Returns the position in `joints` of the joint in each column of angles.
pub fn read_header(line: [u8], joints: [Joint]) -> List<Size> {
  cells = read_cells(line, 1)
  ["scene", ..] = cells else fail BadLine { line: 1, message: "the first column must be scene" }

  positions = Map.of_pairs(List.filled_by(joints.size, at => (joints[at].name[..], at)))
  var columns = List<Size>(), has_column = List.filled(joints.size, false)
  for name in cells[1..] {
    at = positions.get(name) else fail BadLine { line: 1, message: "the rig has no joint {name}" }
    if has_column[at] {
      fail BadLine { line: 1, message: "there are two columns for {name}" }
    }

    has_column[at] = true
    columns.push(at)
  }

  if has_column.find(false) is some(at) {
    fail BadLine { line: 1, message: "there's no column for {joints[at].name}" }
  }

  columns
}

// Successive frames that have the same scene name.
pub data Run { scene: Text, start: Size, frames: Size }

// Some lines' frames, with the angles of each column side by side for the vector code.
pub type Batch {
  pub readonly lines: Size = 0,
  pub readonly runs: List<Run> = [],
  frames: Size = 0,
  column_size: Size,
  angles: List<Angle>,
}

pub fn Batch.angles_in(self, column: Size, run: Run) -> [Angle] {
  start = column * @column_size + run.start
  @angles[start..start + run.frames]
}

// Reads whole lines. `names` has the name of the joint in each column of angles.
pub fn read_batch(bytes: [u8], names: [Text]) -> Batch {
  require names.size > 0

  var batch = Batch.with_room_for(bytes, names.size), group = Group(names.size), at: Size = 0
  while at < bytes.size {
    (line, after) = bytes[at..].cut('\n')
    at = bytes.size - (after?.size else 0)
    is_frame =
      batch.add_line(if after is none { line } else { line.strip_suffix("\r") else line }, names)
    if is_frame {
      at = batch.add_rows_like(bytes, at, scene_prefix(line, names.size), edit group)
    }
  }

  batch
}

fn Batch.with_room_for(bytes: [u8], columns: Size) -> Batch {
  require columns > 0

  // A row has a comma for each angle, so a file of blank lines can't make this large. The fast
  // code writes a whole group, even after the last row.
  column_size = min(count_newlines(bytes), bytes.size / columns) + 1 + group_rows
  Batch { column_size, angles: List<Angle>.filled(column_size * columns, 0) }
}

simd fn count_newlines(bytes: [u8]) -> Size { bytes.count(byte => byte == '\n') }

// A valid row up to its first angle. Commas are counted from the end, as a name may have some.
fn scene_prefix(line: [u8], columns: Size) -> [u8] {
  require line.has(',')

  var name = line
  for _ in 0..columns { name = name.cut_last(',').0 }
  line[..name.size + 1]
}

// Reads any line, slowly. Returns false if it's blank.
fn Batch.add_line(edit self, line: [u8], names: [Text]) -> Bool {
  @lines += 1
  cells = read_cells(line, @lines)
  if cells.is_empty() { return false }
  if cells.size != names.size + 1 {
    message = "expected {names.size + 1} cells, but found {cells.size}"
    fail BadLine { line: @lines, message }
  }

  if cells[0].is_empty() {
    fail BadLine { line: @lines, message: "the scene has no name" }
  }

  for column, name in names {
    @angles[column * @column_size + @frames] = read_angle(cells[column + 1]) else {
      message = "{name} must be -500000 to 500000 degrees, with at most 3 decimal places"
      fail BadLine { line: @lines, message }
    }
  }

  if @runs.last()?.scene != cells[0] {
    @runs.push(Run { scene: cells[0], start: @frames, frames: 0 })
  }

  @end_frames(1)
  true
}

fn Batch.end_frames(edit self, count: Size) {
  @runs[@runs.size - 1].frames += count
  @frames += count
}

// Returns a line's cells without the spaces around them. A blank line has none.
fn read_cells(line: [u8], number: Size) -> List<Text> {
  text = line.utf8() else fail BadLine { line: number, message: "the line isn't UTF-8" }
  if text.is_blank() { return [] }
  rows = csv.rows(text, ',') catch e {
    fail BadLine { line: number, message: "{e.kind.message()}" }
  }

  rows.flat_map(row => row.map(cell => Text(cell.trim())))
}

fn read_angle(cell: Str) -> Angle? { Angle.of((try Degrees.read(cell)).units) }

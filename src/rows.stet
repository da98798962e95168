// Reads the lines of a show: a CSV file with a row for each frame, which has the scene's name and
// then each joint's angle in degrees.
import csv
import ./motion { Angle }
import ./rig { Degrees, Joint }

// `line` counts from 1, at the start of the bytes that were being read.
pub data BadLine { line: Size, message: Text }

// Returns the position in `joints` of the joint in each column of angles.
pub fn read_header(line: [u8], joints: [Joint]) -> List<Size> {
  cells = read_cells(line, 1)
  ["scene", ..] = cells else fail BadLine { line: 1, message: "the first column must be scene" }

  positions = Map.of_pairs(List.filled_by(joints.size, at => (joints[at].name[..], at)))
  var columns = List<Size>(), has_column = List.filled(joints.size, false)
  for name in cells[1..] {
    at = positions.get(name) else fail BadLine { line: 1, message: "the rig has no joint {name}" }
    if has_column[at] {
      fail BadLine { line: 1, message: "there are two columns for {name}" }
    }

    has_column[at] = true
    columns.push(at)
  }

  if has_column.find(false) is some(at) {
    fail BadLine { line: 1, message: "there's no column for {joints[at].name}" }
  }

  columns
}

// Successive frames that have the same scene name.
pub data Run { scene: Text, start: Size, frames: Size }

// Some lines' frames, with the angles of each column side by side for the vector code.
pub type Batch {
  pub readonly lines: Size = 0,
  pub readonly runs: List<Run> = [],
  frames: Size = 0,
  column_size: Size,
  angles: List<Angle>,
}

pub fn Batch.angles_in(self, column: Size, run: Run) -> [Angle] {
  start = column * @column_size + run.start
  @angles[start..start + run.frames]
}

// Reads whole lines. `names` has the name of the joint in each column of angles.
pub fn read_batch(bytes: [u8], names: [Text]) -> Batch {
  // A row has a comma for each angle, so a file of blank lines can't make this large.
  column_size = min(bytes.count(byte => byte == '\n') + 1, bytes.size / max(names.size, 1))
  var batch = Batch { column_size, angles: List<Angle>.filled(column_size * names.size, 0) }
  for line in bytes.lines() {
    batch.lines += 1
    batch.add_line(line, names)
  }

  batch
}

fn Batch.add_line(edit self, line: [u8], names: [Text]) {
  cells = read_cells(line, @lines)
  if cells.is_empty() { return }
  if cells.size != names.size + 1 {
    message = "expected {names.size + 1} cells, but found {cells.size}"
    fail BadLine { line: @lines, message }
  }

  if cells[0].is_empty() {
    fail BadLine { line: @lines, message: "the scene has no name" }
  }

  for column, name in names {
    @angles[column * @column_size + @frames] = read_angle(cells[column + 1]) else {
      message = "{name} must be -500000 to 500000 degrees, with at most 3 decimal places"
      fail BadLine { line: @lines, message }
    }
  }

  if @runs.last()?.scene != cells[0] {
    @runs.push(Run { scene: cells[0], start: @frames, frames: 0 })
  }

  @end_frame()
}

fn Batch.end_frame(edit self) {
  @runs[@runs.size - 1].frames += 1
  @frames += 1
}

// Returns a line's cells without the spaces around them. A blank line has none.
fn read_cells(line: [u8], number: Size) -> List<Text> {
  text = line.utf8() else fail BadLine { line: number, message: "the line isn't UTF-8" }
  if text.is_blank() { return [] }
  rows = csv.rows(text, ',') catch e {
    fail BadLine { line: number, message: "{e.kind.message()}" }
  }

  rows.flat_map(row => row.map(cell => Text(cell.trim())))
}

fn read_angle(cell: Str) -> Angle? { Angle.of((try Degrees.read(cell)).units) }

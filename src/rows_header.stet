// Reads the header, and spots one that's repeated among the rows, as when two shows were joined.
part of rows

// Returns the position in `joints` of the name over each column of angles.
pub fn read_header(line: [u8], number: Size, joints: [Text]) -> List<Size> {
  claim if succeeds { result.size == joints.size and is_one_each(result) }

  // If there are too many columns, the first spare one is enough to refuse them.
  cells = read_cells(line, number, joints.size + 2).first
  ["scene", ..] = cells
    else fail BadLine { line: number, message: "the first column must be scene" }

  positions = Map.of_pairs(List.filled_by(joints.size, at => (joints[at][..], at)))
  var columns = List<Size>(), has_column = List.filled(joints.size, false)
  for name in cells[1..] {
    invariant columns.size == has_column.count(has => has)
    invariant every at in columns { at < joints.size }
    invariant every at in 0..joints.size { has_column[at] == columns.has(at) }
    invariant are_distinct(columns)

    at = positions.get(name)
      else fail BadLine { line: number, message: "the rig has no joint {shortened(name)}" }
    if has_column[at] {
      fail BadLine { line: number, message: "there are two columns for {name}" }
    }

    has_column[at] = true
    columns.push(at)
  }

  if has_column.find(false) is some(at) {
    fail BadLine { line: number, message: "there's no column for {joints[at]}" }
  }

  columns
}

// A damaged header may have a cell of megabytes.
fn shortened(name: Str) -> Text {
  if name.size <= 200 { name } else { "{name.first_bytes(200)}…" }
}

// Each joint has exactly one column, and each column has a joint.
pub spec fn is_one_each(columns: [Size]) -> Bool {
  are_distinct(columns)
    and (every joint in columns { joint < columns.size })
    and every joint in 0..columns.size {
      any each in columns { each == joint }
    }
}

pub spec fn are_distinct(columns: [Size]) -> Bool {
  every later in 0..columns.size {
    every earlier in 0..later { columns[earlier] != columns[later] }
  }
}

const byte_order_mark = "\u{feff}"

// Quick ways to tell most rows from the header, whatever the order of its names. `angle_sum` is
// what they'd add up to as a frame, and is none if they aren't all angles.
data HeaderSigns { fingerprint: u32, angle_sum: u32? }

fn HeaderSigns.new(names: [Text]) -> HeaderSigns {
  angles = names.filter_map(name => read_angle(name))
  HeaderSigns {
    fingerprint: fingerprint("scene,{names.join(",")}"),
    angle_sum: if angles.size == names.size {
      u32.wrap(angles.sum(angle => Int(angle)))
    } else {
      none
    },
  }
}

// A sum, so that the order of the names doesn't matter. It leaves out spaces, quotes and byte-order
// marks, which differ between ways of writing one row. The bytes are cubed because many rows of
// digits have the same plain sum, as "1,3" and "2,2" do, and each match costs a slow parse.
fn fingerprint(line: [u8]) -> u32 {
  var sum: u32 = 0
  for byte in line {
    weight = if '"' < byte < 0x80 { u32(byte) } else { 0 }
    sum = sum +% weight * weight * weight
  }

  sum
}

// Whether the line would be accepted as the first of the file.
fn RowReader.is_header(self, line: [u8]) -> Bool {
  if fingerprint(line) != @header.fingerprint { return false }
  unmarked = line.strip_prefix(byte_order_mark) else line
  _ = read_header(unmarked, 1, @names) catch BadLine(_) { return false }
  true
}

// Whether one of the lines whose angles are stored after the run's frames is a header. As a scene's
// name, the header's first cell may still have a byte-order mark.
inline fn RowReader.has_stored_header(self, lines: [u8], rows: Size) -> Bool {
  header_sum = @header.angle_sum else return false
  if not @run.scene.ends_with("scene") { return false }

  var sums = [u32(0); block_rows]
  for column in 0..@names.size {
    angles = @run.angles[@run.next_slot(column)..][..rows]
    for row in 0..rows { sums[row] = sums[row] +% u32.wrap(angles[row]) }
  }

  sums[..rows].has(header_sum) and lines.lines().any(line => @is_header(line))
}

import ./samples { free_joint }

const names: List<Text> = ["neck", "jaw"]

fn header_of(line: Str) -> List<Size> {
  read_header(line, names.map(name => Joint { ..free_joint(), name }))
}

// Each run's scene, and its angles by column.
fn Batch.contents(self) -> List<(Text, List<List<Angle>>)> {
  @runs.map(run => (run.scene, List.filled_by(names.size, column => copy @angles_in(column, run))))
}

fn refusal(lines: [u8]) -> Text {
  _ = read_batch(lines, names) catch e { return "{e.line}: {e.message}" }
  "accepted"
}

test "columns may be in any order, but each joint needs exactly one" {
  expect header_of("scene, jaw,\"neck\"") == [1, 0]
  expect header_of("scene,jaw") fails BadLine { message: "there's no column for neck", .. }
  expect header_of("scene,jaw,neck,tail") fails BadLine { message: "the rig has no joint tail", .. }
  expect header_of("scene,jaw,jaw") fails BadLine { message: "there are two columns for jaw", .. }
  expect header_of(each("jaw,neck", "")) fails BadLine {
    message: "the first column must be scene",
    ..,
  }
}

test "rows are grouped into runs of one scene" {
  batch = read_batch(
    "wake,1,-2.5\r\n wake , .001,1e2\n\n\"roar, loudly\",-500000,0.1000\nwake,7,8",
    names,
  )
  expect batch.lines == 5
  expect batch.contents() == [
    ("wake", [[1000, 1], [-2500, 100_000]]),
    ("roar, loudly", [[-500_000_000], [100]]),
    ("wake", [[7000], [8000]]),
  ]
}

test "an angle that can't be read exactly is refused" {
  cell = each("", "-", ".", "0.0005", "500000.001", "1.2.3", "1-", "nan", "1 2", "--1")
  expect refusal("wake,1.000,2.000\n\nwake,1.000,{cell}\n")
    == "3: jaw must be -500000 to 500000 degrees, with at most 3 decimal places"
}

test "a row of the wrong shape is refused" {
  expect refusal("wake,1\n") == "1: expected 3 cells, but found 2"
  expect refusal("wake,1,2,3\n") == "1: expected 3 cells, but found 4"
  expect refusal(",1,2\n") == "1: the scene has no name"
  expect refusal([0xff, ',', '1', ',', '2']) == "1: the line isn't UTF-8"
  expect refusal("\"wake,1,2\n") == "1: a quote isn't closed"
}

// Reads every line the slow way. Returns the runs, or where and why the lines are refused.
fn plain_outcome(bytes: [u8]) -> Text {
  var batch = Batch.with_room_for(bytes, names.size)
  for line in bytes.lines() {
    _ = batch.add_line(line, names) catch e { return "{e}" }
  }

  "{batch.lines} {batch.contents()}"
}

fn outcome(bytes: [u8]) -> Text {
  batch = read_batch(bytes, names) catch e { return "{e}" }
  "{batch.lines} {batch.contents()}"
}

// The fast code leaves the end of a batch alone.
const padding = "end,0,0\n".repeat(20)

table Cell | text: Str {
  whole    | "-12"
  short    | "3.5"
  full     | "-9999.999"
  long     | "12345.678000"
  spaced   | " 1 "
  quoted   | "\"2\""
  wide     | "0000000000000000000000000000000000000000000000000000000000000000007"
}

table SceneName | text: Str {
  short         | "a"
  longer        | "a1"
  quoted        | "\"a\""
  with_commas   | "\"a,1,2\""
}

data Row { scene: SceneName, neck: Cell, jaw: Cell, ends_with_cr: Bool, copies: u8 }

test "fast and slow reading agree, even on damaged rows" (rows: List<Row>, damage: (u16, u8)?) {
  var bytes = List<u8>()
  for row in rows.first_items(6) {
    ending = if row.ends_with_cr { "\r\n" } else { "\n" }
    bytes.extend(
      "{row.scene.text},{row.neck.text},{row.jaw.text}{ending}".repeat(1 + row.copies % 20)
    )
  }

  bytes.extend(padding)
  if damage is some((at, byte)) { bytes[Int(at) % bytes.size] = byte }
  expect outcome(bytes) == plain_outcome(bytes)
}

test "the fast code doesn't accept a row that the slow code refuses" {
  row = each(
    "w,1",
    "w,1,2,3",
    "w,1\n2",
    "w,1,",
    "w,,1",
    "w,1\r,2",
    "w,1,2\r\r",
    "w,1,\r",
    "w,.,1",
    "w,-,1",
    "w,1,500001",
  )
  lines = "w,1.000,2.000\nw,1,2\n{row}\n{padding}"
  expect read_batch(lines, names) fails BadLine { line: 3, .. }
  expect outcome(lines) == plain_outcome(lines)
}

test "the fast code takes ordinary rows itself" {
  lines = "\"a, b\",0,0\n\"a, b\",1.5,-2\r\n\"a, b\",-12345.125, 0.001\n{padding}"
  var batch = Batch.with_room_for(lines, 2), group = Group(2)
  expect batch.add_line(lines.lines()[0], names)
  expect batch.add_rows_like(lines, 11, scene_prefix(lines.lines()[0], 2), edit group)
    == lines.size - padding.size
}

fn short_angle_of(cell: [u8]) -> Angle? {
  angle = short_angle(concat([cell, ",9.9-999"]).load_le64(0), cell.size)
  if angle == not_short { none } else { angle }
}

test "a short number of any shape is read within a word" {
  sign = each("", "-")
  whole = "9075"[..each(1..=4 - sign.size)]
  fraction = each("", ".", ".5", ".09", ".801", ".999")
  expect short_angle_of("{sign}{whole}{fraction}") is some(angle)
    and angle == read_angle("{sign}{whole}{fraction}")
}

test "with any byte changed, a short number is still never misread" {
  var cell = copy each(
    "7",
    "-.5",
    "1234",
    "12345678",
    "-123.456",
    "1234.567",
    "12345.67",
    "1.2345",
    "12.3",
  ).bytes
  at = each(0..cell.size)
  for byte in 0..256 {
    cell[at] = u8(byte)
    if short_angle_of(cell) is some(angle) { expect read_angle(cell.utf8_lossy()) == angle }
  }
}

import random

const names: List<Text> = ["neck", "jaw"]

fn header_of(line: Str) -> List<Size> { read_header(line, 1, names) }

// How many lines were read, and each scene with its angles by column.
data Batch { lines: Size = 0, scenes: List<(Text, List<List<Angle>>)> = [] }

fn Batch.add(edit self, run: Run, columns: Size) {
  if @scenes.last()?.0 != run.scene { @scenes.push((run.scene, List.filled(columns, []))) }
  for column, edit angles in @scenes[@scenes.size - 1].1 { angles.extend(run.angles_in(column)) }
}

fn read_batch(bytes: [u8], joints: [Text]) -> Batch {
  var reader = RowReader(copy joints, bytes.size), batch = Batch {}
  reader.read(bytes, run => batch.add(run, joints.size))
  reader.flush(run => batch.add(run, joints.size))
  Batch { ..batch, lines: reader.lines }
}

fn refusal(lines: [u8]) -> Text {
  _ = read_batch(lines, names) catch e { return "{e.line}: {e.message}" }
  "accepted"
}

test "columns may be in any order, but each joint needs exactly one" {
  expect header_of("scene, jaw,\"neck\"") == [1, 0]
  expect header_of("scene,jaw") fails BadLine { message: "there's no column for neck", .. }
  expect header_of("scene,jaw,neck,tail") fails BadLine { message: "the rig has no joint tail", .. }
  expect header_of("scene,jaw,jaw") fails BadLine { message: "there are two columns for jaw", .. }
  expect header_of(each("jaw,neck", "")) fails BadLine {
    message: "the first column must be scene",
    ..,
  }
}

test "rows are grouped into runs of one scene" {
  batch = read_batch(
    "wake,1,-2.5\r\n wake , .001,1e2\n\n\"roar, loudly\",-500000,0.1000\nwake,7,8",
    names,
  )
  expect batch.lines == 5
  expect batch.scenes == [
    ("wake", [[1000, 1], [-2500, 100_000]]),
    ("roar, loudly", [[-500_000_000], [100]]),
    ("wake", [[7000], [8000]]),
  ]
}

test "an angle that can't be read exactly is refused" {
  cell = each("", "-", ".", "0.0005", "500000.001", "1.2.3", "1-", "nan", "1 2", "--1")
  expect refusal("wake,1.000,2.000\n\nwake,1.000,{cell}\n")
    == "3: jaw must be -500000 to 500000 degrees, with at most 3 decimal places"
}

test "a row of the wrong shape is refused" {
  expect refusal("wake,1\n") == "1: expected 3 cells, but found 2"
  expect refusal("wake,1,2,3\n") == "1: expected 3 cells, but found 4"
  expect refusal(",1,2\n") == "1: the scene has no name"
  expect refusal([0xff, ',', '1', ',', '2']) == "1: the line isn't UTF-8"
  expect refusal("\"wake,1,2\n") == "1: a quote isn't closed"
}

// The line's first cells and their number, by parsing it whole.
fn plain_cells(text: Str, most: Size) -> Text {
  if text.is_blank() { return "{Cells {}}" }
  rows = csv.rows(csv.repair(text, ',', csv.Leniency { trim_around_quotes: true }), ',') catch e {
    return "{e.kind.message()}"
  }

  cells = rows.flat_map(row => row.map(cell => Text(cell.trim())))
  "{Cells { first: copy cells.first_items(most), count: cells.size }}"
}

test "reading a line in spans changes no cell, count or refusal" (seed: u64) {
  var rng = random.new(seed)
  parts = [",", ",", ",", ",", "a", "é", " ", "\u{feff}", ",\"\",", ", \"a,\"\",\" ,", "\"", "\r"]
  for _ in 0..50 {
    kinds = parts.size - rng.below(3)
    line = List.filled_by(rng.below(12), _ => parts[rng.below(kinds)]).join("")
    most = rng.below(12)
    actual = "{read_cells(line, 1, most, least_span: 1 + rng.below(8))}" catch e { e.message }
    expect actual == plain_cells(line, most)
  }
}

test "a name may be longer than a span, but a long one isn't quoted in full" {
  name = "é".repeat(max(span_bytes, max_prefix_bytes))
  expect read_header("scene,jaw,{name}", 1, [name, "jaw"]) == [1, 0]
  expect read_batch("{name},1,2\n{name},3,4", names).scenes
    == [(name, [[1000, 3000], [2000, 4000]])]
  expect header_of("scene,{name}") fails BadLine {
    line: 1,
    message: "the rig has no joint {"é".repeat(100)}…",
  }
}

// Reads every line the slow way. Returns the scenes, or where and why the lines are refused.
fn plain_outcome(bytes: [u8], joints: [Text] = names) -> Text {
  var reader = RowReader(copy joints, 0), batch = Batch {}
  for line in bytes.lines() {
    reader.add_line(line, run => batch.add(run, joints.size)) catch e { return "{e}" }
    reader.flush(run => batch.add(run, joints.size))
  }

  "{reader.lines} {batch.scenes}"
}

fn outcome(bytes: [u8], joints: [Text] = names) -> Text {
  batch = read_batch(bytes, joints) catch e { return "{e}" }
  "{batch.lines} {batch.scenes}"
}

// The same without patterns, which would otherwise take many of the rows from the blocks.
fn blocks_outcome(bytes: [u8], joints: [Text]) -> Text {
  var reader = RowReader(copy joints, bytes.size), batch = Batch {}
  reader.read_blocks(bytes, run => batch.add(run, joints.size)) catch e { return "{e}" }
  reader.flush(run => batch.add(run, joints.size))
  "{reader.lines} {batch.scenes}"
}

// The fast code leaves the end of a batch alone.
const padding = "end,0,0\n".repeat(20)

table Cell | text: Str {
  whole    | "-12"
  short    | "3.5"
  full     | "-9999.999"
  long     | "12345.678000"
  spaced   | " 1 "
  quoted   | "\"2\""
  padded   | " \"3\" "
  wide     | "0000000000000000000000000000000000000000000000000000000000000000007"
}

table SceneName | text: Str {
  short         | "a"
  longer        | "a1"
  quoted        | "\"a\""
  padded        | " \"a,1\" "
  with_commas   | "\"a,1,2\""
}

data Row { scene: SceneName, neck: Cell, jaw: Cell, ends_with_cr: Bool, copies: u8 }

test "fast and slow reading agree, even on damaged rows" (rows: List<Row>, damage: (u16, u8)?) {
  var bytes = List<u8>()
  for row in rows.first_items(6) {
    ending = if row.ends_with_cr { "\r\n" } else { "\n" }
    bytes.extend(
      "{row.scene.text},{row.neck.text},{row.jaw.text}{ending}".repeat(1 + row.copies % 20)
    )
  }

  bytes.extend(padding)
  if damage is some((at, byte)) { bytes[Int(at) % bytes.size] = byte }
  expect outcome(bytes) == plain_outcome(bytes)
}

test "the fast code doesn't accept a row that the slow code refuses" {
  row = each(
    "w,1",
    "w,1,2,3",
    "w,1\n2",
    "w,1,",
    "w,,1",
    "w,1\r,2",
    "w,1,2\r\r",
    "w,1,\r",
    "w,.,1",
    "w,-,1",
    "w,1,500001",
  )
  lines = "w,1.000,2.000\nw,1,2\n{row}\n{padding}"
  expect read_batch(lines, names) fails BadLine { line: 3, .. }
  expect outcome(lines) == plain_outcome(lines)
}

test "the fast code takes ordinary rows itself" {
  block = "\"a, b\",1.5,-2\r\n\"a, b\",-120.000,-2\n\"a, b\",.001,-2\n"
  var reader = RowReader(names, 0)
  expect reader.add_simple_row("\"a, b\",-12345.125, 0.001", _ => {})
  reader.flush(_ => {})
  find_line_starts("\n{block}{padding}", edit reader.line_starts)
  expect reader.find_block("\n{block}{padding}", 1) == 3
  expect reader.add_block("\n{block}{padding}", 1, 3)
}

test "a bad row is refused in the middle of a block too" {
  row = each(
    "w,1.000",
    "w,1.000,2.000,3.000",
    "w,1.000\n2.000",
    "w,1.000,",
    "w,,2.000",
    "w,1.000\r,2.000",
    "w,1.000,2.000\r\r",
    "w,1-1.000,2.000",
    "w,1.000,5-120.000",
    "w,--1.000,2.000",
    "w,x1234.567,2.000",
    "w,1.000\nw,1.000,2.000,3.000",
    "w,1.000,2.000,3.000\nw,1.000",
  )
  good = "w,1.000,2.000\n".repeat(5)
  lines = "{good}{row}\n{good}{padding}"
  expect read_batch(lines, names) fails BadLine { line: 6, .. }
  expect outcome(lines) == plain_outcome(lines)
}

test "no fast reader takes a header, wherever it comes in a batch or a block" {
  places = each("", ".000")
  joints = [1, 2, 3].map(number => "{number}{places}")
  frame = "scene,1.000,3.000,02.000\n"
  for before in 0..=block_rows + 2 {
    lines = "{frame.repeat(before)}scene,{joints.reversed().join(",")}\n{frame.repeat(10)}"
    expected = "{BadLine { line: before + 1, message: "the header is repeated" }}"
    expect outcome(lines, joints) == expected
    expect blocks_outcome(lines, joints) == expected
  }
}

fn three_places(angle: Int) -> Text {
  "{if angle < 0 { "-" } else { "" }}{angle.abs() / 1000}.{(angle.abs() % 1000).zero_pad(3)}"
}

// Rows of up to 16 joints. Each holds still or wanders, and with `may_trim` some lose their last
// zeros.
fn random_rows(edit rng: random.Rng, columns: Size, may_trim: Bool) -> List<u8> {
  reach = [10, 12_000, 120_000, 999_000, 1_100_000][rng.below(5)]
  var angles = List.filled_by(columns, _ => rng.below(2 * reach) - reach)
  steps = List.filled_by(columns, _ => [0, 1, reach / 20][rng.below(3)])
  trims = List.filled_by(columns, _ => may_trim and rng.below(6) == 0)
  ending = if rng.below(4) == 0 { "\r\n" } else { "\n" }
  var text = "", scene = "the opening scene"[..1 + rng.below(17)].replace(" ", "_")
  for _ in 0..rng.below(1600 / max(columns, 8)) {
    if rng.below(60) == 0 { scene = "{rng.below(10)}{scene[1..]}" }
    text.add(scene)
    for column, edit angle in angles {
      angle += rng.below(2 * steps[column] + 1) - steps[column]
      cell = three_places(angle)
      text.add(",{if trims[column] { cell.trim_suffix("0").trim_suffix("0") } else { cell[..] }}")
    }

    text.add(ending)
  }

  text.into_bytes()
}

fn damage_a_byte(edit bytes: [u8], edit rng: random.Rng) {
  if not bytes.is_empty() {
    bytes[rng.below(bytes.size)] = ",,\n\r-.07 /+\"x"[rng.below(13)]
  }
}

test "fast and slow reading agree on blocks of any width" (seed: u64, is_damaged: Bool) {
  var rng = random.new(seed)
  joints = List.filled_by(1 + rng.below(16), column => "joint {column}")
  var bytes = random_rows(edit rng, joints.size, may_trim: true)
  if is_damaged { damage_a_byte(edit bytes, edit rng) }

  expected = plain_outcome(bytes, joints)
  expect outcome(bytes, joints) == expected
  expect blocks_outcome(bytes, joints) == expected
}

test "fast and slow reading agree when every angle has three places" (seed: u64, is_damaged: Bool) {
  var rng = random.new(seed)
  joints = List.filled_by(min_patterned_columns + rng.below(14), column => "joint {column}")
  var bytes = random_rows(edit rng, joints.size, may_trim: false)
  if is_damaged { damage_a_byte(edit bytes, edit rng) }

  expect outcome(bytes, joints) == plain_outcome(bytes, joints)
}

test "lines are found on both sides of every scan" (gaps: List<u8>, ends_with_newline: Bool) {
  var bytes = List<u8>(), expected: List<Size> = [0]
  for gap in gaps.first_items(10) + [200] {
    for _ in 0..20 {
      bytes.extend("{"x".repeat(gap)}\n")
      expected.push(bytes.size)
    }
  }

  if not ends_with_newline {
    bytes.push('x')
    expected.push(bytes.size)
  }

  var starts = List<Size>()
  find_line_starts(bytes, edit starts)
  expect starts == expected
}

// Converts a cell in the last lane, after a cell that could be mistaken for part of it.
fn three_places_of(cell: [u8]) -> Angle? {
  row = concat(["-9.9-999,", cell])
  var words = ["1,-1.000".load_le64(0); lanes], angles = [Angle(0); lanes]
  words[lanes - 1] = row.load_le64(row.size - 8)
  size = try convert_three_places(words, edit angles)
  if size == 6 * (lanes - 1) + cell.size { angles[lanes - 1] } else { none }
}

test "with any byte changed, a number with three places is never misread" {
  var cell = copy each(".125", "-.125", "0.000", "-7.001", "45.678", "999.999", "-120.050").bytes
  expect three_places_of(cell) is some(angle) and angle == read_angle(cell.utf8_lossy())

  at = each(0..cell.size)
  for byte in 0..256 {
    cell[at] = u8(byte)
    if three_places_of(cell) is some(changed) { expect read_angle(cell.utf8_lossy()) == changed }
  }
}

fn short_angle_of(cell: [u8]) -> Angle? {
  angle = short_angle(concat([cell, ",9.9-999"]).load_le64(0), cell.size)
  if angle == not_short { none } else { angle }
}

test "a short number of any shape is read within a word" {
  sign = each("", "-")
  whole = "9075"[..each(1..=4 - sign.size)]
  fraction = each("", ".", ".5", ".09", ".801", ".999")
  expect short_angle_of("{sign}{whole}{fraction}") is some(angle)
    and angle == read_angle("{sign}{whole}{fraction}")
}

test "with any byte changed, a short number is still never misread" {
  var cell = copy each(
    "7",
    "-.5",
    "1234",
    "12345678",
    "-123.456",
    "1234.567",
    "12345.67",
    "1.2345",
    "12.3",
  ).bytes
  at = each(0..cell.size)
  for byte in 0..256 {
    cell[at] = u8(byte)
    if short_angle_of(cell) is some(angle) { expect read_angle(cell.utf8_lossy()) == angle }
  }
}

test "a scene that outgrows a run loses no row" {
  joints: List<Text> = ["neck", "jaw", "tail"]
  lines = List.filled_by(300, row => "w,{row}.000,-{row}.500,0.125\n").join("")

  // With no room asked for, a run holds only one block.
  var reader = RowReader(joints, 0), batch = Batch {}
  reader.read(lines, run => batch.add(run, joints.size))
  reader.flush(run => batch.add(run, joints.size))
  expect "{reader.lines} {batch.scenes}" == plain_outcome(lines, joints)
}

import ./rig { Degrees }

// Reads a batch of rows in scene "s", and returns each row's angles.
fn Patterns.angles_in(edit self, lines: [u8]) -> List<List<Int>> {
  columns = @groups.sum(group => Int(group.cells))
  batch = @read(lines, "s,", batch_rows)
  var angles = List<Angle>.filled(columns * batch_rows, 0)
  @store(edit angles, batch_rows, 0)
  List.filled_by(batch.rows, row => {
    List.filled_by(columns, column => Int(angles[column * batch_rows + row]))
  })
}

// The angles in the first line, with none for a cell that isn't one.
fn plain_angles(lines: [u8]) -> List<Int?> {
  cells = lines.utf8_lossy().lines()[0].split(',').map(cell => Degrees.read(cell)?.units)
  copy cells[1..]
}

test "a pattern follows changes of sign, width and line ending" {
  var patterns = Patterns(2)
  expect patterns.angles_in("s,0.001,99.999\ns,-0.001,100.000\r\ns,10.001,-99.999\ns,.500,-.250\n")
    == [[1, 99_999], [-1, 100_000], [10_001, -99_999], [500, -250]]
}

test "the widest cells fit in any number of groups" {
  columns = each(1..=3 * group_cells)
  var patterns = Patterns(columns)
  row = "s{",-999.999".repeat(columns)}{each("\n", "\r\n")}"
  expect patterns.angles_in(row.repeat(batch_rows + 1))
    == List.filled(batch_rows, List.filled(columns, -999_999))
}

test "a batch stops before any other row" {
  other = each(
    "t,1.000,2.000\n",
    "s,1.000,2.000",
    "s,1.000,2.00\n",
    "s,1.000,2.0000\n",
    "s,1000.000,2.000\n",
    "s,1.000\n2.000\n",
    "s,1.000,2.000,3.000\n",
    "\n",
    "",
  )
  var patterns = Patterns(2)
  expect patterns.angles_in("s,1.000,2.000\n{other}") == [[1000, 2000]]
}

test "with any byte changed, a row is never misread" {
  row = "s,0.000,-7.001,45.678,999.999,-120.050,.125,-.125,-10.000,3.141\r\n"
  at = each(2..row.size)
  var changed = copy row.bytes, patterns = Patterns(9)
  for byte in 0..256 {
    changed[at] = u8(byte)
    rows = patterns.angles_in(concat([row, changed]))
    expect rows.size == 2 or changed != row.bytes
    if rows.get(1) is some(angles) {
      expect angles.map(angle => some(angle)) == plain_angles(changed)
    }
  }
}

test "every byte of a prefix is compared" {
  prefix = "the dragon takes flight,"[..each(1..=24)]
  expect has_prefix(prefix, prefix) and not has_prefix(prefix[..prefix.size - 1], prefix)
  for at in 0..prefix.size {
    expect not has_prefix("{prefix[..at]}?{prefix[at + 1..]}1.000", prefix)
  }
}

test "patterns stop paying off if they keep changing" {
  (second, are_steady) = each(("s,2.000\n", true), ("s,-2.000\n", false))
  var patterns = Patterns(1)
  patterns.renew_credit()
  for _ in 0..3 {
    _ = patterns.angles_in("s,1.000\n{second}".repeat(batch_rows))
  }

  expect patterns.are_paying_off() == are_steady
}

import ./samples { free_joint }

const names: List<Text> = ["neck", "jaw"]

fn header_of(line: Str) -> List<Size> {
  read_header(line, names.map(name => Joint { ..free_joint(), name }))
}

// Each run's scene, and its angles by column.
fn Batch.contents(self) -> List<(Text, List<List<Angle>>)> {
  @runs.map(run => (run.scene, List.filled_by(names.size, column => copy @angles_in(column, run))))
}

fn refusal(lines: [u8]) -> Text {
  _ = read_batch(lines, names) catch e { return "{e.line}: {e.message}" }
  "accepted"
}

test "columns may be in any order, but each joint needs exactly one" {
  expect header_of("scene, jaw,\"neck\"") == [1, 0]
  expect header_of("scene,jaw") fails BadLine { message: "there's no column for neck", .. }
  expect header_of("scene,jaw,neck,tail") fails BadLine { message: "the rig has no joint tail", .. }
  expect header_of("scene,jaw,jaw") fails BadLine { message: "there are two columns for jaw", .. }
  expect header_of(each("jaw,neck", "")) fails BadLine {
    message: "the first column must be scene",
    ..,
  }
}

test "rows are grouped into runs of one scene" {
  batch = read_batch(
    "wake,1,-2.5\r\n wake , .001,1e2\n\n\"roar, loudly\",-500000,0.1000\nwake,7,8",
    names,
  )
  expect batch.lines == 5
  expect batch.contents() == [
    ("wake", [[1000, 1], [-2500, 100_000]]),
    ("roar, loudly", [[-500_000_000], [100]]),
    ("wake", [[7000], [8000]]),
  ]
}

test "an angle that can't be read exactly is refused" {
  cell = each("", "-", ".", "0.0005", "500000.001", "1.2.3", "1-", "nan", "1 2", "--1")
  expect refusal("wake,1.000,2.000\n\nwake,1.000,{cell}\n")
    == "3: jaw must be -500000 to 500000 degrees, with at most 3 decimal places"
}

test "a row of the wrong shape is refused" {
  expect refusal("wake,1\n") == "1: expected 3 cells, but found 2"
  expect refusal("wake,1,2,3\n") == "1: expected 3 cells, but found 4"
  expect refusal(",1,2\n") == "1: the scene has no name"
  expect refusal([0xff, ',', '1', ',', '2']) == "1: the line isn't UTF-8"
  expect refusal("\"wake,1,2\n") == "1: a quote isn't closed"
}

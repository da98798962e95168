import random
import ./samples { rig_header }

fn refusal(text: [u8]) -> Text {
  _ = read(text) catch e { return e.message }
  "accepted"
}

test "a joint is read exactly, and beside a thermal_s other columns are ignored" {
  row = "neck, 0.000000125,1.5,-20,0,30,90.25,120.5,1000,70,Acme,"
  expect read("{rig_header},maker,thermal_s\r\n{row}\r\n") == [
    Joint {
      name: "neck",
      inertia: 0.000000125,
      friction: 1.5,
      load: -20,
      rest_load: 0,
      continuous_torque: 30,
      peak_torque: 90.25,
      peak_speed: 120.5,
      service_travel: 1000,
      service_reversals: 70,
    },
  ]
}

test "figures that make no sense are refused" {
  expect refusal("{rig_header}\nneck,-1,1,1,1,1,1,1,1,1")
    == "inertia_kgm2: can't be negative, on line 2"
  expect refusal("{rig_header}\nneck,1,-1,1,1,1,1,1,1,1")
    == "friction_nm: can't be negative, on line 2"
  expect refusal("{rig_header}\nneck,1,1,1,,1,1,1,1,1")
    == "rest_load_nm: is empty, but must be a number with at most 6 decimal places, on line 2"
  expect refusal("{rig_header}\nneck,1,1,1,1,0,1,1,1,1")
    == "continuous_nm: must be above 0, on line 2"
  expect refusal("{rig_header}\nneck,1,1,1,1,2,1,1,1,1")
    == "continuous_nm is above peak_nm, on line 2"
  expect refusal("{rig_header}\nneck,1,1,1,1,1,1,0,1,1")
    == "peak_deg_per_s: must be above 0, on line 2"
  expect refusal("{rig_header}\nneck,1,1,1,1,1,1,1,0,1")
    == "service_deg: must be above 0, on line 2"
  expect refusal(concat([rig_header, "\nneck", [0xff], ",1,1,1,1,1,1,1,1,1"]))
    == "the file isn't UTF-8"
  expect refusal("{rig_header}\nneck,1,1,1,1,1,1,1,1,0")
    == "service_reversals: must be above 0, on line 2"
  expect refusal("{rig_header}\nneck,1,1,0.0000001,1,1,1,1,1,1")
    == "load_nm: must be a number with at most 6 decimal places, on line 2"
}

test "a rig needs every column, and joints with different names" {
  row = "neck,1,1,1,1,1,1,1,1,1"
  expect refusal("{rig_header.replace("rest_load_nm", "rest_nm")}\n{row}")
    == "rest_load_nm: there's no column with this name (no field matches 'rest_nm'), on line 1"
  expect refusal("{rig_header}\n{row}\n{row}") == "there are two joints named neck"
  expect refusal(rig_header) == "there are no joints"
  expect refusal("") == "joint: there's no column with this name, on line 1"
}

fn with_time_constant(cell: Str) -> Text { "{rig_header},thermal_s\nneck,1,1,1,1,1,1,1,1,1,{cell}" }

test "a time constant is read exactly, and may be left out" {
  expect read(with_time_constant("0.001"))[0].time_constant?.units == 1
  expect read(with_time_constant(" 100000 "))[0].time_constant?.units == 100_000_000
  expect read(with_time_constant(each("", " ", "\"\"")))[0].time_constant is none
  expect read("{rig_header},thermal\nneck,1,1,1,1,1,1,1,1,1,")[0].time_constant is none
}

test "any other time constant is refused" {
  expect refusal(with_time_constant(each("0", "-1", "100000.001")))
    == "thermal_s: must be above 0, and at most 100000, on line 2"
  expect refusal(with_time_constant(each("0.0005", "2 min", "-", "nan", "inf")))
    == "thermal_s: must be a number with at most 3 decimal places, on line 2"
}

// A rig of three joints, with more columns among the usual ones. Each has its heading, and then a
// cell for each joint. Also returns their positions, counting from 1.
fn with_columns(others: [List<Text>], edit rng: random.Rng) -> (Text, List<Int>) {
  var columns = List<List<Text>>(), positions = List<Int>()
  for at, heading in rig_header.split(',').list() {
    columns.push([heading, "{at + 1}", "{at + 2}", "{at + 3}"])
  }

  for column in others {
    after = positions.last() else 0
    at = after + rng.below(columns.size + 1 - after)
    columns.insert(at, copy column)
    positions.push(at + 1)
  }

  lines = List.filled_by(4, row => columns.map(column => "\"{column[row]}\"").join(","))
  (lines.join("\n"), positions)
}

test "however the time constants are headed, they're read or the rig is refused" (seed: u64) {
  var rng = random.new(seed)
  slips = ["", " ", "\t", "\n", "\r", "\u{b}", "\u{c}", "\u{a0}", "\u{feff}", "T", "-", "s", ","]
  (before, after) = (["", "thermal"][rng.below(2)], ["", "_s", "thermal_s"][rng.below(3)])
  heading = "{before}{slips[rng.below(slips.size)]}{after}{slips[rng.below(slips.size)]}"
  seconds = List.filled_by(3, _ => rng.below(3))
  cells = seconds.map(each_joint => if each_joint == 0 { "" } else { "{each_joint}" })
  (text, _) = with_columns([[heading] + cells], edit rng)

  joints = read(text) catch BadRig(_) { return }
  expect joints.map(joint => joint.time_constant?.units else 0) == seconds.map(s => 1000 * s)
}

test "the first unknown column that's in use is refused, unless there's a thermal_s" (seed: u64) {
  var rng = random.new(seed)
  var others = List.filled_by(rng.below(4), at => {
    heading: Text = ["", "notes {at}", " tau {at} "][rng.below(3)]
    [heading] + List.filled_by(3, _ => Text(["", "", " ", "\t", "120", "new belt"][rng.below(6)]))
  })

  first_used = others.find_where(column => column[1..].any(cell => not cell.trim().is_empty()))
  has_thermal = rng.below(3) == 0
  if has_thermal {
    others.insert(rng.below(others.size + 1), [" thermal_s", "", "", ""])
  }

  (text, positions) = with_columns(others, edit rng)

  if not has_thermal and first_used is some(at) {
    heading = others[at][0].trim()
    column = if heading.is_empty() { "{positions[at]}" } else { "\"{heading}\"" }
    expect refusal(text).starts_with("column {column} is unknown")
  } else {
    expect read(text) == read(with_columns([], edit rng).0)
  }
}

test "a rig may have any number of columns, if its rows do too" {
  spare = ",".repeat(2 * cheap_header_cells)
  expect read("\n{rig_header}{spare}\nneck,1,1,1,1,1,1,1,1,1{spare}").size == 1
  expect refusal("\n{rig_header}{spare}\nneck,1,1,1,1,1,1,1,1,1")
    == "the header has more cells than any row, on line 2"
}

test "a rig with several faults is refused for the one that's checked first" {
  (spare, row) = (",".repeat(2 * cheap_header_cells), "neck,1,1,1,1,1,1,1,1,1,120")
  twins = "{rig_header},tau\n{row}\n{row}"
  bad_figure = "{twins}\njaw,-1,1,1,1,1,1,1,1,1,"
  too_wide = bad_figure.replace(",tau", ",tau{spare}")
  expect refusal(concat([too_wide, [0xff]])) == "the file isn't UTF-8"
  expect refusal(too_wide) == "the header has more cells than any row, on line 1"
  expect refusal(bad_figure) == "inertia_kgm2: can't be negative, on line 4"
  expect refusal(twins).starts_with("column \"tau\" is unknown")
  expect refusal(twins.replace("tau", "thermal_s")) == "there are two joints named neck"
}

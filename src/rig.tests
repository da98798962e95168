const header = "joint,inertia_kgm2,friction_nm,load_nm,rest_load_nm,continuous_nm,peak_nm,"
  + "peak_deg_per_s,service_deg,service_reversals"

fn refusal(text: [u8]) -> Text {
  _ = read(text) catch e { return e.message }
  "accepted"
}

test "a joint is read exactly, and other columns are ignored" {
  expect read("{header},maker\r\nneck, 0.000000125,1.5,-20,0,30,90.25,120.5,1000,70,Acme\r\n") == [
    Joint {
      name: "neck",
      inertia: 0.000000125,
      friction: 1.5,
      load: -20,
      rest_load: 0,
      continuous_torque: 30,
      peak_torque: 90.25,
      peak_speed: 120.5,
      service_travel: 1000,
      service_reversals: 70,
    },
  ]
}

test "figures that make no sense are refused" {
  expect refusal("{header}\nneck,-1,1,1,1,1,1,1,1,1")
    == "inertia_kgm2: can't be negative, on line 2"
  expect refusal("{header}\nneck,1,-1,1,1,1,1,1,1,1") == "friction_nm: can't be negative, on line 2"
  expect refusal("{header}\nneck,1,1,1,,1,1,1,1,1")
    == "rest_load_nm: is empty, but must be a number with at most 6 decimal places, on line 2"
  expect refusal("{header}\nneck,1,1,1,1,0,1,1,1,1") == "continuous_nm: must be above 0, on line 2"
  expect refusal("{header}\nneck,1,1,1,1,2,1,1,1,1") == "continuous_nm is above peak_nm, on line 2"
  expect refusal("{header}\nneck,1,1,1,1,1,1,0,1,1") == "peak_deg_per_s: must be above 0, on line 2"
  expect refusal("{header}\nneck,1,1,1,1,1,1,1,0,1") == "service_deg: must be above 0, on line 2"
  expect refusal(concat([header, "\nneck", [0xff], ",1,1,1,1,1,1,1,1,1"])) == "the file isn't UTF-8"
  expect refusal("{header}\nneck,1,1,1,1,1,1,1,1,0")
    == "service_reversals: must be above 0, on line 2"
  expect refusal("{header}\nneck,1,1,0.0000001,1,1,1,1,1,1")
    == "load_nm: must be a number with at most 6 decimal places, on line 2"
}

test "a rig needs every column, and joints with different names" {
  row = "neck,1,1,1,1,1,1,1,1,1"
  expect refusal("{header.replace("rest_load_nm", "rest_nm")}\n{row}")
    == "rest_load_nm: there's no column with this name (no field matches 'rest_nm'), on line 1"
  expect refusal("{header}\n{row}\n{row}") == "there are two joints named neck"
  expect refusal(header) == "there are no joints"
  expect refusal("") == "joint: there's no column with this name, on line 1"
}

fn with_time_constant(cell: Str) -> Text { "{header},thermal_s\nneck,1,1,1,1,1,1,1,1,1,{cell}" }

test "a time constant is read exactly, and may be left out" {
  expect read(with_time_constant("0.001"))[0].time_constant?.units == 1
  expect read(with_time_constant(" 100000 "))[0].time_constant?.units == 100_000_000
  expect read(with_time_constant(each("", " ", "\"\"")))[0].time_constant is none
  expect read("{header},thermal\nneck,1,1,1,1,1,1,1,1,1,5")[0].time_constant is none
}

test "any other time constant is refused" {
  expect refusal(with_time_constant(each("0", "-1", "100000.001")))
    == "thermal_s: must be above 0, and at most 100000, on line 2"
  expect refusal(with_time_constant(each("0.0005", "2 min", "-", "nan", "inf")))
    == "thermal_s: must be a number with at most 3 decimal places, on line 2"
}

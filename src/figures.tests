import ./motor { Hertz }
import ./rig { Joint }
import ./samples { free_joint, totals_through }

test "a demand at its rating is 100%, and any more is above that" {
  motor = Motor(Joint { ..free_joint(), load: 10, friction: 0.000001 }, 10)
  expect top_speed(motor, totals_through([10_000])) == "100.0 (100%)"
  expect top_speed(motor, totals_through([10_001])) == "100.1 (101%)"
  expect rms_torque(motor, totals_through([0, 0])) == "10.000 (100%)"
  expect rms_torque(motor, totals_through([0, 1])) == "10.001 (101%)"
  expect top_torque(motor, totals_through([0, 1])) == "10.001 (34%)"
}

test "the RMS torque is the root of the mean square" {
  motor = Motor(Joint { ..free_joint(), friction: 8 }, 10)
  expect rms_torque(motor, totals_through([0, 0, 0, -1])) == "4.000 (40%)"
}

test "travel and times" {
  expect travel(totals_through([])) == "0.0"
  expect travel(totals_through([1])) == "0.1"
  expect seconds(3000, 29.97) == "100.100"
  expect shows_per_hour(600, Integer.from_int(10), 10) == "51.42"
}

test "a time is the one that big numbers give" (frames: Size, rate: Rate) {
  (thousands, units) = (Integer.from_int(frames).mul_int(1000), Integer.from_int(rate.units))
  expect seconds(frames, rate) == decimal(thousands, units, 3, :half_up)
  expect seconds(1, 2000) == "0.001" and seconds(1, 2000.001) == "0.000"
}

test "that many shows and their rests fit in an hour, and no more" (
  frames: u32,
  rest: u16,
  thousandths: u32,
) {
  rate = Rate(Hertz.units(1 + Int(thousandths)))
  text = shows_per_hour(3 + Int(frames), Integer.from_int(rest), rate)
  hundredths = text.replace(".", "").to_int() else panic("{text} isn't a number")

  // These are in thousandths of a frame.
  cycle = 1000 * (3 + i128(frames)) + i128(rest) * rate.units
  hour = 3600 * i128(rate.units)
  expect hundredths * cycle <= 100 * hour
  expect (hundredths + 1) * cycle > 100 * hour
}

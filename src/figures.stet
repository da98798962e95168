// Writes exact amounts for people to read. A demand is rounded up, so that it never looks safer
// than it is, and its percentage is above 100 exactly when it's above its rating.
import big { Integer }
import ./motion { Totals }
import ./motor { Motor, Rate, greater, in_torque_units }

// The figures that are listed for a joint, in the order of their columns.
pub table Demand | heading: Str | places: Size | is_rated: Bool {
  speed          | "peak deg/s" | 1            | true
  torque         | "peak Nm"    | 3            | true
  rms            | "RMS Nm"     | 3            | true
  travel         | "travel deg" | 1            | false
  reversals      | "reversals"  | 0            | false
}

pub fn exact(demand: Demand, motor: Motor, totals: Totals) -> Text {
  match demand {
    :speed => top_speed(motor, totals)
    :torque => top_torque(motor, totals)
    :rms => rms_torque(motor, totals)
    :travel => travel(totals)
    :reversals => "{totals.reversals}"
  }
}

// The top speed in degrees per second, and as a share of the peak rating.
pub fn top_speed(motor: Motor, totals: Totals) -> Text {
  speed = Integer.from_i128(motor.top_speed(totals))
  rating = Integer.from_int(motor.peak_speed.units).mul_int(1000)
  "{decimal(speed, Integer.from_int(1_000_000), 1, :ceiling)} ({percent(speed, rating)})"
}

// The top torque in newton meters, and as a share of the peak rating.
pub fn top_torque(motor: Motor, totals: Totals) -> Text {
  torque_against(motor.top_torque(totals), motor.peak_torque)
}

// The root of the mean squared torque in newton meters, and as a share of the continuous rating.
pub fn rms_torque(motor: Motor, totals: Totals) -> Text {
  mean_square =
    divide(motor.squared_torque_sum(totals), Integer.from_int(totals.frames()), :ceiling)
  root = mean_square.magnitude.sqrt().to_integer()
  rounded_up = if root.mul(root) == mean_square { root } else { root.add_int(1) }
  torque_against(rounded_up, motor.continuous_torque)
}

fn torque_against(torque: Integer, rating: Integer) -> Text {
  "{decimal(torque, in_torque_units(1), 3, :ceiling)} ({percent(torque, rating)})"
}

// A heat that may be slightly overstated. It can't be more than the greatest torque would settle
// at, and that's known exactly, so a steady 25% isn't rounded up to 26%.
pub fn heat(overstated: F64, motor: Motor, totals: Totals) -> Text {
  torque = greater(motor.top_torque(totals), motor.rest_load.abs())
  rating = motor.continuous_torque
  most = divide(torque.mul(torque).mul_int(100), rating.mul(rating), :ceiling)
  rounded = Integer.from_float((100.0 * overstated).ceil())
    else panic("a rig's figures are far below the largest float")
  if rounded.compare(most) < 0 { "{rounded}%" } else { "{most}%" }
}

// The travel in degrees.
pub fn travel(totals: Totals) -> Text {
  decimal(Integer.from_i128(totals.travel), Integer.from_int(1000), 1, :ceiling)
}

// Rounded to the nearest thousandth, and upward from a half.
pub fn seconds(frames: Size, rate: Rate) -> Text {
  thousandths = (i128(frames) * 2_000_000 + rate.units) / (i128(rate.units) * 2)
  "{thousandths / 1000}.{Int(thousandths % 1000).zero_pad(3)}"
}

// Rounded down, so that a schedule made from it leaves enough rest.
pub fn shows_per_hour(frames: Size, rest: Integer, rate: Rate) -> Text {
  cycle = Integer.from_int(frames).mul_int(1000).add(rest.mul_int(rate.units))
  decimal(Integer.from_int(3600).mul_int(rate.units), cycle, 2, :floor)
}

fn percent(part: Integer, whole: Integer) -> Text {
  "{divide(part.mul_int(100), whole, :ceiling)}%"
}

// Writes a fraction that isn't negative.
fn decimal(numerator: Integer, denominator: Integer, places: Size, rounding: Round) -> Text {
  scaled = divide(numerator.mul_int(10.pow(places)), denominator, rounding)
  digits = scaled.decimal().pad_start(places + 1, '0')
  "{digits[..digits.size - places]}.{digits[digits.size - places..]}"
}

fn divide(numerator: Integer, denominator: Integer, rounding: Round) -> Integer {
  numerator.div_rounded(denominator, rounding) else panic("ratings, rates and lengths are above 0")
}

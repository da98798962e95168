// Works out a scene's figures without big numbers. A torque is bounded with floats, and its figure
// is only given if both bounds round to it.
import big { Integer }
import ./figures { Demand }
import ./motion { Accelerations, Totals }
import ./motor { Motor, in_torque_units }

// A demand that's been rounded up, in units of its last place, and its percentage of the rating.
pub data Figure { units: Size, percent: Size = 0 }

// Torques here are in 10^-8 Nm. So a rating, which is in 10^-6, is what one percent of it takes.
const torque_units_per_nm = 100_000_000

// Floats hold every whole number below this, with room to spare.
const exact_limit = F64(1 << 52)

// Each float below is a few roundings of 2^-53 from the true value of its terms. This allows 128.
const relative_error = 1.0 / F64(1 << 46)

// `inertia` is the torque for one unit of acceleration, and the next three are the steady torques.
pub type Gauge {
  inertia: F64,
  falling: F64,
  still: F64,
  rising: F64,
  rate: Int,
  peak_speed: Int,
  peak_torque: Int,
  continuous_torque: Int,
}

pub fn Gauge.new(motor: Motor) -> Gauge {
  Gauge {
    inertia: to_float(motor.inertia),
    falling: to_float(motor.steady_torque(:falling)),
    still: to_float(motor.steady_torque(:still)),
    rising: to_float(motor.steady_torque(:rising)),
    rate: motor.rate.units,
    peak_speed: motor.peak_speed.units,
    peak_torque: one_percent_of(motor.peak_torque),
    continuous_torque: one_percent_of(motor.continuous_torque),
  }
}

fn to_float(torque: Integer) -> F64 {
  torque.mul_int(torque_units_per_nm).divide_to_float(in_torque_units(1))
    else panic("a rig's figures are far below the largest float")
}

fn one_percent_of(rating: Integer) -> Int {
  rating.div_rounded(in_torque_units(0.000001), :floor)?.to_int()
    else panic("a rating was read as a whole number of these")
}

// Returns what figures.exact would write, or none if that's in doubt or is enormous.
pub inline fn Gauge.figure(self, demand: Demand, totals: Totals) -> Figure? {
  match demand {
    :speed => {
      speed = try Int(totals.peak_step).checked_mul(@rate)
      Figure {
        units: try Size.of(speed.ceil_div(100_000)),
        percent: try Size.of(speed.ceil_div(10).ceil_div(@peak_speed)),
      }
    }
    :torque => @top_torque(totals).figure(@peak_torque)
    :rms => @rms_torque(totals).figure(@continuous_torque)
    :travel => Figure { units: try Size.of((try Int.of(totals.travel)).ceil_div(100)) }
    :reversals => Figure { units: totals.reversals }
  }
}

// The true torque is between these.
data Bounds { low: F64 = 0.0, high: F64 = 0.0 }

fn Bounds.figure(self, one_percent: Int) -> Figure? {
  if not (@high < exact_limit) { return none }
  (low, high) = (try @low.ceil().to_int(), try @high.ceil().to_int())
  Figure {
    units: try round_up(low, high, torque_units_per_nm / 1000),
    percent: try round_up(low, high, one_percent),
  }
}

// How many steps it takes to reach both `low` and `high`, if that's the same.
inline fn round_up(low: Int, high: Int, step: Int) -> Size? {
  steps = high.ceil_div(step)
  if (steps - 1) * step < low { Size.of(steps) } else { none }
}

fn Gauge.top_torque(self, totals: Totals) -> Bounds {
  var top = Bounds {}
  top.raise_to(totals.falling, @inertia, @falling)
  top.raise_to(totals.still, @inertia, @still)
  top.raise_to(totals.rising, @inertia, @rising)
  top
}

inline fn Bounds.raise_to(edit self, group: Accelerations, inertia: F64, steady: F64) {
  if group.frames == 0 { return }
  for acceleration in [group.least, group.most] {
    // A steady torque alone has no error, which matters because it's often a round number.
    moving = inertia * F64(acceleration)
    error = if moving == 0.0 { 0.0 } else { (moving.abs() + steady.abs()) * relative_error }
    @low = max(@low, (moving + steady).abs() - error)
    @high = max(@high, (moving + steady).abs() + error)
  }
}

fn Gauge.rms_torque(self, totals: Totals) -> Bounds {
  // As in Motor.squared_torque_sum. The terms may cancel, so the error follows the sum of their
  // sizes.
  moving = @inertia * @inertia * F64(totals.squared_accelerations)
  var squares = moving, size = moving, least_steady = F64.infinity(), most_steady = 0.0
  for (group, steady) in [
    (totals.falling, @falling),
    (totals.still, @still),
    (totals.rising, @rising),
  ] {
    if group.frames == 0 { continue }
    (crossed, held) =
      (2.0 * @inertia * F64(group.sum) * steady, steady * steady * F64(group.frames))
    squares += crossed + held
    size += crossed.abs() + held
    (least_steady, most_steady) = (min(least_steady, steady.abs()), max(most_steady, steady.abs()))
  }

  if moving == 0.0 and least_steady == most_steady {
    return Bounds { low: most_steady, high: most_steady }
  }

  (error, frames) = (size * relative_error, F64(totals.frames()))
  Bounds {
    low: (max(squares - error, 0.0) / frames).sqrt(),
    high: ((squares + error) / frames).sqrt(),
  }
}

// How many bytes the figure takes to write, as in "12.500 (42%)".
pub inline fn Figure.width(self, demand: Demand) -> Size {
  number = max(digits_in(@units), demand.places + 1) + Int(demand.places > 0)
  if demand.is_rated { number + digits_in(@percent) + " (%)".size } else { number }
}

inline fn digits_in(number: Size) -> Size { u64(max(number, 1)).ilog10() + 1 }

// Writes the figure at the end of `cell`, which has to have room for it.
pub inline fn Figure.write(self, demand: Demand, edit cell: [u8]) {
  var at: Int = cell.size
  if demand.is_rated {
    cell[at - 2..at].copy_from("%)")
    at = write_digits(@percent, 1, edit cell[..at - 2]) - 2
    cell[at..at + 2].copy_from(" (")
  }

  scale = 10.pow(demand.places)
  if demand.places > 0 {
    at = write_digits(@units % scale, demand.places, edit cell[..at]) - 1
    cell[at] = '.'
  }

  _ = write_digits(@units / scale, 1, edit cell[..at])
}

// Writes a number at the end of `bytes`, and returns where it starts.
inline fn write_digits(number: Size, least_digits: Size, edit bytes: [u8]) -> Int {
  var left = u64(number), at: Int = bytes.size
  while left > 0 or bytes.size - at < least_digits {
    at -= 1
    bytes[at] = '0' + u8(left % 10)
    left /= 10
  }

  at
}

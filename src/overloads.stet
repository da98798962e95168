// Finds where a joint exceeds its peak ratings. They're turned into limits on its steps and
// accelerations once, so that no big number is needed for each scene.
import big { Integer }
import masks
import ./motion { Accelerations, Angle, Heading, Totals, Tracker }
import ./motor { Motor, PeakRating }

// The accelerations that a motor can give in one heading. There are none if `least` > `most`.
data Span { least: i32, most: i32 }

pub type Limits { max_step: i32, falling: Span, still: Span, rising: Span }

pub fn Limits.new(motor: Motor) -> Limits {
  top_speed = Integer.from_int(motor.peak_speed.units).mul_int(1000)
  Limits {
    max_step: nearest_i32(
      top_speed.div_rounded(Integer.from_int(motor.rate.units), :floor)
        else panic("a rate is above 0")
    ),
    falling: span_of(motor, :falling),
    still: span_of(motor, :still),
    rising: span_of(motor, :rising),
  }
}

// Solves -peak <= inertia * acceleration + steady <= peak.
fn span_of(motor: Motor, heading: Heading) -> Span {
  (steady, peak) = (motor.steady_torque(heading), motor.peak_torque)
  least = peak.neg().sub(steady).div_rounded(motor.inertia, :ceiling)
  most = peak.sub(steady).div_rounded(motor.inertia, :floor)
  if least is some(low) and most is some(high) {
    Span { least: nearest_i32(low), most: nearest_i32(high) }
  } else if steady.abs().compare(peak) <= 0 {
    Span { least: i32.min_value(), most: i32.max_value() }  // There's no inertia.
  } else {
    Span { least: i32.max_value(), most: i32.min_value() }
  }
}

// No step or acceleration reaches either end of an i32, so a limit out there acts like that end.
fn nearest_i32(limit: Integer) -> i32 {
  if limit.to_int() is some(small) and i32.of(small) is some(exact) { return exact }
  if limit.negative { i32.min_value() } else { i32.max_value() }
}

// Gives the same answer as Motor.exceeds.
pub fn Limits.are_exceeded(self, rating: PeakRating, totals: Totals) -> Bool {
  match rating {
    :speed => Int(totals.peak_step) > @max_step
    :torque => not (@falling.covers(totals.falling)
      and @still.covers(totals.still)
      and @rising.covers(totals.rising))
  }
}

fn Span.covers(self, group: Accelerations) -> Bool {
  group.frames == 0 or (@least <= group.least and group.most <= @most)
}

// Finds the first of these angles that exceeds the rating. There has to be one.
pub simd fn Limits.first_overload(
  self,
  rating: PeakRating,
  before: Tracker,
  angles: [Angle],
) -> Size {
  var angle = before.angle, step: i32 = before.step
  for at, next in angles.first_items(2) {
    if @is_overload(rating, next - angle, step) { return at }
    (angle, step) = (next, next - angle)
  }

  var at: Size = 0
  while at + 18 <= angles.size {
    window = angles[at..at + 18]
    found = masks.bitmask_x16(k => {
      @is_overload(rating, window[k + 2] - window[k + 1], window[k + 1] - window[k])
    })

    if found != 0 { return at + 2 + masks.first_set_bit(found) }
    at += 16
  }

  for k in at + 2..angles.size {
    if @is_overload(rating, angles[k] - angles[k - 1], angles[k - 1] - angles[k - 2]) { return k }
  }

  panic("the totals have an overload, so a frame has")
}

inline fn Limits.is_overload(self, rating: PeakRating, step: i32, step_before: i32) -> Bool {
  acceleration = step - step_before
  least = if step < 0 { @falling.least } else if step == 0 { @still.least } else { @rising.least }
  most = if step < 0 { @falling.most } else if step == 0 { @still.most } else { @rising.most }
  match rating {
    :speed => step.abs() > @max_step
    :torque => (acceleration < least) | (acceleration > most)
  }
}

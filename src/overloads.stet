// Finds where a joint exceeds its peak ratings. They're turned into limits on its steps and
// accelerations once, so that no big number is needed for each scene.
import big { Integer }
import masks
import ./motion { Accelerations, Angle, Frame, Heading, Totals, Tracker, max_angle }
import ./motor { Motor, PeakRating }

// The accelerations that a motor can give in one heading, within some torque. There are none if
// `least` > `most`.
pub type Span { least: i32, most: i32 }

pub inline fn Span.has(self, acceleration: i32) -> Bool {
  (@least <= acceleration) & (acceleration <= @most)
}

pub type Limits {
  pub readonly motor: ProofOnly<Motor>,
  max_step: i32,
  falling: Span,
  still: Span,
  rising: Span,
}
  claim is_max_step_of(@max_step, @motor)
  claim @falling.is_for(@motor, :falling, @motor.peak_torque)
  claim @still.is_for(@motor, :still, @motor.peak_torque)
  claim @rising.is_for(@motor, :rising, @motor.peak_torque)

spec fn is_max_step_of(max_step: i32, motor: Motor) -> Bool {
  every step in 0..=2 * max_angle {
    (step <= max_step) == (step * motor.rate.units <= motor.peak_speed.units * 1000)
  }
}

pub spec fn Span.is_for(self, motor: Motor, heading: Heading, peak: Integer) -> Bool {
  every acceleration in -4 * max_angle..=4 * max_angle {
    (@least <= acceleration <= @most) == (motor.frame_torque(heading, acceleration) <= peak.value())
  }
}

pub fn Limits.new(motor: Motor) -> Limits {
  claim result.motor == motor

  top_speed = Integer.from_int(motor.peak_speed.units).mul_int(1000)
  Limits {
    motor: proof_only(motor),
    max_step: nearest_i32(
      top_speed.div_rounded(Integer.from_int(motor.rate.units), :floor)
        else panic("a rate is above 0")
    ),
    falling: span_of(motor, :falling, motor.peak_torque),
    still: span_of(motor, :still, motor.peak_torque),
    rising: span_of(motor, :rising, motor.peak_torque),
  }
}

// Solves -peak <= inertia * acceleration + steady <= peak.
pub fn span_of(motor: Motor, heading: Heading, peak: Integer) -> Span {
  claim result.is_for(motor, heading, peak)

  steady = motor.steady_torque(heading)
  least = peak.neg().sub(steady).div_rounded(motor.inertia, :ceiling)
  most = peak.sub(steady).div_rounded(motor.inertia, :floor)
  if least is some(low) and most is some(high) {
    prove every acceleration in -4 * max_angle..=4 * max_angle {
      (low.value() <= acceleration <= high.value())
        == (motor.frame_torque(heading, acceleration) <= peak.value())
    } by {
      bounds_solve(
        motor.inertia.value(),
        steady.value(),
        peak.value(),
        low.value(),
        high.value(),
        acceleration,
      )
    }

    Span { least: nearest_i32(low), most: nearest_i32(high) }
  } else if steady.abs().compare(peak) <= 0 {
    Span { least: i32.min_value(), most: i32.max_value() }  // There's no inertia.
  } else {
    Span { least: i32.max_value(), most: i32.min_value() }
  }
}

proof fn bounds_solve(
  inertia: Int,
  steady: Int,
  peak: Int,
  low: Int,
  high: Int,
  acceleration: Int,
) {
  require inertia > 0
  require inertia * (low - 1) < -peak - steady <= inertia * low
  require inertia * high <= peak - steady < inertia * (high + 1)
  claim (low <= acceleration) == (-peak <= inertia * acceleration + steady)
  claim (acceleration <= high) == (inertia * acceleration + steady <= peak)
}

// No step or acceleration reaches either end of an i32, so a limit out there acts like that end.
fn nearest_i32(limit: Integer) -> i32 {
  claim result == max(min(limit.value(), i32.max_value()), i32.min_value())

  if limit.to_int() is some(small) and i32.of(small) is some(exact) { return exact }
  if limit.negative { i32.min_value() } else { i32.max_value() }
}

pub fn Limits.are_exceeded(self, rating: PeakRating, totals: Totals) -> Bool {
  // It gives the same answer as Motor.exceeds, which the verdict goes by.
  claim if totals.tally().is_sound() { result == @motor.is_overloaded_in(rating, totals.tally()) }

  match rating {
    :speed => Int(totals.peak_step) > @max_step
    :torque => not (@falling.covers(totals.falling)
      and @still.covers(totals.still)
      and @rising.covers(totals.rising))
  }
}

fn Span.covers(self, group: Accelerations) -> Bool {
  group.frames == 0 or (@least <= group.least and group.most <= @most)
}

// Finds the first of these angles that exceeds the rating. There has to be one.
pub simd fn Limits.first_overload(
  self,
  rating: PeakRating,
  before: Tracker,
  angles: [Angle],
) -> Size {
  spec frames = before.frames(angles)
  claim result < angles.size and @motor.is_overloaded_by(rating, frames[result])
  claim every at in 0..result { not @motor.is_overloaded_by(rating, frames[at]) }

  proof motion.frames_follow_angles(before, angles)
  var angle = before.angle, step: i32 = before.step
  for at, next in angles.first_items(2) {
    invariant every done in 0..at { not @motor.is_overloaded_by(rating, frames[done]) }
    invariant angle == if at == 0 { before.angle } else { angles[at - 1] }
    invariant step == if at == 0 { before.step } else { frames[at - 1].step }

    if @is_overload(rating, next - angle, step) { return at }
    (angle, step) = (next, next - angle)
  }

  var at: Size = 0
  while at + 18 <= angles.size {
    window = angles[at..at + 18]
    found = masks.bitmask_x16(k => {
      @is_overload(rating, window[k + 2] - window[k + 1], window[k + 1] - window[k])
    })

    prove every k in 0..16 {
      has_bit(found, k) == @motor.is_overloaded_by(rating, frames[at + 2 + k])
    }

    if found != 0 { return at + 2 + masks.first_set_bit(found) }
    at += 16
  }

  for k in at + 2..angles.size {
    invariant every done in 0..min(k, angles.size) {
      not @motor.is_overloaded_by(rating, frames[done])
    }

    if @is_overload(rating, angles[k] - angles[k - 1], angles[k - 1] - angles[k - 2]) { return k }
  }

  panic("the totals have an overload, so a frame has")
}

inline fn Limits.is_overload(self, rating: PeakRating, step: i32, step_before: i32) -> Bool {
  claim every frame: Frame {
    if frame.step == step and frame.acceleration == step - step_before {
      result == @motor.is_overloaded_by(rating, frame)
    }
  }

  acceleration = step - step_before
  least = if step < 0 { @falling.least } else if step == 0 { @still.least } else { @rising.least }
  most = if step < 0 { @falling.most } else if step == 0 { @still.most } else { @rising.most }
  match rating {
    :speed => step.abs() > @max_step
    :torque => (acceleration < least) | (acceleration > most)
  }
}

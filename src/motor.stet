// Works out the torques that a joint's motion asks of its motor.
//
// In each frame, torque = inertia * acceleration + friction * heading + load. Torques are whole
// numbers of a tiny unit, so that nothing is rounded before it's compared with a rating.
part motor_proofs

import big { Integer }
import ./motion { Accelerations, Frame, Group, Heading, Tally, Totals, tally_of }
import ./rig { Degrees, Joint, NewtonMeters }

pub type Hertz = Decimal(3)

// Frames per second.
pub type Rate = Hertz where it > 0, "must be above 0"

// Pi, rounded up, in units of 10^-18.
const pi_units = 3_141_592_653_589_793_239

// Inertia is in 10^-9, a squared rate in 10^-6, pi in 10^-18 and an angle in 1/180,000 of pi
// radians. So their product is in 1/(180,000 * 10^33) of a newton meter, and a NewtonMeters is in
// 10^-6.
const units_per_micronewton_meter: i128 = 180_000_000_000_000_000_000_000_000_000_000

// A joint's figures at a frame rate, in the torque unit. `inertia` is the torque for one unit of
// acceleration.
pub type Motor {
  pub readonly rate: Rate,
  pub readonly inertia: Integer,
  pub readonly friction: Integer,
  pub readonly load: Integer,
  pub readonly rest_load: Integer,
  pub readonly continuous_torque: Integer,
  pub readonly peak_torque: Integer,
  pub readonly peak_speed: Degrees,
}
  claim @inertia.value() >= 0 and @peak_torque.value() > 0 and @peak_speed > 0

pub fn Motor.new(joint: Joint, rate: Rate) -> Motor {
  claim result.is_for(joint, rate)

  inertia = Integer.from_int(joint.inertia.units)
  Motor {
    rate,
    inertia: inertia.mul_int(rate.units).mul_int(rate.units).mul_int(pi_units),
    friction: in_torque_units(joint.friction),
    load: in_torque_units(joint.load),
    rest_load: in_torque_units(joint.rest_load),
    continuous_torque: in_torque_units(joint.continuous_torque),
    peak_torque: in_torque_units(joint.peak_torque),
    peak_speed: joint.peak_speed,
  }
}

// Each of the motor's figures is the rig's own. The units are worked out afresh here, so that a
// slip in one of the constants above can't hide.
pub spec fn Motor.is_for(self, joint: Joint, rate: Rate) -> Bool {
  million = 1_000_000
  billion = 1000 * million
  newton_meter = 180 * 1000 * billion * million * (billion * billion)
  pi = 3 * billion * billion + 141_592_653 * billion + 589_793_239
  @rate == rate
    and @peak_speed == joint.peak_speed
    and @friction.value() * million == joint.friction.units * newton_meter
    and @load.value() * million == joint.load.units * newton_meter
    and @rest_load.value() * million == joint.rest_load.units * newton_meter
    and @continuous_torque.value() * million == joint.continuous_torque.units * newton_meter
    and @peak_torque.value() * million == joint.peak_torque.units * newton_meter
    // Nm = kg m^2 * Hz^2 * (pi / 180) / 1000, for a thousandth of a degree per frame squared.
    and @inertia.value() * (billion * million * (billion * billion) * 180 * 1000)
      == joint.inertia.units * rate.units * rate.units * pi * newton_meter
}

pub fn in_torque_units(torque: NewtonMeters) -> Integer {
  Integer.from_i128(units_per_micronewton_meter).mul_int(torque.units)
}

// The size of the torque in one frame.
pub spec fn Motor.frame_torque(self, heading: Heading, acceleration: Int) -> Int {
  torque = @inertia.value() * acceleration + @friction.value() * heading.sign + @load.value()
  max(torque, -torque)
}

// The part of the torque that doesn't depend on acceleration.
pub fn Motor.steady_torque(self, heading: Heading) -> Integer {
  @load.add(@friction.mul_int(heading.sign))
}

// The largest torque, in either direction, that any of these frames needs.
pub fn Motor.top_torque(self, totals: Totals) -> Integer {
  falling = @top_torque_of(:falling, totals.falling)
  still = @top_torque_of(:still, totals.still)
  rising = @top_torque_of(:rising, totals.rising)
  greater(falling, greater(still, rising))
}

fn Motor.top_torque_of(self, heading: Heading, group: Accelerations) -> Integer {
  claim result.value()
    == if group.frames == 0 {
      0
    } else {
      max(@frame_torque(heading, group.least), @frame_torque(heading, group.most))
    }

  if group.frames == 0 { return Integer.from_int(0) }
  steady = @steady_torque(heading)
  least = @inertia.mul_int(group.least).add(steady)
  most = @inertia.mul_int(group.most).add(steady)
  greater(least.abs(), most.abs())
}

pub fn greater(take a: Integer, take b: Integer) -> Integer {
  if a.compare(b) >= 0 { a } else { b }
}

// The top speed, in millionths of a degree per second.
pub fn Motor.top_speed(self, totals: Totals) -> i128 { i128(totals.peak_step) * @rate.units }

pub type PeakRating = speed | torque

// This one frame asks for more than the rating.
pub spec fn Motor.is_overloaded_by(self, rating: PeakRating, frame: Frame) -> Bool {
  match rating {
    :speed => max(frame.step, -frame.step) * @rate.units > @peak_speed.units * 1000
    :torque => @frame_torque(frame.heading(), frame.acceleration) > @peak_torque.value()
  }
}

pub spec fn Motor.squared_torque(self, frame: Frame) -> Int {
  torque = @frame_torque(frame.heading(), frame.acceleration)
  torque * torque
}

// The totals of some frames show that one of them does. Every claim about peaks in totals goes by
// this, and `totals_show_every_overload` proves that it's the same as looking at each frame.
pub spec fn Motor.is_overloaded_in(self, rating: PeakRating, tally: Tally) -> Bool {
  match rating {
    :speed => tally.peak_step * @rate.units > @peak_speed.units * 1000
    :torque => @has_overload(:falling, tally.falling)
      or @has_overload(:still, tally.still)
      or @has_overload(:rising, tally.rising)
  }
}

// Torque is linear in acceleration, so a group needs most at one end of its range.
spec fn Motor.has_overload(self, heading: Heading, group: Group) -> Bool {
  group.frames > 0
    and max(@frame_torque(heading, group.least), @frame_torque(heading, group.most))
      > @peak_torque.value()
}

pub fn Motor.exceeds(self, rating: PeakRating, totals: Totals) -> Bool {
  claim result == @is_overloaded_in(rating, totals.tally())

  match rating {
    :speed => @top_speed(totals) > i128(@peak_speed.units) * 1000
    :torque => @top_torque(totals).compare(@peak_torque) > 0
  }
}

// The sum of each frame's squared torque, which the continuous rating limits. Multiplying out
// (inertia * acceleration + steady)^2 leaves only sums that the totals already have.
pub fn Motor.squared_torque_sum(self, totals: Totals) -> Integer {
  claim result.value() == @squared_torque_sum_in(totals.tally())

  @inertia
    .mul(@inertia)
    .mul(Integer.from_i128(totals.squared_accelerations))
    .add(@steady_terms(:falling, totals.falling))
    .add(@steady_terms(:still, totals.still))
    .add(@steady_terms(:rising, totals.rising))
}

fn Motor.steady_terms(self, heading: Heading, group: Accelerations) -> Integer {
  claim result.value() == @steady_terms_in(heading, group.group())

  steady = @steady_torque(heading)
  @inertia.mul(Integer.from_i128(group.sum))
    .mul_int(2)
    .add(steady.mul_int(group.frames))
    .mul(steady)
}

pub spec fn Motor.squared_torque_sum_in(self, tally: Tally) -> Int {
  @inertia.value() * @inertia.value() * tally.squared_accelerations
    + @steady_terms_in(:falling, tally.falling)
    + @steady_terms_in(:still, tally.still)
    + @steady_terms_in(:rising, tally.rising)
}

spec fn Motor.steady_terms_in(self, heading: Heading, group: Group) -> Int {
  steady = @load.value() + @friction.value() * heading.sign
  (2 * @inertia.value() * group.sum + steady * group.frames) * steady
}

// Decides whether a show may be run, how long to rest after it, and when a joint is due for
// service.
import big { Integer }
import ./motion { Frame, Totals, tally_of }
import ./motor { Motor, greater }
import ./rig { Joint }
import ./thermal { Heating }

// What one performance asks of one motor. Its average is judged by `squared_torque_sum`. If it has
// a time constant, `heating` follows its heat too.
pub type Duty {
  pub readonly motor: Motor,
  pub readonly totals: Totals,
  pub readonly squared_torque_sum: Integer,
  pub readonly heating: Heating?,
}
  claim @squared_torque_sum.value() == @motor.squared_torque_sum_in(@totals.tally())

pub fn Duty.new(take motor: Motor, totals: Totals, take heating: Heating? = none) -> Duty {
  Duty { squared_torque_sum: motor.squared_torque_sum(totals), motor, totals, heating }
}

// The mean squared torque, over a show and this many seconds of rest, is within the continuous
// rating. Time is counted in thousandths of a frame.
spec fn Duty.is_rested_on_average(self, rest: Int) -> Bool {
  (resting, rating) = (@motor.rest_load.value(), @motor.continuous_torque.value())
  show_time = 1000 * (@totals.falling.frames + @totals.still.frames + @totals.rising.frames)
  rest_time = rest * @motor.rate.units
  1000 * @squared_torque_sum.value() + resting * resting * rest_time
    <= rating * rating * (show_time + rest_time)
}

// Merely standing between shows takes more than the continuous rating.
pub spec fn Duty.overheats_at_rest(self) -> Bool {
  (resting, rating) = (@motor.rest_load.value(), @motor.continuous_torque.value())
  resting * resting > rating * rating
}

// The fewest whole seconds of rest that keep the motor's average within its continuous rating, or
// none if resting can't.
pub fn Duty.rest_for_average(self) -> Integer? {
  claim if result is some(rest) { rest.value() >= 0 and @is_rested_on_average(rest.value()) }
  claim if result is some(rest) {
    rest.value() == 0 or not @is_rested_on_average(rest.value() - 1)
  }

  claim if result is not none { not @overheats_at_rest() }
  claim if result is none {
    @overheats_at_rest() or every rest: Size { not @is_rested_on_average(rest) }
  }

  allowed = @motor.continuous_torque.mul(@motor.continuous_torque)
  cooling = allowed.sub(@motor.rest_load.mul(@motor.rest_load)).mul_int(@motor.rate.units)
  excess = @squared_torque_sum.sub(allowed.mul_int(@totals.frames())).mul_int(1000)
  zero = Integer.from_int(0)
  if cooling.compare(zero) < 0 { return none }
  if excess.compare(zero) <= 0 { return zero }

  // This is none if the resting load is exactly the rating, so that the motor never cools.
  excess.div_rounded(cooling, :ceiling)
}

// It's at least the rest that the motor's heat needs, if that's followed.
pub spec fn Duty.is_rested_for_heat(self, rest: Int) -> Bool {
  heating = @heating else return true
  heating.rest_needed() is some(needed) and needed <= rest
}

pub spec fn Duty.is_rested(self, rest: Int) -> Bool {
  @is_rested_on_average(rest) and @is_rested_for_heat(rest)
}

// The fewest whole seconds that suit both its average and its heat. Heat that never passes the
// rating can't average more, so with a time constant the average only rules out a resting load.
pub fn Duty.rest_needed(self) -> Integer? {
  claim if result is some(rest) { rest.value() >= 0 and @is_rested(rest.value()) }
  claim if result is some(rest) { rest.value() == 0 or not @is_rested(rest.value() - 1) }
  claim if result is not none { not @overheats_at_rest() }
  claim (result is none)
    == (@rest_for_average() is none or (@heating is some(heating) and heating.overheat is not none))

  for_average = try @rest_for_average()
  heating = @heating else return for_average
  greater(for_average, Integer.from_int(try heating.rest_needed()))
}

// A longer rest, such as another joint needs, never does harm.
pub proof fn longer_rest_is_cooler(duty: Duty, rest: Int, longer: Int) {
  require not duty.overheats_at_rest(), rest <= longer
  claim if duty.is_rested_on_average(rest) { duty.is_rested_on_average(longer) }
  claim if duty.is_rested(rest) { duty.is_rested(longer) }
}

pub fn Duty.exceeds_a_peak(self) -> Bool {
  spec tally = @totals.tally()
  claim result
    == (@motor.is_overloaded_in(:speed, tally) or @motor.is_overloaded_in(:torque, tally))

  @motor.exceeds(:speed, @totals) or @motor.exceeds(:torque, @totals)
}

// The seconds to rest between shows, or none if the show fails.
pub fn recommended_rest(duties: [Duty]) -> Integer? {
  claim if result is some(rest) { rest.value() >= 0 }

  // No motor is worked past its continuous rating, or gets less rest than its heat needs.
  claim if result is some(rest) {
    every duty in duties {
      duty.is_rested(rest.value()) and not duty.overheats_at_rest()
    }
  }

  // A show that passes has no move beyond a peak rating. `a_pass_harms_no_motor` turns this into
  // the promise about each frame.
  claim if result is not none {
    every duty in duties {
      not duty.motor.is_overloaded_in(:speed, duty.totals.tally())
        and not duty.motor.is_overloaded_in(:torque, duty.totals.tally())
    }
  }

  // A second less would be too little for some motor.
  claim if result is some(rest) {
    rest.value() == 0 or any duty in duties { not duty.is_rested(rest.value() - 1) }
  }

  // A show only fails for a reason.
  claim if result is none {
    any duty in duties { duty.exceeds_a_peak() or duty.rest_needed() is none }
  }

  var longest = Integer.from_int(0)
  for at, duty in duties {
    // The longest rest so far suits every joint so far.
    invariant every done in duties[..at] {
      done.is_rested(longest.value()) and not done.overheats_at_rest()
    }

    if duty.exceeds_a_peak() { return none }
    needed = try duty.rest_needed()
    spec longer = max(longest.value(), needed.value())
    proof longer_rest_is_cooler(duty, needed.value(), longer)

    // Making it longer for this joint does the others no harm.
    prove every done in duties[..at] { done.is_rested(longer) } by {
      longer_rest_is_cooler(done, longest.value(), longer)
    }

    longest = greater(longest, needed)
  }

  longest
}

// What a pass promises of one joint, in terms of its frames alone: none of them is beyond a peak
// rating, and over them and the rest its mean squared torque is within the continuous rating.
pub proof fn a_pass_harms_no_motor(duties: [Duty], joint: Size, frames: [Frame]) {
  require joint < duties.size, duties[joint].totals.tally() == tally_of(frames)

  spec its = duties[joint].motor
  spec (resting, rating) = (its.rest_load.value(), its.continuous_torque.value())
  claim if recommended_rest(duties) is not none {
    every frame in frames {
      not its.is_overloaded_by(:speed, frame) and not its.is_overloaded_by(:torque, frame)
    }
  }

  claim if recommended_rest(duties) is some(rest) {
    1000 * frames.sum(frame => its.squared_torque(frame))
        + resting * resting * (rest.value() * its.rate.units)
      <= rating * rating * (1000 * frames.size + rest.value() * its.rate.units)
  }

  motion.tally_counts_each_frame(frames)
  motor.totals_sum_every_square(its, frames)
  motor.totals_show_every_overload(its, :speed, frames)
  motor.totals_show_every_overload(its, :torque, frames)
  if recommended_rest(duties) is some(rest) {
    duty = duties[joint]
    prove duty.totals.falling.frames + duty.totals.still.frames + duty.totals.rising.frames
      == frames.size
  }
}

pub type Wear = travel | reversals

pub spec fn Wear.used_by(self, totals: Totals) -> Int {
  if self is :travel { totals.travel } else { totals.reversals }
}

pub spec fn Wear.allowed_for(self, joint: Joint) -> Int {
  if self is :travel { joint.service_travel * 1000 } else { joint.service_reversals }
}

// One play of some motion uses this much of what a limit allows between services.
pub data ServiceLife { limit: Wear, used: i128, allowed: i128 } where used > 0 and allowed > 0

// How many whole times the motion can be played from one service to the next.
pub fn ServiceLife.plays(self) -> i128 {
  claim result >= 0 and result * @used <= @allowed < (result + 1) * @used

  @allowed / @used
}

// Compares exactly, since lives with the same whole plays can be far apart.
pub fn ServiceLife.is_shorter_than(self, other: ServiceLife) -> Bool {
  claim result == (@allowed * other.used < other.allowed * @used)

  if @allowed.checked_mul(other.used) is some(own)
      and other.allowed.checked_mul(@used) is some(others) {
    return own < others
  }

  product(@allowed, other.used).compare(product(other.allowed, @used)) < 0
}

fn product(a: i128, b: i128) -> Integer { Integer.from_i128(a).mul(Integer.from_i128(b)) }

pub spec fn ServiceLife.is_of(self, joint: Joint, totals: Totals) -> Bool {
  @used == @limit.used_by(totals) and @allowed == @limit.allowed_for(joint)
}

// The joint would reach neither of its limits before this life ends.
pub spec fn lasts(joint: Joint, totals: Totals, life: ServiceLife) -> Bool {
  totals.travel * life.allowed <= life.used * (joint.service_travel * 1000)
    and totals.reversals * life.allowed <= life.used * joint.service_reversals
}

// It would only reach them afterward.
pub spec fn outlasts(joint: Joint, totals: Totals, life: ServiceLife) -> Bool {
  totals.travel * life.allowed < life.used * (joint.service_travel * 1000)
    and totals.reversals * life.allowed < life.used * joint.service_reversals
}

// The limit that the motion reaches first, or none if it causes no wear. A tie goes to travel.
pub fn service_life(joint: Joint, totals: Totals) -> ServiceLife? {
  require totals.travel >= 0
  claim (result is none) == (totals.travel == 0 and totals.reversals == 0)
  claim if result is some(life) { life.is_of(joint, totals) and lasts(joint, totals, life) }
  claim if result is some(life) { is_within_service(joint, totals, life.plays()) }
  claim if result is some(life) { not is_within_service(joint, totals, life.plays() + 1) }

  // Travel is named unless it has some life left.
  claim if result is some(life) {
    (life.limit is :travel)
      == (totals.travel * life.allowed == life.used * joint.service_travel * 1000)
  }

  var life: ServiceLife? = none
  if totals.travel > 0 {
    allowed = i128(joint.service_travel) * 1000
    life = ServiceLife { limit: :travel, used: totals.travel, allowed }
  }

  if totals.reversals > 0 {
    by_reversals = ServiceLife {
      limit: :reversals,
      used: totals.reversals,
      allowed: joint.service_reversals,
    }

    if life is some(by_travel) and not by_reversals.is_shorter_than(by_travel) { return life }
    life = by_reversals
  }

  life
}

pub spec fn is_within_service(joint: Joint, totals: Totals, plays: Int) -> Bool {
  plays * totals.travel <= joint.service_travel * 1000
    and plays * totals.reversals <= joint.service_reversals
}

pub proof fn lasts_a_shorter_life(
  joint: Joint,
  totals: Totals,
  life: ServiceLife,
  shorter: ServiceLife,
) {
  require lasts(joint, totals, life), not life.is_shorter_than(shorter)
  claim lasts(joint, totals, shorter)
  claim if shorter.is_shorter_than(life) { outlasts(joint, totals, shorter) }
}

pub proof fn lasts_its_plays(joint: Joint, totals: Totals, life: ServiceLife) {
  require totals.travel >= 0, lasts(joint, totals, life)
  claim is_within_service(joint, totals, life.plays())
}

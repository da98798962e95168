// Proves that what's worked out from totals is what a look at each frame would give.
part of motor

pub proof fn totals_sum_every_square(motor: Motor, frames: [Frame]) {
  claim motor.squared_torque_sum_in(tally_of(frames))
    == frames.sum(frame => motor.squared_torque(frame))

  if frames.last() is some(last) {
    earlier = frames[..frames.size - 1]
    totals_sum_every_square(motor, earlier)
    frame_adds_its_square(motor, tally_of(earlier), last)
  }
}

proof fn frame_adds_its_square(motor: Motor, before: Tally, frame: Frame) {
  claim motor.squared_torque_sum_in(before.plus(frame.tally()))
    == motor.squared_torque_sum_in(before) + motor.squared_torque(frame)

  after = before.plus(frame.tally())
  match frame.heading() {
    :falling =>
      group_adds_square(motor, :falling, before.falling, after.falling, frame.acceleration)
    :still => group_adds_square(motor, :still, before.still, after.still, frame.acceleration)
    :rising => group_adds_square(motor, :rising, before.rising, after.rising, frame.acceleration)
  }
}

proof fn group_adds_square(
  motor: Motor,
  heading: Heading,
  before: Group,
  after: Group,
  acceleration: Int,
) {
  require after.frames == before.frames + 1 and after.sum == before.sum + acceleration
  claim motor.steady_terms_in(heading, after)
      + motor.inertia.value() * motor.inertia.value() * (acceleration * acceleration)
    == motor.steady_terms_in(heading, before)
      + motor.frame_torque(heading, acceleration) * motor.frame_torque(heading, acceleration)

  steady = motor.load.value() + motor.friction.value() * heading.sign
  torque = motor.inertia.value() * acceleration + steady
  prove motor.frame_torque(heading, acceleration) * motor.frame_torque(heading, acceleration)
    == torque * torque
}

// No overload is missed, and there's no false alarm.
pub proof fn totals_show_every_overload(motor: Motor, rating: PeakRating, frames: [Frame]) {
  claim motor.is_overloaded_in(rating, tally_of(frames))
    == any frame in frames { motor.is_overloaded_by(rating, frame) }

  if frames.last() is some(last) {
    earlier = frames[..frames.size - 1]
    totals_show_every_overload(motor, rating, earlier)
    frame_adds_its_overload(motor, rating, tally_of(earlier), last)
  }
}

proof fn frame_adds_its_overload(motor: Motor, rating: PeakRating, before: Tally, frame: Frame) {
  require before.is_sound()
  claim motor.is_overloaded_in(rating, before.plus(frame.tally()))
    == (motor.is_overloaded_in(rating, before) or motor.is_overloaded_by(rating, frame))

  group_adds_overload(motor, :falling, before.falling, frame)
  group_adds_overload(motor, :still, before.still, frame)
  group_adds_overload(motor, :rising, before.rising, frame)
}

proof fn group_adds_overload(motor: Motor, heading: Heading, before: Group, frame: Frame) {
  require before.is_sound()
  claim motor.has_overload(heading, before.plus(frame.group(heading)))
    == (motor.has_overload(heading, before)
      or (frame.heading() == heading and motor.is_overloaded_by(:torque, frame)))
}

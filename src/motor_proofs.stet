// Proves that the heat which is worked out from totals is what a sum over the frames would give.
part of motor

// The heat of no frames is 0, and each frame that's added to the totals adds its squared torque.
pub proof fn heat_is_the_sum_of_squared_torques(
  motor: Motor,
  before: Totals,
  after: Totals,
  heading: Heading,
  acceleration: Int,
) {
  require after.squared_accelerations == before.squared_accelerations + acceleration * acceleration
  require gains_frame_if(heading is :falling, before.falling, after.falling, acceleration)
  require gains_frame_if(heading is :still, before.still, after.still, acceleration)
  require gains_frame_if(heading is :rising, before.rising, after.rising, acceleration)
  claim motor.heat(Totals {}).value() == 0
  claim motor.heat(after).value()
    == motor.heat(before).value()
      + motor.frame_torque(heading, acceleration) * motor.frame_torque(heading, acceleration)

  match heading {
    :falling => frame_adds_its_square(motor, heading, before.falling, after.falling, acceleration)
    :still => frame_adds_its_square(motor, heading, before.still, after.still, acceleration)
    :rising => frame_adds_its_square(motor, heading, before.rising, after.rising, acceleration)
  }
}

spec fn gains_frame_if(
  gains: Bool,
  before: Accelerations,
  after: Accelerations,
  acceleration: Int,
) -> Bool {
  if gains {
    after.frames == before.frames + 1 and after.sum == before.sum + acceleration
  } else {
    after == before
  }
}

proof fn frame_adds_its_square(
  motor: Motor,
  heading: Heading,
  before: Accelerations,
  after: Accelerations,
  acceleration: Int,
) {
  require gains_frame_if(true, before, after, acceleration)
  claim motor.steady_share(heading, after)
      + motor.inertia.value() * motor.inertia.value() * (acceleration * acceleration)
    == motor.steady_share(heading, before)
      + motor.frame_torque(heading, acceleration) * motor.frame_torque(heading, acceleration)

  steady = motor.load.value() + motor.friction.value() * heading.sign
  torque = motor.inertia.value() * acceleration + steady
  prove motor.frame_torque(heading, acceleration) * motor.frame_torque(heading, acceleration)
    == torque * torque
}

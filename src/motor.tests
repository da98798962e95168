import ./motion { Angle }
import ./plain
import ./samples { free_joint, totals_through }

fn in_newton_meters(torque: Integer, power: Size) -> F64 {
  torque.divide_to_float(in_torque_units(1).pow(power)) else panic("a test's torques are modest")
}

test "one kilogram square meter at 180 degrees per second squared takes pi newton meters" {
  motor = Motor(Joint { ..free_joint(), inertia: 1 }, 10)
  torque = motor.top_torque(totals_through([1800]))
  expect torque.compare(in_torque_units(3.141592)) > 0
  expect torque.compare(in_torque_units(3.141593)) < 0
}

test "friction adds to the load one way, and takes from it the other" {
  motor = Motor(Joint { ..free_joint(), friction: 2, load: -5 }, 10)
  expect motor.top_torque(totals_through([1])) == in_torque_units(3)
  expect motor.top_torque(totals_through([0])) == in_torque_units(5)
  expect motor.top_torque(totals_through([-1])) == in_torque_units(7)
}

test "a move may reach a peak rating, but not pass it" {
  motor = Motor(Joint { ..free_joint(), friction: 10, load: 20 }, 50)
  expect not motor.exceeds(:speed, totals_through([-2000]))
  expect motor.exceeds(:speed, totals_through([-2001]))
  expect not motor.exceeds(:torque, totals_through([1]))

  heavier = Motor(Joint { ..free_joint(), friction: 10.000001, load: 20 }, 50)
  expect heavier.exceeds(:torque, totals_through([1]))
}

test "the peak and the squared torques match a sum over the frames" (
  grams: u16,
  friction: u8,
  load: i8,
  angles: List<i16>,
) {
  joint = Joint {
    ..free_joint(),
    inertia: rig.KilogramSquareMeters.units(Int(grams) * 1_000_000),
    friction: NewtonMeters(friction),
    load: NewtonMeters(load),
  }

  frames = plain.frames_of(0, angles.map(angle => Angle(angle)))
  var top = 0.0, squares = 0.0
  for frame in frames {
    torque = plain.torque_of(joint, 29.97, frame)
    top = max(top, torque.abs())
    squares += torque * torque
  }

  // The plain version uses floats, so it's only good to about twelve digits.
  motor = Motor(joint, 29.97)
  totals = plain.totals_of(frames)
  expect (in_newton_meters(motor.top_torque(totals), 1) - top).abs() <= 1e-12 * (top + 1000.0)
  expect (in_newton_meters(motor.squared_torque_sum(totals), 2) - squares).abs()
    <= 1e-12 * (squares + 1000.0)
}

import random
import ./motion { max_angle }
import ./plain
import ./rig { Joint }
import ./samples { free_joint, random_motor, totals_through }

// Compares the limits with the motor's own exact sums, a frame at a time.
fn expect_motors_answer(motor: Motor, rating: PeakRating, angles: [Angle]) {
  frames = plain.frames_of(0, angles)
  first = frames.find_where(frame => motor.exceeds(rating, plain.totals_of([frame])))
  expect Limits(motor).are_exceeded(rating, plain.totals_of(frames)) == (first is not none)
  if first is some(at) {
    expect Limits(motor).first_overload(rating, Tracker { angle: 0 }, angles) == at
  }
}

test "the limits find the same overloads as the motor" (seed: u64, rating: PeakRating) {
  var rng = random.new(seed)
  motor = random_motor(edit rng)
  growth = 1 + rng.below(6)
  angles = List.filled_by(rng.below(60), at => Angle(rng.below(1 << min(at * growth / 4, 28))))
  expect_motors_answer(motor, rating, angles)
}

test "a move at a limit passes, and one just past it doesn't" {
  motor = Motor(Joint { ..free_joint(), inertia: 1.5, friction: 2, load: -3 }, 10)
  limits = Limits(motor)
  (rating, edge) = each(
    (PeakRating.speed, limits.max_step),
    (PeakRating.torque, limits.rising.most),
    (PeakRating.torque, limits.falling.least),
  )

  past = each(0, 1)
  angles = List<Angle>.filled(each(0, 1, 2, 17, 18), 0) + [Angle(edge + past * edge.sign())]
  expect limits.are_exceeded(rating, totals_through(angles)) == (past == 1)
  expect_motors_answer(motor, rating, angles)
}

test "limits beyond any move, and limits that no move meets" {
  joint = Joint {
    ..free_joint(),
    inertia: each(0, 0.000000001),
    load: each(0, 30, 30.000001, -9_000_000_000),
    peak_speed: each(0.001, 9_000_000_000_000),
  }

  rating = each(PeakRating.all)
  expect_motors_answer(Motor(joint, 0.001), rating, [0, max_angle, -max_angle, max_angle])
}

import random
import ./figures
import ./motion { Angle, max_angle }
import ./rig { Joint }
import ./samples { free_joint, random_motor, totals_through }

// Returns how many of the figures the gauge gave.
fn expect_exact_figures(motor: Motor, totals: Totals) -> Int {
  Demand.all.count(demand => {
    figure = Gauge(motor).figure(demand, totals) else return false
    var cell = List<u8>.filled(figure.width(demand), '?')
    figure.write(demand, edit cell)
    expect cell.utf8() == figures.exact(demand, motor, totals)
    true
  })
}

test "a figure that's given is the exact one" (seed: u64) {
  var rng = random.new(seed)
  for _ in 0..10 {
    reach = 1 << rng.below(29)
    angles = List.filled_by(1 + rng.below(6), _ => Angle(rng.below(reach) * (rng.below(3) - 1)))
    _ = expect_exact_figures(random_motor(edit rng), totals_through(angles))
  }
}

test "the gauge gives ordinary figures itself, even round ones" {
  joint = Joint {
    ..free_joint(),
    inertia: each(0, 1.25),
    friction: each(0, 0.7),
    load: each(0, -6),
  }

  angles = each<List<Angle>>([0, 0], [5, 10, 15], [10, 30, 30, 25, 0])
  expect expect_exact_figures(Motor(joint, 250), totals_through(angles)) == Demand.all.size
}

test "a torque that's within a float's error of a round number is left in doubt" {
  // The RMS of 0, 0, 0 and 8 Nm is exactly 4.
  motor = Motor(Joint { ..free_joint(), friction: 8 }, 10)
  expect Gauge(motor).figure(:rms, totals_through([0, 0, 0, -1])) is none

  // Beside this load, the inertia's torque is too small for a float to hold.
  heavy = Motor(Joint { ..free_joint(), inertia: 0.000000001, load: 20 }, 0.001)
  expect figures.exact(:torque, heavy, totals_through([1])) == "20.001 (67%)"
  expect Gauge(heavy).figure(:torque, totals_through([1])) is none
}

test "the largest figures are left to the exact code" {
  joint = Joint { ..free_joint(), inertia: 9_000_000_000, load: each(0, -9_000_000_000_000) }
  motor = Motor(joint, 9_000_000_000_000_000)
  expect expect_exact_figures(motor, totals_through([max_angle, -max_angle])) == 2
}

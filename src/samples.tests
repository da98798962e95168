// Inputs that several modules' tests use.
import random
import ./motion { Angle, Totals }
import ./motor { Hertz, Motor, Rate }
import ./plain
import ./rig { Degrees, Joint, KilogramSquareMeters, NewtonMeters }

// A joint with no loads, for a test to change.
pub fn free_joint() -> Joint {
  Joint {
    name: "neck",
    inertia: 0,
    friction: 0,
    load: 0,
    rest_load: 0,
    continuous_torque: 10,
    peak_torque: 30,
    peak_speed: 100,
    service_travel: 1_000_000,
    service_reversals: 1_000_000,
  }
}

// The plain version's totals for a joint that stands at 0, and then goes through these angles.
pub fn totals_through(angles: [Angle]) -> Totals { plain.totals_of(plain.frames_of(0, angles)) }

// A number above 0 with up to this many digits. It's often round, so that there are ties.
fn random_amount(edit rng: random.Rng, digits: Size) -> Int {
  size = rng.below(digits)
  if rng.below(2) == 0 {
    (1 + rng.below(9)) * 10.pow(size)
  } else {
    1 + rng.below(10.pow(size + 1))
  }
}

// A joint whose figures are mostly of a likely size, but are sometimes 0 or enormous.
pub fn random_joint(edit rng: random.Rng) -> Joint {
  digits = if rng.below(4) == 0 { 18 } else { 9 }
  ratings = [random_amount(edit rng, digits), random_amount(edit rng, digits)]
  Joint {
    ..free_joint(),
    inertia: KilogramSquareMeters.units(min(rng.below(4), 1) * random_amount(edit rng, digits)),
    friction: NewtonMeters.units(rng.below(2) * random_amount(edit rng, digits - 2)),
    load: NewtonMeters.units((rng.below(3) - 1) * random_amount(edit rng, digits - 2)),
    continuous_torque: NewtonMeters.units(min(ratings[0], ratings[1])),
    peak_torque: NewtonMeters.units(max(ratings[0], ratings[1])),
    peak_speed: Degrees.units(random_amount(edit rng, digits)),
  }
}

pub fn random_rate(edit rng: random.Rng) -> Rate {
  Rate(Hertz.units(random_amount(edit rng, if rng.below(8) == 0 { 15 } else { 6 })))
}

pub fn random_motor(edit rng: random.Rng) -> Motor {
  Motor(random_joint(edit rng), random_rate(edit rng))
}

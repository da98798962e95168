import random
import ./plain
import ./rig { Joint, KilogramSquareMeters, NewtonMeters, Seconds }
import ./motor { Rate }
import ./samples { free_joint }

// Frames are in a scene that's named after their number, so that a wrong one shows.
fn heating_of(joint: Joint, rate: Rate, angles: [Angle]) -> Heating {
  var thermometer = thermometer_for(joint, rate)
  for frame, angle in angles { thermometer.follow("{frame}", [angle]) }
  thermometer.finish()
}

fn thermometer_for(joint: Joint, rate: Rate) -> Thermometer {
  Thermometer(Motor(joint, rate), joint.time_constant else panic("the joint has one"))
}

// The continuous rating is 10.
fn holder(load: NewtonMeters, rest_load: NewtonMeters, time_constant: TimeConstant) -> Joint {
  Joint { ..free_joint(), load, rest_load, time_constant }
}

fn holding(joint: Joint, rate: Rate, frames: Size) -> Heating {
  var thermometer = thermometer_for(joint, rate)
  thermometer.follow("hold", List<Angle>.filled(frames - 2, 0))
  thermometer.finish()
}

fn Heating.bad_show(self, rest: Int) -> Int? {
  (try @first_overheating_show(Integer.from_int(rest))).to_int()
}

test "twice the rating for ten seconds needs more rest than its average does" {
  // The heat has to fall from 1 to 4 - 3e^(10/60), which takes 47.1 s.
  heating = holding(holder(20, 0, 60), 10, 100)
  expect heating.rest_needed() == 48
  expect [0, 30, 47, 48].map(rest => heating.bad_show(rest)) == [2, 3, 7, none]
}

test "a joint that overheats in the first show can't be rested" {
  // It reaches 1 after 30 ln(4/3) s, which is 8.63.
  heating = holding(holder(20, 0, 30), 10, 100)
  expect heating.overheat == Overheat { scene: "hold", frame: 86 }
  expect heating.rest_needed() is none and heating.bad_show(1_000_000) == 1
  expect holding(holder(20, 0, 30), 10, 87).overheat == Overheat { scene: "(reset)", frame: 86 }
}

test "a joint that's at its rating never overheats, and one that's a hair above it does" {
  time_constant = each<TimeConstant>(0.001, 1, 100_000)
  expect holding(holder(10, each(0, 10, -10), time_constant), 1, 1000).rest_needed() == 0
  expect holding(holder(10.000001, 10, time_constant), 1, 1000).overheat?.frame == 0
  expect holding(holder(10, 10.000001, 100_000), 1, 1000).overheat?.frame == 0
}

test "a joint that stands at its rating first overheats when it moves" {
  joint = Joint { ..holder(10, 10, 5), friction: 1 }
  expect heating_of(joint, 1, [0, 0, 0, 1, 0]).overheat == Overheat { scene: "3", frame: 3 }
}

test "a show that's tiny beside the time constant is averaged, to the second" {
  // A rest of 0.999997 s would do for the first, and 1.00002 s for the second.
  expect holding(holder(20, 0, 100_000), 300_003, 100_000).rest_needed() == 1
  expect holding(holder(20, 0, 100_000), 299_997, 100_000).rest_needed() == 2

  // It takes 100,000 ln(4/3) s to overheat, which is this many shows of 3 microseconds.
  show = holding(holder(20, 0, 100_000), 1_000_000, 3).bad_show(0) else panic("it overheats")
  expect 9_589_402_415 - 10_000 < show <= 9_589_402_416
}

test "heat is carried from block to block" {
  // It reaches 1 after 700 ln(3.75/3) s, which is 156.2005.
  expect holding(holder(20, 5, 700), 1000, 200_000).overheat?.frame == 156_200

  // The heat has to fall from 1 to 4 - 3e^(200/1000), toward 0.25, which takes 2168.2 s.
  expect holding(holder(20, 5, 1000), 1000, 200_000).rest_needed() == 2169
}

// Its torque is often above its rating, and its shows often end hotter than they start.
fn warm_joint(edit rng: random.Rng) -> Joint {
  Joint {
    ..free_joint(),
    inertia: KilogramSquareMeters(rng.below(40)),
    friction: NewtonMeters.units(rng.below(8_000_000)),
    load: NewtonMeters.units(rng.below(20_000_000) - 10_000_000),
    rest_load: NewtonMeters.units(rng.below(20_000_000) - 10_000_000),
    time_constant: TimeConstant(Seconds.units(1 + rng.below(200 << rng.below(10)))),
  }
}

fn warm_angles(edit rng: random.Rng) -> List<Angle> {
  var angle = 0
  List.filled_by(1 + rng.below(30), _ => {
    angle += (rng.below(3) - 1) * rng.below(3000)
    Angle(angle)
  })
}

// The first frame that's above the limit, as a show from 1 and a frame from 0.
fn first_above(day: [List<F64>], limit: F64) -> (Int, Int)? {
  for show, heats in day {
    if heats.find_where(heat => heat > limit) is some(frame) { return (show + 1, frame) }
  }

  none
}

const never_reached = (Int.max_value(), Int.max_value())
const nearly_full = 1.0 - 1e-6

test "overheating is found where the plain version has it, or within a millionth" (seed: u64) {
  var rng = random.new(seed)
  (joint, angles, rest) = (warm_joint(edit rng), warm_angles(edit rng), rng.below(8))
  heating = heating_of(joint, 2, angles)
  day = plain.day_of(joint, 2.0, angles, rest)
  earliest = first_above(day, nearly_full) else never_reached
  latest = first_above(day, 1.0) else never_reached
  expect earliest.0 <= (heating.bad_show(rest) else Int.max_value()) <= latest.0
  if heating.overheat is some(Overheat { scene, frame }) {
    expect earliest <= (1, frame) and (1, frame) <= latest
    expect scene == if frame < angles.size { "{frame}" } else { "(reset)" }
  }
}

test "the rest, or a longer one, keeps the plain version cool, and a shorter doesn't" (seed: u64) {
  var rng = random.new(seed)
  (joint, angles) = (warm_joint(edit rng), warm_angles(edit rng))
  rest = heating_of(joint, 2, angles).rest_needed() else {
    expect first_above(plain.day_of(joint, 2.0, angles, 0)[..1], nearly_full) is not none
    return
  }

  for longer in [rest, rest + 1 + rng.below(100)] {
    expect first_above(plain.day_of(joint, 2.0, angles, longer), 1.0) is none
  }

  if rest > 0 {
    expect first_above(plain.day_of(joint, 2.0, angles, rest - 1), nearly_full) is not none
  }
}

fn highest(heats: [F64]) -> F64 { heats.max() else panic("a show has frames") }

// The plain version has its own rounding, and stops a little short of settling.
fn is_slightly_over(heat: F64, plain_heat: F64) -> Bool {
  plain_heat - 1e-12 <= heat <= plain_heat + 1e-6 * max(plain_heat, 1.0)
}

test "the highest heats are the plain version's, or within a millionth above" (seed: u64) {
  var rng = random.new(seed)
  (joint, angles, rest) = (warm_joint(edit rng), warm_angles(edit rng), rng.below(8))
  heating = heating_of(joint, 2, angles)
  day = plain.day_of(joint, 2.0, angles, rest)
  expect is_slightly_over(heating.first_show(), highest(day[0]))
  if heating.overheat is not none { return }

  hottest = heating.all_day(Integer.from_int(rest))
  top = highest(day.map(show => highest(show)))
  expect is_slightly_over(hottest.heat, top)
  expect (hottest.heat > 1.0) == (heating.bad_show(rest) is not none)

  from = hottest.scene.to_int() else angles.size
  to = if from < angles.size { from + 1 } else { from + 2 }
  expect is_slightly_over(top, highest(day.map(show => highest(show[from..to]))))
}

test "scenes that get equally hot are tied, and the first is named" {
  // The show is three equal swings, with the reset as the last one's pause.
  angles: List<Angle> = [0, 1, 0, 0, 0, 0, 1, 0, 0, 0, 0, 1, 0]
  joint = Joint { ..holder(0, 0, each(0.001, 2, 50, 100_000)), friction: 9 }
  scene = heating_of(joint, 1, angles).all_day(Integer.from_int(0)).scene
  expect scene == if joint.time_constant?.units == 1 { "1" } else { "2" }
}

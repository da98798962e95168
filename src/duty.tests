import ./motion { Angle }
import ./rig { NewtonMeters }
import ./samples { free_joint, totals_through }

// Ten seconds of holding still, against a continuous rating of 10 and a peak rating of 30.
fn holding(load: NewtonMeters, rest_load: NewtonMeters) -> Duty {
  motor = Motor(Joint { ..free_joint(), load, rest_load }, 10)
  Duty(motor, totals_through(List<Angle>.filled(100, 0)))
}

fn rest_for(duties: [Duty]) -> Int? { (try recommended_rest(duties)).to_int() }

test "twice the rating for ten seconds needs thirty seconds of rest" {
  expect rest_for([holding(20, 0)]) == 30
  expect rest_for([holding(-20, 0)]) == 30
}

test "rest is rounded up" {
  expect rest_for([holding(10, 0)]) == 0
  expect rest_for([holding(10.000001, 0)]) == 1
  expect rest_for([holding(20.000001, 0)]) == 31
}

test "a joint that holds a load at rest cools more slowly, or not at all" {
  expect rest_for([holding(20, -5)]) == 40
  expect rest_for([holding(20, 10)]) is none
  expect rest_for([holding(10, 10)]) == 0
  expect rest_for([holding(0, -10.000001)]) is none
}

test "the joint that needs most rest decides, wherever it's listed" {
  expect rest_for([holding(20, 0), holding(30, 0), holding(0, 10)]) == 80
}

test "a move past a peak rating fails, though rest would cool the motor" {
  expect holding(30.000001, 0).rest_needed() is not none
  expect rest_for([holding(0, 0), holding(30.000001, 0)]) is none
  expect rest_for([Duty(Motor(free_joint(), 10), totals_through([10_001]))]) is none
}

fn plays_and_limit(joint: Joint, totals: Totals) -> (i128, Wear)? {
  service_life(joint, totals).map(life => (life.plays(), life.limit))
}

test "service is due at whichever limit comes first" {
  totals = totals_through([1000, 0, 1000, 500])  // 3.5 degrees, and 3 reversals.
  expect plays_and_limit(Joint { ..free_joint(), service_travel: 35 }, totals) == (10, :travel)
  expect plays_and_limit(Joint { ..free_joint(), service_reversals: 29 }, totals) == (9, :reversals)
  expect service_life(Joint { ..free_joint(), service_travel: 3 }, totals)?.plays() == 0
  expect service_life(free_joint(), totals_through([0, 0])) is none
}

test "lives are compared exactly, however large their numbers" {
  size = each(i128(10), i128(1) << 100)
  shorter = ServiceLife { limit: :travel, used: size + 1, allowed: size + 2 }
  longer = ServiceLife { limit: :travel, used: size, allowed: size + 1 }
  expect shorter.is_shorter_than(longer)
  expect not longer.is_shorter_than(shorter) and not longer.is_shorter_than(longer)
}

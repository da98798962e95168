import ./plain

fn totals_from_zero(angles: [Angle]) -> Totals {
  var tracker = Tracker { angle: 0 }
  tracker.follow(angles)
}

test "a swing out and back" {
  expect totals_from_zero([10, 30, 30, 25, 0]) == Totals {
    rising: Accelerations { frames: 2, sum: 20, least: 10, most: 10 },
    still: Accelerations { frames: 1, sum: -20, least: -20, most: -20 },
    falling: Accelerations { frames: 2, sum: -25, least: -20, most: -5 },
    squared_accelerations: 1025,
    peak_step: 25,
    travel: 60,
    reversals: 1,
  }
}

test "a pause is not a reversal, and doesn't hide one" {
  expect totals_from_zero([0, 0, -1]).reversals == 0
  expect totals_from_zero([1, 1, 1, 2]).reversals == 0
  expect totals_from_zero([1, 1, 1, 0]).reversals == 1
}

// Follows the angles in scenes of these lengths, and compares each scene with the plain version.
fn expect_plain_totals(start: Angle, angles: [Angle], scene_lengths: [Size]) {
  frames = plain.frames_of(start, angles)
  var tracker = Tracker { angle: start }, whole = Totals {}, at = 0
  for length in scene_lengths + [angles.size] {
    end = min(at + length, angles.size)
    totals = tracker.follow(angles[at..end])
    expect totals == plain.totals_of(frames[at..end])
    whole.add(totals)
    at = end
  }

  expect whole == plain.totals_of(frames)
}

test "any angles match the plain version" (start: Angle, angles: List<Angle>, scenes: List<Size>) {
  expect_plain_totals(start, angles, scenes)
}

import random
import ./plain

fn totals_from_zero(angles: [Angle]) -> Totals {
  var tracker = Tracker { angle: 0 }
  tracker.follow(angles)
}

test "a swing out and back" {
  expect totals_from_zero([10, 30, 30, 25, 0]) == Totals {
    rising: Accelerations { frames: 2, sum: 20, least: 10, most: 10 },
    still: Accelerations { frames: 1, sum: -20, least: -20, most: -20 },
    falling: Accelerations { frames: 2, sum: -25, least: -20, most: -5 },
    squared_accelerations: 1025,
    peak_step: 25,
    travel: 60,
    reversals: 1,
  }
}

test "a pause is not a reversal, and doesn't hide one" {
  expect totals_from_zero([0, 0, -1]).reversals == 0
  expect totals_from_zero([1, 1, 1, 2]).reversals == 0
  expect totals_from_zero([1, 1, 1, 0]).reversals == 1
}

// Follows the angles in scenes of these lengths, and compares each scene with the plain version.
fn expect_plain_totals(start: Angle, angles: [Angle], scene_lengths: [Size]) {
  frames = plain.frames_of(start, angles)
  var tracker = Tracker { angle: start }, whole = Totals {}, at = 0
  for length in scene_lengths + [angles.size] {
    end = min(at + length, angles.size)
    totals = tracker.follow(angles[at..end])
    expect totals == plain.totals_of(frames[at..end])
    whole.add(totals)
    at = end
  }

  expect whole == plain.totals_of(frames)
}

test "any angles match the plain version" (start: Angle, angles: List<Angle>, scenes: List<Size>) {
  expect_plain_totals(start, angles, scenes)
}

// Generated lists are too short to fill a block, so these are drawn as moves that last a while.
data Move { step: i8, frames: u8 }

test "long motions with pauses match the plain version" (moves: List<Move>, scenes: List<u8>) {
  var angles = List<Angle>(), angle: Angle = 0
  for move in moves.first_items(12) {
    for _ in 0..move.frames {
      angle += move.step / 32
      angles.push(angle)
    }
  }

  expect_plain_totals(0, angles, scenes.map(length => Size(length)))
}

test "jittery motions of any size match the plain version" (seed: u64, bits: u8) {
  var rng = random.new(seed)
  reach = 1 << (bits % 29)
  angles = List.filled_by(200, _ => Angle(rng.below(2 * reach + 1) - reach))
  expect_plain_totals(0, angles, [rng.below(200)])
}

test "a reversal is counted once, wherever a pause and a scene boundary fall" {
  pause = each(0, 1, 62, 63, 64, 65, 130)
  direction = each(1, -1)
  for turn_at in 1..70 {
    angles = List.filled_by(turn_at + pause + 140, at => {
      Angle(direction * (min(at + 1, turn_at) - max(at + 1 - turn_at - pause, 0)))
    })

    for boundary in [0, turn_at, turn_at + pause / 2, turn_at + pause, turn_at + pause + 1] {
      var tracker = Tracker { angle: 0 }
      expect tracker.follow(angles[..boundary]).reversals == Int(boundary > turn_at + pause)
      expect tracker.follow(angles[boundary..]).reversals == Int(boundary <= turn_at + pause)
    }
  }
}

test "the largest swings don't overflow a block's sums" {
  swing = each(max_block_step, max_block_step + 1, 4 * max_block_step, 2 * max_angle)
  angles = List.filled_by(2 * block_frames + 70, at => Angle(at % 2 * swing - max_angle))
  expect_plain_totals(-max_angle, angles, [])
}

test "a large step just before a block is measured" {
  expect_plain_totals(0, [-max_angle] + List<Angle>.filled(100, max_angle), [])
}

test "the vector code takes ordinary motion itself" {
  var last_move = Heading.still
  angles = List.filled_by(66, at => Angle(at % 2 * max_block_step))
  expect reduce_block(angles, edit last_move) is not none
}

test "one twitch is found anywhere in a block of any length" {
  frames = each(2 + lanes - 1, 2 + lanes, 2 + lanes + 1, 3 * lanes, 3 * lanes + 1, 70)
  twitch = each(0..=frames)
  expect_plain_totals(7, List.filled_by(frames, at => Angle(7 + Int(at == twitch))), [])
}

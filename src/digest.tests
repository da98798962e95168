import random
import ./duty { Wear }
import ./samples { free_joint }
import ./show { Part }

test "the most wearing scenes are kept, and ties stay in the show's order" (
  travels: List<u8>,
  top: u8,
  seed: u64,
) {
  scenes = List.filled_by(travels.size, at => {
    parts: List<Part> = [Part { totals: Totals { travel: travels[at] % 4 } }]
    Scene { name: "scene {at}", start: at, frames: 1, parts }
  })

  var rng = random.new(seed), shuffled = copy scenes
  rng.shuffle(edit shuffled)
  var digest = Digest([free_joint()], 10, Contents { top: top % 6, every_scene: false })
  digest.add_all(shuffled)
  digest.finish()

  moving = scenes.filter(scene => scene.parts[0].totals.travel > 0)
  expected = moving.sorted_by(scene => -scene.parts[0].totals.travel)
  expect digest.wears.map(wear => wear.name) == expected.first_items(top % 6).map(s => s.name)
  expect digest.listing.pages(:rows, 1).is_empty()
}

// Every limit below divides this, so each share of a limit is a whole number of parts.
const whole_life = 60_000

// A scene's greatest share of any limit. Ties go to the first joint, and then to travel.
fn plain_wear(joints: [Joint], scene: Scene) -> (Int, Text, Size, Wear) {
  var most = (0, copy scene.name, Size(0), Wear.travel)
  for at, joint in joints {
    Totals { travel, reversals, .. } = scene.parts[at].totals
    for (share, limit) in [
      (Int(travel) * whole_life / 1000 / joint.service_travel, Wear.travel),
      (reversals * whole_life / joint.service_reversals, Wear.reversals),
    ] {
      if share > most.0 { most = (share, scene.name, at, limit) }
    }
  }

  most
}

test "scenes are ranked by the greatest share of a limit that they use" (seed: u64) {
  var rng = random.new(seed)
  joints = List.filled_by(1 + rng.below(3), _ => {
    Joint { ..free_joint(), service_travel: 1 + rng.below(6), service_reversals: 1 + rng.below(6) }
  })

  scenes = List.filled_by(rng.below(12), at => {
    parts = joints.map(_ => {
      Part { totals: Totals { travel: 250 * rng.below(12), reversals: rng.below(4) } }
    })

    Scene { name: "scene {at}", start: at, frames: 1, parts }
  })

  top = rng.below(6)
  var digest = Digest(joints, 10, Contents { top, every_scene: false })
  digest.add_all(scenes.reversed())
  digest.finish()

  wears = scenes.map(scene => plain_wear(joints, scene)).filter(wear => wear.0 > 0)
  expect digest.wears.map(wear => (wear.name, wear.joint, wear.life.limit))
    == wears.sorted_by(wear => -wear.0).first_items(top).map(wear => (wear.1, wear.2, wear.3))
}

import random
import ./samples { free_joint }
import ./show { Part }

test "the most wearing scenes are kept, and ties stay in the show's order" (
  travels: List<u8>,
  top: u8,
  seed: u64,
) {
  scenes = List.filled_by(travels.size, at => {
    parts: List<Part> = [Part { totals: Totals { travel: travels[at] % 4 } }]
    Scene { name: "scene {at}", start: at, frames: 1, parts }
  })

  var rng = random.new(seed), shuffled = copy scenes
  rng.shuffle(edit shuffled)
  var digest = Digest([free_joint()], 10, Contents { top: top % 6, every_scene: false })
  digest.add_all(shuffled)
  digest.finish()

  moving = scenes.filter(scene => scene.parts[0].totals.travel > 0)
  expected = moving.sorted_by(scene => -scene.parts[0].totals.travel)
  expect digest.wears.map(wear => wear.name) == expected.first_items(top % 6).map(s => s.name)
  expect digest.listing.pages(:rows, 1).is_empty()
}

// Keeps just what the report needs of each scene, so that a long show takes little memory.
import ./duty { ServiceLife, is_within_service, lasts, outlasts, service_life }
import ./excerpt { Excerpt }
import ./listing { Listing }
import ./motion { Totals }
import ./motor { Motor, Rate }
import ./rig { Joint }
import ./show { Scene, frames_in, tally_in }
import ./thermal { Thermometer }

// List the `top` scenes that cause most wear, and with `every_scene` the figures for all of them.
pub data Contents { top: Size, every_scene: Bool }

// A scene's wear is judged by how soon playing it alone would bring some joint to its service.
pub data SceneWear { name: Text, start: Size, joint: Size, life: ServiceLife }

fn SceneWear.ranks_above(self, other: SceneWear) -> Bool {
  @life.is_shorter_than(other.life)
    or (not other.life.is_shorter_than(@life) and @start < other.start)
}

// `totals` has each joint's whole show, and `thermometers` its heat if it has a time constant. Both
// are in the order of `joints`.
pub type Digest {
  pub readonly joints: List<Joint>,
  top: Size,
  pub readonly frames: Size = 0,
  pub readonly totals: List<Totals>,
  pub readonly thermometers: List<Thermometer?>,
  pub readonly wears: List<SceneWear> = [],
  pub readonly listing: Listing,
}
  claim @totals.size == @joints.size == @thermometers.size
  claim every at, joint in @joints { (@thermometers[at] is none) == (joint.time_constant is none) }

pub fn Digest.new(take joints: List<Joint>, rate: Rate, contents: Contents) -> Digest {
  claim result.joints == joints and result.frames == 0
  claim every totals in result.totals { totals == Totals {} }

  listing = Listing(joints, rate, contents.every_scene)
  thermometers = joints.map(joint => {
    joint.time_constant.map(seconds => Thermometer(Motor(joint, rate), seconds))
  })

  totals = List.filled(joints.size, Totals {})
  Digest { totals, thermometers, joints, top: contents.top, listing }
}

// Excerpts have to come in the show's order.
pub fn Digest.follow_heat(edit self, excerpts: [Excerpt]) {
  claim @joints == old @joints and @frames == old @frames and @totals == old @totals

  if excerpts.is_empty() { return }
  @thermometers.parallel_each((joint, edit slot) => {
    edit thermometer = slot else return
    for excerpt in excerpts {
      excerpt.replay(joint, (scene, angles) => thermometer.follow(scene, angles))
    }
  })
}

// Scenes may come in any order.
pub fn Digest.add_all(edit self, scenes: [Scene]) {
  claim @has_gained(old self, scenes)

  for at, scene in scenes {
    invariant @has_gained(old self, scenes[..at])

    @add(scene)
  }
}

pub spec fn Digest.has_gained(self, before: Digest, scenes: [Scene]) -> Bool {
  @joints == before.joints
    and @frames == before.frames + frames_in(scenes)
    and every joint, totals in @totals {
      totals.tally() == before.totals[joint].tally().plus(tally_in(scenes, joint))
    }
}

fn Digest.add(edit self, scene: Scene) {
  claim @joints == old @joints and @frames == old @frames + scene.frames
  claim every joint, totals in @totals {
    totals.tally() == (old @totals)[joint].tally().plus(scene.tally(joint))
  }

  @frames += scene.frames
  for joint, edit totals in @totals { totals.add(scene.parts[joint].totals) }

  if first_due(@joints, joint => scene.parts[joint].totals) is some((joint, life)) {
    @wears.push(SceneWear { name: scene.name, start: scene.start, joint, life })
    if @wears.size / 2 > @top { @rank_wears() }
  }

  @listing.add(scene)
}

// Puts the lists in order, once every scene has been added.
pub fn Digest.finish(edit self) {
  claim @joints == old @joints and @frames == old @frames and @totals == old @totals

  @rank_wears()
  @listing.finish()
}

fn Digest.rank_wears(edit self) {
  @wears.sort_with((a, b) => a.ranks_above(b))
  @wears.truncate(@top)
}

// The first joint that would need service, if each played these totals over and over.
pub fn first_due(joints: [Joint], totals_of: fn(Size) -> Totals) -> (Size, ServiceLife)? {
  claim is_first_due(joints, joints.size, totals_of, result)

  // No joint passes a service limit in this many plays, and this one would in one more.
  claim if result is some((due, life)) {
    not is_within_service(joints[due], totals_of(due), life.plays() + 1)
      and every at, joint in joints { is_within_service(joint, totals_of(at), life.plays()) }
  }

  var first: (Size, ServiceLife)? = none
  for at, joint in joints {
    invariant is_first_due(joints, at, totals_of, first)
    invariant every done in 0..at { totals_of(done).travel >= 0 }

    life = service_life(joint, totals_of(at)) else continue
    if first is some((_, soonest)) {
      if not life.is_shorter_than(soonest) {
        proof duty.lasts_a_shorter_life(joint, totals_of(at), life, soonest)
        continue
      }

      // The earlier joints last as long as the soonest of them, so they outlast this one.
      prove every done in 0..at { outlasts(joints[done], totals_of(done), life) }
    }

    first = (at, life)
  }

  prove every at, joint in joints {
    if first is some((_, life)) { is_within_service(joint, totals_of(at), life.plays()) }
  } by {
    if first is some((_, life)) { duty.lasts_its_plays(joint, totals_of(at), life) }
  }

  first
}

// None of the first `count` joints uses a greater share of a limit than this one, and none before
// it uses as great a share. There's no such joint only if none of them wears.
spec fn is_first_due(
  joints: [Joint],
  count: Int,
  totals_of: fn(Size) -> Totals,
  first: (Size, ServiceLife)?,
) -> Bool {
  require 0 <= count <= joints.size <= Size.largest()

  match first {
    none => every at in 0..count { totals_of(at).travel == 0 and totals_of(at).reversals == 0 }
    some((due, life)) => due < count
      and life.is_of(joints[due], totals_of(due))
      and (every at in 0..count { lasts(joints[at], totals_of(at), life) })
      and (every at in 0..due { outlasts(joints[at], totals_of(at), life) })
  }
}

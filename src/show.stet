// Follows every joint through a show, and keeps its totals for each scene. The show is cut into
// stretches, which can be measured at the same time and are then joined in order.
part show_model

import ./motion {
  Angle, Heading, Tally, Totals, Tracker, empty_tally, repeated_frames, tally_of, with_reset,
}
import ./motor { Motor, PeakRating }
import ./overloads { Limits }
import ./rows { Run, is_one_each }

// The first frame of a scene in which a joint exceeds a peak rating, counted from the show's start.
pub data Overload { rating: PeakRating, frame: Size }

// One joint's part in one scene. An overload of speed comes before one of torque.
pub data Part { totals: Totals = Totals {}, overloads: List<Overload> = [] }

fn Part.has_overload(self, rating: PeakRating) -> Bool {
  @overloads.any(overload => overload.rating == rating)
}

// Only the first overload of each rating is kept.
fn Part.add_overload(edit self, overload: Overload) {
  claim @totals == old @totals

  if @has_overload(overload.rating) { return }
  @overloads.insert(if overload.rating is :speed { 0 } else { @overloads.size }, overload)
}

// `parts` is in the rig's order.
pub data Scene { name: Text, start: Size, frames: Size = 0, parts: List<Part> }

// The scene that's added to each show: a frame to go back to the opening pose, and one to stop.
pub const reset_scene = "(reset)"

// `columns` has the position in the rig of each column's joint. Every other list of joints in this
// module is in the rig's order.
pub type Wiring { limits: List<Limits>, pub readonly columns: List<Size> }
  claim is_one_each(@columns)

pub fn Wiring.new(motors: [Motor], take columns: List<Size>) -> Wiring {
  require motors.size == columns.size
  proved require is_one_each(columns)
  claim result.columns == columns and result.limits.size == motors.size
  claim every joint, motor in motors { result.limits[joint].motor == motor }

  Wiring { limits: motors.map(motor => Limits(motor)), columns }
}

// The scenes of some successive frames, and where they leave each joint.
type Passage { trackers: List<Tracker> = [], scenes: List<Scene> = [], frames: Size = 0 }
  claim have_parts(@scenes, @trackers.size)

// Starts a scene, unless the last one has this name.
fn Passage.enter(edit self, name: Str) {
  claim @has_grown(old self, 0) and @has_tracks_of(old self)

  if @scenes.last()?.name != name { @start_scene(name) }
}

fn Passage.start_scene(edit self, name: Str) {
  claim @has_grown(old self, 0) and @has_tracks_of(old self)

  @scenes.push(Scene { name, start: @frames, parts: List.filled(@trackers.size, Part {}) })
}

fn Passage.advance(edit self, frames: Size) {
  claim @has_grown(old self, frames) and @has_tracks_of(old self)

  @scenes[@scenes.size - 1].frames += frames
  @frames += frames
}

fn Passage.follow(edit self, joint: Size, limits: Limits, angles: [Angle]) {
  claim @has_grown(old self, 0)
  claim every other in 0..@trackers.size {
    @track(other)
      == if other == joint {
        (old self).track(joint).followed(angles)
      } else {
        (old self).track(other)
      }
  }

  before = @trackers[joint]
  totals = @trackers[joint].follow(angles)
  edit part = @scenes[@scenes.size - 1].parts[joint]
  part.totals.add(totals)

  for rating in PeakRating.all {
    if not limits.are_exceeded(rating, totals) or part.has_overload(rating) { continue }
    frame = @frames + limits.first_overload(rating, before, angles)
    part.add_overload(Overload { rating, frame })
  }

  proof one_scene_gains(old @scenes, @scenes, joint, @scenes.size - 1, totals.tally())
  prove every other in 0..@trackers.size {
    if other != joint { tally_in(@scenes, other) == tally_in(old @scenes, other) }
  } by {
    same_scenes_same_tally(@scenes, old @scenes, other)
  }
}

fn Passage.follow_pose(edit self, wiring: Wiring, pose: [Angle]) {
  require pose.size == @trackers.size
  claim @has_grown(old self, 1)
  claim every joint, angle in pose { @track(joint) == (old self).track(joint).followed([angle]) }

  for joint, angle in pose {
    invariant @has_grown(old self, 0)
    invariant every done in 0..joint {
      @track(done) == (old self).track(done).followed([pose[done]])
    }

    invariant every left in joint..pose.size { @track(left) == (old self).track(left) }

    @follow(joint, wiring.limits[joint], [angle])
  }

  @advance(1)
}

// Adds a passage that began where this one ends, but didn't know which way each joint last moved.
fn Passage.append(edit self, take later: Passage) {
  require later.trackers.size == @trackers.size
  proved require frames_in(later.scenes) == later.frames
  claim @has_grown(old self, later.frames)
  claim every joint in 0..@trackers.size {
    @track(joint) == (old self).track(joint).joined(later.track(joint))
  }

  spec given = later
  Passage { trackers, scenes, frames } = take later
  var added = scenes
  for joint in 0..@trackers.size {
    invariant @has_grown(old self, 0) and @scenes == old @scenes
    invariant have_parts(added, @trackers.size) and frames_in(added) == frames
    invariant every done in 0..joint {
      Track { tracker: @trackers[done], tally: tally_in(@scenes, done).plus(tally_in(added, done)) }
        == (old self).track(done).joined(given.track(done))
    }

    invariant every left in joint..@trackers.size {
      @trackers[left] == (old @trackers)[left]
        and tally_in(added, left) == tally_in(given.scenes, left)
    }

    (before, after) = (@trackers[joint].last_move, trackers[joint].last_move)
    @trackers[joint] = trackers[joint]
    if after is :still { @trackers[joint].last_move = before }
    if before is :still or after is :still { continue }

    // Going from one heading to the other takes an odd number of reversals.
    if (after != before) != (reversals_in(added, joint) % 2 == 1) {
      reverse_first_move(edit added, joint)
    }
  }

  @add_scenes(added, frames)
}

// The scenes' frames are counted from the end of this passage.
fn Passage.add_scenes(edit self, take scenes: List<Scene>, frames: Size) {
  proved require have_parts(scenes, @trackers.size) and frames_in(scenes) == frames
  claim @has_grown(old self, frames) and @trackers == old @trackers
  claim every joint in 0..@trackers.size {
    tally_in(@scenes, joint) == tally_in(old @scenes, joint).plus(tally_in(scenes, joint))
  }

  for at, next in take scenes {
    invariant @trackers == old @trackers and @frames == old @frames
    invariant have_parts(@scenes, @trackers.size)
    invariant frames_in(@scenes) == frames_in(old @scenes) + frames_in((old scenes)[..at])
    invariant every joint in 0..@trackers.size {
      tally_in(@scenes, joint)
        == tally_in(old @scenes, joint).plus(tally_in((old scenes)[..at], joint))
    }

    var scene = next
    scene.delay(@frames)
    if @scenes.last()?.name == scene.name {
      @scenes[@scenes.size - 1].extend(scene)
    } else {
      @scenes.push(scene)
    }
  }

  @frames += frames
}

fn Scene.delay(edit self, frames: Size) {
  claim @frames == old @frames and @parts.size == (old @parts).size
  claim every joint, part in @parts { part.totals == (old @parts)[joint].totals }

  @start += frames
  for edit part in @parts {
    for edit overload in part.overloads { overload.frame += frames }
  }
}

// Adds the rest of a scene that was cut in two.
fn Scene.extend(edit self, rest: Scene) {
  claim @frames == old @frames + rest.frames and @parts.size == (old @parts).size
  claim every joint in 0..@parts.size {
    @tally(joint) == (old self).tally(joint).plus(rest.tally(joint))
  }

  @frames += rest.frames
  for joint, edit part in @parts {
    part.totals.add(rest.parts[joint].totals)
    for overload in rest.parts[joint].overloads { part.add_overload(overload) }
  }
}

fn reversals_in(scenes: [Scene], joint: Size) -> Int {
  claim if every scene in scenes { joint < scene.parts.size } {
    result == tally_in(scenes, joint).reversals
  }

  proof reversals_add_up(scenes, joint)
  scenes.sum(scene => scene.parts[joint].totals.reversals)
}

// Counts a joint's first move in these scenes as a reversal.
fn reverse_first_move(edit scenes: [Scene], joint: Size) {
  claim tally_in(scenes, joint) == with_reversals(tally_in(old scenes, joint), 1)
  claim every other: Size {
    other == joint or tally_in(scenes, other) == tally_in(old scenes, other)
  }

  claim frames_in(scenes) == frames_in(old scenes)
  claim every joints: Size {
    have_parts(scenes, joints) or not have_parts(old scenes, joints)
  }

  first = scenes.find_where(scene => scene.parts[joint].totals.travel > 0)
    else panic("a joint that reverses has moved")
  scenes[first].parts[joint].totals.reversals += 1
  proof one_scene_gains(old scenes, scenes, joint, first, with_reversals(empty_tally(), 1))
  prove every other: Size {
    if other != joint { tally_in(scenes, other) == tally_in(old scenes, other) }
  } by {
    same_scenes_same_tally(scenes, old scenes, other)
  }
}

data Frame { scene: Text, pose: List<Angle> }

// Some successive frames of a show. The accelerations of the first two depend on what came before,
// so they're kept as they are, and the rest are measured from them. For the proofs, `measured` has
// each joint's angles in the rest.
pub type Stretch {
  pub readonly joints: Size,
  opening: List<Frame> = [],
  rest: Passage = Passage {},
  measured: ProofOnly<List<List<Angle>>>,
}
  claim @opening.size <= 2 and @measured.size == @joints
  claim every frame in @opening { frame.pose.size == @joints }
  claim every angles in @measured { angles.size == @rest.frames }
  claim frames_in(@rest.scenes) == @rest.frames
  claim @opening.size == 2 or @rest == Passage {}
  claim @opening.size < 2 or are_measured(@opening[0].pose, @opening[1].pose, @rest, @measured)

// The angles that a joint has been given.
pub spec fn Stretch.angles(self, joint: Int) -> [Angle] {
  require 0 <= joint < @joints

  @opening.map(frame => frame.angle(joint)) + @measured[joint]
}

pub fn Stretch.new(wiring: Wiring) -> Stretch {
  claim result.joints == wiring.columns.size
  claim every joint in 0..result.joints { result.angles(joint).is_empty() }

  Stretch { joints: wiring.columns.size, measured: proof_only(no_angles(wiring.columns.size)) }
}

pub fn Stretch.add(edit self, wiring: Wiring, run: Run) {
  require wiring.columns.size == @joints

  // Every angle in the run goes to its own joint, once and in order.
  claim @joints == old @joints
  claim every column, joint in wiring.columns {
    @angles(joint) == (old self).angles(joint) + run.column(column)
  }

  kept = min(2 - @opening.size, run.frames)
  for frame in 0..kept {
    invariant @joints == old @joints and @opening.size == (old @opening).size + frame
    invariant every column, joint in wiring.columns {
      frame <= run.column(column).size
        and @angles(joint) == (old self).angles(joint) + run.column(column)[..frame]
    }

    @keep(Frame { scene: run.scene, pose: wiring.pose_in(run, frame) })
  }

  if kept == run.frames { return }
  spec before = self
  @rest.follow_run(wiring, run, kept)
  @measured = proof_only(
    range_list(0, @joints).map(joint => { @measured[joint] + wiring.angles_of(run, joint, kept) })
  )

  prove every column, joint in wiring.columns {
    @measured[joint] == before.measured[joint] + run.column(column)[kept..]
  }

  prove every joint in 0..@joints {
    @measured[joint].size == @rest.frames
      and @rest.track(joint)
        == track_after(@opening[0].pose[joint], @opening[1].pose[joint], @measured[joint])
  } by {
    tracks_join(
      track_from(second_frame(@opening[0].pose[joint], @opening[1].pose[joint])),
      before.measured[joint],
      wiring.angles_of(run, joint, kept),
    )
  }
}

fn Wiring.pose_in(self, run: Run, frame: Size) -> List<Angle> {
  claim result.size == @columns.size
  claim every column, joint in @columns {
    frame < run.column(column).size == run.frames and result[joint] == run.column(column)[frame]
  }

  var pose = List<Angle>.filled(@columns.size, 0)
  for column, joint in @columns { pose[joint] = run.angles_in(column)[frame] }

  pose
}

// Follows a run from its frame `first` on.
fn Passage.follow_run(edit self, wiring: Wiring, run: Run, first: Size) {
  require first <= run.frames, wiring.columns.size == @trackers.size
  claim @has_grown(old self, run.frames - first)
  claim every column, joint in wiring.columns {
    run.column(column).size == run.frames
      and @track(joint) == (old self).track(joint).followed(run.column(column)[first..])
  }

  @enter(run.scene)
  for column, joint in wiring.columns {
    invariant every done in 0..column {
      run.column(done).size == run.frames
        and @track(wiring.columns[done])
          == (old self).track(wiring.columns[done]).followed(run.column(done)[first..])
    }

    invariant every left in column..wiring.columns.size {
      @track(wiring.columns[left]) == (old self).track(wiring.columns[left])
    }

    @follow(joint, wiring.limits[joint], run.angles_in(column)[first..])
  }

  @advance(run.frames - first)
}

fn Stretch.keep(edit self, take frame: Frame) {
  require @opening.size < 2, frame.pose.size == @joints
  claim @joints == old @joints and @opening.size == (old @opening).size + 1
  claim every joint in 0..@joints {
    @angles(joint) == (old self).angles(joint) + [frame.pose[joint]]
  }

  if @opening.first() is some(first) {
    @rest.trackers = List.filled_by(@joints, joint => {
      Tracker { angle: frame.pose[joint], step: frame.pose[joint] - first.pose[joint] }
    })
  }

  @opening.push(frame)
}

// `first_moves` has the scenes that are over, and in which some joint first moves. `has_moved` and
// `reversals` are about all the scenes that have left `played`. For the proofs, `angles` has all of
// each joint's angles so far, and `released` the scenes that `take_finished` has returned.
pub type Show {
  wiring: Wiring,
  opening_pose: List<Angle> = [],
  played: Passage = Passage {},
  first_moves: List<Scene> = [],
  has_moved: List<Bool>,
  reversals: List<Size>,
  pub readonly angles: ProofOnly<List<List<Angle>>>,
  pub readonly released: ProofOnly<List<Scene>> = proof_only([]),
}
  claim @reversals.size == @angles.size == @wiring.columns.size
  claim every angles in @angles { angles.size == @played.frames }
  claim have_parts(@first_moves, @angles.size)
  claim frames_in(@released) + frames_in(@first_moves) + frames_in(@played.scenes) == @played.frames
  claim every joint, count in @reversals { count == @tally_over(joint).reversals }
  claim @played.frames > 0
    or (@played == Passage {} and @first_moves.is_empty() and @released.is_empty())
  claim @played.frames == 0 or @opening_pose.size == @played.trackers.size == @angles.size

  // Between them, the scenes have the totals of every frame so far.
  claim @played.frames == 0 or every joint, angles in @angles {
    is_played(angles, @opening_pose[joint], @tally_over(joint), @played.track(joint))
  }

pub fn Show.new(take wiring: Wiring) -> Show {
  claim result.angles == no_angles(wiring.columns.size) and result.released.is_empty()

  joints = wiring.columns.size
  Show {
    wiring,
    has_moved: List.filled(joints, false),
    reversals: List<Size>.filled(joints, 0),
    angles: proof_only(no_angles(joints)),
  }
}

// Adds the stretch that comes next.
pub fn Show.add(edit self, take stretch: Stretch) {
  require stretch.joints == @wiring.columns.size
  claim stretch.joints == @angles.size
  claim @released == old @released and @angles.size == (old @angles).size
  claim every joint, angles in @angles { angles == (old @angles)[joint] + stretch.angles(joint) }

  spec given = stretch
  for at, frame in stretch.opening {
    invariant @released == old @released and @angles.size == (old @angles).size
    invariant every joint, angles in @angles {
      angles == (old @angles)[joint] + given.opening[..at].map(each => each.angle(joint))
    }

    @add_frame(frame)
  }

  if stretch.rest.frames == 0 { return }
  spec before = self
  @played.append(take stretch.rest)
  @angles =
    proof_only(range_list(0, @angles.size).map(joint => @angles[joint] + given.measured[joint]))
  prove every joint, angles in @angles {
    is_played(angles, @opening_pose[joint], @tally_over(joint), @played.track(joint))
  } by {
    prove before.angles[joint]
      == (old @angles)[joint] + [given.opening[0].pose[joint], given.opening[1].pose[joint]]
    motion.frames_follow_angles(Tracker { angle: @opening_pose[joint] }, before.angles[joint])
    joining_is_following(before.played.track(joint), given.rest.track(joint), given.measured[joint])
    playing_goes_on(
      before.angles[joint],
      @opening_pose[joint],
      @tally_over(joint),
      before.played.track(joint),
      given.measured[joint],
    )
  }
}

fn Show.add_frame(edit self, frame: Frame) {
  proved require frame.pose.size == @angles.size
  claim @released == old @released and @angles.size == (old @angles).size
  claim every joint, angles in @angles { angles == (old @angles)[joint] + [frame.pose[joint]] }

  if @played.frames == 0 {
    @opening_pose = frame.pose
    @played.trackers = frame.pose.map(angle => Tracker { angle })
  }

  spec before = @played
  @played.enter(frame.scene)
  @played.follow_pose(@wiring, frame.pose)
  @angles =
    proof_only(range_list(0, @angles.size).map(joint => @angles[joint] + [frame.pose[joint]]))
  prove every joint, angles in @angles {
    is_played(angles, @opening_pose[joint], @tally_over(joint), @played.track(joint))
  } by {
    playing_goes_on(
      (old @angles)[joint],
      @opening_pose[joint],
      @tally_over(joint),
      before.track(joint),
      [frame.pose[joint]],
    )
  }
}

// Removes and returns the scenes that are over. One in which a joint first moves is held back,
// since it may yet get a reversal from the end of the show.
pub fn Show.take_finished(edit self) -> List<Scene> {
  claim @released == old @released + result and @angles == old @angles

  current = @played.scenes.pop() else return []
  over = replace(edit @played.scenes, [current])
  spec listed = over
  var finished = List<Scene>()
  for at, scene in take over {
    invariant @reversals.size == @angles.size and have_parts(@first_moves, @angles.size)
    invariant frames_in(finished) + frames_in(@first_moves)
      == frames_in(old @first_moves) + frames_in(listed[..at])
    invariant every joint in 0..@angles.size {
      tally_in(finished, joint).plus(tally_in(@first_moves, joint))
          == tally_in(old @first_moves, joint).plus(tally_in(listed[..at], joint))
        and @reversals[joint] == (old @reversals)[joint] + tally_in(listed[..at], joint).reversals
    }

    add_reversals(edit @reversals, scene)
    if note_first_moves(edit @has_moved, scene) {
      @first_moves.push(scene)
    } else {
      finished.push(scene)
    }
  }

  @released = proof_only(@released + finished)
  prove every joint in 0..@angles.size {
    @tally_over(joint) == (old self).tally_over(joint).plus(tally_in(listed, joint))
      and (old @played).track(joint).tally
        == tally_in(listed, joint).plus(@played.track(joint).tally)
  } by {
    scenes_join(old @released, finished, joint)
    scenes_join(listed, @played.scenes, joint)
  }

  finished
}

fn add_reversals(edit counts: [Size], scene: Scene) {
  claim counts.size == (old counts).size
  claim every joint, count in counts { count == (old counts)[joint] + scene.tally(joint).reversals }

  for joint, edit count in counts { count += scene.parts[joint].totals.reversals }
}

// Returns true if some joint first moves in this scene.
fn note_first_moves(edit has_moved: [Bool], scene: Scene) -> Bool {
  var has_first_move = false
  for joint, part in scene.parts {
    if has_moved[joint] or part.totals.travel == 0 { continue }
    (has_moved[joint], has_first_move) = (true, true)
  }

  has_first_move
}

// Returns the remaining scenes of a show that's played over and over, or none if it has no frames.
pub fn Show.finish(take self) -> List<Scene>? {
  claim every angles in @angles { angles.is_empty() == (result is none) }

  // With those that were released, they have each frame of a repeated performance once.
  claim if result is some(scenes) {
    every joint, angles in @angles {
      tally_in(@released, joint).plus(tally_in(scenes, joint)) == tally_of(repeated_frames(angles))
        and frames_in(@released) + frames_in(scenes) == angles.size + 2
    }
  }

  if @played.frames == 0 { return none }

  spec show = self
  Show { wiring, opening_pose, played, first_moves, reversals, .. } = take self
  var ending = played
  ending.start_scene(reset_scene)
  ending.follow_pose(wiring, opening_pose)
  ending.follow_pose(wiring, opening_pose)
  prove every joint, angles in show.angles {
    is_played(with_reset(angles), angles[0], show.tally_over(joint), ending.track(joint))
  } by {
    tracks_join(show.played.track(joint), [angles[0]], [angles[0]])
    playing_goes_on(angles, angles[0], show.tally_over(joint), show.played.track(joint), [
      angles[0],
      angles[0],
    ])
  }

  // After an odd number of reversals, a joint's last move is against its first. So its first move
  // in the next performance is one more.
  spec ended = ending
  counts =
    List.filled_by(reversals.size, joint => reversals[joint] + reversals_in(ending.scenes, joint))
  var scenes = first_moves + ending.scenes
  spec once = scenes
  for joint, count in counts {
    invariant frames_in(scenes) == frames_in(once)
    invariant every done in 0..joint {
      tally_in(scenes, done) == with_reversals(tally_in(once, done), counts[done] % 2)
    }

    invariant every left in joint..counts.size { tally_in(scenes, left) == tally_in(once, left) }

    if count % 2 == 1 { reverse_first_move(edit scenes, joint) }
  }

  prove every joint, angles in show.angles {
    tally_in(show.released, joint).plus(tally_in(scenes, joint))
      == tally_of(repeated_frames(angles))
  } by {
    scenes_join(show.first_moves, ended.scenes, joint)
    repeating_evens_the_reversals(angles)
  }

  scenes
}

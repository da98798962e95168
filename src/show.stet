// Follows every joint through a show, and keeps its totals for each scene. The show is cut into
// stretches, which can be measured at the same time and are then joined in order.
import ./motion { Angle, Totals, Tracker }
import ./motor { Motor, PeakRating }
import ./overloads { Limits }
import ./rows { Run }

// The first frame of a scene in which a joint exceeds a peak rating, counted from the show's start.
pub data Overload { rating: PeakRating, frame: Size }

// One joint's part in one scene. An overload of speed comes before one of torque.
pub data Part { totals: Totals = Totals {}, overloads: List<Overload> = [] }

fn Part.has_overload(self, rating: PeakRating) -> Bool {
  @overloads.any(overload => overload.rating == rating)
}

// Only the first overload of each rating is kept.
fn Part.add_overload(edit self, overload: Overload) {
  if @has_overload(overload.rating) { return }
  @overloads.insert(if overload.rating is :speed { 0 } else { @overloads.size }, overload)
}

// `parts` is in the rig's order.
pub data Scene { name: Text, start: Size, frames: Size = 0, parts: List<Part> }

// The scene that's added to each show: a frame to go back to the opening pose, and one to stop.
const reset_scene = "(reset)"

// `columns` has the position in the rig of each column's joint. Every other list of joints in this
// module is in the rig's order.
pub type Wiring { limits: List<Limits>, columns: List<Size> }

pub fn Wiring.new(motors: [Motor], take columns: List<Size>) -> Wiring {
  require motors.size == columns.size

  Wiring { limits: motors.map(motor => Limits(motor)), columns }
}

// The scenes of some successive frames, and where they leave each joint.
type Passage { trackers: List<Tracker> = [], scenes: List<Scene> = [], frames: Size = 0 }

// Starts a scene, unless the last one has this name.
fn Passage.enter(edit self, name: Str) {
  if @scenes.last()?.name != name { @start_scene(name) }
}

fn Passage.start_scene(edit self, name: Str) {
  @scenes.push(Scene { name, start: @frames, parts: List.filled(@trackers.size, Part {}) })
}

fn Passage.advance(edit self, frames: Size) {
  @scenes[@scenes.size - 1].frames += frames
  @frames += frames
}

fn Passage.follow(edit self, joint: Size, limits: Limits, angles: [Angle]) {
  before = @trackers[joint]
  totals = @trackers[joint].follow(angles)
  edit part = @scenes[@scenes.size - 1].parts[joint]
  part.totals.add(totals)

  for rating in PeakRating.all {
    if not limits.are_exceeded(rating, totals) or part.has_overload(rating) { continue }
    frame = @frames + limits.first_overload(rating, before, angles)
    part.add_overload(Overload { rating, frame })
  }
}

fn Passage.follow_pose(edit self, wiring: Wiring, pose: [Angle]) {
  for joint, angle in pose { @follow(joint, wiring.limits[joint], [angle]) }
  @advance(1)
}

// Adds a passage that began where this one ends, but didn't know which way each joint last moved.
fn Passage.append(edit self, take later: Passage) {
  for joint, edit tracker in @trackers {
    (before, after) = (tracker.last_move, later.trackers[joint].last_move)
    tracker = later.trackers[joint]
    if after is :still { tracker.last_move = before }
    if before is :still or after is :still { continue }

    // Going from one heading to the other takes an odd number of reversals.
    if (after != before) != (reversals_in(later.scenes, joint) % 2 == 1) {
      reverse_first_move(edit later.scenes, joint)
    }
  }

  for edit scene in later.scenes { scene.delay(@frames) }
  @frames += later.frames
  for scene in take later.scenes {
    if @scenes.last()?.name == scene.name {
      @scenes[@scenes.size - 1].extend(scene)
    } else {
      @scenes.push(scene)
    }
  }
}

fn Scene.delay(edit self, frames: Size) {
  @start += frames
  for edit part in @parts {
    for edit overload in part.overloads { overload.frame += frames }
  }
}

// Adds the rest of a scene that was cut in two.
fn Scene.extend(edit self, rest: Scene) {
  @frames += rest.frames
  for joint, edit part in @parts {
    part.totals.add(rest.parts[joint].totals)
    for overload in rest.parts[joint].overloads { part.add_overload(overload) }
  }
}

fn reversals_in(scenes: [Scene], joint: Size) -> Int {
  scenes.sum(scene => scene.parts[joint].totals.reversals)
}

// Counts a joint's first move in these scenes as a reversal.
fn reverse_first_move(edit scenes: [Scene], joint: Size) {
  edit first = scenes.first_where(scene => scene.parts[joint].totals.travel > 0)
    else panic("a joint that reverses has moved")
  first.parts[joint].totals.reversals += 1
}

data Frame { scene: Text, pose: List<Angle> }

// Some successive frames of a show. The accelerations of the first two depend on what came before,
// so they're kept as they are, and the rest are measured from them.
pub type Stretch { opening: List<Frame> = [], rest: Passage = Passage {} }

pub fn Stretch.new() -> Stretch { Stretch {} }

pub fn Stretch.add(edit self, wiring: Wiring, run: Run) {
  kept = min(2 - @opening.size, run.frames)
  for frame in 0..kept {
    var pose = List<Angle>.filled(wiring.columns.size, 0)
    for column, joint in wiring.columns { pose[joint] = run.angles_in(column)[frame] }
    @keep(Frame { scene: run.scene, pose })
  }

  if kept == run.frames { return }
  @rest.enter(run.scene)
  for column, joint in wiring.columns {
    @rest.follow(joint, wiring.limits[joint], run.angles_in(column)[kept..])
  }

  @rest.advance(run.frames - kept)
}

fn Stretch.keep(edit self, take frame: Frame) {
  if @opening.first() is some(first) {
    for joint, angle in frame.pose {
      @rest.trackers.push(Tracker { angle, step: angle - first.pose[joint] })
    }
  }

  @opening.push(frame)
}

// `first_moves` has the scenes that are over, and in which some joint first moves. `has_moved` and
// `reversals` are about all the scenes that have left `played`.
pub type Show {
  wiring: Wiring,
  opening_pose: List<Angle> = [],
  played: Passage = Passage {},
  first_moves: List<Scene> = [],
  has_moved: List<Bool>,
  reversals: List<Size>,
}

pub fn Show.new(take wiring: Wiring) -> Show {
  joints = wiring.columns.size
  Show { wiring, has_moved: List.filled(joints, false), reversals: List<Size>.filled(joints, 0) }
}

// Adds the stretch that comes next.
pub fn Show.add(edit self, take stretch: Stretch) {
  for frame in stretch.opening {
    if @played.frames == 0 {
      @opening_pose = frame.pose
      @played.trackers = frame.pose.map(angle => Tracker { angle })
    }

    @played.enter(frame.scene)
    @played.follow_pose(@wiring, frame.pose)
  }

  if stretch.rest.frames > 0 { @played.append(take stretch.rest) }
}

// Removes and returns the scenes that are over. One in which a joint first moves is held back,
// since it may yet get a reversal from the end of the show.
pub fn Show.take_finished(edit self) -> List<Scene> {
  current = @played.scenes.pop() else return []
  var finished = List<Scene>()
  for scene in replace(edit @played.scenes, [current]) {
    var has_first_move = false
    for joint, part in scene.parts {
      @reversals[joint] += part.totals.reversals
      if @has_moved[joint] or part.totals.travel == 0 { continue }
      (@has_moved[joint], has_first_move) = (true, true)
    }

    if has_first_move { @first_moves.push(scene) } else { finished.push(scene) }
  }

  finished
}

// Returns the remaining scenes of a show that's played over and over, or none if it has no frames.
pub fn Show.finish(take self) -> List<Scene>? {
  if @played.frames == 0 { return none }

  @played.start_scene(reset_scene)
  for _ in 0..2 { @played.follow_pose(@wiring, @opening_pose) }
  for joint, edit count in @reversals { count += reversals_in(@played.scenes, joint) }

  // After an odd number of reversals, a joint's last move is against its first. So its first move
  // in the next performance is one more.
  var scenes = @first_moves + @played.scenes
  for joint, count in @reversals {
    if count % 2 == 1 { reverse_first_move(edit scenes, joint) }
  }

  scenes
}

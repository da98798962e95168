// Follows every joint through a show, and keeps its totals for each scene.
import ./motion { Angle, Totals, Tracker }
import ./motor { Motor, PeakRating }
import ./overloads { Limits }
import ./rows { Batch }

// The first frame of a scene in which a joint exceeds a peak rating, counted from the show's start.
pub data Overload { rating: PeakRating, frame: Size }

// One joint's part in one scene.
pub data Part { totals: Totals = Totals {}, overloads: List<Overload> = [] }

// `parts` is in the rig's order.
pub data Scene { name: Text, start: Size, frames: Size = 0, parts: List<Part> }

// The scene that's added to each show: a frame to go back to the opening pose, and one to stop.
const reset_scene = "(reset)"

// `columns` has the position in the rig of each column's joint. The other lists of joints are in
// the rig's order.
pub type Show {
  limits: List<Limits>,
  columns: List<Size>,
  opening_pose: List<Angle> = [],
  trackers: List<Tracker> = [],
  scenes: List<Scene> = [],
  frames: Size = 0,
}

pub fn Show.new(motors: [Motor], take columns: List<Size>) -> Show {
  require motors.size == columns.size

  Show { limits: motors.map(motor => Limits(motor)), columns }
}

pub fn Show.add(edit self, batch: Batch) {
  for run in batch.runs {
    if @scenes.is_empty() {
      @stand_at_opening_pose(column => batch.angles_in(column, run)[0])
    }

    if @scenes.last()?.name != run.scene { @start_scene(run.scene) }
    for column in 0..@columns.size { @follow(@columns[column], batch.angles_in(column, run)) }
    @advance(run.frames)
  }
}

// Returns the scenes of a show that's played over and over, or none if it has no frames.
pub fn Show.finish(take self) -> List<Scene>? {
  if @scenes.is_empty() { return none }

  @start_scene(reset_scene)
  for joint in 0..@limits.size { @follow(joint, [@opening_pose[joint]; 2]) }
  @advance(2)

  // After an odd number of reversals, a joint's last move is against its first. So its first move
  // in the next performance is one more.
  for joint in 0..@limits.size {
    if whole_show(@scenes, joint).reversals % 2 == 0 { continue }
    edit first = @scenes.first_where(scene => scene.parts[joint].totals.travel > 0)
      else panic("a joint that reverses has moved")
    first.parts[joint].totals.reversals += 1
  }

  @scenes
}

pub fn whole_show(scenes: [Scene], joint: Size) -> Totals {
  var totals = Totals {}
  for scene in scenes { totals.add(scene.parts[joint].totals) }
  totals
}

fn Show.stand_at_opening_pose(edit self, angle_in: fn(Size) -> Angle) {
  @opening_pose = List<Angle>.filled(@columns.size, 0)
  for column, joint in @columns { @opening_pose[joint] = angle_in(column) }
  @trackers = @opening_pose.map(angle => Tracker { angle })
}

fn Show.start_scene(edit self, name: Str) {
  @scenes.push(Scene { name, start: @frames, parts: List.filled(@limits.size, Part {}) })
}

fn Show.advance(edit self, frames: Size) {
  @scenes[@scenes.size - 1].frames += frames
  @frames += frames
}

fn Show.follow(edit self, joint: Size, angles: [Angle]) {
  before = @trackers[joint]
  totals = @trackers[joint].follow(angles)
  edit part = @scenes[@scenes.size - 1].parts[joint]
  part.totals.add(totals)

  for rating in PeakRating.all {
    if part.overloads.any(overload => overload.rating == rating) { continue }
    if not @limits[joint].are_exceeded(rating, totals) { continue }
    frame = @frames + @limits[joint].first_overload(rating, before, angles)
    part.overloads.push(Overload { rating, frame })
  }
}

// Keeps a piece's angles for the joints that have a time constant. Their heat depends on all that
// came before, so it can't be followed until the earlier pieces have been read.
import ./motion { Angle }
import ./rig { Joint }
import ./rows { Run }

// `columns` has the show's columns that are kept, and `joints` the position in the rig of each.
// Each run's scene and frames are in `runs`, and its angles in `angles`, one column after another.
pub type Excerpt {
  columns: List<Size>,
  joints: List<Size>,
  runs: List<(Text, Size)> = [],
  angles: List<Angle> = [],
}

// `columns` has the position in `joints` of each column's joint.
pub fn Excerpt.new(joints: [Joint], columns: [Size]) -> Excerpt {
  kept = List
    .filled_by(columns.size, column => Size(column))
    .filter(column => joints[columns[column]].time_constant is not none)
  Excerpt { joints: kept.map(column => columns[column]), columns: kept }
}

pub fn Excerpt.has_joints(self) -> Bool { not @joints.is_empty() }

pub fn Excerpt.add(edit self, run: Run) {
  if not @has_joints() { return }
  @runs.push((run.scene, run.frames))
  for column in @columns { @angles.extend(run.angles_in(column)) }
}

// Passes on each run's scene and this joint's angles in it, in order.
pub fn Excerpt.replay(self, joint: Size, follow: fn(Str, [Angle])) {
  place = @joints.find(joint) else panic("the joint has a time constant")
  var start: Size = 0
  for (scene, frames) in @runs {
    follow(scene, @angles[start + place * frames..][..frames])
    start += @columns.size * frames
  }
}

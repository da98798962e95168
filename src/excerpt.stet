// Keeps a piece's angles for the joints that have a time constant. Their heat depends on all that
// came before, so it can't be followed until the piece's turn comes to be joined.
import ./motion { Angle }
import ./rig { Joint }
import ./rows { Run }

// A column of the show, and the position of its joint in the rig.
data Source { column: Size, joint: Size }

// Each run's scene and frames are in `runs`, and its angles in `angles`, one source after another.
pub type Excerpt {
  sources: List<Source>,
  runs: List<(Frozen<Text>, Size)> = [],
  angles: List<Angle> = [],
}

// `columns` has the position in `joints` of each column's joint.
pub fn Excerpt.new(joints: [Joint], columns: [Size]) -> Excerpt {
  sources = List.filled_by(columns.size, column => Source { column, joint: columns[column] })
  Excerpt { sources: sources.filter(source => joints[source.joint].time_constant is not none) }
}

pub fn Excerpt.add(edit self, run: Run) {
  if @sources.is_empty() { return }
  @runs.push((Frozen.of(run.scene), run.frames))
  for source in @sources { @angles.extend(run.angles_in(source.column)) }
}

// Passes on each run's scene, with each joint and its angles, in the order that they were added.
pub fn Excerpt.replay(self, follow: fn(Frozen<Text>, Size, [Angle])) {
  var at: Size = 0
  for (scene, frames) in @runs {
    for source in @sources {
      follow(scene, source.joint, @angles[at..at + frames])
      at += frames
    }
  }
}

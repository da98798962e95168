// Totals a joint's motion from its sampled angles.
//
// Everything here is a whole number of thousandths of a degree, or of frames, so totals are exact
// however the samples are split up. A frame's *step* is its angle less the one before, and its
// *acceleration* is its step less the one before.
part motion_blocks, motion_lane_proofs, motion_mask_proofs, motion_model

// With this limit an acceleration fits in a 32-bit lane.
pub const max_angle = 500_000_000

pub type Angle = i32 where -max_angle <= it <= max_angle
pub type Step = i32 where -2 * max_angle <= it <= 2 * max_angle

pub table Heading | sign: Int {
  falling         | -1
  still           | 0
  rising          | 1
}

// The accelerations of the frames that share a heading, and so feel the same friction. `least` and
// `most` mean nothing if there are no frames.
pub data Accelerations {
  frames: Size = 0,
  sum: i128 = 0,
  least: i32 = i32.max_value(),
  most: i32 = i32.min_value(),
}

// All that needs to be known about some frames to find their torques and wear under any load.
pub data Totals {
  falling: Accelerations = Accelerations {},
  still: Accelerations = Accelerations {},
  rising: Accelerations = Accelerations {},
  squared_accelerations: i128 = 0,
  peak_step: u32 = 0,
  travel: i128 = 0,
  reversals: Size = 0,
}

fn Accelerations.add(edit self, other: Accelerations) {
  @frames += other.frames
  @sum += other.sum
  @least = min(@least, other.least)
  @most = max(@most, other.most)
}

pub fn Totals.add(edit self, other: Totals) {
  claim @tally() == (old self).tally().plus(other.tally())

  @falling.add(other.falling)
  @still.add(other.still)
  @rising.add(other.rising)
  @squared_accelerations += other.squared_accelerations
  @peak_step = max(@peak_step, other.peak_step)
  @travel += other.travel
  @reversals += other.reversals
}

pub fn Totals.frames(self) -> Int { @falling.frames + @still.frames + @rising.frames }

// What a joint carries from one frame to the next. `last_move` outlasts a pause, and is only :still
// until the joint first moves.
pub data Tracker { angle: Angle, step: Step = 0, last_move: Heading = :still }

// Moves the joint through these angles, one to a frame, and returns their totals.
pub fn Tracker.follow(edit self, angles: [Angle]) -> Totals {
  // However the vector code goes about it, that's the same as following one frame at a time.
  claim self == (old self).after(angles)
  claim result.tally() == tally_of((old self).frames(angles))

  // A block reads the two angles before it, so the first two frames are followed singly.
  var totals = Totals {}, at: Size = min(2, angles.size)
  @follow_singly(angles[..at], edit totals)
  while angles.size - at >= lanes {
    invariant self == (old self).after(angles[..at])
    invariant totals.tally() == tally_of((old self).frames(angles[..at]))

    end = min(at + block_frames, angles.size)
    proof follows_on(old self, angles, at, end)
    proof frames_follow_angles(old self, angles[..at])
    if not @follow_block(angles[at - 2..end], edit totals) {
      @follow_singly(angles[at..end], edit totals)
    }

    at = end
  }

  proof follows_on(old self, angles, at, angles.size)
  @follow_singly(angles[at..], edit totals)
  totals
}

inline fn Tracker.follow_singly(edit self, angles: [Angle], edit totals: Totals) {
  claim self == (old self).after(angles)
  claim totals.tally() == (old totals).tally().plus(tally_of((old self).frames(angles)))

  for at, angle in angles {
    invariant self == (old self).after(angles[..at])
    invariant totals.tally() == (old totals).tally().plus(tally_of((old self).frames(angles[..at])))

    proof one_more_angle(old self, angles, at)
    @follow_frame(angle, edit totals)
  }
}

fn Tracker.follow_frame(edit self, angle: Angle, edit totals: Totals) {
  claim self == (old self).moved_to(angle)
  claim totals.tally() == (old totals).tally().plus((old self).frame_to(angle).tally())

  step: Step = angle - @angle
  acceleration = step - @step
  frame = Accelerations { frames: 1, sum: acceleration, least: acceleration, most: acceleration }
  heading = heading_of(step)
  match heading {
    :falling => totals.falling.add(frame)
    :still => totals.still.add(frame)
    :rising => totals.rising.add(frame)
  }

  totals.squared_accelerations += Int(acceleration) * acceleration
  totals.peak_step = max(totals.peak_step, u32(step.abs()))
  totals.travel += step.abs()
  if heading is not :still {
    if @last_move is not :still and heading != @last_move { totals.reversals += 1 }
    @last_move = heading
  }

  (@angle, @step) = (angle, step)
}

fn heading_of(step: Step) -> Heading {
  if step < 0 { :falling } else if step == 0 { :still } else { :rising }
}

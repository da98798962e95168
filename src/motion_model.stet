// The plain version that the proofs go by. It says what a joint's frames are, one at a time, and
// what their totals should be. None of it is built into the program.
part of motion

pub type Acceleration = i32 where -4 * max_angle <= it <= 4 * max_angle

// `is_reversal` says that the frame moves against the latest move before it.
pub data Frame { step: Step, acceleration: Acceleration, is_reversal: Bool }

pub spec fn Frame.heading(self) -> Heading {
  if @step > 0 { :rising } else if @step < 0 { :falling } else { :still }
}

// The frame that takes the joint to this angle.
pub spec fn Tracker.frame_to(self, angle: Angle) -> Frame {
  step = angle - @angle
  is_reversal = (step > 0 and @last_move is :falling) or (step < 0 and @last_move is :rising)
  Frame { step, acceleration: step - @step, is_reversal }
}

pub spec fn Tracker.moved_to(self, angle: Angle) -> Tracker {
  frame = @frame_to(angle)
  last_move = if frame.step == 0 { @last_move } else { frame.heading() }
  Tracker { angle, step: frame.step, last_move }
}

// Where these angles leave the joint.
pub spec fn Tracker.after(self, angles: [Angle]) -> Tracker {
  last = angles.last() else return self
  @after(angles[..angles.size - 1]).moved_to(last)
}

// The frames that take it through them.
pub spec fn Tracker.frames(self, angles: [Angle]) -> [Frame] {
  claim result.size == angles.size

  last = angles.last() else return []
  earlier = angles[..angles.size - 1]
  @frames(earlier) + [@after(earlier).frame_to(last)]
}

// A show's angles, and then its reset.
pub spec fn with_reset(angles: [Angle]) -> [Angle] {
  first = angles.first() else return []
  angles + [first, first]
}

// The frames of a performance that follows another.
pub spec fn repeated_frames(angles: [Angle]) -> [Frame] {
  first = angles.first() else return []
  Tracker { angle: first }.after(with_reset(angles)).frames(with_reset(angles))
}

// These two are Accelerations and Totals, with no limit on their numbers.
pub spec data Group { frames: Int, sum: Int, least: Int, most: Int }

pub spec data Tally {
  falling: Group,
  still: Group,
  rising: Group,
  squared_accelerations: Int,
  peak_step: Int,
  travel: Int,
  reversals: Int,
}

pub spec fn Accelerations.group(self) -> Group {
  Group { frames: @frames, sum: @sum, least: @least, most: @most }
}

pub spec fn Totals.tally(self) -> Tally {
  Tally {
    falling: @falling.group(),
    still: @still.group(),
    rising: @rising.group(),
    squared_accelerations: @squared_accelerations,
    peak_step: @peak_step,
    travel: @travel,
    reversals: @reversals,
  }
}

pub spec fn Group.plus(self, other: Group) -> Group {
  Group {
    frames: @frames + other.frames,
    sum: @sum + other.sum,
    least: min(@least, other.least),
    most: max(@most, other.most),
  }
}

pub spec fn Tally.plus(self, other: Tally) -> Tally {
  Tally {
    falling: @falling.plus(other.falling),
    still: @still.plus(other.still),
    rising: @rising.plus(other.rising),
    squared_accelerations: @squared_accelerations + other.squared_accelerations,
    peak_step: max(@peak_step, other.peak_step),
    travel: @travel + other.travel,
    reversals: @reversals + other.reversals,
  }
}

pub spec fn empty_group() -> Group {
  Group { frames: 0, sum: 0, least: i32.max_value(), most: i32.min_value() }
}

pub spec fn empty_tally() -> Tally {
  Tally {
    falling: empty_group(),
    still: empty_group(),
    rising: empty_group(),
    squared_accelerations: 0,
    peak_step: 0,
    travel: 0,
    reversals: 0,
  }
}

pub spec fn Frame.group(self, heading: Heading) -> Group {
  if @heading() != heading { return empty_group() }
  Group { frames: 1, sum: @acceleration, least: @acceleration, most: @acceleration }
}

pub spec fn Frame.tally(self) -> Tally {
  Tally {
    falling: @group(:falling),
    still: @group(:still),
    rising: @group(:rising),
    squared_accelerations: Int(@acceleration) * @acceleration,
    peak_step: max(@step, -@step),
    travel: max(@step, -@step),
    reversals: Int(@is_reversal),
  }
}

// The numbers could be those of some frames.
pub spec fn Group.is_sound(self) -> Bool {
  self == empty_group() or (@frames > 0 and -4 * max_angle <= @least <= @most <= 4 * max_angle)
}

pub spec fn Tally.is_sound(self) -> Bool {
  @falling.is_sound()
    and @still.is_sound()
    and @rising.is_sound()
    and 0 <= @peak_step <= 2 * max_angle
}

pub spec fn tally_of(frames: [Frame]) -> Tally {
  claim result.is_sound()

  last = frames.last() else return empty_tally()
  tally_of(frames[..frames.size - 1]).plus(last.tally())
}

// Each frame is counted once, and so are its travel and its reversal.
pub proof fn tally_counts_each_frame(frames: [Frame]) {
  spec tally = tally_of(frames)
  claim tally.falling.frames + tally.still.frames + tally.rising.frames == frames.size
  claim tally.travel == frames.sum(frame => max(frame.step, -frame.step))
  claim tally.reversals == frames.count(frame => frame.is_reversal)
}

pub proof fn frames_follow_angles(start: Tracker, angles: [Angle]) {
  spec frames = start.frames(angles)
  claim every at, frame in frames {
    frame.step == angles[at] - (if at == 0 { start.angle } else { angles[at - 1] })
      and frame.acceleration
        == frame.step - (if at == 0 { start.step } else { frames[at - 1].step })
  }

  claim if angles.size > 0 {
    start.after(angles).angle == angles[angles.size - 1]
      and start.after(angles).step == frames[angles.size - 1].step
  }
}

pub proof fn one_more_angle(start: Tracker, angles: [Angle], at: Int) {
  require 0 <= at < angles.size

  spec before = start.after(angles[..at])
  claim before.angle == if at == 0 { start.angle } else { angles[at - 1] }
  claim start.after(angles[..at + 1]) == before.moved_to(angles[at])
  claim tally_of(start.frames(angles[..at + 1]))
    == tally_of(start.frames(angles[..at])).plus(before.frame_to(angles[at]).tally())
}

pub proof fn angles_join(start: Tracker, earlier: [Angle], later: [Angle]) {
  claim start.after(earlier + later) == start.after(earlier).after(later)
  claim start.frames(earlier + later) == start.frames(earlier) + start.after(earlier).frames(later)
}

pub proof fn tallies_join(earlier: [Frame], later: [Frame]) {
  claim tally_of(earlier + later) == tally_of(earlier).plus(tally_of(later))
}

proof fn follows_on(start: Tracker, angles: [Angle], from: Int, to: Int) {
  require 0 <= from <= to <= angles.size

  spec middle = start.after(angles[..from])
  claim start.after(angles[..to]) == middle.after(angles[from..to])
  claim tally_of(start.frames(angles[..to]))
    == tally_of(start.frames(angles[..from])).plus(tally_of(middle.frames(angles[from..to])))

  angles_join(start, angles[..from], angles[from..to])
  tallies_join(start.frames(angles[..from]), middle.frames(angles[from..to]))
}

proof fn standing_frames(start: Tracker, angles: [Angle]) {
  require start.step == 0, every angle in angles { angle == start.angle }

  spec still = Group { frames: angles.size, sum: 0, least: 0, most: 0 }
  claim start.after(angles) == start
  claim angles.size == 0 or tally_of(start.frames(angles)) == Tally { ..empty_tally(), still }

  if angles.size > 0 { standing_frames(start, angles[..angles.size - 1]) }
}

// Says what some scenes add up to, and proves that it makes no difference where a show is cut.
part of show

// Where a joint is, and the totals of how it got there.
pub spec data Track { tracker: Tracker, tally: Tally }

spec fn track_from(tracker: Tracker) -> Track { Track { tracker, tally: empty_tally() } }

spec fn Track.followed(self, angles: [Angle]) -> Track {
  Track { tracker: @tracker.after(angles), tally: @tally.plus(tally_of(@tracker.frames(angles))) }
}

pub spec fn Scene.tally(self, joint: Int) -> Tally {
  if 0 <= joint < @parts.size { @parts[joint].totals.tally() } else { empty_tally() }
}

pub spec fn tally_in(scenes: [Scene], joint: Int) -> Tally {
  claim empty_tally().plus(result) == result

  last = scenes.last() else return empty_tally()
  tally_in(scenes[..scenes.size - 1], joint).plus(last.tally(joint))
}

pub spec fn frames_in(scenes: [Scene]) -> Int { scenes.sum(scene => scene.frames) }

spec fn have_parts(scenes: [Scene], joints: Int) -> Bool {
  every scene in scenes { scene.parts.size == joints }
}

spec fn Passage.track(self, joint: Int) -> Track {
  require 0 <= joint < @trackers.size

  Track { tracker: @trackers[joint], tally: tally_in(@scenes, joint) }
}

// It's longer than it was by this many frames, and so are its scenes.
spec fn Passage.has_grown(self, before: Passage, frames: Int) -> Bool {
  @trackers.size == before.trackers.size
    and @frames == before.frames + frames
    and frames_in(@scenes) == frames_in(before.scenes) + frames
}

spec fn Passage.has_tracks_of(self, before: Passage) -> Bool {
  @trackers == before.trackers and every joint in 0..@trackers.size {
    tally_in(@scenes, joint) == tally_in(before.scenes, joint)
  }
}

pub spec fn no_angles(joints: Int) -> [List<Angle>] {
  claim result.size == max(joints, 0) and every angles in result { angles.is_empty() }

  if joints <= 0 { [] } else { no_angles(joints - 1) + [[]] }
}

spec fn Frame.angle(self, joint: Int) -> Angle {
  if 0 <= joint < @pose.size { @pose[joint] } else { 0 }
}

// A joint's angles in a run, from its frame `first` on.
spec fn Wiring.angles_of(self, run: Run, joint: Int, first: Int) -> [Angle] {
  column = @columns.find_where(each => each == joint) else return []
  if 0 <= first <= run.column(column).size { run.column(column)[first..] } else { [] }
}

spec fn second_frame(first: Angle, second: Angle) -> Tracker {
  Tracker { angle: second, step: second - first }
}

spec fn track_after(first: Angle, second: Angle, angles: [Angle]) -> Track {
  track_from(second_frame(first, second)).followed(angles)
}

// The passage has followed each joint's angles, which come after these two poses.
spec fn are_measured(
  first: [Angle],
  second: [Angle],
  passage: Passage,
  angles: [List<Angle>],
) -> Bool {
  first.size == second.size == passage.trackers.size == angles.size
    and every joint in 0..angles.size {
      passage.track(joint) == track_after(first[joint], second[joint], angles[joint])
    }
}

// The totals of the scenes that have left `played`.
spec fn Show.tally_over(self, joint: Int) -> Tally {
  tally_in(@released, joint).plus(tally_in(@first_moves, joint))
}

// A joint has gone through these angles, from a standstill at the first of them.
spec fn is_played(angles: [Angle], first: Angle, over: Tally, track: Track) -> Bool {
  (angles.is_empty() or angles[0] == first)
    and Track { ..track, tally: over.plus(track.tally) }
      == track_from(Tracker { angle: first }).followed(angles)
}

// `later` was measured from where `before` is, but as if the joint hadn't moved yet.
spec fn is_sequel(before: Tracker, later: Track, angles: [Angle]) -> Bool {
  later == track_from(Tracker { ..before, last_move: :still }).followed(angles)
}

spec fn with_reversals(tally: Tally, more: Int) -> Tally {
  Tally { ..tally, reversals: tally.reversals + more }
}

// Whether the first of some moves is a reversal, judging by the last of them and their count.
spec fn turns_at_join(before: Heading, after: Heading, reversals: Int) -> Bool {
  before is not :still and after is not :still and (after != before) != (reversals % 2 == 1)
}

spec fn Track.joined(self, later: Track) -> Track {
  (before, after) = (@tracker.last_move, later.tracker.last_move)
  turns = turns_at_join(before, after, later.tally.reversals)
  Track {
    tracker: Tracker { ..later.tracker, last_move: if after is :still { before } else { after } },
    tally: @tally.plus(with_reversals(later.tally, Int(turns))),
  }
}

// The odd-or-even step finds the one reversal that's missed by starting afresh, if there is one.
proof fn joining_is_following(track: Track, later: Track, angles: [Angle]) {
  require is_sequel(track.tracker, later, angles)
  claim track.joined(later) == track.followed(angles)

  fresh_start_misses_one_turn(track.tracker, angles)
}

proof fn fresh_start_misses_one_turn(start: Tracker, angles: [Angle]) {
  spec fresh = Tracker { ..start, last_move: :still }
  spec end = fresh.after(angles)
  spec tally = tally_of(fresh.frames(angles))
  spec turns = turns_at_join(start.last_move, end.last_move, tally.reversals)
  claim start.after(angles) == Tracker {
    ..end,
    last_move: if end.last_move is :still { start.last_move } else { end.last_move },
  }

  claim tally_of(start.frames(angles)) == with_reversals(tally, Int(turns))
  claim tally.reversals >= 0 and (tally.reversals == 0 or end.last_move is not :still)

  if angles.size > 0 {
    fresh_start_misses_one_turn(start, angles[..angles.size - 1])
    motion.one_more_angle(start, angles, angles.size - 1)
    motion.one_more_angle(fresh, angles, angles.size - 1)
  }
}

proof fn playing_goes_on(angles: [Angle], first: Angle, over: Tally, track: Track, more: [Angle]) {
  require is_played(angles, first, over, track)
  require angles.size > 0 or more.is_empty() or more[0] == first
  claim is_played(angles + more, first, over, track.followed(more))

  tracks_join(track_from(Tracker { angle: first }), angles, more)
}

// A performance that follows another has the first one's totals, with its reversals made even. It
// ends as it began, so every later one is the same.
pub proof fn repeating_evens_the_reversals(angles: [Angle]) {
  require angles.size > 0

  spec first = track_from(Tracker { angle: angles[0] }).followed(with_reset(angles))
  claim tally_of(repeated_frames(angles)) == with_reversals(first.tally, first.tally.reversals % 2)
  claim first.tracker.after(with_reset(angles)) == first.tracker

  motion.frames_follow_angles(Tracker { angle: angles[0] }, with_reset(angles))
  fresh_start_misses_one_turn(first.tracker, with_reset(angles))
}

proof fn tracks_join(track: Track, earlier: [Angle], later: [Angle]) {
  claim track.followed(earlier).followed(later) == track.followed(earlier + later)

  motion.angles_join(track.tracker, earlier, later)
  motion.tallies_join(track.tracker.frames(earlier), track.tracker.after(earlier).frames(later))
}

pub proof fn scenes_join(earlier: [Scene], later: [Scene], joint: Int) {
  claim tally_in(earlier + later, joint) == tally_in(earlier, joint).plus(tally_in(later, joint))
}

proof fn same_scenes_same_tally(a: [Scene], b: [Scene], joint: Int) {
  require a.size == b.size, every at in 0..a.size { a[at].tally(joint) == b[at].tally(joint) }
  claim tally_in(a, joint) == tally_in(b, joint)

  if a.size > 0 {
    same_scenes_same_tally(a[..a.size - 1], b[..b.size - 1], joint)
  }
}

// What one scene gains, they all gain between them.
proof fn one_scene_gains(before: [Scene], after: [Scene], joint: Int, at: Int, gain: Tally) {
  require after.size == before.size, 0 <= at < before.size
  require after[at].tally(joint) == before[at].tally(joint).plus(gain)
  require every other in 0..before.size {
    other == at or after[other].tally(joint) == before[other].tally(joint)
  }

  claim tally_in(after, joint) == tally_in(before, joint).plus(gain)

  last = before.size - 1
  if at == last {
    same_scenes_same_tally(before[..last], after[..last], joint)
  } else {
    one_scene_gains(before[..last], after[..last], joint, at, gain)
  }
}

proof fn reversals_add_up(scenes: [Scene], joint: Size) {
  claim if every scene in scenes { joint < scene.parts.size } {
    tally_in(scenes, joint).reversals == scenes.sum(scene => scene.parts[joint].totals.reversals)
  }
}

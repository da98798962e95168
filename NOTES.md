# Notes

## Open questions about the spec
- **How long may a motor average its heat over?** The spec gives a continuous rating and no thermal
  time constant. So heat is averaged over one show and the rest after it, as motor catalogues do. A
  show that is long beside a motor's time constant can overheat it partway through and still pass:
  ten minutes at 290% of the rating, and then ninety idle, passes with no rest. The alternative is a
  time constant for each joint in the rig.
- **How can a whole show be told from part of one?** The file has no length or end mark, so one that
  was cut short, as by an export that died, is judged as it stands. If it stops near its opening
  pose it may pass: the demo's first two scenes pass at `--rate 65`, where the whole show fails. The
  report says how long the show lasts, so check that. The alternative is to require its length.
- **Should a show pass if one performance takes a joint past its service limit?** It does, with
  "after 0 shows" and exit code 0, as the spec only fails a show for its ratings.
- **Should the angles be smoothed?** They're taken as exact, so their rounding to a thousandth of a
  degree counts as work. The demo needs 33 s of rest when it's sampled at 50 Hz, 43 s at 250 Hz, and
  fails at 500 Hz. Jitter counts as reversals too. Smoothing could hide a real peak.
- **What are the "simple load figures"?** Taken to be inertia, friction and a steady load, all at
  the joint, after any gearing. A load that changes with the pose isn't modelled.
- **What happens between the last pose and the first?** The spec doesn't say. The joint is taken to
  go straight back in one frame, so a show that ends far from its opening pose fails. The
  alternative is a slow return during the rest.

## Rules that must always hold
1. With the recommended rest, no joint works harder than its continuous rating. If no rest can do
   that, the show fails.
2. I'm never told to rest longer than I need to, to the second.
3. A move that exceeds a peak speed or a peak torque always fails the show, however long the rest.
4. Every reversal is counted exactly once, even across a pause, a scene boundary or the rest between
   shows. The counts match a plain version's.
5. A joint is never run past its service limits within the performances that I'm promised.
6. A joint or a sample is never left out of the check. Input that can't be read exactly is refused.

## Other rules
- A demand that equals its rating passes. Ratings are compared exactly, with pi to 18 places.
- A joint whose resting load is above its continuous rating always fails the show.
- Demands are printed rounded up, and shows an hour and shows to service rounded down.
- A move, and any reversal that it makes, belongs to the scene of the row that it arrives at. A
  reversal between two performances belongs to the first scene in which that joint moves.
- Any change of direction is a reversal, even by a thousandth of a degree. There's no dead band.
- A scene is a run of rows with one name. If the name comes back later, that's another scene.
- Wear is compared exactly, before it's rounded to whole plays or shows. Scenes with equal wear are
  listed in the show's order. A tie between joints goes to the first in the rig, and one between a
  joint's limits to travel. A scene in which nothing moves isn't listed.
- An overload is reported once for each scene, joint and rating, with the time that it first
  happens and the scene's peak. A joint's speed is listed before its torque.
- The show's columns have to match the rig's joints, in any order. Other columns in the rig are
  ignored, but no two may have the same name. Blank lines and spaces around cells are ignored in
  both files. A cell of the show can't span lines.
- Torques in the rig may have 6 decimal places, inertia 9, and speeds and the rate 3. Service limits
  are whole numbers. A number that needs more places is refused, and never rounded.
- A rig or a show whose file changes in size or modification time while it's being read is refused.

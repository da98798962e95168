# Notes

## Open questions about the spec
None.

## Rules that must always hold
1. The recommended rest is the least that's safe, to the second, apart from the millionth in rule 6.
   With it, or any longer one, no joint works harder than its continuous rating on average, and none
   with a time constant overheats in any frame of any show. If no rest can do that, the show fails.
   A planned rest passes exactly when it's at least the recommended one.
2. A move that exceeds a peak speed or a peak torque always fails the show, however long the rest.
3. Every reversal is counted exactly once, even across a pause, a scene boundary or the rest between
   shows. The counts match a plain version's.
4. A joint is never run past its service limits within the performances that I'm promised.
5. I get a report on all that I gave, apart from the scenes that I skip, or else a refusal. So a
   joint or a sample is never left out, and a header is never played as a frame. These are refused:
   - input that can't be read exactly, even in a skipped scene
   - time constants under a misspelled heading, unless the rig has a `thermal_s` column too
   - a name to skip that no row has, and skipping every scene
6. Heat is never understated, and is overstated by at most a millionth (of 100%, or of itself if
   greater). A joint whose torque never exceeds its continuous rating, resting or not, never reads
   above 100%.
7. What a skipped scene demands never counts against a joint. Apart from its "Skipped" lines, the
   report is that of the show with those rows deleted.
8. A 16-hour show takes seconds and little memory, from a file or standard input, even with time
   constants, `--rest` and `--skip`.

## Other rules
- A demand that equals its rating passes. Ratings are compared exactly, with pi to 18 places.
- A joint whose resting load is above its continuous rating always fails the show with "can't cool",
  with or without a time constant. If it also overheats in the first show, it gets both lines.
- The frame in which a joint first overheats is given by the time at which it starts. Those lines
  come after the overloads and "can't cool", in the rig's order.
- `all day` is the heat that the shows approach, even if none quite reaches it. Scenes whose heat is
  within a millionth of that may count as tied for `hottest in`.
- Demands are printed rounded up, and shows an hour and shows to service rounded down.
- A move, and any reversal that it makes, belongs to the scene of the row that it arrives at. A
  reversal between two performances belongs to the first scene in which that joint moves.
- Any change of direction is a reversal, even by a thousandth of a degree. There's no dead band.
- A name to skip is compared exactly as typed with the scene's cell, less its quotes and the spaces
  around it. The show's own rows named `(reset)` can be skipped, but the two added frames stay.
- A bad line is reported before a name that no row has. Of those names the first is reported, even
  if the show is empty or the others skip all of it.
- Wear is compared exactly, before it's rounded to whole plays or shows. Scenes with equal wear are
  listed in the show's order. A tie between joints goes to the first in the rig, and one between a
  joint's limits to travel. A scene in which nothing moves isn't listed.
- An overload is reported once for each scene, joint and rating, with the time that it first
  happens and the scene's peak. A joint's speed is listed before its torque.
- The show's columns have to match the rig's joints, in any order. No two columns in the rig may
  have the same name. Blank lines and spaces around cells are ignored in both files. A cell of the
  show can't span lines.
- When a rig is refused for its unknown columns, the leftmost that has something in a cell is named.
  One with no heading is given by its position, counting from 1.
- When a heading of the show isn't a joint, the message gives at most 200 bytes of it.
- Torques in the rig may have 6 decimal places, inertia 9, and speeds and the rate 3. Service limits
  are whole numbers. A number that needs more places is refused, and never rounded.

# Notes

## Open questions about the spec
- **How long may a motor average its heat over?** The spec gives a continuous rating and no thermal
  time constant. So heat is averaged over one show and the rest after it, as motor catalogues do. A
  show that is long beside a motor's time constant can overheat it partway through and still pass.
- **What are the "simple load figures"?** Taken to be inertia, friction and a steady load, all at
  the joint, after any gearing. A load that changes with the pose isn't modelled.
- **What happens between the last pose and the first?** The spec doesn't say. The joint is taken to
  go straight back in one frame, so a show that ends far from its opening pose fails.

## Rules that must always hold
1. With the recommended rest, no joint works harder than its continuous rating. If no rest can do
   that, the show fails.
2. I'm never told to rest longer than I need to, to the second.
3. A move that exceeds a peak speed or a peak torque always fails the show, however long the rest.
4. Every reversal is counted exactly once, even across a pause, a scene boundary or the rest between
   shows. The counts match a plain version's.
5. A joint is never run past its service limits within the performances that I'm promised.
6. A joint or a sample is never left out of the check. Input that can't be read exactly is refused.

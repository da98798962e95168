# Reviews

## 2027-01-07, at 9e11f97: no bug found

### What was tried
- About 6,700 generated rigs and shows, against a new model written from README.md and NOTES.md.
  Whole reports were compared, with `--skip`, `--rest`, `--top`, `--scenes` and time constants, from
  files and pipes, with and without AVX-512. They had up to 22 joints or 140,000 frames, and ratings
  at or just below the demand. The only differences were the comma in "1,584 reversals", and two
  shows with heat a hair above 100%, which the model rounded away and the program rightly reported.
  Another 500 or so were too close to 100% for the model to judge, and weren't compared.
- About 36,000 shows with a few damaged bytes. Each was refused on the right line, or got the same
  report as its plainly rewritten copy.
- Odd numbers, quotes, line endings, byte-order marks, scene names and option values.
- A link, a named pipe, standard input that's partly read, a show given twice, the report piped back
  in, a writer and a reader that each stall for two minutes, and a full disk.
- A show that's touched during a run is refused. One that's replaced by a rename gets a report on
  the old file.
- The 5.3 GB park day, with time constants from 0.001 to 100000 s and with `--skip`: at most 3.1 s
  from a file, 4.3 s through a pipe, and 42 MB.

### For the owner to decide
Each of these is as README.md or NOTES.md says, but could hurt a user. The worst is first.

1. **A mistyped `thermal_s` heading passes a rest that cooks the motor.** Change it to `Thermal_s`
   in demo/rig_thermal.csv, and run the dragon with `--rate 50 --rest 33`. The answer is "PASS: rest
   33 s is enough", with exit code 0. With the right heading that fails: the neck overheats in show
   2, reaches 115%, and needs 71 s. `thermal`, `THERMAL_S` and a trailing no-break space also get 33
   s. Other columns in the rig are ignored, so the only sign is that there's no heat table. Should
   such a heading be refused, or the report name the columns that it ignored?
2. **Skipping a scene that changes the pose fails the show, and blames the next scene.** Take the
   demo rig at 50 Hz and four scenes of 4 s: `wait`, `rise` (the neck eases up 10 degrees), `look`
   (it holds still) and `lower`. That passes. With `--skip rise` it's "neck exceeds its peak speed
   at 4.000 s, in look", at 556%, though no row of `look` differs from the next. That's safe, but
   the report doesn't say that the skip made the move. Should it?

The owner has already settled these, and they're unchanged:
- A show that was cut short can pass. The dragon fails at `--rate 65`, but its first 1,250 frames
  pass, even from a pipe whose writer failed.
- With `service_deg` at 1000 for the eyelids, the dragon passes with "after 0 shows".
- Without a time constant, heat is only averaged, which gives the 33 s above.
- Rounded angles count as work: the dragon needs 43 s when sampled at 250 Hz, and fails at 500 Hz.

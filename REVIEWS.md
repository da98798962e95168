# Reviews

Nothing below is still open. The bug is fixed, and a mistyped `thermal_s` heading and a second
header are refused. The owner settled the questions about radians and a skipped scene's jump as the
program stands.

## 2027-01-07, at ef06409: one bug, in a rare case

### Bug: a show that changes during the run isn't always refused on standard input
It happens when standard input is a file that's been partly read, or is open for writing too.

**Input.** `neck.csv` is the first two lines of demo/rig.csv. `old.csv` and `new.csv` are 16-hour
shows with a title line, which the shell reads off. Each has one jump of 9 degrees, and each fails
with exit code 1 when it's left alone. Here one is copied over the other during the run:

    python3 -c '
    n, row = 14_400_000, "wait,0.000\n"
    for name, at in ("old.csv", n - 10), ("new.csv", 10):
        rows = row * at + "wait,9.000\n" + row * (n - at - 1)
        open(name, "w").write("title\nscene,neck\n" + rows)'
    cp old.csv show.csv
    (sleep 0.02; cp new.csv show.csv) &
    { read title; tmp/dutycheck neck.csv - --rate 250; } < show.csv

**The right answer** is exit code 2 and no report. NOTES.md says "A rig or a show whose file changes
in size or modification time while it's being read is refused", with no exception. Without the title
line and the `read`, all 20 runs were refused, with "it has changed since it was read".

**What it did.** 14 of 20 runs printed "PASS", with exit code 0 and no warning, though both versions
exceed the neck's peak speed. The other 6 were refused only for a torn line.

To see it with less luck in the timing, make a show with `demo/park_day.py rig.csv day.csv 600`, and
`touch` it 0.03 s into the run. `dutycheck rig.csv - --rate 250 < day.csv` is refused, but with
`<> day.csv`, after a `read` as above, or from Python's `TemporaryFile`, it gets a report.

### What else was tried, with nothing wrong
- Heat at the edge, which the last review's model couldn't judge: about 19,800 one-joint shows
  against a new 70-digit model, with the continuous rating set at or near what the show needs. They
  had rates from 0.001 to 1,000,000, time constants from 0.001 to 100000 s, angles up to 500000
  degrees, and lengths either side of 64 and 65,536 frames. The rest, both heats, and the frame,
  scene and show that are named all kept to NOTES.md. In about 6,500, each scene's speed, torque,
  RMS and travel were compared too.
- About 100 odd rigs, shows and options: `none` or `NA` for `thermal_s`, short and long rows,
  thousands marks, quotes and line breaks in a column of notes, a spreadsheet's empty rows and
  columns, UTF-16, a joint named `scene`, and control characters in scene names.
- Standard input as a terminal, a socket, a socket that's reset, a non-blocking pipe, a folder, and
  closed. Output that's non-blocking, closed, or appended to the show. Signals during a run.
- A 16-hour show of 12 joints at 50 Hz, with its angles spelled in nine ways: the same report, in at
  most 2.1 s. With a new scene in every frame it took 5 s and 315 MB, or 15 s and 970 MB with
  `--scenes`. Also 25,000 names to skip, overloads all day, and 20,000 joints (at most 10 s).

### For the owner to decide
These are as README.md says. The two questions in the review below are still open too.

1. **A show in radians passes with too little rest.** The dragon's angles in radians, with
   demo/rig_thermal.csv, get "PASS: rest 21 s", where it needs 71 s. The only sign is the small
   speeds and travel. Should the report warn when every angle is within about 6.3 of zero?
2. **If the joints are named by number, a second header is played as a frame.** Name the dragon's
   joints 1 to 6, and join two copies of its show with `cat`. It fails with "1 exceeds its peak
   torque at 90.000 s, in scene". With names that aren't numbers, that line is refused. Should a row
   that repeats the header always be?

## 2027-01-07, at 9e11f97: no bug found

### What was tried
- About 6,700 generated rigs and shows, against a new model written from README.md and NOTES.md.
  Whole reports were compared, with `--skip`, `--rest`, `--top`, `--scenes` and time constants, from
  files and pipes, with and without AVX-512. They had up to 22 joints or 140,000 frames, and ratings
  at or just below the demand. The only differences were the comma in "1,584 reversals", and two
  shows with heat a hair above 100%, which the model rounded away and the program rightly reported.
  Another 500 or so were too close to 100% for the model to judge, and weren't compared.
- About 36,000 shows with a few damaged bytes. Each was refused on the right line, or got the same
  report as its plainly rewritten copy.
- Odd numbers, quotes, line endings, byte-order marks, scene names and option values.
- A link, a named pipe, standard input that's partly read, a show given twice, the report piped back
  in, a writer and a reader that each stall for two minutes, and a full disk.
- A show that's touched during a run is refused. One that's replaced by a rename gets a report on
  the old file.
- The 5.3 GB park day, with time constants from 0.001 to 100000 s and with `--skip`: at most 3.1 s
  from a file, 4.3 s through a pipe, and 42 MB.

### For the owner to decide
Each of these is as README.md or NOTES.md says, but could hurt a user. The worst is first.

1. **A mistyped `thermal_s` heading passes a rest that cooks the motor.** Change it to `Thermal_s`
   in demo/rig_thermal.csv, and run the dragon with `--rate 50 --rest 33`. The answer is "PASS: rest
   33 s is enough", with exit code 0. With the right heading that fails: the neck overheats in show
   2, reaches 115%, and needs 71 s. `thermal`, `THERMAL_S` and a trailing no-break space also get 33
   s. Other columns in the rig are ignored, so the only sign is that there's no heat table. Should
   such a heading be refused, or the report name the columns that it ignored?
2. **Skipping a scene that changes the pose fails the show, and blames the next scene.** Take the
   demo rig at 50 Hz and four scenes of 4 s: `wait`, `rise` (the neck eases up 10 degrees), `look`
   (it holds still) and `lower`. That passes. With `--skip rise` it's "neck exceeds its peak speed
   at 4.000 s, in look", at 556%, though no row of `look` differs from the next. That's safe, but
   the report doesn't say that the skip made the move. Should it?

The owner has already settled these, and they're unchanged:
- A show that was cut short can pass. The dragon fails at `--rate 65`, but its first 1,250 frames
  pass, even from a pipe whose writer failed.
- With `service_deg` at 1000 for the eyelids, the dragon passes with "after 0 shows".
- Without a time constant, heat is only averaged, which gives the 33 s above.
- Rounded angles count as work: the dragon needs 43 s when sampled at 250 Hz, and fails at 500 Hz.

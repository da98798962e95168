// Reads shows in small pieces, which the command only does to large ones.
import random
import system { FakeDisk }
import ./motion { Angle }
import ./motor { PeakRating }
import ./plain
import ./report { Report }
import ./rig { Degrees }
import ./samples { free_joint, heat_rig, heat_show, laid_out, rig_file, show_file }
import ./show { Overload, Part, Scene }

pub const full_contents = Contents { top: 5, every_scene: true }

pub fn report_on(take digest: Digest) -> Text {
  outcome = Report(digest, 2.25)
  outcome.sections().map(section => outcome.text_of(section).utf8_lossy()).join("")
}

pub fn disk_with(show_text: Str) -> FakeDisk {
  var disk = FakeDisk.new()
  disk.files["show"] = copy show_text.bytes
  disk
}

// How a show is cut into pieces: as a stream, or else by ranges of its file.
data Cut { piece_bytes: Size, is_stream: Bool }

// A short show fits in one piece.
const uncut = Cut { piece_bytes: 1000, is_stream: false }

// Reads the file "show". A simulation calls this, so that its disk is set up outside it.
fn read_from_disk(joints: [Joint], cut: Cut, skip: [Text] = []) -> Reading {
  file = if cut.is_stream { none } else { some(io.open("show")) }
  half = 1 + cut.piece_bytes / 2
  sizes = Sizes {
    range_bytes: cut.piece_bytes,
    chunk_bytes: half,
    stream_bytes: half,
    round_pieces: 3,
  }

  request = Request { joints, rate: 2.25, contents: full_contents, skip: Set.of(skip), sizes }
  read(io.reader("show"), file, request)
}

fn read_from_text(show_text: Str, joints: [Joint], cut: Cut, skip: [Text] = []) -> Reading {
  with Fs, Disk, FileInfo, FileControl = disk_with(show_text) { read_from_disk(joints, cut, skip) }
}

// Returns none if the show isn't refused.
fn bad_line_in(show_text: Str, joints: [Joint], cut: Cut, skip: [Text] = []) -> BadLine? {
  _ = read_from_text(show_text, joints, cut, skip) catch BadLine(bad) { return bad }
  none
}

fn Reading.report(self) -> Text? { report_on(try @digest) }

test "it makes no difference where the file is cut into pieces" {
  joints = rig.read(rig_file)
  cut = Cut { piece_bytes: each(1, 10, 25, 40), is_stream: each(false, true) }
  expect read_from_text(show_file, joints, cut).report()
    == read_from_text(show_file, joints, uncut).report()
  expect bad_line_in("{show_file}\n\nbow,1\nbow,0,0\nbow,x,0", joints, cut)?.line == 9
}

test "pieces are joined in the file's order, whichever core finishes first" {
  joints = rig.read(rig_file)
  cut = Cut { piece_bytes: 10, is_stream: each(false, true) }
  expected = read_from_text(show_file, joints, uncut).report()
  with Fs, Disk, FileInfo, FileControl = disk_with(show_file) {
    expect simulate(only: [], () => read_from_disk(joints, cut)).report() == expected
  }
}

test "heat is followed in the file's order, whichever core finishes first" {
  joints = rig.read(heat_rig.replace("40,8,6,3,10,60", "9,8,6,3,10,60"))
  cut = Cut { piece_bytes: 10, is_stream: each(false, true) }
  expected = read_from_text(heat_show, joints, uncut).report()
  expect expected?.starts_with("PASS") == true
  with Fs, Disk, FileInfo, FileControl = disk_with(heat_show) {
    expect simulate(only: [], () => read_from_disk(joints, cut)).report() == expected
  }
}

test "every skipped frame is counted once, whichever core finishes first" {
  joints = rig.read(heat_rig)
  cut = Cut { piece_bytes: 10, is_stream: each(false, true) }
  expected = read_from_text(heat_show, joints, uncut, ["roar"]).report()
  with Fs, Disk, FileInfo, FileControl = disk_with(heat_show) {
    reading = simulate(only: [], () => read_from_disk(joints, cut, ["roar"]))
    expect reading.skipped.frames_of("roar") == 6
    expect reading.report() == expected
  }
}

test "a disk that fails gives no report, and never one on part of the show" {
  joints = rig.read(rig_file)
  cut = Cut { piece_bytes: 25, is_stream: each(false, true) }
  expected = read_from_text(show_file, joints, uncut).report()
  with Fs, Disk, FileInfo, FileControl = disk_with(show_file) {
    reading = simulate(() => read_from_disk(joints, cut)) catch io.Error(_) { return }
    expect reading.report() == expected
  }
}

// Generated shows, against the plain version.

// Each joint has its own ratings, so that a mix-up between two of them shows.
fn random_rig(edit rng: random.Rng) -> List<Joint> {
  List.filled_by(1 + rng.below(4), at => Joint {
    ..free_joint(),
    name: "j{at}",
    inertia: rig.KilogramSquareMeters(rng.below(150)),
    friction: rig.NewtonMeters(rng.below(3)),
    peak_speed: Degrees(1 + rng.below(12)),
    time_constant: if rng.below(2) == 0 {
      none
    } else {
      rig.TimeConstant(rig.Seconds(1 + rng.below(40)))
    },
  })
}

// A joint keeps to one step for a while, and often pauses.
fn random_angles(edit rng: random.Rng, frames: Size) -> List<Angle> {
  var angle = rng.below(2000), step = 0
  patience = 1 + rng.below(frames)
  List.filled_by(frames, _ => {
    if rng.below(patience) == 0 { step = (rng.below(3) - 1) * rng.below(4000) }
    angle += step
    Angle(angle)
  })
}

// `names` has each row's scene, and `angles` each joint's angles.
fn random_file(edit rng: random.Rng, names: [Text], angles: [List<Angle>]) -> Text {
  var columns = List.filled_by(angles.size, at => at)
  rng.shuffle(edit columns)
  var text = "scene,{columns.map(joint => "j{joint}").join(",")}"
  for row, name in names {
    text.add(if rng.below(20) == 0 { "\r\n\n" } else { "\n" })
    text.add("{name},{columns.map(joint => "{Degrees.units(angles[joint][row])}").join(",")}")
  }

  text + "\n".repeat(rng.below(2))
}

fn plain_part(motor: Motor, frames: [plain.Frame], start: Size) -> Part {
  overloads = PeakRating.all.filter_map(rating => {
    first = try frames.find_where(frame => motor.exceeds(rating, plain.totals_of([frame])))
    Overload { rating, frame: start + first }
  })

  Part { totals: plain.totals_of(frames), overloads }
}

// The whole show in one piece, with its columns in the rig's order.
fn plain_excerpt(joints: [Joint], names: [Text], angles: [List<Angle>]) -> Excerpt {
  var excerpt = Excerpt(joints, List.filled_by(joints.size, at => at))
  var reader = RowReader(joints.map(joint => joint.name), 0)
  for row, name in names {
    cells = angles.map(column => "{Degrees.units(column[row])}")
    reader.read("{name},{cells.join(",")}", run => excerpt.add(run))
    reader.flush(run => excerpt.add(run))
  }

  excerpt
}

// Takes each scene's frames from the second of two performances.
fn plain_report(joints: [Joint], names: [Text], angles: [List<Angle>]) -> Text {
  frames = angles.map(each_joint => plain.repeated_frames_of(each_joint))
  var digest = Digest(copy joints, 2.25, full_contents), start: Size = 0
  for rows in ((copy names) + ["(reset)", "(reset)"]).chunks_by(name => name) {
    parts = List.filled_by(joints.size, at => {
      plain_part(Motor(joints[at], 2.25), frames[at][start..start + rows.size], start)
    })

    digest.add_all([Scene { name: rows[0], start, frames: rows.size, parts }])
    start += rows.size
  }

  digest.follow_heat([plain_excerpt(joints, names, angles)])
  digest.finish()
  report_on(digest)
}

// Each row's scene, in a show of up to `most` scenes with these names.
fn random_scenes(edit rng: random.Rng, scenes: [Text], most: Size) -> List<Text> {
  var names = List<Text>()
  for _ in 0..=rng.below(most) {
    names.grow_by(1 + rng.below(1 << rng.below(7)), scenes[rng.below(scenes.size)])
  }

  names
}

// Draws a rig, angles for these rows and a cut. The plain version only gets the rows that are
// played.
fn expect_plain_report(edit rng: random.Rng, names: [Text], skip: [Text], is_stream: Bool) {
  joints = random_rig(edit rng)
  angles = joints.map(_ => random_angles(edit rng, names.size))
  played = List.filled_by(names.size, row => row).filter(row => not skip.has(names[row]))
  expected = if played.is_empty() {
    none
  } else {
    played_angles = angles.map(column => played.map(row => column[row]))
    some(plain_report(joints, played.map(row => names[row]), played_angles))
  }

  cut = Cut { piece_bytes: 8 + rng.below(16 << rng.below(8)), is_stream }
  reading = read_from_text(random_file(edit rng, names, angles), joints, cut, skip)
  expect reading.report() == expected
  for scene in skip {
    expect reading.skipped.frames_of(scene) == names.count(name => name == scene)
  }
}

test "any show, cut anywhere, gets the plain version's report" (seed: u64, is_stream: Bool) {
  var rng = random.new(seed)
  names = random_scenes(edit rng, ["s0", "s1", "s2"], most: 5)
  expect_plain_report(edit rng, names, [], is_stream)
}

test "skipping scenes is deleting their rows, wherever the show is cut" (
  seed: u64,
  is_stream: Bool,
) {
  var rng = random.new(seed)
  scenes: List<Text> = ["s", "S", "s1", "s 1"]
  names = random_scenes(edit rng, scenes, most: 9)
  skip = scenes.filter(_ => rng.below(3) == 0)
  expect_plain_report(edit rng, names, skip, is_stream)
}

// Generated rows that are headers, or nearly.

// A row with these cells, perhaps with byte-order marks, quotes and spaces.
fn random_row(cells: [Text], edit rng: random.Rng) -> Text {
  marks = "\u{feff}".repeat([0, 0, 0, 1, 2][rng.below(5)])
  line = cells.map(cell => if cell.has(',') { "\"{cell}\"" } else { copy cell }).join(",")
  if rng.below(3) > 0 { return marks + line }
  marks
    + (laid_out(line, edit rng).lines().first_where(row => not row.is_blank())
      else panic("it has a row"))
}

// The names are of one style, so that each of the fast readers meets some that it takes for angles.
fn random_names(edit rng: random.Rng) -> List<Text> {
  style = ["#", "#", "#.000", "#.000", "-#.5", "#e1", "00000000#", "j#", "#,5", "é#"][rng.below(10)]
  List.filled_by(1 + rng.below(9), at => style.replace("#", "{at + 1}"))
}

test "a row is refused as a header exactly when it would do for one" (seed: u64, is_stream: Bool) {
  var rng = random.new(seed)
  names = random_names(edit rng)
  joints = names.map(name => Joint { ..free_joint(), name })

  // The row is a header, or is one cell away from being one.
  var cells = copy names
  rng.shuffle(edit cells)
  cells.insert(0, "scene")
  at = rng.below(cells.size)
  match rng.below(6) {
    0 => cells[at] = "0{cells[at]}"
    1 => cells[at] = copy names[0]
    else => {}
  }

  row = random_row(cells, edit rng)
  frames = ["scene", "a"].map(scene => "{scene}{",0.000".repeat(names.size)}\n")
  lines = List.filled_by(2, _ => frames[rng.below(2)].repeat(rng.below(1 << rng.below(8))))
  show_text = "{random_row(["scene"] + names, edit rng)}\n{lines[0]}{row}\n{lines[1]}"
  skip = ["scene", "a"].filter(_ => rng.below(4) == 0).map(scene => Text(scene))
  cut = Cut { piece_bytes: 8 + rng.below(16 << rng.below(12)), is_stream }

  if bad_line_in("{row}\n", joints, Cut { ..uncut, is_stream }) is none {
    expect bad_line_in(show_text, joints, cut, skip)
      == BadLine { line: 2 + lines[0].count("\n"), message: "the header is repeated" }
  } else {
    expect bad_line_in(show_text, joints, cut, skip)?.message != "the header is repeated"
  }
}

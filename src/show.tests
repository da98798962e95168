import ./plain
import ./rig { Joint }
import ./samples { free_joint }

// Plays rows in stretches of these lines.
fn play_wired(wiring: Wiring, batches: [Str]) -> List<Scene> {
  var show = Show(wiring), scenes = List<Scene>()
  for lines in batches {
    var reader = rows.RowReader(wiring.columns.map(joint => "joint {joint}"), lines.size)
    var stretch = Stretch(wiring)
    reader.read(lines, run => stretch.add(wiring, run))
    reader.flush(run => stretch.add(wiring, run))
    show.add(stretch)
    scenes.append(show.take_finished())
  }

  scenes.append(show.finish() else [])
  scenes.sorted_by(scene => scene.start)
}

fn whole_show(scenes: [Scene], joint: Size) -> Totals {
  var totals = Totals {}
  for scene in scenes { totals.add(scene.parts[joint].totals) }
  totals
}

// Plays rows for one joint, which may move 10 degrees in a frame.
fn play(batches: [Str], joint: Joint = free_joint()) -> List<Scene> {
  play_wired(Wiring([Motor(joint, 10)], [0]), batches)
}

fn reversals(lines: Str) -> List<Size> {
  play([lines]).map(scene => scene.parts[0].totals.reversals)
}

test "a scene runs on across batches, and a name that comes back is a new scene" {
  expect play(["a,0\n", "\n", "a,1\nb,2\n", "a,0\n"]).map(s => (s.name, s.start, s.frames))
    == [("a", 0, 2), ("b", 2, 1), ("a", 3, 1), ("(reset)", 4, 2)]
  expect play(["\n"]).is_empty()
}

test "a reversal belongs to the scene that moves the other way" {
  expect reversals("up,0\nup,1\nwait,1\ndown,0\nup,1\ndown,0") == [1, 0, 1, 1, 1, 0]
}

test "the turn between two performances counts, in the first scene that moves" {
  expect reversals("wait,0\nup,1\ndown,0") == [0, 1, 1, 0]
  expect reversals("up,0\nup,1\ndown,-1\nup,0") == [0, 1, 1, 0]
  expect reversals("wait,5\nwait,5") == [0, 0]
}

test "a thousandth of a degree is a first move" {
  expect reversals("wait,0\nup,0.001\nmore,1\ndown,0") == [0, 1, 0, 1, 0]
}

test "each joint's turn between performances goes to its own first scene" {
  wiring = Wiring(List.filled(2, Motor(free_joint(), 10)), [0, 1])
  scenes = play_wired(wiring, ["a,0,0\n", "b,1,0\n", "c,2,0\n", "d,2,1\n", "e,1,0\n", "f,0,0\n"])
  expect scenes.map(scene => scene.parts.map(part => part.totals.reversals))
    == [[0, 0], [1, 0], [0, 0], [0, 1], [1, 1], [0, 0], [0, 0]]
}

test "the jump back to the opening pose is checked like any other move" {
  scenes = play(["a,0\na,6\na,12"])
  expect scenes[0].parts[0].overloads == []
  expect scenes[1].parts[0].overloads == [Overload { rating: :speed, frame: 3 }]
  expect whole_show(scenes, 0).travel == 24_000
}

test "an overload is traced to its first frame" {
  at = each(1, 2, 63, 64, 150, 199)
  lines = List.filled_by(200, frame => if frame == at or frame == 199 { "a,11\n" } else { "a,0\n" })
  scenes = play(["a,0\n", lines.join("")], Joint { ..free_joint(), inertia: 10 })
  expect scenes[0].parts[0].overloads
    == [Overload { rating: :speed, frame: at + 1 }, Overload { rating: :torque, frame: at + 1 }]
}

test "a reversal is counted once, wherever the stretches are cut" {
  lines = ["a,0", "a,1", "a,1", "a,1", "b,1", "b,1", "b,0", "b,1", "c,1", "c,1", "c,2", "c,0"]
  first = each(0..lines.size)
  second = each(first..lines.size)
  batches = [lines[..first], lines[first..second], lines[second..]].map(part => part.join("\n"))
  expect play(batches.map(text => text[..])).map(scene => scene.parts[0].totals.reversals)
    == [1, 2, 1, 0]
}

test "a scene's overloads are its first ones, with speed first, wherever the stretches are cut" {
  lines = ["a,0", "a,0", "a,0", "a,5", "a,10", "a,21", "a,32", "a,0"]
  cut = each(0..lines.size)
  batches = [lines[..cut].join("\n"), lines[cut..].join("\n")]
  scenes = play(batches.map(text => text[..]), Joint { ..free_joint(), inertia: 10 })
  expect scenes[0].parts[0].overloads
    == [Overload { rating: :speed, frame: 5 }, Overload { rating: :torque, frame: 3 }]
}

test "each column goes to its own joint" {
  wiring = Wiring(List.filled(3, Motor(free_joint(), 10)), [2, 0, 1])
  scenes = play_wired(wiring, ["a,10,20,30\na,11,22,33"])
  expect List.filled_by(3, joint => whole_show(scenes, joint).travel) == [4000, 6000, 2000]
}

data Row { step: i8, starts_scene: Bool, starts_batch: Bool }

test "each scene matches the plain version's second performance" (first: Row, rest: List<Row>) {
  var batches: List<Text> = [""], angles = List<Angle>(), degrees = 0, name = 0
  for row in [first] + rest {
    degrees += row.step % 2
    name += Int(row.starts_scene)
    if row.starts_batch { batches.push("") }
    batches[batches.size - 1].add("s{name},{degrees}\n")
    angles.push(Angle(degrees * 1000))
  }

  frames = plain.repeated_frames_of(angles)
  scenes = play(batches.map(lines => lines[..]))
  expect scenes.size == 2 + rest.count(row => row.starts_scene)
  expect whole_show(scenes, 0) == plain.totals_of(frames)
  for scene in scenes {
    expect scene.parts[0].totals == plain.totals_of(frames[scene.start..scene.start + scene.frames])
  }
}

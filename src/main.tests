// These tests run the real main on a simulated machine.
import system { FakeDisk }
import server/scenarios { CommandResult, run_command, start_command, write_file }

const rig_file = """
  joint,inertia_kgm2,friction_nm,load_nm,rest_load_nm,continuous_nm,peak_nm,peak_deg_per_s,service_deg,service_reversals
  neck,0,0,20,0,10,30,20,1000,1000
  jaw,1,0.5,0,0,2,4,200,100000,100
  """

// At one frame a second this lasts 8 s with its reset, so the neck's 20 Nm needs 24 s of rest.
const show_file = """
  scene,jaw,neck
  wake,0,0
  wake,0,10
  roar,90,20
  roar,0,20
  "sleep, snoring",45,10
  "sleep, snoring",0,0
  """

fn with_tool(scene: fn()) {
  scenarios.run(main, autostart: false, files: [("rig", rig_file), ("show", show_file)], scene)
}

fn refusal(message: Str) -> CommandResult {
  CommandResult { exit_code: 2, stderr: "dutycheck: {message}\n" }
}

const passing_report = """
  PASS: rest 24 s between shows, for up to 112.50 shows an hour.
  The show lasts 8.000 s.
  Service is first due on neck, after 25 shows.

  joint  peak deg/s       peak Nm         RMS Nm  travel deg  reversals  rest s  shows to service
  neck   10.0 (50%)  20.000 (67%)  20.000 (200%)        40.0          2      24                25
  jaw    90.0 (45%)   3.642 (92%)    1.957 (98%)       270.0          4       0                25

  most wear       joint  starts s           by  plays to service
  roar            jaw       2.000  2 reversals                50
  sleep, snoring  neck      4.000     20.0 deg                50
  wake            neck      0.000     10.0 deg               100

  """

test "a show that passes" with scenarios {
  with_tool(() => {
    expect run_command("rig show --rate 1") == CommandResult { stdout: passing_report }
    expect run_command("rig - --rate 1", input: "\u{feff}{show_file.replace("\n", "\r\n")}")
      == CommandResult { stdout: passing_report }
  })
}

test "--top shortens the list of wear, and --scenes lists every scene" with scenarios {
  with_tool(() => {
    expect run_command("rig show --rate 1 --top 1").stdout
      .ends_with("plays to service\nroar       jaw       2.000  2 reversals                50\n")

    sections =
      run_command("rig show --rate 1 --top 0 --scenes").stdout.split_text("\n\n").map(s => Text(s))
    expect sections.size == 3
    expect sections[2].lines() == [
      "scene           joint  starts s  peak deg/s       peak Nm         RMS Nm  travel deg  reversals",
      "wake            neck      0.000  10.0 (50%)  20.000 (67%)  20.000 (200%)        10.0          1",
      "wake            jaw       0.000    0.0 (0%)    0.000 (0%)     0.000 (0%)         0.0          0",
      "roar            neck      2.000  10.0 (50%)  20.000 (67%)  20.000 (200%)        10.0          0",
      "roar            jaw       2.000  90.0 (45%)   3.642 (92%)   2.963 (149%)       180.0          2",
      "sleep, snoring  neck      4.000  10.0 (50%)  20.000 (67%)  20.000 (200%)        20.0          1",
      "sleep, snoring  jaw       4.000  45.0 (23%)   2.857 (72%)   2.495 (125%)        90.0          2",
      "(reset)         neck      6.000    0.0 (0%)  20.000 (67%)  20.000 (200%)         0.0          0",
      "(reset)         jaw       6.000    0.0 (0%)   0.786 (20%)    0.556 (28%)         0.0          0",
    ]
  })
}

// The exit code, and the report's lines before its first table.
fn summary_of(arguments: Str, input: Str = "") -> (Int, List<Text>) {
  outcome = run_command(arguments, input: input)
  (outcome.exit_code, outcome.stdout.cut_text("\n\n").0.lines().map(line => Text(line)))
}

test "a show that's played too fast fails, and the report says where" with scenarios {
  with_tool(() => {
    expect summary_of("rig show --rate 2.25")
      == (
        1,
        [
          "FAIL: no rest makes this show safe.",
          "  neck exceeds its peak speed at 0.444 s, in wake. Peak deg/s 22.5 (113%).",
          "  neck exceeds its peak speed at 0.889 s, in roar. Peak deg/s 22.5 (113%).",
          "  jaw exceeds its peak speed at 0.889 s, in roar. Peak deg/s 202.5 (102%).",
          "  jaw exceeds its peak torque at 0.889 s, in roar. Peak Nm 16.405 (411%).",
          "  neck exceeds its peak speed at 1.778 s, in sleep, snoring. Peak deg/s 22.5 (113%).",
          "  jaw exceeds its peak torque at 1.778 s, in sleep, snoring. Peak Nm 12.429 (311%).",
          "The show lasts 3.556 s.",
          "Service is first due on neck, after 25 shows.",
        ],
      )
  })
}

test "a joint that can't cool fails the show" with scenarios {
  with_tool(() => {
    write_file("rig", rig_file.replace("neck,0,0,20,0", "neck,0,0,20,10"))
    expect summary_of("rig - --rate 1", "scene,neck,jaw\nwait,0,0")
      == (
        1,
        [
          "FAIL: no rest makes this show safe.",
          "  neck can't cool: its resting load uses all of its continuous rating.",
          "The show lasts 3.000 s.",
          "No joint moves, so none wears.",
        ],
      )
  })
}

test "input that can't be read is refused, with no report" with scenarios {
  with_tool(() => {
    expect run_command("none show --rate 1") == refusal("\"none\": no such file or folder")
    expect run_command("rig none --rate 1") == refusal("\"none\": no such file or folder")
    expect run_command("rig rig --rate 1")
      == refusal("rig: the first column must be scene, on line 1")
    expect run_command("show show --rate 1").stderr.starts_with("dutycheck: show: joint: ")
    expect run_command("rig - --rate 1", input: each("", "scene,jaw,neck\n"))
      == refusal("-: there are no frames")
    expect run_command("rig - --rate 1", input: "{show_file}\n\nbow,1")
      == refusal("-: expected 3 cells, but found 2, on line 9")
  })
}

test "the rate is required, and has to be above 0" with scenarios {
  with_tool(() => {
    expect run_command("rig show").exit_code == 2
    expect run_command("rig show --rate 0").stderr.contains("must be above 0")
  })
}

test "a report that's lost doesn't count as a pass" with scenarios {
  with_tool(() => {
    process = start_command("rig show --rate 1")
    process.close_output()
    expect process.wait_for_exit(1m) == 3
  })
}

// Reads the show as a stream, or else by ranges, as a file is.
fn measure_in_pieces(show_text: Str, piece_bytes: Size, is_stream: Bool) -> Text? {
  var disk = FakeDisk.new()
  disk.files["show"] = copy show_text.bytes
  with Fs, Disk, FileInfo, FileControl = edit disk {
    file = if is_stream { none } else { some(io.open("show")) }
    half = 1 + piece_bytes / 2
    sizes = Sizes { range_bytes: piece_bytes, chunk_bytes: half, stream_bytes: half }
    contents = Contents { top: 5, every_scene: true }
    measured = try measure(io.reader("show"), file, rig.read(rig_file), 2.25, contents, sizes)
    outcome = Report(measured, 2.25)
    outcome.sections().map(section => outcome.text_of(section).utf8_lossy()).join("")
  }
}

test "it makes no difference where the file is cut into pieces" {
  (piece_bytes, is_stream) = (each(1, 10, 25, 40), each(false, true))
  expect measure_in_pieces(show_file, piece_bytes, is_stream)
    == measure_in_pieces(show_file, 1000, false)
  expect measure_in_pieces(
    "{show_file}\n\nbow,1\nbow,0,0\nbow,x,0",
    piece_bytes,
    is_stream,
  ) fails BadLine { line: 9, .. }
}

// These tests run the real main on a simulated machine. The files main_*.tests have more of them,
// by subject, and share the helpers here.
import system { FakeStdout }
import server/scenarios { CommandResult, run_command, start_command }
import ./reading { disk_with, full_contents, report_on }
import ./samples { rig_file, show_file }

// Runs a scene on a machine that has the files "rig" and "show".
pub fn with_files(rig_text: Str, show_text: Str, scene: fn()) {
  scenarios.run(main, autostart: false, files: [("rig", rig_text), ("show", show_text)], scene)
}

pub fn refusal(message: Str) -> CommandResult {
  CommandResult { exit_code: 2, stderr: "dutycheck: {message}\n" }
}

// The exit code, and the report's lines before its first table.
pub fn summary_of(arguments: Str, input: Str = "") -> (Int, List<Text>) {
  outcome = run_command(arguments, input: input)
  (outcome.exit_code, outcome.stdout.cut_text("\n\n").0.lines().map(line => Text(line)))
}

// The exit code, and the verdict with its fault lines.
pub fn verdict_of(arguments: Str) -> (Int, List<Text>) {
  (exit_code, lines) = summary_of(arguments)
  (exit_code, copy lines[..lines.size - 2])
}

// The report on `rig_file` and `show_file`, at one frame a second.
pub const passing_report = """
  PASS: rest 24 s between shows, for up to 112.50 shows an hour.
  The show lasts 8.000 s.
  Service is first due on neck, after 25 shows.

  joint  peak deg/s       peak Nm         RMS Nm  travel deg  reversals  rest s  shows to service
  neck   10.0 (50%)  20.000 (67%)  20.000 (200%)        40.0          2      24                25
  jaw    90.0 (45%)   3.642 (92%)    1.957 (98%)       270.0          4       0                25

  most wear       joint  starts s           by  plays to service
  roar            jaw       2.000  2 reversals                50
  sleep, snoring  neck      4.000     20.0 deg                50
  wake            neck      0.000     10.0 deg               100

  """

test "a show that passes" with scenarios {
  with_files(rig_file, show_file, () => {
    expect run_command("rig show --rate 1") == CommandResult { stdout: passing_report }
    expect run_command("rig - --rate 1", input: "\u{feff}{show_file.replace("\n", "\r\n")}")
      == CommandResult { stdout: passing_report }
  })
}

test "a long report is printed once and in order, whichever core finishes first" {
  lines = List.filled_by(400, at => "scene {at},{at % 7},{at % 2 * 30}\n").join("")
  with Fs, Disk, FileInfo, FileControl = disk_with("scene,jaw,neck\n{lines}") {
    request = Request { joints: rig.read(rig_file), rate: 2.25, contents: full_contents }
    digest = reading.read(io.reader("show"), none, request).digest else panic("there are frames")
    expected = report_on(digest)
    expect expected.size > 2 * least_write_bytes
    with Stdout = FakeStdout.new() {
      simulate(only: [], () => print_report(Report(digest, 2.25)))
      expect Stdout.out == expected.bytes
    }
  }
}

test "the rate is required, and has to be above 0" with scenarios {
  with_files(rig_file, show_file, () => {
    expect run_command("rig show").exit_code == 2
    expect run_command("rig show --rate 0").stderr.contains("must be above 0")
  })
}

test "a report that's lost doesn't count as a pass" with scenarios {
  with_files(rig_file, show_file, () => {
    process = start_command("rig show --rate 1")
    process.close_output()
    expect process.wait_for_exit(1m) == 3
  })
}

// Runs the command on files that are oddly laid out, that it has to refuse, or that change.
import random
import sim
import server/scenarios { CommandResult, run_command, write_file }
import ./main { passing_report, refusal, with_files }
import ./samples { dragon_rig, heat_rig, heat_show, laid_out, rig_file, rig_header, show_file }

const numbered_rig = """
  {rig_header}
  1,0,3,0,0,2,8,120,1000000,50000
  2,0,3,0,0,2,8,120,1000000,50000
  """

// Runs the tool, and saves a file just before its nth file operation. Returns none if it has fewer.
fn run_with_save_at(operation: Int, path: Str, text: Str) -> CommandResult? {
  (outcome, saved) = sim.pause_at_file_operation(
    operation,
    1m,
    () => run_command("rig show --rate 1"),
    _ => write_file(path, text),
  )

  if saved is none { none } else { outcome }
}

// A file as it might be saved again: with a digit changed, added or removed, or a line.
fn edited(text: Str, edit rng: random.Rng) -> Text {
  digits = List.filled_by(text.size, at => at).filter(at => text[at].is_digit())
  at = digits[rng.below(digits.size)]
  match rng.below(5) {
    0 => "{text[..at]}{rng.below(10)}{text[at + 1..]}"
    1 => "{text[..at]}{rng.below(10)}{text[at..]}"
    2 => "{text[..at]}{text[at + 1..]}"
    3 => "{text}\n{text.cut_last('\n').1 else ""}"
    else => text.cut_last('\n').0
  }
}

test "blank lines, and spaces around quotes, are ignored in both files" with scenarios {
  (path, text) = each<(Text, Text)>(
    ("show", "\n{show_file}"),
    ("show", show_file.replace("scene,jaw", "scene, \"jaw\"")),
    ("rig", "{rig_file}\n  \n"),
    ("rig", rig_file.replace("jaw,", "\"jaw\" ,")),
  )

  with_files(rig_file, show_file, () => {
    write_file(path, text)
    expect run_command("rig show --rate 1") == CommandResult { stdout: passing_report }
  })
}

test "columns may be in any order, and numbers spelled in any exact way" with scenarios {
  rig_text = "\u{feff}service_reversals,service_deg,joint,inertia_kgm2,friction_nm,load_nm,"
    + "rest_load_nm,continuous_nm,peak_nm,peak_deg_per_s\r\n"
    + "50000,1000000, \"neck\" ,40,8,6,3,12,60,90\r\n\r\n"
    + "50000,1000000,jaw,0, 3 ,0,0,1.6,8,120\r\n"
  input = "\u{feff}scene, jaw ,\"neck\"\r\n\"sleeps, snoring\",0,0.000\r\n\r\n"
    + " \"sleeps, snoring\" ,.125,1.5\r\nroar,\"10\",4.0000\r\n"
    + " roar , -2.5 ,1.500\r\nroar,0,0"
  stdout = """
    PASS: rest 8 s between shows, for up to 240.00 shows an hour.
    The show lasts 7.000 s.
    Service is first due on neck, after 25000 shows.

    joint  peak deg/s       peak Nm        RMS Nm  travel deg  reversals  rest s  shows to service
    neck     2.5 (3%)  15.048 (26%)   9.227 (77%)         8.0          2       0             25000
    jaw    12.5 (11%)   3.000 (38%)  2.268 (142%)        25.0          2       8             25000

    most wear        joint  starts s           by  plays to service
    roar             jaw       2.000  2 reversals             25000
    sleeps, snoring  neck      0.000   1 reversal             50000

    """

  with_files(rig_text, "", () => {
    expect run_command("rig - --rate 1 --top 2", input: input) == CommandResult { stdout }
  })
}

test "a file's layout changes no report, and a bad line keeps its number" (seed: u64)
    with scenarios {
  var rng = random.new(seed)
  (rig_text, show_text) = (laid_out(rig_file, edit rng), laid_out(show_file, edit rng))
  (good, bad) = [("scene", "act"), ("90", "9x")][rng.below(2)]
  bad_line = 1 + show_text.cut_text(good).0.count("\n")
  with_files(rig_file, show_file, () => {
    write_file("rig", rig_text)
    write_file("show", show_text)
    expect run_command("rig show --rate 1") == CommandResult { stdout: passing_report }
    expect run_command("rig - --rate 1", input: show_text.replace(good, bad)).stderr
      .ends_with(", on line {bad_line}\n")
  })
}

test "input that can't be read is refused, with no report" with scenarios {
  with_files(rig_file, show_file, () => {
    expect run_command("none show --rate 1") == refusal("\"none\": no such file or folder")
    expect run_command("rig none --rate 1") == refusal("\"none\": no such file or folder")
    expect run_command("rig rig --rate 1")
      == refusal("rig: the first column must be scene, on line 1")
    expect run_command("show show --rate 1").stderr.starts_with("dutycheck: show: joint: ")
    expect run_command("rig - --rate 1", input: each("", "scene,jaw,neck\n"))
      == refusal("-: there are no frames")
    expect run_command("rig - --rate 1", input: "{show_file}\n\nbow,1")
      == refusal("-: expected 3 cells, but found 2, on line 9")
    expect run_command("rig - --rate 1", input: "scene,jaw,neck\nbow,x,0") == refusal(
      "-: jaw must be -500000 to 500000 degrees, with at most 3 decimal places, on line 2"
    )
  })
}

test "a row with no scene name is refused" with scenarios {
  with_files(dragon_rig, "scene,neck,jaw\nwakes,0,0\n\n,1,0\nwakes,0,0\n", () => {
    expect run_command("rig show --rate 1") == refusal("show: the scene has no name, on line 4")
  })
}

test "a show that leaves out a joint is refused" with scenarios {
  with_files(dragon_rig, "scene,neck\nwakes,0\nwakes,1\n", () => {
    expect run_command("rig show --rate 1") == refusal("show: there's no column for jaw, on line 1")
  })
}

test "a mistyped thermal_s heading is refused, and never passes a short rest" with scenarios {
  (heading, column) =
    each(("Thermal_s", "\"Thermal_s\""), ("thermal", "\"thermal\""), ("tau", "\"tau\""), ("", "11"))

  with_files(heat_rig.replace("thermal_s", heading), heat_show, () => {
    expect run_command("rig show --rate 1 --rest 6") == refusal(
      "rig: column {column} is unknown, and there's no thermal_s column. If it has time constants, "
        + "rename it thermal_s. If not, add an empty thermal_s column"
    )
  })
}

test "an unknown column is ignored if it's empty, or if the rig has a thermal_s" with scenarios {
  (others, is_refused) = each(
    ([",notes,thermal_s", ",new belt,", ",spare 4471,"], false),
    ([",notes,", ",,", ", ,"], false),
    ([",notes,tau_seconds", ",,", ",,45"], true),
  )

  lines = rig_file.lines()
  with_files(List.filled_by(3, at => "{lines[at]}{others[at]}\n").join(""), show_file, () => {
    outcome = run_command("rig show --rate 1")
    if is_refused {
      expect outcome.exit_code == 2 and outcome.stdout.is_empty()
      expect outcome.stderr.contains("column \"tau_seconds\" is unknown")
    } else {
      expect outcome == CommandResult { stdout: passing_report }
    }
  })
}

test "a second header is refused, even if the joints are numbered" with scenarios {
  header = each("scene,1,2", "\u{feff}scene,2,1")
  show_text = "scene,1,2\na,0,0\na,4,0\na,0,0\n{header}\nb,0,0\nb,0,6\nb,0,0\n"
  skip = each("", "--skip b", "--skip scene")
  with_files(numbered_rig, show_text, () => {
    expect run_command("rig show --rate 1 {skip}")
      == refusal("show: the header is repeated, on line 5")
    expect run_command("rig - --rate 1 {skip}", input: show_text)
      == refusal("-: the header is repeated, on line 5")
  })
}

test "a row that only looks like the header is a frame" with scenarios {
  stdout = """
    PASS: rest 2 s between shows, for up to 400.00 shows an hour.
    The show lasts 7.000 s.
    Service is first due on 2, after 12500 shows.

    joint  peak deg/s      peak Nm        RMS Nm  travel deg  reversals  rest s  shows to service
    1        1.0 (1%)  3.000 (38%)   1.604 (81%)         2.0          2       0             25000
    2        2.0 (2%)  3.000 (38%)  2.268 (114%)         6.0          4       2             12500

    most wear  joint  starts s           by  plays to service
    scene      2         0.000  2 reversals             25000
    b          2         3.000  2 reversals             25000

    """

  with_files(numbered_rig, "scene,1,2\nscene,0,0\nscene,1.0,2\nscene,1,1\nb,1,2\nb,0,0\n", () => {
    expect run_command("rig show --rate 1") == CommandResult { stdout }
  })
}

test "a show that gains a scene while it's being read is refused" with scenarios {
  with_files(rig_file, show_file, () => {
    var last = 1
    while run_with_save_at(last + 1, "show", show_file) is not none { last += 1 }

    expect run_with_save_at(last, "show", "{show_file}\nlunge,0,500")
      == refusal("\"show\": it has changed since it was read")
  })
}

test "a file that's saved at any point in a run never gets a report on part of it" (seed: u64)
    with scenarios {
  var rng = random.new(seed)
  (path, original) = if rng.below(2) == 0 { ("rig", rig_file) } else { ("show", show_file) }
  saved = edited(original, edit rng)
  with_files(rig_file, show_file, () => {
    write_file(path, saved)
    expected = run_command("rig show --rate 1")
    for operation in 1..100 {
      write_file(path, original)
      outcome = run_with_save_at(operation, path, saved) else return

      // The rig is read first, so a save may come too late for it.
      is_too_late = path == "rig" and outcome == CommandResult { stdout: passing_report }
      is_refused = outcome.exit_code == 2 and outcome.stdout.is_empty()
      expect outcome == expected or is_too_late or is_refused
    }

    panic("a run has fewer file operations than that")
  })
}

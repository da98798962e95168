// The command: reads the rig and the show, and prints the report.
import cli
import io
import streams
import system
import ./motor { Motor, Rate }
import ./report { Report }
import ./rig { Joint }
import ./rows { BadLine }
import ./show { Scene, Show }

// Totals the heating, travel and reversals that a show demands of each animatronic joint, and finds
// how often it can safely repeat. Exits with 0 if the show passes, 1 if it fails, 2 for input that
// can't be read, and 3 if the report was lost.
data Options {
  rig: cli.File,         // a CSV file of each joint's load figures and ratings
  show: cli.FileOrDash,  // a CSV file of each frame's scene and angles, or -
  rate: Rate,            // the show's frames per second
  top: Size = 5,         // list the N scenes that cause most wear
  scenes: Bool,          // list every joint's figures in every scene
}

Options is cli.Cli {
  rig as "RIG", show as "SHOW", rate as "--rate HZ", top as "--top N"
}

// Holds the message for the user.
data BadInput { message: Text }

fn read_rig(file: cli.File) -> List<Joint> {
  rig.read(io.reader(file.path()).read_all()) catch e {
    fail match e {
      rig.BadRig(bad) => BadInput { message: "{file}: {bad.message}" }
      io.Error(reason) => BadInput { message: "{reason}" }
    }
  }
}

// Reads the show a batch of lines at a time, so that only its totals are kept in memory.
fn measure(take input: io.Reader, joints: [Joint], rate: Rate) -> List<Scene>? {
  columns = rows.read_header(try input.read_line(), joints)
  names = columns.map(at => joints[at].name)
  var show = Show(joints.map(joint => Motor(joint, rate)), columns)
  var lines = streams.LineReader.new_batching(system.no_limit), lines_done = 1
  while lines.next(() => input.next()) catch streams.LineTooLong(_) { panic("there's no limit") } {
    batch = rows.read_batch(lines.line_with_ending(), names) catch e {
      fail BadLine { ..e, line: lines_done + e.line }
    }

    show.add(batch)
    lines_done += batch.lines
  }

  show.finish()
}

fn check_show(options: Options) -> Report {
  joints = read_rig(options.rig)
  scenes = measure(io.reader_or_stdin(options.show.path()), joints, options.rate) catch e {
    fail match e {
      BadLine(bad) => BadInput { message: "{options.show}: {bad.message}, on line {bad.line}" }
      io.Error(reason) => BadInput { message: "{reason}" }
    }
  }

  Report(joints, options.rate, scenes
    else fail BadInput { message: "{options.show}: there are no frames" })
}

fn main() -> u8 {
  options = cli.read<Options>("dutycheck") catch e { return cli.report(e) }
  outcome = check_show(options) catch e {
    return io.report(2, "dutycheck: {system.unquoted_line(e.message)}")
  }

  io.write_stdout(outcome.text(options.top, options.scenes)) catch e {
    return io.report(3, "dutycheck: the report was lost: {e}")
  }

  if outcome.rest is none { 1 } else { 0 }
}

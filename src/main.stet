// The command: reads the rig and the show, and prints the report.
import cli
import cores
import io
import streams
import system
import ./motor { Motor, Rate }
import ./report { Report }
import ./rig { Joint }
import ./rows { BadLine, RowReader }
import ./show { Scene, Show, Stretch, Wiring }

// Totals the heating, travel and reversals that a show demands of each animatronic joint, and finds
// how often it can safely repeat. Exits with 0 if the show passes, 1 if it fails, 2 for input that
// can't be read, and 3 if the report was lost.
data Options {
  rig: cli.File,         // a CSV file of each joint's load figures and ratings
  show: cli.FileOrDash,  // a CSV file of each frame's scene and angles, or -
  rate: Rate,            // the show's frames per second
  top: Size = 5,         // list the N scenes that cause most wear
  scenes: Bool,          // list every joint's figures in every scene
}

Options is cli.Cli {
  rig as "RIG", show as "SHOW", rate as "--rate HZ", top as "--top N"
}

// Holds the message for the user.
data BadInput { message: Text }

fn read_rig(file: cli.File) -> List<Joint> {
  rig.read(io.reader(file.path()).read_all()) catch e {
    fail match e {
      rig.BadRig(bad) => BadInput { message: "{file}: {bad.message}" }
      io.Error(reason) => BadInput { message: "{reason}" }
    }
  }
}

// The lines of a show that are still to be read.
type Source { input: io.Reader, lines: streams.LineReader }

// Some whole lines, and how many came before them in the file.
data Piece { bytes: List<u8>, lines_before: Size }

fn Source.next(edit self) -> Piece? {
  lines_before = 1 + @lines.number  // The header was read before the LineReader began.
  has_more = @lines.next(() => @input.next()) catch streams.LineTooLong(_) {
    panic("lines have no limit")
  }

  if has_more {
    Piece { bytes: @lines.take_line_with_ending(), lines_before }
  } else {
    none
  }
}

// Measures pieces of the show on every core, and joins them in order. Only the scenes' totals are
// kept. Returns none if there are no frames.
fn measure(
  take input: io.Reader,
  joints: [Joint],
  rate: Rate,
  piece_bytes: Size = 1 << 20,
) -> List<Scene>? {
  columns = rows.read_header(try input.read_line(), joints)
  names = columns.map(at => joints[at].name)
  wiring = Wiring(joints.map(joint => Motor(joint, rate)), columns)
  (measured, _) = cores.fold_stream(
    Source { input, lines: streams.LineReader.new_batching(system.no_limit, piece_bytes) },
    Source.next,
    :in_order,
    Show(wiring),
    piece => {
      var reader = RowReader(names, piece.bytes.size), stretch = Stretch()
      reader.read(piece.bytes, run => stretch.add(wiring, run)) catch e {
        fail BadLine { ..e, line: piece.lines_before + e.line }
      }

      reader.flush(run => stretch.add(wiring, run))
      stretch
    },
    (edit so_far, take stretch) => so_far.add(stretch),
  )

  measured.finish()
}

fn check_show(options: Options) -> Report {
  joints = read_rig(options.rig)
  measured = measure(io.reader_or_stdin(options.show.path()), joints, options.rate) catch e {
    fail match e {
      BadLine(bad) => BadInput { message: "{options.show}: {bad.message}, on line {bad.line}" }
      io.Error(reason) => BadInput { message: "{reason}" }
    }
  }

  scenes = measured else fail BadInput { message: "{options.show}: there are no frames" }
  Report(joints, options.rate, scenes)
}

fn main() -> u8 {
  options = cli.read<Options>("dutycheck") catch e { return cli.report(e) }
  outcome = check_show(options) catch e {
    return io.report(2, "dutycheck: {system.unquoted_line(e.message)}")
  }

  io.write_stdout(outcome.text(options.top, options.scenes)) catch e {
    return io.report(3, "dutycheck: the report was lost: {e}")
  }

  if outcome.rest is none { 1 } else { 0 }
}

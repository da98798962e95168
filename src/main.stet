// The command: reads the rig and the show, and prints the report.
import big { Nat }
import cli
import cores
import io
import system
import ./digest { Contents }
import ./motor { Rate }
import ./reading { Reading, Request }
import ./report { Report }
import ./rig { Joint }
import ./rows { BadLine }

// Totals the heating, travel and reversals that a show demands of each animatronic joint, and finds
// how often it can safely repeat. Exits with 0 if the show passes, 1 if it fails, 2 for input that
// can't be read, and 3 if the report was lost.
data Options {
  rig: cli.File,            // a CSV file of each joint's load figures and ratings
  show: cli.FileOrDash,     // a CSV file of each frame's scene and angles, or -
  rate: Rate,               // the show's frames per second
  rest: Nat?,               // check a planned rest between shows, in whole seconds
  skip: List<cli.AnyText>,  // leave out every scene with this name
  top: Size = 5,            // list the N scenes that cause most wear
  scenes: Bool,             // list every joint's figures in every scene
}

Options is cli.Cli {
  rig as "RIG",
  show as "SHOW",
  rate as "--rate HZ",
  rest as "--rest S",
  skip as "--skip SCENE",
  top as "--top N"
}

// Holds the message for the user.
data BadInput { message: Text }

// Refuses a file that changes while `read` runs, as that may have got only part of it, or a mix of
// two versions. A pipe's time changes with every write, so it isn't checked.
fn read_unchanged<T, E>(
  name: Str,
  stat: fn() -> io.Stat? fails io.Error,
  read: fn() -> T fails E,
) -> T fails E | io.Error {
  before = stat()
  contents = read()
  if before?.kind == :file and stat() != before { fail io.Error { path: name, reason: :changed } }
  contents
}

fn read_whole(path: Path) -> List<u8> {
  file = io.open(path)
  read_unchanged(file.name, () => file.stat(), () => file.read_all())
}

fn read_rig(file: cli.File) -> List<Joint> {
  rig.read(read_whole(file.path())) catch e {
    fail match e {
      rig.BadRig(bad) => BadInput { message: "{file}: {bad.message}" }
      io.Error(reason) => BadInput { message: "{reason}" }
    }
  }
}

fn read_show(show: cli.FileOrDash, request: Request) -> Reading {
  open_and_read(show.path(), request) catch e {
    fail match e {
      BadLine(bad) => BadInput { message: "{show}: {bad.message}, on line {bad.line}" }
      io.Error(reason) => BadInput { message: "{reason}" }
    }
  }
}

// With no path, the show is on standard input.
fn open_and_read(show_path: Path?, request: Request) -> Reading {
  file = if show_path is some(path) { io.open(path) } else { io.open_stdin() }
  if file is some(open) {
    read_unchanged(open.name, () => open.stat(), () => reading.read(open.reader(), file, request))
  } else {
    // This may still be a file, if it's been partly read or is open for writing too.
    read_unchanged(
      "standard input",
      () => io.stat("/dev/stdin"),
      () => reading.read(io.stdin(), none, request),
    )
  }
}

fn check_show(options: Options) -> Report {
  // There's no report unless some frames were skipped under each name that was given.
  claim if succeeds {
    every name in options.skip {
      any scene in result.skipped { scene.name == name.text() and scene.frames > 0 }
    }
  }

  request = Request {
    joints: read_rig(options.rig),
    rate: options.rate,
    contents: Contents { top: options.top, every_scene: options.scenes },
    skip: Set.of(options.skip.map(name => name.text())),
  }

  reading = read_show(options.show, request)
  skipped = reading.skipped.list(request.skip) catch e {
    fail BadInput { message: "{options.show}: there's no scene \"{e.name}\" to skip" }
  }

  digest = reading.digest else {
    problem = if options.skip.is_empty() { "there are no frames" } else { "can't skip every scene" }
    fail BadInput { message: "{options.show}: {problem}" }
  }

  Report(digest, options.rate, options.rest.map(seconds => seconds.to_integer()), skipped)
}

// Less than this is gathered up, so that a short report is written all at once.
const least_write_bytes = 32 << 10

// Turns the report's sections into text on every core, and prints them in order.
fn print_report(outcome: Report) {
  unwritten = cores.fold(
    outcome.sections(),
    :in_order,
    List<u8>(),
    section => outcome.text_of(section),
    (edit gathered, take text) => {
      if gathered.is_empty() { gathered = text } else { gathered.append(text) }
      if gathered.size >= least_write_bytes { io.write_stdout(replace(edit gathered, [])) }
    },
  )

  if not unwritten.is_empty() { io.write_stdout(unwritten) }
}

fn main() -> u8 {
  options = cli.read<Options>("dutycheck") catch e { return cli.report(e) }
  outcome = check_show(options) catch e {
    return io.report(2, "dutycheck: {system.unquoted_line(e.message)}")
  }

  print_report(outcome) catch e { return io.report(3, "dutycheck: the report was lost: {e}") }

  if outcome.passes() { 0 } else { 1 }
}

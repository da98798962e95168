// Reads a whole show. Its pieces are measured on every core, and then joined in order.
import cores
import io
import ./digest { Contents, Digest }
import ./excerpt { Excerpt }
import ./motion { repeated_frames, tally_of }
import ./motor { Motor, Rate }
import ./pieces
import ./rig { Joint }
import ./rows { BadLine, RowReader, Run, is_one_each }
import ./show { Show, Stretch, Wiring, frames_in, tally_in }
import ./skips { SkipCounts }

// What to read a show for. `skip` has the names of the scenes that aren't played.
pub data Request {
  joints: List<Joint>,
  rate: Rate,
  contents: Contents,
  skip: Set<Text> = Set(),
  sizes: Sizes = Sizes {},
}

// `digest` is none if no frames are played.
pub data Reading { digest: Digest? = none, skipped: SkipCounts = SkipCounts() }

// `file` is what `input` reads, if it's a file. Each core then reads its own pieces from that.
pub fn read(take input: io.Reader, file: io.File?, request: Request) -> Reading {
  header = read_header(edit input, request.joints) else return Reading {}
  meter = Meter(request, header.columns)
  start = Progress(request, meter.wiring, header.lines)
  sizes = request.sizes

  // With no time constants there's no heat to stop for, so there's only one round.
  round_pieces = if meter.empty_excerpt.has_joints() { sizes.round_pieces } else { Size.largest() }
  progress = if file is some(open) and input.size() is some(size) and input.position() < size {
    ranges = pieces.ranges(input.position(), size, sizes.range_for(size))
    start.add_in_rounds(
      round_pieces,
      ranges.reversed(),
      (edit left) => left.pop(),
      range => {
        meter.measure(range.end - range.start, add => {
          _ = range.read(open, sizes.chunk_bytes, add)
        })
      },
    )
  } else {
    start.add_in_rounds(
      round_pieces,
      input,
      (edit stream) => pieces.next_lines(edit stream, sizes.stream_bytes),
      lines => meter.measure(lines.size, add => add(lines)),
    )
  }

  Reading { skipped: progress.skipped, digest: progress.finish() }
}

// `columns` has the position in the rig of each column's joint. `lines` counts the header and any
// blank lines before it.
data Header { columns: List<Size>, lines: Size }

// Returns none if every line is blank.
fn read_header(edit input: io.Reader, joints: [Joint]) -> Header? {
  claim if succeeds and result is some(header) { is_one_each(header.columns) }

  var line = List<u8>(), lines: Size = 0
  while rows.is_blank(line) {
    line = try input.read_line()
    lines += 1
  }

  Header { columns: rows.read_header(line, lines, joints.map(joint => joint.name)), lines }
}

// Four pieces for each core may be waiting to be joined. A piece of one-frame scenes takes up to
// about a hundred times its bytes, so pieces are no larger than speed needs.
pub data Sizes {
  range_bytes: Size = 1 << 20,     // the most of a file that a core takes at a time
  chunk_bytes: Size = 128 << 10,   // how much of that it holds in memory
  stream_bytes: Size = 256 << 10,  // how much of a pipe it takes
  round_pieces: Size = 16,         // how many pieces' angles may wait for their heat to be followed
}

// A small file gets smaller ranges, so that there are enough to keep every core busy.
fn Sizes.range_for(self, file_size: Size) -> Size {
  min(@range_bytes, max(file_size / 64, 2 * @chunk_bytes))
}

expect [100, 32 << 20, 5 << 30].map(size => Sizes {}.range_for(size))
  == [256 << 10, 512 << 10, 1 << 20]

// A bad line is held here, as its number isn't known until the pieces before it have been counted.
data Measured {
  stretch: Stretch,
  excerpt: Excerpt,
  skipped: SkipCounts = SkipCounts(),
  lines: Size = 0,
  bad_line: BadLine? = none,
}

// A skipped scene's frames are only counted, so all that follows sees a show without those rows.
fn Measured.add(edit self, wiring: Wiring, skip: Set<Text>, run: Run) {
  // Nothing of a skipped scene reaches a joint's totals or its heat, and no other angle is lost.
  claim if skip.has(run.scene) {
    identical(@stretch, old @stretch) and identical(@excerpt, old @excerpt)
  } else {
    every column, joint in wiring.columns {
      @stretch.angles(joint) == (old @stretch).angles(joint) + run.column(column)
    }
  }

  claim every name: Text {
    @skipped.frames_of(name)
      == (old @skipped).frames_of(name)
        + if name == run.scene and skip.has(name) { run.frames } else { 0 }
  }

  if skip.has(run.scene) {
    @skipped.add(run.scene, run.frames)
  } else {
    @stretch.add(wiring, run)
    @excerpt.add(run)
  }
}

// All that a core needs to measure any piece. `names` has the name of the joint in each column.
data Meter { names: List<Text>, wiring: Wiring, skip: Set<Text>, empty_excerpt: Excerpt }

fn Meter.new(request: Request, columns: [Size]) -> Meter {
  proved require is_one_each(columns)

  Meter {
    names: columns.map(at => request.joints[at].name),
    wiring: Wiring(request.joints.map(joint => Motor(joint, request.rate)), columns),
    skip: request.skip,
    empty_excerpt: Excerpt(request.joints, columns),
  }
}

// `read_piece` passes whole lines to the function that it's given, about `bytes` of them in all.
fn Meter.measure(
  self,
  bytes: Size,
  read_piece: fn(fn([u8]) fails BadLine | io.Error) fails BadLine | io.Error,
) -> Measured {
  var reader = RowReader(copy @names, bytes)
  var piece = Measured { stretch: Stretch(@wiring), excerpt: @empty_excerpt }
  read_piece(
    lines => reader.read(lines, run => piece.add(@wiring, @skip, run))
  ) catch BadLine(bad) {
    return Measured { ..piece, lines: reader.lines, bad_line: bad }
  }

  reader.flush(run => piece.add(@wiring, @skip, run))
  Measured { ..piece, lines: reader.lines }
}

// The pieces that have been joined so far. `lines` counts theirs, and those up to the header.
// `excerpts` has those whose heat is still to be followed.
type Progress {
  show: Show,
  digest: Digest,
  lines: Size,
  excerpts: List<Excerpt> = [],
  skipped: SkipCounts = SkipCounts(),
}
  // The digest has each scene that the show has released, once.
  claim @digest.totals.size == @show.angles.size and @digest.frames == frames_in(@show.released)
  claim every joint, totals in @digest.totals { totals.tally() == tally_in(@show.released, joint) }

fn Progress.new(request: Request, wiring: Wiring, header_lines: Size) -> Progress {
  require wiring.columns.size == request.joints.size

  digest = Digest(request.joints, request.rate, request.contents)
  Progress { show: Show(wiring), digest, lines: header_lines }
}

// Takes every piece from `source` with `next`, measures them on every core, and adds them in order.
// Each joint's heat has to be followed in order too, but the joints can share the cores. So reading
// stops for that after each round of pieces.
fn Progress.add_in_rounds<Source: Owned, Piece: Owned>(
  take self,
  round_pieces: Size,
  take source: Source,
  next: concurrent fn(edit Source) -> Piece? fails BadLine | io.Error,
  measure: concurrent fn(take Piece) -> Measured fails BadLine | io.Error,
) -> Progress {
  var progress = self, round = Round { source }
  while not round.is_last {
    round.pieces_left = round_pieces
    (progress, round) = cores.fold_stream(
      round,
      (edit current) => current.next_piece(next),
      :in_order,
      progress,
      measure,
      Progress.add,
    )

    progress.follow_heat()
  }

  progress
}

fn Progress.add(edit self, take piece: Measured) {
  claim succeeds == (piece.bad_line is none)
  claim @digest.joints == old @digest.joints
  claim if succeeds {
    every joint, angles in @show.angles {
      angles == (old @show.angles)[joint] + piece.stretch.angles(joint)
    }
  }

  claim if succeeds {
    every name: Text {
      @skipped.frames_of(name) == (old @skipped).frames_of(name) + piece.skipped.frames_of(name)
    }
  }

  if piece.bad_line is some(bad) { fail BadLine { ..bad, line: @lines + bad.line } }
  @lines += piece.lines
  @skipped.add_all(piece.skipped)
  if piece.excerpt.has_joints() { @excerpts.push(take piece.excerpt) }
  @show.add(take piece.stretch)
  finished = @show.take_finished()
  @digest.add_all(finished)
  prove every joint, totals in @digest.totals {
    totals.tally() == tally_in(@show.released, joint)
  } by {
    show.scenes_join(old @show.released, finished, joint)
  }
}

fn Progress.follow_heat(edit self) {
  claim @excerpts.is_empty()

  @digest.follow_heat(@excerpts)
  @excerpts.clear()
}

fn Progress.finish(take self) -> Digest? {
  require @excerpts.is_empty()
  claim every angles in @show.angles { angles.is_empty() == (result is none) }

  // Each joint's totals are those of a performance of all its angles, followed a frame at a time.
  claim if result is some(whole) {
    whole.joints == @digest.joints and every joint, angles in @show.angles {
      whole.totals[joint].tally() == tally_of(repeated_frames(angles))
        and whole.frames == angles.size + 2
    }
  }

  Progress { show, digest, .. } = take self
  var whole = digest
  whole.add_all(try show.finish())
  whole.finish()
  whole
}

// Gives out a limited number of a source's pieces. `is_last` says that the source has ended.
type Round<Source> { source: Source, pieces_left: Size = 0, is_last: Bool = false }

fn Round.next_piece<Source, Piece, E>(edit self, next: fn(edit Source) -> Piece? fails E) -> Piece?
    fails E {
  if @pieces_left == 0 { return none }
  @pieces_left -= 1
  piece = next(edit @source)
  @is_last = piece is none
  piece
}

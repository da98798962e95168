// Cuts a show's lines into pieces that different cores can read.
part pieces_model

import io
import system

// The lines that start from `start` up to `end`, in a file of `file_size` bytes. A header comes
// before them, so `start` isn't 0.
pub data Range { start: Size, end: Size, file_size: Size } where 0 < start <= end <= file_size

pub fn ranges(start: Size, file_size: Size, piece_bytes: Size) -> List<Range> {
  require 0 < start <= file_size, piece_bytes > 0
  claim are_end_to_end(result, start, file_size)

  List.filled_by((file_size - start).ceil_div(piece_bytes), number => {
    from = start + number * piece_bytes
    Range { start: from, end: min(from + piece_bytes, file_size), file_size }
  })
}

// This much is read beyond a range, in the hope that its last line ends there.
const overlap_bytes = 4096

// Passes the range's lines to `add`, about `chunk_bytes` at a time. The start of a line that a
// chunk cuts off is read again with the next. The result, which is only for proofs, lists what was
// passed.
pub fn Range.read<E>(
  self,
  file: io.File,
  chunk_bytes: Size,
  add: fn([u8]) fails E | io.Error,
) -> ProofOnly<List<List<u8>>> fails E | io.Error {
  require chunk_bytes > 0
  claim never uses files except [files.read, add]

  // If the file doesn't change meanwhile, `add` gets exactly the range's lines, and whole ones.
  claim every text: List<u8> {
    if succeeds and text.size == @file_size and io.holds(file.name, text) {
      are_cut_from(result, text, next_start(text, @start), next_start(text, @end))
    }
  }

  // The byte before the range is the newline that would start a line at its first byte.
  var buffer = List<u8>(), at = @start - 1, has_started = false, least_bytes: Size = 0
  var passed: ProofOnly<List<List<u8>>> = proof_only([])
  while at < @end {
    invariant every text: List<u8> {
      if text.size == @file_size and io.holds(file.name, text) {
        @has_reached(text, at, has_started, passed)
      }
    }

    size = min(max(min(chunk_bytes, @end - at + overlap_bytes), least_bytes), @file_size - at)
    buffer.grow_to(size, 0)
    if file.read_at(at, edit buffer[..size]) < size { fail file.error(:changed) }

    chunk = buffer[..size]
    (from, upto) = @cut(chunk, at, edit has_started)
    if from < upto { pass_on(chunk[from..upto], edit passed, add) }

    least_bytes = if upto == 0 { 2 * size } else { 0 }
    at += upto
  }

  passed
}

// Returns where the range's whole lines start and end, in a chunk that was read from `at`.
fn Range.cut(self, chunk: [u8], at: Size, edit has_started: Bool) -> (Size, Size) {
  require at < @end, chunk.size > 0
  claim result.0 <= result.1 <= chunk.size
  claim every text: List<u8> {
    if text.size == @file_size
        and appears_at(text, chunk, at)
        and @is_at(text, at, old has_started) {
      @is_cut(text, at, old has_started, at + result.0, at + result.1, has_started)
    }
  }

  from = if has_started { 0 } else { min(chunk.find_or_end('\n') + 1, chunk.size) }
  has_started = has_started or chunk[from - 1] == '\n'
  is_last = at + chunk.size == @file_size
  (from, max(from, whole_lines(chunk, @end - at, is_last)))
}

// Range.read only calls `add` through this, so that its proof knows what `add` was given.
inline fn pass_on<E>(lines: [u8], edit passed: ProofOnly<List<List<u8>>>, add: fn([u8]) fails E)
    fails E {
  claim passed == old passed + [lines]

  passed = proof_only(passed + [lines])
  add(lines)
}

// Where the last whole line ends, of those that start in a chunk's first `wanted` bytes.
fn whole_lines(chunk: [u8], wanted: Size, is_last: Bool) -> Size {
  require wanted > 0
  claim result <= chunk.size
  claim result == 0 or chunk[result - 1] == '\n' or (is_last and result == chunk.size)
  claim every at in wanted - 1..result - 1 { chunk[at] != '\n' }
  claim if result == 0 { not chunk.has('\n') }

  if wanted <= chunk.size and chunk[wanted - 1..].find('\n') is some(at) { return wanted + at }
  if is_last { chunk.size } else { (chunk.find_last('\n') else -1) + 1 }
}

// Takes about `piece_bytes` of whole lines from a stream, such as a pipe. Returns none at its end.
pub fn next_lines(edit input: io.Reader, piece_bytes: Size) -> List<u8>? {
  claim never uses files except [files.read]
  claim every text: List<u8> {
    if succeeds
        and input.end == system.no_limit
        and (old input).position() <= text.size
        and io.holds(input.name, text) {
      input.position() <= text.size
        and (result else []) == text[(old input).position()..input.position()]
        and (input.position() == text.size or (result is some(lines) and lines.last() == '\n'))
    }
  }

  var lines = List<u8>()
  while input.fill(1) > 0 {
    invariant input.name == (old input).name and input.end == (old input).end
    invariant input.position() == (old input).position() + lines.size
    invariant every text: List<u8> {
      if input.end == system.no_limit
          and (old input).position() <= text.size
          and io.holds(input.name, text) {
        input.position() <= text.size and lines == text[(old input).position()..input.position()]
      }
    }

    more = input.buffered()
    last = if lines.size + more.size >= piece_bytes { more.find_last('\n') } else { none }
    size = if last is some(at) { at + 1 } else { more.size }
    if lines.is_empty() and last is none { lines.reserve(piece_bytes + (1 << 16)) }
    lines.extend(more[..size])
    input.skip(size)
    if last is not none { break }
  }

  if lines.is_empty() { none } else { lines }
}

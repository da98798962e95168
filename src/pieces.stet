// Cuts a show's lines into pieces that different cores can read.
import io

// The lines that start from `start` up to `end`, in a file of `file_size` bytes. A header comes
// before them, so `start` isn't 0.
pub data Range { start: Size, end: Size, file_size: Size } where 0 < start <= end <= file_size

pub fn ranges(start: Size, file_size: Size, piece_bytes: Size) -> List<Range> {
  require 0 < start <= file_size, piece_bytes > 0

  List.filled_by((file_size - start).ceil_div(piece_bytes), number => {
    from = start + number * piece_bytes
    Range { start: from, end: min(from + piece_bytes, file_size), file_size }
  })
}

// This much is read beyond a range, in the hope that its last line ends there.
const overlap_bytes = 4096

// Passes the range's lines to `add`, about `chunk_bytes` at a time. The start of a line that a
// chunk cuts off is read again with the next.
pub fn Range.read<E>(self, file: io.File, chunk_bytes: Size, add: fn([u8]) fails E | io.Error)
    fails E | io.Error {
  require chunk_bytes > 0

  // The byte before the range is the newline that would start a line at its first byte.
  var buffer = List<u8>(), at = @start - 1, has_started = false, least_bytes: Size = 0
  while at < @end {
    size = min(max(min(chunk_bytes, @end - at + overlap_bytes), least_bytes), @file_size - at)
    buffer.grow_to(size, 0)
    if file.read_at(at, edit buffer[..size]) < size { fail file.error(:busy) }  // It has shrunk.

    chunk = buffer[..size]
    from = if has_started { 0 } else { min(chunk.find_or_end('\n') + 1, size) }
    has_started = has_started or chunk[from - 1] == '\n'
    upto = max(from, whole_lines(chunk, @end - at, is_last: at + size == @file_size))
    if from < upto { add(chunk[from..upto]) }
    least_bytes = if upto == 0 { 2 * size } else { 0 }
    at += upto
  }
}

// Where the last whole line ends, of those that start in a chunk's first `wanted` bytes.
fn whole_lines(chunk: [u8], wanted: Size, is_last: Bool) -> Size {
  require wanted > 0

  if wanted <= chunk.size and chunk[wanted - 1..].find('\n') is some(at) { return wanted + at }
  if is_last { chunk.size } else { (chunk.find_last('\n') else -1) + 1 }
}

// Takes about `piece_bytes` of whole lines from a stream, such as a pipe. Returns none at its end.
pub fn next_lines(edit input: io.Reader, piece_bytes: Size) -> List<u8>? {
  var lines = List<u8>()
  while input.fill(1) > 0 {
    more = input.buffered()
    last = if lines.size + more.size >= piece_bytes { more.find_last('\n') } else { none }
    size = if last is some(at) { at + 1 } else { more.size }
    if lines.is_empty() and last is none { lines.reserve(piece_bytes + (1 << 16)) }
    lines.extend(more[..size])
    input.skip(size)
    if last is not none { break }
  }

  if lines.is_empty() { none } else { lines }
}

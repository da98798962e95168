import system { FakeDisk }

with Fs, Disk, FileInfo, FileControl = FakeDisk.new()

const header = "header\n"

// Saves a file with lines of these sizes, and returns what follows its header.
fn save_lines(sizes: [u8], last_line: Str) -> Text {
  body = sizes.first_items(20).map(size => "{"x".repeat(size % 40)}{size}\n").join("") + last_line
  io.save("show", header + body)
  body
}

fn expect_whole_lines(pieces: [List<u8>], body: Str) {
  expect pieces.join([]) == body.bytes
  for piece in pieces.first_items(max(pieces.size - 1, 0)) { expect piece.ends_with("\n") }
}

test "ranges give each line once" (sizes: List<u8>, piece: u8, chunk: u8, is_cut_short: Bool) {
  body = save_lines(sizes, if is_cut_short { "end" } else { "" })
  file = io.open("show")
  var pieces = List<List<u8>>()
  for range in ranges(header.size, file.size(), 1 + piece % 100) {
    _ = range.read(file, 1 + chunk % 100, lines => pieces.push(copy lines))
  }

  expect_whole_lines(pieces, body)
}

test "a line may be much longer than a range, a chunk or the overlap" {
  body = save_lines([1, 2], "{"y".repeat(3 * overlap_bytes)}\nend\n")
  file = io.open("show")
  chunk_bytes = each(100, 100_000)
  var pieces = List<List<u8>>()
  for range in ranges(header.size, file.size(), 1000) {
    _ = range.read(file, chunk_bytes, lines => pieces.push(copy lines))
  }

  expect_whole_lines(pieces, body)
}

test "a stream gives each line once" (sizes: List<u8>, piece: u16, is_cut_short: Bool) {
  body = save_lines(sizes, "{"y".repeat(piece)}\n{if is_cut_short { "end" } else { "" }}")
  var input = io.reader("show"), pieces = List<List<u8>>()
  input.skip(min(input.fill(header.size), header.size))
  while next_lines(edit input, 1 + piece % 5000) is some(lines) { pieces.push(lines) }
  expect_whole_lines(pieces, body)
}

test "a file that has shrunk is refused" {
  _ = save_lines([1, 2, 3], "")
  file = io.open("show")
  range = Range { start: header.size, end: file.size() + 1, file_size: file.size() + 1 }
  expect range.read(file, 100, _ => {}) fails io.Error { reason: :changed, .. }
}

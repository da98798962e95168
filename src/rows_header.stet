// Spots a header that's repeated among the rows, as when two shows have been joined.
part of rows

const byte_order_mark = "\u{feff}"

// Quick ways to tell most rows from the header, whatever the order of its names. `angle_sum` is
// what they'd add up to as a frame, and is none if they aren't all angles.
data HeaderSigns { fingerprint: u32, angle_sum: u32? }

fn HeaderSigns.new(names: [Text]) -> HeaderSigns {
  angles = names.filter_map(name => read_angle(name))
  HeaderSigns {
    fingerprint: fingerprint("scene,{names.join(",")}"),
    angle_sum: if angles.size == names.size {
      u32.wrap(angles.sum(angle => Int(angle)))
    } else {
      none
    },
  }
}

// Leaves out spaces, quotes and byte-order marks, which differ between ways of writing one row.
fn fingerprint(line: [u8]) -> u32 {
  var sum: u32 = 0
  for byte in line {
    weight = if '"' < byte < 0x80 { u32(byte) } else { 0 }
    sum = sum +% weight * weight * weight
  }

  sum
}

// Whether the line would be accepted as the first of the file.
fn RowReader.is_header(self, line: [u8]) -> Bool {
  if fingerprint(line) != @header.fingerprint { return false }
  unmarked = line.strip_prefix(byte_order_mark) else line
  _ = read_header(unmarked, 1, @names) catch BadLine(_) { return false }
  true
}

// A fast reader asks this of the lines that it has just stored after the run's frames, before it
// counts them. As a scene's name, the header's first cell may still have a byte-order mark.
inline fn RowReader.has_stored_header(self, lines: [u8], rows: Size) -> Bool {
  header_sum = @header.angle_sum else return false
  if not @run.scene.ends_with("scene") { return false }

  var sums = [u32(0); block_rows]
  for column in 0..@names.size {
    angles = @run.angles[column * @run.column_size + @run.frames..][..rows]
    for row in 0..rows { sums[row] = sums[row] +% u32.wrap(angles[row]) }
  }

  sums[..rows].has(header_sum) and lines.lines().any(line => @is_header(line))
}

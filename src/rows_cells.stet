// Splits any line into cells, slowly. A cell takes far more memory than its text, and a damaged
// line may have millions, so a long line is parsed a span at a time.
part of rows

const span_bytes = 4096

// A line's first few cells, without the spaces around them, and how many it has in all.
data Cells { first: List<Text> = [], count: Size = 0 }

// Keeps at most `most` cells. A blank line has none.
fn read_cells(line: [u8], number: Size, most: Size, least_span: Size = span_bytes) -> Cells {
  require least_span > 0

  text = line.utf8() else fail BadLine { line: number, message: "the line isn't UTF-8" }
  var cells = Cells {}, start: Size = 0
  if text.is_blank() { return cells }
  while start < text.size {
    end = start + span_size(line[start..], least_span)
    row = parse_row(text[start..end], number)

    // A later span starts at a comma, so it seems to have an empty cell before that.
    for cell in row[min(start, 1)..] {
      if cells.count < most { cells.first.push(cell.trim()) }
      cells.count += 1
    }

    start = end
  }

  cells
}

// A span ends at the first comma between cells once it has `least` bytes, or else with the line.
fn span_size(rest: [u8], least: Size) -> Size {
  if rest.size <= least { return rest.size }
  var is_quoted = false
  for at, byte in rest {
    if byte == '"' { is_quoted = not is_quoted }
    if byte == ',' and not is_quoted and at >= least { return at }
  }

  rest.size
}

fn parse_row(text: Str, number: Size) -> List<Text> {
  var rows = csv.rows(
    csv.repair(text, ',', csv.Leniency { trim_around_quotes: true }),
    ',',
  ) catch e {
    fail BadLine { line: number, message: "{e.kind.message()}" }
  }

  // The parser finds no row in a byte-order mark alone.
  rows.pop() else [""]
}

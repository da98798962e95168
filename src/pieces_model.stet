// Says which lines a range has, and proves that reading it in chunks gives each of them once.
part of pieces

spec fn are_end_to_end(ranges: [Range], start: Int, file_size: Int) -> Bool {
  (ranges.last()?.end else start) == file_size and every at, range in ranges {
    range.file_size == file_size and range.start == if at == 0 { start } else { ranges[at - 1].end }
  }
}

// Where the first line from `at` on starts, or the end of the text if there's none.
spec fn next_start(text: [u8], at: Int) -> Int {
  require 0 < at <= text.size
  decreases text.size - at
  claim at <= result <= text.size
  claim result == text.size or text[result - 1] == '\n'
  claim every before in at - 1..result - 1 { text[before] != '\n' }

  if at == text.size or text[at - 1] == '\n' { at } else { next_start(text, at + 1) }
}

spec fn Range.lines_in(self, text: [u8]) -> [u8] {
  if text.size != @file_size { return [] }
  text[next_start(text, @start)..next_start(text, @end)]
}

// Between them, the ranges have all that follows the header, once and in order.
pub proof fn ranges_have_every_line(text: [u8], start: Int, all: [Range]) {
  require 0 < start <= text.size, text[start - 1] == '\n', are_end_to_end(all, start, text.size)
  claim all.flat_map(range => range.lines_in(text)) == text[start..]

  prove every count in 0..=all.size {
    all[..count].flat_map(range => range.lines_in(text))
      == text[start..next_start(text, if count == 0 { start } else { all[count - 1].end })]
  }
}

// The pieces are the text from `from` to `to`, cut only where a line ends.
spec fn are_cut_from(pieces: [List<u8>], text: [u8], from: Int, to: Int) -> Bool {
  0 <= from <= to <= text.size
    and pieces.flat_map(piece => piece) == text[from..to]
    and every at, piece in pieces {
      piece.last() == '\n' or (at == pieces.size - 1 and to == text.size)
    }
}

// Until its first line is found, a range is being searched for it. Then it's read a line at a time.
spec fn Range.is_at(self, text: [u8], at: Int, has_started: Bool) -> Bool {
  require text.size == @file_size

  (first, last) = (next_start(text, @start), next_start(text, @end))
  if has_started {
    first <= at <= last and (at == text.size or text[at - 1] == '\n')
  } else {
    @start - 1 <= at and (at < first or at == first == text.size)
  }
}

spec fn Range.is_cut(
  self,
  text: [u8],
  at: Int,
  had_started: Bool,
  from: Int,
  to: Int,
  has_started: Bool,
) -> Bool {
  require text.size == @file_size

  @is_at(text, to, has_started)
    and from <= to
    and if had_started {
      has_started and from == at
    } else if has_started {
      from == next_start(text, @start)
    } else {
      from == to
    }
}

spec fn Range.has_reached(
  self,
  text: [u8],
  at: Int,
  has_started: Bool,
  passed: [List<u8>],
) -> Bool {
  require text.size == @file_size

  @is_at(text, at, has_started)
    and if has_started {
      are_cut_from(passed, text, next_start(text, @start), at)
    } else {
      passed.is_empty()
    }
}

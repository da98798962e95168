// Keeps the frames of a show that could be the hottest of the day.
//
// Which one is depends on the excess heat that the show starts with, and that isn't known until
// all of it has been read. So each frame is a line, heat + fade * excess, and those that are never
// on top are dropped. Heats and fades are rounded up to a grid, on which no more than about 40,000
// lines can be on top, however long the show is.

// The grid's steps from 0 to 1. Each is under a quarter of a millionth.
const steps = 1 << 22

// A count of steps. A show that's any hotter has overheated, and has no need of its peaks.
type Level = Int where 0 <= it <= 2 * steps

data Line { heat: Level, fade: Level }
data Peak { line: Line, scene: Frozen<Text> }

inline fn Line.follows(self, earlier: Line) -> Bool {
  @heat > earlier.heat and @fade <= earlier.fade
}

// The line's heat with an excess of `part` / `whole`, times `whole`.
spec fn Line.height(self, part: Int, whole: Int) -> Int { @heat * whole + @fade * part }

spec fn top_of(peaks: [Peak], part: Int, whole: Int) -> Int {
  last = peaks.last() else return 0
  max(top_of(peaks[..peaks.size - 1], part, whole), last.line.height(part, whole))
}

// The peaks are in the show's order, so each is hotter than the last, and has faded as much.
pub type Peaks { peaks: List<Peak> = [] }
  claim every at in 1..@peaks.size { @peaks[at].line.follows(@peaks[at - 1].line) }

pub fn Peaks.new() -> Peaks { Peaks {} }

// A frame needn't be added unless its heat is above this, as an earlier one is always as hot.
pub inline fn Peaks.bar(self) -> F64 {
  last = @peaks.last() else return -1.0
  F64(last.line.heat) / F64(steps)
}

// Adds the next frame whose heat is above the bar.
pub inline fn Peaks.add(edit self, heat: F64, fade: F64, scene: Frozen<Text>) {
  var line = Line { heat: level_of(heat), fade: level_of(fade) }

  // A fade only seems to grow by rounding.
  if @peaks.last() is some(last) { line.fade = min(line.fade, last.line.fade) }
  @push(Peak { line, scene })
}

inline fn level_of(share: F64) -> Level {
  (share * F64(steps)).ceil().to_int(0, 2 * steps) else panic("the show hasn't overheated")
}

inline fn Peaks.push(edit self, take peak: Peak) {
  require @peaks.is_empty() or peak.line.follows(@peaks[@peaks.size - 1].line)

  // Whatever the excess is, the lines that are dropped make no difference to the highest heat.
  claim every part: Size, whole: Size {
    top_of(@peaks, part, whole)
      == max(top_of(old @peaks, part, whole), peak.line.height(part, whole))
  }

  while @peaks.size >= 2 {
    invariant every at in 1..@peaks.size { @peaks[at].line.follows(@peaks[at - 1].line) }
    invariant @peaks.is_empty() or peak.line.follows(@peaks[@peaks.size - 1].line)
    invariant every part: Size, whole: Size {
      max(top_of(@peaks, part, whole), peak.line.height(part, whole))
        == max(top_of(old @peaks, part, whole), peak.line.height(part, whole))
    }

    (before, last) = (@peaks[@peaks.size - 2].line, @peaks[@peaks.size - 1].line)
    if last.rises_above(before, peak.line) { break }
    prove every part: Size, whole: Size {
      last.height(part, whole) <= max(before.height(part, whole), peak.line.height(part, whole))
    } by {
      is_never_on_top(before, last, peak.line, part, whole)
    }

    @peaks.truncate(@peaks.size - 1)
  }

  @peaks.push(peak)
}

// Whether there's an excess that's small enough for this line to be above the earlier one, and yet
// large enough for it to be above the later.
inline fn Line.rises_above(self, earlier: Line, later: Line) -> Bool {
  (@heat - earlier.heat) * (@fade - later.fade) > (later.heat - @heat) * (earlier.fade - @fade)
}

proof fn is_never_on_top(earlier: Line, line: Line, later: Line, part: Size, whole: Size) {
  require line.follows(earlier), later.follows(line), not line.rises_above(earlier, later)
  claim line.height(part, whole) <= max(earlier.height(part, whole), later.height(part, whole))

  one_gap_is_closed(
    line.heat - earlier.heat,
    earlier.fade - line.fade,
    later.heat - line.heat,
    line.fade - later.fade,
    part,
    whole,
  )
}

proof fn one_gap_is_closed(
  rise: Int,
  drop: Int,
  next_rise: Int,
  next_drop: Int,
  part: Size,
  whole: Size,
) {
  require rise > 0, next_rise > 0, drop >= 0, next_drop >= 0, rise * next_drop <= next_rise * drop
  claim rise * whole <= drop * part or next_drop * part <= next_rise * whole
}

pub data Hottest { scene: Text, heat: F64 }

// The highest heat in a show that starts with this excess, and the first scene that reaches it. The
// grid overstates a line by up to 1 + excess steps, so lines that are as close as that are tied.
pub fn Peaks.hottest(self, excess: F64) -> Hottest {
  require not @peaks.is_empty()

  levels = @peaks.map(peak => F64(peak.line.heat) + F64(peak.line.fade) * excess)
  top = levels.max() else panic("there's a peak")
  first = levels.find_where(level => level >= top - (1.0 + excess)) else panic("one is the top")
  Hottest { scene: @peaks[first].scene.value, heat: top / F64(steps) }
}

// Keeps the frames of a show that could be the hottest of the day.
//
// Which one is depends on the excess heat that the show starts with, and that isn't known until
// all of it has been read. So each frame is a line, heat + fade * excess, and those that are never
// on top are dropped. Heats and fades are rounded up to a grid, on which no more than about 40,000
// lines can be on top, however long the show is.

// The grid's steps from 0 to 1. Each is under a quarter of a millionth.
const steps = 1 << 22

// A count of steps. A show that's any hotter has overheated, and has no need of its peaks.
type Level = Int where 0 <= it <= 2 * steps

data Line { heat: Level, fade: Level }
data Peak { line: Line, scene: Frozen<Text> }

// The peaks are in the show's order, so each is hotter than the last, and has faded as much.
pub type Peaks { peaks: List<Peak> = [] }

pub fn Peaks.new() -> Peaks { Peaks {} }

// A frame needn't be added unless its heat is above this, as an earlier one is always as hot.
pub inline fn Peaks.bar(self) -> F64 {
  last = @peaks.last() else return -1.0
  F64(last.line.heat) / F64(steps)
}

// Adds the next frame whose heat is above the bar.
pub inline fn Peaks.add(edit self, heat: F64, fade: F64, scene: Frozen<Text>) {
  var line = Line { heat: level_of(heat), fade: level_of(fade) }

  // A fade only seems to grow by rounding.
  if @peaks.last() is some(last) { line.fade = min(line.fade, last.line.fade) }
  @push(Peak { line, scene })
}

inline fn level_of(share: F64) -> Level {
  (share * F64(steps)).ceil().to_int(0, 2 * steps) else panic("the show hasn't overheated")
}

inline fn Peaks.push(edit self, take peak: Peak) {
  while @peaks.size >= 2 {
    (before, last) = (@peaks[@peaks.size - 2].line, @peaks[@peaks.size - 1].line)
    if last.rises_above(before, peak.line) { break }
    @peaks.truncate(@peaks.size - 1)
  }

  @peaks.push(peak)
}

// Whether there's an excess that's small enough for this line to be above the earlier one, and yet
// large enough for it to be above the later.
inline fn Line.rises_above(self, earlier: Line, later: Line) -> Bool {
  (@heat - earlier.heat) * (@fade - later.fade) > (later.heat - @heat) * (earlier.fade - @fade)
}

pub data Hottest { scene: Text, heat: F64 }

// The highest heat in a show that starts with this excess, and the first scene that reaches it. The
// grid overstates a line by up to 1 + excess steps, so lines that are as close as that are tied.
pub fn Peaks.hottest(self, excess: F64) -> Hottest {
  require not @peaks.is_empty()

  levels = @peaks.map(peak => F64(peak.line.heat) + F64(peak.line.fade) * excess)
  top = levels.max() else panic("there's a peak")
  first = levels.find_where(level => level >= top - (1.0 + excess)) else panic("one is the top")
  Hottest { scene: @peaks[first].scene.value, heat: top / F64(steps) }
}

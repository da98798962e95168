// Counts the frames of the scenes that the user asked to skip.

// How many frames have been skipped under each name.
pub type SkipCounts { frames: Map<Text, Size> }

pub fn SkipCounts.new() -> SkipCounts { SkipCounts { frames: Map() } }

pub fn SkipCounts.frames_of(self, name: Str) -> Size { @frames.get(name) else 0 }

pub fn SkipCounts.add(edit self, name: Str, frames: Size) {
  @frames.get_or_insert(name, 0) += frames
}

pub fn SkipCounts.add_all(edit self, other: SkipCounts) {
  for name, frames in other.frames { @add(name, frames) }
}

// Counts the frames of the scenes that the user asked to skip.

// How many frames have been skipped under each name.
pub type SkipCounts { frames: Map<Text, Size> }

pub fn SkipCounts.new() -> SkipCounts { SkipCounts { frames: Map() } }

pub fn SkipCounts.frames_of(self, name: Str) -> Size { @frames.get(name) else 0 }

pub fn SkipCounts.add(edit self, name: Str, frames: Size) {
  claim every each: Text {
    @frames_of(each) == (old self).frames_of(each) + if each == name { frames } else { 0 }
  }

  @frames.get_or_insert(name, 0) += frames
}

pub fn SkipCounts.add_all(edit self, other: SkipCounts) {
  claim every each: Text {
    @frames_of(each) == (old self).frames_of(each) + other.frames_of(each)
  }

  for name, frames in other.frames { @add(name, frames) }
}

// A name that the user gave, and the frames of every scene that has it.
pub data Skipped { name: Text, frames: Size }

pub data NoSuchScene { name: Text }

// Lists the names in their order, once the whole show has been read.
pub fn SkipCounts.list(self, names: Set<Text>) -> List<Skipped> {
  claim succeeds == every name in names { @frames_of(name) > 0 }
  claim if succeeds { result.map(scene => scene.name) == names.keys() }
  claim if succeeds {
    every scene in result { scene.frames == @frames_of(scene.name) }
  }

  names.map(name => {
    frames = @frames_of(name)
    if frames == 0 { fail NoSuchScene { name } }
    Skipped { name, frames }
  })
}

import random

// Each frame is a heat and a fade, and its scene is named after its number.
fn peaks_of(frames: [(F64, F64)]) -> Peaks {
  var peaks = Peaks()
  for at, (heat, fade) in frames {
    if heat > peaks.bar() { peaks.add(heat, fade, Frozen.of("{at}")) }
  }

  peaks
}

test "the more excess there is, the earlier the hottest frame" {
  peaks = peaks_of([(0.125, 1.0), (0.25, 0.75), (0.5, 0.5), (0.25, 0.5), (0.625, 0.125)])
  expect peaks.peaks.size == 3
  expect peaks.hottest(0.0) == Hottest { scene: "4", heat: 0.625 }
  expect peaks.hottest(0.5) == Hottest { scene: "2", heat: 0.75 }
  expect peaks.hottest(1.0) == Hottest { scene: "0", heat: 1.125 }
}

test "a tie goes to the first frame, however the grid rounds the others" {
  // With this excess the heat is the same all through.
  excess = each(0.1, 0.7, 0.999)
  fades = List.filled_by(1000, at => 0.997.powi(at + 1))
  expect peaks_of(fades.map(fade => (excess * (1.0 - fade), fade))).hottest(excess).scene == "0"
}

test "the hottest frame is found to a millionth, and is never understated" (seed: u64) {
  var rng = random.new(seed), heat = rng.float(), fade = 1.0
  gain = 0.5.powi(rng.below(24)) * rng.float()
  frames = List.filled_by(1 + rng.below(300), _ => {
    heat += gain * (rng.float() - heat)
    fade *= 1.0 - gain
    (heat, fade)
  })

  excess = rng.float() * 10.0.powi(rng.below(5) - 3)
  heats = frames.map(frame => frame.0 + frame.1 * excess)
  top = heats.max() else panic("there are frames")
  found = peaks_of(frames).hottest(excess)
  allowance = 1e-6 * max(1.0, max(top, excess))
  expect top <= found.heat <= top + allowance
  expect heats[found.scene.to_int() else panic("it's a number")] >= top - allowance
}

test "few frames are kept, even if each is the hottest at some excess" {
  var peaks = Peaks()
  scene = Frozen.of("arc")
  for at in 0..500_000 {
    share = F64(at) / 500_000.0
    heat = share * (2.0 - share)
    if heat > peaks.bar() { peaks.add(heat, 1.0 - share, scene) }
  }

  expect peaks.peaks.size < 10_000
}

import random
import ./motion { Angle }
import ./plain
import ./samples { random_joint, random_rate }
import ./show { Overload }

// The plain versions write each figure from big numbers, and lay the table out all at once.
fn plain_overload_lines(joints: [Joint], rate: Rate, scenes: [Scene]) -> Text {
  var lines = ""
  for scene in scenes {
    for at, part in scene.parts {
      for overload in part.overloads {
        reached = match overload.rating {
          :speed => "deg/s {figures.top_speed(Motor(joints[at], rate), part.totals)}"
          :torque => "Nm {figures.top_torque(Motor(joints[at], rate), part.totals)}"
        }

        when = "{figures.seconds(overload.frame, rate)} s, in {scene.name}"
        line = "  {joints[at].name} exceeds its peak {overload.rating.name} at {when}."
        lines.add("{replace_control_chars(line)} Peak {reached}.\n")
      }
    }
  }

  lines
}

fn plain_table(joints: [Joint], rate: Rate, scenes: [Scene]) -> Text {
  var rows: List<List<Text>> = [
    ["scene", "joint", "starts s", "peak deg/s", "peak Nm", "RMS Nm", "travel deg", "reversals"],
  ]

  for scene in scenes {
    for at, part in scene.parts {
      cells = Demand.all.map(demand => figures.exact(demand, Motor(joints[at], rate), part.totals))
      rows.push([scene.name, joints[at].name, figures.seconds(scene.start, rate)] + cells)
    }
  }

  unicode.format_table(rows, List.filled_by(8, at => if at < 2 {
    unicode.Align.left
  } else {
    unicode.Align.right
  }))
}

fn Listing.text_of(self, kind: PageKind, packed_bytes: Size) -> Text {
  @pages(kind, packed_bytes).map(page => @page_text(page).utf8_lossy()).join("")
}

const name_parts: List<Text> = [
  "a",
  "roar ",
  "竜",
  "e\u{301}",
  "\t",
  "\u{1b}",
  "\u{200e}",
  "\u{202e}",
  "\u{200d}",
  "🐉",
  "|",
]

fn random_name(edit rng: random.Rng) -> Text {
  List.filled_by(1 + rng.below(5), _ => name_parts[rng.below(name_parts.size)]).join("")
}

fn random_part(edit rng: random.Rng, start: Size) -> Part {
  reach = 1 << rng.below(29)
  angles = List.filled_by(1 + rng.below(4), _ => Angle(rng.below(reach) * rng.below(2)))

  // Skipping the first frame gives some parts that only stop, and so don't quite stand still.
  frames = plain.frames_of(0, angles)
  totals = plain.totals_of(frames[rng.below(min(frames.size, 2))..])
  ratings = PeakRating.all.filter(_ => rng.below(4) == 0)
  Part {
    totals,
    overloads: ratings.map(rating => Overload { rating, frame: start + rng.below(200) }),
  }
}

test "the listing is the plain one, with any names, figures and pages" (seed: u64, has_rows: Bool) {
  var rng = random.new(seed), start: Size = 0
  rate = random_rate(edit rng)
  joints = List.filled_by(1 + rng.below(3), _ => {
    Joint { ..random_joint(edit rng), name: "{random_name(edit rng)}j" }
  })

  scenes = List.filled_by(1 + rng.below(5), _ => {
    start += 1 + rng.below(1 << rng.below(30))
    Scene {
      name: random_name(edit rng),
      start,
      parts: joints.map(_ => random_part(edit rng, start)),
    }
  })

  var listing = Listing(joints, rate, has_rows), shuffled = copy scenes
  rng.shuffle(edit shuffled)
  for scene in shuffled { listing.add(scene) }
  listing.finish()

  packed_bytes = rng.below(100)
  expect listing.text_of(:overloads, packed_bytes) == plain_overload_lines(joints, rate, scenes)
  if has_rows {
    expect listing.headings() + listing.text_of(:rows, packed_bytes)
      == plain_table(joints, rate, scenes)
  } else {
    expect listing.pages(:rows, packed_bytes).is_empty()
  }
}

// Turns a measured show into its verdict and the report.
import big { Integer }
import printf { replace_control_chars }
import unicode
import ./duty { Duty, ServiceLife, recommended_rest, service_life }
import ./figures
import ./motion { Totals }
import ./motor { Motor, Rate }
import ./rig { Joint }
import ./show { Scene, whole_show }

// `duties` is in the order of `joints`. `rest` is in seconds, and is none if the show fails.
pub type Report {
  joints: List<Joint>,
  rate: Rate,
  scenes: List<Scene>,
  duties: List<Duty>,
  pub readonly rest: Integer?,
}
  claim @rest == recommended_rest(@duties)

pub fn Report.new(take joints: List<Joint>, rate: Rate, take scenes: List<Scene>) -> Report {
  duties = List.filled_by(joints.size, at => Duty(Motor(joints[at], rate), whole_show(scenes, at)))
  Report { rest: recommended_rest(duties), joints, rate, scenes, duties }
}

// Lists the `top` scenes that cause most wear, and with `every_scene` the figures for all of them.
pub fn Report.text(self, top: Size, every_scene: Bool) -> Text {
  var sections: List<Text> = [@summary(), @joint_table()]
  if @wear_table(top) is some(wear) { sections.push(wear) }
  if every_scene { sections.push(@scene_table()) }
  sections.join("\n")
}

fn Report.summary(self) -> Text {
  frames = @scenes.sum(scene => scene.frames)
  length = "The show lasts {figures.seconds(frames, @rate)} s."
  var lines = List<Text>()
  if @rest is some(rest) {
    per_hour = figures.shows_per_hour(frames, rest, @rate)
    lines.push("PASS: rest {rest} s between shows, for up to {per_hour} shows an hour.")
  } else {
    lines.push("FAIL: no rest makes this show safe.")
    lines.append(@failures())
  }

  lines.push(length)
  lines.push(match @first_due(at => @duties[at].totals) {
    some((at, life)) => "Service is first due on {@joints[at].name}, after {shows(life.plays)}."
    none => "No joint moves, so none wears."
  })

  lines.map(line => "{replace_control_chars(line)}\n").join("")
}

fn shows(count: i128) -> Text {
  if count == 1 { "1 show" } else { "{count} shows" }
}

fn Report.failures(self) -> List<Text> {
  var lines = List<Text>()
  for scene in @scenes {
    for at, part in scene.parts {
      for overload in part.overloads {
        reached = match overload.rating {
          :speed => "deg/s {figures.top_speed(@duties[at].motor, part.totals)}"
          :torque => "Nm {figures.top_torque(@duties[at].motor, part.totals)}"
        }

        when = "{figures.seconds(overload.frame, @rate)} s, in {scene.name}"
        lines.push(
          "  {@joints[at].name} exceeds its peak {overload.rating.name} at {when}. Peak {reached}."
        )
      }
    }
  }

  for at, demand in @duties {
    if demand.rest_needed() is none {
      lines.push(
        "  {@joints[at].name} can't cool: its resting load uses all of its continuous rating."
      )
    }
  }

  lines
}

// The first joint that would need service, if each played these totals over and over.
fn Report.first_due(self, totals_of: fn(Size) -> Totals) -> (Size, ServiceLife)? {
  var first: (Size, ServiceLife)? = none
  for at, joint in @joints {
    life = service_life(joint, totals_of(at)) else continue
    if first is some((_, soonest)) and soonest.plays <= life.plays { continue }
    first = (at, life)
  }

  first
}

const demand_headings: List<Text> = ["peak deg/s", "peak Nm", "RMS Nm", "travel deg", "reversals"]

fn demand_cells(motor: Motor, totals: Totals) -> List<Text> {
  [
    figures.top_speed(motor, totals),
    figures.top_torque(motor, totals),
    figures.rms_torque(motor, totals),
    figures.travel(totals),
    "{totals.reversals}",
  ]
}

fn Report.joint_table(self) -> Text {
  var rows: List<List<Text>> = [["joint"] + demand_headings + ["rest s", "shows to service"]]
  for at, demand in @duties {
    var row: List<Text> = [@joints[at].name]
    row.append(demand_cells(demand.motor, demand.totals))
    row.push(
      if not demand.exceeds_a_peak() and demand.rest_needed() is some(rest) {
        "{rest}"
      } else {
        "FAIL"
      }
    )
    row.push(
      if service_life(@joints[at], demand.totals) is some(life) { "{life.plays}" } else { "-" }
    )
    rows.push(row)
  }

  format_table(rows, name_columns: 1)
}

// A scene's wear is judged by how many plays of it alone would bring some joint to its service.
data SceneWear { scene: Size, joint: Size, life: ServiceLife }

// Returns none if there's no scene to list.
fn Report.wear_table(self, top: Size) -> Text? {
  var wears = List<SceneWear>()
  for at, scene in @scenes {
    (joint, life) = @first_due(joint => scene.parts[joint].totals) else continue
    wears.push(SceneWear { scene: at, joint, life })
  }

  wears.sort_by(wear => wear.life.plays)
  wears.truncate(top)
  if wears.is_empty() { return none }

  var rows: List<List<Text>> = [["most wear", "joint", "starts s", "by", "plays to service"]]
  for wear in wears {
    scene = @scenes[wear.scene]
    totals = scene.parts[wear.joint].totals
    cause = match wear.life.limit {
      :travel => "{figures.travel(totals)} deg"
      :reversals => totals.reversals.with_noun("reversal", "reversals")
    }

    start = figures.seconds(scene.start, @rate)
    rows.push([scene.name, @joints[wear.joint].name, start, cause, "{wear.life.plays}"])
  }

  format_table(rows, name_columns: 2)
}

fn Report.scene_table(self) -> Text {
  var rows: List<List<Text>> = [["scene", "joint", "starts s"] + demand_headings]
  for scene in @scenes {
    start = figures.seconds(scene.start, @rate)
    for at, part in scene.parts {
      rows.push(
        [scene.name, @joints[at].name, start] + demand_cells(@duties[at].motor, part.totals)
      )
    }
  }

  format_table(rows, name_columns: 2)
}

// Names come first and are aligned left, and numbers are aligned right.
fn format_table(rows: [List<Text>], name_columns: Size) -> Text {
  alignments = List.filled_by(rows[0].size, at => {
    if at < name_columns { unicode.Align.left } else { unicode.Align.right }
  })

  unicode.format_table(rows, alignments)
}

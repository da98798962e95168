// Turns a measured show into its verdict and the report.
import big { Integer }
import printf { replace_control_chars }
import unicode
import ./digest { Digest, first_due }
import ./duty { Duty, recommended_rest, service_life }
import ./figures { Demand }
import ./motion { Totals }
import ./motor { Motor, Rate }

// `duties` is in the order of the joints. `rest` is in seconds, and is none if the show fails.
pub type Report { digest: Digest, rate: Rate, duties: List<Duty>, pub readonly rest: Integer? }
  claim @rest == recommended_rest(@duties)

pub fn Report.new(take digest: Digest, rate: Rate) -> Report {
  duties = List.filled_by(digest.joints.size, at => {
    Duty(Motor(digest.joints[at], rate), digest.totals[at])
  })

  Report { rest: recommended_rest(duties), digest, rate, duties }
}

pub fn Report.text(self) -> Text {
  var sections: List<Text> = [@summary(), @joint_table()]
  if not @digest.wears.is_empty() { sections.push(@wear_table()) }
  if @digest.contents.every_scene { sections.push(@scene_table()) }
  sections.join("\n")
}

fn Report.name_of(self, joint: Size) -> Str { @digest.joints[joint].name }

fn Report.summary(self) -> Text {
  frames = @digest.frames
  length = "The show lasts {figures.seconds(frames, @rate)} s."
  var lines = List<Text>()
  if @rest is some(rest) {
    per_hour = figures.shows_per_hour(frames, rest, @rate)
    lines.push("PASS: rest {rest} s between shows, for up to {per_hour} shows an hour.")
  } else {
    lines.push("FAIL: no rest makes this show safe.")
    lines.append(@failures())
  }

  lines.push(length)
  lines.push(match first_due(@digest.joints, at => @duties[at].totals) {
    some((at, life)) => "Service is first due on {@name_of(at)}, after {shows(life.plays)}."
    none => "No joint moves, so none wears."
  })

  lines.map(line => "{replace_control_chars(line)}\n").join("")
}

fn shows(count: i128) -> Text {
  if count == 1 { "1 show" } else { "{count} shows" }
}

fn Report.failures(self) -> List<Text> {
  var lines = List<Text>()
  for scene in @digest.listed {
    for at, part in scene.parts {
      for overload in part.overloads {
        reached = match overload.rating {
          :speed => "deg/s {figures.top_speed(@duties[at].motor, part.totals)}"
          :torque => "Nm {figures.top_torque(@duties[at].motor, part.totals)}"
        }

        when = "{figures.seconds(overload.frame, @rate)} s, in {scene.name}"
        lines.push(
          "  {@name_of(at)} exceeds its peak {overload.rating.name} at {when}. Peak {reached}."
        )
      }
    }
  }

  for at, demand in @duties {
    if demand.rest_needed() is none {
      lines.push("  {@name_of(at)} can't cool: its resting load uses all of its continuous rating.")
    }
  }

  lines
}

const demand_headings: List<Text> = Demand.all.map(demand => Text(demand.heading))

fn demand_cells(motor: Motor, totals: Totals) -> List<Text> {
  Demand.all.map(demand => figures.exact(demand, motor, totals))
}

fn Report.joint_table(self) -> Text {
  var rows: List<List<Text>> = [["joint"] + demand_headings + ["rest s", "shows to service"]]
  for at, demand in @duties {
    var row: List<Text> = [@name_of(at)]
    row.append(demand_cells(demand.motor, demand.totals))
    row.push(
      if not demand.exceeds_a_peak() and demand.rest_needed() is some(rest) {
        "{rest}"
      } else {
        "FAIL"
      }
    )
    row.push(
      if service_life(@digest.joints[at], demand.totals) is some(life) {
        "{life.plays}"
      } else {
        "-"
      }
    )
    rows.push(row)
  }

  format_table(rows, name_columns: 1)
}

fn Report.wear_table(self) -> Text {
  var rows: List<List<Text>> = [["most wear", "joint", "starts s", "by", "plays to service"]]
  for wear in @digest.wears {
    cause = match wear.life.limit {
      :travel => "{figures.travel(Totals { travel: wear.travel })} deg"
      :reversals => wear.reversals.with_noun("reversal", "reversals")
    }

    start = figures.seconds(wear.start, @rate)
    rows.push([wear.name, @name_of(wear.joint), start, cause, "{wear.life.plays}"])
  }

  format_table(rows, name_columns: 2)
}

fn Report.scene_table(self) -> Text {
  var rows: List<List<Text>> = [["scene", "joint", "starts s"] + demand_headings]
  for scene in @digest.listed {
    start = figures.seconds(scene.start, @rate)
    for at, part in scene.parts {
      rows.push([scene.name, @name_of(at), start] + demand_cells(@duties[at].motor, part.totals))
    }
  }

  format_table(rows, name_columns: 2)
}

// Names come first and are aligned left, and numbers are aligned right.
fn format_table(rows: [List<Text>], name_columns: Size) -> Text {
  alignments = List.filled_by(rows[0].size, at => {
    if at < name_columns { unicode.Align.left } else { unicode.Align.right }
  })

  unicode.format_table(rows, alignments)
}

// Turns a measured show into its verdict and the report.
import big { Integer }
import printf { replace_control_chars }
import unicode
import ./digest { Digest, first_due }
import ./duty { Duty, longer_rest_is_cooler, recommended_rest, service_life }
import ./figures { Demand }
import ./listing { Page }
import ./motion { Totals }
import ./motor { Motor, Rate }
import ./skips { Skipped }

// `duties` is in the order of the joints. `rest` is in seconds, and is none if no rest makes the
// show safe. `planned` is a rest that the user asked to have checked.
pub type Report {
  digest: Digest,
  rate: Rate,
  duties: List<Duty>,
  rest: Integer?,
  planned: Integer?,
  pub readonly skipped: List<Skipped>,
}
  claim @rest == recommended_rest(@duties)

  // Every joint is judged, by its own figures and its own totals.
  claim @duties.size == @digest.joints.size
  claim every at, duty in @duties {
    duty.motor.is_for(@digest.joints[at], @rate) and duty.totals == @digest.totals[at]
  }

  // And by its heat too, if it has a time constant.
  claim every at, duty in @duties {
    (duty.heating is none) == (@digest.joints[at].time_constant is none)
  }

pub fn Report.new(
  take digest: Digest,
  rate: Rate,
  take planned: Integer? = none,
  take skipped: List<Skipped> = [],
) -> Report {
  claim result.rate == rate
    and result.planned == planned
    and result.skipped == skipped
    and result.digest.joints == digest.joints
    and result.digest.totals == digest.totals

  duties = List.filled_by(digest.joints.size, at => {
    heating = digest.thermometers[at].map(thermometer => (copy thermometer).finish())
    Duty(Motor(digest.joints[at], rate), digest.totals[at], heating)
  })

  Report { rest: recommended_rest(duties), digest, rate, duties, planned, skipped }
}

pub fn Report.passes(self) -> Bool {
  // A planned rest passes exactly when it's enough for every joint.
  claim if @planned is some(rest) and rest.value() >= 0 {
    result == (@rest is not none and every duty in @duties { duty.is_rested(rest.value()) })
  }

  claim if @planned is none { result == (@rest is not none) }

  least = @rest else return false
  planned = @planned else return true
  prove every duty in @duties {
    if planned.value() >= least.value() {
      duty.is_rested(planned.value())
    } else {
      duty.is_rested(least.value() - 1) or not duty.is_rested(planned.value())
    }
  } by {
    if planned.value() >= least.value() {
      longer_rest_is_cooler(duty, least.value(), planned.value())
    } else {
      longer_rest_is_cooler(duty, planned.value(), least.value() - 1)
    }
  }

  planned.compare(least) >= 0
}

// The long parts of a report are only turned into text a page at a time.
pub type Section = text(Text) | page(Page)

// A page of this many packed bytes is about 64 KB of text.
const page_bytes = 6000

pub fn Report.sections(self) -> List<Section> {
  var sections: List<Section> = [:text(@verdict())]
  for page in @digest.listing.pages(:overloads, page_bytes) { sections.push(:page(page)) }
  sections.push(:text("{text_of_lines(@faults() + @summary())}\n{@joint_table()}"))
  if @heat_table() is some(heats) { sections.push(:text("\n{heats}")) }
  if not @digest.wears.is_empty() { sections.push(:text("\n{@wear_table()}")) }
  if @digest.listing.has_rows {
    sections.push(:text("\n{@digest.listing.headings()}"))
    for page in @digest.listing.pages(:rows, page_bytes) { sections.push(:page(page)) }
  }

  sections
}

pub fn Report.text_of(self, section: Section) -> List<u8> {
  match section {
    :text(text) => copy text.bytes
    :page(page) => @digest.listing.page_text(page)
  }
}

fn Report.name_of(self, joint: Size) -> Str { @digest.joints[joint].name }

fn Report.verdict(self) -> Text {
  least = @rest else return "FAIL: no rest makes this show safe.\n"
  rest = @planned else least
  if not @passes() {
    return "FAIL: rest {rest} s is too short. The least is {least} s.\n"
  }

  per_hour = figures.shows_per_hour(@digest.frames, rest, @rate)
  if @planned is none {
    "PASS: rest {rest} s between shows, for up to {per_hour} shows an hour.\n"
  } else {
    "PASS: rest {rest} s is enough, for up to {per_hour} shows an hour. The least is {least} s.\n"
  }
}

// The reasons that a show fails, apart from its overloads, which come before these.
fn Report.faults(self) -> List<Text> {
  @cooling_faults() + @first_show_faults() + @planned_rest_faults()
}

// A line for each joint whose resting load leaves it no way to cool.
fn Report.cooling_faults(self) -> List<Text> {
  var lines = List<Text>()
  for at, duty in @duties {
    if duty.rest_for_average() is none {
      lines.push("  {@name_of(at)} can't cool: its resting load uses all of its continuous rating.")
    }
  }

  lines
}

// A line for each joint that overheats in the first show.
fn Report.first_show_faults(self) -> List<Text> {
  var lines = List<Text>()
  for at, duty in @duties {
    overheat = (duty.heating else continue).overheat else continue
    when = "{figures.seconds(overheat.frame, @rate)} s, in {overheat.scene}"
    lines.push("  {@name_of(at)} overheats at {when}, even when rested.")
  }

  lines
}

// A line for each joint that needs more than the planned rest, if a longer one would pass.
fn Report.planned_rest_faults(self) -> List<Text> {
  rest = @planned else return []
  if @rest is none { return [] }

  var lines = List<Text>()
  for at, duty in @duties {
    if duty.heating is some(heating) and heating.first_overheating_show(rest) is some(show) {
      lines.push("  {@name_of(at)} overheats in show {show}.")
    } else if duty.rest_for_average() is some(needed) and rest.compare(needed) < 0 {
      lines.push("  {@name_of(at)} averages more than its continuous rating.")
    }
  }

  lines
}

// How long the show lasts, what was skipped, and when service is first due.
fn Report.summary(self) -> List<Text> {
  var lines: List<Text> = ["The show lasts {figures.seconds(@digest.frames, @rate)} s."]
  for scene in @skipped {
    lines.push("Skipped: {scene.name} ({figures.seconds(scene.frames, @rate)} s).")
  }

  lines.push(match first_due(@digest.joints, at => @duties[at].totals) {
    some((at, life)) => {
      shows = counted(life.plays(), "show")
      "Service is first due on {@name_of(at)}, after {shows}."
    }
    none => "No joint moves, so none wears."
  })

  lines
}

// The lines have names in them, which mustn't send control characters to the terminal.
fn text_of_lines(lines: [Text]) -> Text {
  lines.map(line => "{replace_control_chars(line)}\n").join("")
}

// Unlike `with_noun`, this puts no commas in the number.
fn counted(count: i128, noun: Str) -> Text {
  if count == 1 { "1 {noun}" } else { "{count} {noun}s" }
}

fn Report.joint_table(self) -> Text {
  headings = Demand.all.map(column => Text(column.heading))
  var rows: List<List<Text>> = [["joint"] + headings + ["rest s", "shows to service"]]
  for at, duty in @duties {
    var row: List<Text> = [@name_of(at)]
    row.append(Demand.all.map(column => figures.exact(column, duty.motor, duty.totals)))
    row.push(
      if not duty.exceeds_a_peak() and duty.rest_needed() is some(rest) { "{rest}" } else { "FAIL" }
    )
    row.push(
      if service_life(@digest.joints[at], duty.totals) is some(life) {
        "{life.plays()}"
      } else {
        "-"
      }
    )
    rows.push(row)
  }

  format_table(rows, name_columns: 1)
}

// Returns none if no joint has a time constant.
fn Report.heat_table(self) -> Text? {
  var rows: List<List<Text>> = [["heat", "hottest in", "first show", "all day"]]
  for at, duty in @duties {
    heating = duty.heating else continue
    first_show = figures.heat(heating.first_show(), duty.motor, duty.totals)
    if @rest is some(least) {
      hottest = heating.all_day(@planned else least)
      all_day = figures.heat(hottest.heat, duty.motor, duty.totals)
      rows.push([@name_of(at), hottest.scene, first_show, all_day])
    } else {
      rows.push([@name_of(at), "-", first_show, "-"])
    }
  }

  if rows.size == 1 { none } else { format_table(rows, name_columns: 2) }
}

fn Report.wear_table(self) -> Text {
  var rows: List<List<Text>> = [["most wear", "joint", "starts s", "by", "plays to service"]]
  for wear in @digest.wears {
    cause = match wear.life.limit {
      :travel => "{figures.travel(Totals { travel: wear.life.used })} deg"
      :reversals => counted(wear.life.used, "reversal")
    }

    start = figures.seconds(wear.start, @rate)
    rows.push([wear.name, @name_of(wear.joint), start, cause, "{wear.life.plays()}"])
  }

  format_table(rows, name_columns: 2)
}

// Names come first and are aligned left, and numbers are aligned right.
fn format_table(rows: [List<Text>], name_columns: Size) -> Text {
  alignments = List.filled_by(rows[0].size, at => {
    if at < name_columns { unicode.Align.left } else { unicode.Align.right }
  })

  unicode.format_table(rows, alignments)
}

// Reads the rig: a CSV file with a row of load figures and ratings for each joint.
import csv

pub type NewtonMeters = Decimal(6)
pub type Degrees = Decimal(3)
pub type KilogramSquareMeters = Decimal(9)
pub type Seconds = Decimal(3)
pub type TimeConstant = Seconds where 0 < it <= 100_000, "must be above 0, and at most 100000"

type Name = Text where not it.is_blank(), "can't be blank"
type Inertia = KilogramSquareMeters where it >= 0, "can't be negative"
type Friction = NewtonMeters where it >= 0, "can't be negative"
type TorqueRating = NewtonMeters where it > 0, "must be above 0"
type SpeedRating = Degrees where it > 0, "must be above 0"
type ServiceLimit = Int where it > 0, "must be above 0"

// `load` is the torque that holds the joint still during the show, and is positive if the motor has
// to push toward greater angles. `rest_load` is the same between shows. A joint with no
// `time_constant` has no heat to follow, and is only held to its continuous rating on average.
pub data Joint {
  name: Name,
  inertia: Inertia,
  friction: Friction,
  load: NewtonMeters,
  rest_load: NewtonMeters,
  continuous_torque: TorqueRating,
  peak_torque: TorqueRating,
  peak_speed: SpeedRating,
  service_travel: ServiceLimit,
  service_reversals: ServiceLimit,
  time_constant: TimeConstant? = none,
} where continuous_torque <= peak_torque, "continuous_nm is above peak_nm"

// The one column that a rig may leave out.
const thermal_heading = "thermal_s"

Joint is csv.Csv {
  name as "joint"
  inertia as "inertia_kgm2"
  friction as "friction_nm"
  load as "load_nm"
  rest_load as "rest_load_nm"
  continuous_torque as "continuous_nm"
  peak_torque as "peak_nm"
  peak_speed as "peak_deg_per_s"
  service_travel as "service_deg"
  time_constant as thermal_heading
}

pub data BadRig { message: Text }

// A rig with several faults is refused for the first that's found, so the order here decides what
// the user is told. The header's width has to be checked before anything holds all of its cells.
// Decoding comes before the unknown columns, so that a misspelled column that the rig needs is
// reported as missing, and isn't taken for the time constants.
pub fn read(bytes: [u8]) -> List<Joint> {
  text = without_padding(bytes.utf8() else fail BadRig { message: "the file isn't UTF-8" })
  check_header_width(text)
  joints = decode_joints(text)
  check_unknown_columns(text)
  check_joint_list(joints)
  joints
}

// Drops the spaces that strict CSV would refuse: those around quotes, and those on a blank line.
// Line numbers stay the same.
fn without_padding(text: Str) -> Text {
  lines = text.split('\n').map(line => if line.is_blank() { "" } else { line })
  csv.repair(lines.join("\n"), ',', csv.Leniency { trim_around_quotes: true })
}

// A header with this many cells is cheap to read, and may then get a more helpful refusal.
const cheap_header_cells = 4096

// A cell takes far more memory than its text, and a damaged header may have millions. So this
// refuses one that's too wide for any row to match, and leaves other faults to `csv.decode`.
fn check_header_width(text: Str) {
  commas_below = (text.trim_start().cut('\n').1 else "").count(",")
  _ = csv.named_reader(text, ',', max_cells: max(commas_below + 1, cheap_header_cells)) catch e {
    if e.kind is not :too_many_cells { return }
    fail BadRig { message: "the header has more cells than any row, on line {e.line}" }
  }
}

fn decode_joints(text: Str) -> List<Joint> {
  options = csv.RecordOptions { allow_missing: [thermal_heading], trim_cells: true }
  csv.decode<Joint>(text, ',', options) catch e { fail BadRig { message: "{e}" } }
}

fn check_unknown_columns(text: Str) {
  doubtful = doubtful_column(text) catch e { fail BadRig { message: "{e}" } }
  column = doubtful else return
  fail BadRig {
    message: "column {column} is unknown, and there's no {thermal_heading} column. "
      + "If it has time constants, rename it {thermal_heading}. "
      + "If not, add an empty {thermal_heading} column",
  }
}

// What `trim_cells` drops from around a heading.
const cell_padding = ascii_set(" \t")

// With no thermal_s column, any unknown one that's in use may have the time constants. Returns the
// first one's heading in quotes, or its position if it has none.
fn doubtful_column(text: Str) -> Text? {
  var reader = csv.named_reader(text, ',')
  headings = reader.names.map(name => Text(name.trim_chars(cell_padding)))
  if headings.has(thermal_heading) { return none }

  known = csv.column_names<Joint>()
  var is_doubtful = List.filled(headings.size, false)
  while reader.next() {
    for at, cell in reader.row {
      if not known.has(headings[at]) and not cell.is_blank() { is_doubtful[at] = true }
    }
  }

  first = try is_doubtful.find(true)
  if headings[first].is_blank() { "{first + 1}" } else { "\"{headings[first]}\"" }
}

// There has to be a joint, and no two may have the same name.
fn check_joint_list(joints: [Joint]) {
  if joints.is_empty() { fail BadRig { message: "there are no joints" } }

  var names = Set<Text>()
  for joint in joints {
    if names.has(joint.name) {
      fail BadRig { message: "there are two joints named {joint.name}" }
    }

    names.add(joint.name)
  }
}

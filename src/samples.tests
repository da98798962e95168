// Inputs that several modules' tests use.
import csv
import random
import ./motion { Angle, Totals }
import ./motor { Hertz, Motor, Rate }
import ./plain
import ./rig { Degrees, Joint, KilogramSquareMeters, NewtonMeters }

pub const rig_header = "joint,inertia_kgm2,friction_nm,load_nm,rest_load_nm,continuous_nm,peak_nm,"
  + "peak_deg_per_s,service_deg,service_reversals"

pub const rig_file = """
  {rig_header}
  neck,0,0,20,0,10,30,20,1000,1000
  jaw,1,0.5,0,0,2,4,200,100000,100
  """

// At one frame a second this lasts 8 s with its reset, so the neck's 20 Nm needs 24 s of rest.
pub const show_file = """
  scene,jaw,neck
  wake,0,0
  wake,0,10
  roar,90,20
  roar,0,20
  "sleep, snoring",45,10
  "sleep, snoring",0,0
  """

// The jaw moves at up to 120 degrees a second, and no joint has a time constant.
pub const dragon_rig = """
  {rig_header}
  neck,40,8,6,3,12,60,90,1000000,50000
  jaw,0,3,0,0,1.6,8,120,1000000,50000
  """

// Only the neck has a time constant.
pub const heat_rig = """
  {rig_header},thermal_s
  neck,40,8,6,3,10,60,90,1000000,50000,30
  jaw,0,3,0,0,1.6,8,120,1000000,50000,
  """

pub const heat_show = """
  scene,neck,jaw
  wakes,0,0
  wakes,0,0
  wakes,2,0
  wakes,4,0
  roar,14,10
  roar,30,20
  roar,40,10
  roar,30,20
  roar,14,10
  roar,4,0
  sleeps,2,0
  sleeps,0,0
  sleeps,0,0
  sleeps,0,0
  """

// A joint with no loads, for a test to change.
pub fn free_joint() -> Joint {
  Joint {
    name: "neck",
    inertia: 0,
    friction: 0,
    load: 0,
    rest_load: 0,
    continuous_torque: 10,
    peak_torque: 30,
    peak_speed: 100,
    service_travel: 1_000_000,
    service_reversals: 1_000_000,
  }
}

// The plain version's totals for a joint that stands at 0, and then goes through these angles.
pub fn totals_through(angles: [Angle]) -> Totals { plain.totals_of(plain.frames_of(0, angles)) }

// A number above 0 with up to this many digits. It's often round, so that there are ties.
fn random_amount(edit rng: random.Rng, digits: Size) -> Int {
  size = rng.below(digits)
  if rng.below(2) == 0 {
    (1 + rng.below(9)) * 10.pow(size)
  } else {
    1 + rng.below(10.pow(size + 1))
  }
}

// A joint whose figures are mostly of a likely size, but are sometimes 0 or enormous.
pub fn random_joint(edit rng: random.Rng) -> Joint {
  digits = if rng.below(4) == 0 { 18 } else { 9 }
  ratings = [random_amount(edit rng, digits), random_amount(edit rng, digits)]
  Joint {
    ..free_joint(),
    inertia: KilogramSquareMeters.units(min(rng.below(4), 1) * random_amount(edit rng, digits)),
    friction: NewtonMeters.units(rng.below(2) * random_amount(edit rng, digits - 2)),
    load: NewtonMeters.units((rng.below(3) - 1) * random_amount(edit rng, digits - 2)),
    continuous_torque: NewtonMeters.units(min(ratings[0], ratings[1])),
    peak_torque: NewtonMeters.units(max(ratings[0], ratings[1])),
    peak_speed: Degrees.units(random_amount(edit rng, digits)),
  }
}

pub fn random_rate(edit rng: random.Rng) -> Rate {
  Rate(Hertz.units(random_amount(edit rng, if rng.below(8) == 0 { 15 } else { 6 })))
}

pub fn random_motor(edit rng: random.Rng) -> Motor {
  Motor(random_joint(edit rng), random_rate(edit rng))
}

fn random_spaces(edit rng: random.Rng) -> Text { ["", "", " ", "\t  "][rng.below(4)] }

// The same cells, with blank lines, spaces, quotes and either line ending wherever they may go.
pub fn laid_out(text: Str, edit rng: random.Rng) -> Text {
  var lines = List<Text>()
  for row in csv.rows(text, ',') {
    cells = row.map(cell => {
      quote = if cell.has(',') or rng.below(3) == 0 { "\"" } else { "" }
      "{random_spaces(edit rng)}{quote}{cell}{quote}{random_spaces(edit rng)}"
    })

    lines.push(cells.join(","))
  }

  for _ in 0..rng.below(5) {
    lines.insert(rng.below(lines.size + 1), random_spaces(edit rng))
  }

  lines.map(line => line + ["\n", "\r\n"][rng.below(2)]).join("")
}

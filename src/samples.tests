// Inputs that several modules' tests use.
import ./rig { Joint }

// A joint with no loads, for a test to change.
pub fn free_joint() -> Joint {
  Joint {
    name: "neck",
    inertia: 0,
    friction: 0,
    load: 0,
    rest_load: 0,
    continuous_torque: 10,
    peak_torque: 30,
    peak_speed: 100,
    service_travel: 1_000_000,
    service_reversals: 1_000_000,
  }
}

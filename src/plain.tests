// Slow and obvious versions of the program's sums, for the tests to compare it with. They're
// written from the README, and share only types with the code.
import math { pi }
import ./motion { Accelerations, Angle, Totals }
import ./rig { Joint }

// A frame of one joint. `is_reversal` says that it moves against the latest move before it.
pub data Frame { step: Int, acceleration: Int, is_reversal: Bool }

// The frames of a joint that stands at `start`, and then goes through `angles`.
pub fn frames_of(start: Angle, angles: [Angle]) -> List<Frame> {
  var frames = List<Frame>()
  for at, angle in angles {
    step = Int(angle) - if at == 0 { start } else { angles[at - 1] }
    acceleration = step - if at == 0 { 0 } else { frames[at - 1].step }
    is_reversal =
      frames.last_where(frame => frame.step != 0) is some(before) and before.step * step < 0
    frames.push(Frame { step, acceleration, is_reversal })
  }

  frames
}

fn accelerations_of(frames: [Frame], sign: Int) -> Accelerations {
  values = frames.filter(frame => frame.step.sign() == sign).map(frame => frame.acceleration)
  least = values.min() else return Accelerations {}
  most = values.max() else return Accelerations {}
  Accelerations { frames: values.size, sum: values.sum(), least: i32(least), most: i32(most) }
}

pub fn totals_of(frames: [Frame]) -> Totals {
  Totals {
    falling: accelerations_of(frames, -1),
    still: accelerations_of(frames, 0),
    rising: accelerations_of(frames, 1),
    squared_accelerations: frames.sum(frame => i128(frame.acceleration) * frame.acceleration),
    peak_step: u32(frames.map(frame => frame.step.abs()).max() else 0),
    travel: frames.sum(frame => frame.step.abs()),
    reversals: frames.count(frame => frame.is_reversal),
  }
}

// A frame's torque, in newton meters.
pub fn torque_of(joint: Joint, rate: F64, frame: Frame) -> F64 {
  radians_per_second_squared = F64(frame.acceleration) / 1000.0 * pi / 180.0 * rate * rate
  F64(joint.inertia) * radians_per_second_squared
    + F64(joint.friction) * F64(frame.step.sign())
    + F64(joint.load)
}

// A joint's frames in the second of two performances, each of which ends by going back to the
// opening pose and stopping there.
pub fn repeated_frames_of(angles: [Angle]) -> List<Frame> {
  once = (copy angles) + [angles[0], angles[0]]
  copy frames_of(angles[0], once + once)[once.size..]
}

// A joint's heat as a share of its rating, after some seconds at one torque.
fn heat_after(joint: Joint, heat: F64, torque: F64, seconds: F64) -> F64 {
  time_constant = joint.time_constant else panic("the joint has a time constant")
  settled = (torque / F64(joint.continuous_torque)).powi(2)
  settled + (heat - settled) * (-seconds / F64(time_constant)).exp()
}

// The heat at the end of each frame of each show. They're played until they've settled.
pub fn day_of(joint: Joint, rate: F64, angles: [Angle], rest: Int) -> List<List<F64>> {
  torques = repeated_frames_of(angles).map(frame => torque_of(joint, rate, frame))
  var heat = (F64(joint.rest_load) / F64(joint.continuous_torque)).powi(2)
  var shows = List<List<F64>>()
  loop {
    start = heat
    shows.push(torques.map(torque => {
      heat = heat_after(joint, heat, torque, 1.0 / rate)
      heat
    }))

    heat = heat_after(joint, heat, F64(joint.rest_load), F64(rest))
    if (heat - start).abs() < 1e-12 { return shows }
  }
}

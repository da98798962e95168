// Follows the heat of a motor that has a time constant, through a show that's played over and over.
//
// Heat is 1 when it's settled at the continuous rating. Only the first show is followed. A later
// one differs just in its *excess*, which is how much hotter it starts. The share of that which is
// left at the end of a frame is the frame's *fade*, so a frame's heat in any show is its heat in
// the first plus fade * excess.
import big { Integer }
import ./motion { Angle, Heading }
import ./motor { Motor }
import ./overloads { Span, span_of }
import ./peaks { Hottest, Peaks }
import ./rig { TimeConstant }
import ./show { reset_scene }

// Heat is overstated by this factor, so that rounding can't understate it. It's a sum of positive
// terms, each of which loses at most 4e-16 of itself for each later frame in its block, and for
// each later block. That leaves room for a show of 10^12 frames.
const margin = 1.0 + 1e-8
const block_frames = 1 << 16

// This is added to whatever decays, since arithmetic on subnormal floats is very slow.
const floor = 1e-100

// The share of some heat that's left after this many time constants.
fn decay(time: F64) -> F64 { (-time).exp() + floor }

// What one heading asks of the motor. `rated` has the accelerations that are within its continuous
// rating, exactly.
data Drive { steady: F64, rated: Span }

fn Drive.new(motor: Motor, heading: Heading) -> Drive {
  Drive {
    steady: share_of_rating(motor, motor.steady_torque(heading)),
    rated: span_of(motor, heading, motor.continuous_torque),
  }
}

// Torques are shares of the continuous rating, and `inertia` is that for one unit of acceleration.
// `rated_limit` is the heat above which a frame that's within the rating overheats.
data Load { inertia: F64, falling: Drive, still: Drive, rising: Drive, rated_limit: F64 }

fn Load.new(motor: Motor) -> Load {
  // A frame that's within the rating can't take the heat past 1, whatever the margin adds to it. So
  // it can only be the first to overheat if the motor is too hot to begin with.
  overheats_at_rest = motor.rest_load.abs().compare(motor.continuous_torque) > 0
  Load {
    inertia: share_of_rating(motor, motor.inertia),
    falling: Drive(motor, :falling),
    still: Drive(motor, :still),
    rising: Drive(motor, :rising),
    rated_limit: if overheats_at_rest { 1.0 } else { F64.infinity() },
  }
}

fn share_of_rating(motor: Motor, torque: Integer) -> F64 {
  torque.divide_to_float(motor.continuous_torque)
    else panic("a rig's figures are far below the largest float")
}

const batch_frames = 64

type BatchSize = Int where 0 <= it <= batch_frames

// Some successive frames of the first show. Each overheats if its heat is above its limit.
data Batch {
  frames: BatchSize = 0,
  torques: [F64; batch_frames] = [0.0; batch_frames],
  limits: [F64; batch_frames] = [0.0; batch_frames],
  heats: [F64; batch_frames] = [0.0; batch_frames],
  fades: [F64; batch_frames] = [0.0; batch_frames],
}

// The frames since the last multiple of `block_frames`. `own` is the heat that they've added, and
// `fade` is counted from their start. Earlier frames had added `earlier_own` by then.
data Block { own: F64 = 0.0, fade: F64 = 1.0, earlier_own: F64 = 0.0, earlier_fade: F64 = 1.0 }

// `frame` is counted from the show's start.
pub data Overheat { scene: Text, frame: Size }

// `frame_time` is in time constants, and each frame multiplies the heat by `keep` and adds its
// squared torque times `gain`. `headroom` is the most excess with which no frame so far overheats,
// and `top` is the highest heat so far. Once a frame overheats, only `top` matters.
pub type Thermometer {
  load: Load,
  resting_heat: F64,
  time_constant: F64,
  frame_time: F64,
  keep: F64,
  gain: F64,
  scene: Frozen<Text>,
  frames: Size = 0,
  opening: Angle = 0,
  last_angles: [Angle; 2] = [0, 0],
  block: Block = Block {},
  headroom: F64 = F64.infinity(),
  overheat: Overheat? = none,
  top: F64 = 0.0,
  peaks: Peaks = Peaks(),
}

pub fn Thermometer.new(motor: Motor, time_constant: TimeConstant) -> Thermometer {
  frame_time = 1.0 / (F64(motor.rate) * F64(time_constant))
  Thermometer {
    load: Load(motor),
    resting_heat: share_of_rating(motor, motor.rest_load).powi(2),
    time_constant: F64(time_constant),
    frame_time,
    scene: Frozen.of(""),
    keep: decay(frame_time),
    gain: -(-frame_time).expm1() * margin,
  }
}

// Moves the joint through its next angles, one to a frame. It makes no difference how they're cut.
pub fn Thermometer.follow(edit self, scene: Str, angles: [Angle]) {
  if scene != @scene.value { @scene = Frozen.of(Text(scene)) }
  if @frames == 0 and angles.first() is some(first) {
    (@opening, @last_angles) = (first, [first, first])
  }

  var at: Size = 0
  while at < angles.size {
    end = min(at + block_frames - @frames % block_frames, angles.size)
    @follow_in_block(angles[at..end])
    if @frames % block_frames == 0 { @start_block() }
    at = end
  }
}

// The fades are worked out afresh, so that the last block's rounding doesn't build up.
fn Thermometer.start_block(edit self) {
  @block = Block {
    earlier_own: @block.own + @block.earlier_own * decay(F64(block_frames) * @frame_time),
    earlier_fade: decay(F64(@frames) * @frame_time),
  }
}

// Frames are taken a batch at a time, so that all but their running sum is done with vectors.
simd fn Thermometer.follow_in_block(edit self, angles: [Angle]) {
  var window: [Angle; batch_frames + 2] = [0; batch_frames + 2], batch = Batch {}
  for part in angles.chunks(batch_frames) {
    window[..2].copy_from(@last_angles)
    window[2..part.size + 2].copy_from(part)
    @last_angles = [window[part.size], window[part.size + 1]]
    batch.frames = BatchSize(part.size)
    @load.fill(window, edit batch)
    @warm(edit batch)
    if @has_news(batch) { @note(batch) }
    @frames += part.size
  }
}

// `window` has the batch's angles, with the two that came before them in front.
inline fn Load.fill(self, window: [Angle; batch_frames + 2], edit batch: Batch) {
  Load { inertia, falling, still, rising, rated_limit } = self
  for at in 0..batch.frames {
    step = window[at + 2] - window[at + 1]
    acceleration = step - (window[at + 1] - window[at])
    drive = if step < 0 { falling } else if step == 0 { still } else { rising }
    batch.torques[at] = inertia.mul_add(F64(acceleration), drive.steady)
    batch.limits[at] = if drive.rated.has(acceleration) { rated_limit } else { 1.0 }
  }
}

inline fn Thermometer.warm(edit self, edit batch: Batch) {
  Block { earlier_own, earlier_fade, .. } = @block
  (keep, gain, start) = (@keep, @gain, earlier_own + @resting_heat * margin * earlier_fade)
  var own = @block.own, fade = @block.fade
  for at in 0..batch.frames {
    torque = batch.torques[at]
    own = own.mul_add(keep, (gain * torque).mul_add(torque, floor))
    fade = fade.mul_add(keep, floor)
    (batch.heats[at], batch.fades[at]) = (start.mul_add(fade, own), earlier_fade * fade)
  }

  (@block.own, @block.fade) = (own, fade)
}

// Whether some frame is the hottest so far, or has the least headroom. Most batches have neither.
inline fn Thermometer.has_news(self, batch: Batch) -> Bool {
  var count = 0
  for at in 0..batch.frames {
    count += Int((batch.heats[at] > @top) | batch.overheats(at, @headroom))
  }

  count > 0
}

inline fn Batch.overheats(self, at: Size, excess: F64) -> Bool {
  excess.mul_add(@fades[at], @heats[at]) > @limits[at]
}

inline fn Thermometer.note(edit self, batch: Batch) {
  for at in 0..batch.frames {
    (heat, fade) = (batch.heats[at], batch.fades[at])
    is_top = heat > @top
    if is_top { @top = heat }
    if @overheat is not none { continue }

    if batch.overheats(at, @headroom) {
      if heat > 1.0 {
        @overheat = Overheat { scene: @scene.value, frame: @frames + at }
        @headroom = -F64.infinity()
        continue
      }

      @headroom = (1.0 - heat) / fade
    }

    if is_top and heat > @peaks.bar() { @peaks.add(heat, fade, @scene) }
  }
}

// How a motor's heat goes over any number of shows. `show_time` is in time constants, and `rise` is
// how much hotter the first show ends than it starts. `overheat` is the first frame in which the
// first show overheats, if it does.
pub type Heating {
  time_constant: F64,
  show_time: F64,
  rise: F64,
  headroom: F64,
  pub readonly overheat: Overheat?,
  top: F64,
  peaks: Peaks,
}

// Follows the reset, once the joint has been given all of the show's angles.
pub fn Thermometer.finish(take self) -> Heating {
  var ending = self
  ending.follow(reset_scene, [ending.opening, ending.opening])
  show_time = F64(ending.frames) * ending.frame_time
  block = ending.block
  rise = block.own + block.earlier_own * block.fade + ending.resting_heat * (-show_time).expm1()
  Thermometer { time_constant, headroom, overheat, top, peaks, .. } = take ending
  Heating { time_constant, show_time, rise, headroom, overheat, top, peaks }
}

// The highest heat in the first show. If that doesn't overheat, anything above 1 is only margin.
pub fn Heating.first_show(self) -> F64 {
  if @overheat is none { min(@top, 1.0) } else { @top }
}

// The same over all shows, with this many seconds between them.
pub fn Heating.all_day(self, rest: Integer) -> Hottest {
  require @overheat is none

  hottest = @peaks.hottest(@settled_excess(rest))
  if @overheats(rest) { hottest } else { Hottest { ..hottest, heat: min(hottest.heat, 1.0) } }
}

// In time constants.
fn Heating.rest_time(self, rest: Integer) -> F64 {
  (rest.to_float() else F64.infinity()) / @time_constant
}

// The most excess that the shows approach, with this many seconds between them. If the first ends
// cooler than it starts, none starts as hot again.
fn Heating.settled_excess(self, rest: Integer) -> F64 {
  if @rise <= 0.0 { return 0.0 }
  rest_time = @rest_time(rest)
  @rise * (-rest_time).exp() / -(-@show_time - rest_time).expm1()
}

// Whether some show overheats, with this many seconds between them.
pub fn Heating.overheats(self, rest: Integer) -> Bool {
  @overheat is not none or @settled_excess(rest) > @headroom
}

// The first that does, counted from 1.
pub fn Heating.first_overheating_show(self, rest: Integer) -> Integer? {
  if not @overheats(rest) { return none }
  if @overheat is not none { return Integer.from_int(1) }

  // The excess starts at 0, and its gap to the settled one decays with each show and rest.
  time = -(-@headroom / @settled_excess(rest)).log1p()
  cycles = Integer.from_float(time / (@show_time + @rest_time(rest)))
    else panic("the headroom is less than the settled excess")
  cycles.add_int(2)
}

// The fewest whole seconds of rest with which no show overheats, or none if the first one does.
pub fn Heating.rest_needed(self) -> Size? {
  claim (result is none) == (@overheat is not none)
  claim if result is some(rest) { not @overheats(Integer.from_int(rest)) }
  claim if result is some(rest) { rest == 0 or @overheats(Integer.from_int(rest - 1)) }

  if @overheat is not none { return none }

  // After 750 time constants no excess is left at all.
  var too_short = -1, enough = 0
  while @overheats(Integer.from_int(enough)) { (too_short, enough) = (enough, 2 * enough + 1) }
  while enough - too_short > 1 {
    middle = too_short + (enough - too_short) / 2
    if @overheats(Integer.from_int(middle)) { too_short = middle } else { enough = middle }
  }

  Size(enough)
}

// How a rig that doesn't declare `accel` moves and guesses. It keeps a velocity, in fractions of a
// nanometer, which never jumps. This code only proposes positions, and the Actuator decides.
import ./actuator { Actuator, Limits, Position }
import ./blend { Blend, Waypoint }
import ./curve { StepTicks, Trend }
import ./motion { Delay, GuessTicks, Pace }
import ./passing { LateArrival }

// The way to the model's target. A run-up blends to a point one stride short of it, and then takes
// that stride.
type Path = direct(Blend) | run_up(Blend, target: Position)

fn Path.target(self) -> Position {
  match self {
    :direct(whole) => whole.to.position
    :run_up(_, target) => target
  }
}

fn Path.ticks(self) -> Int {
  match self {
    :direct(whole) => whole.ticks
    :run_up(start, _) => start.ticks + 1
  }
}

// The position and the velocity after that many ticks.
fn Path.at(self, ticks: Int) -> (Int, F64) {
  match self {
    :direct(whole) => whole.at(ticks)
    :run_up(start, target) => if ticks <= start.ticks {
      start.at(ticks)
    } else {
      (target, start.to.velocity)
    }
  }
}

pub type Steering {
  pub readonly ticks_left: Size = 0,  // of the path
  path: Path? = none,                 // none while the model is awaited
  velocity: F64 = 0.0,
  remainder: F64 = 0.0,  // how far the guess is past the whole nanometer that the rig was sent
}

pub fn Steering.new() -> Steering { Steering {} }

pub fn Steering.destination(self) -> Position? { @path?.target() }

// The Actuator may hold the rig back from its plan, and then it covers what's left at the top
// speed.
pub spec fn Steering.max_ticks_to_go(self, rig: Actuator) -> Int {
  destination = @destination() else return 0
  if @ticks_left > 0 {
    return @ticks_left + rig.limits.ticks_to_cover(rig.limits.high - rig.limits.low)
  }

  max(rig.limits.ticks_to_cover(destination - rig.position), 1)
}

pub spec fn max_ticks_per_move(limits: Limits, pace: Pace) -> Int {
  max(pace.step_ticks, pace.guess_ticks) + 2 * limits.ticks_to_cover(limits.high - limits.low) + 1
}

// Plans the way to the curve's latest target.
pub fn Steering.head_for(
  edit self,
  rig: Actuator,
  trend: Trend,
  pace: Pace,
  is_stop: Bool,
  delay: Delay,
) {
  proved require rig.limits.is_in_travel(trend.latest) and delay.guessed_ticks <= pace.guess_ticks

  from = Waypoint { position: rig.position, velocity: @velocity }
  is_late = delay.guessed_ticks > 0 or delay.held_ticks > 0
  path: Path = if is_late and not is_stop {
    late_path(from, trend, rig.limits, pace, delay)
  } else {
    to = passing.waypoint(trend, rig.limits, pace.step_ticks)
    :direct(Blend(from, to, ticks_to_blend(pace, delay.guessed_ticks), rig.limits, pace.step_ticks))
  }

  @ticks_left = path.ticks()
  @path = path
  @remainder = 0.0
}

// A short guess has done part of the step, so the rest keeps to the schedule. A long one may have
// strayed far, so it gets as long to come back as it took to go.
fn ticks_to_blend(pace: Pace, guessed_ticks: GuessTicks) -> StepTicks {
  max(pace.step_ticks - guessed_ticks, guessed_ticks)
}

// The way to a step that was waited for, which has to arrive with the curve's stride. It's the
// first of these that does: carrying on from a close guess, the usual blend, and a run-up.
fn late_path(from: Waypoint, trend: Trend, limits: Limits, pace: Pace, delay: Delay) -> Path {
  proved require limits.is_in_travel(trend.latest) and delay.guessed_ticks <= pace.guess_ticks

  step_ticks = pace.step_ticks
  to = passing.waypoint(trend, limits, step_ticks)
  arrival = LateArrival(trend, limits, step_ticks)
  if ticks_to_carry_on(trend, pace, delay) is some(ticks) {
    onward = Blend(from, to, ticks, limits, step_ticks)
    if onward.is_smooth(limits, step_ticks) and arrival.allows(onward.last_stride()) {
      return :direct(onward)
    }
  }

  ticks = ticks_to_blend(pace, delay.guessed_ticks)
  plain = Blend(from, to, ticks, limits, step_ticks)
  if arrival.allows(plain.last_stride()) { return :direct(plain) }

  // A blend only reaches its velocity as its last tick ends, so have it do that a tick earlier.
  :run_up(Blend(from, arrival.run_up, ticks, limits, step_ticks), trend.latest)
}

// The ticks until the step is due, if the guess is still extending and close to the model's curve.
fn ticks_to_carry_on(trend: Trend, pace: Pace, delay: Delay) -> StepTicks? {
  ticks = try StepTicks.of(pace.step_ticks - delay.guessed_ticks)
  is_close = delay.error.abs() <= ticks * trend.stride_tolerance(pace.step_ticks)
  if is_close and delay.guessed_ticks <= pace.extend_ticks() { ticks } else { none }
}

// Takes one tick of the way to the destination.
pub fn Steering.move(edit self, edit rig: Actuator) {
  proved require rig.limits.max_change is none
  proved require @destination() is some(target) and rig.limits.is_in_travel(target)
  claim if @destination() is not none {
    @max_ticks_to_go(rig) < (old self).max_ticks_to_go(old rig)
  }

  // A target in the travel is always reached: the plan runs out, and then the distance does.
  claim if @destination() is some(target) {
    @ticks_left < old @ticks_left
      or (@ticks_left == 0 and (target - rig.position).abs() < (target - old rig.position).abs())
  }

  path = @path else panic("there's no destination")
  if @ticks_left > 0 { @ticks_left -= 1 }
  (wanted, velocity) = path.at(path.ticks() - @ticks_left)
  rig.move_toward(wanted)
  @velocity = velocity
  if @ticks_left == 0 and rig.position == path.target() { @path = none }
}

// Guesses one more tick, after `guessed_ticks` others.
pub fn Steering.guess(
  edit self,
  edit rig: Actuator,
  trend: Trend,
  pace: Pace,
  guessed_ticks: GuessTicks,
) {
  require guessed_ticks < pace.guess_ticks

  limits = rig.limits
  acceleration = if guessed_ticks < pace.extend_ticks() {
    // A curve that the rig can keep up with takes at least a step to turn round from the top speed.
    // A faster one may bend sharply enough to do that in one tick.
    top = 2.0 * F64(limits.max_per_tick) / F64(pace.step_ticks)
    trend.acceleration(guessed_ticks, pace.step_ticks).clamp(-top, top)
  } else {
    -@velocity / F64(pace.guess_ticks - guessed_ticks)
  }

  (low, high) = (F64(limits.low), F64(limits.high))
  ahead = (F64(rig.position) + @remainder + @velocity).clamp(low, high)
  velocity = (@velocity + acceleration).clamp(
    -blend.safe_speed(ahead - low, limits, pace.step_ticks),
    blend.safe_speed(high - ahead, limits, pace.step_ticks),
  )
  distance = @remainder + (@velocity + velocity) / 2.0
  wanted = blend.shifted(rig.position, distance)
  @remainder = distance - (F64(wanted) - F64(rig.position))
  rig.move_toward(wanted)
  @velocity = velocity
}

pub fn Steering.hold(edit self) { @velocity = 0.0 }

// How a rig that declares `accel` moves and guesses. It works in whole strides, and carries on from
// the Actuator's last one. This code only proposes positions, and the Actuator decides.
import ./actuator { Actuator, Limits, Position, Speed, Stride }
import ./approach { Approach, Pass }
import ./curve { Trend }
import ./motion { Delay, GuessTicks, Pace }

pub type Steering {
  pub readonly limit: Speed,          // the most that a stride may differ from the one before
  pub readonly ticks_left: Size = 0,  // of the approach
  approach: Approach? = none,         // none while the model is awaited
}
  claim if @approach is some(path) { path.limit == @limit and @ticks_left <= path.ticks }

pub fn Steering.new(limit: Speed) -> Steering { Steering { limit } }

pub fn Steering.destination(self) -> Position? { @approach?.target }

// The longest stride after which the rig can brake for `ticks`, and then hold.
pub fn stoppable_stride(ticks: GuessTicks, limit: Speed) -> Int { (ticks + 1) * limit }

// The Actuator may hold the rig back from its approach, and then it creeps the rest of the way.
pub spec fn Steering.max_ticks_to_go(self, rig: Actuator) -> Int {
  destination = @destination() else return 0
  if @ticks_left > 0 {
    return @ticks_left + approach.max_ticks_to_creep(rig.limits, @limit)
  }

  approach.ticks_to_creep(rig, destination, @limit)
}

pub spec fn max_ticks_per_move(limits: Limits, limit: Speed, pace: Pace) -> Int {
  planned = max(pace.step_ticks, approach.ticks_for_any_move(limits, limit))
  planned + approach.max_ticks_to_creep(limits, limit)
}

// Plans to reach the curve's latest target when its step is due, or as soon after as the rig can.
pub fn Steering.head_for(
  edit self,
  rig: Actuator,
  trend: Trend,
  pace: Pace,
  is_stop: Bool,
  delay: Delay,
) {
  pass = Pass {
    target: trend.latest,
    stride: within_speed(trend.stride(pace.step_ticks), rig.limits),
    tolerance: if is_stop { 0 } else { trend.stride_tolerance(pace.step_ticks) },
    most: min(stoppable_stride(pace.guess_ticks, @limit), rig.limits.max_per_tick),
  }

  ticks_until_due = pace.step_ticks - delay.guessed_ticks - delay.held_ticks
  path = Approach(rig, @limit, pass, ticks_until_due)
  @ticks_left = path.ticks
  @approach = path
}

// Takes one tick of the way to the destination. The rig only arrives with a stride that it can stop
// from in its guessed ticks, and at a stop, with none.
pub fn Steering.move(edit self, edit rig: Actuator, pace: Pace, is_stop: Bool) {
  proved require rig.limits.max_change == @limit
  proved require @destination() is some(target) and rig.limits.is_in_travel(target)
  claim if @destination() is not none {
    @max_ticks_to_go(rig) < (old self).max_ticks_to_go(old rig)
  }

  path = @approach else panic("there's no destination")
  if @ticks_left > 0 {
    rig.move_toward(rig.position + path.next_stride(rig, @ticks_left))
    @ticks_left -= 1
  } else {
    approach.creep(edit rig, path.target, @limit)
  }

  top = if is_stop { 0 } else { stoppable_stride(pace.guess_ticks, @limit) }
  if @ticks_left == 0 and rig.position == path.target and rig.stride.abs() <= top {
    @approach = none
  }
}

// Guesses one more tick, after `guessed_ticks` others. It brakes as early as the limit demands.
pub fn Steering.guess(
  self,
  edit rig: Actuator,
  trend: Trend,
  pace: Pace,
  guessed_ticks: GuessTicks,
) {
  require guessed_ticks < pace.guess_ticks

  (limits, last) = (rig.limits, rig.stride)
  ticks_to_hold = pace.guess_ticks - guessed_ticks
  stride = if guessed_ticks < pace.extend_ticks() {
    within_speed(trend.stride_after(guessed_ticks + 1, pace.step_ticks), limits)
  } else {
    slowed(last, ticks_to_hold)
  }

  // It eases up to an end of the travel, over about as many ticks as it takes to slow. But that
  // would make the rig late for a step that may still come in time, and inside the travel.
  var top = stoppable_stride(ticks_to_hold - 1, @limit)
  if guessed_ticks >= pace.step_ticks or not limits.is_in_travel(trend.predicted_target()) {
    room = if stride > 0 { limits.high - rig.position } else { rig.position - limits.low }
    ticks_to_end = 2 * room / max(last.abs(), 1)
    top = min(top, max(room / (1 + pace.guess_ticks / 4), slowed(last, ticks_to_end).abs()))
  }

  rig.move_toward(rig.position + stride.clamp(-top, top))
}

// The curve may be too fast for the rig.
fn within_speed(stride: Int, limits: Limits) -> Stride {
  stride.clamp(-limits.max_per_tick, limits.max_per_tick)
}

// The stride that follows this one when the rig slows evenly for `ticks`, and then stands still.
fn slowed(stride: Stride, ticks: Size) -> Stride { Stride(i128(stride) * ticks / (ticks + 1)) }

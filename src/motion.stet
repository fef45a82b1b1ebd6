// Chooses the rig's target for each tick. It moves to the model's target when there is one.
// Otherwise it extends the recent curve, slows down and holds. After a stop, it just holds.
import ./actuator { Actuator, ActuatorAtRest, Position, Speed, Stride }
import ./approach { Approach, Pass }
import ./curve { Blend, StepTicks, Trend, Waypoint }

// How many ticks in a row may be guessed, counting those that are spent slowing down.
pub type GuessTicks = Int where 0 <= it <= 1_000_000

pub data Pace { step_ticks: StepTicks, guess_ticks: GuessTicks }

// What the model asks for in a step. Until that's accepted, the target may be anywhere.
pub data Request { target: Int, is_stop: Bool }

// What the relay did while it waited for a step. All of it is 0 if the step was on time.
pub data Delay {
  guessed_ticks: Size = 0,
  held_ticks: Size = 0,
  error: Offset = 0,  // the target that the guess was based on, less the real one
  gap: Offset = 0,    // where the guess had taken the rig, less the real target
}

// The difference between a target and a prediction, which may lie far outside the travel.
pub type Offset = Int where -800_000_000_000 <= it <= 800_000_000_000

// Why a tick's target is what it is.
pub table Mode | is_guess: Bool {
  move         | false  // on the way to the model's target
  arrive       | false  // exactly at the model's target
  extend       | true
  slow         | true
  hold         | false
}

// The way to the model's target. A rig that has a limit on acceleration gets an approach.
type Plan = blend(Blend) | approach(Approach)

fn Plan.target(self) -> Position {
  match self {
    :blend(blend) => blend.target
    :approach(path) => path.target
  }
}

pub type Motion {
  pub readonly actuator: Actuator,
  pub readonly pace: Pace,
  pub readonly trend: Trend,
  pub readonly is_stop: Bool = false,          // whether the model's latest target is a stop
  pub readonly guessed_ticks: GuessTicks = 0,  // since the model's latest target came
  pub readonly held_ticks: Size = 0,           // since then too, unless it's a stop
  pub readonly ticks_left: Size = 0,           // of the plan
  plan: Plan? = none,                          // none while the model is awaited

  // With a limit on acceleration, the actuator's stride takes the place of these.
  velocity: F64 = 0.0,
  remainder: F64 = 0.0,  // how far the guess is past the whole nanometer that the rig was sent
}
  claim @guessed_ticks <= @pace.guess_ticks
  claim if @plan is some(plan) {
    @guessed_ticks == 0 and @actuator.limits.is_in_travel(plan.target()) and match plan {
      :blend(_) => @actuator.limits.max_change is none
      :approach(path) => @actuator.limits.max_change == path.limit and @ticks_left <= path.ticks
    }
  }

  // While the model is awaited, the rig can stand still by the time that its guessed ticks run out.
  claim if @plan is none and @actuator.limits.max_change is some(limit) {
    @actuator.stride.abs() <= stoppable_stride(@pace.guess_ticks - @guessed_ticks, limit)
  }

  // Nothing is guessed after a stop. With a limit on acceleration, the rig is at rest there.
  claim if @is_stop {
    @guessed_ticks == 0
      and if @plan is none and @actuator.limits.max_change is not none { @actuator.stride == 0 }
  }

// The longest stride after which the rig can brake for `ticks`, and then hold.
fn stoppable_stride(ticks: GuessTicks, limit: Speed) -> Int { (ticks + 1) * limit }

pub fn Motion.new(actuator: ActuatorAtRest, pace: Pace) -> Motion {
  Motion { actuator, pace, trend: Trend.at_rest(actuator.position) }
}

pub fn Motion.position(self) -> Position { @actuator.position }

// The model's target, until the rig has been commanded to it.
pub fn Motion.destination(self) -> Position? { @plan?.target() }

// The rig arrives at its destination within this many ticks. The Actuator may hold it back from its
// plan, and then it covers what's left at the top speed.
pub spec fn Motion.max_ticks_to_go(self) -> Int {
  destination = @destination() else return 0
  limits = @actuator.limits
  if limits.max_change is some(limit) {
    if @ticks_left > 0 {
      return @ticks_left + approach.max_ticks_to_creep(limits, limit)
    }

    return approach.ticks_to_creep(@actuator, destination, limit)
  }

  if @ticks_left > 0 {
    return @ticks_left + limits.ticks_to_cover(limits.high - limits.low)
  }

  max(limits.ticks_to_cover(destination - @position()), 1)
}

// The most ticks that any move takes.
pub spec fn Motion.max_ticks_per_move(self) -> Int {
  limits = @actuator.limits
  if limits.max_change is some(limit) {
    planned = max(@pace.step_ticks, approach.ticks_for_any_move(limits, limit))
    return planned + approach.max_ticks_to_creep(limits, limit)
  }

  max(@pace.step_ticks, @pace.guess_ticks) + 2 * limits.ticks_to_cover(limits.high - limits.low) + 1
}

// Measures the wait for the model's next target, if that comes now.
pub fn Motion.delay_of(self, target: Position) -> Delay {
  if @guessed_ticks == 0 { return Delay { held_ticks: @held_ticks } }
  Delay {
    guessed_ticks: @guessed_ticks,
    held_ticks: @held_ticks,
    error: @trend.predicted_target() - target,
    gap: @position() - target,
  }
}

// Sets off for the model's next target, from wherever the rig is and at the velocity that it has.
pub fn Motion.head_for(edit self, request: Request) {
  proved require @actuator.limits.is_in_travel(request.target)
  claim @destination() == request.target and @max_ticks_to_go() <= @max_ticks_per_move()
  claim @actuator == old @actuator and @pace == old @pace and @is_stop == request.is_stop
  claim if @actuator.limits.max_change is not none {
    @ticks_left >= @pace.step_ticks - old @guessed_ticks - old @held_ticks
  }

  Request { target, is_stop } = request
  limits = @actuator.limits
  delay = @delay_of(target)

  // A curve that's at rest has no velocity to pass at, and forgets the earlier targets.
  @trend = if is_stop { Trend.at_rest(target) } else { @trend.followed_by(target) }
  if limits.max_change is some(limit) {
    pass = Pass {
      target,
      stride: @trend.stride(0, limits, @pace.step_ticks),
      tolerance: if is_stop { 0 } else { @trend.stride_tolerance(@pace.step_ticks) },
      most: min(stoppable_stride(@pace.guess_ticks, limit), limits.max_per_tick),
    }

    ticks_until_due = @pace.step_ticks - @guessed_ticks - @held_ticks
    path = Approach(@actuator, limit, pass, ticks_until_due)
    @ticks_left = path.ticks
    @plan = :approach(path)
  } else {
    is_late = @guessed_ticks > 0 or @held_ticks > 0
    blend = if is_late and not is_stop { @late_blend(delay.error) } else { @plain_blend() }
    @ticks_left = blend.ticks
    @plan = :blend(blend)
  }

  @is_stop = is_stop
  @guessed_ticks = 0
  @held_ticks = 0
  @remainder = 0.0
}

// The way to the model's latest target, for a rig with no limit on acceleration.
fn Motion.plain_blend(self) -> Blend {
  @blend_to(@trend.waypoint(@actuator.limits, @pace.step_ticks), @ticks_to_blend())
}

// The same for a step that was waited for, which has to arrive with the curve's stride. `error` is
// the target that the guess was based on, less the real one.
fn Motion.late_blend(self, error: Int) -> Blend {
  proved require @actuator.limits.is_in_travel(@trend.latest)

  (limits, step_ticks) = (@actuator.limits, @pace.step_ticks)
  if @ticks_to_carry_on(error) is some(ticks) {
    direct = @blend_to(@trend.waypoint(limits, step_ticks), ticks)
    if direct.is_smooth(limits, step_ticks) and @passes_well(direct) { return direct }
  }

  plain = @plain_blend()
  if @passes_well(plain) { return plain }

  // A blend only reaches its velocity as its last tick ends, so have it do that a tick earlier.
  @blend_to(@trend.run_up(limits, step_ticks), @ticks_to_blend()).as_run_up_to(@trend.latest)
}

fn Motion.blend_to(self, to: Waypoint, wanted_ticks: StepTicks) -> Blend {
  from = Waypoint { position: @position(), velocity: @velocity }
  Blend(from, to, wanted_ticks, @actuator.limits, @pace.step_ticks)
}

fn Motion.passes_well(self, blend: Blend) -> Bool {
  @trend.allows_stride(blend.last_stride(), @actuator.limits, @pace.step_ticks)
}

// The ticks until the step is due, if the guess is still extending and close to the model's curve.
fn Motion.ticks_to_carry_on(self, error: Int) -> StepTicks? {
  ticks = try StepTicks.of(@pace.step_ticks - @guessed_ticks)
  is_close = error.abs() <= ticks * @trend.stride_tolerance(@pace.step_ticks)
  if is_close and @guessed_ticks <= @pace.guess_ticks / 2 { ticks } else { none }
}

// A short guess has done part of the step, so the rest keeps to the schedule. A long one may have
// strayed far, so it gets as long to come back as it took to go.
fn Motion.ticks_to_blend(self) -> StepTicks {
  max(@pace.step_ticks - @guessed_ticks, @guessed_ticks)
}

// Moves on by one tick, whose target is then `position()`.
pub fn Motion.tick(edit self) -> Mode {
  claim @actuator.limits == old @actuator.limits and @pace == old @pace
  claim (@position() - (old self).position()).abs() <= @actuator.limits.max_per_tick
  claim match result {
    :move => @destination() == (old self).destination() and @destination() is not none
    :arrive => (old self).destination() == @position() and @destination() is none
    :extend | :slow | :hold => (old self).destination() is none and @destination() is none
  }

  claim if result is :move { @max_ticks_to_go() < (old self).max_ticks_to_go() }
  claim @guessed_ticks == old @guessed_ticks + if result.is_guess { 1 } else { 0 }
  claim @held_ticks == old @held_ticks + if result is :hold and not @is_stop { 1 } else { 0 }
  claim if result is :hold {
    @position() == (old self).position() and (@is_stop or @guessed_ticks == @pace.guess_ticks)
  }

  claim @is_stop == old @is_stop and if @is_stop { not result.is_guess }

  if @plan is some(:blend(blend)) { return @follow(blend) }
  if @plan is some(:approach(path)) { return @close_in(path) }
  if not @is_stop and @guessed_ticks < @pace.guess_ticks {
    return if @actuator.limits.max_change is some(limit) { @guess_within(limit) } else { @guess() }
  }

  @actuator.move_toward(@position())
  @velocity = 0.0
  if not @is_stop { @held_ticks += 1 }
  :hold
}

fn Motion.follow(edit self, blend: Blend) -> Mode {
  proved require @actuator.limits.max_change is none

  // A target in the travel is always reached: the plan runs out, and then the distance does.
  claim if result is :move and @actuator.limits.is_in_travel(blend.target) {
    @ticks_left < old @ticks_left
      or (@ticks_left == 0
        and (blend.target - @position()).abs() < (blend.target - (old self).position()).abs())
  }

  if @ticks_left > 0 { @ticks_left -= 1 }
  (wanted, velocity) = blend.at(@ticks_left)
  @actuator.move_toward(wanted)
  @velocity = velocity
  if @ticks_left > 0 or @position() != blend.target { return :move }
  @plan = none
  :arrive
}

fn Motion.close_in(edit self, path: Approach) -> Mode {
  proved require @plan == :approach(path)

  if @ticks_left > 0 {
    @actuator.move_toward(@position() + path.next_stride(@actuator, @ticks_left))
    @ticks_left -= 1
  } else {
    approach.creep(edit @actuator, path.target, path.limit)
  }

  top = if @is_stop { 0 } else { stoppable_stride(@pace.guess_ticks, path.limit) }
  can_stop = @actuator.stride.abs() <= top
  if @ticks_left > 0 or @position() != path.target or not can_stop { return :move }
  @plan = none
  :arrive
}

// Extends the curve for the first half of the allowed ticks, and slows evenly during the rest.
fn Motion.guess(edit self) -> Mode {
  require @guessed_ticks < @pace.guess_ticks
  proved require @plan is none and not @is_stop and @actuator.limits.max_change is none

  limits = @actuator.limits
  is_extending = @guessed_ticks < @pace.guess_ticks / 2
  acceleration = if is_extending {
    @trend.acceleration(@guessed_ticks, limits, @pace.step_ticks)
  } else {
    -@velocity / F64(@pace.guess_ticks - @guessed_ticks)
  }

  (low, high) = (F64(limits.low), F64(limits.high))
  ahead = (F64(@position()) + @remainder + @velocity).clamp(low, high)
  velocity = (@velocity + acceleration).clamp(
    -curve.safe_speed(ahead - low, limits, @pace.step_ticks),
    curve.safe_speed(high - ahead, limits, @pace.step_ticks),
  )
  distance = @remainder + (@velocity + velocity) / 2.0
  wanted = curve.shifted(@position(), distance)
  @remainder = distance - (F64(wanted) - F64(@position()))
  @actuator.move_toward(wanted)
  @velocity = velocity
  @guessed_ticks += 1
  if is_extending { :extend } else { :slow }
}

// The same guess in whole strides, which brakes as early as the limit on acceleration demands.
fn Motion.guess_within(edit self, limit: Speed) -> Mode {
  require @guessed_ticks < @pace.guess_ticks
  proved require @plan is none and not @is_stop and @actuator.limits.max_change == limit

  (limits, last) = (@actuator.limits, @actuator.stride)
  is_extending = @guessed_ticks < @pace.guess_ticks / 2
  ticks_to_hold = @pace.guess_ticks - @guessed_ticks
  stride = if is_extending {
    @trend.stride(@guessed_ticks + 1, limits, @pace.step_ticks)
  } else {
    slowed(last, ticks_to_hold)
  }

  // It eases up to an end of the travel, over about as many ticks as it takes to slow. But that
  // would make the rig late for a step that may still come in time, and inside the travel.
  var top = stoppable_stride(ticks_to_hold - 1, limit)
  if @guessed_ticks >= @pace.step_ticks or not limits.is_in_travel(@trend.predicted_target()) {
    room = if stride > 0 { limits.high - @position() } else { @position() - limits.low }
    ticks_to_end = 2 * room / max(last.abs(), 1)
    top = min(top, max(room / (1 + @pace.guess_ticks / 4), slowed(last, ticks_to_end).abs()))
  }

  @actuator.move_toward(@position() + stride.clamp(-top, top))
  @guessed_ticks += 1
  if is_extending { :extend } else { :slow }
}

// The stride that follows this one when the rig slows evenly for `ticks`, and then stands still.
fn slowed(stride: Stride, ticks: Size) -> Stride { Stride(i128(stride) * ticks / (ticks + 1)) }

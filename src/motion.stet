// Chooses the rig's target for each tick. It moves to the model's target when there is one.
// Otherwise it extends the recent curve, slows down and holds. After a stop, it just holds.
//
// This file decides which of those a tick does. How the rig does it depends on whether it declared
// `accel`, and is in with_accel.stet or without_accel.stet.
import ./actuator { Actuator, ActuatorAtRest, Position }
import ./curve { StepTicks, Trend }
import ./with_accel
import ./without_accel

// How many ticks in a row may be guessed, counting those that are spent slowing down.
pub type GuessTicks = Int where 0 <= it <= 1_000_000

pub data Pace { step_ticks: StepTicks, guess_ticks: GuessTicks }

// A guess extends the curve for the first half of its ticks, and slows evenly during the rest.
pub fn Pace.extend_ticks(self) -> GuessTicks { @guess_ticks / 2 }

// What the model asks for in a step. Until that's accepted, the target may be anywhere.
pub data Request { target: Int, is_stop: Bool }

// What the relay did while it waited for a step. All of it is 0 if the step was on time.
pub data Delay {
  guessed_ticks: Size = 0,
  held_ticks: Size = 0,
  error: Offset = 0,  // the target that the guess was based on, less the real one
  gap: Offset = 0,    // where the guess had taken the rig, less the real target
}

// The difference between a target and a prediction, which may lie far outside the travel.
pub type Offset = Int where -800_000_000_000 <= it <= 800_000_000_000

// Why a tick's target is what it is.
pub table Mode | is_guess: Bool {
  move         | false  // on the way to the model's target
  arrive       | false  // exactly at the model's target
  extend       | true
  slow         | true
  hold         | false
}

type Steering = with_accel(with_accel.Steering) | without_accel(without_accel.Steering)

pub type Motion {
  pub readonly actuator: Actuator,
  pub readonly pace: Pace,
  pub readonly trend: Trend,
  pub readonly is_stop: Bool = false,          // whether the model's latest target is a stop
  pub readonly guessed_ticks: GuessTicks = 0,  // since the model's latest target came
  pub readonly held_ticks: Size = 0,           // since then too, unless it's a stop
  steering: Steering,
}
  claim @guessed_ticks <= @pace.guess_ticks
  claim match @steering {
    :with_accel(steering) => @actuator.limits.max_change == steering.limit
    :without_accel(_) => @actuator.limits.max_change is none
  }
  claim if @destination() is some(target) {
    @guessed_ticks == 0 and @actuator.limits.is_in_travel(target)
  }

  // While the model is awaited, the rig can stand still by the time that its guessed ticks run out.
  claim if @destination() is none and @actuator.limits.max_change is some(limit) {
    @actuator.stride.abs() <= with_accel.stoppable_stride(@pace.guess_ticks - @guessed_ticks, limit)
  }

  // Nothing is guessed after a stop. With a limit on acceleration, the rig is at rest there.
  claim if @is_stop {
    @guessed_ticks == 0
      and if @destination() is none and @actuator.limits.max_change is not none {
        @actuator.stride == 0
      }
  }

pub fn Motion.new(actuator: ActuatorAtRest, pace: Pace) -> Motion {
  steering: Steering = match actuator.limits.max_change {
    some(limit) => :with_accel(with_accel.Steering(limit))
    none => :without_accel(without_accel.Steering())
  }

  Motion { actuator, pace, trend: Trend.at_rest(actuator.position), steering }
}

pub fn Motion.position(self) -> Position { @actuator.position }

// The model's target, until the rig has been commanded to it.
pub fn Motion.destination(self) -> Position? {
  match @steering {
    :with_accel(steering) => steering.destination()
    :without_accel(steering) => steering.destination()
  }
}

// How many more ticks the move to it is planned to take.
pub fn Motion.ticks_left(self) -> Size {
  match @steering {
    :with_accel(steering) => steering.ticks_left
    :without_accel(steering) => steering.ticks_left
  }
}

// The rig arrives at its destination within this many ticks, even if it can't keep to that plan.
pub spec fn Motion.max_ticks_to_go(self) -> Int {
  match @steering {
    :with_accel(steering) => steering.max_ticks_to_go(@actuator)
    :without_accel(steering) => steering.max_ticks_to_go(@actuator)
  }
}

// The most ticks that any move takes.
pub spec fn Motion.max_ticks_per_move(self) -> Int {
  match @actuator.limits.max_change {
    some(limit) => with_accel.max_ticks_per_move(@actuator.limits, limit, @pace)
    none => without_accel.max_ticks_per_move(@actuator.limits, @pace)
  }
}

// Measures the wait for the model's next target, if that comes now.
pub fn Motion.delay_of(self, target: Position) -> Delay {
  if @guessed_ticks == 0 { return Delay { held_ticks: @held_ticks } }
  Delay {
    guessed_ticks: @guessed_ticks,
    held_ticks: @held_ticks,
    error: @trend.predicted_target() - target,
    gap: @position() - target,
  }
}

// Sets off for the model's next target, from wherever the rig is and at the velocity that it has.
pub fn Motion.head_for(edit self, request: Request) {
  proved require @actuator.limits.is_in_travel(request.target)
  claim @destination() == request.target and @max_ticks_to_go() <= @max_ticks_per_move()
  claim @actuator == old @actuator and @pace == old @pace and @is_stop == request.is_stop
  claim if @actuator.limits.max_change is not none {
    @ticks_left() >= @pace.step_ticks - old @guessed_ticks - old @held_ticks
  }

  Request { target, is_stop } = request
  delay = @delay_of(target)

  // A curve that's at rest has no velocity to pass at, and forgets the earlier targets.
  @trend = if is_stop { Trend.at_rest(target) } else { @trend.followed_by(target) }
  match edit @steering {
    :with_accel(steering) => steering.head_for(@actuator, @trend, @pace, is_stop, delay)
    :without_accel(steering) => steering.head_for(@actuator, @trend, @pace, is_stop, delay)
  }

  @is_stop = is_stop
  @guessed_ticks = 0
  @held_ticks = 0
}

// Moves on by one tick, whose target is then `position()`.
pub fn Motion.tick(edit self) -> Mode {
  claim @actuator.limits == old @actuator.limits and @pace == old @pace
  claim (@position() - (old self).position()).abs() <= @actuator.limits.max_per_tick
  claim match result {
    :move => @destination() == (old self).destination() and @destination() is not none
    :arrive => (old self).destination() == @position() and @destination() is none
    :extend | :slow | :hold => (old self).destination() is none and @destination() is none
  }

  claim if result is :move { @max_ticks_to_go() < (old self).max_ticks_to_go() }
  claim @guessed_ticks == old @guessed_ticks + if result.is_guess { 1 } else { 0 }
  claim @held_ticks == old @held_ticks + if result is :hold and not @is_stop { 1 } else { 0 }
  claim if result is :hold {
    @position() == (old self).position() and (@is_stop or @guessed_ticks == @pace.guess_ticks)
  }

  claim @is_stop == old @is_stop and if @is_stop { not result.is_guess }

  if @destination() is not none { return @move() }
  if not @is_stop and @guessed_ticks < @pace.guess_ticks { return @guess() }
  @hold()
}

fn Motion.move(edit self) -> Mode {
  proved require @destination() is not none

  match edit @steering {
    :with_accel(steering) => steering.move(edit @actuator, @pace, @is_stop)
    :without_accel(steering) => steering.move(edit @actuator)
  }

  if @destination() is none { :arrive } else { :move }
}

fn Motion.guess(edit self) -> Mode {
  proved require @destination() is none and not @is_stop and @guessed_ticks < @pace.guess_ticks

  match edit @steering {
    :with_accel(steering) => steering.guess(edit @actuator, @trend, @pace, @guessed_ticks)
    :without_accel(steering) => steering.guess(edit @actuator, @trend, @pace, @guessed_ticks)
  }

  @guessed_ticks += 1
  if @guessed_ticks <= @pace.extend_ticks() { :extend } else { :slow }
}

fn Motion.hold(edit self) -> Mode {
  proved require @destination() is none and (@is_stop or @guessed_ticks == @pace.guess_ticks)

  @actuator.move_toward(@position())
  if edit @steering is :without_accel(steering) { steering.hold() }
  if not @is_stop { @held_ticks += 1 }
  :hold
}

// One run of the rig. It numbers the rig's ticks and the model's steps, and pairs each step with
// the force of the tick that reached its target.
import ./actuator { ActuatorAtRest, Position, Stride }
import ./motion { Delay, Mode, Motion, Pace, Request }
import ./paged_list { PagedList }

// In millinewtons. The relay only passes it on.
pub type Force = Int

// A step that has its force, which the rig measured at `tick`. Its number is its place in the run.
pub data Step { request: Request, tick: Size, force: Force, delay: Delay }

// How the rig reached a step: its stride in that tick, and how many ticks after the step was due.
pub data Timing { stride: Stride, behind: Size }

// What the model is told of a step. Only a rig with a limit on acceleration keeps time.
pub data Reading { step: Step, timing: Timing? }

// A step that has no force yet. Its `due` tick is a step after the last one arrived, or if it
// begins afresh, after it was accepted. `arrival` is the tick that reached its target, once one
// has, and `stride` is that tick's.
pub data OpenStep {
  request: Request,
  delay: Delay,
  due: DueTick,
  arrival: Size? = none,
  stride: Stride = 0,
}

pub type DueTick = Int where 0 <= it <= 1 << 57

// What's known of a step from when it's accepted, with or without a force.
pub data Accepted { request: Request, delay: Delay }

pub type RigFault = wrong_tick

pub type StepRefusal = wrong_step | changed_target | outside_travel

// Ticks and steps are numbered from 1.
pub type Run {
  pub readonly motion: Motion,
  pub readonly ticks: Size = 0,           // how many targets the rig has been given
  pub readonly measured_ticks: Size = 0,  // how many of those it has reported a force for
  pub readonly steps: PagedList<Step> = PagedList(),
  pub readonly open_step: OpenStep? = none,

  // These are apart from `steps`, so that a run that doesn't keep time spends no memory on them.
  pub readonly timings: PagedList<Timing> = PagedList(),
  pub readonly total_behind: Size = 0,

  pub readonly targets: ProofOnly<List<Int>> = proof_only([]),  // of every tick
  pub readonly modes: ProofOnly<List<Mode>> = proof_only([]),  // of every tick
  pub readonly forces: ProofOnly<List<Int>> = proof_only([]),  // of every measured tick
  requested_at: ProofOnly<List<Int>> = proof_only([]),  // `ticks`, when each step was accepted
  origin: ProofOnly<Position>,  // where the rig stood at the start
}
  claim @targets.size == @ticks and @forces.size == @measured_ticks and @measured_ticks <= @ticks
  claim @modes.size == @ticks and @requested_at.size == @step_count()

  // No target of the whole run leaves the declared travel, or is further from the one before it
  // than the declared speed allows.
  claim every target in @targets {
    @motion.actuator.limits.low <= target <= @motion.actuator.limits.high
  }
  claim every at in 1..@targets.size {
    (@targets[at] - @targets[at - 1]).abs() <= @motion.actuator.limits.max_per_tick
  }
  claim if @targets.first() is some(target) {
    (target - @origin).abs() <= @motion.actuator.limits.max_per_tick
  }
  claim @motion.position() == (@targets.last() else @origin)

  // If the rig declared its acceleration, no stride of the whole run differs from the one before by
  // more than the limit.
  claim if @motion.actuator.limits.max_change is some(limit) {
    every tick in 1..=@ticks { (@stride_at(tick) - @stride_at(tick - 1)).abs() <= limit }
  }
  claim @motion.actuator.stride == @stride_at(@ticks)
  claim if @step_count() == 0 { @motion.actuator.stride == 0 }

  claim every method { @continues(old self) }

  // Each step has one force, which was measured when the rig was commanded to that step's target.
  claim every step in @steps.items {
    1 <= step.tick <= @measured_ticks
      and @targets.get(step.tick - 1) == step.request.target
      and @modes.get(step.tick - 1) == :arrive
      and @forces.get(step.tick - 1) == step.force
  }

  // The rig is either on its way to an open step's target, or has yet to report the force there.
  claim match @open_step {
    none => @motion.destination() is none
    some(open) => match open.arrival {
      none => @motion.destination() == open.request.target
      some(tick) => @motion.destination() is none
        and @measured_ticks < tick <= @ticks
        and @targets.get(tick - 1) == open.request.target
        and @modes.get(tick - 1) == :arrive
    }
  }

  // In a run that keeps time, no step arrives before it's due, and each one's timing agrees with
  // what the rig was sent.
  claim @timings.size == if @keeps_time() { @steps.size } else { 0 }
  claim every index, timing in @timings.items {
    tick = @steps.items[index].tick
    timing.stride == @stride_at(tick) and timing.behind == tick - @due_at(index)
  }
  claim @total_behind == @timings.items.sum(timing => timing.behind)
  claim @total_behind <= (@steps.last()?.tick else 0)
  claim if @open_step is some(open) { open.due > (@steps.last()?.tick else 0) }
  claim if @keeps_time() and @open_step is some(open) {
    open.due == @due_at(@steps.size) and match open.arrival {
      none => open.due <= @ticks + max(@motion.ticks_left(), 1)
      some(tick) => open.due <= tick and open.stride == @stride_at(tick)
    }
  }

  // An accepted step is reached, in a number of ticks that depends only on what the rig declared.
  claim if @open_step is some(open) and open.arrival is none {
    @motion.max_ticks_to_go() >= 1
      and @ticks - @requested_at[@steps.size] + @motion.max_ticks_to_go()
        <= @motion.max_ticks_per_move()
  }
  claim every method {
    @requested_at
      == if @step_count() == (old self).step_count() {
        old @requested_at
      } else {
        old @requested_at + [old @ticks]
      }
  }

  // Once a stop has arrived, every tick is a hold at its target until the next step is accepted.
  claim @motion.is_stop == @is_stop(@step_count())
  claim if @is_stop(@step_count()) and arrived_at(@steps, @open_step) is some(tick) {
    @accepted(@step_count())?.request.target == @motion.position()
      and every at in tick..@ticks { @modes[at] == :hold and @targets[at] == @motion.position() }
  }

  // In a run that keeps time, the rig is at rest when a stop arrives.
  claim every index, timing in @timings.items {
    if @steps.items[index].request.is_stop { timing.stride == 0 }
  }
  claim if @keeps_time() and @open_step is some(open) and open.request.is_stop { open.stride == 0 }

  // Unless it's a stop, the ticks since the rig reached the model's latest target are guessed up to
  // the allowed number, and held from then on.
  claim if not @is_stop(@step_count()) and arrived_at(@steps, @open_step) is some(tick) {
    @motion.guessed_ticks == min(@ticks - tick, @motion.pace.guess_ticks)
      and @motion.held_ticks == @ticks - tick - @motion.guessed_ticks
  } else {
    @motion.guessed_ticks == 0 and @motion.held_ticks == 0
  }

  // The rig was told that just those were guesses, and to hold for the rest.
  claim if arrived_at(@steps, @open_step) is some(tick) {
    @modes[tick..].count(mode => mode is :extend | :slow) == @motion.guessed_ticks
      and @modes[tick..].count(mode => mode is :hold) == @ticks - tick - @motion.guessed_ticks
  }

  // The curve goes through the model's last three targets, but none from before a stop.
  claim @motion.trend.latest == @recent_target(0)
    and @motion.trend.middle == @recent_target(1)
    and @motion.trend.oldest == @recent_target(2)

  // Steps come one at a time, and each one's figures describe the wait for it.
  claim every method {
    number = (old self).step_count() + 1
    @step_count() <= number
      and if @accepted(number) is some(step) {
        (old self).is_true_delay(step.delay, step.request.target)
      }
  }

// The tick that reached the model's latest target, if one has.
spec fn arrived_at(steps: PagedList<Step>, open_step: OpenStep?) -> Size? {
  if open_step is some(open) { open.arrival } else { steps.last()?.tick }
}

// A tick's target. Before the first, the rig was at rest.
spec fn Run.target_at(self, tick: Int) -> Int { @targets.get(tick - 1) else @origin }

spec fn Run.stride_at(self, tick: Int) -> Int { @target_at(tick) - @target_at(tick - 1) }

// When the step that follows `count` others is due.
spec fn Run.due_at(self, count: Int) -> Int {
  if @steps.items.get(count - 1) is some(previous) and not previous.request.is_stop {
    return previous.tick + @motion.pace.step_ticks
  }

  (@requested_at.get(count) else 0) + @motion.pace.step_ticks
}

// Claims use this to judge `Run.find`, so it mustn't call that.
pub spec fn Run.accepted(self, number: Int) -> Accepted? {
  if @steps.items.get(number - 1) is some(step) {
    return Accepted { request: step.request, delay: step.delay }
  }

  if number == @steps.size + 1 and @open_step is some(open) {
    Accepted { request: open.request, delay: open.delay }
  } else {
    none
  }
}

spec fn Run.is_stop(self, number: Int) -> Bool { @accepted(number)?.request.is_stop == true }

// The target up to two steps before the latest. Before the first step, the rig was at rest, and a
// stop counts as if it always had been.
spec fn Run.recent_target(self, age: Int) -> Int {
  latest = @step_count()
  oldest = if @is_stop(latest) { latest } else if @is_stop(latest - 1) { latest - 1 } else { 0 }
  @accepted(max(latest - age, oldest))?.request.target else @origin
}

// Whether these are the right figures for a step that comes now. It goes only by what the model has
// sent and the rig has been sent.
spec fn Run.is_true_delay(self, delay: Delay, target: Int) -> Bool {
  previous = @steps.last() else return delay == Delay {}
  if previous.request.is_stop { return delay == Delay {} }
  waited = @modes.slice(previous.tick, @modes.size) else return false
  position = @targets.last() else return false
  predicted = 3 * @recent_target(0) - 3 * @recent_target(1) + @recent_target(2)
  delay.guessed_ticks == waited.count(mode => mode is :extend | :slow)
    and delay.held_ticks == waited.count(mode => mode is :hold)
    and if delay.guessed_ticks > 0 {
      delay.error == predicted - target and delay.gap == position - target
    } else {
      delay.error == 0 and delay.gap == 0
    }
}

// What the rig declared never changes, and nor does a past tick, or a step's target, figures,
// force or timing.
pub spec fn Run.continues(self, earlier: Run) -> Bool {
  @motion.actuator.limits == earlier.motion.actuator.limits
    and @motion.pace == earlier.motion.pace
    and every index, step in earlier.steps.items { @steps.items.get(index) == step }
    and every index, timing in earlier.timings.items { @timings.items.get(index) == timing }
    and @accepted(earlier.step_count()) == earlier.accepted(earlier.step_count())
    and @origin == earlier.origin
    and earlier.targets.is_prefix_of(@targets)
    and earlier.modes.is_prefix_of(@modes)
    and earlier.forces.is_prefix_of(@forces)
    and (@ticks > earlier.ticks or @motion.position() == earlier.motion.position())
}

pub fn Run.new(actuator: ActuatorAtRest, pace: Pace) -> Run {
  claim result.motion.actuator == actuator and result.motion.pace == pace

  Run { motion: Motion(actuator, pace), origin: proof_only(actuator.position) }
}

// How many steps the model has sent, with or without a force.
pub fn Run.step_count(self) -> Size {
  claim every number: Int { (@accepted(number) is not none) == (1 <= number <= result) }

  @steps.size + (if @open_step is none { 0 } else { 1 })
}

// Whether the model has sent a step. Until then there's no curve to extend.
pub fn Run.has_begun(self) -> Bool { @step_count() > 0 }

// Whether the rig declared its acceleration.
pub fn Run.keeps_time(self) -> Bool { @motion.actuator.limits.max_change is not none }

// Returns the rig's target for its next tick.
pub fn Run.tick(edit self, number: Size) -> (Position, Mode) {
  claim succeeds == (number == old @ticks + 1)
  claim @motion.actuator.limits == old @motion.actuator.limits
  claim if succeeds {
    (target, mode) = result
    limits = @motion.actuator.limits
    previous = (old self).motion.position()
    @targets == old @targets + [target]
      and @modes == old @modes + [mode]
      and target == @motion.position()
      and limits.low <= target <= limits.high
      and (target - previous).abs() <= limits.max_per_tick
      and @motion.guessed_ticks == old @motion.guessed_ticks + (if mode.is_guess { 1 } else { 0 })
  }

  // A rig that has waited for longer than it may guess doesn't move.
  claim if succeeds and arrived_at(old @steps, old @open_step) is some(tick) {
    number - tick <= @motion.pace.guess_ticks or result == ((old self).motion.position(), :hold)
  }

  // Nor does one that has arrived at a stop.
  claim if succeeds
      and arrived_at(old @steps, old @open_step) is not none
      and @accepted(@step_count()) is some(latest)
      and latest.request.is_stop {
    result == (latest.request.target, :hold)
  }

  if number != @ticks + 1 { fail RigFault.wrong_tick }
  mode = if @has_begun() { @motion.tick() } else { Mode.hold }
  if mode is :arrive and edit @open_step is some(open) {
    open.arrival = number
    open.stride = @motion.actuator.stride
  }

  target = @motion.position()
  @ticks = number
  @targets = proof_only(@targets + [target])
  @modes = proof_only(@modes + [mode])
  (target, mode)
}

// Takes the force that the rig measured at a tick. Returns whether it was the open step's.
pub fn Run.measure(edit self, tick: Size, force: Force) -> Bool {
  claim succeeds == (tick == old @measured_ticks + 1 and tick <= @ticks)
  claim if succeeds { @forces == old @forces + [force] }
  claim if succeeds and old @open_step is some(open) and open.arrival == tick {
    step = Step { request: open.request, tick, force, delay: open.delay }
    result and @steps.items == old @steps.items + [step] and @open_step is none
  } else {
    identical(@steps, old @steps) and @open_step == old @open_step
  }

  if tick != @measured_ticks + 1 or tick > @ticks { fail RigFault.wrong_tick }
  @measured_ticks = tick
  @forces = proof_only(@forces + [force])
  open = @open_step else return false
  if open.arrival != tick { return false }
  if @motion.actuator.limits.max_change is not none {
    @timings.push(Timing { stride: open.stride, behind: tick - open.due })
    @total_behind += tick - open.due
  }

  @steps.push(Step { request: open.request, tick, force, delay: open.delay })
  @open_step = none
  true
}

// Whether `Run.request` would accept this as a new step.
pub fn Run.can_add_step(self, number: Size, request: Request) -> Bool {
  @open_step is none
    and number == @steps.size + 1
    and @motion.actuator.limits.is_in_travel(request.target)
}

// Takes the model's target for a step. A model that lost its connection may send a step again,
// which changes nothing.
pub fn Run.request(edit self, number: Size, request: Request) {
  spec is_next = number == old @steps.size + 1 and old @open_step is none
  claim identical(@steps, old @steps) and @motion.actuator == old @motion.actuator
  claim if is_next {
    succeeds == @motion.actuator.limits.is_in_travel(request.target)
  }

  claim if succeeds { @request_of(number) == request }
  claim if (old self).request_of(number) is some(earlier) {
    if earlier == request { succeeds } else { fails :changed_target }
  }

  claim if succeeds and is_next {
    @open_step?.delay.guessed_ticks == old @motion.guessed_ticks
  } else {
    identical(self, old self)
  }

  if @request_of(number) is some(earlier) {
    if earlier != request { fail StepRefusal.changed_target }
    return
  }

  if number != @steps.size + 1 { fail StepRefusal.wrong_step }
  if not @motion.actuator.limits.is_in_travel(request.target) { fail StepRefusal.outside_travel }
  delay = @motion.delay_of(request.target)
  due = (@awaited_since() else @ticks) + @motion.pace.step_ticks
  @open_step = OpenStep { request, delay, due }
  @requested_at = proof_only(@requested_at + [@ticks])
  @motion.head_for(request)
}

// Returns the step once it has its force.
pub fn Run.step(self, number: Size) -> Step? {
  claim (result is not none) == (1 <= number <= @steps.size)
  claim result == @steps.items.get(number - 1)

  @steps.get(number - 1)
}

pub fn Run.reading(self, number: Size) -> Reading? {
  claim result?.step == @steps.items.get(number - 1)
  claim result?.timing == @timings.items.get(number - 1)

  Reading { step: try @step(number), timing: @timings.get(number - 1) }
}

// Returns none unless the step was guessed. The rig may be lost before it reaches a step, so one
// that has no force counts too.
pub fn Run.guess(self, number: Size) -> Accepted? {
  claim result
    == if @accepted(number) is some(step) and step.delay.guessed_ticks > 0 {
      some(step)
    } else {
      none
    }

  step = try @find(number)
  if step.delay.guessed_ticks > 0 { step } else { none }
}

// What was accepted for a step, with or without a force.
pub fn Run.request_of(self, number: Size) -> Request? {
  claim result == @accepted(number)?.request

  @find(number)?.request
}

fn Run.find(self, number: Size) -> Accepted? {
  if number == @steps.size + 1 and @open_step is some(open) {
    return Accepted { request: open.request, delay: open.delay }
  }

  step = try @step(number)
  Accepted { request: step.request, delay: step.delay }
}

// The tick from which the next step is awaited. Returns none if it begins afresh, as the first step
// or after a stop, since it may then come at any time.
fn Run.awaited_since(self) -> Size? {
  previous = try @steps.last()
  if previous.request.is_stop { none } else { previous.tick }
}

// How a rig with a limit on acceleration gets to a target. It works in whole strides, so that it
// can use all of that limit. This code only proposes strides, and the Actuator decides.
import ./actuator { Actuator, Limits, Position, Speed, Stride, braking_distance }
import ./search

pub type Ticks = Int where 1 <= it <= 1_000_000_000_000

// A move that takes exactly `ticks`, after a stride of `from`, and whose last stride is `to`. The
// strides ramp by `change` a tick to a cruising stride, stay there, and ramp again to the last.
data Course { distance: Stride, ticks: Ticks, from: Stride, to: Stride, change: Speed, top: Speed }

// The same move in the other direction.
fn Course.mirrored(self) -> Course {
  Course { ..self, distance: -@distance, from: -@from, to: -@to }
}

// The highest cruising stride that leaves time for both ramps.
fn Course.top_cruise(self) -> Stride {
  peak = (i128(@ticks) * @change + @from + @to).floor_div(2)
  Stride(min(peak, i128(@top)))
}

// Each ramp adds what the rig would cover if it braked to the cruising stride.
fn Course.distance_at(self, cruise: Stride) -> i128 {
  ramps = braking_distance(@from - cruise, @change) + braking_distance(@to - cruise, @change)
  i128(@ticks - 1) * cruise + @to + ramps
}

// Whether the rig can cover at least the distance, with a last stride of at most `to`.
fn Course.can_reach(self) -> Bool {
  most_change = i128(@ticks) * @change
  if @from - most_change > @to { return false }
  fastest = Course { ..self, to: Stride(min(i128(@to), @from + most_change)) }
  fastest.distance_at(fastest.top_cruise()) >= @distance
}

// The rig can cover any distance between the least and the most.
fn Course.is_possible(self) -> Bool { @can_reach() and @mirrored().can_reach() }

// The cruising stride that covers the distance. Some ticks make up a fraction by taking 1 nm less.
fn Course.cruise(self) -> Stride {
  lowest = -@mirrored().top_cruise()
  search.nearest(lowest, @top_cruise(), cruise => @distance_at(cruise) >= @distance)
}

// The rig only passes its start or its target if a ramp turns it round.
fn Course.stays_in_travel(self, limits: Limits, target: Position) -> Bool {
  heading = @cruise().sign()
  (@from.sign() == heading or limits.can_stop(target - @distance, @from, @change))
    and (@to.sign() == heading or limits.can_stop(target - @to, -@to, @change))
}

// The earliest course, of these ticks or more, with a last stride from `lowest` to `highest`. It
// has the one of those that's nearest to `to`.
fn Course.earliest(self, lowest: Stride, highest: Stride, most_ticks: Ticks) -> Course {
  ramp_ticks = max(@from - highest, lowest - @from).ceil_div(@change)
  var ticks: Ticks = min(max(@ticks, ramp_ticks), most_ticks)

  // More time isn't always enough, since a fast rig may then have to overshoot and come back. But
  // the most that it can cover falls and then rises just once, and the least does the opposite.
  (far, near) = (Course { ..self, to: highest }, Course { ..self, to: lowest }.mirrored())
  for course in [far, near, far] {
    ticks = search.nearest(ticks, most_ticks, more => Course { ..course, ticks: more }.can_reach())
  }

  raised = search.nearest(@to, highest, to => Course { ..self, ticks, to }.can_reach())
  to = search.nearest(raised, lowest, to => Course { ..self, ticks, to }.mirrored().can_reach())
  Course { ..self, ticks, to }
}

// The stride with which the rig should pass a target. `most` is the longest that it may have.
pub data Pass { target: Position, stride: Stride, tolerance: Stride, most: Speed }

// Enough ticks to stop, cross the travel and run up to any stride, from any state.
pub fn ticks_for_any_move(limits: Limits, limit: Speed) -> Ticks {
  travel = (limits.high - limits.low).abs()
  travel.ceil_div(limits.max_per_tick) + 4 * ((travel / limit).isqrt() + 2)
}

// A plan to arrive at `target` in `ticks`, with a last stride of `stride`.
pub type Approach {
  pub readonly target: Position,
  pub readonly ticks: Ticks,
  pub readonly limit: Speed,
  stride: Stride,
  change: Speed,  // as much of the limit as it needs
}

// It's 0 or less for a step that can no longer be on time.
pub type TicksUntilDue = Int where it <= 1_000_000_000_000

// Plans the gentlest move that arrives when it's due, or else as soon after as the limits allow.
pub fn Approach.new(rig: Actuator, limit: Speed, pass: Pass, due_in: TicksUntilDue) -> Approach {
  claim result.target == pass.target and result.limit == limit and result.ticks >= due_in
  claim result.ticks <= max(due_in, ticks_for_any_move(rig.limits, limit))

  wanted_ticks: Ticks = max(due_in, 1)
  most_ticks = max(wanted_ticks, ticks_for_any_move(rig.limits, limit))
  wanted = Course {
    distance: pass.target - rig.position,
    ticks: wanted_ticks,
    from: rig.stride,
    to: pass.safe_stride(0, rig.limits, limit),
    change: limit,
    top: rig.limits.max_per_tick,
  }

  exact = wanted.earliest(wanted.to, wanted.to, most_ticks)
  close = wanted.earliest(
    pass.safe_stride(-pass.tolerance, rig.limits, limit),
    pass.safe_stride(pass.tolerance, rig.limits, limit),
    most_ticks,
  )
  course = if close.ticks == due_in or 2 * close.ticks < exact.ticks { close } else { exact }
  change = search.nearest(1, limit, change => {
    gentler = Course { ..course, change }
    gentler.is_possible() and gentler.stays_in_travel(rig.limits, pass.target)
  })

  Approach { target: pass.target, ticks: course.ticks, limit, stride: course.to, change }
}

// The nearest stride to this one, plus `offset`, that the rig has room to run up to and to stop
// from.
fn Pass.safe_stride(self, offset: Stride, limits: Limits, limit: Speed) -> Stride {
  top = min(@most, limits.max_per_tick)
  search.nearest(
    (@stride + offset).clamp(-top, top),
    0,
    stride => limits.can_stop(@target, stride, limit)
      and limits.can_stop(@target - stride, -stride, limit),
  )
}

// The rig's next stride, when `ticks_left` of the plan remain.
pub fn Approach.next_stride(self, rig: Actuator, ticks_left: Ticks) -> Int {
  course = Course {
    distance: @target - rig.position,
    ticks: ticks_left,
    from: rig.stride,
    to: @stride,
    change: @change,
    top: rig.limits.max_per_tick,
  }

  leeway = i128(ticks_left - 1) * @change
  heading = i128(course.cruise()).clamp(@stride - leeway, @stride + leeway)
  Int(heading.clamp(rig.stride - @change, rig.stride + @change))
}

// Takes one tick of the way to a target whose plan has run out. The rig stops, and then goes slowly
// enough to stop in one tick. No test has seen a plan miss, but with this, reaching a step doesn't
// rest on the plan's arithmetic.
pub fn creep(edit rig: Actuator, target: Position, limit: Speed) {
  proved require rig.limits.max_change == limit and rig.limits.is_in_travel(target)
  claim (rig.position == target and rig.stride == 0)
    or ticks_to_creep(rig, target, limit) < ticks_to_creep(old rig, target, limit)

  top = if is_creeping(rig, target, limit) { min(limit, rig.limits.max_per_tick) } else { 0 }
  rig.move_toward(rig.position + (target - rig.position).clamp(-top, top))
}

fn is_creeping(rig: Actuator, target: Position, limit: Speed) -> Bool {
  if target == rig.position { return rig.stride.abs() <= limit }
  if target > rig.position { 0 <= rig.stride <= limit } else { -limit <= rig.stride <= 0 }
}

pub spec fn ticks_to_creep(rig: Actuator, target: Position, limit: Speed) -> Int {
  claim result >= 1

  top = min(limit, rig.limits.max_per_tick)
  if is_creeping(rig, target, limit) { return (target - rig.position).abs().ceil_div(top) + 1 }
  rig.stride.abs().ceil_div(limit) + (rig.limits.high - rig.limits.low).ceil_div(top) + 1
}

pub spec fn max_ticks_to_creep(limits: Limits, limit: Speed) -> Int {
  top = min(limit, limits.max_per_tick)
  limits.max_per_tick.ceil_div(limit) + (limits.high - limits.low).ceil_div(top) + 1
}

// A smooth path between two points, for a rig with no limit on acceleration. Time is in ticks, and
// distance is in nanometers.
import ./actuator { Limits, Position }
import ./curve { StepTicks }

// The highest speed from which a Blend can turn the rig around within `room`, with a tick to spare.
// Keeping to it makes the rig ease up to an end of its travel, where the Actuator would stop it
// dead.
pub fn safe_speed(room: F64, limits: Limits, step_ticks: StepTicks) -> F64 {
  min(room / (1.0 + F64(step_ticks) / 4.0), F64(limits.max_per_tick))
}

// README.md's bound on smoothness, in nanometers a tick squared. At worst, a move goes from full
// speed one way to full speed the other in a quarter of a step.
pub fn max_acceleration(limits: Limits, step_ticks: StepTicks) -> F64 {
  8.0 * F64(limits.max_per_tick) / F64(step_ticks)
}

pub data Waypoint { position: Position, velocity: F64 }

// A path with no jump in velocity. It ramps from the first velocity to `cruise`, stays there, and
// ramps to the last. When the two ramps take all of the time, it follows a parabola exactly.
pub type Blend {
  from: Waypoint,
  pub readonly to: Waypoint,
  ramp_ticks: F64,
  cruise: F64,
  pub readonly ticks: Size,
}

// Plans a path of `wanted_ticks`, or of more if the rig's speed calls for them.
pub fn Blend.new(
  from: Waypoint,
  to: Waypoint,
  wanted_ticks: StepTicks,
  limits: Limits,
  step_ticks: StepTicks,
) -> Blend {
  claim identical(result.to, to) and result.ticks >= wanted_ticks
  claim result.ticks <= wanted_ticks + limits.ticks_to_cover(to.position - from.position)

  ramp_ticks = F64(min(wanted_ticks, step_ticks)) / 2.0

  // The distance that's left for the cruising velocity, which counts for half of each ramp.
  distance = F64(to.position - from.position) - ramp_ticks * (from.velocity + to.velocity) / 2.0
  fewest_ticks = (ramp_ticks + distance.abs() / F64(limits.max_per_tick)).ceil()

  // Both velocities are within the rig's speed, so the ramps cost `wanted_ticks` at most. This says
  // so in whole numbers, so that a step's deadline doesn't rest on floats.
  most_ticks = wanted_ticks + (to.position - from.position).abs().ceil_div(limits.max_per_tick)
  ticks = fewest_ticks.to_int_clamped(wanted_ticks, most_ticks)
  cruise = distance / (F64(ticks) - ramp_ticks)
  Blend { from, to, ramp_ticks, cruise, ticks }
}

pub fn Blend.last_stride(self) -> F64 { F64(@to.position) - F64(@at(@ticks - 1).0) }

// One that's planned for half a step or more always is.
pub fn Blend.is_smooth(self, limits: Limits, step_ticks: StepTicks) -> Bool {
  change = max((@cruise - @from.velocity).abs(), (@cruise - @to.velocity).abs())
  change <= @ramp_ticks * max_acceleration(limits, step_ticks)
}

// The position and the velocity after that many ticks.
pub fn Blend.at(self, ticks: Int) -> (Int, F64) {
  claim if ticks == @ticks { result.0 == @to.position }

  if ticks == @ticks { return (@to.position, @to.velocity) }
  (elapsed, left) = (F64(ticks), F64(@ticks) - F64(ticks))
  if left < @ramp_ticks {
    velocity = @to.velocity + (@cruise - @to.velocity) * left / @ramp_ticks
    return (shifted(@to.position, -left * (velocity + @to.velocity) / 2.0), velocity)
  }

  ramped = min(elapsed, @ramp_ticks)
  velocity = @from.velocity + (@cruise - @from.velocity) * ramped / @ramp_ticks
  distance = ramped * (@from.velocity + velocity) / 2.0 + (elapsed - ramped) * @cruise
  (shifted(@from.position, distance), velocity)
}

// The nearest whole nanometer to `distance` past `position`.
pub fn shifted(position: Position, distance: F64) -> Int {
  (F64(position) + distance + 0.5).floor().to_int_clamped()
}

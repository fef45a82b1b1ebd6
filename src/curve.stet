// The shape of the rig's motion. Time is in ticks, and distance is in nanometers. This code only
// proposes positions, and the Actuator decides.
import ./actuator { Limits, Position, Stride }
import ./blend { Waypoint, max_acceleration, safe_speed }

// How many ticks a step takes when the model is on time.
pub type StepTicks = Int where 1 <= it <= 1_000_000

// The recent curve: a parabola through the model's last three targets, which are a step apart.
pub data Trend { oldest: Position, middle: Position, latest: Position }

pub fn Trend.at_rest(position: Position) -> Trend {
  Trend { oldest: position, middle: position, latest: position }
}

pub fn Trend.followed_by(self, target: Position) -> Trend {
  Trend { oldest: @middle, middle: @latest, latest: target }
}

fn Trend.rise(self) -> Int { @latest - @middle }

fn Trend.bend(self) -> Int { @latest - 2 * @middle + @oldest }

// Where the curve says that the next target will be.
pub fn Trend.predicted_target(self) -> Int { @latest + @rise() + @bend() }

// The velocity with which the rig should pass through the latest target. That's the curve's own,
// unless it's too fast for the rig, or for the room that's left to speed up and slow down in.
fn Trend.passing_velocity(self, limits: Limits, step_ticks: StepTicks) -> F64 {
  slope = (F64(@rise()) + F64(@bend()) / 2.0) / F64(step_ticks)
  top = @top_passing_speed(limits, step_ticks)
  slope.clamp(-top, top)
}

fn Trend.top_passing_speed(self, limits: Limits, step_ticks: StepTicks) -> F64 {
  safe_speed(F64(min(@latest - limits.low, limits.high - @latest)), limits, step_ticks)
}

// The stride with which it should do so. If the curve turns too sharply for the rig, this keeps
// near enough to the passing velocity to be smooth.
fn Trend.passing_stride(self, limits: Limits, step_ticks: StepTicks) -> Int {
  velocity = @passing_velocity(limits, step_ticks)
  leeway = max_acceleration(limits, step_ticks) / 2.0
  top = @top_passing_speed(limits, step_ticks)
  stride = (-@offset_at(-1.0, step_ticks)).clamp(velocity - leeway, velocity + leeway)
  stride.clamp(-top, top).to_int_clamped(-limits.max_per_tick, limits.max_per_tick)
}

// Whether a late step may arrive with this stride, which has to be within the tolerance of the
// curve's. Where the rig can't pass that fast, it may be slower in the same direction.
pub fn Trend.allows_stride(self, stride: F64, limits: Limits, step_ticks: StepTicks) -> Bool {
  (own, tolerance) = (-@offset_at(-1.0, step_ticks), F64(@stride_tolerance(step_ticks)))
  passing = F64(@passing_stride(limits, step_ticks))
  slowest = passing - passing.clamp(-tolerance, tolerance)
  min(own - tolerance, slowest) <= stride <= max(own + tolerance, slowest)
}

pub fn Trend.waypoint(self, limits: Limits, step_ticks: StepTicks) -> Waypoint {
  Waypoint { position: @latest, velocity: @passing_velocity(limits, step_ticks) }
}

// Where the rig should be a tick before that. `safe_speed` leaves room for the tick.
pub fn Trend.run_up(self, limits: Limits, step_ticks: StepTicks) -> Waypoint {
  proved require limits.is_in_travel(@latest)
  claim limits.is_in_travel(result.position)

  // It's inside the travel anyway, but a step's deadline shouldn't rest on floats.
  Waypoint {
    position: (@latest - @passing_stride(limits, step_ticks)).clamp(limits.low, limits.high),
    velocity: @passing_velocity(limits, step_ticks),
  }
}

// The acceleration in the tick that begins `elapsed` ticks after the latest target. A parabola soon
// runs away, so after one step the curve goes on in a straight line.
pub fn Trend.acceleration(self, elapsed: Int, limits: Limits, step_ticks: StepTicks) -> F64 {
  if elapsed >= step_ticks { return 0.0 }

  // A curve that the rig can keep up with takes at least a step to turn round from the top speed. A
  // faster one may bend sharply enough to do that in one tick.
  top = 2.0 * F64(limits.max_per_tick) / F64(step_ticks)
  (F64(@bend()) / F64(step_ticks * step_ticks)).clamp(-top, top)
}

// The curve's stride in the tick that ends `elapsed` ticks after the latest target, unless that's
// too fast for the rig. The places are rounded and not the stride, so no fraction is lost.
pub fn Trend.stride(self, elapsed: Size, limits: Limits, step_ticks: StepTicks) -> Stride {
  stride = @offset_at(F64(elapsed), step_ticks) - @offset_at(F64(elapsed) - 1.0, step_ticks)
  stride.to_int_clamped(-limits.max_per_tick, limits.max_per_tick)
}

// How far the curve is past the latest target, to the nearest nanometer. After one step it goes on
// in a straight line.
fn Trend.offset_at(self, elapsed: F64, step_ticks: StepTicks) -> F64 {
  steps = elapsed / F64(step_ticks)
  bends = if steps <= 1.0 { steps * (steps + 1.0) / 2.0 } else { 1.5 * steps - 0.5 }
  (steps * F64(@rise()) + bends * F64(@bend()) + 0.5).floor()
}

// How far from the curve's stride the rig may pass the latest target, to keep time. It's a tenth of
// the speed in the faster of the last two steps, and 1 nm for rounding.
pub fn Trend.stride_tolerance(self, step_ticks: StepTicks) -> Stride {
  max(@rise().abs(), (@middle - @oldest).abs()) / (10 * step_ticks) + 1
}

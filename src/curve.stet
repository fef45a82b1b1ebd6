// The model's curve, which the rig follows as far as its limits allow. Time is in ticks, and
// distance is in nanometers.
import ./actuator { Position, Stride }

// How many ticks a step takes when the model is on time.
pub type StepTicks = Int where 1 <= it <= 1_000_000

// The recent curve: a parabola through the model's last three targets, which are a step apart.
pub data Trend { oldest: Position, middle: Position, latest: Position }

pub fn Trend.at_rest(position: Position) -> Trend {
  Trend { oldest: position, middle: position, latest: position }
}

pub fn Trend.followed_by(self, target: Position) -> Trend {
  Trend { oldest: @middle, middle: @latest, latest: target }
}

fn Trend.rise(self) -> Int { @latest - @middle }

fn Trend.bend(self) -> Int { @latest - 2 * @middle + @oldest }

// Where the curve says that the next target will be.
pub fn Trend.predicted_target(self) -> Int { @latest + @rise() + @bend() }

// The curve's velocity at the latest target.
pub fn Trend.velocity(self, step_ticks: StepTicks) -> F64 {
  (F64(@rise()) + F64(@bend()) / 2.0) / F64(step_ticks)
}

// The acceleration in the tick that begins `elapsed` ticks after the latest target. A parabola soon
// runs away, so after one step the curve goes on in a straight line.
pub fn Trend.acceleration(self, elapsed: Int, step_ticks: StepTicks) -> F64 {
  if elapsed >= step_ticks { 0.0 } else { F64(@bend()) / F64(step_ticks * step_ticks) }
}

// What README.md calls the curve's stride: the one in the tick that ends at the latest target.
pub fn Trend.stride(self, step_ticks: StepTicks) -> Int { @stride_after(0, step_ticks) }

// The stride in the tick that ends `elapsed` ticks after that. The places are rounded and not the
// stride, so no fraction is lost.
pub fn Trend.stride_after(self, elapsed: Size, step_ticks: StepTicks) -> Int {
  stride = @offset_at(F64(elapsed), step_ticks) - @offset_at(F64(elapsed) - 1.0, step_ticks)
  stride.to_int_clamped()
}

// How far the curve is past the latest target, to the nearest nanometer. After one step it goes on
// in a straight line.
fn Trend.offset_at(self, elapsed: F64, step_ticks: StepTicks) -> F64 {
  steps = elapsed / F64(step_ticks)
  bends = if steps <= 1.0 { steps * (steps + 1.0) / 2.0 } else { 1.5 * steps - 0.5 }
  (steps * F64(@rise()) + bends * F64(@bend()) + 0.5).floor()
}

// How far from the curve's stride the rig may pass the latest target. It's a tenth of the speed
// in the faster of the last two steps, and 1 nm for rounding.
pub fn Trend.stride_tolerance(self, step_ticks: StepTicks) -> Stride {
  max(@rise().abs(), (@middle - @oldest).abs()) / (10 * step_ticks) + 1
}

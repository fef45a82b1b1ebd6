// How a rig with no limit on acceleration passes the model's latest target. It does so as the curve
// does, unless that's faster than `top_speed`.
//
// Every blend ends with the velocity of `waypoint`. But that's only its speed as the last tick
// ends, so one that's still changing speed may have a very different stride in that tick. A late
// step mustn't, and `LateArrival` says which strides it may have and how to get one.
import ./actuator { Limits, Position }
import ./blend { Waypoint }
import ./curve { StepTicks, Trend }

// It needs room on both sides of the target, to speed up and to slow down in.
fn top_speed(target: Position, limits: Limits, step_ticks: StepTicks) -> F64 {
  blend.safe_speed(F64(min(target - limits.low, limits.high - target)), limits, step_ticks)
}

pub fn waypoint(trend: Trend, limits: Limits, step_ticks: StepTicks) -> Waypoint {
  top = top_speed(trend.latest, limits, step_ticks)
  Waypoint { position: trend.latest, velocity: trend.velocity(step_ticks).clamp(-top, top) }
}

// A late step's last stride has to be from `lowest` to `highest`. One from `run_up` always is.
pub type LateArrival { pub readonly run_up: Waypoint, lowest: F64, highest: F64 }

pub fn LateArrival.new(trend: Trend, limits: Limits, step_ticks: StepTicks) -> LateArrival {
  proved require limits.is_in_travel(trend.latest)
  claim limits.is_in_travel(result.run_up.position)

  // A run-up has the curve's stride, as far as the rig can manage it. That has to be near enough to
  // the waypoint's velocity to be smooth, and within the top speed.
  wanted = F64(trend.stride(step_ticks))
  velocity = waypoint(trend, limits, step_ticks).velocity
  leeway = blend.max_acceleration(limits, step_ticks) / 2.0
  top = top_speed(trend.latest, limits, step_ticks)
  stride = wanted
    .clamp(velocity - leeway, velocity + leeway)
    .clamp(-top, top)
    .to_int_clamped(-limits.max_per_tick, limits.max_per_tick)

  // `top_speed` leaves room for that stride, but a step's deadline shouldn't rest on floats.
  run_up = Waypoint { position: (trend.latest - stride).clamp(limits.low, limits.high), velocity }

  // Any stride within the tolerance of the curve's will do. Where the run-up's is slower, so will
  // any down to the tolerance below that, so long as it doesn't go the other way.
  tolerance = F64(trend.stride_tolerance(step_ticks))
  slowest = F64(stride) - F64(stride).clamp(-tolerance, tolerance)
  LateArrival {
    run_up,
    lowest: min(wanted - tolerance, slowest),
    highest: max(wanted + tolerance, slowest),
  }
}

pub fn LateArrival.allows(self, stride: F64) -> Bool { @lowest <= stride <= @highest }

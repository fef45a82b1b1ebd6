// The limits that the rig declared. Every target passes through an Actuator, so the code that
// shapes the motion can't break them, whatever it asks for.
import ./search

// A displacement in nanometers, of up to 100 m either way.
pub type Position = Int where -100_000_000_000 <= it <= 100_000_000_000

// A speed limit in nanometers for some unit of time, of up to 1 km.
pub type Speed = Int where 1 <= it <= 1_000_000_000_000

// A tick's target less the one before.
pub type Stride = Int where -1_000_000_000_000 <= it <= 1_000_000_000_000

// The difference between two strides.
type StrideGap = Int where -2_000_000_000_000 <= it <= 2_000_000_000_000

// `max_change` is the most that a stride may differ from the one before, if the rig declared that.
pub data Limits { low: Position, high: Position, max_per_tick: Speed, max_change: Speed? = none }

pub fn Limits.is_in_travel(self, position: Int) -> Bool {
  claim result == not (position < @low or position > @high)

  @low <= position <= @high
}

// How many ticks it takes to cover a distance at the top speed.
pub spec fn Limits.ticks_to_cover(self, distance: Int) -> Int {
  distance.abs().ceil_div(@max_per_tick)
}

// The stride that follows this one when the rig brakes by `change` a tick.
fn braked(stride: Stride, change: Speed) -> Stride { stride - stride.clamp(-change, change) }

// The sum of all the strides that follow this one when the rig brakes by `change` a tick.
pub fn braking_distance(stride: StrideGap, change: Speed) -> i128 {
  ticks = stride.abs() / change
  distance = i128(ticks) * (stride.abs() - change + stride.abs() % change) / 2
  if stride < 0 { -distance } else { distance }
}

// Whether a rig that has reached `position` with this stride is inside the travel, and can stay so.
pub fn Limits.can_stop(self, position: Int, stride: Stride, change: Speed) -> Bool {
  @is_in_travel(position) and @low <= position + braking_distance(stride, change) <= @high
}

// `position` is where the rig was last told to be, and `stride` is what took it there.
pub type Actuator {
  pub readonly limits: Limits,
  pub readonly position: Position,
  pub readonly stride: Stride = 0,
} where limits.low <= position <= limits.high
  claim @stride.abs() <= @limits.max_per_tick
  claim if @limits.max_change is some(limit) { @limits.can_stop(@position, @stride, limit) }

pub type ActuatorAtRest = Actuator where it.stride == 0

// Returns none if the rig says that it's outside its own travel.
pub fn Actuator.at(position: Position, limits: Limits) -> ActuatorAtRest? {
  claim (result is not none) == (limits.low <= position <= limits.high)
  claim if result is some(actuator) { actuator.position == position and actuator.limits == limits }

  if limits.is_in_travel(position) { Actuator { limits, position } } else { none }
}

// Goes as close to `wanted` as the limits allow in one tick.
pub fn Actuator.move_toward(edit self, wanted: Int) {
  claim @limits == old @limits
  claim @limits.low <= @position <= @limits.high
  claim (@position - old @position).abs() <= @limits.max_per_tick
  claim @stride == @position - old @position
  claim if @limits.max_change is none and @limits.low <= wanted <= @limits.high {
    (wanted - @position).abs() == max((wanted - old @position).abs() - @limits.max_per_tick, 0)
  }

  // The stride keeps to the limit. It's only longer than was asked for if the rig is braking as
  // hard as it can, and it's just what was asked for if that's safe.
  claim if @limits.max_change is some(limit) {
    asked = wanted - old @position
    (@stride - old @stride).abs() <= limit
      and @stride.abs() <= max(asked.abs(), (old @stride).abs() - limit)
      and if asked.abs() <= @limits.max_per_tick
          and (asked - old @stride).abs() <= limit
          and @limits.can_stop(wanted, asked, limit) {
            @position == wanted
          }
  }

  lowest = max(@limits.low, @position - @limits.max_per_tick)
  highest = min(@limits.high, @position + @limits.max_per_tick)
  var stride: Stride = wanted.clamp(lowest, highest) - @position
  if @limits.max_change is some(limit) {
    // The rig could stop before this tick, so braking is always safe.
    stride = search.nearest(
      stride.clamp(@stride - limit, @stride + limit),
      braked(@stride, limit),
      candidate => @limits.can_stop(@position + candidate, candidate, limit),
    )
  }

  @position += stride
  @stride = stride
}

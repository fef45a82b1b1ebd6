// The limits that the rig declared. Every target passes through an Actuator, so the code that
// shapes the motion can't break them, whatever it asks for.

// A displacement in nanometers, of up to 100 m either way.
pub type Position = Int where -100_000_000_000 <= it <= 100_000_000_000

// A speed limit in nanometers for some unit of time, of up to 1 km.
pub type Speed = Int where 1 <= it <= 1_000_000_000_000

pub data Limits { low: Position, high: Position, max_per_tick: Speed }

pub fn Limits.is_in_travel(self, position: Int) -> Bool {
  claim result == not (position < @low or position > @high)

  @low <= position <= @high
}

// How many ticks it takes to cover a distance at the top speed.
pub spec fn Limits.ticks_to_cover(self, distance: Int) -> Int {
  distance.abs().ceil_div(@max_per_tick)
}

// `position` is where the rig was last told to be.
pub type Actuator { pub readonly limits: Limits, pub readonly position: Position }
  where limits.low <= position <= limits.high

// Returns none if the rig says that it's outside its own travel.
pub fn Actuator.at(position: Position, limits: Limits) -> Actuator? {
  claim (result is not none) == (limits.low <= position <= limits.high)
  claim if result is some(actuator) { actuator.position == position and actuator.limits == limits }

  if limits.is_in_travel(position) { Actuator { limits, position } } else { none }
}

// Goes as close to `wanted` as the limits allow in one tick.
pub fn Actuator.move_toward(edit self, wanted: Int) {
  claim @limits == old @limits
  claim @limits.low <= @position <= @limits.high
  claim (@position - old @position).abs() <= @limits.max_per_tick
  claim if @limits.low <= wanted <= @limits.high {
    (wanted - @position).abs() == max((wanted - old @position).abs() - @limits.max_per_tick, 0)
  }

  lowest = max(@limits.low, @position - @limits.max_per_tick)
  highest = min(@limits.high, @position + @limits.max_per_tick)
  @position = wanted.clamp(lowest, highest)
}

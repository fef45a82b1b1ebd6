// Each position that the rig is meant to go through.
pub fn plan_of(steering: Steering) -> List<Int> {
  path = steering.path else panic("it has no plan")
  List.filled_by(path.ticks(), tick => path.at(tick + 1).0)
}

pub fn velocity_of(steering: Steering) -> F64 { steering.velocity }

pub fn set_velocity(edit steering: Steering, velocity: F64) { steering.velocity = velocity }

pub fn plan_of(steering: Steering) -> Blend { steering.blend else panic("it has no plan") }

pub fn velocity_of(steering: Steering) -> F64 { steering.velocity }

pub fn set_velocity(edit steering: Steering, velocity: F64) { steering.velocity = velocity }

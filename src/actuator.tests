const limits = Limits { low: -50, high: 100, max_per_tick: 30 }

fn moved(from: Position, wanted: Int) -> Int {
  var actuator = Actuator { limits, position: from }
  actuator.move_toward(wanted)
  actuator.position
}

test "a move within the limits is made as asked" {
  expect moved(0, 30) == 30
  expect moved(-20, -50) == -50
}

test "a move is cut to the declared speed" {
  expect moved(0, 31) == 30
  expect moved(0, Int.min_value()) == -30
}

test "a move stops at the end of the travel" {
  expect moved(90, 101) == 100
  expect moved(-50, -51) == -50
}

test "a rig can't start outside its travel" {
  expect Actuator.at(each(-51, 101), limits) is none
  expect Actuator.at(0, Limits { ..limits, low: 1, high: -1 }) is none
}

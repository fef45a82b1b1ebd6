const limits = Limits { low: -50, high: 100, max_per_tick: 30 }

fn moved(from: Position, wanted: Int) -> Int {
  var actuator = Actuator { limits, position: from }
  actuator.move_toward(wanted)
  actuator.position
}

test "a move within the limits is made as asked" {
  expect moved(0, 30) == 30
  expect moved(-20, -50) == -50
}

test "a move is cut to the declared speed" {
  expect moved(0, 31) == 30
  expect moved(0, Int.min_value()) == -30
}

test "a move stops at the end of the travel" {
  expect moved(90, 101) == 100
  expect moved(-50, -51) == -50
}

test "a rig can't start outside its travel" {
  expect Actuator.at(each(-51, 101), limits) is none
  expect Actuator.at(0, Limits { ..limits, low: 1, high: -1 }) is none
}

// The strides of a rig that starts at rest at 0, and is asked for each of these positions in turn.
fn strides(max_change: Speed, wanted: [Int]) -> List<Int> {
  var actuator = Actuator { limits: Limits { ..limits, max_change }, position: 0 }
  var taken = List<Int>()
  for position in wanted {
    previous = actuator.position
    actuator.move_toward(position)
    taken.push(actuator.position - previous)
  }

  taken
}

test "a move is cut to the declared acceleration, from the first tick on" {
  expect strides(10, [10, 30, 30, 30, 0]) == [10, 20, 10, 0, -10]
  expect strides(10, [11, 31]) == [10, 20]
}

test "the rig brakes for an end of its travel, as late as it can" {
  expect strides(10, List.filled(7, Int.max_value())) == [10, 20, 30, 23, 13, 4, 0]
  expect strides(10, List.filled(5, Int.min_value())) == [-10, -20, -15, -5, 0]
}

test "the braking distance is the sum of the strides that follow" {
  (first, change) = (each(-25..=25), each(1, 2, 7, 25, 26))
  var stride = first, total = 0
  while stride != 0 {
    stride = braked(stride, change)
    total += stride
  }

  expect braking_distance(first, change) == total
}

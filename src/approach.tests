const roomy = Limits { low: -1_000_000, high: 1_000_000, max_per_tick: 1000, max_change: 100 }

fn rig_at(position: Position, limits: Limits) -> Actuator {
  Actuator.at(position, limits) else panic("it's outside")
}

fn exactly(target: Position, stride: Stride) -> Pass {
  Pass { target, stride, tolerance: 0, most: 1_000_000_000_000 }
}

// Plans a move and makes it. The Actuator must never have to step in. Returns its strides.
fn approach(edit rig: Actuator, pass: Pass, due_in: TicksUntilDue) -> List<Int> {
  plan = Approach(rig, rig.limits.max_change else panic("it has no limit"), pass, due_in)
  var strides = List<Int>()
  for ticks_left in reverse 1..=plan.ticks {
    stride = plan.next_stride(rig, ticks_left)
    rig.move_toward(rig.position + stride)
    expect rig.stride == stride
    strides.push(stride)
  }

  expect rig.position == pass.target and rig.stride == plan.stride
  strides
}

fn from_rest(pass: Pass, wanted_ticks: Ticks, limits: Limits = roomy) -> List<Int> {
  var rig = rig_at(0, limits)
  approach(edit rig, pass, wanted_ticks)
}

test "a move along a parabola follows it, however high the limit" {
  limits = Limits { ..roomy, max_change: each(10, 11, 1_000_000_000_000) }
  expect from_rest(exactly(100, 40), 4, limits) == [10, 20, 30, 40]
}

test "a move that can't be on time uses the limit and the top speed" {
  limits = Limits { ..roomy, max_per_tick: 250 }
  expect from_rest(exactly(1100, 0), 2, limits) == [100, 200, 250, 250, 200, 100, 0]
}

test "the rig backs up for a run at a target that's too near" {
  expect from_rest(exactly(0, 200), 1) == [-91, -163, -73, 18, 109, 200]
}

test "the rig passes slowly where it has no room to stop or to run up" {
  limits = Limits { ..roomy, low: -1000, high: 1000 }
  for (target, stride) in [(1000, 100), (700, 300), (-700, 200), (-1000, 0)] {
    expect from_rest(exactly(target, 900), 1, limits).last() == stride
  }
}

test "a stride that's a little off is taken to be on time, or to save backing up" {
  for (distance, wanted_ticks, strides) in [
    (920, 1, [920]),        // on time
    (1690, 1, [800, 890]),  // late, but the exact stride would mean backing up
    (1730, 1, [830, 900]),  // late, so it's exact
  ] {
    var rig = rig_at(0, roomy)
    _ = approach(edit rig, exactly(10_000, 900), 1)
    pass = Pass { ..exactly(10_000 + distance, 900), tolerance: 90 }
    expect approach(edit rig, pass, wanted_ticks) == strides
  }
}

// A slow model, which tries every stride at every tick. A state is a position and a stride.
fn next_states(states: Set<(Int, Int)>, limits: Limits, limit: Int) -> Set<(Int, Int)> {
  var next = Set<(Int, Int)>()
  for (position, last) in states {
    for stride in last - limit..=last + limit {
      if stride.abs() <= limits.max_per_tick and limits.low <= position + stride <= limits.high {
        _ = next.add((position + stride, stride))
      }
    }
  }

  next
}

fn can_come_to_rest(start: Int, first: Int, limits: Limits, limit: Int) -> Bool {
  var position = start
  for length in reverse 1..first.abs() {
    if (first.abs() - length) % limit == 0 { position += first.sign() * length }
  }

  limits.low <= position <= limits.high
}

type Small = Int where 0 <= it <= 40
type Few = Int where 1 <= it <= 9
type Due = Int where -2 <= it <= 9
type Slope = Int where -10 <= it <= 10

test "each move has the stride and the ticks that a search of all paths finds" (
  moves: [(Small, Slope, Few, Due)],
  travel: Small,
  max_per_tick: Few,
  few: Few,
  most: Few,
) {
  limit = few.ceil_div(3)
  limits = Limits { low: 0, high: travel, max_per_tick, max_change: limit }
  var rig = rig_at(0, limits)
  for (place, stride, spread, wanted_ticks) in moves.first_items(6) {
    (target, tolerance) = (place % (travel + 1), spread / 3)

    // Each way to arrive, as its ticks and its stride. These are plenty of ticks for 40 nm.
    var states = Set.of([(Int(rig.position), Int(rig.stride))]), ways = List<(Int, Int)>()
    for ticks in 1..=50 {
      states = next_states(states, limits, limit)
      for last in -most..=most {
        if ticks >= wanted_ticks
            and states.has((target, last))
            and can_come_to_rest(target, last, limits, limit) {
          ways.push((ticks, last))
        }
      }
    }

    exact = ways.min_by(((ticks, last)) => ((last - stride).abs(), ticks)) else panic("no way")
    close = ways
        .filter(((_, last)) => last == exact.1 or (last - stride).abs() <= tolerance)
        .min_by(((ticks, last)) => (ticks, (last - stride).abs()))
      else panic("no way")
    expected = if close.0 == wanted_ticks or 2 * close.0 < exact.0 { close } else { exact }
    strides = approach(edit rig, Pass { target, stride, tolerance, most }, wanted_ticks)
    expect strides.size == expected.0 and strides.last() == expected.1
  }
}

test "a plan is kept to the nanometer, whatever the size of its numbers" (
  moves: [(Position, Stride, Few)],
  ends: [Position; 2],
  speeds: [Speed; 2],
) {
  [low, high] = ends.sorted() else panic("there are two")
  travel = high - low

  // So that a move takes a few hundred ticks at most.
  limits = Limits {
    low,
    high,
    max_per_tick: max(speeds[0], travel / 200),
    max_change: max(speeds[1], travel / 5000),
  }

  var rig = rig_at(low, limits)
  for (place, stride, wanted_ticks) in moves.first_items(6) {
    pass = Pass {
      ..exactly(low + place.abs() % (travel + 1), stride),
      tolerance: stride.abs() / 10,
    }

    _ = approach(edit rig, pass, wanted_ticks * wanted_ticks)
  }
}

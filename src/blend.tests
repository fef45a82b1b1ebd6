import ./curve { Trend }

const roomy = Limits { low: -1_000_000, high: 1_000_000, max_per_tick: 1000 }

fn at_rest(position: Position) -> Waypoint { Waypoint { position, velocity: 0.0 } }

fn Blend.positions(self) -> List<Int> { List.filled_by(@ticks, i => @at(i + 1).0) }

test "a blend from rest to rest speeds up and slows down" {
  expect Blend(at_rest(0), at_rest(800), 4, roomy, 4).positions() == [100, 400, 700, 800]
}

test "a blend between two points of a parabola follows it" {
  trend = Trend { oldest: 0, middle: 16, latest: 64 }  // The square of the tick, at 0, 4 and 8.
  from = Waypoint { position: 16, velocity: 8.0 }
  to = Waypoint { position: 64, velocity: trend.velocity(4) }
  expect Blend(from, to, 4, roomy, 4).positions() == [25, 36, 49, 64]
}

test "a blend that would be too fast takes longer, and cruises at the top speed" {
  positions = Blend(at_rest(0), at_rest(5000), 4, roomy, 4).positions()
  expect positions == [250, 1000, 2000, 3000, 4000, 4750, 5000]
}

test "the longest blend turns round from the top speed at both ends" {
  from = Waypoint { position: 0, velocity: -1000.0 }
  to = Waypoint { position: 3000, velocity: -1000.0 }
  expect Blend(from, to, 4, roomy, 4).positions() == [-500, 0, 1000, 2000, 3000, 3500, 3000]
}

type Velocity = Int where -1000 <= it <= 1000
type FewTicks = Int where 1 <= it <= 40

test "a blend keeps to the speed by itself, and spreads each change of speed over a ramp" (
  target: i16,
  first: Velocity,
  last: Velocity,
  wanted_ticks: FewTicks,
  step_ticks: FewTicks,
) {
  from = Waypoint { position: 0, velocity: F64(first) }
  to = Waypoint { position: Int(target), velocity: F64(last) }

  // A ramp may go from full speed one way to full speed the other. Rounding adds 2 nm.
  max_change = 4000 / min(wanted_ticks, step_ticks) + 2
  var position = 0, velocity: Int = first
  for next in Blend(from, to, wanted_ticks, roomy, step_ticks).positions() {
    expect (next - position).abs() <= 1000
    expect (next - position - velocity).abs() <= max_change
    velocity = next - position
    position = next
  }

  expect position == target
  expect (last - velocity).abs() <= max_change
}

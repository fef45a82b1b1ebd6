import math { tau }
import ./actuator { Limits, Speed }
import ./approach { Approach, Pass }
import ./blend { Blend, Waypoint, shifted }
import ./passing

const roomy = Limits { low: -100_000_000, high: 100_000_000, max_per_tick: 1_000_000 }

pub fn pass_at(target: Int) -> Request { Request { target, is_stop: false } }

pub fn stop_at(target: Int) -> Request { Request { target, is_stop: true } }

fn motion_at_zero(limits: Limits, step_ticks: StepTicks, guess_ticks: GuessTicks) -> Motion {
  Motion(Actuator.at(0, limits) else panic("0 is outside"), Pace { step_ticks, guess_ticks })
}

fn Motion.ticks(edit self, count: Int) -> List<(Mode, Int)> {
  var ticks = List<(Mode, Int)>()
  for _ in 0..count {
    mode = @tick()
    ticks.push((mode, @position()))
  }

  ticks
}

// Returns each position on the way to the target.
fn Motion.go_to(edit self, target: Position, is_stop: Bool = false) -> List<Int> {
  @head_for(Request { target, is_stop })
  var positions = List<Int>()
  while @destination() is not none {
    _ = @tick()
    positions.push(@position())
  }

  positions
}

// Returns where the rig is, and each position until a step that's that many ticks late arrives.
fn Motion.go_late(edit self, late: Size, target: Position) -> List<Int> {
  [@position()] + @ticks(late).map(tick => tick.1) + @go_to(target)
}

fn last_stride(path: [Int]) -> Int { path[path.size - 1] - path[path.size - 2] }

// A rig whose position has been ten times the square of the tick, and that's now at tick 12.
fn on_a_parabola(guess_ticks: GuessTicks) -> Motion {
  var motion = motion_at_zero(roomy, 4, guess_ticks)
  for target in [160, 640, 1440] { _ = motion.go_to(target) }
  motion
}

test "a model that's on time is followed along its curve" {
  var motion = on_a_parabola(6)
  expect motion.go_to(2560) == [1690, 1960, 2250, 2560]
}

test "when the model is late, the rig extends the curve, slows, holds and blends back" {
  var motion = on_a_parabola(6)
  expect motion.ticks(3) == [(:extend, 1690), (:extend, 1960), (:extend, 2250)]
  expect motion.ticks(3) == [(:slow, 2500), (:slow, 2650), (:slow, 2700)]
  expect motion.ticks(1000).all(tick => tick == (:hold, 2700))
  expect motion.go_to(2560) == [2652, 2508, 2315, 2123, 2058, 2250, 2560]
}

test "a short delay costs no time, and a right guess leaves no mark" {
  var motion = on_a_parabola(6)
  _ = motion.ticks(2)
  expect motion.go_to(2560) == [2250, 2560]
}

test "ticks that were spent holding aren't made up" {
  guess_ticks = each(0, 1, 2)
  var motion = on_a_parabola(guess_ticks)
  _ = motion.ticks(2)

  // The last tick is the one that has the curve's stride.
  path = motion.go_to(2560)
  expect path.size == 4 - guess_ticks + 1 and last_stride(path) == 310
}

test "with no guessing allowed, the rig holds at the last target" {
  var motion = on_a_parabola(0)
  expect motion.ticks(2) == [(:hold, 1440), (:hold, 1440)]
}

test "a long guess stops speeding up after one step" {
  var motion = on_a_parabola(100)
  expect motion.ticks(7).map(tick => tick.1) == [1690, 1960, 2250, 2560, 2880, 3200, 3520]
}

test "a guess keeps up a creep of less than a nanometer a tick" {
  rise = each(400, 600)
  var motion = motion_at_zero(roomy, 1000, 2000)
  for step in 1..=3 { _ = motion.go_to(step * rise) }
  _ = motion.ticks(1000)
  expect motion.position() == 4 * rise
}

test "a guess turns gradually, even if the curve was far too fast for the rig" {
  var motion = motion_at_zero(Limits { ..roomy, max_per_tick: 1000 }, 40, 40)
  for target in [4_000_000, 0] { _ = motion.go_to(target) }
  expect motion.go_to(-3_000_000).last_items(2) == [-2_999_000, -3_000_000]
  expect motion.ticks(3).map(tick => tick.1) == [-3_000_975, -3_001_900, -3_002_775]
}

test "a guess eases up to the end of the travel" {
  side = each(1, -1)
  var motion = motion_at_zero(Limits { low: -10_000, high: 10_000, max_per_tick: 1000 }, 12, 200)
  for target in [3000, 6000, 9000] { _ = motion.go_to(side * target) }

  var position = 9000, speed = 250
  for (_, next) in motion.ticks(200) {
    // Below a nanometer a tick, the rig moves on some ticks and not on others.
    expect speed * 3 / 4 - 1 <= side * next - position <= max(speed, 1)
    speed = side * next - position
    position = side * next
  }

  expect 9998 <= position <= 10_000
}

// A sway of 20 mm, once in 1000 ticks.
fn sway(tick: Int) -> Position { shifted(0, 20_000_000.0 * (tau * F64(tick) / 1000.0).sin()) }

test "a sway is followed to 5 micrometers, even if every step is up to half a step late" {
  delay = each(0..=5)
  var motion = motion_at_zero(roomy, 10, 10)
  for step in 1..=3 { _ = motion.go_to(sway(10 * step)) }
  for step in 4..=200 {
    guesses = motion.ticks(delay).map(tick => tick.1)
    path = guesses + motion.go_to(sway(10 * step))
    expect path.size == 10
    for index, position in path {
      expect (position - sway(10 * step - 9 + index)).abs() <= 5000
    }
  }
}

type Near = Int where -30 <= it <= 30
type FewTicks = Int where 0 <= it <= 60

test "the speed never jumps, wherever the targets are and however late they come" (
  steps: [(Near, FewTicks)],
  extra_guess_ticks: FewTicks,
) {
  limits = Limits { low: -30_000, high: 30_000, max_per_tick: 1000 }
  var motion = motion_at_zero(limits, 40, 20 + extra_guess_ticks)
  var path: List<Int> = [0, 0]
  for (target, delay) in steps {
    path.append(motion.go_to(target * 1000))
    path.append(motion.ticks(delay).map(tick => tick.1))
  }

  // At worst, the rig goes from full speed one way to full speed the other in a quarter of a step.
  for at in 2..path.size {
    expect (path[at] - 2 * path[at - 1] + path[at - 2]).abs() <= 202
  }
}

// Each step is a target and how many ticks the next one is late by. `stops` says which are stops.
fn expect_smooth(limits: Limits, pace: Pace, steps: [(Position, Size)], stops: [Bool] = []) {
  // At worst, the rig goes from full speed one way to full speed the other in a quarter of a step,
  // or from full speed to a stop in half of the guess. Rounding adds 2 nm.
  top = limits.max_per_tick
  move_limit = 8 * top / pace.step_ticks + 2
  stop_limit = max(move_limit, top / max(pace.guess_ticks.ceil_div(2), 1) + 2)

  var motion = motion_at_zero(limits, pace.step_ticks, pace.guess_ticks)
  var position = 0, velocity = 0, was_slowing = false
  for index, (target, delay) in steps {
    moves = motion.go_to(target, stops.get(index) == true).map(next => (Mode.move, next))
    for (mode, next) in moves + motion.ticks(delay) {
      // Half of a tick's change of speed only shows in the next tick's distance.
      limit = if was_slowing or mode is :slow | :hold { stop_limit } else { move_limit }
      expect (next - position - velocity).abs() <= limit
      was_slowing = mode is :slow
      velocity = next - position
      position = next
    }
  }
}

test "the tick after a slow has the bound for slowing" {
  limits = Limits { low: -10_000_000, high: 10_000_000, max_per_tick: 1000 }
  var motion = motion_at_zero(limits, 100, 4)
  for target in [100_000, 200_000, 300_000] { _ = motion.go_to(target) }
  expect motion.ticks(4)
    == [(:extend, 301_000), (:extend, 302_000), (:slow, 302_750), (:slow, 303_000)]
  expect motion.go_to(0)[..2] == [302_990, 302_958]
  expect_smooth(limits, motion.pace, [(100_000, 0), (200_000, 0), (300_000, 4), (0, 0)])
}

type Reach = Int where 1 <= it <= 2000
type TopSpeed = Int where 100 <= it <= 5000
type AnyTicks = Int where 0 <= it <= 200

test "a guess is the nearest nanometer to the parabola through the last three targets" (
  oldest: i16,
  middle: i16,
  latest: i16,
  extra_step_ticks: AnyTicks,
) {
  step_ticks = 1 + extra_step_ticks
  var motion = motion_at_zero(roomy, step_ticks, 2 * step_ticks)
  for target in [oldest, middle, latest] {
    _ = motion.ticks(3)  // An earlier guess mustn't leave a mark.
    _ = motion.go_to(Int(target))
  }

  for index, (_, position) in motion.ticks(step_ticks) {
    t = F64(index + 1) / F64(step_ticks)
    exact = F64(oldest) * t * (t + 1.0) / 2.0
      - F64(middle) * t * (t + 2.0)
      + F64(latest) * (t + 1.0) * (t + 2.0) / 2.0
    expect (F64(position) - exact).abs() <= 0.501
  }
}

test "changes of speed are spread out at any pace" (
  steps: [(Near, AnyTicks)],
  extra_step_ticks: AnyTicks,
  guess_ticks: AnyTicks,
  reach: Reach,
  max_per_tick: TopSpeed,
  stops: [Bool],
) {
  expect_smooth(
    Limits { low: -30 * reach, high: 30 * reach, max_per_tick },
    Pace { step_ticks: 1 + extra_step_ticks, guess_ticks },
    steps.map(((target, delay)) => (Position(target * reach), Size(delay))),
    stops,
  )
}

test "changes of speed are spread out in every run of three harsh steps" {
  pace = Pace { step_ticks: each(1, 2, 5, 9, 16, 50), guess_ticks: each(0, 1, 2, 3, 19, 100) }
  end: Position = each(1000, 10_000, 100_000)
  var choices = List<(Position, Size)>()
  for target in [-end, 0, end * 9 / 10] {
    for delay in [1, pace.step_ticks / 2, pace.guess_ticks + 2] { choices.push((target, delay)) }
  }

  limits = Limits { low: -end, high: end, max_per_tick: 1000 }
  for first in choices {
    for second in choices {
      for third in choices { expect_smooth(limits, pace, [first, second, third]) }
    }
  }
}

test "changes of speed are spread out at the slowest pace, over the longest travel" {
  end = 100_000_000_000
  expect_smooth(
    Limits { low: -end, high: end, max_per_tick: 1_000_000 },
    Pace { step_ticks: 1_000_000, guess_ticks: 1_000_000 },
    [(end / 2, 1_000_001), (-end, 1)],
  )
}

// In a short travel the rig never nears its top speed, so even a dead stop passes `expect_smooth`.
fn expect_as_planned(limits: Limits, pace: Pace, steps: [(Position, Size)], stops: [Bool] = []) {
  var motion = motion_at_zero(limits, pace.step_ticks, pace.guess_ticks)
  for index, (target, delay) in steps {
    motion.head_for(Request { target, is_stop: stops.get(index) == true })
    :without_accel(steering) = motion.steering else panic("it has no limit")
    for planned in without_accel.plan_of(steering) {
      previous = motion.position()
      _ = motion.tick()
      is_at_top_speed = (motion.position() - previous).abs() == limits.max_per_tick
      expect limits.low <= planned <= limits.high
      expect (motion.position() - planned).abs() <= if is_at_top_speed { 1 } else { 0 }
    }

    expect motion.destination() is none
    _ = motion.ticks(delay)
  }
}

test "a move is never cut short by the end of the travel or the speed limit" (
  steps: [(Near, AnyTicks)],
  extra_step_ticks: AnyTicks,
  guess_ticks: AnyTicks,
  reach: Reach,
  max_per_tick: TopSpeed,
  stops: [Bool],
) {
  expect_as_planned(
    Limits { low: -30 * reach, high: 30 * reach, max_per_tick },
    Pace { step_ticks: 1 + extra_step_ticks, guess_ticks },
    steps.map(((target, delay)) => (Position(target * reach), Size(delay))),
    stops,
  )
}

test "a guess that creeps up to the end of the travel is at rest there" {
  expect_as_planned(
    Limits { low: -23_580, high: 23_580, max_per_tick: 189 },
    Pace { step_ticks: 14, guess_ticks: 44 },
    [(22_008, 37), (23_580, 0)],
  )
  expect_as_planned(
    Limits { low: -420, high: 420, max_per_tick: 100 },
    Pace { step_ticks: 32, guess_ticks: 60 },
    [(406, 30), (420, 0)],
  )
}

test "a plan that rounds to a nanometer over the top speed is held to it" {
  var motion = motion_at_zero(Limits { low: -900, high: 900, max_per_tick: 128 }, 12, 14)
  _ = motion.go_to(-898)
  if edit motion.steering is :without_accel(steering) {
    without_accel.set_velocity(edit steering, -1.0 / 6.0)
  }

  expect motion.go_to(750)[5..9] == [-514, -387, -259, -131]  // The plan has -258 and -130.
}

const large = Limits { ..roomy, max_per_tick: 500_000 }

// The stride that a parabola has in the tick that ends at its last target, and its recent speed.
fn stride_and_speed(targets: [Int], step_ticks: StepTicks) -> (F64, Int) {
  [.., oldest, middle, latest] = targets else panic("a curve has three")
  t = 1.0 / F64(step_ticks)
  stride = t * (F64(latest) * (3.0 - t) - F64(middle) * (4.0 - 2.0 * t) + F64(oldest) * (1.0 - t))
  (stride / 2.0, max((latest - middle).abs(), (middle - oldest).abs()) / step_ticks)
}

// How far a stride is outside the tolerance. Rounding the curve to a nanometer may add a half.
fn excess(stride: Int, targets: [Int], step_ticks: StepTicks) -> F64 {
  (wanted, speed) = stride_and_speed(targets, step_ticks)
  (F64(stride) - wanted).abs() - F64(speed / 10 + 1)
}

test "a late step of a ramp arrives at the ramp's speed" {
  (step_ticks, guess_ticks) = (each(1, 2, 3, 10), each(0, 2, 10, 40))
  var on_time = motion_at_zero(large, step_ticks, guess_ticks)
  for step in 1..=5 { _ = on_time.go_to(step * step_ticks * 100_000) }
  for late in 1..=40 {
    var motion = copy on_time
    expect 89_999 <= last_stride(motion.go_late(late, 6 * step_ticks * 100_000)) <= 110_001
  }
}

test "every late step of a sway arrives with the curve's stride" {
  var motion = motion_at_zero(large, 1, 2), targets: List<Int> = [0, 0]
  for step in 1..=1000 {
    targets.push(sway(step))
    path = motion.go_late(if step % 10 == 0 { 2 } else { 0 }, sway(step))
    if step % 10 == 0 { expect excess(last_stride(path), targets, 1) <= 0.0 }
  }
}

type Scale = Int where 0 <= it <= 4

test "any late step has the curve's stride, or a slower one if it must, for two ticks at most" (
  steps: [(Near, FewTicks)],
  extra_step_ticks: FewTicks,
  guess_ticks: FewTicks,
  reach: Reach,
  max_per_tick: TopSpeed,
  scale: Scale,
) {
  // Short steps are the hardest, and a short travel has its ends near.
  (step_ticks, end) = (1 + extra_step_ticks / each(1, 10), 30 * reach * 10.pow(scale))
  limits = Limits { low: -end, high: end, max_per_tick }
  var motion = motion_at_zero(limits, step_ticks, guess_ticks), targets: List<Int> = [0, 0, 0]
  _ = motion.go_to(0)
  for (place, late) in steps.first_items(12) {
    target = place * reach
    targets.push(target)

    // A single blend, which pays no heed to its last stride.
    var plain = copy motion
    _ = plain.ticks(late)
    :without_accel(steering) = plain.steering else panic("it has no limit")
    single = Blend(
      Waypoint { position: plain.position(), velocity: without_accel.velocity_of(steering) },
      passing.waypoint(plain.trend.followed_by(target), limits, step_ticks),
      max(step_ticks - plain.guessed_ticks, plain.guessed_ticks),
      limits,
      step_ticks,
    )

    path = motion.go_late(late, target)
    is_good =
      late == 0 or excess(target - single.at(single.ticks - 1).0, targets, step_ticks) < 0.499
    expect path.size - 1 - late <= single.ticks + if is_good { 0 } else { 2 }
    if late == 0 or excess(last_stride(path), targets, step_ticks) < 0.501 { continue }

    (exact, speed) = stride_and_speed(targets, step_ticks)
    wanted = shifted(0, exact)
    is_near_an_end = end - target.abs() <= wanted.abs() * (2 + step_ticks / 4)
    expect is_near_an_end or max(speed, wanted.abs()) > max_per_tick

    // A curve that's faster still can turn round in less time than the rig may.
    if speed <= 4 * max_per_tick { expect min(wanted, 0) <= last_stride(path) <= max(wanted, 0) }
  }
}

test "a sway turns the rig round no more than twice as often as the model, if its steps are in time" {
  late = each(7, 8, 9)
  var motion = motion_at_zero(large, 10, 20)
  var path = [0] + motion.go_to(sway(10))
  for step in 2..=300 { path.extend(motion.go_late(late, sway(10 * step))[1..]) }

  var headings = List.filled_by(path.size - 1, at => (path[at + 1] - path[at]).sign())
  headings.retain(heading => heading != 0)
  headings.dedup()
  expect headings.size - 1 <= 12 and path.size - 1 <= 3050
}

test "a right guess carries on at any speed up to the top, in either direction" {
  (rise, late) = (each(7, 1_000_003, 4_999_990, 5_000_000) * each(1, -1), each(1..=9))
  var motion = motion_at_zero(large, 10, 20)
  for step in 1..=5 { _ = motion.go_to(step * rise) }
  path = motion.go_late(late, 6 * rise)
  expect path.size - 1 == 10
  for tick, position in path { expect (position - 5 * rise - tick * rise / 10).abs() <= 1 }
}

test "a guess that's just too far off, or has begun to slow, blends back for as long as it went" {
  (guess_ticks, target, ticks) = each((14, 6_030_000, 3), (14, 6_032_000, 8), (13, 6_000_000, 8))
  var motion = motion_at_zero(large, 10, guess_ticks)
  for step in 1..=5 { _ = motion.go_to(step * 1_000_000) }
  _ = motion.ticks(7)
  expect motion.go_to(target).size == ticks  // Those of 8 have a run-up.
}

type Percent = Int where -100 <= it <= 100

test "any step that comes in time for a close guess arrives when it's due, along the curve" (
  rises: [i16; 2],
  ticks: [FewTicks; 3],
  percent: Percent,
) {
  (late, left) = (1 + ticks[0], 1 + ticks[1] / each(1, 20))
  step_ticks = late + left
  var motion = motion_at_zero(roomy, step_ticks, 2 * late + ticks[2])
  var targets: List<Int> = [0, Int(rises[0]), Int(rises[0]) + rises[1]]
  for target in targets { _ = motion.go_to(target) }

  // The step's own tolerance is no less than this. Rounding may take the last nanometer.
  error = left * (Int(rises[1]).abs() / (10 * step_ticks)) * percent / 100
  target = 3 * targets[2] - 3 * targets[1] - error
  targets.push(target)
  path = motion.go_late(late, target)
  expect path.size - 1 == step_ticks

  speed = stride_and_speed(targets, step_ticks).1
  bend = F64(target - 2 * targets[2] + targets[1]) / F64(step_ticks * step_ticks)
  for tick in late + 1..=step_ticks {
    wanted = stride_and_speed(targets, step_ticks).0 - bend * F64(step_ticks - tick)
    expect (F64(path[tick] - path[tick - 1]) - wanted).abs() <= 0.4 * F64(speed) + 2.0
  }
}

// Random targets are seldom near a guess. These are, right up to the top speed and the travel's
// ends.
test "a rig that carries on from a close guess is still smooth, and never cut short" (
  steps: [(Percent, FewTicks)],
  first: Percent,
  extra_step_ticks: AnyTicks,
  reach: Reach,
  max_per_tick: TopSpeed,
) {
  (step_ticks, end) = (1 + extra_step_ticks, reach * max_per_tick)
  var trend = Trend.at_rest(0), targets = List<(Position, Size)>()
  for index, (percent, left) in steps.first_items(16) {
    target = if index < 3 {
      (index + 1) * step_ticks * max_per_tick * first / 80
    } else {
      trend.predicted_target() + trend.stride_tolerance(step_ticks) * percent / 10
    }

    trend = trend.followed_by(target.clamp(-end, end))
    targets.push((trend.latest, max(step_ticks - 1 - left / 6, 0)))
  }

  limits = Limits { low: -end, high: end, max_per_tick }
  expect_smooth(limits, Pace { step_ticks, guess_ticks: 2 * step_ticks }, targets)
  expect_as_planned(limits, Pace { step_ticks, guess_ticks: 2 * step_ticks }, targets)
}

// The rest is about a rig with a limit on acceleration.
fn limited(max_change: Speed, step_ticks: StepTicks, guess_ticks: GuessTicks) -> Motion {
  motion_at_zero(Limits { ..roomy, max_change }, step_ticks, guess_ticks)
}

fn Motion.strides(edit self, count: Int) -> List<(Mode, Int)> {
  var strides = List<(Mode, Int)>()
  for _ in 0..count {
    mode = @tick()
    strides.push((mode, @actuator.stride))
  }

  strides
}

test "a limit that the curve keeps to leaves the rig on it, and a right guess leaves no mark" {
  var motion = limited(each(50, 1_000_000), 4, 10)
  for target in [160, 640, 1440] { _ = motion.go_to(target) }
  expect motion.go_to(2560) == [1690, 1960, 2250, 2560]
  expect motion.ticks(3) == [(:extend, 2890), (:extend, 3240), (:extend, 3610)]
  expect motion.go_to(4000) == [4000]
}

test "a guess slows evenly, or brakes sooner if the limit demands it" {
  (limit, strides) =
    each((1000, [600, 600, 600, 450, 300, 150]), (100, [600, 500, 400, 300, 200, 100]))
  var motion = limited(limit, 10, 6)
  for step in 1..=4 { _ = motion.go_to(6000 * step) }
  for index, (mode, stride) in motion.strides(6) {
    expect stride == strides[index] and mode == if index < 3 { :extend } else { :slow }
  }

  expect motion.strides(2) == [(:hold, 0), (:hold, 0)]
}

test "the rig passes as fast as it can stop from in its guessed ticks" {
  (guess_ticks, side) = (each(0..=7), each(1, -1))
  var motion = limited(100, 10, guess_ticks)
  for step in 1..=4 { _ = motion.go_to(side * 6000 * step) }
  expect motion.actuator.stride == side * min(100 * (guess_ticks + 1), 600)
}

test "a limited guess keeps up a creep of less than a nanometer a tick" {
  var motion = limited(1, 1000, 2000)
  for step in 1..=3 { _ = motion.go_to(step * 400) }
  _ = motion.ticks(1000)
  expect motion.position() == 1600
}

test "a guess eases up to the end of the travel, however high the limit" {
  side = each(1, -1)
  limits = Limits { low: -100_000, high: 100_000, max_per_tick: 5000, max_change: 1_000_000 }
  var motion = motion_at_zero(limits, 10, 100)
  for step in 1..=each(3, 8) { _ = motion.go_to(side * step * 10_000) }

  var speed = 1000
  for (_, stride) in motion.strides(101) {
    expect speed - 50 <= side * stride <= speed + 50
    speed = side * stride
  }

  expect speed == 0
}

test "a slow guess doesn't lurch as it nears the end of the travel" {
  limits = Limits { low: -40_000, high: 40_000, max_per_tick: 5000, max_change: 1_000_000 }
  var motion = motion_at_zero(limits, 10, 1000)
  for step in 1..=3 { _ = motion.go_to(step * 1000) }
  path = [2900, 3000] + motion.ticks(1001).map(tick => tick.1)
  for at in 2..path.size {
    expect (path[at] - 2 * path[at - 1] + path[at - 2]).abs() <= 1
  }
}

test "a sway that fills the travel is followed gently, however high the limit" {
  max_change = each(10_000, 1_000_000_000_000)
  var motion = motion_at_zero(Limits { ..roomy, low: 0, high: 40_000_000, max_change }, 10, 30)
  var path: List<Int> = [0, 0]
  for step in 1..=200 {
    path.append(motion.go_to(20_000_000 - sway(10 * step + 250)))
  }

  expect path.size == 2002
  for at in 2..path.size {
    expect (path[at] - 2 * path[at - 1] + path[at - 2]).abs() <= 2000
  }
}

test "a limited rig keeps time on a sway, even if every step comes with one tick left" {
  (delay, limit) = (each(0..=9), each(10_000, 1_000_000))
  var motion = limited(limit, 10, 30)
  for step in 1..=3 { _ = motion.go_to(sway(10 * step)) }
  for step in 4..=200 {
    path = motion.ticks(delay).map(tick => tick.1) + motion.go_to(sway(10 * step))
    expect path.size == 10
    for index, position in path {
      expect (position - sway(10 * step - 9 + index)).abs() <= 5000
    }
  }
}

test "if a plan ever runs out short of its target, the rig still gets there" {
  var motion = limited(100, 10, 0)
  motion.head_for(pass_at(5000))
  _ = motion.ticks(3)
  if edit motion.steering is :with_accel(steering) { with_accel.run_out(edit steering) }
  strides = motion.strides(60)
  expect strides[..3] == [(:move, 164), (:move, 64), (:move, 100)]
  expect strides.count(tick => tick.0 is :arrive) == 1 and motion.position() == 5000
}

type AnyLimit = Int where 1 <= it <= 3000

test "a limited rig keeps every promise, and arrives within README.md's bound" (
  steps: [(Near, AnyTicks)],
  extra_step_ticks: FewTicks,
  guess_ticks: FewTicks,
  reach: Reach,
  max_per_tick: TopSpeed,
  limit: AnyLimit,
  stops: [Bool],
) {
  (end, step_ticks) = (30 * reach, 1 + extra_step_ticks)
  limits = Limits { low: -end, high: end, max_per_tick, max_change: limit }
  bound = F64(2 * end) / F64(max_per_tick) + 4.0 * (F64(2 * end) / F64(limit)).sqrt() + 9.0
  var motion = motion_at_zero(limits, step_ticks, guess_ticks), path: List<Int> = [0, 0], waited = 0
  for at, (target, delay) in steps.first_items(12) {
    is_stop = stops.get(at) == true
    motion.head_for(Request { target: target * reach, is_stop })
    ticks = motion.ticks_left()
    expect waited + ticks >= step_ticks and (ticks <= step_ticks or F64(ticks) <= bound)
    for index, (mode, position) in motion.ticks(ticks + delay) {
      late = index + 1 - ticks
      expect mode == match late {
        _ if late < 0 => :move
        0 => :arrive
        _ if is_stop => :hold
        _ if late <= guess_ticks / 2 => :extend
        _ if late <= guess_ticks => :slow
        else => :hold
      }

      [.., earlier, previous] = path else panic("it starts with two")
      expect position.abs() <= end and (position - previous).abs() <= max_per_tick
      expect (position - 2 * previous + earlier).abs() <= limit
      if mode is :arrive { expect position == target * reach }
      if mode is :slow {
        expect (position - previous).abs() <= (previous - earlier).abs()
      }

      if mode is :hold or (is_stop and mode is :arrive) { expect position == previous }
      path.push(position)
    }

    waited = if is_stop { 0 } else { delay }
  }
}

test "a limited rig only leaves the curve's stride to be on time, or to more than halve its ticks" (
  steps: [(Near, FewTicks)],
  extra_step_ticks: FewTicks,
  guess_ticks: FewTicks,
  limit: AnyLimit,
) {
  step_ticks = 1 + extra_step_ticks / 6
  var motion = limited(limit, step_ticks, guess_ticks / 6)
  _ = motion.go_to(0)
  for (rise, wait) in steps.first_items(12) {
    (late, target) = (wait / 3, motion.position() + rise)
    pass = Pass {
      target,
      stride: motion.trend.followed_by(target).stride(step_ticks),
      tolerance: 0,
      most: (guess_ticks / 6 + 1) * limit,
    }

    var waiting = copy motion
    _ = waiting.ticks(late)
    exact_ticks = Approach(waiting.actuator, limit, pass, step_ticks - late).ticks
    path = motion.go_late(late, target)
    ticks = path.size - 1 - late
    expect last_stride(path) == pass.stride.clamp(-pass.most, pass.most)
      or late + ticks == step_ticks
      or 2 * ticks < exact_ticks
  }
}

test "a low limit crosses the longest travel within 200,000 ticks" {
  end = 100_000_000_000
  limits = Limits { low: -end, high: end, max_per_tick: 1_000_000_000, max_change: 100 }
  rig = Actuator.at(-end, limits) else panic("it's outside")
  var motion = Motion(rig, Pace { step_ticks: 10, guess_ticks: 30 })
  path = [-end, -end] + motion.go_to(end)
  expect path.size <= 200_000 and path.last() == end
  for at in 2..path.size {
    expect (path[at] - 2 * path[at - 1] + path[at - 2]).abs() <= 100
  }
}

// The rest is about stops, with and without a limit on acceleration.
test "the rig slows for a stop, and holds there" {
  var motion = on_a_parabola(6)
  expect motion.go_to(2560, is_stop: true) == [1730, 2120, 2450, 2560]
  expect motion.ticks(100).all(tick => tick == (:hold, 2560))
}

test "a limited rig is at rest when a stop arrives, even if that makes it late" {
  var motion = limited(1_000_000, 10, 30)
  for step in 1..=4 { _ = motion.go_to(1000 * step) }
  _ = motion.ticks(9)
  expect motion.go_to(5000, is_stop: true) == [5000, 5000]
}

test "a limited rig doesn't even arrive at a stop with a stride of 1 nm" {
  var motion = limited(100, 1, 0)
  expect motion.go_to(1, is_stop: true) == [1, 1]
}

test "if a stop's plan ever runs out short of its target, the rig still comes to rest there" {
  target = each(250, -250)
  var motion = limited(100, 10, 6)
  motion.head_for(stop_at(target))
  if edit motion.steering is :with_accel(steering) { with_accel.run_out(edit steering) }
  expect motion.strides(5).map(((mode, stride)) => (mode, stride.abs()))
    == [(:move, 100), (:move, 100), (:move, 50), (:arrive, 0), (:hold, 0)]
}

fn Motion.expect_straight_to_stop(edit self, target: Position) {
  path = [@position()] + @go_to(target, is_stop: true)
  expect path.last() == target and (path.is_sorted() or path.reversed().is_sorted())
}

test "a rig that was holding goes straight to a stop, however it came to hold" (
  steps: [(Near, Bool)],
  extra_step_ticks: FewTicks,
  guess_ticks: FewTicks,
  reach: Reach,
  max_per_tick: TopSpeed,
  limit: AnyLimit?,
) {
  limits = Limits { low: -30 * reach, high: 30 * reach, max_per_tick, max_change: limit }
  var motion = motion_at_zero(limits, 1 + extra_step_ticks, guess_ticks)
  for (target, is_stop) in steps.first_items(12) {
    if is_stop {
      motion.expect_straight_to_stop(target * reach)
    } else {
      _ = motion.go_to(target * reach)
    }

    while motion.tick() is not :hold {}
  }
}

test "rounding never takes a rig past a stop, or back from it" {
  max_change: Speed? = each(none, 1, 2, 7, 1000)
  (max_per_tick, end) = (each(1, 3, 1000), 100_000_000_000)
  rig = Actuator.at(end - 100, Limits { low: -end, high: end, max_per_tick, max_change })
    else panic("it's outside")
  for step_ticks in 1..=20 {
    for distance in -100..=100 {
      var motion = Motion(rig, Pace { step_ticks, guess_ticks: 3 })
      motion.expect_straight_to_stop(rig.position + distance)
    }
  }
}

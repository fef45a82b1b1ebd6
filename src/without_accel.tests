// These drive a whole Motion, for a rig with no limit on acceleration.
import ./motion {
  AnyTicks, DrawnStep, FewTicks, Mode, Near, Reach, StepAndWait, TopSpeed, go_late, go_to,
  last_stride, motion_at_zero, on_a_parabola, pass_at, play, roomy, scaled, steering_without_accel,
  sway, take_step,
}

const large = Limits { ..roomy, max_per_tick: 500_000 }

type Scale = Int where 0 <= it <= 4
type Percent = Int where -100 <= it <= 100

fn expect_smooth(limits: Limits, pace: Pace, steps: [StepAndWait]) {
  // At worst, the rig goes from full speed one way to full speed the other in a quarter of a step,
  // or from full speed to a stop in half of the guess. Rounding adds 2 nm.
  top = limits.max_per_tick
  move_limit = 8 * top / pace.step_ticks + 2
  stop_limit = max(move_limit, top / max(pace.guess_ticks.ceil_div(2), 1) + 2)

  var motion = motion_at_zero(limits, pace.step_ticks, pace.guess_ticks)
  var position = 0, velocity = 0, was_slowing = false
  for (request, wait) in steps {
    moves = take_step(edit motion, request).map(next => (Mode.move, next))
    for (mode, next) in moves + play(edit motion, wait) {
      // Half of a tick's change of speed only shows in the next tick's distance.
      limit = if was_slowing or mode is :slow | :hold { stop_limit } else { move_limit }
      expect (next - position - velocity).abs() <= limit
      was_slowing = mode is :slow
      velocity = next - position
      position = next
    }
  }
}

// In a short travel the rig never nears its top speed, so even a dead stop passes `expect_smooth`.
fn expect_as_planned(limits: Limits, pace: Pace, steps: [StepAndWait]) {
  var motion = motion_at_zero(limits, pace.step_ticks, pace.guess_ticks)
  for (request, wait) in steps {
    motion.head_for(request)
    path = steering_without_accel(motion)?.path else panic("it has just set off")
    for tick in 1..=path.ticks() {
      (previous, planned) = (motion.position(), path.at(tick).0)
      _ = motion.tick()
      is_at_top_speed = (motion.position() - previous).abs() == limits.max_per_tick
      expect limits.low <= planned <= limits.high
      expect (motion.position() - planned).abs() <= if is_at_top_speed { 1 } else { 0 }
    }

    expect motion.destination() is none
    play(edit motion, wait)
  }
}

// The stride that a parabola has in the tick that ends at its last target, and its recent speed.
fn stride_and_speed(targets: [Int], step_ticks: StepTicks) -> (F64, Int) {
  [.., oldest, middle, latest] = targets else panic("a curve has three")
  t = 1.0 / F64(step_ticks)
  stride = t * (F64(latest) * (3.0 - t) - F64(middle) * (4.0 - 2.0 * t) + F64(oldest) * (1.0 - t))
  (stride / 2.0, max((latest - middle).abs(), (middle - oldest).abs()) / step_ticks)
}

// How far a stride is outside the tolerance. Rounding the curve to a nanometer may add a half.
fn excess(stride: Int, targets: [Int], step_ticks: StepTicks) -> F64 {
  (wanted, speed) = stride_and_speed(targets, step_ticks)
  (F64(stride) - wanted).abs() - F64(speed / 10 + 1)
}

// Following the curve

test "a model that's on time is followed along its curve" {
  var motion = on_a_parabola(6)
  expect go_to(edit motion, 2560) == [1690, 1960, 2250, 2560]
}

test "when the model is late, the rig extends the curve, slows, holds and blends back" {
  var motion = on_a_parabola(6)
  expect play(edit motion, 3) == [(:extend, 1690), (:extend, 1960), (:extend, 2250)]
  expect play(edit motion, 3) == [(:slow, 2500), (:slow, 2650), (:slow, 2700)]
  expect play(edit motion, 1000).all(tick => tick == (:hold, 2700))
  expect go_to(edit motion, 2560) == [2652, 2508, 2315, 2123, 2058, 2250, 2560]
}

test "a sway is followed to 5 micrometers, even if every step is up to half a step late" {
  delay = each(0..=5)
  var motion = motion_at_zero(roomy, 10, 10)
  for step in 1..=3 { go_to(edit motion, sway(10 * step)) }
  for step in 4..=200 {
    guesses = play(edit motion, delay).map(tick => tick.1)
    path = guesses + go_to(edit motion, sway(10 * step))
    expect path.size == 10
    for index, position in path {
      expect (position - sway(10 * step - 9 + index)).abs() <= 5000
    }
  }
}

// Guessing

test "with no guessing allowed, the rig holds at the last target" {
  var motion = on_a_parabola(0)
  expect play(edit motion, 2) == [(:hold, 1440), (:hold, 1440)]
}

test "a guess is the nearest nanometer to the parabola through the last three targets" (
  oldest: i16,
  middle: i16,
  latest: i16,
  extra_step_ticks: AnyTicks,
) {
  step_ticks = 1 + extra_step_ticks
  var motion = motion_at_zero(roomy, step_ticks, 2 * step_ticks)
  for target in [oldest, middle, latest] {
    play(edit motion, 3)  // An earlier guess mustn't leave a mark.
    go_to(edit motion, Int(target))
  }

  for index, (_, position) in play(edit motion, step_ticks) {
    t = F64(index + 1) / F64(step_ticks)
    exact = F64(oldest) * t * (t + 1.0) / 2.0
      - F64(middle) * t * (t + 2.0)
      + F64(latest) * (t + 1.0) * (t + 2.0) / 2.0
    expect (F64(position) - exact).abs() <= 0.501
  }
}

test "a long guess stops speeding up after one step" {
  var motion = on_a_parabola(100)
  expect play(edit motion, 7).map(tick => tick.1) == [1690, 1960, 2250, 2560, 2880, 3200, 3520]
}

test "a guess keeps up a creep of less than a nanometer a tick" {
  rise = each(400, 600)
  var motion = motion_at_zero(roomy, 1000, 2000)
  for step in 1..=3 { go_to(edit motion, step * rise) }
  play(edit motion, 1000)
  expect motion.position() == 4 * rise
}

test "a guess turns gradually, even if the curve was far too fast for the rig" {
  var motion = motion_at_zero(Limits { ..roomy, max_per_tick: 1000 }, 40, 40)
  for target in [4_000_000, 0] { go_to(edit motion, target) }
  expect go_to(edit motion, -3_000_000).last_items(2) == [-2_999_000, -3_000_000]
  expect play(edit motion, 3).map(tick => tick.1) == [-3_000_975, -3_001_900, -3_002_775]
}

test "a guess eases up to the end of the travel" {
  side = each(1, -1)
  var motion = motion_at_zero(Limits { low: -10_000, high: 10_000, max_per_tick: 1000 }, 12, 200)
  for target in [3000, 6000, 9000] { go_to(edit motion, side * target) }

  var position = 9000, speed = 250
  for (_, next) in play(edit motion, 200) {
    // Below a nanometer a tick, the rig moves on some ticks and not on others.
    expect speed * 3 / 4 - 1 <= side * next - position <= max(speed, 1)
    speed = side * next - position
    position = side * next
  }

  expect 9998 <= position <= 10_000
}

// The stride that a late step arrives with

test "ticks that were spent holding aren't made up" {
  guess_ticks = each(0, 1, 2)
  var motion = on_a_parabola(guess_ticks)
  play(edit motion, 2)

  // The last tick is the one that has the curve's stride.
  path = go_to(edit motion, 2560)
  expect path.size == 4 - guess_ticks + 1 and last_stride(path) == 310
}

test "a late step of a ramp arrives at the ramp's speed" {
  (step_ticks, guess_ticks) = (each(1, 2, 3, 10), each(0, 2, 10, 40))
  var on_time = motion_at_zero(large, step_ticks, guess_ticks)
  for step in 1..=5 { go_to(edit on_time, step * step_ticks * 100_000) }
  for late in 1..=40 {
    var motion = copy on_time
    expect 89_999 <= last_stride(go_late(edit motion, late, 6 * step_ticks * 100_000)) <= 110_001
  }
}

test "every late step of a sway arrives with the curve's stride" {
  var motion = motion_at_zero(large, 1, 2), targets: List<Int> = [0, 0]
  for step in 1..=1000 {
    targets.push(sway(step))
    path = go_late(edit motion, if step % 10 == 0 { 2 } else { 0 }, sway(step))
    if step % 10 == 0 { expect excess(last_stride(path), targets, 1) <= 0.0 }
  }
}

test "any late step has the curve's stride, or a slower one if it must, for two ticks at most" (
  steps: [(Near, FewTicks)],
  extra_step_ticks: FewTicks,
  guess_ticks: FewTicks,
  reach: Reach,
  max_per_tick: TopSpeed,
  scale: Scale,
) {
  // Short steps are the hardest, and a short travel has its ends near.
  (step_ticks, end) = (1 + extra_step_ticks / each(1, 10), 30 * reach * 10.pow(scale))
  limits = Limits { low: -end, high: end, max_per_tick }
  var motion = motion_at_zero(limits, step_ticks, guess_ticks), targets: List<Int> = [0, 0, 0]
  go_to(edit motion, 0)
  for (place, late) in steps.first_items(12) {
    target = place * reach
    targets.push(target)

    // A single blend, which pays no heed to its last stride.
    var plain = copy motion
    play(edit plain, late)
    velocity = steering_without_accel(plain)?.velocity else panic("it has a limit")
    single = Blend(
      Waypoint { position: plain.position(), velocity },
      passing.waypoint(plain.trend.followed_by(target), limits, step_ticks),
      max(step_ticks - plain.guessed_ticks, plain.guessed_ticks),
      limits,
      step_ticks,
    )

    path = go_late(edit motion, late, target)
    is_good =
      late == 0 or excess(target - single.at(single.ticks - 1).0, targets, step_ticks) < 0.499
    expect path.size - 1 - late <= single.ticks + if is_good { 0 } else { 2 }
    if late == 0 or excess(last_stride(path), targets, step_ticks) < 0.501 { continue }

    (exact, speed) = stride_and_speed(targets, step_ticks)
    wanted = blend.shifted(0, exact)
    is_near_an_end = end - target.abs() <= wanted.abs() * (2 + step_ticks / 4)
    expect is_near_an_end or max(speed, wanted.abs()) > max_per_tick

    // A curve that's faster still can turn round in less time than the rig may.
    if speed <= 4 * max_per_tick { expect min(wanted, 0) <= last_stride(path) <= max(wanted, 0) }
  }
}

// Carrying on from a close guess

test "a short delay costs no time, and a right guess leaves no mark" {
  var motion = on_a_parabola(6)
  play(edit motion, 2)
  expect go_to(edit motion, 2560) == [2250, 2560]
}

test "a right guess carries on at any speed up to the top, in either direction" {
  (rise, late) = (each(7, 1_000_003, 4_999_990, 5_000_000) * each(1, -1), each(1..=9))
  var motion = motion_at_zero(large, 10, 20)
  for step in 1..=5 { go_to(edit motion, step * rise) }
  path = go_late(edit motion, late, 6 * rise)
  expect path.size - 1 == 10
  for tick, position in path { expect (position - 5 * rise - tick * rise / 10).abs() <= 1 }
}

test "a guess that's just too far off, or has begun to slow, blends back for as long as it went" {
  (guess_ticks, target, ticks) = each((14, 6_030_000, 3), (14, 6_032_000, 8), (13, 6_000_000, 8))
  var motion = motion_at_zero(large, 10, guess_ticks)
  for step in 1..=5 { go_to(edit motion, step * 1_000_000) }
  play(edit motion, 7)
  expect go_to(edit motion, target).size == ticks  // Those of 8 have a run-up.
}

test "any step that comes in time for a close guess arrives when it's due, along the curve" (
  rises: [i16; 2],
  ticks: [FewTicks; 3],
  percent: Percent,
) {
  (late, left) = (1 + ticks[0], 1 + ticks[1] / each(1, 20))
  step_ticks = late + left
  var motion = motion_at_zero(roomy, step_ticks, 2 * late + ticks[2])
  var targets: List<Int> = [0, Int(rises[0]), Int(rises[0]) + rises[1]]
  for target in targets { go_to(edit motion, target) }

  // The step's own tolerance is no less than this. Rounding may take the last nanometer.
  error = left * (Int(rises[1]).abs() / (10 * step_ticks)) * percent / 100
  target = 3 * targets[2] - 3 * targets[1] - error
  targets.push(target)
  path = go_late(edit motion, late, target)
  expect path.size - 1 == step_ticks

  speed = stride_and_speed(targets, step_ticks).1
  bend = F64(target - 2 * targets[2] + targets[1]) / F64(step_ticks * step_ticks)
  for tick in late + 1..=step_ticks {
    wanted = stride_and_speed(targets, step_ticks).0 - bend * F64(step_ticks - tick)
    expect (F64(path[tick] - path[tick - 1]) - wanted).abs() <= 0.4 * F64(speed) + 2.0
  }
}

test "a sway turns the rig round no more than twice as often as the model, if its steps are in time" {
  late = each(7, 8, 9)
  var motion = motion_at_zero(large, 10, 20)
  var path = [0] + go_to(edit motion, sway(10))
  for step in 2..=300 {
    path.extend(go_late(edit motion, late, sway(10 * step))[1..])
  }

  var headings = List.filled_by(path.size - 1, at => (path[at + 1] - path[at]).sign())
  headings.retain(heading => heading != 0)
  headings.dedup()
  expect headings.size - 1 <= 12 and path.size - 1 <= 3050
}

// Random targets are seldom near a guess. These are, right up to the top speed and the travel's
// ends.
test "a rig that carries on from a close guess is still smooth, and never cut short" (
  steps: [(Percent, FewTicks)],
  first: Percent,
  extra_step_ticks: AnyTicks,
  reach: Reach,
  max_per_tick: TopSpeed,
) {
  (step_ticks, end) = (1 + extra_step_ticks, reach * max_per_tick)
  var trend = Trend.at_rest(0), targets = List<StepAndWait>()
  for index, (percent, left) in steps.first_items(16) {
    target = if index < 3 {
      (index + 1) * step_ticks * max_per_tick * first / 80
    } else {
      trend.predicted_target() + trend.stride_tolerance(step_ticks) * percent / 10
    }

    trend = trend.followed_by(target.clamp(-end, end))
    targets.push((pass_at(trend.latest), max(step_ticks - 1 - left / 6, 0)))
  }

  limits = Limits { low: -end, high: end, max_per_tick }
  expect_smooth(limits, Pace { step_ticks, guess_ticks: 2 * step_ticks }, targets)
  expect_as_planned(limits, Pace { step_ticks, guess_ticks: 2 * step_ticks }, targets)
}

// Smoothness

test "the speed never jumps, wherever the targets are and however late they come" (
  steps: [(Near, FewTicks)],
  extra_guess_ticks: FewTicks,
) {
  limits = Limits { low: -30_000, high: 30_000, max_per_tick: 1000 }
  var motion = motion_at_zero(limits, 40, 20 + extra_guess_ticks)
  var path: List<Int> = [0, 0]
  for (target, delay) in steps {
    path.append(go_to(edit motion, target * 1000))
    path.append(play(edit motion, delay).map(tick => tick.1))
  }

  // At worst, the rig goes from full speed one way to full speed the other in a quarter of a step.
  for at in 2..path.size {
    expect (path[at] - 2 * path[at - 1] + path[at - 2]).abs() <= 202
  }
}

test "the tick after a slow has the bound for slowing" {
  limits = Limits { low: -10_000_000, high: 10_000_000, max_per_tick: 1000 }
  var motion = motion_at_zero(limits, 100, 4)
  for target in [100_000, 200_000, 300_000] { go_to(edit motion, target) }
  expect play(edit motion, 4)
    == [(:extend, 301_000), (:extend, 302_000), (:slow, 302_750), (:slow, 303_000)]
  expect go_to(edit motion, 0)[..2] == [302_990, 302_958]
  expect_smooth(limits, motion.pace, [
    (pass_at(100_000), 0),
    (pass_at(200_000), 0),
    (pass_at(300_000), 4),
    (pass_at(0), 0),
  ])
}

test "changes of speed are spread out at any pace" (
  steps: [DrawnStep],
  extra_step_ticks: AnyTicks,
  guess_ticks: AnyTicks,
  reach: Reach,
  max_per_tick: TopSpeed,
) {
  expect_smooth(
    Limits { low: -30 * reach, high: 30 * reach, max_per_tick },
    Pace { step_ticks: 1 + extra_step_ticks, guess_ticks },
    scaled(steps, reach),
  )
}

test "changes of speed are spread out in every run of three harsh steps" {
  pace = Pace { step_ticks: each(1, 2, 5, 9, 16, 50), guess_ticks: each(0, 1, 2, 3, 19, 100) }
  end: Position = each(1000, 10_000, 100_000)
  var choices = List<StepAndWait>()
  for target in [-end, 0, end * 9 / 10] {
    for delay in [1, pace.step_ticks / 2, pace.guess_ticks + 2] {
      choices.push((pass_at(target), delay))
    }
  }

  limits = Limits { low: -end, high: end, max_per_tick: 1000 }
  for first in choices {
    for second in choices {
      for third in choices { expect_smooth(limits, pace, [first, second, third]) }
    }
  }
}

test "changes of speed are spread out at the slowest pace, over the longest travel" {
  end = 100_000_000_000
  expect_smooth(
    Limits { low: -end, high: end, max_per_tick: 1_000_000 },
    Pace { step_ticks: 1_000_000, guess_ticks: 1_000_000 },
    [(pass_at(end / 2), 1_000_001), (pass_at(-end), 1)],
  )
}

// Keeping to the plan, so that the Actuator never has to step in

test "a move is never cut short by the end of the travel or the speed limit" (
  steps: [DrawnStep],
  extra_step_ticks: AnyTicks,
  guess_ticks: AnyTicks,
  reach: Reach,
  max_per_tick: TopSpeed,
) {
  expect_as_planned(
    Limits { low: -30 * reach, high: 30 * reach, max_per_tick },
    Pace { step_ticks: 1 + extra_step_ticks, guess_ticks },
    scaled(steps, reach),
  )
}

test "a guess that creeps up to the end of the travel is at rest there" {
  expect_as_planned(
    Limits { low: -23_580, high: 23_580, max_per_tick: 189 },
    Pace { step_ticks: 14, guess_ticks: 44 },
    [(pass_at(22_008), 37), (pass_at(23_580), 0)],
  )
  expect_as_planned(
    Limits { low: -420, high: 420, max_per_tick: 100 },
    Pace { step_ticks: 32, guess_ticks: 60 },
    [(pass_at(406), 30), (pass_at(420), 0)],
  )
}

test "a plan that rounds to a nanometer over the top speed is held to it" {
  var motion = motion_at_zero(Limits { low: -900, high: 900, max_per_tick: 128 }, 12, 14)
  go_to(edit motion, -898)
  edit steering = steering_without_accel(edit motion) else panic("it has a limit")
  steering.velocity = -1.0 / 6.0
  expect go_to(edit motion, 750)[5..9] == [-514, -387, -259, -131]  // The plan has -258 and -130.
}

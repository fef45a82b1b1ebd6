// These drive a whole Motion, for a rig with a limit on acceleration.
import ./motion {
  AnyLimit, DrawnStep, FewTicks, Mode, Motion, Near, Reach, Request, TopSpeed, go_late, go_to,
  last_stride, limited, motion_at_zero, pass_at, play, roomy, scaled, steering_with_accel, stop_at,
  sway,
}

// No plan has been seen to do this by itself.
fn run_out_of_plan(edit motion: Motion) {
  edit steering = steering_with_accel(edit motion) else panic("it has no limit")
  steering.ticks_left = 0
}

// Plays that many ticks. Returns each one's mode and stride.
fn play_strides(edit motion: Motion, count: Int) -> List<(Mode, Int)> {
  var strides = List<(Mode, Int)>()
  for _ in 0..count {
    mode = motion.tick()
    strides.push((mode, motion.actuator.stride))
  }

  strides
}

// Following the curve, and keeping time

test "a limit that the curve keeps to leaves the rig on it, and a right guess leaves no mark" {
  var motion = limited(each(50, 1_000_000), 4, 10)
  for target in [160, 640, 1440] { go_to(edit motion, target) }
  expect go_to(edit motion, 2560) == [1690, 1960, 2250, 2560]
  expect play(edit motion, 3) == [(:extend, 2890), (:extend, 3240), (:extend, 3610)]
  expect go_to(edit motion, 4000) == [4000]
}

test "the rig passes as fast as it can stop from in its guessed ticks" {
  (guess_ticks, side) = (each(0..=7), each(1, -1))
  var motion = limited(100, 10, guess_ticks)
  for step in 1..=4 { go_to(edit motion, side * 6000 * step) }
  expect motion.actuator.stride == side * min(100 * (guess_ticks + 1), 600)
}

test "a sway that fills the travel is followed gently, however high the limit" {
  max_change = each(10_000, 1_000_000_000_000)
  var motion = motion_at_zero(Limits { ..roomy, low: 0, high: 40_000_000, max_change }, 10, 30)
  var path: List<Int> = [0, 0]
  for step in 1..=200 {
    path.append(go_to(edit motion, 20_000_000 - sway(10 * step + 250)))
  }

  expect path.size == 2002
  for at in 2..path.size {
    expect (path[at] - 2 * path[at - 1] + path[at - 2]).abs() <= 2000
  }
}

test "a limited rig keeps time on a sway, even if every step comes with one tick left" {
  (delay, limit) = (each(0..=9), each(10_000, 1_000_000))
  var motion = limited(limit, 10, 30)
  for step in 1..=3 { go_to(edit motion, sway(10 * step)) }
  for step in 4..=200 {
    path = play(edit motion, delay).map(tick => tick.1) + go_to(edit motion, sway(10 * step))
    expect path.size == 10
    for index, position in path {
      expect (position - sway(10 * step - 9 + index)).abs() <= 5000
    }
  }
}

test "a limited rig only leaves the curve's stride to be on time, or to more than halve its ticks" (
  steps: [(Near, FewTicks)],
  extra_step_ticks: FewTicks,
  guess_ticks: FewTicks,
  limit: AnyLimit,
) {
  step_ticks = 1 + extra_step_ticks / 6
  var motion = limited(limit, step_ticks, guess_ticks / 6)
  go_to(edit motion, 0)
  for (rise, wait) in steps.first_items(12) {
    (late, target) = (wait / 3, motion.position() + rise)
    pass = Pass {
      target,
      stride: motion.trend.followed_by(target).stride(step_ticks),
      tolerance: 0,
      most: (guess_ticks / 6 + 1) * limit,
    }

    var waiting = copy motion
    play(edit waiting, late)
    exact_ticks = Approach(waiting.actuator, limit, pass, step_ticks - late).ticks
    path = go_late(edit motion, late, target)
    ticks = path.size - 1 - late
    expect last_stride(path) == pass.stride.clamp(-pass.most, pass.most)
      or late + ticks == step_ticks
      or 2 * ticks < exact_ticks
  }
}

// Guessing

test "a guess slows evenly, or brakes sooner if the limit demands it" {
  (limit, strides) =
    each((1000, [600, 600, 600, 450, 300, 150]), (100, [600, 500, 400, 300, 200, 100]))
  var motion = limited(limit, 10, 6)
  for step in 1..=4 { go_to(edit motion, 6000 * step) }
  for index, (mode, stride) in play_strides(edit motion, 6) {
    expect stride == strides[index] and mode == if index < 3 { :extend } else { :slow }
  }

  expect play_strides(edit motion, 2) == [(:hold, 0), (:hold, 0)]
}

test "a limited guess keeps up a creep of less than a nanometer a tick" {
  var motion = limited(1, 1000, 2000)
  for step in 1..=3 { go_to(edit motion, step * 400) }
  play(edit motion, 1000)
  expect motion.position() == 1600
}

test "a guess eases up to the end of the travel, however high the limit" {
  side = each(1, -1)
  limits = Limits { low: -100_000, high: 100_000, max_per_tick: 5000, max_change: 1_000_000 }
  var motion = motion_at_zero(limits, 10, 100)
  for step in 1..=each(3, 8) { go_to(edit motion, side * step * 10_000) }

  var speed = 1000
  for (_, stride) in play_strides(edit motion, 101) {
    expect speed - 50 <= side * stride <= speed + 50
    speed = side * stride
  }

  expect speed == 0
}

test "a slow guess doesn't lurch as it nears the end of the travel" {
  limits = Limits { low: -40_000, high: 40_000, max_per_tick: 5000, max_change: 1_000_000 }
  var motion = motion_at_zero(limits, 10, 1000)
  for step in 1..=3 { go_to(edit motion, step * 1000) }
  path = [2900, 3000] + play(edit motion, 1001).map(tick => tick.1)
  for at in 2..path.size {
    expect (path[at] - 2 * path[at - 1] + path[at - 2]).abs() <= 1
  }
}

// Reaching every step

test "a limited rig keeps every promise, and arrives within README.md's bound" (
  steps: [DrawnStep],
  extra_step_ticks: FewTicks,
  guess_ticks: FewTicks,
  reach: Reach,
  max_per_tick: TopSpeed,
  limit: AnyLimit,
) {
  (end, step_ticks) = (30 * reach, 1 + extra_step_ticks)
  limits = Limits { low: -end, high: end, max_per_tick, max_change: limit }
  bound = F64(2 * end) / F64(max_per_tick) + 4.0 * (F64(2 * end) / F64(limit)).sqrt() + 9.0
  var motion = motion_at_zero(limits, step_ticks, guess_ticks), path: List<Int> = [0, 0], waited = 0
  for (request, wait) in scaled(steps.first_items(12), reach) {
    Request { target, is_stop } = request
    motion.head_for(request)
    ticks = motion.ticks_left()
    expect waited + ticks >= step_ticks and (ticks <= step_ticks or F64(ticks) <= bound)
    for index, (mode, position) in play(edit motion, ticks + wait) {
      late = index + 1 - ticks
      expect mode == match late {
        _ if late < 0 => :move
        0 => :arrive
        _ if is_stop => :hold
        _ if late <= guess_ticks / 2 => :extend
        _ if late <= guess_ticks => :slow
        else => :hold
      }

      [.., earlier, previous] = path else panic("it starts with two")
      expect position.abs() <= end and (position - previous).abs() <= max_per_tick
      expect (position - 2 * previous + earlier).abs() <= limit
      if mode is :arrive { expect position == target }
      if mode is :slow {
        expect (position - previous).abs() <= (previous - earlier).abs()
      }

      if mode is :hold or (is_stop and mode is :arrive) { expect position == previous }
      path.push(position)
    }

    waited = if is_stop { 0 } else { wait }
  }
}

test "a low limit crosses the longest travel within 200,000 ticks" {
  end = 100_000_000_000
  limits = Limits { low: -end, high: end, max_per_tick: 1_000_000_000, max_change: 100 }
  rig = Actuator.at(-end, limits) else panic("it's outside")
  var motion = Motion(rig, Pace { step_ticks: 10, guess_ticks: 30 })
  path = [-end, -end] + go_to(edit motion, end)
  expect path.size <= 200_000 and path.last() == end
  for at in 2..path.size {
    expect (path[at] - 2 * path[at - 1] + path[at - 2]).abs() <= 100
  }
}

test "if a plan ever runs out short of its target, the rig still gets there" {
  var motion = limited(100, 10, 0)
  motion.head_for(pass_at(5000))
  play(edit motion, 3)
  run_out_of_plan(edit motion)
  strides = play_strides(edit motion, 60)
  expect strides[..3] == [(:move, 164), (:move, 64), (:move, 100)]
  expect strides.count(tick => tick.0 is :arrive) == 1 and motion.position() == 5000
}

test "if a stop's plan ever runs out short of its target, the rig still comes to rest there" {
  target = each(250, -250)
  var motion = limited(100, 10, 6)
  motion.head_for(stop_at(target))
  run_out_of_plan(edit motion)
  expect play_strides(edit motion, 5).map(((mode, stride)) => (mode, stride.abs()))
    == [(:move, 100), (:move, 100), (:move, 50), (:arrive, 0), (:hold, 0)]
}

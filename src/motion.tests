import math { tau }
import ./actuator { Limits }

const roomy = Limits { low: -100_000_000, high: 100_000_000, max_per_tick: 1_000_000 }

fn motion_at_zero(limits: Limits, step_ticks: StepTicks, guess_ticks: GuessTicks) -> Motion {
  Motion(Actuator.at(0, limits) else panic("0 is outside"), Pace { step_ticks, guess_ticks })
}

fn Motion.ticks(edit self, count: Int) -> List<(Mode, Int)> {
  var ticks = List<(Mode, Int)>()
  for _ in 0..count {
    mode = @tick()
    ticks.push((mode, @position()))
  }

  ticks
}

// Returns each position on the way to the target.
fn Motion.go_to(edit self, target: Position) -> List<Int> {
  @head_for(target)
  var positions = List<Int>()
  while @destination() is not none {
    _ = @tick()
    positions.push(@position())
  }

  positions
}

// A rig whose position has been ten times the square of the tick, and that's now at tick 12.
fn on_a_parabola(guess_ticks: GuessTicks) -> Motion {
  var motion = motion_at_zero(roomy, 4, guess_ticks)
  for target in [160, 640, 1440] { _ = motion.go_to(target) }
  motion
}

test "a model that's on time is followed along its curve" {
  var motion = on_a_parabola(6)
  expect motion.go_to(2560) == [1690, 1960, 2250, 2560]
}

test "when the model is late, the rig extends the curve, slows, holds and blends back" {
  var motion = on_a_parabola(6)
  expect motion.ticks(3) == [(:extend, 1690), (:extend, 1960), (:extend, 2250)]
  expect motion.ticks(3) == [(:slow, 2500), (:slow, 2650), (:slow, 2700)]
  expect motion.ticks(1000).all(tick => tick == (:hold, 2700))
  expect motion.go_to(2560) == [2671, 2585, 2470, 2355, 2349, 2560]
}

test "a short delay costs no time, and a right guess leaves no mark" {
  var motion = on_a_parabola(6)
  _ = motion.ticks(2)
  expect motion.go_to(2560) == [2250, 2560]
}

test "with no guessing allowed, the rig holds at the last target" {
  var motion = on_a_parabola(0)
  expect motion.ticks(2) == [(:hold, 1440), (:hold, 1440)]
}

test "a long guess stops speeding up after one step" {
  var motion = on_a_parabola(100)
  expect motion.ticks(7).map(tick => tick.1) == [1690, 1960, 2250, 2560, 2880, 3200, 3520]
}

test "a guess eases up to the end of the travel" {
  side = each(1, -1)
  var motion = motion_at_zero(Limits { low: -10_000, high: 10_000, max_per_tick: 1000 }, 12, 200)
  for target in [3000, 6000, 9000] { _ = motion.go_to(side * target) }

  var position = 9000, speed = 250
  for (_, next) in motion.ticks(200) {
    expect speed * 3 / 4 - 1 <= side * next - position <= speed
    speed = side * next - position
    position = side * next
  }

  expect 9998 <= position <= 10_000
}

// A sway of 20 mm, once in 1000 ticks.
fn sway(tick: Int) -> Position {
  curve.shifted(0, 20_000_000.0 * (tau * F64(tick) / 1000.0).sin())
}

test "a sway is followed to 5 micrometers, even if every step is up to half a step late" {
  delay = each(0..=5)
  var motion = motion_at_zero(roomy, 10, 10)
  for step in 1..=3 { _ = motion.go_to(sway(10 * step)) }
  for step in 4..=200 {
    guesses = motion.ticks(delay).map(tick => tick.1)
    path = guesses + motion.go_to(sway(10 * step))
    expect path.size == 10
    for index, position in path {
      expect (position - sway(10 * step - 9 + index)).abs() <= 5000
    }
  }
}

type Near = Int where -30 <= it <= 30
type FewTicks = Int where 0 <= it <= 60

test "the speed never jumps, wherever the targets are and however late they come" (
  steps: [(Near, FewTicks)],
  extra_guess_ticks: FewTicks,
) {
  limits = Limits { low: -30_000, high: 30_000, max_per_tick: 1000 }
  var motion = motion_at_zero(limits, 40, 20 + extra_guess_ticks)
  var path: List<Int> = [0, 0]
  for (target, delay) in steps {
    path.append(motion.go_to(target * 1000))
    path.append(motion.ticks(delay).map(tick => tick.1))
  }

  // At worst, the rig goes from full speed one way to full speed the other in a quarter of a step.
  for at in 2..path.size {
    expect (path[at] - 2 * path[at - 1] + path[at - 2]).abs() <= 202
  }
}

// The helpers for all tests of motion, and then the tests of stops, which both ways of moving
// share. The others are in with_accel.tests and without_accel.tests.
import math { tau }
import ./actuator { Limits, Speed }
import ./blend { shifted }

pub const roomy = Limits { low: -100_000_000, high: 100_000_000, max_per_tick: 1_000_000 }

pub type Near = Int where -30 <= it <= 30
pub type FewTicks = Int where 0 <= it <= 60
pub type AnyTicks = Int where 0 <= it <= 200
pub type Reach = Int where 1 <= it <= 2000
pub type TopSpeed = Int where 100 <= it <= 5000
pub type AnyLimit = Int where 1 <= it <= 3000

// A step, and how many ticks late the next one is.
pub type StepAndWait = (Request, Size)

// A generated step, whose target is `place` in a travel from -30 to 30.
pub data DrawnStep { place: Near, is_stop: Bool, wait: AnyTicks }

// Stretches that travel by `reach`. A step after a stop is never late, so this has the test run
// again with no stops.
pub fn scaled(steps: [DrawnStep], reach: Reach) -> List<StepAndWait> {
  has_stops = each(true, false)
  steps.map(step => {
    request = Request { target: step.place * reach, is_stop: has_stops and step.is_stop }
    (request, Size(step.wait))
  })
}

pub fn pass_at(target: Int) -> Request { Request { target, is_stop: false } }

pub fn stop_at(target: Int) -> Request { Request { target, is_stop: true } }

pub fn motion_at_zero(limits: Limits, step_ticks: StepTicks, guess_ticks: GuessTicks) -> Motion {
  Motion(Actuator.at(0, limits) else panic("0 is outside"), Pace { step_ticks, guess_ticks })
}

pub fn limited(max_change: Speed, step_ticks: StepTicks, guess_ticks: GuessTicks) -> Motion {
  motion_at_zero(Limits { ..roomy, max_change }, step_ticks, guess_ticks)
}

// A rig whose position has been ten times the square of the tick, and that's now at tick 12.
pub fn on_a_parabola(guess_ticks: GuessTicks) -> Motion {
  var motion = motion_at_zero(roomy, 4, guess_ticks)
  for target in [160, 640, 1440] { go_to(edit motion, target) }
  motion
}

// A sway of 20 mm, once in 1000 ticks.
pub fn sway(tick: Int) -> Position { shifted(0, 20_000_000.0 * (tau * F64(tick) / 1000.0).sin()) }

// Plays that many ticks. Returns each one's mode and position.
pub fn play(edit motion: Motion, count: Int) -> ignorable List<(Mode, Int)> {
  var ticks = List<(Mode, Int)>()
  for _ in 0..count {
    mode = motion.tick()
    ticks.push((mode, motion.position()))
  }

  ticks
}

// Returns each position on the way to the target.
pub fn take_step(edit motion: Motion, request: Request) -> ignorable List<Int> {
  motion.head_for(request)
  var positions = List<Int>()
  while motion.destination() is not none {
    _ = motion.tick()
    positions.push(motion.position())
  }

  positions
}

// The same for a step that isn't a stop.
pub fn go_to(edit motion: Motion, target: Int) -> ignorable List<Int> {
  take_step(edit motion, pass_at(target))
}

// Returns where the rig is, and each position until a step that's that many ticks late arrives.
pub fn go_late(edit motion: Motion, late: Size, target: Position) -> List<Int> {
  start = motion.position()
  waits = play(edit motion, late)
  [start] + waits.map(tick => tick.1) + go_to(edit motion, target)
}

pub fn last_stride(path: [Int]) -> Int { path[path.size - 1] - path[path.size - 2] }

// This and the next lend a Steering to the tests of its own module.
pub fn steering_with_accel(motion: Motion) -> edit with_accel.Steering? {
  if edit motion.steering is :with_accel(steering) { steering } else { none }
}

pub fn steering_without_accel(motion: Motion) -> edit without_accel.Steering? {
  if edit motion.steering is :without_accel(steering) { steering } else { none }
}

fn expect_straight_to_stop(edit motion: Motion, target: Position) {
  path = [motion.position()] + take_step(edit motion, stop_at(target))
  expect path.last() == target and (path.is_sorted() or path.reversed().is_sorted())
}

test "the rig slows for a stop, and holds there" {
  var motion = on_a_parabola(6)
  expect take_step(edit motion, stop_at(2560)) == [1730, 2120, 2450, 2560]
  expect play(edit motion, 100).all(tick => tick == (:hold, 2560))
}

test "a limited rig is at rest when a stop arrives, even if that makes it late" {
  var motion = limited(1_000_000, 10, 30)
  for step in 1..=4 { go_to(edit motion, 1000 * step) }
  play(edit motion, 9)
  expect take_step(edit motion, stop_at(5000)) == [5000, 5000]
}

test "a limited rig doesn't even arrive at a stop with a stride of 1 nm" {
  var motion = limited(100, 1, 0)
  expect take_step(edit motion, stop_at(1)) == [1, 1]
}

test "a rig that was holding goes straight to a stop, however it came to hold" (
  steps: [(Near, Bool)],
  extra_step_ticks: FewTicks,
  guess_ticks: FewTicks,
  reach: Reach,
  max_per_tick: TopSpeed,
  limit: AnyLimit?,
) {
  limits = Limits { low: -30 * reach, high: 30 * reach, max_per_tick, max_change: limit }
  var motion = motion_at_zero(limits, 1 + extra_step_ticks, guess_ticks)
  for (target, is_stop) in steps.first_items(12) {
    if is_stop {
      expect_straight_to_stop(edit motion, target * reach)
    } else {
      go_to(edit motion, target * reach)
    }

    while motion.tick() is not :hold {}
  }
}

test "rounding never takes a rig past a stop, or back from it" {
  max_change: Speed? = each(none, 1, 2, 7, 1000)
  (max_per_tick, end) = (each(1, 3, 1000), 100_000_000_000)
  rig = Actuator.at(end - 100, Limits { low: -end, high: end, max_per_tick, max_change })
    else panic("it's outside")
  for step_ticks in 1..=20 {
    for distance in -100..=100 {
      var motion = Motion(rig, Pace { step_ticks, guess_ticks: 3 })
      expect_straight_to_stop(edit motion, rig.position + distance)
    }
  }
}

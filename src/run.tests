import ./actuator { Actuator, Limits, Speed }
import ./motion { pass_at, stop_at }

const limits = Limits { low: -5000, high: 8000, max_per_tick: 500 }

fn new_run(pace: Pace = Pace { step_ticks: 4, guess_ticks: 6 }) -> Run {
  Run(Actuator.at(0, limits) else panic("0 is outside"), pace)
}

// Plays a rig whose force is a hundred times the tick's number.
fn Run.play(edit self, count: Int) {
  for _ in 0..count {
    _ = @tick(@ticks + 1)
    _ = @measure(@ticks, 100 * @ticks)
  }
}

fn Run.step_list(self) -> List<Step> {
  List.filled_by(@steps.size, at => @steps.get(at) else panic("a step is missing"))
}

test "the rig holds until the first step, which isn't late" {
  var run = new_run()
  for number in 1..=9 { expect run.tick(number) == (0, :hold) }
  run.request(1, pass_at(160))
  expect run.open_step?.delay == Delay {}
}

test "a step gets the force of the tick that arrived, even if that's reported late" {
  var run = new_run()
  run.request(1, pass_at(160))
  run.play(3)
  expect run.tick(4) == (160, :arrive)
  expect run.tick(5).1 == :extend
  expect run.step(1) is none
  expect run.measure(4, -7)
  expect not run.measure(5, 99)
  expect run.step_list() == [Step { request: pass_at(160), tick: 4, force: -7, delay: Delay {} }]
}

test "a guess that happens to pass the target doesn't supply the force" {
  var run = new_run()
  for index, target in [160, 640, 1440] {
    run.request(index + 1, pass_at(target))
    run.play(4)
  }

  run.play(9)  // Tick 13 is at 1690. The curve leads to 2560, and the rig holds at 2700.
  run.request(4, pass_at(1690))
  run.play(7)
  delay = Delay { guessed_ticks: 6, held_ticks: 3, error: 2560 - 1690, gap: 2700 - 1690 }
  expect run.step(4) == Step { request: pass_at(1690), tick: 28, force: 2800, delay }
}

test "a late step isn't guessed if the rig allows no guessing" {
  var run = new_run(Pace { step_ticks: 4, guess_ticks: 0 })
  run.request(1, pass_at(160))
  run.play(7)
  run.request(2, pass_at(0))
  expect run.open_step?.delay == Delay { held_ticks: 3 }
}

test "ticks and forces have to come in order" {
  var run = new_run()
  run.play(2)
  for number in [0, 2, 4] { expect run.tick(number) fails :wrong_tick }
  for number in [0, 2, 3] { expect run.measure(number, 0) fails :wrong_tick }
}

test "steps come one at a time, inside the travel, and can be repeated but not changed" {
  var run = new_run()
  for target in [-5001, 8001, Int.min_value()] {
    expect run.request(1, pass_at(target)) fails :outside_travel
  }

  run.request(1, pass_at(8000))
  for number in [0, 2] { expect run.request(number, pass_at(0)) fails :wrong_step }
  for _ in 0..2 {
    run.request(1, pass_at(8000))
    expect run.request(1, pass_at(7999)) fails :changed_target
    run.play(30)
  }

  expect run.steps.size == 1 and run.open_step is none
}

test "the slowest rig crosses its whole travel without dawdling" {
  slowest = Actuator.at(-5000, Limits { ..limits, max_per_tick: 1 }) else panic("it's outside")
  var run = Run(slowest, Pace { step_ticks: 4, guess_ticks: 6 })
  run.request(1, pass_at(8000))
  run.play(13_002)
  expect run.step(1)?.tick == 13_002
}

type Few = Int where 0 <= it <= 9
type Target = Int where -5000 <= it <= 8000
type Event = ticks(Few) | forces(Few) | step(Target, is_stop: Bool)

// This judges the run only by what the rig and the model see.
test "the rules hold in any order of ticks, forces and steps" (
  events: [Event],
  extra_step_ticks: Few,
  guess_ticks: Few,
) {
  var run = new_run(Pace { step_ticks: 1 + extra_step_ticks, guess_ticks })
  var path: List<Int> = [0], requests = List<Request>(), delays = List<Delay>()
  var guessed_ticks = 0, held_ticks = 0
  var recent: List<Int> = [0, 0, 0], stop: Int? = none, has_arrived = false
  for event in events + List.filled(9, Event.ticks(9)) {
    match event {
      :ticks(count) => for _ in 0..count {
        (position, mode) = run.tick(path.size)
        moved = (position - path[path.size - 1]).abs()
        expect -5000 <= position <= 8000 and moved <= (if mode is :hold { 0 } else { 500 })
        if mode is :extend | :slow { guessed_ticks += 1 }
        if mode is :hold and not delays.is_empty() and stop is none { held_ticks += 1 }
        if has_arrived and stop is not none { expect mode is :hold and stop == position }
        if mode is :arrive { has_arrived = true }
        expect guessed_ticks <= guess_ticks
        path.push(position)
      }
      :forces(count) => for _ in 0..min(count, run.ticks - run.measured_ticks) {
        _ = run.measure(run.measured_ticks + 1, run.measured_ticks + 1)
      }
      :step(target, is_stop) => if run.steps.size == delays.size {
        run.request(delays.size + 1, Request { target, is_stop })
        [.., a, b, c] = recent else panic("it starts with three")
        var delay = Delay { guessed_ticks, held_ticks }
        if guessed_ticks > 0 {
          delay.error = a - 3 * b + 3 * c - target
          delay.gap = path[path.size - 1] - target
        }

        delays.push(delay)
        requests.push(Request { target, is_stop })
        recent = if is_stop { [target, target, target] } else { [b, c, target] }
        stop = if is_stop { target } else { none }
        has_arrived = false
        guessed_ticks = 0
        held_ticks = 0
      }
    }
  }

  // Each force is the number of its tick, so it says where the rig was.
  for tick in run.measured_ticks + 1..=run.ticks { _ = run.measure(tick, tick) }
  expect run.step_list().map(step => path[step.force]) == requests.map(request => request.target)
  expect run.step_list().map(step => step.delay) == delays
  for index, delay in delays {
    expected: Accepted? = if delay.guessed_ticks > 0 {
      Accepted { request: requests[index], delay }
    } else {
      none
    }

    expect run.guess(index + 1) == expected
  }
}

fn timed_run(pace: Pace, max_change: Speed = 100) -> Run {
  Run(Actuator.at(0, Limits { ..limits, max_change }) else panic("0 is outside"), pace)
}

test "the first step is due a step after it's accepted, and each other a step after the last arrived" {
  var run = timed_run(Pace { step_ticks: 4, guess_ticks: 1 })
  run.play(9)
  for index, wait in [0, 3, 4, 9, 0] {
    run.play(wait)
    run.request(index + 1, pass_at(0))
    while run.open_step is not none { run.play(1) }
  }

  expect run.step_list().map(step => step.tick) == [13, 17, 22, 32, 36]
  for index, behind in [0, 0, 1, 6, 0] {
    expect run.reading(index + 1)?.timing == Timing { stride: 0, behind }
  }

  expect run.total_behind == 7
}

// This judges the run only by what the rig sees.
test "the limit and the timings hold in any order of ticks, forces and steps" (
  events: [Event],
  extra_step_ticks: Few,
  guess_ticks: Few,
  few: Few,
) {
  (step_ticks, limit) = (1 + extra_step_ticks, 10 + few * few * few)
  var run = timed_run(Pace { step_ticks, guess_ticks }, limit)
  var position = 0, stride = 0, due: Int? = none, timings = List<Timing>()
  var is_stopping = false
  for event in events + List.filled(20, Event.ticks(9)) {
    match event {
      :ticks(count) => for _ in 0..count {
        (target, mode) = run.tick(run.ticks + 1)
        expect (target - position - stride).abs() <= limit
        stride = target - position
        position = target
        if mode is :arrive and due is some(tick) {
          expect run.ticks >= tick
          timings.push(Timing { stride, behind: run.ticks - tick })
          due = if is_stopping { none } else { run.ticks + step_ticks }
        }
      }
      :forces(count) => for _ in 0..min(count, run.ticks - run.measured_ticks) {
        _ = run.measure(run.measured_ticks + 1, 0)
      }
      :step(target, is_stop) => if run.open_step is none {
        run.request(run.steps.size + 1, Request { target, is_stop })
        is_stopping = is_stop
        due = due else run.ticks + step_ticks
      }
    }

    expect run.total_behind == timings[..run.steps.size].sum(timing => timing.behind)
  }

  for tick in run.measured_ticks + 1..=run.ticks { _ = run.measure(tick, 0) }
  expect run.step_count() == timings.size
  for index, timing in timings { expect run.reading(index + 1)?.timing == timing }
}

test "a repeated step has to match in whether it's a stop, before and after its force" {
  is_stop = each(false, true)
  var run = new_run()
  run.request(1, Request { target: 160, is_stop })
  for _ in 0..2 {
    run.request(1, Request { target: 160, is_stop })
    expect run.request(1, Request { target: 160, is_stop: not is_stop }) fails :changed_target
    expect run.request(1, Request { target: 161, is_stop }) fails :changed_target
    run.play(4)
  }
}

// Waits for `wait` ticks, and then takes the step. Returns the targets of all of those ticks.
fn Run.take_step(edit self, wait: Int, request: Request) -> List<(Int, Mode)> {
  var ticks = List<(Int, Mode)>()
  while ticks.size <= wait or @open_step is not none {
    if ticks.size == wait { @request(@steps.size + 1, request) }
    (position, mode) = @tick(@ticks + 1)
    _ = @measure(@ticks, 0)
    ticks.push((position, mode))
  }

  ticks
}

test "after a stop, a run goes on just like a new one that started at its target" (
  earlier: [(Few, Target, Bool)],
  stop: (Few, Target),
  later: [(Few, Target, Bool)],
  extra_step_ticks: Few,
  guess_ticks: Few,
  few: Few?,
) {
  pace = Pace { step_ticks: 1 + extra_step_ticks, guess_ticks }
  declared = Limits { ..limits, max_change: few.map(n => Speed(10 + n * n * n)) }
  var run = Run(Actuator.at(0, declared) else panic("0 is outside"), pace)
  for (wait, target, is_stop) in earlier.first_items(5) {
    _ = run.take_step(wait, Request { target, is_stop })
  }

  _ = run.take_step(stop.0, stop_at(stop.1))

  var fresh = Run(Actuator.at(stop.1, declared) else panic("it's outside"), pace)
  for (wait, target, is_stop) in later.first_items(5) {
    request = Request { target, is_stop }
    expect run.take_step(wait, request) == fresh.take_step(wait, request)
    expect run.steps.last()?.delay == fresh.steps.last()?.delay
    expect run.timings.last() == fresh.timings.last()
  }
}

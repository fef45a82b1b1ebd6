// A rig that declares its acceleration, and so keeps time.
import math { tau }
import server/scenarios { close }
import ../main { with_relay }
import ./bench { Rig, join_model, last_words, login, number_in, receive, send, totals }
import ./readme

with scenarios

// This rig's limit is 10,000.
const limited = "start position=0 low=-100000000 high=100000000 speed=500000000 rate=1000 step=10 guess=30 accel=10000000000\n"

// What the model is told of a step.
data Told { tick: Int, guessed: Int, held: Int, error: Int, stride: Int, behind: Int }

// Plays the model of a run that keeps time, and checks every force against what the rig was sent.
type TimedRun { rig: Rig, told: List<Told> = [] }

fn TimedRun.start(declaration: Str) -> TimedRun {
  rig = Rig.start(declaration)
  join_model()
  TimedRun { rig }
}

// Sends the next step, and ticks until it arrives. Returns how many ticks that took.
fn TimedRun.step(edit self, target: Int) -> ignorable Int {
  (number, sent_at) = (@told.size + 1, @rig.ticks.size)
  due = (@told.last()?.tick else sent_at) + @rig.declared("step")
  expect send("model", "step {number} {target}\n") == ""
  if due - sent_at > 1 {
    expect @rig.play(due - sent_at - 1).all(tick => tick.1 == "move")
  }

  @rig.play_until_arrival()
  expect @rig.position == target

  (line, tick) = (receive("model"), @rig.ticks.size)
  expect line.starts_with("force {number} {100 * tick} tick={tick} ")
  expect line.ends_with(" stride={@rig.stride} behind={tick - due}\n")
  @told.push(Told {
    tick,
    guessed: number_in(line, "guessed"),
    held: number_in(line, "held"),
    error: number_in(line, "error"),
    stride: @rig.stride,
    behind: tick - due,
  })

  tick - sent_at
}

// Plays 400 steps of a 20 mm sway. `wait` gives the ticks that pass before a step.
fn sway(line: Str, wait: fn(Int) -> Int) -> TimedRun {
  var timed = TimedRun.start(line)
  for step in 1..=400 {
    if wait(step) > 0 { timed.rig.play(wait(step)) }
    target = 20_000_000.0 * (1.0 - (tau * F64(step) / 100.0).cos())
    timed.step(target.round().to_int() else panic("it's out of range"))
  }

  timed
}

fn is_near_true_stride(step: Int, stride: Int) -> Bool {
  (F64(stride) - 125_664.0 * (tau * F64(step) / 100.0).sin()).abs() <= 4000.0
}

fn stall(step: Int) -> Int {
  if step == 25 { 60 } else { 0 }
}

test "a rig may declare its acceleration, first or last" {
  accel = each("accel=1000000", "accel=1000000000000")
  others = limited.replace(" accel=10000000000", "")
  line = each(others.replace("start", "start {accel}"), others.replace("\n", " {accel}\n"))
  with_relay(() => {
    run = Rig.start(line).run
    login("model", "model")
    expect send("model", "join\n")
      == "run {run} next=1 position=0 low=-100000000 high=100000000 step=10 guess=30\n"
  })
}

test "an acceleration that's too small, too large, malformed or misplaced is refused" {
  (good, bad) = each(
    ("accel=10000000000", "accel=999999"),
    ("accel=10000000000", "accel=0"),
    ("accel=10000000000", "accel=-1"),
    ("accel=10000000000", "accel="),
    ("accel=10000000000", "accel"),
    ("accel=10000000000", "accel=1e10"),
    ("accel=10000000000", "accel=1000000000001"),
    ("accel=10000000000", "accel=10000000000 accel=10000000000"),
    ("accel=10000000000", "jerk=10000000000"),
    ("guess=30 ", ""),
    ("guess=30", "accel=10000000000"),
    (
      "speed=500000000 rate=1000 step=10 guess=30 accel=10000000000",
      "speed=1000000000000 rate=1000000000000 step=10 guess=30 accel=1000000000000",
    ),
  )
  with_relay(() => {
    login("rig", "rig")
    expect last_words("rig", limited.replace(good, bad)) == "end bad_start\n"
  })
}

test "a rig with a limit keeps time, and the next one without gets the lines that it always did" {
  with_relay(() => {
    var rig = Rig.start(limited.replace("step=10 guess=30", "step=2 guess=2"), steady_force: 480)
    run = rig.run
    join_model()
    _ = send("model", "step 1 0\n")
    expect rig.play(4) == [(0, "move"), (0, "arrive"), (0, "extend"), (0, "slow")]
    rig.expect_hold(3, 0)
    expect send("model", "step 2 0\n")
      == "force 1 480 tick=2 guessed=0 held=0 error=0 gap=0 stride=0 behind=0\n"
    expect rig.play_without_force() == (0, "arrive")

    // A step only counts toward `behind` once it has its force.
    report = """
      guess 2 target=0 guessed=2 held=3 error=0 gap=0
      report {run} steps=2 guesses=1 worst_error=0
      """
    login("ann", "ann")
    expect send("ann", "report\n") == "{report} behind=0\n"
    rig.send_force()
    second_force = "force 2 480 tick=8 guessed=2 held=3 error=0 gap=0 stride=0 behind=4\n"
    expect receive("model") == second_force
    close("rig")
    expect send("model", "step 2 0\n") == second_force
    expect send("model", "report\n") == "{report} behind=4\n"

    close("model")
    readme.play_example()
    expect send("model", "report {run}\n") == "{report} behind=4\n"
  })
}

test "a sway that's on time is followed gently, however high the limit" {
  accel = each("accel=10000000000", "accel=1000000000000")
  with_relay(() => {
    timed = sway(limited.replace("accel=10000000000", accel), _ => 0)
    for index, told in timed.told {
      expect told.tick == 10 * (index + 1) and is_near_true_stride(index + 1, told.stride)
    }

    expect timed.rig.sharpest <= 2000
    expect totals() == "report {timed.rig.run} steps=400 guesses=0 worst_error=0 behind=0"
  })
}

test "a sway keeps time though the model uses 8 of each step's 10 ticks" {
  with_relay(() => {
    timed = sway(limited, step => if step > 1 { 8 } else { 0 })
    expect timed.told[399].tick <= 4030
    for step in 6..=400 {
      told = timed.told[step - 1]
      expect told is Told { guessed: 8, held: 0, behind: 0, .. }
      expect is_near_true_stride(step, told.stride)
    }
  })
}

test "a stall puts just its own step behind" {
  with_relay(() => {
    timed = sway(limited, stall)
    for (first, last, mode) in [(241, 255, "extend"), (256, 270, "slow"), (271, 300, "hold")] {
      expect timed.rig.ticks[first - 1..last].all(tick => tick.1 == mode)
    }

    stalled = timed.told[24]
    expect stalled is Told { guessed: 30, held: 30, error: 4939, .. } and stalled.tick <= 380
    for index, told in timed.told {
      expect told.behind == if index == 24 { stalled.tick - 250 } else { 0 }
      expect is_near_true_stride(index + 1, told.stride)
    }

    expect totals().ends_with(" guesses=1 worst_error=4939 behind={stalled.behind}")
  })
}

test "with few guessed ticks, the rig passes slowly enough to stop in them" {
  (guess, top) = each((0, 10_000), (4, 50_000))
  with_relay(() => {
    timed = sway(limited.replace("guess=30", "guess={guess}"), stall)
    expect timed.told.map(told => told.stride.abs()).max() == top
    for index, (_, mode) in timed.rig.ticks[timed.told[23].tick..][..60] {
      expect mode
        == if index < guess / 2 { "extend" } else if index < guess { "slow" } else { "hold" }
    }

    expect number_in(totals(), "guesses") == min(guess, 1)
    expect totals().ends_with(" behind={timed.told[399].tick - 4000}")
  })
}

test "a limited rig reaches both ends of its travel, and brakes for them" {
  with_relay(() => {
    var timed = TimedRun.start(limited)
    for (target, wait) in [(100_000_000, 0), (-100_000_000, 100), (99_000_000, 100)] {
      expect timed.step(target) <= 700
      if wait > 0 { timed.rig.play(wait) }
    }
  })
}

test "the lowest limit reaches every step" {
  with_relay(() => {
    var timed = TimedRun.start(
      "start position=0 low=0 high=100 speed=500000000 rate=1000 step=1 guess=0 accel=1999999\n"
    )
    for target in [100, 0, 37, 37] { expect timed.step(target) <= 100 }
  })
}

test "an overdue step doesn't leave the curve's velocity to save one tick of two" {
  with_relay(() => {
    var timed =
      TimedRun.start(limited.replace("guess=30 accel=10000000000", "guess=10 accel=1000000000000"))
    for step in 1..=5 { timed.step(step * 1_000_000) }
    timed.rig.play(30)
    timed.step(5_830_000)
    expect send("model", "step 6 5830000\n")
      == "force 6 8200 tick=82 guessed=10 held=20 error=170000 gap=-80004 stride=75350 behind=22\n"
  })
}

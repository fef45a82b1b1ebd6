// These tests run the real main on a simulated network and clock.
import math { tau }
import tasks
import server/scenarios { checkpoint, close, kill, send_sigterm, start, wait }
import ./bench {
  Rig, first_force, join_model, large_rig, last_words, login, number_in, receive, run_id_in, send,
  small_rig, token_of, totals, usual_rig,
}

with scenarios

fn with_relay(scenario: fn()) {
  tokens = ["rig", "model", "ann"].map(name => "{name}:{token_of(name)}").join(",")
  scenarios.run(main, settings: ["--listen", "127.0.0.1:8090", "TOKENS={tokens}"], scenario)
}

test "a token says who a client is" {
  with_relay(() => {
    for name in ["rig", "model", "ann"] { login(name, name) }
  })
}

test "a client that doesn't sign in is turned away" {
  with_relay(() => {
    expect last_words("a", "login {token_of("eve")}\n") == "end bad_token\n"
    expect last_words("b", "tick 1\n") == "end bad_line\n"
    expect last_words("c", "login {"x".repeat(600)}\n") == "end bad_line\n"
  })
}

test "a token that's nearly right gets the same refusal as any other" {
  right = token_of("rig")
  wrong = each("{right}x", "{right[..right.size - 1]}", right.upper_ascii(), "rig", "rig:{right}")
  with_relay(() => {
    run = Rig.start().run
    close("rig")
    expect last_words("a", "login {wrong}\n{usual_rig}") == "end bad_token\n"
    expect Rig.start().run == run + 1
  })
}

test "a shutdown doesn't wait for an idle client" {
  with_relay(() => {
    expect send("a", "") == ""
    since = checkpoint()
    send_sigterm()
    expect since.exit_codes() == [0]
    expect checkpoint().at - since.at < 1000
  })
}

test "the rig gets a target for each tick, though there's no model" {
  with_relay(() => {
    Rig.start()
    expect send("rig", "tick 1\nforce 1 0\ntick 2\n") == "target 1 0 hold\ntarget 2 0 hold\n"
  })
}

test "the rig has to declare its limits before it ticks" {
  with_relay(() => {
    login("rig", "rig")
    expect last_words("rig", "tick 1\n") == "end bad_start\n"
  })
}

test "a rig that loses count or talks nonsense ends its run" {
  (line, reason) =
    each(("tick 2", "wrong_tick"), ("force 1 0", "wrong_tick"), ("step 1 0", "bad_line"))
  with_relay(() => {
    run = Rig.start().run
    expect last_words("rig", "{line}\n") == "end {reason}\n"
    expect Rig.start().run == run + 1
  })
}

test "a rig that hangs up or falls silent makes way for the next run" {
  with_relay(() => {
    run = Rig.start().run
    close("rig")
    expect Rig.start().run == run + 1
    wait(61s)
    expect last_words("rig", "") == "end silent\n"
    expect Rig.start().run == run + 2
  })
}

test "of rigs that start at once, only one gets a run" {
  with_relay(() => {
    for i in 0..3 { login("rig-{i}", "rig") }
    replies = simulate(only: [], () => tasks.map_index(3, i => send("rig-{i}", usual_rig)))
    run = run_id_in(replies.sorted()[2])
    expect replies.sorted() == ["end rig_busy\n", "end rig_busy\n", "run {run}\n"]
  })
}

test "a model that dials in first waits for the rig" {
  with_relay(() => {
    login("model", "model")
    expect send("model", "join\n") == ""
    wait(2m)
    run = Rig.start().run
    expect receive("model") == "run {run} next=1 position=0 low=-5000 high=8000 step=4 guess=6\n"
  })
}

test "the model gets one force for a step, once the rig has measured it at the target" {
  with_relay(() => {
    var rig = Rig.start()
    join_model()
    expect send("model", "step 1 160\n") == ""
    expect rig.play(3) == [(13, "move"), (50, "move"), (103, "move")]
    expect rig.play_without_force() == (160, "arrive")
    expect receive("model") == ""
    rig.send_force()
    expect receive("model") == first_force
    rig.play(16)
    expect receive("model") == ""
  })
}

test "a model may think for minutes while the rig holds" {
  with_relay(() => {
    var rig = Rig.start()
    join_model()
    _ = send("model", "step 1 160\n")
    rig.play(10)
    expect receive("model") == first_force
    for _ in 0..6 {
      wait(30s)
      rig.expect_hold(1, 520)
    }

    _ = send("model", "step 2 640\n")
    rig.play(7)
    expect receive("model") == "force 2 2300 tick=23 guessed=6 held=6 error=-160 gap=-120\n"
  })
}

test "a refused step doesn't move the rig, and the model may try again" {
  with_relay(() => {
    var rig = Rig.start()
    login("model", "model")
    expect send("model", "step 1 160\n") == "error not_joined\n"
    _ = send("model", "join\n")
    expect send("model", "step 1 8001\nstep 2 160\n") == "error outside_travel\nerror wrong_step\n"
    rig.expect_hold(1, 0)
    _ = send("model", "step 1 8000\n")
    expect rig.play(18).last() == (8000, "arrive")
  })
}

test "the model can't speak for the rig" {
  with_relay(() => {
    Rig.start()
    join_model()
    expect last_words("model", "tick 1\n") == "end bad_line\n"
  })
}

test "a model that loses its connection gets its force by repeating the step" {
  ticks_while_away = each(1, 4, 15)
  with_relay(() => {
    var rig = Rig.start()
    join_model()
    _ = send("model", "step 1 160\n")
    close("model")
    rig.play(ticks_while_away)
    join_model()
    expect send("model", "step 1 161\n") == "error changed_target\n"
    early = send("model", "step 1 160\n")
    rig.play(30 - ticks_while_away)
    expect early + receive("model") == first_force
  })
}

test "of models that send different targets at once, only the one that the rig went to gets a force" {
  with_relay(() => {
    var rig = Rig.start()
    for i in 0..3 { join_model("model-{i}") }
    replies = simulate(only: [], () => tasks.map_index(3, i => send("model-{i}", "step 1 {i}\n")))
    expect replies.sorted() == ["", "error changed_target\n", "error changed_target\n"]
    winner = replies.find("") else panic("one was accepted")
    expect rig.play(4).last() == (winner, "arrive")
    for i in 0..3 {
      expect receive("model-{i}") == if i == winner { first_force } else { "" }
    }
  })
}

test "the rig's last force reaches the model, though its run ends at once" {
  with_relay(() => {
    var rig = Rig.start()
    join_model()
    _ = send("model", "step 1 160\n")
    rig.play(3)
    simulate(only: [], () => { _ = last_words("rig", "tick 4\nforce 4 400\ntick 9\n") })
    expect receive("model") == first_force
  })
}

test "a model that was away when the run ended still gets its last force" {
  with_relay(() => {
    var rig = Rig.start()
    join_model()
    _ = send("model", "step 1 160\n")
    close("model")
    join_model()
    rig.play(4)
    close("rig")
    wait(1s)
    expect send("model", "step 1 160\n") == first_force
    expect send("model", "step 1 161\nstep 2 160\n") == "error run_ended\nerror run_ended\n"
  })
}

test "a model that dials in after its run has ended can name it, and get its force" {
  has_next_run = each(false, true)
  with_relay(() => {
    var rig = Rig.start()
    run = rig.run
    join_model()
    _ = send("model", "step 1 160\n")
    close("model")
    rig.play(4)
    close("rig")
    if has_next_run {
      rig = Rig.start()
      expect rig.run == run + 1
    }

    login("model", "model")
    expect send("model", "join {run}\n")
      == "run {run} next=2 position=160 low=-5000 high=8000 step=4 guess=6\n"
    expect send("model", "step 1 160\nstep 2 0\n") == "{first_force}error run_ended\n"
    if has_next_run { rig.expect_hold(1, 0) }
  })
}

test "a model that names an unknown run stays in the one that it had joined" {
  with_relay(() => {
    var rig = Rig.start()
    run = rig.run
    login("model", "model")
    expect send("model", "join {run + 1}\nstep 1 160\n") == "error no_such_run\nerror not_joined\n"
    expect send("model", "join {run}\n").starts_with("run {run} next=1 ")
    expect send("model", "join {run + 1}\nstep 1 160\n") == "error no_such_run\n"
    rig.play(4)
    expect receive("model") == first_force
  })
}

test "the model is told when the rig is lost, and its steps don't reach the next run" {
  with_relay(() => {
    run = Rig.start().run
    join_model()
    _ = send("model", "step 1 160\n")
    close("rig")
    expect receive("model") == "error run_ended\n"
    var rig = Rig.start()
    expect rig.run == run + 1
    expect send("model", "step 1 160\n") == "error run_ended\n"
    rig.expect_hold(1, 0)
    expect send("model", "join\n").starts_with("run {run + 1} next=1 ")
  })
}

test "after a restart, a model from before it can't move the new rig" {
  line = "start position=0 low=-5000 high=5000 speed=500000 rate=1000 step=1 guess=0\n"
  with_relay(() => {
    earlier = Rig.start(line).run
    join_model()
    expect send("model", "step 1 400\n") == ""
    kill()
    for name in ["rig", "model"] { close(name) }
    start([])

    var rig = Rig.start(line)
    login("model", "model")
    expect send("model", "join {earlier}\n") == "error no_such_run\n"
    expect send("model", "report {earlier}\n") == "error no_such_run\n"
    expect send("model", "step 1 400\n") == "error not_joined\n"
    rig.expect_hold(1, 0)
    expect send("model", "join\n")
      == "run {rig.run} next=1 position=0 low=-5000 high=5000 step=1 guess=0\n"
  })
}

type Stop = kill | power_loss | shutdown
type FewRuns = Int where 1 <= it <= 4
type Starts = List<(FewRuns, Stop)> where 2 <= it.size <= 5

test "no ID is given twice, however the relay stops and whatever the date" (starts: Starts) {
  with_relay(() => {
    first_start = Clock.now()
    var given = Set<Int>()
    for (run_count, stop) in starts {
      for _ in 0..run_count {
        expect given.add(Rig.start().run)
        close("rig")
      }

      match stop {
        :kill => kill()
        :power_loss => scenarios.power_loss()
        :shutdown => send_sigterm()
      }

      scenarios.move_clock(first_start - Clock.now())  // as on a machine with no clock battery
      start([])
    }
  })
}

test "a shutdown tells the rig and a waiting model" {
  with_relay(() => {
    Rig.start()
    join_model()
    _ = send("model", "step 1 160\n")
    since = checkpoint()
    send_sigterm()
    expect since.exit_codes() == [0]
    for name in ["rig", "model"] { expect last_words(name, "") == "end shutdown\n" }
  })
}

test "the report lists just the guessed steps, even one that the rig never reached" {
  with_relay(() => {
    var rig = Rig.start()
    run = rig.run
    join_model()
    _ = send("model", "step 1 160\n")
    rig.play(5)
    _ = send("model", "step 2 640\n")
    rig.play(3)
    _ = send("model", "step 3 1440\n")
    rig.play(13)
    _ = send("model", "step 4 2500\n")
    close("rig")
    expect receive("model") == "error run_ended\n"

    report = """
      guess 2 target=640 guessed=1 held=0 error=-160 gap=-415
      guess 4 target=2500 guessed=6 held=3 error=60 gap=200
      report {run} steps=4 guesses=2 worst_error=160

      """
    expect send("model", "report\n") == report
    expect Rig.start().run == run + 1
    login("ann", "ann")
    expect send("ann", "report\n") == report
    expect send("ann", "report {run + 1}\n") == "report {run + 1} steps=0 guesses=0 worst_error=0\n"
  })
}

// Plays a run in which the rig guesses for one tick before each even step. Every target is 0, apart
// from that of the step `jolt`. Returns the lines that the report should have for them, going by
// what the rig was sent.
fn play_jolted_run(edit rig: Rig, step_count: Int, jolt: Int) -> Text {
  var lines = "", targets: List<Int> = [0, 0, 0]
  for step in 1..=step_count {
    target = if step == jolt { 100 } else { 0 }
    if step % 2 == 0 {
      expect rig.play(1)[0].1 == "extend"
      [.., a, b, c] = targets else panic("it starts with three")
      error = a - 3 * b + 3 * c - target
      gap = rig.position - target
      lines.add("guess {step} target={target} guessed=1 held=0 error={error} gap={gap}\n")
    }

    rig.take_step("step {step} {target}\n")
    targets.push(target)
  }

  lines
}

test "a report of several pages has every guess, and the worst error on any page" {
  (step_count, jolt) = each((63, 2), (64, 2), (65, 62), (128, 64), (130, 2), (130, 128))
  with_relay(() => {
    var rig = Rig.start()
    join_model()
    lines = play_jolted_run(edit rig, step_count, jolt)
    login("ann", "ann")
    expect send("ann", "report\n")
      == "{lines}report {rig.run} steps={step_count} guesses={step_count / 2} worst_error=300\n"
  })
}

test "a plain report moves on to the live run once that has a step" {
  with_relay(() => {
    login("ann", "ann")
    for _ in 0..2 {
      run = Rig.start().run
      join_model("model-{run}")
      _ = send("model-{run}", "step 1 160\n")
      expect send("ann", "report\n") == "report {run} steps=1 guesses=0 worst_error=0\n"
      close("rig")
    }
  })
}

test "the last 16 runs that had steps can be reported on" {
  with_relay(() => {
    login("model", "model")
    expect send("model", "report\n") == "error no_such_run\n"
    var runs = List<Int>()
    for index in 0..19 {
      runs.push(Rig.start().run)
      expect runs[index] == runs[0] + index
      if index < 17 { _ = send("model", "join\nstep 1 0\n") }
      close("rig")
      _ = receive("model")
    }

    for run in [runs[0], runs[17]] {
      expect send("model", "report {run}\n") == "error no_such_run\n"
    }

    for run in runs[1..17] {
      expect send("model", "report {run}\n") == "report {run} steps=1 guesses=0 worst_error=0\n"
    }

    expect send("model", "report\n") == "report {runs[16]} steps=1 guesses=0 worst_error=0\n"
  })
}

test "an observer can't move the rig or start a run" {
  line = each("join\n", "step 1 160\n", "tick 1\n", usual_rig)
  with_relay(() => {
    login("ann", "ann")
    expect last_words("ann", line) == "end bad_line\n"
  })
}

// The rest is about a rig that declares its acceleration. This one's limit is 10,000.
const limited = "start position=0 low=-100000000 high=100000000 speed=500000000 rate=1000 step=10 guess=30 accel=10000000000\n"

test "a rig may declare its acceleration, first or last" {
  accel = each("accel=1000000", "accel=1000000000000")
  others = limited.replace(" accel=10000000000", "")
  line = each(others.replace("start", "start {accel}"), others.replace("\n", " {accel}\n"))
  with_relay(() => {
    run = Rig.start(line).run
    login("model", "model")
    expect send("model", "join\n")
      == "run {run} next=1 position=0 low=-100000000 high=100000000 step=10 guess=30\n"
  })
}

test "an acceleration that's too small, too large, malformed or misplaced is refused" {
  (good, bad) = each(
    ("accel=10000000000", "accel=999999"),
    ("accel=10000000000", "accel=0"),
    ("accel=10000000000", "accel=-1"),
    ("accel=10000000000", "accel="),
    ("accel=10000000000", "accel"),
    ("accel=10000000000", "accel=1e10"),
    ("accel=10000000000", "accel=1000000000001"),
    ("accel=10000000000", "accel=10000000000 accel=10000000000"),
    ("accel=10000000000", "jerk=10000000000"),
    ("guess=30 ", ""),
    ("guess=30", "accel=10000000000"),
    (
      "speed=500000000 rate=1000 step=10 guess=30 accel=10000000000",
      "speed=1000000000000 rate=1000000000000 step=10 guess=30 accel=1000000000000",
    ),
  )
  with_relay(() => {
    login("rig", "rig")
    expect last_words("rig", limited.replace(good, bad)) == "end bad_start\n"
  })
}

test "a rig with a limit keeps time, and the next one without gets the lines that it always did" {
  with_relay(() => {
    var rig = Rig.start(limited.replace("step=10 guess=30", "step=2 guess=2"), steady_force: 480)
    run = rig.run
    join_model()
    _ = send("model", "step 1 0\n")
    expect rig.play(4) == [(0, "move"), (0, "arrive"), (0, "extend"), (0, "slow")]
    rig.expect_hold(3, 0)
    expect send("model", "step 2 0\n")
      == "force 1 480 tick=2 guessed=0 held=0 error=0 gap=0 stride=0 behind=0\n"
    expect rig.play_without_force() == (0, "arrive")

    // A step only counts toward `behind` once it has its force.
    report = """
      guess 2 target=0 guessed=2 held=3 error=0 gap=0
      report {run} steps=2 guesses=1 worst_error=0
      """
    login("ann", "ann")
    expect send("ann", "report\n") == "{report} behind=0\n"
    rig.send_force()
    second_force = "force 2 480 tick=8 guessed=2 held=3 error=0 gap=0 stride=0 behind=4\n"
    expect receive("model") == second_force
    close("rig")
    expect send("model", "step 2 0\n") == second_force
    expect send("model", "report\n") == "{report} behind=4\n"

    play_readme_example()
    expect send("model", "report {run}\n") == "{report} behind=4\n"
  })
}

fn play_readme_example() {
  run = Rig.start(
    "start position=0 low=-5000 high=5000 speed=500000 rate=1000 step=2 guess=2\n"
  ).run
  for (name, lines, reply) in [
    ("model", "join\n", "run {run} next=1 position=0 low=-5000 high=5000 step=2 guess=2\n"),
    ("model", "step 1 160\n", ""),
    ("rig", "tick 1\nforce 1 150\n", "target 1 50 move\n"),
    ("rig", "tick 2\nforce 2 480\n", "target 2 160 arrive\n"),
    ("rig", "tick 3\nforce 3 900\n", "target 3 300 extend\n"),
    ("model", "step 2 500\n", "force 1 480 tick=2 guessed=0 held=0 error=0 gap=0\n"),
    ("rig", "tick 4\nforce 4 1500\n", "target 4 500 arrive\n"),
    ("model", "", "force 2 1500 tick=4 guessed=1 held=0 error=-20 gap=-200\n"),
  ] {
    expect send(name, lines) == reply
  }

  expect send("model", "report\n") == """
    guess 2 target=500 guessed=1 held=0 error=-20 gap=-200
    report {run} steps=2 guesses=1 worst_error=20

    """
}

// What the model is told of a step.
data Told { tick: Int, guessed: Int, held: Int, error: Int, stride: Int, behind: Int }

// Plays the model of a run that keeps time, and checks every force against what the rig was sent.
type TimedRun { rig: Rig, told: List<Told> = [] }

fn TimedRun.start(declaration: Str) -> TimedRun {
  rig = Rig.start(declaration)
  join_model()
  TimedRun { rig }
}

// Sends the next step, and ticks until it arrives. Returns how many ticks that took.
fn TimedRun.step(edit self, target: Int) -> ignorable Int {
  (number, sent_at) = (@told.size + 1, @rig.ticks.size)
  due = (@told.last()?.tick else sent_at) + @rig.declared("step")
  expect send("model", "step {number} {target}\n") == ""
  if due - sent_at > 1 {
    expect @rig.play(due - sent_at - 1).all(tick => tick.1 == "move")
  }

  @rig.play_until_arrival()
  expect @rig.position == target

  (line, tick) = (receive("model"), @rig.ticks.size)
  expect line.starts_with("force {number} {100 * tick} tick={tick} ")
  expect line.ends_with(" stride={@rig.stride} behind={tick - due}\n")
  @told.push(Told {
    tick,
    guessed: number_in(line, "guessed"),
    held: number_in(line, "held"),
    error: number_in(line, "error"),
    stride: @rig.stride,
    behind: tick - due,
  })

  tick - sent_at
}

// Plays 400 steps of a 20 mm sway. `wait` gives the ticks that pass before a step.
fn sway(line: Str, wait: fn(Int) -> Int) -> TimedRun {
  var timed = TimedRun.start(line)
  for step in 1..=400 {
    if wait(step) > 0 { timed.rig.play(wait(step)) }
    target = 20_000_000.0 * (1.0 - (tau * F64(step) / 100.0).cos())
    timed.step(target.round().to_int() else panic("it's out of range"))
  }

  timed
}

fn is_near_true_stride(step: Int, stride: Int) -> Bool {
  (F64(stride) - 125_664.0 * (tau * F64(step) / 100.0).sin()).abs() <= 4000.0
}

fn stall(step: Int) -> Int {
  if step == 25 { 60 } else { 0 }
}

test "a sway that's on time is followed gently, however high the limit" {
  accel = each("accel=10000000000", "accel=1000000000000")
  with_relay(() => {
    timed = sway(limited.replace("accel=10000000000", accel), _ => 0)
    for index, told in timed.told {
      expect told.tick == 10 * (index + 1) and is_near_true_stride(index + 1, told.stride)
    }

    expect timed.rig.sharpest <= 2000
    expect totals() == "report {timed.rig.run} steps=400 guesses=0 worst_error=0 behind=0"
  })
}

test "a sway keeps time though the model uses 8 of each step's 10 ticks" {
  with_relay(() => {
    timed = sway(limited, step => if step > 1 { 8 } else { 0 })
    expect timed.told[399].tick <= 4030
    for step in 6..=400 {
      told = timed.told[step - 1]
      expect told is Told { guessed: 8, held: 0, behind: 0, .. }
      expect is_near_true_stride(step, told.stride)
    }
  })
}

test "a stall puts just its own step behind" {
  with_relay(() => {
    timed = sway(limited, stall)
    for (first, last, mode) in [(241, 255, "extend"), (256, 270, "slow"), (271, 300, "hold")] {
      expect timed.rig.ticks[first - 1..last].all(tick => tick.1 == mode)
    }

    stalled = timed.told[24]
    expect stalled is Told { guessed: 30, held: 30, error: 4939, .. } and stalled.tick <= 380
    for index, told in timed.told {
      expect told.behind == if index == 24 { stalled.tick - 250 } else { 0 }
      expect is_near_true_stride(index + 1, told.stride)
    }

    expect totals().ends_with(" guesses=1 worst_error=4939 behind={stalled.behind}")
  })
}

test "with few guessed ticks, the rig passes slowly enough to stop in them" {
  (guess, top) = each((0, 10_000), (4, 50_000))
  with_relay(() => {
    timed = sway(limited.replace("guess=30", "guess={guess}"), stall)
    expect timed.told.map(told => told.stride.abs()).max() == top
    for index, (_, mode) in timed.rig.ticks[timed.told[23].tick..][..60] {
      expect mode
        == if index < guess / 2 { "extend" } else if index < guess { "slow" } else { "hold" }
    }

    expect number_in(totals(), "guesses") == min(guess, 1)
    expect totals().ends_with(" behind={timed.told[399].tick - 4000}")
  })
}

test "a limited rig reaches both ends of its travel, and brakes for them" {
  with_relay(() => {
    var timed = TimedRun.start(limited)
    for (target, wait) in [(100_000_000, 0), (-100_000_000, 100), (99_000_000, 100)] {
      expect timed.step(target) <= 700
      if wait > 0 { timed.rig.play(wait) }
    }
  })
}

test "the lowest limit reaches every step" {
  with_relay(() => {
    var timed = TimedRun.start(
      "start position=0 low=0 high=100 speed=500000000 rate=1000 step=1 guess=0 accel=1999999\n"
    )
    for target in [100, 0, 37, 37] { expect timed.step(target) <= 100 }
  })
}

test "an overdue step doesn't leave the curve's velocity to save one tick of two" {
  with_relay(() => {
    var timed =
      TimedRun.start(limited.replace("guess=30 accel=10000000000", "guess=10 accel=1000000000000"))
    for step in 1..=5 { timed.step(step * 1_000_000) }
    timed.rig.play(30)
    timed.step(5_830_000)
    expect send("model", "step 6 5830000\n")
      == "force 6 8200 tick=82 guessed=10 held=20 error=170000 gap=-80004 stride=75350 behind=22\n"
  })
}

// The rest is about stops.
// A force line for a step that had no wait, without its end.
fn prompt_force(step: Int, tick: Int) -> Text {
  "force {step} 480 tick={tick} guessed=0 held=0 error=0 gap=0"
}

fn play_run_with_pause() {
  var rig = Rig.start(small_rig, steady_force: 480)
  join_model()
  expect send("model", "step 1 160 stop\n") == ""
  expect rig.play(2) == [(80, "move"), (160, "arrive")]
  expect receive("model") == "{prompt_force(1, 2)}\n"
  rig.expect_hold(5, 160)

  expect send("model", "step 2 320\n") == ""
  expect rig.play(3) == [(210, "move"), (320, "arrive"), (460, "extend")]
  expect receive("model") == "{prompt_force(2, 9)}\n"

  expect send("model", "step 3 660\n") == ""
  expect rig.play(1) == [(660, "arrive")]
  expect receive("model") == "force 3 480 tick=11 guessed=1 held=0 error=-20 gap=-200\n"
  expect send("model", "report\n") == """
    guess 3 target=660 guessed=1 held=0 error=-20 gap=-200
    report {rig.run} steps=3 guesses=1 worst_error=20

    """
}

test "the rig holds at a stop, and the next step begins afresh" {
  with_relay(() => play_run_with_pause())
}

test "a repeated step has to match in its stop, even after the run has ended" {
  (has_ended, refusal) = each((false, "changed_target"), (true, "run_ended"))
  with_relay(() => {
    play_run_with_pause()
    if has_ended { close("rig") }
    wait(1s)
    expect send("model", "step 1 160 stop\n") == "{prompt_force(1, 2)}\n"
    expect send("model", "step 2 320\n") == "{prompt_force(2, 9)}\n"
    for line in ["step 1 160", "step 1 161 stop", "step 2 320 stop"] {
      expect send("model", "{line}\n") == "error {refusal}\n"
    }
  })
}

test "the guesses before a late stop count, and none come after it" {
  with_relay(() => {
    var rig = Rig.start(small_rig, steady_force: 480)
    join_model()
    _ = send("model", "step 1 160\n")
    expect rig.play(3) == [(50, "move"), (160, "arrive"), (300, "extend")]
    expect send("model", "step 2 500 stop\n") == "{prompt_force(1, 2)}\n"
    expect rig.play(1) == [(500, "arrive")]
    expect receive("model") == "force 2 480 tick=4 guessed=1 held=0 error=-20 gap=-200\n"
    rig.expect_hold(96, 500)
    expect send("model", "report\n") == """
      guess 2 target=500 guessed=1 held=0 error=-20 gap=-200
      report {rig.run} steps=2 guesses=1 worst_error=20

      """
  })
}

test "a ramp that ends in a stop goes no further" {
  with_relay(() => {
    var rig = Rig.start(large_rig, steady_force: 480)
    join_model()
    for step in 1..=10 {
      ending = if step == 10 { " stop" } else { "" }
      expect send("model", "step {step} {step * 1_000_000}{ending}\n") == ""
      ticks = rig.play(10)
      expect ticks.all(tick => tick.0 <= 10_000_000) and ticks[9] == (step * 1_000_000, "arrive")
      expect receive("model") == "{prompt_force(step, 10 * step)}\n"
    }

    rig.expect_hold(100, 10_000_000)
    expect totals() == "report {rig.run} steps=10 guesses=0 worst_error=0"
  })
}

test "a jump to a stop isn't overshot, and leaves no velocity for the steps that follow at once" {
  with_relay(() => {
    var rig = Rig.start(large_rig, steady_force: 480)
    join_model()
    _ = send("model", "step 1 10000000 stop\n")
    ticks = rig.play(25)
    expect ticks.map(tick => tick.0).is_sorted() and ticks[0].0 >= 0
    expect ticks[23..] == [(9_950_000, "move"), (10_000_000, "arrive")]

    _ = send("model", "step 2 10000000 stop\n")
    var later = rig.play(10)
    expect send("model", "step 3 10000000\n") == "{prompt_force(2, 35)}\n"
    later.append(rig.play(21))
    expect later.all(tick => tick.0 == 10_000_000)
    step = "{"move ".repeat(9)}arrive "
    expect later.map(tick => tick.1).join(" ")
      == "{step}{step}{"extend ".repeat(5)}{"slow ".repeat(5)}hold"
  })
}

test "a pause after a stop puts a limited rig no ticks behind" {
  with_relay(() => {
    var rig = Rig.start(small_rig.replace("\n", " accel=10000000000\n"), steady_force: 480)
    join_model()
    _ = send("model", "step 1 0 stop\n")
    expect rig.play(2) == [(0, "move"), (0, "arrive")]
    rig.expect_hold(5, 0)
    expect send("model", "step 2 0\n") == "{prompt_force(1, 2)} stride=0 behind=0\n"
    expect rig.play(2) == [(0, "move"), (0, "arrive")]
    expect receive("model") == "{prompt_force(2, 9)} stride=0 behind=0\n"
    expect totals() == "report {rig.run} steps=2 guesses=0 worst_error=0 behind=0"
  })
}

test "a refused stop leaves no trace, and no other word may end a step" {
  with_relay(() => {
    var rig = Rig.start(small_rig, steady_force: 480)
    join_model()
    expect send("model", "step 1 5001 stop\n") == "error outside_travel\n"
    expect send("model", "step 2 160 stop\n") == "error wrong_step\n"
    _ = send("model", "step 1 160\n")
    expect rig.play(3) == [(50, "move"), (160, "arrive"), (300, "extend")]
    for index, ending in ["500 halt", "500 STOP", "500 stop stop", "stop"] {
      join_model("model-{index}")
      expect last_words("model-{index}", "step 2 {ending}\n") == "end bad_line\n"
    }
  })
}

test "of models that disagree at once on whether a step is a stop, the rig obeys just one" {
  lines = ["step 1 160\n", "step 1 160 stop\n"]
  with_relay(() => {
    var rig = Rig.start(small_rig, steady_force: 480)
    for i in 0..2 { join_model("model-{i}") }
    replies = simulate(only: [], () => tasks.map_index(2, i => send("model-{i}", lines[i])))
    expect replies.sorted() == ["", "error changed_target\n"]
    winner = replies.find("") else panic("one was accepted")
    expect rig.play(3)[2] == if winner == 1 { (160, "hold") } else { (300, "extend") }
    expect receive("model-{winner}") == "{prompt_force(1, 2)}\n"
  })
}

// The rest is about late steps, on a rig with no limit on acceleration.

// Plays five steps of a ramp on time, and then a sixth that's late. Returns each tick's target,
// from tick 0 until that step arrives, and its force line.
fn play_late_ramp(step_ticks: Int, guess_ticks: Int, late: Int) -> (List<Int>, Text) {
  pace = "step={step_ticks} guess={guess_ticks}"
  var rig = Rig.start(large_rig.replace("step=10 guess=10", pace), steady_force: 480)
  join_model()
  for step in 1..=5 { rig.take_step("step {step} {step * step_ticks * 100_000}\n") }
  rig.play(late)
  force = rig.take_step("step 6 {6 * step_ticks * 100_000}\n")
  ([0] + rig.ticks.map(tick => tick.0), force)
}

test "a late step that the guess has passed arrives moving the model's way" {
  with_relay(() => {
    (path, force) = play_late_ramp(1, 10, 3)
    [.., previous, 600_000] = path else panic("it didn't arrive")
    expect 89_999 <= 600_000 - previous <= 110_001
    expect path.size - 1 <= 13
    expect force == "force 6 480 tick={path.size - 1} guessed=3 held=0 error=0 gap=200000\n"
  })
}

test "the rig carries straight on to a step that comes in time, if its guess is right" {
  late = each(6..=9)
  with_relay(() => {
    (path, force) = play_late_ramp(10, 20, late)
    expect path[50..] == List.filled_by(11, at => 5_000_000 + at * 100_000)
    expect force.starts_with("force 6 480 tick=60 guessed={late} held=0 error=0 ")
  })
}

// The rest is about crowds. Only the scripts in test/ can show what they do to memory.
test "of observers who sign in at once, 16 get in, and each that leaves makes way for one more" {
  leaving = each("", "nonsense\n", "{"x".repeat(600)}\n")
  line = "login {token_of("ann")}\n"
  with_relay(() => {
    replies = simulate(only: [], () => tasks.map_index(20, i => send("ann-{i}", line)))
    expect replies.count(reply => reply == "welcome ann\n") == 16
    expect replies.count(reply => reply == "end try_later\n") == 4
    Rig.start()
    join_model()

    first = replies.find("welcome ann\n") else panic("none got in")
    if leaving == "" {
      close("ann-{first}")
    } else {
      expect last_words("ann-{first}", leaving) == "end bad_line\n"
    }

    login("next", "ann")
    expect last_words("last", line) == "end try_later\n"
  })
}

test "a client may take its time to sign in while there's room" {
  with_relay(() => {
    expect send("rig", "login ") == ""
    wait(50s)
    expect send("rig", "{token_of("rig")}\n") == "welcome rig\n"
  })
}

test "a line may come in parts, but not be too long or left unfinished" {
  (name, start, reply) = each(
    ("rig", "tick 1\nti", "target 1 0 hold\n"),
    ("model", "step 1 0\njo", "error not_joined\n"),
  )
  (rest, reason) = each(("", "silent"), ("x".repeat(512), "bad_line"))
  with_relay(() => {
    if name == "rig" { Rig.start() } else { login(name, name) }
    for part in [start[..3], start[3..5]] {
      expect send(name, part) == ""
      wait(50s)
    }

    expect send(name, start[5..]) == reply
    if rest == "" { wait(61s) }
    expect last_words(name, rest) == "end {reason}\n"
  })
}

test "a shutdown tells a rig that's partway through a line" {
  with_relay(() => {
    Rig.start()
    expect send("rig", "tic") == ""
    send_sigterm()
    expect last_words("rig", "") == "end shutdown\n"
  })
}

test "however much memory there is, strangers hold 1,024 places at most, and give way to the rig" {
  with_relay(() => {
    replies = tasks.map_index(1030, i => send("stranger-{i}", "login "))
    expect replies.count(reply => reply == "") == 1024
    Rig.start()
    join_model()
  })
}

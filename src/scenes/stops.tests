// Steps that end with `stop`, with and without a limit on acceleration.
import tasks
import server/scenarios { close, wait }
import ../main { with_relay }
import ./bench { Rig, join_model, large_rig, last_words, receive, send, small_rig, totals }

with scenarios

// A force line for a step that had no wait, without its end.
fn prompt_force(step: Int, tick: Int) -> Text {
  "force {step} 480 tick={tick} guessed=0 held=0 error=0 gap=0"
}

fn play_run_with_pause() {
  var rig = Rig.start(small_rig, steady_force: 480)
  join_model()
  expect send("model", "step 1 160 stop\n") == ""
  expect rig.play(2) == [(80, "move"), (160, "arrive")]
  expect receive("model") == "{prompt_force(1, 2)}\n"
  rig.expect_hold(5, 160)

  expect send("model", "step 2 320\n") == ""
  expect rig.play(3) == [(210, "move"), (320, "arrive"), (460, "extend")]
  expect receive("model") == "{prompt_force(2, 9)}\n"

  expect send("model", "step 3 660\n") == ""
  expect rig.play(1) == [(660, "arrive")]
  expect receive("model") == "force 3 480 tick=11 guessed=1 held=0 error=-20 gap=-200\n"
  expect send("model", "report\n") == """
    guess 3 target=660 guessed=1 held=0 error=-20 gap=-200
    report {rig.run} steps=3 guesses=1 worst_error=20

    """
}

test "the rig holds at a stop, and the next step begins afresh" {
  with_relay(() => play_run_with_pause())
}

test "a repeated step has to match in its stop, even after the run has ended" {
  (has_ended, refusal) = each((false, "changed_target"), (true, "run_ended"))
  with_relay(() => {
    play_run_with_pause()
    if has_ended { close("rig") }
    wait(1s)
    expect send("model", "step 1 160 stop\n") == "{prompt_force(1, 2)}\n"
    expect send("model", "step 2 320\n") == "{prompt_force(2, 9)}\n"
    for line in ["step 1 160", "step 1 161 stop", "step 2 320 stop"] {
      expect send("model", "{line}\n") == "error {refusal}\n"
    }
  })
}

test "the guesses before a late stop count, and none come after it" {
  with_relay(() => {
    var rig = Rig.start(small_rig, steady_force: 480)
    join_model()
    _ = send("model", "step 1 160\n")
    expect rig.play(3) == [(50, "move"), (160, "arrive"), (300, "extend")]
    expect send("model", "step 2 500 stop\n") == "{prompt_force(1, 2)}\n"
    expect rig.play(1) == [(500, "arrive")]
    expect receive("model") == "force 2 480 tick=4 guessed=1 held=0 error=-20 gap=-200\n"
    rig.expect_hold(96, 500)
    expect send("model", "report\n") == """
      guess 2 target=500 guessed=1 held=0 error=-20 gap=-200
      report {rig.run} steps=2 guesses=1 worst_error=20

      """
  })
}

test "a ramp that ends in a stop goes no further" {
  with_relay(() => {
    var rig = Rig.start(large_rig, steady_force: 480)
    join_model()
    for step in 1..=10 {
      ending = if step == 10 { " stop" } else { "" }
      expect send("model", "step {step} {step * 1_000_000}{ending}\n") == ""
      ticks = rig.play(10)
      expect ticks.all(tick => tick.0 <= 10_000_000) and ticks[9] == (step * 1_000_000, "arrive")
      expect receive("model") == "{prompt_force(step, 10 * step)}\n"
    }

    rig.expect_hold(100, 10_000_000)
    expect totals() == "report {rig.run} steps=10 guesses=0 worst_error=0"
  })
}

test "a jump to a stop isn't overshot, and leaves no velocity for the steps that follow at once" {
  with_relay(() => {
    var rig = Rig.start(large_rig, steady_force: 480)
    join_model()
    _ = send("model", "step 1 10000000 stop\n")
    ticks = rig.play(25)
    expect ticks.map(tick => tick.0).is_sorted() and ticks[0].0 >= 0
    expect ticks[23..] == [(9_950_000, "move"), (10_000_000, "arrive")]

    _ = send("model", "step 2 10000000 stop\n")
    var later = rig.play(10)
    expect send("model", "step 3 10000000\n") == "{prompt_force(2, 35)}\n"
    later.append(rig.play(21))
    expect later.all(tick => tick.0 == 10_000_000)
    step = "{"move ".repeat(9)}arrive "
    expect later.map(tick => tick.1).join(" ")
      == "{step}{step}{"extend ".repeat(5)}{"slow ".repeat(5)}hold"
  })
}

test "a pause after a stop puts a limited rig no ticks behind" {
  with_relay(() => {
    var rig = Rig.start(small_rig.replace("\n", " accel=10000000000\n"), steady_force: 480)
    join_model()
    _ = send("model", "step 1 0 stop\n")
    expect rig.play(2) == [(0, "move"), (0, "arrive")]
    rig.expect_hold(5, 0)
    expect send("model", "step 2 0\n") == "{prompt_force(1, 2)} stride=0 behind=0\n"
    expect rig.play(2) == [(0, "move"), (0, "arrive")]
    expect receive("model") == "{prompt_force(2, 9)} stride=0 behind=0\n"
    expect totals() == "report {rig.run} steps=2 guesses=0 worst_error=0 behind=0"
  })
}

test "a refused stop leaves no trace, and no other word may end a step" {
  with_relay(() => {
    var rig = Rig.start(small_rig, steady_force: 480)
    join_model()
    expect send("model", "step 1 5001 stop\n") == "error outside_travel\n"
    expect send("model", "step 2 160 stop\n") == "error wrong_step\n"
    _ = send("model", "step 1 160\n")
    expect rig.play(3) == [(50, "move"), (160, "arrive"), (300, "extend")]
    for index, ending in ["500 halt", "500 STOP", "500 stop stop", "stop"] {
      join_model("model-{index}")
      expect last_words("model-{index}", "step 2 {ending}\n") == "end bad_line\n"
    }
  })
}

test "of models that disagree at once on whether a step is a stop, the rig obeys just one" {
  lines = ["step 1 160\n", "step 1 160 stop\n"]
  with_relay(() => {
    var rig = Rig.start(small_rig, steady_force: 480)
    for i in 0..2 { join_model("model-{i}") }
    replies = simulate(only: [], () => tasks.map_index(2, i => send("model-{i}", lines[i])))
    expect replies.sorted() == ["", "error changed_target\n"]
    winner = replies.find("") else panic("one was accepted")
    expect rig.play(3)[2] == if winner == 1 { (160, "hold") } else { (300, "extend") }
    expect receive("model-{winner}") == "{prompt_force(1, 2)}\n"
  })
}

test "a late stop doesn't carry on from its guess, even if that's exact" {
  with_relay(() => {
    var rig = Rig.start(large_rig.replace("guess=10", "guess=20"), steady_force: 480)
    join_model()
    for step in 1..=5 { rig.take_step("step {step} {step * 1_000_000}\n") }
    rig.play(7)
    expect rig.take_step("step 6 6000000 stop\n")
      == "force 6 480 tick=64 guessed=7 held=0 error=0 gap=-300000\n"
    expect rig.ticks.all(tick => tick.0 <= 6_000_000)
    rig.expect_hold(30, 6_000_000)
  })
}

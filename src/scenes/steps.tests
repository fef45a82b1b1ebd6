// The model's steps, and the one force that each gets.
import tasks
import server/scenarios { close, wait }
import ../main { with_relay }
import ./bench { Rig, first_force, join_model, last_words, login, receive, send, small_rig }

with scenarios

test "the model gets one force for a step, once the rig has measured it at the target" {
  with_relay(() => {
    var rig = Rig.start()
    join_model()
    expect send("model", "step 1 160\n") == ""
    expect rig.play(3) == [(13, "move"), (50, "move"), (103, "move")]
    expect rig.play_without_force() == (160, "arrive")
    expect receive("model") == ""
    rig.send_force()
    expect receive("model") == first_force
    rig.play(16)
    expect receive("model") == ""
  })
}

test "a model may think for minutes while the rig holds" {
  with_relay(() => {
    var rig = Rig.start()
    join_model()
    _ = send("model", "step 1 160\n")
    rig.play(10)
    expect receive("model") == first_force
    for _ in 0..6 {
      wait(30s)
      rig.expect_hold(1, 520)
    }

    _ = send("model", "step 2 640\n")
    rig.play(7)
    expect receive("model") == "force 2 2300 tick=23 guessed=6 held=6 error=-160 gap=-120\n"
  })
}

test "a refused step doesn't move the rig, and the model may try again" {
  with_relay(() => {
    var rig = Rig.start()
    login("model", "model")
    expect send("model", "step 1 160\n") == "error not_joined\n"
    _ = send("model", "join\n")
    expect send("model", "step 1 8001\nstep 2 160\n") == "error outside_travel\nerror wrong_step\n"
    rig.expect_hold(1, 0)
    _ = send("model", "step 1 8000\n")
    expect rig.play(18).last() == (8000, "arrive")
  })
}

test "a model that loses its connection gets its force by repeating the step" {
  ticks_while_away = each(1, 4, 15)
  with_relay(() => {
    var rig = Rig.start()
    join_model()
    _ = send("model", "step 1 160\n")
    close("model")
    rig.play(ticks_while_away)
    join_model()
    expect send("model", "step 1 161\n") == "error changed_target\n"
    early = send("model", "step 1 160\n")
    rig.play(30 - ticks_while_away)
    expect early + receive("model") == first_force
  })
}

test "of models that send different targets at once, only the one that the rig went to gets a force" {
  with_relay(() => {
    var rig = Rig.start()
    for i in 0..3 { join_model("model-{i}") }
    replies = simulate(only: [], () => tasks.map_index(3, i => send("model-{i}", "step 1 {i}\n")))
    expect replies.sorted() == ["", "error changed_target\n", "error changed_target\n"]
    winner = replies.find("") else panic("one was accepted")
    expect rig.play(4).last() == (winner, "arrive")
    for i in 0..3 {
      expect receive("model-{i}") == if i == winner { first_force } else { "" }
    }
  })
}

test "the rig's last force reaches the model, though its run ends at once" {
  with_relay(() => {
    var rig = Rig.start()
    join_model()
    _ = send("model", "step 1 160\n")
    rig.play(3)
    simulate(only: [], () => { _ = last_words("rig", "tick 4\nforce 4 400\ntick 9\n") })
    expect receive("model") == first_force
  })
}

test "a model that was away when the run ended still gets its last force" {
  with_relay(() => {
    var rig = Rig.start()
    join_model()
    _ = send("model", "step 1 160\n")
    close("model")
    join_model()
    rig.play(4)
    close("rig")
    wait(1s)
    expect send("model", "step 1 160\n") == first_force
    expect send("model", "step 1 161\nstep 2 160\n") == "error run_ended\nerror run_ended\n"
  })
}

test "a model that dials in after its run has ended can name it, and get its force" {
  has_next_run = each(false, true)
  with_relay(() => {
    var rig = Rig.start()
    run = rig.run
    join_model()
    _ = send("model", "step 1 160\n")
    close("model")
    rig.play(4)
    close("rig")
    if has_next_run {
      rig = Rig.start()
      expect rig.run == run + 1
    }

    login("model", "model")
    expect send("model", "join {run}\n")
      == "run {run} next=2 position=160 low=-5000 high=8000 step=4 guess=6\n"
    expect send("model", "step 1 160\nstep 2 0\n") == "{first_force}error run_ended\n"
    if has_next_run { rig.expect_hold(1, 0) }
  })
}

test "models that send the same target each get its one force" {
  with_relay(() => {
    var rig = Rig.start(small_rig, steady_force: 480)
    for i in 0..2 { join_model("model-{i}") }
    replies = simulate(only: [], () => tasks.map_index(2, i => send("model-{i}", "step 1 160\n")))
    expect replies == ["", ""]
    expect rig.play(2) == [(50, "move"), (160, "arrive")]
    for i in 0..2 {
      expect receive("model-{i}") == "force 1 480 tick=2 guessed=0 held=0 error=0 gap=0\n"
    }

    expect send("model-0", "report\n") == "report {rig.run} steps=1 guesses=0 worst_error=0\n"
  })
}

test "a rig with no travel takes steps to where it stands, and no others" {
  (accel, timing) = each(("", ""), (" accel=1000000", " stride=0 behind=0"))
  line = small_rig.replace("position=0 low=-5000 high=5000", "position=7 low=7 high=7{accel}")
  with_relay(() => {
    var rig = Rig.start(line, steady_force: 480)
    join_model()
    for target in [6, 8] {
      expect send("model", "step 1 {target}\n") == "error outside_travel\n"
    }

    expect send("model", "step 1 7\n") == ""
    expect rig.play(5) == [(7, "move"), (7, "arrive"), (7, "extend"), (7, "slow"), (7, "hold")]
    expect receive("model") == "force 1 480 tick=2 guessed=0 held=0 error=0 gap=0{timing}\n"
  })
}

// How a run starts and ends, and how a model joins one.
import tasks
import server/scenarios { close, wait }
import ../main { with_relay }
import ./bench {
  Rig, first_force, join_model, last_words, login, receive, run_id_in, send, usual_rig,
}

with scenarios

test "the rig gets a target for each tick, though there's no model" {
  with_relay(() => {
    Rig.start()
    expect send("rig", "tick 1\nforce 1 0\ntick 2\n") == "target 1 0 hold\ntarget 2 0 hold\n"
  })
}

test "the rig has to declare its limits before it ticks" {
  with_relay(() => {
    login("rig", "rig")
    expect last_words("rig", "tick 1\n") == "end bad_start\n"
  })
}

test "a rig that loses count or talks nonsense ends its run" {
  (line, reason) =
    each(("tick 2", "wrong_tick"), ("force 1 0", "wrong_tick"), ("step 1 0", "bad_line"))
  with_relay(() => {
    run = Rig.start().run
    expect last_words("rig", "{line}\n") == "end {reason}\n"
    expect Rig.start().run == run + 1
  })
}

test "a rig that hangs up or falls silent makes way for the next run" {
  with_relay(() => {
    run = Rig.start().run
    close("rig")
    expect Rig.start().run == run + 1
    wait(61s)
    expect last_words("rig", "") == "end silent\n"
    expect Rig.start().run == run + 2
  })
}

test "of rigs that start at once, only one gets a run" {
  with_relay(() => {
    for i in 0..3 { login("rig-{i}", "rig") }
    replies = simulate(only: [], () => tasks.map_index(3, i => send("rig-{i}", usual_rig)))
    run = run_id_in(replies.sorted()[2])
    expect replies.sorted() == ["end rig_busy\n", "end rig_busy\n", "run {run}\n"]
  })
}

test "a model that dials in first waits for the rig" {
  with_relay(() => {
    login("model", "model")
    expect send("model", "join\n") == ""
    wait(2m)
    run = Rig.start().run
    expect receive("model") == "run {run} next=1 position=0 low=-5000 high=8000 step=4 guess=6\n"
  })
}

test "a model that names an unknown run stays in the one that it had joined" {
  with_relay(() => {
    var rig = Rig.start()
    run = rig.run
    login("model", "model")
    expect send("model", "join {run + 1}\nstep 1 160\n") == "error no_such_run\nerror not_joined\n"
    expect send("model", "join {run}\n").starts_with("run {run} next=1 ")
    expect send("model", "join {run + 1}\nstep 1 160\n") == "error no_such_run\n"
    rig.play(4)
    expect receive("model") == first_force
  })
}

test "the model is told when the rig is lost, and its steps don't reach the next run" {
  with_relay(() => {
    run = Rig.start().run
    join_model()
    _ = send("model", "step 1 160\n")
    close("rig")
    expect receive("model") == "error run_ended\n"
    var rig = Rig.start()
    expect rig.run == run + 1
    expect send("model", "step 1 160\n") == "error run_ended\n"
    rig.expect_hold(1, 0)
    expect send("model", "join\n").starts_with("run {run + 1} next=1 ")
  })
}

// What a report says, and which runs it can be about.
import server/scenarios { close }
import ../main { with_relay }
import ./bench { Rig, join_model, login, receive, send }

with scenarios

// Plays a run in which the rig guesses for one tick before each even step. Every target is 0, apart
// from that of the step `jolt`. Returns the lines that the report should have for them, going by
// what the rig was sent.
fn play_jolted_run(edit rig: Rig, step_count: Int, jolt: Int) -> Text {
  var lines = "", targets: List<Int> = [0, 0, 0]
  for step in 1..=step_count {
    target = if step == jolt { 100 } else { 0 }
    if step % 2 == 0 {
      expect rig.play(1)[0].1 == "extend"
      [.., a, b, c] = targets else panic("it starts with three")
      error = a - 3 * b + 3 * c - target
      gap = rig.position - target
      lines.add("guess {step} target={target} guessed=1 held=0 error={error} gap={gap}\n")
    }

    rig.take_step("step {step} {target}\n")
    targets.push(target)
  }

  lines
}

test "the report lists just the guessed steps, even one that the rig never reached" {
  with_relay(() => {
    var rig = Rig.start()
    run = rig.run
    join_model()
    _ = send("model", "step 1 160\n")
    rig.play(5)
    _ = send("model", "step 2 640\n")
    rig.play(3)
    _ = send("model", "step 3 1440\n")
    rig.play(13)
    _ = send("model", "step 4 2500\n")
    close("rig")
    expect receive("model") == "error run_ended\n"

    report = """
      guess 2 target=640 guessed=1 held=0 error=-160 gap=-415
      guess 4 target=2500 guessed=6 held=3 error=60 gap=200
      report {run} steps=4 guesses=2 worst_error=160

      """
    expect send("model", "report\n") == report
    expect Rig.start().run == run + 1
    login("ann", "ann")
    expect send("ann", "report\n") == report
    expect send("ann", "report {run + 1}\n") == "report {run + 1} steps=0 guesses=0 worst_error=0\n"
  })
}

test "a report of several pages has every guess, and the worst error on any page" {
  (step_count, jolt) = each((63, 2), (64, 2), (65, 62), (128, 64), (130, 2), (130, 128))
  with_relay(() => {
    var rig = Rig.start()
    join_model()
    lines = play_jolted_run(edit rig, step_count, jolt)
    login("ann", "ann")
    expect send("ann", "report\n")
      == "{lines}report {rig.run} steps={step_count} guesses={step_count / 2} worst_error=300\n"
  })
}

test "a plain report moves on to the live run once that has a step" {
  with_relay(() => {
    login("ann", "ann")
    for _ in 0..2 {
      run = Rig.start().run
      join_model("model-{run}")
      _ = send("model-{run}", "step 1 160\n")
      expect send("ann", "report\n") == "report {run} steps=1 guesses=0 worst_error=0\n"
      close("rig")
    }
  })
}

test "the last 16 runs that had steps can be reported on" {
  with_relay(() => {
    login("model", "model")
    expect send("model", "report\n") == "error no_such_run\n"
    var runs = List<Int>()
    for index in 0..19 {
      runs.push(Rig.start().run)
      expect runs[index] == runs[0] + index
      if index < 17 { _ = send("model", "join\nstep 1 0\n") }
      close("rig")
      _ = receive("model")
    }

    for run in [runs[0], runs[17]] {
      expect send("model", "report {run}\n") == "error no_such_run\n"
    }

    for run in runs[1..17] {
      expect send("model", "report {run}\n") == "report {run} steps=1 guesses=0 worst_error=0\n"
    }

    expect send("model", "report\n") == "report {runs[16]} steps=1 guesses=0 worst_error=0\n"
  })
}

// Late steps, on a rig with no limit on acceleration.
import server/scenarios
import ../main { with_relay }
import ./bench { Rig, join_model, large_rig, send }

with scenarios

// Plays five steps of a ramp on time, and then a sixth that's late. Returns the rig, once that
// step has arrived, and the step's force line.
fn play_late_ramp(step_ticks: Int, guess_ticks: Int, late: Int) -> (Rig, Text) {
  pace = "step={step_ticks} guess={guess_ticks}"
  var rig = Rig.start(large_rig.replace("step=10 guess=10", pace), steady_force: 480)
  join_model()
  for step in 1..=5 { rig.take_step("step {step} {step * step_ticks * 100_000}\n") }
  rig.play(late)
  force = rig.take_step("step 6 {6 * step_ticks * 100_000}\n")
  (rig, force)
}

test "a late step that the guess has passed arrives moving the model's way" {
  with_relay(() => {
    (rig, force) = play_late_ramp(1, 10, 3)
    expect rig.position == 600_000 and 89_999 <= rig.stride <= 110_001
    expect rig.ticks.size <= 13
    expect force == "force 6 480 tick={rig.ticks.size} guessed=3 held=0 error=0 gap=200000\n"
  })
}

test "the rig carries straight on to a step that comes in time, if its guess is right" {
  late = each(6..=9)
  with_relay(() => {
    (rig, force) = play_late_ramp(10, 20, late)
    expect rig.ticks[49..].map(tick => tick.0) == List.filled_by(11, at => 5_000_000 + at * 100_000)
    expect force.starts_with("force 6 480 tick=60 guessed={late} held=0 error=0 ")
  })
}

test "a step that was only held for needs no run-up from one stride away, and isn't in the report" {
  with_relay(() => {
    (rig, force) = play_late_ramp(1, 0, 3)
    expect rig.ticks[5..8].all(tick => tick == (500_000, "hold"))
    expect rig.ticks[8..] == [(600_000, "arrive")]
    expect force == "force 6 480 tick=9 guessed=0 held=3 error=0 gap=0\n"
    expect send("model", "report\n") == "report {rig.run} steps=6 guesses=0 worst_error=0\n"
  })
}

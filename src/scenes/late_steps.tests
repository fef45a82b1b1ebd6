// Late steps, on a rig with no limit on acceleration.
import server/scenarios
import ../main { with_relay }
import ./bench { Rig, join_model, large_rig }

with scenarios

// Plays five steps of a ramp on time, and then a sixth that's late. Returns each tick's target,
// from tick 0 until that step arrives, and its force line.
fn play_late_ramp(step_ticks: Int, guess_ticks: Int, late: Int) -> (List<Int>, Text) {
  pace = "step={step_ticks} guess={guess_ticks}"
  var rig = Rig.start(large_rig.replace("step=10 guess=10", pace), steady_force: 480)
  join_model()
  for step in 1..=5 { rig.take_step("step {step} {step * step_ticks * 100_000}\n") }
  rig.play(late)
  force = rig.take_step("step 6 {6 * step_ticks * 100_000}\n")
  ([0] + rig.ticks.map(tick => tick.0), force)
}

test "a late step that the guess has passed arrives moving the model's way" {
  with_relay(() => {
    (path, force) = play_late_ramp(1, 10, 3)
    [.., previous, 600_000] = path else panic("it didn't arrive")
    expect 89_999 <= 600_000 - previous <= 110_001
    expect path.size - 1 <= 13
    expect force == "force 6 480 tick={path.size - 1} guessed=3 held=0 error=0 gap=200000\n"
  })
}

test "the rig carries straight on to a step that comes in time, if its guess is right" {
  late = each(6..=9)
  with_relay(() => {
    (path, force) = play_late_ramp(10, 20, late)
    expect path[50..] == List.filled_by(11, at => 5_000_000 + at * 100_000)
    expect force.starts_with("force 6 480 tick=60 guessed={late} held=0 error=0 ")
  })
}

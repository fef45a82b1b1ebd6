// Checks the built relay for what a simulation can't show: real sockets, real timing and a long
// run. A rig with a damper and a model of a swaying span work against each other through it.
import net
import random
import tasks
import ./helpers/client { Client }
import ./helpers/relay

const travel = 50_000_000
const max_per_tick = 200_000

// The model takes a random time of up to `max_thought_ms` over each step.
data Trial { steps: Int, step_ticks: Int, guess_ticks: Int, tick: Duration, max_thought_ms: Int }

// The force depends only on the position, so the model can tell where it was measured.
fn damper_force(position: Int) -> Int { 3 * position }

fn play_rig(port: net.Port, trial: Trial) {
  var rig = Client.sign_in(port, "rig")
  limits = "low={-travel} high={travel} speed={1000 * max_per_tick} rate=1000"
  pace = "step={trial.step_ticks} guess={trial.guess_ticks}"
  if not rig.ask("start position=0 {limits} {pace}").starts_with("run ") { panic("no run") }

  var tick = 0, position = 0, arrivals = 0, guessed_ticks = 0
  while arrivals < trial.steps {
    tick += 1
    reply = rig.ask("tick {tick}")
    ["target", _, word, mode] = reply.words().list() else panic("no target")
    target = word.to_int() else panic("no target")
    if target.abs() > travel { panic("outside the travel") }
    if (target - position).abs() > max_per_tick { panic("too fast") }
    guessed_ticks = if mode is "extend" | "slow" { guessed_ticks + 1 } else { 0 }
    if guessed_ticks > trial.guess_ticks { panic("guessed for too long") }
    if mode == "arrive" { arrivals += 1 }
    position = target
    rig.send("force {tick} {damper_force(position)}\n")
    _ = tasks.sleep(trial.tick)
  }
}

fn play_model(port: net.Port, trial: Trial) {
  var model = Client.sign_in(port, "model")
  if not model.ask("join").starts_with("run ") { panic("can't join") }

  // The sway nearly fills the travel, and at its middle it's faster than the rig.
  var position = 0, velocity = 2_900_000, guessed_steps = List<Text>(), rng = random.new(1)
  for step in 1..=trial.steps {
    position += velocity
    reply = model.ask("step {step} {position}")
    ["force", number, word, _, guessed, ..] = reply.words().list() else panic("no force")
    force = word.to_int() else panic("no force")
    if number != "{step}" or force != damper_force(position) { panic("the wrong force") }
    if guessed != "guessed=0" {
      guessed_steps.push("guess {step} target={position} {guessed} ")
    }

    velocity -= (position + force) / 1000
    _ = tasks.sleep(Duration.from_ms(rng.below(trial.max_thought_ms + 1)))
  }

  if trial.max_thought_ms > 0 and guessed_steps.is_empty() { panic("nothing was guessed") }
  model.send("report\n")
  for start in guessed_steps {
    if not model.read_line().starts_with(start) { panic("the report has the wrong step") }
  }

  if not model.read_line().contains(" steps={trial.steps} guesses={guessed_steps.size} ") {
    panic("the report has the wrong totals")
  }
}

fn main() {
  for trial in [
    Trial { steps: 200, step_ticks: 10, guess_ticks: 10, tick: 1ms, max_thought_ms: 20 },
    Trial { steps: 10_000, step_ticks: 1, guess_ticks: 3, tick: 0s, max_thought_ms: 0 },
  ] {
    relay.with_relay(port => {
      _ = tasks.all(() => play_rig(port, trial), () => play_model(port, trial))
    })
  }
}

// Plays more runs than the built relay has memory for, which a simulation can't do. Those that have
// ended must make way for the live one.
import net
import ./helpers/client { Client, Rig }
import ./helpers/relay

const declaration = "start position=0 low=-5000 high=5000 speed=500000 rate=1000 step=1 guess=0"

// Returns the step's force line, or none if it didn't fit. Checks each of the rig's targets.
fn take_step(edit rig: Rig, edit model: Client, step: Int) -> Text? {
  reply = rig.watch_step(edit model, "step {step} {step % 2}", (now, mode) => {
    wanted = if mode == "arrive" { step % 2 } else { (step - 1) % 2 }
    if mode is not "arrive" | "hold" or now.position != wanted { panic("the wrong target") }
  })

  if reply == "error out_of_memory" { return none }
  rig.expect_force(step, reply)
  reply
}

// A run that's kept has to be whole.
fn is_kept(edit model: Client, run: Int, step_count: Int) -> Bool {
  reply = model.ask("report {run}")
  if reply == "error no_such_run" { return false }
  if reply != "report {run} steps={step_count} guesses=0 worst_error=0" { panic("a bad report") }
  true
}

fn play_twelve_runs(port: net.Port, steps_that_fit: Int) {
  step_count = 20_000
  var model = Client.sign_in(port, "model"), runs = List<Int>()
  for _ in 0..12 {
    var rig = Rig.start(port, declaration)
    model.join(rig)
    for step in 1..=step_count {
      if take_step(edit rig, edit model, step) is none { panic("a run was cut short") }
    }

    rig.end_run()
    runs.push(rig.run)
  }

  kept = runs.map(run => is_kept(edit model, run, step_count))
  if kept is not [false, .., true, true] or not kept.is_sorted() {
    panic("the wrong runs are kept")
  }

  // One more wouldn't have fitted, allowing 2% for pages that are partly empty.
  if (kept.count(is_kept => is_kept) + 1) * step_count < steps_that_fit * 98 / 100 {
    panic("a run was forgotten with memory to spare")
  }
}

data FullRun { id: Int, step_count: Int }

// This is far quicker than a long run's report. It leaves the model in the live run.
fn can_join(edit model: Client, run: Int) -> Bool {
  reply = model.ask("join {run}")
  _ = model.ask("join")
  reply != "error no_such_run"
}

// `next` is the step that the run is waiting for.
fn send_steps_that_need_no_memory(edit model: Client, next: Int, first_force: Str) {
  for (line, reply) in [
    ("step {next} 5001", "error outside_travel"),
    ("step {next + 1} 0", "error wrong_step"),
    ("step 1 0", "error changed_target"),
    ("step 1 1", first_force),
  ] {
    if model.ask(line) != reply { panic("a bad or repeated step got the wrong reply") }
  }
}

// Plays a run until it's out of memory.
fn fill(port: net.Port, edit model: Client, earlier: [FullRun]) -> FullRun {
  var rig = Rig.start(port, declaration)
  model.join(rig)
  first_force = take_step(edit rig, edit model, 1) else panic("no step fits")
  var next = 2

  // Any of these steps may be the one that needs the previous run's memory.
  while earlier.last() is some(run) and can_join(edit model, run.id) {
    send_steps_that_need_no_memory(edit model, next, first_force)
    if not can_join(edit model, run.id) { panic("they cost a report") }
    if take_step(edit rig, edit model, next) is none { panic("a report stopped the live run") }
    next += 1
  }

  while take_step(edit rig, edit model, next) is not none { next += 1 }
  for run in earlier {
    if is_kept(edit model, run.id, run.step_count) { panic("a report stopped the live run") }
    if can_join(edit model, run.id) { panic("it joined a forgotten run") }
  }

  // The refusal left the live run as it was.
  send_steps_that_need_no_memory(edit model, next, first_force)
  if rig.tick() != "hold" { panic("the rig didn't hold") }
  if not is_kept(edit model, rig.run, next - 1) { panic("the live run has no report") }
  rig.end_run()
  FullRun { id: rig.run, step_count: next - 1 }
}

// Returns how many steps fit in the relay.
fn fill_three_times(port: net.Port) -> Int {
  var model = Client.sign_in(port, "model")
  var runs: List<FullRun> = [fill(port, edit model, [])]
  var first_model = Client.sign_in(port, "model")
  _ = first_model.ask("join {runs[0].id}")
  for _ in 0..2 { runs.push(fill(port, edit model, runs)) }
  if first_model.ask("step 1 1") != "error run_ended" { panic("a forgotten run took a step") }
  for run in runs {
    Log.line("run {run.id} got {run.step_count} steps")
    if 10 * run.step_count < 9 * runs[0].step_count { panic("a later run got too few steps") }
  }

  runs[0].step_count
}

fn main() {
  var steps_that_fit = 0
  relay.with_small_relay(port => { steps_that_fit = fill_three_times(port) })
  relay.with_small_relay(port => play_twelve_runs(port, steps_that_fit))
}

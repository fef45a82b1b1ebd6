// Fills the built relay's memory with steps, which a simulation can't do. Only new steps may then
// be refused.
import net
import tasks
import ./helpers/client { Client, Rig }
import ./helpers/relay

// Steps take 64 bytes each, so these can't all fit in 16 MB.
const too_many_steps = 270_000

// Sends late steps until one is refused. Returns the reply to each that was accepted.
fn fill(edit rig: Rig, edit model: Client) -> List<Text> {
  var forces = List<Text>()
  for step in 1..too_many_steps {
    reply = rig.take_step(edit model, "step {step} {step % 2}")
    if reply == "error out_of_memory" { return forces }
    rig.expect_force(step, reply)
    if rig.tick() != "extend" { panic("it didn't guess") }
    forces.push(reply)
  }

  panic("no step was refused")
}

// The observer asks for more reports than its socket can take, so one is under way when the next
// run needs the memory.
fn cut_a_report_short(port: net.Port, edit model: Client, run: Int, totals: Str) {
  var rig = Rig.start(port), observer = Client.sign_in(port, "ann")
  observer.send("report {run}\n".repeat(10))
  var previous = observer.read_line()
  model.join(rig)
  _ = fill(edit rig, edit model)

  loop {
    line = observer.read_line()
    if line == "error no_such_run" { break }
    if not line.starts_with("guess ") and line != totals { panic("a report has a wrong line") }
    previous = line
  }

  if not previous.starts_with("guess ") { panic("no report was cut short") }
  if observer.read_line() != "error no_such_run" { panic("a report went on after its error") }
}

fn play(port: net.Port) {
  var rig = Rig.start(port)
  var first_model = Client.model_for(port, rig)
  forces = fill(edit rig, edit first_model)
  count = forces.size
  if count < too_many_steps / 10 { panic("steps were refused with memory to spare") }

  // The rig comes to a hold, and keeps getting targets while the model stops reading with more
  // reports on their way than its socket can take.
  _ = rig.tick()
  first_model.send("report\n".repeat(10))
  for _ in 0..500 {
    if rig.tick() != "hold" { panic("the rig didn't hold") }
    _ = tasks.sleep(1ms)
  }

  // A model that dials in again gets the forces that it had before.
  var model = Client.sign_in(port, "model")
  if not model.ask("join").starts_with("run {rig.run} next={count + 1} ") { panic("can't rejoin") }

  for step in [1, count] {
    if model.ask("step {step} {step % 2}") != forces[step - 1] {
      panic("a repeated step didn't get its force")
    }
  }

  // The report is larger than a connection's memory. A parabola misses 0, 1, 0, 1 by 4.
  model.send("report\n")
  for step in 2..=count {
    if not model.read_line().starts_with("guess {step} ") { panic("the report lacks a step") }
  }

  totals = "report {rig.run} steps={count} guesses={count - 1} worst_error=4"
  if model.read_line() != totals { panic("the report has the wrong totals") }

  rig.end_run()
  cut_a_report_short(port, edit model, rig.run, totals)
}

fn main() { relay.with_small_relay(port => play(port)) }

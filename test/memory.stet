// Fills the built relay's memory with steps, which a simulation can't do. Only new steps may then
// be refused.
import exec
import net
import tasks
import server/listener { Connection }
import ./helpers/client { Rig, ask, read_line, sign_in }

// Steps take 64 bytes each, so these can't all fit.
const memory = "16M"
const too_many_steps = 270_000

// Sends late steps until one is refused. Returns the reply to each that was accepted.
fn fill(edit rig: Rig, edit model: Connection) -> List<Text> {
  var forces = List<Text>()
  for step in 1..too_many_steps {
    model.send("step {step} {step % 2}\n")
    while rig.tick() != "arrive" {
      if client.has_input(edit model) { break }
    }

    reply = read_line(edit model)
    if reply == "error out_of_memory" { return forces }
    if not reply.starts_with("force {step} {rig.ticks} ") { panic("the wrong force") }
    if rig.tick() != "extend" { panic("it didn't guess") }
    forces.push(reply)
  }

  panic("no step was refused")
}

// The observer asks for more reports than its socket can take, so one is under way when the next
// run needs the memory.
fn cut_a_report_short(port: net.Port, edit model: Connection, run: Int, totals: Str) {
  (rig_socket, observer_socket) = (net.connect("127.0.0.1", port), net.connect("127.0.0.1", port))
  var rig = Rig.start(rig_socket), observer = sign_in(observer_socket, "ann")
  observer.send("report {run}\n".repeat(10))
  var previous = read_line(edit observer)
  _ = ask(edit model, "join")
  _ = fill(edit rig, edit model)

  loop {
    line = read_line(edit observer)
    if line == "error no_such_run" { break }
    if not line.starts_with("guess ") and line != totals { panic("a report has a wrong line") }
    previous = line
  }

  if not previous.starts_with("guess ") { panic("no report was cut short") }
  if read_line(edit observer) != "error no_such_run" { panic("a report went on after its error") }
}

fn play(port: net.Port) {
  (rig_socket, model_socket) = (net.connect("127.0.0.1", port), net.connect("127.0.0.1", port))
  var rig = Rig.start(rig_socket), model = sign_in(model_socket, "model")
  _ = ask(edit model, "join")
  forces = fill(edit rig, edit model)
  count = forces.size
  if count < too_many_steps / 10 { panic("steps were refused with memory to spare") }

  // The rig comes to a hold, and keeps getting targets while the model stops reading with more
  // reports on their way than its socket can take.
  _ = rig.tick()
  model.send("report\n".repeat(10))
  for _ in 0..500 {
    if rig.tick() != "hold" { panic("the rig didn't hold") }
    _ = tasks.sleep(1ms)
  }

  // A model that dials in again gets the forces that it had before.
  new_socket = net.connect("127.0.0.1", port)
  model = sign_in(new_socket, "model")
  if not ask(edit model, "join").starts_with("run {rig.run} next={count + 1} ") {
    panic("can't rejoin")
  }

  for step in [1, count] {
    if ask(edit model, "step {step} {step % 2}") != forces[step - 1] {
      panic("a repeated step didn't get its force")
    }
  }

  // The report is larger than a connection's memory. A parabola misses 0, 1, 0, 1 by 4.
  model.send("report\n")
  for step in 2..=count {
    if not read_line(edit model).starts_with("guess {step} ") { panic("the report lacks a step") }
  }

  totals = "report {rig.run} steps={count} guesses={count - 1} worst_error=4"
  if read_line(edit model) != totals { panic("the report has the wrong totals") }

  rig.end_run()
  cut_a_report_short(port, edit model, rig.run, totals)
}

fn main() {
  client.with_relay([exec.EnvVar { name: "STET_MEMORY", value: memory }], port => play(port))
}

// Checks that strangers and observers can't take so much memory that a report is forgotten.
import net
import ./helpers/client { Client, Rig }
import ./helpers/crowd
import ./helpers/relay

// Each step comes after one more connection, and they all stay until the last.
fn step_in_a_crowd(
  port: net.Port,
  edit rig: Rig,
  edit model: Client,
  first: Int,
  last: Int,
  greeting: Str,
) {
  var sockets = List<net.Conn>()
  for step in first..=last {
    sockets.push(crowd.arrive(port, greeting))
    reply = rig.take_step(edit model, "step {step} 1000 stop")
    rig.expect_force(step, reply)
  }
}

fn expect_whole_report(edit model: Client, run: Int) {
  var line = model.ask("report {run}")
  while line.starts_with("guess ") { line = model.read_line() }
  if not line.starts_with("report {run} steps=120000 ") { panic("the report was lost") }
}

fn play(port: net.Port) {
  old_run = crowd.play_old_run(port, 120_000)
  var rig = Rig.start(port, "{crowd.large_rig} step=10 guess=10")
  var model = Client.model_for(port, rig)
  step_in_a_crowd(port, edit rig, edit model, 1, 1500, "")
  expect_whole_report(edit model, old_run)

  // Whoever comes, and however fast, there's room for 130,000 steps in all.
  var next = 1501
  for greeting in crowd.greetings(old_run) {
    burst = List.filled_by(1000, _ => crowd.arrive(port, greeting))
    step_in_a_crowd(port, edit rig, edit model, next, next + 799, greeting)
    next += 800
    for socket in burst { Net.close(socket) }
  }

  if next <= 10_000 { panic("too few steps were tried") }
  expect_whole_report(edit model, old_run)
}

fn main() { relay.with_small_relay(port => play(port)) }

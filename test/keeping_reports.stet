// Checks that strangers and observers can't take so much memory that a report is forgotten.
import net
import server/listener { Connection }
import ./helpers/client { Rig, ask, sign_in }
import ./helpers/crowd

// Each step comes after one more connection, and they all stay until the last.
fn step_in_a_crowd(
  port: net.Port,
  edit rig: Rig,
  edit model: Connection,
  first: Int,
  last: Int,
  greeting: Str,
) {
  var sockets = List<net.Conn>()
  for step in first..=last {
    sockets.push(crowd.arrive(port, greeting))
    reply = crowd.take_step(edit rig, edit model, "step {step} 1000 stop")
    if not reply.starts_with("force {step} {rig.ticks} ") { panic("no force") }
  }
}

fn expect_whole_report(edit model: Connection, run: Int) {
  var line = ask(edit model, "report {run}")
  while line.starts_with("guess ") { line = client.read_line(edit model) }
  if not line.starts_with("report {run} steps=120000 ") { panic("the report was lost") }
}

fn play(port: net.Port) {
  old_run = crowd.play_old_run(port, 120_000)
  (rig_socket, model_socket) = (net.connect("127.0.0.1", port), net.connect("127.0.0.1", port))
  var rig = Rig.start(rig_socket, "{crowd.large_rig} step=10 guess=10")
  var model = sign_in(model_socket, "model")
  _ = ask(edit model, "join")
  step_in_a_crowd(port, edit rig, edit model, 1, 1500, "")
  expect_whole_report(edit model, old_run)

  // Whoever comes, and however fast, there's room for 130,000 steps in all.
  var next = 1501
  for greeting in crowd.greetings(old_run) {
    burst = List.filled_by(1000, _ => crowd.arrive(port, greeting))
    step_in_a_crowd(port, edit rig, edit model, next, next + 799, greeting)
    next += 800
    for socket in burst { Net.close(socket) }
  }

  if next <= 10_000 { panic("too few steps were tried") }
  expect_whole_report(edit model, old_run)
}

fn main() { crowd.with_small_relay(port => play(port)) }

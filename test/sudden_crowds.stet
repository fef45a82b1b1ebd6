// Sends every kind of crowd, as fast as it can, at a relay whose memory is full of steps. It comes
// while a step is under way, while a line is unfinished, and while the rig and the model dial in.
import net
import tasks
import ./helpers/client { Client, Rig }
import ./helpers/crowd
import ./helpers/relay

const declaration = "{crowd.large_rig} step=1 guess=0"

// The network may split any line, and hold up the rest of it.
fn pause_in_lines(port: net.Port, greeting: Str) {
  var rig = crowd.dial(port, "rig"), model = crowd.dial(port, "model"), sockets = List<net.Conn>()
  run = rig.ask(declaration)
  rig.send("tic")
  model.send("jo")
  for _ in 0..100 {
    sockets.push(crowd.arrive(port, greeting))
    _ = tasks.sleep(5ms)
  }

  if rig.ask("k 1") != "target 1 0 hold" { panic("the rig was cut off") }
  if not model.ask("in").starts_with("{run} ") { panic("the model was cut off") }
  if rig.ask("goodbye") != "end bad_line" { panic("the run didn't end") }
}

// The rig and a model dial in while the crowd is there, and its members keep sending.
fn outlast(port: net.Port, greeting: Str) {
  var rig = Rig.declare(crowd.dial(port, "rig"), declaration)
  var sockets = List<net.Conn>()
  for _ in 0..15 {
    for _ in 0..100 { sockets.push(crowd.arrive(port, greeting)) }
    if rig.tick() != "hold" { panic("the rig didn't hold") }
  }

  rig.end_run()
  tasks.cancel_when(() => start_a_run(port), () => trickle(sockets))
}

fn start_a_run(port: net.Port) {
  var rig = Rig.declare(crowd.dial(port, "rig"), declaration)
  var model = crowd.dial(port, "model")
  model.join(rig)
  rig.end_run()
}

fn trickle(sockets: [net.Conn]) {
  while tasks.sleep(20ms) is :woke {
    for socket in sockets { _ = Net.write_some(socket, "x") }
  }
}

// A run's first force takes a page of memory, and the crowd comes after its step was found to fit.
fn measure_in_a_crowd(port: net.Port, old_run: Int) {
  var rig = Rig.declare(crowd.dial(port, "rig"), declaration)
  var model = crowd.dial(port, "model"), sockets = List<net.Conn>()
  model.join(rig)
  model.send("step 1 1000 stop\n")
  _ = tasks.sleep(100ms)
  for greeting in crowd.greetings(old_run) {
    for _ in 0..200 { sockets.push(crowd.arrive(port, greeting)) }
  }

  while rig.tick() != "arrive" {}
  rig.expect_force(1, model.read_line())
  if rig.tick() != "hold" { panic("the rig didn't hold") }
  if not model.ask("join {old_run}").starts_with("run ") { panic("memory wasn't full") }
  rig.end_run()
}

fn main() {
  relay.with_small_relay(port => {
    old_run = crowd.play_old_run(port, Int.max_value(), is_late: true)
    measure_in_a_crowd(port, old_run)
    for greeting in crowd.greetings(old_run) {
      outlast(port, greeting)
      pause_in_lines(port, greeting)
    }
  })
}

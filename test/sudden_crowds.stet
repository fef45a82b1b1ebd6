// Sends every kind of crowd, as fast as it can, at a relay whose memory is full of steps. It comes
// while a step is under way, while a line is unfinished, and while the rig and the model dial in.
import net
import tasks
import server/listener
import ./helpers/client { Rig, ask, read_line }
import ./helpers/crowd

const declaration = "{crowd.large_rig} step=1 guess=0"

// The network may split any line, and hold up the rest of it.
fn pause_in_lines(port: net.Port, greeting: Str) {
  (rig_socket, model_socket) = (crowd.dial(port, "rig"), crowd.dial(port, "model"))
  var rig = listener.wrap_outgoing(rig_socket.id(), 30s)
  var model = listener.wrap_outgoing(model_socket.id(), 30s), sockets = List<net.Conn>()
  run = ask(edit rig, declaration)
  _ = Net.write(rig_socket, "tic")
  _ = Net.write(model_socket, "jo")
  for _ in 0..100 {
    sockets.push(crowd.arrive(port, greeting))
    _ = tasks.sleep(5ms)
  }

  if ask(edit rig, "k 1") != "target 1 0 hold" { panic("the rig was cut off") }
  if not ask(edit model, "in").starts_with("{run} ") { panic("the model was cut off") }
  if ask(edit rig, "goodbye") != "end bad_line" { panic("the run didn't end") }
}

// The rig and a model dial in while the crowd is there, and its members keep sending.
fn outlast(port: net.Port, greeting: Str) {
  socket = crowd.dial(port, "rig")
  var rig = Rig.declare(listener.wrap_outgoing(socket.id(), 30s), declaration)
  var sockets = List<net.Conn>()
  for _ in 0..15 {
    for _ in 0..100 { sockets.push(crowd.arrive(port, greeting)) }
    if rig.tick() != "hold" { panic("the rig didn't hold") }
  }

  rig.end_run()
  tasks.cancel_when(() => start_a_run(port), () => trickle(sockets))
}

fn start_a_run(port: net.Port) {
  (rig_socket, model_socket) = (crowd.dial(port, "rig"), crowd.dial(port, "model"))
  var rig = Rig.declare(listener.wrap_outgoing(rig_socket.id(), 30s), declaration)
  var model = listener.wrap_outgoing(model_socket.id(), 30s)
  if not ask(edit model, "join").starts_with("run {rig.run} ") { panic("can't join") }
  rig.end_run()
}

fn trickle(sockets: [net.Conn]) {
  while tasks.sleep(20ms) is :woke {
    for socket in sockets { _ = Net.write_some(socket, "x") }
  }
}

// A run's first force takes a page of memory, and the crowd comes after its step was found to fit.
fn measure_in_a_crowd(port: net.Port, old_run: Int) {
  (rig_socket, model_socket) = (crowd.dial(port, "rig"), crowd.dial(port, "model"))
  var rig = Rig.declare(listener.wrap_outgoing(rig_socket.id(), 30s), declaration)
  var model = listener.wrap_outgoing(model_socket.id(), 30s), sockets = List<net.Conn>()
  _ = ask(edit model, "join")
  model.send("step 1 1000 stop\n")
  model.flush()
  _ = tasks.sleep(100ms)
  for greeting in crowd.greetings(old_run) {
    for _ in 0..200 { sockets.push(crowd.arrive(port, greeting)) }
  }

  while rig.tick() != "arrive" {}
  if not read_line(edit model).starts_with("force 1 {rig.ticks} ") { panic("no force") }
  if rig.tick() != "hold" { panic("the rig didn't hold") }
  if not ask(edit model, "join {old_run}").starts_with("run ") { panic("memory wasn't full") }
  rig.end_run()
}

fn main() {
  crowd.with_small_relay(port => {
    old_run = crowd.play_old_run(port, Int.max_value(), is_late: true)
    measure_in_a_crowd(port, old_run)
    for greeting in crowd.greetings(old_run) {
      outlast(port, greeting)
      pause_in_lines(port, greeting)
    }
  })
}

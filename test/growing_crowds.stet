// Lets a crowd grow by one connection at each tick. It mustn't end the live run, or keep its model
// out.
import net
import tasks
import server/listener
import ./helpers/client { Rig, ask, sign_in }
import ./helpers/crowd { take_step }

// Holds at a stop while 1,500 connections come for each greeting, and stay.
fn outlast(port: net.Port, greetings: [Text]) {
  (rig_socket, first_socket) = (net.connect("127.0.0.1", port), net.connect("127.0.0.1", port))
  var rig = Rig.start(rig_socket, "{crowd.large_rig} step=10 guess=10")
  var model = sign_in(first_socket, "model"), model_socket = first_socket
  _ = ask(edit model, "join")
  if not take_step(edit rig, edit model, "step 1 1000 stop").starts_with("force 1 ") {
    panic("no force")
  }

  for index, greeting in greetings {
    var sockets = List<net.Conn>()
    for _ in 0..1500 {
      sockets.push(crowd.arrive(port, greeting))
      if rig.tick() != "hold" or rig.position != 1000 { panic("the rig didn't hold") }
      _ = tasks.sleep(2ms)
    }

    Net.close(model_socket)
    model_socket = crowd.dial(port, "model")
    model = listener.wrap_outgoing(model_socket.id(), 30s)
    _ = ask(edit model, "join {rig.run}")
    if index < greetings.size - 1 { continue }  // A step may cost the old run.
    if not take_step(edit rig, edit model, "step 2 2000").starts_with("force 2 {rig.ticks} ") {
      panic("no force")
    }
  }
}

fn main() {
  crowd.with_small_relay(port => {
    _ = crowd.play_old_run(port, 80_000)
    outlast(port, ["x".repeat(60_000)])
  })

  crowd.with_small_relay(port => {
    old_run = crowd.play_old_run(port, Int.max_value(), is_late: true)
    outlast(port, ["", "{crowd.observer_login}report {old_run}\n"])
  })
}

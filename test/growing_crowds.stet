// Lets a crowd grow by one connection at each tick. It mustn't end the live run, or keep its model
// out.
import net
import tasks
import ./helpers/client { Client, Rig }
import ./helpers/crowd
import ./helpers/relay

// Holds at a stop while 1,500 connections come for each greeting, and stay.
fn outlast(port: net.Port, greetings: [Text]) {
  var rig = Rig.start(port, "{crowd.large_rig} step=10 guess=10")
  var model = Client.model_for(port, rig)
  first_force = rig.take_step(edit model, "step 1 1000 stop")
  rig.expect_force(1, first_force)
  for index, greeting in greetings {
    var sockets = List<net.Conn>()
    for _ in 0..1500 {
      sockets.push(crowd.arrive(port, greeting))
      if rig.tick() != "hold" or rig.position != 1000 { panic("the rig didn't hold") }
      _ = tasks.sleep(2ms)
    }

    model.hang_up()
    model = crowd.dial(port, "model")
    _ = model.ask("join {rig.run}")
    if index < greetings.size - 1 { continue }  // A step may cost the old run.
    second_force = rig.take_step(edit model, "step 2 2000")
    rig.expect_force(2, second_force)
  }
}

fn main() {
  relay.with_small_relay(port => {
    _ = crowd.play_old_run(port, 80_000)
    outlast(port, ["x".repeat(60_000)])
  })

  relay.with_small_relay(port => {
    old_run = crowd.play_old_run(port, Int.max_value(), is_late: true)
    outlast(port, ["", "{crowd.observer_login}report {old_run}\n"])
  })
}

// Checks the built relay on the longest move to a stop, with and without a limit on acceleration.
import net
import server/listener { Connection }
import ./helpers/client { Rig, ask, read_line, sign_in }

const end = 100_000_000_000

// The stop is 1 m short of the end of the travel, so that the rig has room to go past it.
const stop = end - 1_000_000_000

fn cross_to_a_stop(port: net.Port, edit model: Connection, pace: Str) {
  socket = net.connect("127.0.0.1", port)
  limits = "low={-end} high={end} speed=1000000000000 rate=1000"
  var rig = Rig.start(socket, "start position={-end} {limits} guess=1000000 {pace}")
  if rig.tick() != "hold" { panic("the rig didn't hold") }
  _ = ask(edit model, "join")
  model.send("step 1 {stop} stop\n")
  model.flush()

  var mode = ""
  while mode != "arrive" {
    previous = rig.position
    mode = rig.tick()
    if not (previous <= rig.position <= stop) { panic("it didn't go straight there") }
    if rig.ticks > 200_000 { panic("too slow") }
  }

  if not read_line(edit model).starts_with("force 1 {rig.ticks} ") { panic("the wrong force") }
  for _ in 0..1000 {
    if rig.tick() != "hold" or rig.position != stop { panic("it didn't stay at the stop") }
  }

  rig.end_run()
}

fn main() {
  client.with_relay([], port => {
    socket = net.connect("127.0.0.1", port)
    var model = sign_in(socket, "model")
    for pace in ["step=10", "step=10 accel=100000000"] { cross_to_a_stop(port, edit model, pace) }
  })
}

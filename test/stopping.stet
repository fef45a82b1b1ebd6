// Checks the built relay on the longest move to a stop, with and without a limit on acceleration.
import net
import ./helpers/client { Client, Rig }
import ./helpers/relay

const end = 100_000_000_000

// The stop is 1 m short of the end of the travel, so that the rig has room to go past it.
const stop = end - 1_000_000_000

fn cross_to_a_stop(port: net.Port, pace: Str) {
  limits = "low={-end} high={end} speed=1000000000000 rate=1000"
  var rig = Rig.start(port, "start position={-end} {limits} guess=1000000 {pace}")
  var model = Client.model_for(port, rig)
  reply = rig.watch_step(edit model, "step 1 {stop} stop", (now, _) => {
    if now.stride < 0 or now.position > stop { panic("it didn't go straight there") }
    if now.ticks > 200_000 { panic("too slow") }
  })

  rig.expect_force(1, reply)
  for _ in 0..1000 {
    if rig.tick() != "hold" or rig.position != stop { panic("it didn't stay at the stop") }
  }

  rig.end_run()
}

fn main() {
  relay.with_relay(port => {
    for pace in ["step=10", "step=10 accel=100000000"] { cross_to_a_stop(port, pace) }
  })
}

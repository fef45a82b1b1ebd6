// Checks the built relay at the largest sizes of a run that declares its acceleration.
import net
import ./helpers/client { Client, Rig }
import ./helpers/relay

// The limit is 100.
fn cross_the_longest_travel(port: net.Port) {
  end = 100_000_000_000
  limits = "low={-end} high={end} speed=1000000000000 rate=1000 accel=100000000"
  var rig = Rig.start(port, "start position={-end} {limits} step=10 guess=30")
  var model = Client.model_for(port, rig)
  var stride = 0, moves = 0
  reply = rig.watch_step(edit model, "step 1 {end}", (now, mode) => {
    if (now.stride - stride).abs() > 100 { panic("too sharp") }
    if now.position.abs() > end { panic("outside the travel") }
    stride = now.stride
    if mode != "hold" or moves > 0 { moves += 1 }
    if moves > 200_000 { panic("too slow") }
  })

  if rig.position != end { panic("it arrived at the wrong place") }
  if not reply.ends_with(" stride={stride} behind={moves - 10}") { panic("the wrong timing") }
  rig.end_run()
}

// The timings take memory too, and mustn't be what ends the relay.
fn fill_memory(port: net.Port) {
  var rig = Rig.start(port, "start position=0 low=0 high=9 speed=9 rate=1 step=1 guess=0 accel=9")
  var model = Client.model_for(port, rig)
  var steps = 0, behind = 0
  loop {
    reply = rig.take_step(edit model, "step {steps + 1} {(steps + 1) % 2}")
    if reply == "error out_of_memory" { break }
    behind += reply.cut_last('=').1?.to_int() else panic("no force")
    steps += 1
  }

  Log.line("the run got {steps} steps")
  if steps < 120_000 { panic("steps were refused with memory to spare") }
  if rig.tick() != "hold" { panic("the rig didn't hold") }
  totals = "report {rig.run} steps={steps} guesses=0 worst_error=0 behind={behind}"
  if model.ask("report") != totals { panic("the report has the wrong totals") }
}

fn main() {
  relay.with_small_relay(port => {
    cross_the_longest_travel(port)
    fill_memory(port)
  })
}

// Checks the built relay at the largest sizes of a run that declares its acceleration.
import exec
import net
import server/listener { Connection }
import ./helpers/client { Rig, ask, read_line, sign_in }

// The limit is 100.
fn cross_the_longest_travel(port: net.Port, edit model: Connection) {
  end = 100_000_000_000
  socket = net.connect("127.0.0.1", port)
  limits = "low={-end} high={end} speed=1000000000000 rate=1000 accel=100000000"
  var rig = Rig.start(socket, "start position={-end} {limits} step=10 guess=30")
  _ = ask(edit model, "join")
  model.send("step 1 {end}\n")
  model.flush()

  var stride = 0, moves = 0, mode = ""
  while mode != "arrive" {
    previous = rig.position
    mode = rig.tick()
    if mode == "hold" and moves == 0 { continue }  // The step may not have been read yet.
    next = rig.position - if rig.ticks == 1 { -end } else { previous }
    if (next - stride).abs() > 100 { panic("too sharp") }
    if rig.position.abs() > end { panic("outside the travel") }
    stride = next
    moves += 1
    if moves > 200_000 { panic("too slow") }
  }

  if rig.position != end { panic("it arrived at the wrong place") }
  if not read_line(edit model).ends_with(" stride={stride} behind={moves - 10}") {
    panic("the wrong timing")
  }

  rig.end_run()
}

// The timings take memory too, and mustn't be what ends the relay.
fn fill_memory(port: net.Port, edit model: Connection) {
  socket = net.connect("127.0.0.1", port)
  var rig = Rig.start(socket, "start position=0 low=0 high=9 speed=9 rate=1 step=1 guess=0 accel=9")
  _ = ask(edit model, "join")
  var steps = 0, behind = 0
  loop {
    model.send("step {steps + 1} {(steps + 1) % 2}\n")
    while not client.has_input(edit model) and rig.tick() != "arrive" {}
    reply = read_line(edit model)
    if reply == "error out_of_memory" { break }
    behind += reply.cut_last('=').1?.to_int() else panic("no force")
    steps += 1
  }

  Log.line("the run got {steps} steps")
  if steps < 120_000 { panic("steps were refused with memory to spare") }
  if rig.tick() != "hold" { panic("the rig didn't hold") }
  totals = "report {rig.run} steps={steps} guesses=0 worst_error=0 behind={behind}"
  if ask(edit model, "report") != totals { panic("the report has the wrong totals") }
}

fn main() {
  client.with_relay([exec.EnvVar { name: "STET_MEMORY", value: "16M" }], port => {
    socket = net.connect("127.0.0.1", port)
    var model = sign_in(socket, "model")
    cross_the_longest_travel(port, edit model)
    fill_memory(port, edit model)
  })
}

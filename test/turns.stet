// Checks that the built relay answers the rig while it does long work for someone else. Work takes
// no time in a simulation. This counts ticks and doesn't time them, so that it suits a slow
// machine.
import net
import server/listener { Connection }
import ./helpers/client { Rig, ask, read_line, sign_in }

// Each job has this many parts, and the rig should get a turn after each. If it only gets one when
// the job has run for a millisecond, it gets far fewer than `min_ticks`.
const parts = 1000
const min_ticks = parts / 10

const steps_per_page = 64

fn take_late_steps(edit rig: Rig, edit model: Connection, first: Int, last: Int) {
  for step in first..=last {
    model.send("step {step} 0\n")
    while rig.tick() != "arrive" {}
    if not read_line(edit model).starts_with("force {step} ") { panic("no force") }
    _ = rig.tick()
  }
}

// Ticks as fast as it can until `caller` has had the answers to `count` copies of a command.
fn expect_turns(edit rig: Rig, edit caller: Connection, command: Str, count: Size) {
  first_tick = rig.ticks
  caller.send("{command}\n".repeat(count))
  var answers = 0
  while answers < count {
    if not client.has_input(edit caller) {
      _ = rig.tick()
    } else if not read_line(edit caller).starts_with("guess ") {
      answers += 1
    }
  }

  Log.line("{rig.ticks - first_tick} ticks during {count} of {command}")
  if rig.ticks - first_tick < min_ticks { panic("the rig was kept waiting") }
}

fn play(port: net.Port) {
  [a, b, c] = List.filled_by(3, _ => net.connect("127.0.0.1", port)) else panic("there are three")
  var rig = Rig.start(a), model = sign_in(b, "model"), observer = sign_in(c, "ann")
  _ = ask(edit model, "join")

  // Any command is long work if many are sent at once.
  take_late_steps(edit rig, edit model, 1, 1)
  for command in ["join", "join {rig.run}", "step 1 0", "step 9 0", "report", "report 0"] {
    expect_turns(edit rig, edit model, command, parts)
    if command.starts_with("report") { expect_turns(edit rig, edit observer, command, parts) }
  }

  take_late_steps(edit rig, edit model, 2, parts * steps_per_page)
  expect_turns(edit rig, edit model, "report", 1)
  expect_turns(edit rig, edit observer, "report", 1)
}

fn main() { client.with_relay([], port => play(port)) }

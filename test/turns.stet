// Checks that the built relay answers the rig while it does long work for someone else. Work takes
// no time in a simulation. This counts ticks and doesn't time them, so that it suits a slow
// machine.
import net
import ./helpers/client { Client, Rig }
import ./helpers/relay

// Each job has this many parts, and the rig should get a turn after each. If it only gets one when
// the job has run for a millisecond, it gets far fewer than `min_ticks`.
const parts = 1000
const min_ticks = parts / 10

const steps_per_page = 64

fn take_late_steps(edit rig: Rig, edit model: Client, first: Int, last: Int) {
  for step in first..=last {
    reply = rig.take_step(edit model, "step {step} 0")
    rig.expect_force(step, reply)
    _ = rig.tick()
  }
}

// Ticks as fast as it can until `caller` has had the answers to `count` copies of a command.
fn expect_turns(edit rig: Rig, edit caller: Client, command: Str, count: Size) {
  first_tick = rig.ticks
  caller.send("{command}\n".repeat(count))
  var answers = 0
  while answers < count {
    if not caller.has_input() {
      _ = rig.tick()
    } else if not caller.read_line().starts_with("guess ") {
      answers += 1
    }
  }

  Log.line("{rig.ticks - first_tick} ticks during {count} of {command}")
  if rig.ticks - first_tick < min_ticks { panic("the rig was kept waiting") }
}

fn play(port: net.Port) {
  var rig = Rig.start(port)
  var model = Client.model_for(port, rig), observer = Client.sign_in(port, "ann")

  // Any command is long work if many are sent at once.
  take_late_steps(edit rig, edit model, 1, 1)
  for command in ["join", "join {rig.run}", "step 1 0", "step 9 0", "report", "report 0"] {
    expect_turns(edit rig, edit model, command, parts)
    if command.starts_with("report") { expect_turns(edit rig, edit observer, command, parts) }
  }

  take_late_steps(edit rig, edit model, 2, parts * steps_per_page)
  expect_turns(edit rig, edit model, "report", 1)
  expect_turns(edit rig, edit observer, "report", 1)
}

fn main() { relay.with_relay(port => play(port)) }

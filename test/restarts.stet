// Kills the built relay and starts it again at once, to check that its run IDs don't repeat. A
// simulation can't show that, since it makes up all that differs from one start to the next.
import exec
import ./helpers/client { Rig }
import ./helpers/relay

fn main() {
  var given = Set<Int>()
  for _ in 0..20 {
    (process, port) = relay.start()
    var latest: Int? = none
    for _ in 0..20 {
      var rig = Rig.start(port)
      if not given.add(rig.run) { panic("an ID was given twice") }
      if rig.run < 1 or "{rig.run}".size > 15 { panic("an ID is out of range") }
      if latest is some(id) and rig.run != id + 1 { panic("the IDs don't count up by one") }
      latest = rig.run
      rig.end_run()
    }

    if exec.stop(process, :kill, 10s) is not :killed(_) { panic("the relay wasn't killed") }
  }
}

// The state that all connections share. It's edited in place, since a draft for each tick would be
// slow, and so a panic here would end the whole relay.
must only panic explicitly

import ./actuator { Actuator, Position }
import ./motion { Mode, Pace }
import ./run { Force, RigFault, Run }

pub shared port Shared = Lab { start, end, tick, measure }

pub type RunId = Int

pub type LabRefusal = rig_busy | run_ended

pub type Lab {
  live: Run? = none,     // the run of the rig that's connected
  latest_id: RunId = 0,  // which is the live run's, if there is one
}

pub fn new() -> Lab { Lab {} }

pub fn Lab.start(edit self, actuator: Actuator, pace: Pace) -> RunId fails LabRefusal {
  // A second rig can't take over from the first.
  claim if old @live is not none { fails and identical(self, old self) }

  if @live is not none { fail LabRefusal.rig_busy }
  @latest_id += 1
  @live = Run(actuator, pace)
  @latest_id
}

pub fn Lab.end(edit self, id: RunId) {
  if id == @latest_id { @live = none }
}

fn Lab.live_run(self, id: RunId) -> edit Run? {
  if id == @latest_id and edit @live is some(run) { run } else { none }
}

pub fn Lab.tick(edit self, id: RunId, number: Size) -> (Position, Mode)
    fails LabRefusal | RigFault {
  edit run = @live_run(id) else fail LabRefusal.run_ended
  run.tick(number)
}

pub fn Lab.measure(edit self, id: RunId, tick: Size, force: Force) fails LabRefusal | RigFault {
  edit run = @live_run(id) else fail LabRefusal.run_ended
  _ = run.measure(tick, force)
}

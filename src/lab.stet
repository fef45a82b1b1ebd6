// The state that all connections share. It's edited in place, since a draft for each tick would be
// slow, and so a panic here would end the whole relay.
must only panic explicitly

import tasks
import server/config
import ./actuator { Actuator, Position }
import ./motion { Mode, Pace }
import ./run { Force, Guess, RigFault, Run, Step, StepRefusal }

// Woken when a run starts or ends, and when a step gets its force.
pub const changed = tasks.Notify.new()

const max_past_runs = 16
const bytes_per_step = 64

pub shared port Shared = Lab {
  start,
  end,
  tick,
  measure,
  briefing,
  request,
  step,
  is_live,
  run_to_report,
  step_count,
  guess,
}

pub type RunId = Int

pub type LabRefusal = rig_busy | run_ended | no_such_run | out_of_memory

// What a model needs to know to take part in a run. `next_step` is the first that has no force.
pub data Briefing { id: RunId, next_step: Int, actuator: Actuator, pace: Pace }

data PastRun { id: RunId, run: Run }

pub type Lab {
  live: Run? = none,         // the run of the rig that's connected
  latest_id: RunId = 0,      // which is the live run's, if there is one
  past: List<PastRun> = [],  // oldest first
}

pub fn new() -> Lab { Lab {} }

pub fn Lab.start(edit self, actuator: Actuator, pace: Pace) -> RunId fails LabRefusal {
  // A second rig can't take over from the first.
  claim if old @live is not none { fails and identical(self, old self) }

  if @live is not none { fail LabRefusal.rig_busy }
  @latest_id += 1
  @live = Run(actuator, pace)
  changed.wake_all()
  @latest_id
}

pub fn Lab.end(edit self, id: RunId) {
  if id != @latest_id { return }
  run = @live.take() else return
  changed.wake_all()

  // A rig that keeps dialing in mustn't push out the runs that have something to show.
  if not run.has_begun() { return }
  if @past.size >= max_past_runs { _ = @past.remove(0) }
  @past.push(PastRun { id, run })
}

pub fn Lab.is_live(self, id: RunId) -> Bool { @live_run(id) is not none }

fn Lab.live_run(self, id: RunId) -> edit Run? {
  if id == @latest_id and edit @live is some(run) { run } else { none }
}

fn Lab.run(self, id: RunId) -> read Run? {
  @live_run(id) else @past.first_where(past => past.id == id)?.run
}

pub fn Lab.tick(edit self, id: RunId, number: Size) -> (Position, Mode)
    fails LabRefusal | RigFault {
  edit run = @live_run(id) else fail LabRefusal.run_ended
  run.tick(number)
}

pub fn Lab.measure(edit self, id: RunId, tick: Size, force: Force) fails LabRefusal | RigFault {
  edit run = @live_run(id) else fail LabRefusal.run_ended
  if run.measure(tick, force) { changed.wake_all() }
}

pub fn Lab.briefing(self) -> Briefing? {
  run = try @live
  Briefing {
    id: @latest_id,
    next_step: run.steps.size + 1,
    actuator: run.motion.actuator,
    pace: run.motion.pace,
  }
}

pub fn Lab.request(edit self, id: RunId, number: Size, target: Int) fails LabRefusal | StepRefusal {
  // A step that was meant for an earlier run never moves the rig.
  claim if id != old @latest_id { fails and identical(self, old self) }

  edit run = @live_run(id) else fail LabRefusal.run_ended

  // A new step may make the list double in size. A repeated one needs no room.
  if number > run.step_count()
      and not config.has_memory_for_growth(2 * bytes_per_step * run.steps.size) {
    fail LabRefusal.out_of_memory
  }

  run.request(number, target)
}

pub fn Lab.step(self, id: RunId, number: Size) -> Step? { (try @run(id)).step(number) }

// The latest run that has any steps, or else the latest run.
pub fn Lab.run_to_report(self) -> RunId {
  if @live is some(run) and run.has_begun() { return @latest_id }
  @past.last()?.id else @latest_id
}

pub fn Lab.step_count(self, id: RunId) -> Size fails LabRefusal {
  (@run(id) else fail LabRefusal.no_such_run).step_count()
}

pub fn Lab.guess(self, id: RunId, number: Size) -> Guess? fails LabRefusal {
  (@run(id) else fail LabRefusal.no_such_run).guess(number)
}

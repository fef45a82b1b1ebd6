// The state that all connections share. It's edited in place, since a draft for each tick would be
// slow, and so a panic here would end the whole relay.
must only panic explicitly

import clock
import tasks
import server/config
import ./actuator { Actuator, ActuatorAtRest, Position }
import ./motion { Mode, Pace, Request }
import ./run { Accepted, Force, Reading, RigFault, Run, StepRefusal }

// Woken when a run starts or ends, and when a step gets its force.
pub const changed = tasks.Notify.new()

const max_past_runs = 16
const bytes_per_step = 64
const bytes_per_timing = 16

// This leaves room for 10^14 runs before an ID has more than 15 digits.
const max_first_id = 900_000_000_000_000

pub shared port Shared = Lab {
  start,
  end,
  tick,
  measure,
  briefing,
  request,
  step,
  is_live,
  run_to_report,
  step_count,
  total_behind,
  guess,
}

pub type RunId = Int

pub type LabRefusal = rig_busy | run_ended | no_such_run | out_of_memory

// What a model needs to know to take part in a run. `next_step` is the first that has no force.
pub data Briefing { id: RunId, next_step: Int, actuator: Actuator, pace: Pace }

data PastRun { id: RunId, run: Run }

pub type Lab {
  live: Run? = none,         // the run of the rig that's connected
  latest_id: RunId,          // which is the live run's, if there is one
  past: List<PastRun> = [],  // oldest first
}
  // No two runs have the same ID.
  claim every past in @past {
    past.id < @latest_id or (past.id == @latest_id and @live is none)
  }
  claim every later in 0..@past.size {
    every earlier in 0..later { @past[earlier].id < @past[later].id }
  }

  // An ID always means the same run, and a run that has ended never changes. `live_run` only lends
  // the run to the other methods.
  claim every method except [live_run] {
    @latest_id >= old @latest_id
      and every past in @past { identical((old self).run_with(past.id), some(past.run)) }
      and if @live is some(run) and @latest_id == old @latest_id {
        old @live is some(earlier) and run.continues(earlier)
      }
  }

  // Only `end` ends a run, and only it and `request` forget one.
  claim every method except [end, live_run] {
    old @live is none or (@live is not none and @latest_id == old @latest_id)
  }
  claim every method except [end, request, live_run] { identical(@past, old @past) }

// The run that was given this ID, if it's still kept. Claims use this to judge `Lab.run`, so it
// mustn't call that.
spec fn Lab.run_with(self, id: RunId) -> Run? {
  if @past.first_where(past => past.id == id) is some(past) { return past.run }
  if id == @latest_id { @live } else { none }
}

// Nothing is saved, so the IDs begin at random to keep clear of those from before a restart.
pub fn new() -> Lab {
  // The first 10^14 IDs are positive, and have at most 15 digits.
  claim result.latest_id >= 0 and result.latest_id + 100_000_000_000_000 <= 999_999_999_999_999

  Lab { latest_id: clock.random_id(max_first_id) }
}

pub fn Lab.start(edit self, actuator: ActuatorAtRest, pace: Pace) -> RunId fails LabRefusal {
  // A second rig can't take over from the first.
  claim if old @live is not none { fails and identical(self, old self) }

  // Otherwise the rig gets a new run, under the next ID, with just what it declared.
  claim if old @live is none {
    succeeds
      and result == @latest_id
      and result == old @latest_id + 1
      and @live is some(run)
      and run.motion.actuator == actuator
      and run.motion.pace == pace
      and run.ticks == 0
      and run.open_step is none
  }

  if @live is not none { fail LabRefusal.rig_busy }
  @latest_id += 1
  @live = Run(actuator, pace)
  changed.wake_all()
  @latest_id
}

pub fn Lab.end(edit self, id: RunId) {
  claim if id == old @latest_id { @live is none } else { identical(self, old self) }

  // A run that had a step is kept, for its last force and its report.
  claim if id == old @latest_id and old @live is some(run) and run.step_count() > 0 {
    identical(@run_with(id), some(run))
  }

  if id != @latest_id { return }
  run = @live.take() else return
  changed.wake_all()

  // A rig that keeps dialing in mustn't push out the runs that have something to show.
  if not run.has_begun() { return }
  if @past.size >= max_past_runs { _ = @past.remove(0) }
  @past.push(PastRun { id, run })
}

pub fn Lab.is_live(self, id: RunId) -> Bool {
  claim result == (id == @latest_id and @live is not none)

  @live_run(id) is not none
}

fn Lab.live_run(self, id: RunId) -> edit Run? {
  if id == @latest_id and edit @live is some(run) { run } else { none }
}

fn Lab.run(self, id: RunId) -> read Run? {
  @live_run(id) else @past.first_where(past => past.id == id)?.run
}

pub fn Lab.tick(edit self, id: RunId, number: Size) -> (Position, Mode)
    fails LabRefusal | RigFault {
  claim never panics
  claim succeeds == (id == @latest_id and old @live is some(run) and number == run.ticks + 1)
  claim if fails { identical(self, old self) }

  // The answer is the target that the run recorded, so all that's proved of a Run holds for it.
  claim if succeeds {
    old @live is some(earlier)
      and @live is some(run)
      and run.targets == earlier.targets + [result.0]
      and run.modes == earlier.modes + [result.1]
  }

  // It's inside the rig's travel, and within its speed.
  claim if succeeds and old @live is some(run) {
    rig = run.motion.actuator
    rig.limits.low <= result.0 <= rig.limits.high
      and (result.0 - rig.position).abs() <= rig.limits.max_per_tick
  }

  edit run = @live_run(id) else fail LabRefusal.run_ended
  run.tick(number)
}

pub fn Lab.measure(edit self, id: RunId, tick: Size, force: Force) fails LabRefusal | RigFault {
  claim never panics
  claim succeeds
    == (id == @latest_id
      and old @live is some(run)
      and tick == run.measured_ticks + 1
      and tick <= run.ticks)
  claim if succeeds {
    old @live is some(earlier)
      and @live is some(run)
      and run.forces == earlier.forces + [force]
      and run.ticks == earlier.ticks
  } else {
    identical(self, old self)
  }

  edit run = @live_run(id) else fail LabRefusal.run_ended
  if run.measure(tick, force) { changed.wake_all() }
}

// Describes the run that's wanted, or else the live one.
pub fn Lab.briefing(self, wanted: RunId?) -> Briefing? {
  claim match if wanted is some(id) { @run_with(id) } else { @live } {
    some(run) => result is some(briefing)
      and briefing.id == (wanted else @latest_id)
      and briefing.next_step == run.steps.size + 1
      and briefing.actuator == run.motion.actuator
      and briefing.pace == run.motion.pace
    none => result is none
  }

  if wanted is none and @live is none { return none }
  id = wanted else @latest_id
  run = try @run(id)
  Briefing {
    id,
    next_step: run.steps.size + 1,
    actuator: run.motion.actuator,
    pace: run.motion.pace,
  }
}

pub fn Lab.request(edit self, id: RunId, number: Size, request: Request)
    fails LabRefusal | StepRefusal {
  claim never panics

  // A repeated step is accepted for as long as its run is kept, however short memory is. Nothing
  // but a lack of memory refuses the live run's next step, if it's inside the travel. Any other
  // step is refused and changes nothing, so one that was meant for an earlier run never moves the
  // rig.
  claim if (old self).run_with(id) is some(run) and run.request_of(number) == request {
    succeeds and identical(self, old self)
  } else if id == old @latest_id
      and old @live is some(run)
      and run.open_step is none
      and number == run.steps.size + 1
      and run.motion.actuator.limits.is_in_travel(request.target) {
    if succeeds {
      @live is some(later)
        and later.request_of(number) == request
        and later.ticks == run.ticks
        and later.measured_ticks == run.measured_ticks
    } else {
      fails :out_of_memory
    }
  } else {
    fails and not (fails :out_of_memory) and identical(self, old self)
  }

  // A step is never refused for memory while an ended run is kept.
  claim if fails :out_of_memory {
    last config.has_memory_for_growth returned false
      and @past.is_empty()
      and identical(@live, old @live)
  }

  // Runs are forgotten whole and oldest first, and just one for each time that memory was short.
  claim identical(@past[..], (old @past).last_items(@past.size))
  claim old @past.size - @past.size
    <= config.has_memory_for_growth.calls.count(call => call.result == false)

  if @run(id)?.request_of(number) == request { return }
  if @live_run(id) is some(run) and run.can_add_step(number, request) {
    bytes = run.steps.bytes_to_push(bytes_per_step)
      + if run.keeps_time() { run.timings.bytes_to_push(bytes_per_timing) } else { 0 }
    make_room(edit @past, bytes)
  }

  edit run = @live_run(id) else fail LabRefusal.run_ended
  run.request(number, request)
}

// Forgets the oldest runs until that many more bytes fit.
fn make_room(edit past: List<PastRun>, bytes: Int) {
  while not config.has_memory_for_growth(bytes) {
    if past.is_empty() { fail LabRefusal.out_of_memory }
    _ = past.remove(0)
  }
}

pub fn Lab.step(self, id: RunId, number: Size) -> Reading? {
  // A force comes from the run that was asked for, whatever has started since.
  claim if @run_with(id) is some(run) {
    result?.step == run.steps.get(number - 1) and result?.timing == run.timings.get(number - 1)
  } else {
    result is none
  }

  (try @run(id)).reading(number)
}

// The latest run that has any steps, or else the latest run.
pub fn Lab.run_to_report(self) -> RunId {
  if @live is some(run) and run.has_begun() { return @latest_id }
  @past.last()?.id else @latest_id
}

pub fn Lab.step_count(self, id: RunId) -> Size fails LabRefusal {
  claim if @run_with(id) is some(run) {
    succeeds and result == run.step_count()
  } else {
    fails :no_such_run
  }

  (@run(id) else fail LabRefusal.no_such_run).step_count()
}

// Returns none if the run doesn't keep time.
pub fn Lab.total_behind(self, id: RunId) -> Size? fails LabRefusal {
  claim if @run_with(id) is some(run) {
    succeeds and match result {
      some(total) => run.keeps_time() and total == run.timings.items.sum(timing => timing.behind)
      none => not run.keeps_time()
    }
  } else {
    fails :no_such_run
  }

  run = @run(id) else fail LabRefusal.no_such_run
  if run.keeps_time() { run.total_behind } else { none }
}

pub fn Lab.guess(self, id: RunId, number: Size) -> Accepted? fails LabRefusal {
  claim if @run_with(id) is some(run) {
    succeeds and result == run.guess(number)
  } else {
    fails :no_such_run
  }

  (@run(id) else fail LabRefusal.no_such_run).guess(number)
}

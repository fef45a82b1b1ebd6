import ./actuator { Limits }
import ./motion { pass_at }

const limits = Limits { low: -5000, high: 8000, max_per_tick: 500 }

// Starts a run, and takes its first step.
fn Lab.start_with_force(edit self, force: Force) -> RunId {
  rig = Actuator.at(0, limits) else panic("0 is outside")
  id = @start(rig, Pace { step_ticks: 1, guess_ticks: 0 })
  @request(id, 1, pass_at(0))
  expect @tick(id, 1) == (0, :arrive)
  @measure(id, 1, force)
  id
}

test "a step's force comes from its own run, whatever has started since" {
  var lab = new()
  first = lab.start_with_force(10)
  lab.end(first)
  lab.end(lab.start_with_force(20))
  expect lab.start_with_force(30) == first + 2
  for index, force in [10, 20, 30] { expect lab.step(first + index, 1)?.step.force == force }
  for id in [first - 1, first + 3] { expect lab.step(id, 1) is none }
}

test "an earlier run's rig can't tick, measure or end the live one" {
  var lab = new()
  earlier = lab.start_with_force(10)
  lab.end(earlier)
  live = lab.start_with_force(20)
  _ = lab.tick(live, 2)
  expect lab.tick(earlier, 3) fails :run_ended
  expect lab.measure(earlier, 2, 0) fails :run_ended
  lab.end(earlier)
  expect lab.is_live(live)
}

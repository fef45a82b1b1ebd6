# Notes

## Open questions
None.

## Rules that must always hold
1. The rig is never sent a target outside the travel that it declared.
2. The rig is never asked to move faster than the speed that it declared.
3. The rig gets a target for every tick, whatever the model does, and even while old runs are forgotten.
4. The model gets exactly one force for each step, measured when the rig was commanded to that step's target.
5. Guessing stops after the allowed number of ticks, and the rig then stands still until the model answers.
6. The report names every step that was guessed, and no other, and says how far off each guess was.
7. A step that's accepted is reached, if the rig keeps ticking.
8. A step from a model that joined an earlier run never moves the rig, even across a restart.
9. A live step is never refused for memory while an ended run is kept.
10. The live run loses no force and no line of its report while old runs are forgotten.
11. A rig that declares `accel` is never asked for more, whatever the model sends and however late. That never costs it any of the rules above.
12. With `accel`, no step arrives before it's due, and `stride` and `behind` agree with the targets that the rig was sent.
13. Once a stop has arrived, the rig's target doesn't change until the model sends another step.
14. A late step's force is measured at the model's speed and in its direction, where the rig's limits allow.
15. No stranger or observer can end the live run, or keep out a rig or a model that keeps dialing.

## Other rules

### Motion
- The rig holds until the first step.
- To pass a target at the curve's velocity, the rig may turn back before it arrives, with or without `accel`. If a guess has stopped near the target or beyond it, the rig backs up for a run at it. A model that jumps and then stands still is overshot, inside the travel, unless the jump is a stop.
- A guess follows its parabola for one step at most, and then a straight line. Without `accel`, it takes at least a step to turn round from the top speed, however sharp the parabola. Near an end of the travel it slows early. With `accel`, that waits until the step is due, unless the limit demands it or the parabola's next target is outside the travel.
- Without `accel`, a step that doesn't carry on from a close guess takes the rest of the step or as many ticks as were guessed, whichever is more, and longer if the declared speed demands it. Lost time isn't made up, and nor is any that's spent holding, since that would drive the damper well above the model's speed. So with `step=10 guess=2`, a step that's 5 ticks late arrives 3 ticks behind schedule, or more if it needs a run-up.
- Without `accel`, on a rig whose top speed is a few nanometers a tick, rounding can keep a close guess from carrying on.
- With `accel`, held ticks count toward a step as guessed ones do, and a rig that's behind uses all of its limit. So it may go well above the model's speed between targets, and after a stall a high limit means a sharp move, even on a gentle curve.

### Steps and reports
- Several connections may sign in as the model. The first target that's accepted for a step stands.
- If the rig is lost before a step is measured, the model gets `error run_ended` in place of the force. That step is still in the report if it was guessed.
- A plain `report` is about the latest run that's kept and has a step. A report's `behind` covers the steps that had a force when it was asked for.
- Nothing is saved, so no report outlives the relay.

### Connections and memory
- A model that closes its sending side counts as gone.
- The rig's and the model's connections take places too, and are never made to give them up. So a model that leaves connections open can fill the relay.
- When the live run has nearly filled the memory alone, its new steps are refused, and the rig slows to a hold.
- Memory comes back in blocks that short runs share, so one step may cost several runs of a few hundred steps each.

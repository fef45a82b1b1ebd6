# Notes

## Rules that must always hold
1. The rig is never sent a target outside the travel that it declared.
2. The rig is never asked to move faster than the speed that it declared.
3. The rig gets a target for every tick, whatever the model does.
4. The model gets exactly one force for each step, measured when the rig was commanded to that step's target.
5. Guessing stops after the allowed number of ticks, and the rig then stands still until the model answers.
6. The report names every step that was guessed, and no other, and says how far off each guess was.
7. A step that's accepted is reached, if the rig keeps ticking.
8. A step from a model that joined an earlier run never moves the rig, even across a restart.
9. A live step is never refused for memory while an ended run is kept.
10. The live run loses no force and no line of its report, and its rig gets every tick's target, while old runs are forgotten.

## Other rules
- The rig allows the number of guessed ticks, when it declares its travel and speed. The ticks spent slowing down count toward that number.
- A target outside the travel is refused, never clipped, and the model may send another under the same number.
- A step that can't be reached in time at the declared speed takes more ticks, which the model can see from the tick that comes with each force.
- The rig doesn't catch up after a hold, since that would drive the damper well above the model's speed. So with `step=10 guess=2`, a step that's 5 ticks late arrives 3 ticks behind schedule.
- The rig declares no limit on acceleration. Changes of speed are spread over part of a step.
- The rig may turn back before it arrives. A damper's force depends on its speed, so the rig passes each target at the velocity of the model's curve. If a guess has stopped near the target or beyond it, the rig backs up for a run at it. A model that jumps and then stands still is overshot, inside the travel.
- A guess has no limit on distance but the travel and the speed. With `step=10`, after one step of 1 mm from rest, the rig holds at 2.4 mm with `guess=10`, and at 19 mm with `guess=100`. A model can't say that it has finished, so this happens after its last step too, and isn't reported.
- Up to half a step of guessed ticks count toward the step, so it still arrives on schedule. After a longer guess, it takes as many ticks to blend back as were guessed. That lost time isn't made up, and nor is any that's spent holding.
- A guess follows its parabola for one step at most, and then a straight line. However sharp the parabola, it takes at least a step to turn round from the top speed. Near an end of the travel it slows early.
- With `guess=0` there's no time to slow down, so the rig stops dead when the model is late.
- The rig holds until the first step, which is never late.
- If the rig is lost before a step is measured, the model gets `error run_ended` in place of the force. That step is still in the report if it was guessed. Guesses after the model's last step belong to no step, and aren't reported.
- A rig or an observer that's silent for 60 seconds is dropped. A model may be silent for any time, but one that closes its sending side counts as gone.
- Several connections may sign in as the model. The first target that's accepted for a step stands.
- Reports, `join ID` and repeated steps cover the live run and the last 16 that had a step, less any that were forgotten to make room. A plain `report` is about the latest of those that has a step.
- Nothing is saved, so no report outlives the relay. The model gets each step's figures with its force.
- The steps of all those runs share the relay's memory. When the live run has nearly filled it alone, new steps are refused and the rig slows to a hold.
- Memory comes back in blocks that short runs share, so one step may cost several runs of a few hundred steps each.

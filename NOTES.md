# Notes

## Open questions
- **Who allows the number of guessed ticks?** The rig does, when it declares its travel and speed, since it's the one that a bad guess can damage. The ticks spent slowing down count toward that number.
- **What if the model asks for a target outside the travel?** The step is refused, and the model may send another target under the same number. Clipping it would return a force that was measured somewhere else.
- **What if a target can't be reached in time at the declared speed?** The step takes more ticks, and the model is told how many. A damper's force depends on its speed, so the institute may prefer a refusal.
- **Does the rig have a limit on acceleration?** SPEC.md names none, so none is declared. Changes of speed are spread over part of a step.
- **Must a report outlive the relay?** It's taken not to. Nothing is saved, but the model gets each step's figures with its force.

## Rules that must always hold
1. The rig is never sent a target outside the travel that it declared.
2. The rig is never asked to move faster than the speed that it declared.
3. The rig gets a target for every tick, whatever the model does.
4. The model gets exactly one force for each step, measured when the rig was commanded to that step's target.
5. Guessing stops after the allowed number of ticks, and the rig then stands still until the model answers.
6. The report names every step that was guessed, and no other, and says how far off each guess was.

## Other rules

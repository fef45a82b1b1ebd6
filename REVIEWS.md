# Reviews

## 2027-01-08, after `stop` was added (4c6ff37)

One bug, which isn't in `stop`. The *large rig* below sends `start position=0 low=-100000000 high=100000000 speed=500000000 rate=1000 step=10 guess=10`. Its *ramp* is ten steps of 1 mm, each on time.

### Bug: with an old report filling memory, a stranger's idle connections end the live run

**Input.**
1. Start the built relay with `STET_MEMORY=16M`.
2. Play 160,000 steps on the large rig, with `step=1 guess=4` and step k at 10 × k. None is refused. Hang up the rig.
3. Start a new run on the large rig, send `step 1 1000 stop` and get its force.
4. Open a TCP connection, send nothing on it and leave it open. Send the rig's next tick and force. Repeat, 2 ms apart.

**The right answer.** Every tick gets `target N 1000 hold`. By rule 3 in NOTES.md the rig gets a target for every tick, and someone with no token shouldn't be able to end a test. The live run has one step, and the memory is held by an ended run, which README.md says is forgotten when the live one is short. With the old run at 120,000 steps or fewer, the rig was unharmed by 1,500 such connections.

**What it did.** At the 253rd connection, in three tries of three, the rig's connection was reset, with no target and no `end` line. The log said `task stopped: Memory`. The model's next step got `error run_ended`, and `join ID` showed that the old run was still kept.

The same happened:
- with the connections 50 ms apart (at the 337th), and with observers who sign in (253rd)
- with an old run of 140,000 steps (371st), and with the live run filling memory itself (617th)
- with `STET_MEMORY=256M` and an old run of 2,560,000 steps (6,573rd)

It didn't happen in one try at 64M, with 640,000 steps and 5,000 connections. It takes both nearly full memory and many connections, so a relay that has a whole machine's memory is unlikely to meet it.

### For the owner to decide

These are as README.md or NOTES.md describes them, and inside the rig's declared limits. But each could hurt a damper or a test.

1. **A stop can be overshot, and no reply says so.** That's the kind of motion that `stop` was meant to end. Should an overshoot be reported, or avoided at the cost of time?
   - With `accel=1000000000` and `guess=100`, a ramp whose last step is a stop at 10 mm swings out to 13.96 mm. The rig passes 9 mm too fast to brake, since it can't know that a stop is next. The report says `guesses=0 worst_error=0 behind=436`.
   - With `accel=1000000000000`, a stop 0.25 mm beyond the ramp's end is overshot by 0.038 mm, though that limit lets the rig stand still in one tick.
   - Without `accel`, a stop at the target just reached is overshot by 0.165 mm after the ramp, and by 0.825 mm after a jump to 10 mm.
2. **A model that dies can't send its stop.** After one step of 1 mm, the rig holds at 2.4 mm with `guess=10`, at 19.25 mm with `guess=100`, and at the end of its travel, 100 mm, with `guess=1000`. The report says `guesses=0`. Should it show guesses that no step followed?
3. **A stop is refused for memory like any other step.** So a run that fills memory can't end with one, and ends in a guess that isn't reported. Should there be room for a last stop?
4. **With a high `accel`, a late stop is a jolt.** With `accel=1000000000000`, if the ramp's last step is a stop and 30 ticks late, the strides are 0, 250,004 and 0. That's from rest to 2.5 times the model's speed, and back, in two ticks.
5. **Without `accel`, the rig can stop dead.** With `step=1`, a ramp of 100,000 a tick arrives at its stop at that speed, so the force isn't measured at rest. With `step=2` it arrives at 75,000. With `guess=0` and a late model, a stride of 400,000 is followed by 0.

### What was tried, and found right

All of it was through the built relay, over TCP.

- 24,000 random runs, with 156,000 steps and 3.8 million ticks: with and without `accel`, with stops, late steps and targets at the ends of travels from 1 nm to 200 m. A separate checker judged the limits, modes, figures, reports, smoothness and the bound on a step's ticks. A holding rig always went straight to a stop, and all that followed a run's first stop matched a new run from there.
- 19,784 stops with `accel` on small travels. Each arrived at the earliest tick that a search of all paths allows, and none before it was due.
- A million-tick stop across 200 m, without `accel` and with its least and greatest values. Each took about 4 s.
- Lines cut short by a hang-up, CRLF, tabs, signs, huge numbers, and lines of 512 and 513 bytes.
- Two models on one stop, repeats before and after the rig hung up, a late force, queued steps, and a model that hung up and came back.
- Wrong tokens and roles, a second rig, a pause of 70 s, a silent rig, a shutdown during a step, and a restart.

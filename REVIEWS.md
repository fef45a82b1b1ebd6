# Reviews

## 2027-01-08, after `stop` was added (4c6ff37)

One bug, which isn't in `stop`. The *large rig* below sends `start position=0 low=-100000000 high=100000000 speed=500000000 rate=1000 step=10 guess=10`. Its *ramp* is ten steps of 1 mm, each on time.

### Bug: with an old report filling memory, a stranger's idle connections end the live run

**Input.**
1. Start the built relay with `STET_MEMORY=16M`.
2. Play 160,000 steps on the large rig, with `step=1 guess=4` and step k at 10 × k. None is refused. Hang up the rig.
3. Start a new run on the large rig, send `step 1 1000 stop` and get its force.
4. Open a TCP connection, send nothing on it and leave it open. Send the rig's next tick and force. Repeat, 2 ms apart.

**The right answer.** Every tick gets `target N 1000 hold`. By rule 3 in NOTES.md the rig gets a target for every tick, and someone with no token shouldn't be able to end a test. The live run has one step, and the memory is held by an ended run, which README.md says is forgotten when the live one is short. With the old run at 120,000 steps or fewer, the rig was unharmed by 1,500 such connections.

**What it did.** At the 253rd connection, in three tries of three, the rig's connection was reset, with no target and no `end` line. The log said `task stopped: Memory`. The model's next step got `error run_ended`, and `join ID` showed that the old run was still kept.

The same happened:
- with the connections 50 ms apart (at the 337th), and with observers who sign in (253rd)
- with an old run of 140,000 steps (371st), and with the live run filling memory itself (617th)
- with `STET_MEMORY=256M` and an old run of 2,560,000 steps (6,573rd)

It didn't happen in one try at 64M, with 640,000 steps and 5,000 connections. It takes both nearly full memory and many connections, so a relay that has a whole machine's memory is unlikely to meet it.

### For the owner to decide

These are as README.md or NOTES.md describes them, and inside the rig's declared limits. But each could hurt a damper or a test.

1. **A stop can be overshot, and no reply says so.** That's the kind of motion that `stop` was meant to end. Should an overshoot be reported, or avoided at the cost of time?
   - With `accel=1000000000` and `guess=100`, a ramp whose last step is a stop at 10 mm swings out to 13.96 mm. The rig passes 9 mm too fast to brake, since it can't know that a stop is next. The report says `guesses=0 worst_error=0 behind=436`.
   - With `accel=1000000000000`, a stop 0.25 mm beyond the ramp's end is overshot by 0.038 mm, though that limit lets the rig stand still in one tick.
   - Without `accel`, a stop at the target just reached is overshot by 0.165 mm after the ramp, and by 0.825 mm after a jump to 10 mm.
2. **A model that dies can't send its stop.** After one step of 1 mm, the rig holds at 2.4 mm with `guess=10`, at 19.25 mm with `guess=100`, and at the end of its travel, 100 mm, with `guess=1000`. The report says `guesses=0`. Should it show guesses that no step followed?
3. **A stop is refused for memory like any other step.** So a run that fills memory can't end with one, and ends in a guess that isn't reported. Should there be room for a last stop?
4. **With a high `accel`, a late stop is a jolt.** With `accel=1000000000000`, if the ramp's last step is a stop and 30 ticks late, the strides are 0, 250,004 and 0. That's from rest to 2.5 times the model's speed, and back, in two ticks.
5. **Without `accel`, the rig can stop dead.** With `step=1`, a ramp of 100,000 a tick arrives at its stop at that speed, so the force isn't measured at rest. With `step=2` it arrives at 75,000. With `guess=0` and a late model, a stride of 400,000 is followed by 0.

### What was tried, and found right

All of it was through the built relay, over TCP.

- 24,000 random runs, with 156,000 steps and 3.8 million ticks: with and without `accel`, with stops, late steps and targets at the ends of travels from 1 nm to 200 m. A separate checker judged the limits, modes, figures, reports, smoothness and the bound on a step's ticks. A holding rig always went straight to a stop, and all that followed a run's first stop matched a new run from there.
- 19,784 stops with `accel` on small travels. Each arrived at the earliest tick that a search of all paths allows, and none before it was due.
- A million-tick stop across 200 m, without `accel` and with its least and greatest values. Each took about 4 s.
- Lines cut short by a hang-up, CRLF, tabs, signs, huge numbers, and lines of 512 and 513 bytes.
- Two models on one stop, repeats before and after the rig hung up, a late force, queued steps, and a model that hung up and came back.
- Wrong tokens and roles, a second rig, a pause of 70 s, a silent rig, a shutdown during a step, and a restart.

## 2027-01-08, a second look at the same code (70b2aac)

Three bugs. The second is a wider case of the one above, which is still open. The large rig is as above, apart from the fields that are given. The rig answers each tick at once, and a step is *late by N* if it comes N ticks after the last one arrived.

### Bug 1: with `step=1` and no `accel`, a late step's force is measured while the rig moves the wrong way

**Input.** The large rig, with `step=1 guess=10`. Step k's target is k × 100,000. Steps 1 to 5 are on time, and step 6 is late by 3.

**The right answer.** Step 6 arrives moving up, at about 100,000 a tick. NOTES.md says that a damper's force depends on its speed, so the rig passes each target but a stop's at the curve's velocity, and backs up for a run at it if a guess has gone beyond. README.md excuses a small `step` from smoothness, but not from that. With `accel=1000000000000` and `guess=4`, and late by 4, the rig does back up to 500,000, and arrives with a stride of 100,000.

**What it did.** Ticks 6 to 11 got `600000 extend`, `700000 extend`, `800000 extend`, `750000 move`, `650000 move` and `600000 arrive`. So the stride was −50,000, and a viscous damper's force would have the wrong sign. The force line ended `guessed=3 held=0 error=0 gap=200000`, and the report said `worst_error=0`. Without `accel`, no reply gives the stride.

- With `guess=2`, and late by 2, the stride was −12,500.
- On a 20 mm, 1 Hz sway with `step=1 guess=2` and every tenth step late by 2, all 90 late steps away from the peaks arrived backward.
- With `step=2 guess=10`, and late by 2 or 3, the same ramp of 100,000 a tick arrived standing still. With `step=3`, and late by 3, it had a third of its speed. With `step=10` it had 81% or more in every try.

### Bug 2: a stranger can end the live run, or erase a report, with memory far from full

README.md and the review above say that this takes nearly full memory. 16 MB holds about 164,000 steps.

**Input.** Follow the first three steps of the bug above, with an old run of 80,000 steps. Then open connections 2 ms apart, with a tick after each. On each, send 60,000 bytes of `x` with no newline, and leave it open.

**The right answer.** Each stranger gets `end bad_line`, and the rig gets every tick's target (rule 3).

**What it did.** At the 355th connection, in three tries of three, both the rig's and the model's connections were reset, with no `end` line.

- The rig was also cut off with an old run of 60,000 steps (403rd), at 64M with 320,000 (1,522nd), by a wrong token followed by those bytes (354th), and by observers who ask for the old report and don't read it (361st).
- It survived with 40,000 steps or fewer, and with no `STET_MEMORY`, no old run and 5,000 connections.
- **A report is lost too.** Take an old run of 120,000 steps and connections that send nothing, and have the model send a step after each. At the 337th or 338th, in three tries of three, `join ID` of the old run got `error no_such_run`. The live run had under 340 steps, so it was someone with no token who cost the lab its report.

### Bug 3, a small one: with `accel`, an overdue step leaves the curve's velocity to save one tick

**Input.** The large rig, with `accel=1000000000000`. Send five steps of 1 mm on time, and then `step 6 5830000`, late by 30.

**The right answer.** It arrives two ticks later, at tick 82, with the curve's `stride=75350`. README.md allows another stride only if that makes the step arrive when it's due, or *more than* halves its ticks. This step is overdue either way, and one tick is just half of two.

**What it did.** It arrived at tick 81, with `stride=80004 behind=21`, which is 6% off. About 2% of random steps on small travels did the same, always taking one tick in place of two. The stride stayed within the tolerance, and is reported.

### For the owner to decide

1. **A model that's steadily a little late shakes the damper.** NOTES.md says that the rig may turn back, but it can do so at every step, and no reply counts that. In three cycles of a 20 mm, 1 Hz sway the model turns 6 times. With `step=10 guess=20`, and each step late by 8, the rig turned 592 times, though every step came before it was due. With `accel=10000000000` that run was right, but late by 10 it turned 592 times too, and took 42 ticks a step. Should a report count these turns?
2. **Many reports at once make the rig late.** A rig ticked at 1 kHz while observers kept asking for a report of 200,000 guesses. With up to 16 of them, at most 1% of ticks took over 1 ms. With 64 that was 6%, and with 256 it was all of them, typically 3.6 ms and at worst 42 ms. Should reports wait in line?

### What was tried, and found right

All of it was through the built relay, over TCP.

- Runs of 8.5 million steps, with and without `accel`. Every force was its step's, the slowest tick took 6 ms, and a report took 15 s.
- 126,000 random steps that aren't stops, with `accel`, against a search of all paths. Apart from bug 3, and three where the curve's place was a tie in rounding, each had the stride and the tick that README.md promises.
- README.md's advice on `guess`, on its own sway, and that sway with targets rounded to 10 nm and 1 µm.
- 30,000 steps queued at once, and 50 models racing with different targets for each of 200 steps.
- 3,000 runs whose rig hung up straight after the last force and dialed in again. No force was lost, no rig was refused, and just the last 16 runs were kept.
- A rig that froze during a move, and a relay that was itself frozen for 65 s.

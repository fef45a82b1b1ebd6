// Shutdowns, and what a restart must not confuse.
import server/scenarios { checkpoint, close, kill, send_sigterm, start }
import ../main { with_relay }
import ./bench { Rig, join_model, last_words, login, send }

with scenarios

type Stop = kill | power_loss | shutdown

type FewRuns = Int where 1 <= it <= 4

type Starts = List<(FewRuns, Stop)> where 2 <= it.size <= 5

test "a shutdown doesn't wait for an idle client" {
  with_relay(() => {
    expect send("a", "") == ""
    since = checkpoint()
    send_sigterm()
    expect since.exit_codes() == [0]
    expect checkpoint().at - since.at < 1000
  })
}

test "a shutdown tells the rig and a waiting model" {
  with_relay(() => {
    Rig.start()
    join_model()
    _ = send("model", "step 1 160\n")
    since = checkpoint()
    send_sigterm()
    expect since.exit_codes() == [0]
    for name in ["rig", "model"] { expect last_words(name, "") == "end shutdown\n" }
  })
}

test "a shutdown tells a rig that's partway through a line" {
  with_relay(() => {
    Rig.start()
    expect send("rig", "tic") == ""
    send_sigterm()
    expect last_words("rig", "") == "end shutdown\n"
  })
}

test "after a restart, a model from before it can't move the new rig" {
  line = "start position=0 low=-5000 high=5000 speed=500000 rate=1000 step=1 guess=0\n"
  with_relay(() => {
    earlier = Rig.start(line).run
    join_model()
    expect send("model", "step 1 400\n") == ""
    kill()
    for name in ["rig", "model"] { close(name) }
    start([])

    var rig = Rig.start(line)
    login("model", "model")
    expect send("model", "join {earlier}\n") == "error no_such_run\n"
    expect send("model", "report {earlier}\n") == "error no_such_run\n"
    expect send("model", "step 1 400\n") == "error not_joined\n"
    rig.expect_hold(1, 0)
    expect send("model", "join\n")
      == "run {rig.run} next=1 position=0 low=-5000 high=5000 step=1 guess=0\n"
  })
}

test "no ID is given twice, however the relay stops and whatever the date" (starts: Starts) {
  with_relay(() => {
    first_start = Clock.now()
    var given = Set<Int>()
    for (run_count, stop) in starts {
      for _ in 0..run_count {
        expect given.add(Rig.start().run)
        close("rig")
      }

      match stop {
        :kill => kill()
        :power_loss => scenarios.power_loss()
        :shutdown => send_sigterm()
      }

      scenarios.move_clock(first_start - Clock.now())  // as on a machine with no clock battery
      start([])
    }
  })
}

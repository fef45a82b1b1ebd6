// Starts and stops the built relay.
import exec
import net
import settings

pub fn start(extra_settings: [exec.EnvVar] = []) -> (exec.Child, net.Port) {
  program = Env.get("PROGRAM") else panic("PROGRAM isn't set")
  port = settings.port("PORT") else panic("PORT isn't set")
  command = exec.any_program(program, ["--listen", "127.0.0.1:{port}"])
  tokens = exec.EnvVar {
    name: "TOKENS",
    value: "rig:0123456789abcdef-rig,model:0123456789abcdef-model,ann:0123456789abcdef-ann",
  }

  options = exec.Start { output: :pipe, error: :inherit, settings: extra_settings + [tokens] }
  :started(relay) = exec.start(command, options) else panic("the relay didn't start")
  if Exec.stream(relay, :output)?.next() is none { panic("the relay didn't start") }
  (relay, port)
}

// Runs a new relay for as long as `play` takes, and checks that it then stops cleanly.
pub fn with_relay<E>(play: fn(net.Port) fails E) { run([], play) }

// The same for one that has 16 MB, which is the least that it may have.
pub fn with_small_relay<E>(play: fn(net.Port) fails E) {
  run([exec.EnvVar { name: "STET_MEMORY", value: "16M" }], play)
}

fn run<E>(extra_settings: [exec.EnvVar], play: fn(net.Port) fails E) {
  (relay, port) = start(extra_settings)
  play(port)
  if exec.stop(relay, :term, 10s) is not :exited(0) { panic("the relay didn't stop cleanly") }
}

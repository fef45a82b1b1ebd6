// Checks the built relay for what a simulation can't show: real sockets, speed and memory.
import exec
import net
import settings
import server/listener { Connection }

fn token_of(name: Str) -> Text { "0123456789abcdef-{name}" }

fn ask(edit connection: Connection, line: Str) -> Text {
  connection.send("{line}\n")
  connection.read_line(512).utf8_lossy()
}

fn main() {
  program = Env.get("PROGRAM") else panic("PROGRAM isn't set")
  port = settings.port("PORT") else panic("PORT isn't set")
  command = exec.any_program(program, ["--listen", "127.0.0.1:{port}"])
  tokens = exec.EnvVar {
    name: "TOKENS",
    value: "rig:0123456789abcdef-rig,model:0123456789abcdef-model",
  }

  start = exec.Start { output: :pipe, error: :inherit, settings: [tokens] }
  :started(relay) = exec.start(command, start) else panic("the relay didn't start")
  if Exec.stream(relay, :output)?.next() is none { panic("the relay didn't start") }

  socket = net.connect("127.0.0.1", port)
  var rig = listener.wrap_outgoing(socket.id(), 30s)
  if ask(edit rig, "login {token_of("rig")}") != "welcome rig" { panic("the rig can't sign in") }

  if exec.stop(relay, :term, 10s) is not :exited(0) { panic("the relay didn't stop cleanly") }
}

// What the scripts share: starting the built relay, and talking to it over real sockets.
import exec
import net
import settings
import server/listener { Connection }

pub fn read_line(edit connection: Connection) -> Text { connection.read_line(512).utf8_lossy() }

pub fn ask(edit connection: Connection, line: Str) -> Text {
  connection.send("{line}\n")
  read_line(edit connection)
}

pub fn sign_in(socket: net.Conn, name: Str) -> Connection {
  var connection = listener.wrap_outgoing(socket.id(), 30s)
  if ask(edit connection, "login 0123456789abcdef-{name}") != "welcome {name}" {
    panic("can't sign in")
  }

  connection
}

// Runs a new relay for as long as `play` takes, and checks that it then stops cleanly.
pub fn with_relay<E>(extra_settings: [exec.EnvVar], play: fn(net.Port) fails E) {
  program = Env.get("PROGRAM") else panic("PROGRAM isn't set")
  port = settings.port("PORT") else panic("PORT isn't set")
  command = exec.any_program(program, ["--listen", "127.0.0.1:{port}"])
  tokens = exec.EnvVar {
    name: "TOKENS",
    value: "rig:0123456789abcdef-rig,model:0123456789abcdef-model",
  }

  start = exec.Start { output: :pipe, error: :inherit, settings: extra_settings + [tokens] }
  :started(relay) = exec.start(command, start) else panic("the relay didn't start")
  if Exec.stream(relay, :output)?.next() is none { panic("the relay didn't start") }
  play(port)
  if exec.stop(relay, :term, 10s) is not :exited(0) { panic("the relay didn't stop cleanly") }
}

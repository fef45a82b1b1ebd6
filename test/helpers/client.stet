// What the scripts share: starting the built relay, and talking to it over real sockets.
import exec
import net
import settings
import tasks
import server/listener { Connection }

const never_woken = tasks.Notify.new()

pub fn has_input(edit connection: Connection) -> Bool {
  connection.wait_for_input_or(never_woken, 0s, () => false) is :input
}

pub fn read_line(edit connection: Connection) -> Text { connection.read_line(512).utf8_lossy() }

pub fn ask(edit connection: Connection, line: Str) -> Text {
  connection.send("{line}\n")
  read_line(edit connection)
}

pub fn sign_in(socket: net.Conn, name: Str) -> Connection {
  var connection = listener.wrap_outgoing(socket.id(), 30s)
  if ask(edit connection, "login 0123456789abcdef-{name}") != "welcome {name}" {
    panic("can't sign in")
  }

  connection
}

// Its force is the tick's number.
pub type Rig {
  connection: Connection,
  pub readonly run: Int,
  pub readonly ticks: Int = 0,
  pub readonly position: Int = 0,
}

const usual_declaration = "start position=0 low=-100 high=100 speed=1000 rate=1 step=1 guess=2"

pub fn Rig.start(socket: net.Conn, declaration: Str = usual_declaration) -> Rig {
  Rig.declare(sign_in(socket, "rig"), declaration)
}

pub fn Rig.declare(take connection: Connection, declaration: Str) -> Rig {
  run = ask(edit connection, declaration).strip_prefix("run ")?.to_int() else panic("no run")
  Rig { connection, run }
}

// Returns the tick's mode.
pub fn Rig.tick(edit self) -> Text {
  @ticks += 1
  reply = ask(edit @connection, "tick {@ticks}\nforce {@ticks} {@ticks}")
  ["target", _, position, mode] = reply.words().list() else panic("no target")
  @position = position.to_int() else panic("no target")
  mode
}

// Unlike hanging up, this returns only once the relay has ended the run.
pub fn Rig.end_run(edit self) {
  if ask(edit @connection, "goodbye") != "end bad_line" { panic("the line wasn't refused") }
  _ = read_line(edit @connection) catch :closed { return }
  panic("the relay didn't hang up")
}

pub fn start_relay(extra_settings: [exec.EnvVar]) -> (exec.Child, net.Port) {
  program = Env.get("PROGRAM") else panic("PROGRAM isn't set")
  port = settings.port("PORT") else panic("PORT isn't set")
  command = exec.any_program(program, ["--listen", "127.0.0.1:{port}"])
  tokens = exec.EnvVar {
    name: "TOKENS",
    value: "rig:0123456789abcdef-rig,model:0123456789abcdef-model,ann:0123456789abcdef-ann",
  }

  start = exec.Start { output: :pipe, error: :inherit, settings: extra_settings + [tokens] }
  :started(relay) = exec.start(command, start) else panic("the relay didn't start")
  if Exec.stream(relay, :output)?.next() is none { panic("the relay didn't start") }
  (relay, port)
}

// Runs a new relay for as long as `play` takes, and checks that it then stops cleanly.
pub fn with_relay<E>(extra_settings: [exec.EnvVar], play: fn(net.Port) fails E) {
  (relay, port) = start_relay(extra_settings)
  play(port)
  if exec.stop(relay, :term, 10s) is not :exited(0) { panic("the relay didn't stop cleanly") }
}

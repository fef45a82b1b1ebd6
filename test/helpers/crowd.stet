// What the scripts about crowds share: a relay with little memory, a long run to take most of it,
// and the connections of strangers and observers.
import exec
import net
import tasks
import server/listener { Connection }
import ./client { Rig, ask, read_line, sign_in }

pub const large_rig = "start position=0 low=-100000000 high=100000000 speed=500000000 rate=1000"

pub const observer_login = "login 0123456789abcdef-ann\n"

pub fn with_small_relay<E>(play: fn(net.Port) fails E) {
  client.with_relay([exec.EnvVar { name: "STET_MEMORY", value: "16M" }], play)
}

// Returns the step's force line, or its refusal.
pub fn take_step(edit rig: Rig, edit model: Connection, line: Str) -> Text {
  model.send("{line}\n")
  while not client.has_input(edit model) and rig.tick() != "arrive" {}
  read_line(edit model)
}

// Plays a run of that many steps, or as many as fit, and ends it. Returns its ID.
pub fn play_old_run(port: net.Port, step_count: Int, is_late: Bool = false) -> Int {
  (rig_socket, model_socket) = (net.connect("127.0.0.1", port), net.connect("127.0.0.1", port))
  var rig = Rig.start(rig_socket, "{large_rig} step={if is_late { 2 } else { 1 }} guess=4")
  var model = sign_in(model_socket, "model")
  _ = ask(edit model, "join")
  for step in 1..=step_count {
    if take_step(edit rig, edit model, "step {step} {10 * step}") == "error out_of_memory" { break }
    if is_late { _ = rig.tick() }
  }

  rig.end_run()
  rig.run
}

// Opens a connection that sends this, and never reads. It's open until the result is dropped.
pub fn arrive(port: net.Port, greeting: Str) -> net.Conn {
  socket = net.connect("127.0.0.1", port)
  if not greeting.is_empty() { _ = Net.write(socket, greeting) }
  socket
}

// Each way that a stranger or an observer can hold memory, from the most to the least.
pub fn greetings(run: Int) -> List<Text> {
  (junk, report) = ("x".repeat(60_000), "report {run}\n")
  [
    observer_login + report.repeat(2500),
    observer_login + report,
    observer_login + junk,
    "{observer_login}nonsense\n{junk}",
    observer_login,
    junk,
    "login nobody\n{junk}",
    "nonsense\n{junk}",
    "GET / HTTP/1.1\r\n{junk}",
    "x".repeat(500),
    "",
  ]
}

// Keeps dialing until it's signed in, which has to be within 10 seconds.
pub fn dial(port: net.Port, name: Str) -> net.Conn {
  start = Clock.monotonic()
  while Clock.monotonic() - start <= 10s {
    socket = net.connect("127.0.0.1", port)
    var connection = listener.wrap_outgoing(socket.id(), 10s)
    reply = ask(edit connection, "login 0123456789abcdef-{name}") catch _ { "" }
    if reply == "welcome {name}" and Clock.monotonic() - start <= 10s { return socket }
    _ = tasks.sleep(100ms)
  }

  panic("it was kept out")
}

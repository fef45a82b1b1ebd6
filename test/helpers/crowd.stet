// What the scripts about crowds share: a long run to take most of the memory, and the connections
// of strangers and observers.
import net
import tasks
import ./client { Client, Rig }

pub const large_rig = "start position=0 low=-100000000 high=100000000 speed=500000000 rate=1000"

pub const observer_login: Text = "login {client.token_of("ann")}\n"

// Plays a run of that many steps, or as many as fit, and ends it. Returns its ID.
pub fn play_old_run(port: net.Port, step_count: Int, is_late: Bool = false) -> Int {
  var rig = Rig.start(port, "{large_rig} step={if is_late { 2 } else { 1 }} guess=4")
  var model = Client.model_for(port, rig)
  for step in 1..=step_count {
    if rig.take_step(edit model, "step {step} {10 * step}") == "error out_of_memory" { break }
    if is_late { _ = rig.tick() }
  }

  rig.end_run()
  rig.run
}

// Opens a connection that sends this, and never reads. It's open until the result is dropped.
pub fn arrive(port: net.Port, greeting: Str) -> net.Conn {
  socket = net.connect("127.0.0.1", port)
  if not greeting.is_empty() { _ = Net.write(socket, greeting) }
  socket
}

// Each way that a stranger or an observer can hold memory, from the most to the least.
pub fn greetings(run: Int) -> List<Text> {
  (junk, report) = ("x".repeat(60_000), "report {run}\n")
  [
    observer_login + report.repeat(2500),
    observer_login + report,
    observer_login + junk,
    "{observer_login}nonsense\n{junk}",
    observer_login,
    junk,
    "login nobody\n{junk}",
    "nonsense\n{junk}",
    "GET / HTTP/1.1\r\n{junk}",
    "x".repeat(500),
    "",
  ]
}

// Keeps dialing until it's signed in, which has to be within 10 seconds.
pub fn dial(port: net.Port, name: Str) -> Client {
  start = Clock.monotonic()
  while Clock.monotonic() - start <= 10s {
    var caller = Client.connect(port)
    reply = caller.login(name) catch _ { "" }
    if reply == "welcome {name}" and Clock.monotonic() - start <= 10s { return caller }
    _ = tasks.sleep(100ms)
  }

  panic("it was kept out")
}

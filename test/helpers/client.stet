// Talks to the built relay over real sockets, as its rig, its model or an observer.
import net
import tasks
import server/listener { Connection }

const never_woken = tasks.Notify.new()

pub fn token_of(name: Str) -> Text { "0123456789abcdef-{name}" }

// It hangs up when it's dropped.
pub type Client { connection: Connection, socket: net.Conn }

pub fn Client.connect(port: net.Port) -> Client {
  socket = net.connect("127.0.0.1", port)
  Client { connection: listener.wrap_outgoing(socket.id(), 30s), socket }
}

// Returns the relay's reply.
pub fn Client.login(edit self, name: Str) -> Text { @ask("login {token_of(name)}") }

pub fn Client.sign_in(port: net.Port, name: Str) -> Client {
  var client = Client.connect(port)
  if client.login(name) != "welcome {name}" { panic("can't sign in") }
  client
}

// Signs a model in, and joins the live run.
pub fn Client.model_for(port: net.Port, rig: Rig) -> Client {
  var model = Client.sign_in(port, "model")
  model.join(rig)
  model
}

pub fn Client.join(edit self, rig: Rig) {
  if not @ask("join").starts_with("run {rig.run} ") { panic("can't join") }
}

pub fn Client.send(edit self, text: Str) {
  @connection.send(text)
  @connection.flush()
}

pub fn Client.has_input(edit self) -> Bool {
  @connection.wait_for_input_or(never_woken, 0s, () => false) is :input
}

pub fn Client.read_line(edit self) -> Text { @connection.read_line(512).utf8_lossy() }

pub fn Client.ask(edit self, line: Str) -> Text {
  @send("{line}\n")
  @read_line()
}

pub fn Client.hang_up(self) { Net.close(@socket) }

// Its force is the tick's number.
pub type Rig {
  client: Client,
  pub readonly run: Int,
  pub readonly ticks: Int = 0,
  pub readonly position: Int,
  pub readonly stride: Int = 0,
}

const usual_declaration = "start position=0 low=-100 high=100 speed=1000 rate=1 step=1 guess=2"

pub fn Rig.start(port: net.Port, declaration: Str = usual_declaration) -> Rig {
  Rig.declare(Client.sign_in(port, "rig"), declaration)
}

pub fn Rig.declare(take client: Client, declaration: Str) -> Rig {
  run = client.ask(declaration).strip_prefix("run ")?.to_int() else panic("no run")
  field = declaration.words().first_where(word => word.starts_with("position="))
  position = field?.trim_prefix("position=").to_int() else panic("no position")
  Rig { client, run, position }
}

// Returns the tick's mode.
pub fn Rig.tick(edit self) -> Text {
  @ticks += 1
  reply = @client.ask("tick {@ticks}\nforce {@ticks} {@ticks}")
  ["target", _, word, mode] = reply.words().list() else panic("no target")
  target = word.to_int() else panic("no target")
  @stride = target - @position
  @position = target
  mode
}

// Has the model send a step, and ticks until that arrives or is refused. Returns the model's reply.
pub fn Rig.take_step(edit self, edit model: Client, line: Str) -> Text {
  @watch_step(edit model, line, (_, _) => {})
}

// The same, but it shows `check` the rig and the mode after each tick. The first few may come
// before the relay has read the step.
pub fn Rig.watch_step(edit self, edit model: Client, line: Str, check: fn(Rig, Str)) -> Text {
  model.send("{line}\n")
  while not model.has_input() {
    mode = @tick()
    check(self, mode)
    if mode == "arrive" { break }
  }

  model.read_line()
}

// Checks that a reply is that step's force, and was measured at the latest tick.
pub fn Rig.expect_force(self, step: Int, reply: Str) {
  if not reply.starts_with("force {step} {@ticks} ") { panic("the wrong force") }
}

// Unlike hanging up, this returns only once the relay has ended the run.
pub fn Rig.end_run(edit self) {
  if @client.ask("goodbye") != "end bad_line" { panic("the line wasn't refused") }
  _ = @client.read_line() catch :closed { return }
  panic("the relay didn't hang up")
}

// What the scenes share: named connections to a simulated relay, and a rig to play against it.
import server/scenarios { write_bytes }

pub const usual_rig = "start position=0 low=-5000 high=8000 speed=500000 rate=1000 step=4 guess=6\n"

pub const small_rig = "start position=0 low=-5000 high=5000 speed=500000 rate=1000 step=2 guess=2\n"

pub const large_rig =
  "start position=0 low=-100000000 high=100000000 speed=500000000 rate=1000 step=10 guess=10\n"

// What the model gets for `step 1 160`, if it sends that before the usual rig's first tick.
pub const first_force = "force 1 400 tick=4 guessed=0 held=0 error=0 gap=0\n"

// These are the tokens in README.md.
pub fn token_of(name: Str) -> Text { "change-this-{name}-token" }

// Sends text on the named connection, which stays open, and returns what arrives within a second.
pub fn send(connection: Str, text: Str) -> Text {
  write_bytes(connection, text, 1s).bytes().utf8_lossy()
}

pub fn receive(connection: Str) -> Text { send(connection, "") }

// Returns the last thing that the relay says, after which it must have hung up.
pub fn last_words(connection: Str, text: Str) -> Text {
  reply = write_bytes(connection, text, 1s)
  expect reply.is_closed()
  reply.bytes().utf8_lossy()
}

pub fn login(connection: Str, name: Str) {
  expect send(connection, "login {token_of(name)}\n") == "welcome {name}\n"
}

pub fn join_model(connection: Str = "model") {
  login(connection, "model")
  expect send(connection, "join\n").starts_with("run ")
}

// The last line of the model's report.
pub fn totals() -> Text {
  send("model", "report\n").lines().last() else panic("no report")
}

pub fn run_id_in(reply: Str) -> Int {
  id = reply.trim_prefix("run ").trim().to_int() else panic("no run")
  expect reply == "run {id}\n"
  id
}

// The number after `name=` in a line.
pub fn number_in(line: Str, name: Str) -> Int {
  word = line.words().first_where(word => word.cut('=').0 == name) else panic("a field is missing")
  word.cut('=').1?.to_int() else panic("a field isn't a number")
}

// Plays the connection "rig", and checks every target against what it declared.
pub type Rig {
  pub readonly declaration: Text,
  pub readonly run: Int,
  pub readonly position: Int,
  pub readonly stride: Int = 0,
  pub readonly sharpest: Int = 0,  // the most that a stride has differed from the one before
  pub readonly ticks: List<(Int, Text)> = [],  // each one's target and mode
  steady_force: Int?,
}

// Without a steady force, each tick's is a hundred times its number.
pub fn Rig.start(declaration: Str = usual_rig, steady_force: Int? = none) -> ignorable Rig {
  login("rig", "rig")
  run = run_id_in(send("rig", declaration))
  Rig { declaration, run, position: number_in(declaration, "position"), steady_force }
}

pub fn Rig.declared(self, name: Str) -> Int { number_in(@declaration, name) }

// Plays that many ticks, with their forces. Returns their targets and modes.
pub fn Rig.play(edit self, count: Int) -> ignorable List<(Int, Text)> {
  played = @ticks.size
  var lines = ""
  for tick in played + 1..=played + count { lines.add("tick {tick}\n{@force_line(tick)}") }
  @take_targets(send("rig", lines))
  expect @ticks.size == played + count
  copy @ticks[played..]
}

// Plays a tick, and keeps its force back until `send_force`.
pub fn Rig.play_without_force(edit self) -> (Int, Text) {
  played = @ticks.size
  @take_targets(send("rig", "tick {played + 1}\n"))
  expect @ticks.size == played + 1
  @ticks[played]
}

pub fn Rig.send_force(self) { expect send("rig", @force_line(@ticks.size)) == "" }

// Plays the rest of a move.
pub fn Rig.play_until_arrival(edit self) {
  while @play(1)[0].1 == "move" {}
  expect @ticks.last() == (@position, "arrive")
}

// Has the model send a step, and plays until it arrives. Returns the step's force line.
pub fn Rig.take_step(edit self, line: Str) -> ignorable Text {
  expect send("model", line) == ""
  @play_until_arrival()
  receive("model")
}

pub fn Rig.expect_hold(edit self, count: Int, target: Int) {
  expect @play(count).all(tick => tick == (target, "hold"))
}

fn Rig.force_line(self, tick: Int) -> Text { "force {tick} {@steady_force else (100 * tick)}\n" }

fn Rig.take_targets(edit self, reply: Str) {
  (low, high, rate) = (@declared("low"), @declared("high"), @declared("rate"))
  var expected = ""
  for line in reply.lines() {
    ["target", _, word, mode] = line.words().list() else panic("no target")
    target = word.to_int() else panic("no target")
    stride = target - @position
    expect low <= target <= high and stride.abs() <= @declared("speed") / rate
    if mode == "hold" { expect stride == 0 }
    @sharpest = max(@sharpest, (stride - @stride).abs())
    @position = target
    @stride = stride
    @ticks.push((target, mode))
    expected.add("target {@ticks.size} {target} {mode}\n")
  }

  expect reply == expected
  if @declaration.contains("accel=") { expect @sharpest <= @declared("accel") / (rate * rate) }
}

// These tests run the real main on a simulated network and clock.
import tasks
import server/scenarios { checkpoint, close, send_sigterm, wait, write_bytes }

with scenarios

fn with_relay(scenario: fn()) {
  tokens = ["rig", "model", "ann"].map(name => "{name}:{token_of(name)}").join(",")
  scenarios.run(main, settings: ["--listen", "127.0.0.1:8090", "TOKENS={tokens}"], scenario)
}

fn token_of(name: Str) -> Text { "0123456789abcdef-{name}" }

// Sends text on the named connection, which stays open, and returns what arrives within a second.
fn send(connection: Str, text: Str) -> Text {
  write_bytes(connection, text, 1s).bytes().utf8_lossy()
}

// Returns the last thing that the relay says, after which it must have hung up.
fn last_words(connection: Str, text: Str) -> Text {
  reply = write_bytes(connection, text, 1s)
  expect reply.is_closed()
  reply.bytes().utf8_lossy()
}

fn login(connection: Str, name: Str) {
  expect send(connection, "login {token_of(name)}\n") == "welcome {name}\n"
}

const declaration = "start position=0 low=-5000 high=8000 speed=500000 rate=1000 step=4 guess=6\n"

fn start_rig(run: Int = 1) {
  login("rig", "rig")
  expect send("rig", declaration) == "run {run}\n"
}

test "a token says who a client is" {
  with_relay(() => {
    for name in ["rig", "model", "ann"] { login(name, name) }
  })
}

test "a client that doesn't sign in is turned away" {
  with_relay(() => {
    expect last_words("a", "login {token_of("eve")}\n") == "end bad_token\n"
    expect last_words("b", "tick 1\n") == "end bad_line\n"
    expect last_words("c", "login {"x".repeat(600)}\n") == "end bad_line\n"
  })
}

test "a shutdown doesn't wait for an idle client" {
  with_relay(() => {
    expect send("a", "") == ""
    since = checkpoint()
    send_sigterm()
    expect since.exit_codes() == [0]
    expect checkpoint().at - since.at < 1000
  })
}

test "the rig gets a target for each tick, though there's no model" {
  with_relay(() => {
    start_rig()
    expect send("rig", "tick 1\nforce 1 0\ntick 2\n") == "target 1 0 hold\ntarget 2 0 hold\n"
  })
}

test "the rig has to declare its limits before it ticks" {
  with_relay(() => {
    login("rig", "rig")
    expect last_words("rig", "tick 1\n") == "end bad_start\n"
  })
}

test "a rig that loses count or talks nonsense ends its run" {
  (line, reason) =
    each(("tick 2", "wrong_tick"), ("force 1 0", "wrong_tick"), ("step 1 0", "bad_line"))
  with_relay(() => {
    start_rig()
    expect last_words("rig", "{line}\n") == "end {reason}\n"
    start_rig(run: 2)
  })
}

test "a rig that hangs up or falls silent makes way for the next run" {
  with_relay(() => {
    start_rig()
    close("rig")
    start_rig(run: 2)
    wait(61s)
    expect last_words("rig", "") == "end silent\n"
    start_rig(run: 3)
  })
}

test "of rigs that start at once, only one gets a run" {
  with_relay(() => {
    for i in 0..3 { login("rig-{i}", "rig") }
    replies = simulate(only: [], () => tasks.map_index(3, i => send("rig-{i}", declaration)))
    expect replies.sorted() == ["end rig_busy\n", "end rig_busy\n", "run 1\n"]
  })
}

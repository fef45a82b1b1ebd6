// These tests run the real main on a simulated network and clock.
import server/scenarios { checkpoint, send_sigterm, write_bytes }

with scenarios

fn with_relay(scenario: fn()) {
  tokens = ["rig", "model", "ann"].map(name => "{name}:{token_of(name)}").join(",")
  scenarios.run(main, settings: ["--listen", "127.0.0.1:8090", "TOKENS={tokens}"], scenario)
}

fn token_of(name: Str) -> Text { "0123456789abcdef-{name}" }

// Sends text on the named connection, which stays open, and returns what arrives within a second.
fn send(connection: Str, text: Str) -> Text {
  write_bytes(connection, text, 1s).bytes().utf8_lossy()
}

// Returns the last thing that the relay says, after which it must have hung up.
fn last_words(connection: Str, text: Str) -> Text {
  reply = write_bytes(connection, text, 1s)
  expect reply.is_closed()
  reply.bytes().utf8_lossy()
}

fn login(connection: Str, name: Str) {
  expect send(connection, "login {token_of(name)}\n") == "welcome {name}\n"
}

test "a token says who a client is" {
  with_relay(() => {
    for name in ["rig", "model", "ann"] { login(name, name) }
  })
}

test "a client that doesn't sign in is turned away" {
  with_relay(() => {
    expect last_words("a", "login {token_of("eve")}\n") == "end bad_token\n"
    expect last_words("b", "tick 1\n") == "end bad_line\n"
    expect last_words("c", "login {"x".repeat(600)}\n") == "end bad_line\n"
  })
}

test "a shutdown doesn't wait for an idle client" {
  with_relay(() => {
    expect send("a", "") == ""
    since = checkpoint()
    send_sigterm()
    expect since.exit_codes() == [0]
    expect checkpoint().at - since.at < 1000
  })
}

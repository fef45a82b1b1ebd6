// Runs the real main on a simulated network and clock. The scenes that it plays are in src/scenes/,
// in a file for each subject.
import server/scenarios
import ./scenes/bench { token_of }

pub fn with_relay(scenario: fn()) {
  tokens = ["rig", "model", "ann"].map(name => "{name}:{token_of(name)}").join(",")
  scenarios.run(main, settings: ["--listen", "127.0.0.1:8090", "TOKENS={tokens}"], scenario)
}

test "the relay doesn't start without a token for the rig and one for the model" with scenarios {
  tokens = [each("rig", "model"), "ann"].map(name => "{name}:{token_of(name)}").join(",")
  scenarios.run(main, autostart: false, settings: ["TOKENS={tokens}"], () => {
    ended = scenarios.run_command("--listen 127.0.0.1:8090")
    expect ended.exit_code == 2 and ended.stdout == ""
    expect ended.stderr.contains("TOKENS: needs a token for rig and one for model")
  })
}

// Runs the real main on a simulated network and clock. The scenes that it plays are in src/scenes/,
// in a file for each subject.
import server/scenarios
import ./scenes/bench { token_of }

pub fn with_relay(scenario: fn()) {
  tokens = ["rig", "model", "ann"].map(name => "{name}:{token_of(name)}").join(",")
  scenarios.run(main, settings: ["--listen", "127.0.0.1:8090", "TOKENS={tokens}"], scenario)
}

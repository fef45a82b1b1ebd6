// relay --listen HOST:PORT
//
// Joins a steadily ticking test rig to a bridge model that answers irregularly. README.md describes
// the protocol. TOKENS holds `name:token` pairs, which must include the names `rig` and `model`.
must only panic explicitly

import cli
import net
import tasks
import server/config
import server/listener
import ./crowd
import ./lab
import ./model_talk
import ./rig_talk
import ./talk

// Nothing changes a run but the conversations, whose claims say how.
claim never uses lab.Shared.start except [rig_talk.serve]
claim never uses lab.Shared.end except [rig_talk.serve]
claim never uses lab.Shared.tick except [rig_talk.answer]
claim never uses lab.Shared.measure except [rig_talk.answer]
claim never uses lab.Shared.request except [model_talk.take_step]

data Options is cli.Cli {
  listen: net.Address,  // where the rig, the model and observers connect
}

// The exit code is 2 for a bad option or setting, and 1 for any other failure.
fn main() {
  Options { listen: address } = cli.read<Options>("relay")
  tokens = config.tokens_from_env("TOKENS")
  if not tokens.has("rig") or not tokens.has("model") {
    fail config.invalid("TOKENS", "needs a token for rig and one for model")
  }

  with lab.Shared = lab.new(), crowd.Observers = crowd.Room() {
    has_listened = listener.serve(
      address.host,
      address.port,
      crowd.listener_options,
      port => Console.line("listening on {address.line_with_port(port)}"),
      connection => talk.handle_connection(edit connection, tokens),
      talk.send_goodbye,
    )
    if not has_listened { tasks.quit(1) }
  }
}

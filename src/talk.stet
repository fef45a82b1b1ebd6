// Signs a client in, and holds the conversation that belongs to its role.
import net
import tasks
import server/auth_throttle
import server/config
import server/listener { Connection }
import ./lab { Shared }
import ./model_talk
import ./protocol
import ./report
import ./rig_talk

pub const options: listener.Options = listener.Options {
  files_per_connection: 0,
  shutdown_timeout: 4s,
  limits: tasks.Limits { cpu: :per_slice(10s), memory: 1 << 20 },
}

spec fn is_signed_in_as(name: Str) -> Bool {
  last auth_throttle.verify_token_text returned :valid(owner) and owner == name
}

pub fn handle_connection(edit connection: Connection, tokens: config.Tokens) {
  // Only the rig's token starts a run, ticks or measures, and only the model's sends a step.
  claim before Shared.start(_, _) { is_signed_in_as("rig") }
  claim before Shared.tick(_, _) { is_signed_in_as("rig") }
  claim before Shared.measure(_, _, _) { is_signed_in_as("rig") }
  claim before Shared.request(_, _, _) { is_signed_in_as("model") }

  // A client with no token is sent nothing but a fixed refusal.
  claim before Connection.send(_, bytes) {
    auth_throttle.verify_token_text returned :valid(_)
      or bytes is "end bad_line\n" | "end bad_token\n" | "end try_later\n"
  }

  line = protocol.next_line(edit connection)
  ["login", token] = line.words().list() else return connection.send("end bad_line\n")
  name = match auth_throttle.verify_token_text(connection.socket, token, tokens) {
    :valid(owner) => owner
    :invalid => return connection.send("end bad_token\n")
    :try_later => return connection.send("end try_later\n")
  }

  connection.send("welcome {name}\n")
  match name {
    "rig" => rig_talk.serve(edit connection)
    "model" => model_talk.serve(edit connection)
    else => report.serve_observer(edit connection)
  }
}

// The listener calls this whenever a connection ends, unless handle_connection returned normally.
pub fn send_goodbye(socket: net.Conn, reason: listener.EndReason) {
  line = match reason {
    :full => "end try_later\n"
    :draining => "end shutdown\n"
    :idle => "end silent\n"
    :too_long => "end bad_line\n"
    :stopped(_) | :closed | :aborted => return
  }

  _ = Net.write(socket, line)
}

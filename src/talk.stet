// Signs a client in, and holds the conversation that belongs to its role.
import net
import server/auth_throttle
import server/config
import server/listener { Connection }
import ./crowd { turn_away }
import ./lab { Shared }
import ./model_talk
import ./observer_talk
import ./rig_talk

spec fn is_signed_in_as(name: Str) -> Bool {
  last auth_throttle.verify_token_text returned :valid(owner) and owner == name
}

pub fn handle_connection(edit connection: Connection, tokens: config.Tokens) {
  // Only the rig's token starts a run, ticks or measures, and only the model's sends a step.
  claim before Shared.start(_, _) { is_signed_in_as("rig") }
  claim before Shared.tick(_, _) { is_signed_in_as("rig") }
  claim before Shared.measure(_, _, _) { is_signed_in_as("rig") }
  claim before Shared.request(_, _, _) { is_signed_in_as("model") }

  // A client with no token is sent nothing but a fixed refusal.
  claim before Connection.send(_, bytes) {
    auth_throttle.verify_token_text returned :valid(_)
      or bytes is "end bad_line\n" | "end bad_token\n" | "end try_later\n"
  }

  line = crowd.next_line(edit connection, :stranger_or_observer) catch :too_long {
    return turn_away(edit connection, "end bad_line\n")
  }

  ["login", token] = line.words().list() else return turn_away(edit connection, "end bad_line\n")
  name = match auth_throttle.verify_token_text(connection.socket, token, tokens) {
    :valid(owner) => owner
    :invalid => return turn_away(edit connection, "end bad_token\n")
    :try_later => return turn_away(edit connection, "end try_later\n")
  }

  if name is not "rig" | "model" { return observer_talk.serve(edit connection, name) }
  crowd.keep_place(edit connection)
  connection.send("welcome {name}\n")
  if name == "rig" { rig_talk.serve(edit connection) } else { model_talk.serve(edit connection) }
}

// The listener calls this whenever a connection ends, unless handle_connection returned normally.
pub fn send_goodbye(socket: net.Conn, reason: listener.EndReason) {
  line = match reason {
    :full => "end try_later\n"
    :draining => "end shutdown\n"
    :idle => "end silent\n"
    :too_long => "end bad_line\n"
    :closed => return Net.close(socket)  // It may be a browser that's still sending.
    :stopped(_) | :aborted => return
  }

  _ = Net.write(socket, line)
  crowd.close_if_crowded_out(socket, reason)
}

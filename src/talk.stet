// Signs a client in, and holds the conversation that belongs to its role.
import net
import tasks
import server/auth_throttle
import server/config
import server/listener { Connection }
import ./lab { Shared }
import ./model_talk
import ./observers { Observers }
import ./protocol
import ./report
import ./rig_talk

// The listener gives connections half of the memory, but steps may already have 70% of it. So this
// says that each takes several times the 80 KB that it can, which leaves a place for each 512 KB.
pub const options: listener.Options = listener.Options {
  max_connections: 1024,  // The rig's tick may have to wait while they all hang up at once.
  files_per_connection: 0,
  memory_per_connection: 256 << 10,
  shutdown_timeout: 4s,
  limits: tasks.Limits { cpu: :per_slice(10s), memory: 1 << 20 },
}

spec fn is_signed_in_as(name: Str) -> Bool {
  last auth_throttle.verify_token_text returned :valid(owner) and owner == name
}

pub fn handle_connection(edit connection: Connection, tokens: config.Tokens) {
  // Only the rig's token starts a run, ticks or measures, and only the model's sends a step.
  claim before Shared.start(_, _) { is_signed_in_as("rig") }
  claim before Shared.tick(_, _) { is_signed_in_as("rig") }
  claim before Shared.measure(_, _, _) { is_signed_in_as("rig") }
  claim before Shared.request(_, _, _) { is_signed_in_as("model") }

  // A client with no token is sent nothing but a fixed refusal.
  claim before Connection.send(_, bytes) {
    auth_throttle.verify_token_text returned :valid(_)
      or bytes is "end bad_line\n" | "end bad_token\n" | "end try_later\n"
  }

  line = protocol.next_line(edit connection) catch :too_long {
    return turn_away(edit connection, "end bad_line\n")
  }

  ["login", token] = line.words().list() else return turn_away(edit connection, "end bad_line\n")
  name = match auth_throttle.verify_token_text(connection.socket, token, tokens) {
    :valid(owner) => owner
    :invalid => return turn_away(edit connection, "end bad_token\n")
    :try_later => return turn_away(edit connection, "end try_later\n")
  }

  if name is not "rig" | "model" { return serve_observer(edit connection, name) }
  connection.evict_when_full = :never  // protocol.next_line goes by this too.
  connection.send("welcome {name}\n")
  if name == "rig" { rig_talk.serve(edit connection) } else { model_talk.serve(edit connection) }
}

fn serve_observer(edit connection: Connection, name: Str) {
  _seat = Observers.enter() else return turn_away(edit connection, "end try_later\n")
  connection.send("welcome {name}\n")
  report.serve_observer(edit connection) catch :too_long {}
  turn_away(edit connection, "end bad_line\n")
}

// The listener would go on reading from a client that keeps sending, and leave it its place.
fn turn_away(edit connection: Connection, line: Str) {
  connection.send(line)
  connection.flush()
  Net.close(connection.socket)
}

// The listener calls this whenever a connection ends, unless handle_connection returned normally.
pub fn send_goodbye(socket: net.Conn, reason: listener.EndReason) {
  line = match reason {
    :full => "end try_later\n"
    :draining => "end shutdown\n"
    :idle => "end silent\n"
    :too_long => "end bad_line\n"
    :closed => return Net.close(socket)  // It may be a browser that's still sending.
    :stopped(_) | :aborted => return
  }

  _ = Net.write(socket, line)

  // These have no place, so nothing would limit the memory that waiting for them to hang up took.
  if reason is :full { Net.close(socket) }
}

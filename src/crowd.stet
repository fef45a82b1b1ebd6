// Keeps a crowd of strangers and observers from ending a run, or keeping out the rig or the model.
// The places are few enough to fit beside the steps, observers may have only some of them, whoever
// is refused goes at once, and the rig's and the model's connections are never ended to make room.
import net
import tasks
import server/listener { Connection, EndReason }
import ./protocol { max_line_size }

// Steps may have 70% of the memory, which is where `config.has_memory_for_growth` stops them. A
// connection can hold 80 KB, so with one for each 512 KB, a full house takes 16% at most. That
// leaves 14% to spare.
const memory_per_place = 512 << 10

pub const listener_options: listener.Options = listener.Options {
  max_connections: 1024,  // The rig's tick may have to wait while they all hang up at once.
  files_per_connection: 0,

  // The listener divides half of the memory by this to get its number of places.
  memory_per_connection: memory_per_place / 2,
  shutdown_timeout: 4s,
  limits: tasks.Limits { cpu: :per_slice(10s), memory: 1 << 20 },
}

// Counts the observers, so that they can't take the places of the rig and the model.
pub shared port Observers = Room { enter, leave }

pub type Room { seats: Size, taken: Int = 0 }

// However an observer's connection ends, this is dropped, and that frees its seat.
pub unique type Seat {} cleanup Observers.leave()

// With more reports than this at once, the rig's ticks begin to be late.
const max_seats = 16

pub fn Room.new() -> Room {
  Room { seats: listener_options.effective_max_connections().ceil_div(4).clamp(0, max_seats) }
}

pub fn Room.enter(edit self) -> Seat? {
  if @taken >= @seats { return none }
  @taken += 1
  Seat {}
}

pub fn Room.leave(edit self) { @taken -= 1 }

// Call this once the rig or the model has signed in. No newcomer can then take its place.
pub fn keep_place(edit connection: Connection) { connection.evict_when_full = :never }

// A client that hasn't signed in yet is a stranger.
pub type Sender = rig_or_model | stranger_or_observer

// Every conversation reads its lines by this.
pub fn next_line(edit connection: Connection, sender: Sender) -> Text {
  // No line is skipped or altered.
  claim if succeeds {
    Connection.read_line.calls.size == 1
      and last Connection.read_line returned bytes
      and result == bytes.utf8_lossy()
  } else {
    connection.consumed == old connection.consumed
  }

  connection.mark_idle()  // A shutdown doesn't wait for a connection that is between requests.
  if sender is :rig_or_model { wait_for_line(edit connection) }
  connection.read_line(max_line_size).utf8_lossy()
}

// When a crowd's unfinished lines hold too much memory, the listener ends every read that's waiting
// for the rest of a line, whoever it's from. It never ends a wait on the socket itself.
fn wait_for_line(edit connection: Connection) {
  claim connection.consumed == old connection.consumed

  // The byte after the longest line may be the CR that ends it.
  while connection.buffered_size() <= max_line_size + 1 and not connection.buffered().has('\n') {
    if connection.buffered_size() > 0 {
      connection.flush()
      timeout = connection.read_timeout else connection.idle_timeout
      waited = tasks.limit_waits(timeout, () => Net.wait_for_any([connection.socket], []))
      if waited is :timed_out { fail EndReason.idle }
    }

    // If the wait was canceled, this fails with the reason.
    connection.fill_buffer()
  }
}

// Refuses a stranger or an observer. The listener would go on reading from one that keeps sending,
// and leave it its place.
pub fn turn_away(edit connection: Connection, line: Str) {
  connection.send(line)
  connection.flush()
  Net.close(connection.socket)
}

// Such a client has no place, so nothing would limit the memory that waiting for it to hang up
// took.
pub fn close_if_crowded_out(socket: net.Conn, reason: EndReason) {
  if reason is :full { Net.close(socket) }
}

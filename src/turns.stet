// All connections share one core, so long work for the model or an observer has to give way to the
// rig's ticks.
import tasks
import server/listener { Connection, EndReason }

// A sleep of 0s isn't enough. While any task is ready to run, the network is only checked once a
// millisecond.
const pause = 50us

pub fn give_way(edit connection: Connection) {
  connection.flush()
  if tasks.sleep(pause) is not :woke { fail EndReason.aborted }
}

// Call this between commands. If the next has yet to arrive, the wait for it gives way.
pub fn give_way_if_backlogged(edit connection: Connection) {
  if connection.buffered_size() > 0 { give_way(edit connection) }
}

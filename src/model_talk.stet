// The conversation with the model. A run keeps nothing about the model's connection, so a model
// that loses it can dial in again, join, and repeat the step that it was waiting on.
import server/listener { Connection, EndReason }
import ./crowd
import ./lab { Briefing, RunId, Shared }
import ./motion { Request }
import ./protocol
import ./report
import ./turns

pub fn serve(edit connection: Connection) {
  // Each step is the model's latest line, and goes to the run that it last joined.
  claim before take_step(_, id, number, request) {
    last join returned id
      and last crowd.next_line returned line
      and protocol.parse_model_command(line) == :step(number, request)
  }

  // It only joins the run that it asked for.
  claim before join(_, briefing) {
    last crowd.next_line returned line
      and protocol.parse_model_command(line) is some(:join(wanted))
      and last find_run(_, wanted) returned some(briefing)
  }

  claim before report.send(_, wanted) { report.was_asked_for(wanted) }

  connection.read_timeout = connection.idle_timeout
  connection.idle_timeout = forever  // A step may take any time to compute.
  var joined: RunId? = none
  loop {
    invariant if joined is some(id) { last join returned id }

    command = protocol.parse_model_command(crowd.next_line(edit connection, :rig_or_model))
      else return connection.send("end bad_line\n")
    match command {
      :join(wanted) => match find_run(edit connection, wanted) {
        some(briefing) => joined = join(edit connection, briefing)
        none => connection.send("error no_such_run\n")
      }
      :report(id) => report.send(edit connection, id)
      :step(number, request) => match joined {
        some(id) => take_step(edit connection, id, number, request)
        none => connection.send("error not_joined\n")
      }
    }

    turns.give_way_if_backlogged(edit connection)
  }
}

// A model that names no run waits for a rig.
fn find_run(edit connection: Connection, wanted: RunId?) -> Briefing? {
  claim if succeeds {
    last Shared.briefing(wanted) returned found and result == found
  }

  if wanted is none {
    wait_until(edit connection, () => Shared.briefing(none) is not none)
  }

  Shared.briefing(wanted)
}

// Tells the model where its run stands.
fn join(edit connection: Connection, briefing: Briefing) -> RunId {
  claim if succeeds {
    result == briefing.id
      and last Connection.send(_, bytes) returned _
      and bytes == protocol.briefing_line(briefing).bytes
  }

  connection.send(protocol.briefing_line(briefing))
  briefing.id
}

// Sends one reply, which is the step's force or the reason that there's none.
fn take_step(edit connection: Connection, id: RunId, number: Size, request: Request) {
  claim Shared.request(id, number, request) called and Shared.request.calls.size == 1
  claim Connection.send.calls.size <= 1
  claim if succeeds { Connection.send called }

  // A step that was accepted gets its own force from its own run. It only goes without if that run
  // ended first, or has since been forgotten.
  claim before Connection.send(_, bytes) {
    if Shared.request failed _ {
      bytes.starts_with("error ")
    } else {
      last Shared.step(id, number) returned found and match found {
        some(reading) => bytes == protocol.force_line(number, reading.step, reading.timing).bytes
        none => bytes == "error run_ended\n".bytes
          and (Shared.is_live(id) returned false or Shared.step(id, number) returned some(_))
      }
    }
  }

  Shared.request(id, number, request) catch refusal { return connection.send("error {refusal}\n") }

  wait_until(edit connection, () => Shared.step(id, number) is not none or not Shared.is_live(id))
  reading = Shared.step(id, number) else return connection.send("error run_ended\n")
  connection.send(protocol.force_line(number, reading.step, reading.timing))
}

// Fails if the model hangs up or the relay shuts down first.
fn wait_until(edit connection: Connection, is_ready: concurrent nonblocking fn() -> Bool) {
  connection.flush()
  connection.mark_idle()
  while not is_ready() {
    if listener.is_draining() { fail EndReason.draining }
    if connection.wait_for(lab.changed, 250ms, is_ready) is :peer_closed { fail EndReason.closed }
  }
}

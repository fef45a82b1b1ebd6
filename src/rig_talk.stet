// The conversation with the rig. The rig is the clock, so each of its ticks is answered at once.
import server/listener { Connection }
import ./crowd
import ./lab { RunId, Shared }
import ./protocol { RigCommand }

// However the rig's connection ends, this is dropped, and that ends its run.
unique type LiveRun { id: RunId } cleanup end_run(id)

fn end_run(id: RunId) {
  Shared.end(id)
  Log.line("run {id} ended")
}

pub fn serve(edit connection: Connection) {
  // The run's limits are the ones in the rig's `start` line.
  claim before Shared.start(actuator, pace) {
    last crowd.next_line returned line and protocol.declares(line, actuator, pace)
  }

  // Each command is the rig's latest line, and goes to the run that it started.
  claim before answer(id, command) {
    Shared.start returned id
      and last crowd.next_line returned line
      and protocol.parse_rig_command(line) == command
  }

  // The rig is sent no target but the latest answer, and gets that before its next line is read.
  claim before Connection.send(_, bytes) {
    if bytes.starts_with("target") { last answer returned some(line) and bytes == line.bytes }
  }

  claim before crowd.next_line(_) {
    if last answer returned some(line) {
      last Connection.send(_, bytes) returned _ and bytes == line.bytes
    }
  }

  // No command is skipped, and no target is sent twice. The one more is `start`, and its reply.
  claim before crowd.next_line(_) {
    if crowd.next_line called {
      crowd.next_line.calls.size == answer.calls.size + 1
        and Connection.send.calls.size == Shared.tick.calls.size + 1
    }
  }

  (actuator, pace) = protocol.parse_start(crowd.next_line(edit connection, :rig_or_model))
    else return connection.send("end bad_start\n")
  id = Shared.start(actuator, pace) catch refusal { return connection.send("end {refusal}\n") }
  run = LiveRun { id }
  Log.line("run {id} started")
  connection.send("run {id}\n")
  loop {
    command = protocol.parse_rig_command(crowd.next_line(edit connection, :rig_or_model))
      else return connection.send("end bad_line\n")
    reply = answer(run.id, command) catch fault { return connection.send("end {fault}\n") }
    if reply is some(line) { connection.send(line) }
  }
}

// It uses only Shared, which can't wait, so nothing that the model does can hold up a tick.
fn answer(id: RunId, command: RigCommand) -> Text? uses Shared {
  claim Shared.tick.calls.size + Shared.measure.calls.size == 1
  claim match command {
    :tick(number) => if last Shared.tick(id, number) returned (target, mode) {
      succeeds and result == protocol.target_line(number, target, mode)
    } else {
      fails and Shared.tick(id, number) failed _
    }
    :force(tick, force) => Shared.measure(id, tick, force) called
      and (if succeeds { result is none } else { Shared.measure failed _ })
  }

  match command {
    :tick(number) => {
      (target, mode) = Shared.tick(id, number)
      protocol.target_line(number, target, mode)
    }
    :force(tick, force) => {
      Shared.measure(id, tick, force)
      none
    }
  }
}

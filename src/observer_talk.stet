// The conversation with an observer, who can only ask for reports.
import server/listener { Connection }
import ./crowd { Observers }
import ./protocol
import ./report
import ./turns

pub fn serve(edit connection: Connection, name: Str) {
  _seat = Observers.enter() else return crowd.turn_away(edit connection, "end try_later\n")
  connection.send("welcome {name}\n")
  answer_reports(edit connection) catch :too_long {}
  crowd.turn_away(edit connection, "end bad_line\n")
}

// Returns when the observer sends any other line.
fn answer_reports(edit connection: Connection) {
  claim before report.send(_, wanted) { report.was_asked_for(wanted) }

  loop {
    line = crowd.next_line(edit connection, :stranger_or_observer)
    some(:report(id)) = protocol.parse_model_command(line) else return
    report.send(edit connection, id)
    turns.give_way_if_backlogged(edit connection)
  }
}

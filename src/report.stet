// Says which of a run's steps were guessed, and how far off they were.
import tasks
import server/listener { Connection }
import ./lab { RunId, Shared }
import ./protocol

// A run can have millions of steps, so the rig's ticks get a turn after each page of them.
const steps_per_page = 64

// An observer can only ask for reports.
pub fn serve_observer(edit connection: Connection) {
  loop {
    some(:report(id)) = protocol.parse_model_command(protocol.next_line(edit connection))
      else return connection.send("end bad_line\n")
    send(edit connection, id)
  }
}

// Covers the steps that the model had sent when the report was asked for.
pub fn send(edit connection: Connection, wanted: RunId?) {
  send_run(edit connection, wanted else Shared.run_to_report()) catch lab.LabRefusal(refusal) {
    connection.send("error {refusal}\n")
  }
}

fn send_run(edit connection: Connection, id: RunId) {
  step_count = Shared.step_count(id)
  var page = "", guess_count = 0, worst_error = 0
  for number in 1..=step_count {
    if Shared.guess(id, number) is some(guess) {
      page.add(protocol.guess_line(number, guess))
      guess_count += 1
      worst_error = max(worst_error, guess.delay.error.abs())
    }

    if number % steps_per_page == 0 {
      connection.send(page)
      page.clear()
      if tasks.sleep(0s) is not :woke { fail listener.EndReason.aborted }
    }
  }

  connection.send(
    "{page}report {id} steps={step_count} guesses={guess_count} worst_error={worst_error}\n"
  )
}

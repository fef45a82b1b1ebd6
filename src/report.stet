// Says which of a run's steps were guessed, and how far off they were.
import server/listener { Connection }
import ./crowd
import ./lab { RunId, Shared }
import ./protocol
import ./turns

// A run can have millions of steps, so the rig's ticks get a turn after each page of them.
const steps_per_page = 64

// Whether the client's latest line asks for this report.
pub spec fn was_asked_for(wanted: RunId?) -> Bool {
  last crowd.next_line returned line and protocol.parse_model_command(line) == :report(wanted)
}

// Covers the steps that the model had sent when the report was asked for.
pub fn send(edit connection: Connection, wanted: RunId?) {
  claim before send_run(_, id) {
    wanted == id or (wanted is none and Shared.run_to_report returned id)
  }

  send_run(edit connection, wanted else Shared.run_to_report()) catch lab.LabRefusal(refusal) {
    connection.send("error {refusal}\n")
  }
}

// A step has a line only if the lab said that it was guessed.
spec fn line_of(step: CallOf<Shared.guess>) -> [u8] {
  opaque
  some(some(guess)) = step.result else return []
  protocol.guess_line(step.args.number, guess).bytes
}

spec fn lines_of(steps: [CallOf<Shared.guess>]) -> [u8] { steps.flat_map(step => line_of(step)) }

proof fn page_grows(steps: [CallOf<Shared.guess>], earlier: [CallOf<Shared.guess>], start: Int) {
  require 0 <= start <= earlier.size, steps.size == earlier.size + 1, earlier.is_prefix_of(steps)
  claim lines_of(steps[start..]) == lines_of(earlier[start..]) + line_of(steps[earlier.size])
}

spec fn count_of(steps: [CallOf<Shared.guess>]) -> Int {
  steps.count(step => step.result is some(some(_)))
}

spec fn worst_error_of(steps: [CallOf<Shared.guess>]) -> Int {
  step = steps.last() else return 0
  earlier = worst_error_of(steps[..steps.size - 1])
  if step.result is some(some(guess)) { max(earlier, guess.delay.error.abs()) } else { earlier }
}

spec fn totals_of(id: RunId, steps: [CallOf<Shared.guess>], behind: Size?) -> [u8] {
  (guesses, ending) = (count_of(steps), protocol.behind_field(behind))
  "report {id} steps={steps.size} guesses={guesses} worst_error={worst_error_of(steps)}{ending}\n"
}

fn send_run(edit connection: Connection, id: RunId) {
  // It asks about each of this run's steps, once and in order.
  claim before Shared.guess(run, number) { run == id and number == Shared.guess.calls.size + 1 }
  claim if succeeds {
    last Shared.step_count(id) returned count and count == Shared.guess.calls.size
  }

  // Each send is the next page. The last is the only one that isn't full, and it ends with the
  // totals of all of them.
  claim before Connection.send(_, bytes) {
    steps = Shared.guess.calls
    steps.slice(steps_per_page * Connection.send.calls.size, steps.size) is some(page)
      and page.size <= steps_per_page
      and last Shared.total_behind(id) returned behind
      and bytes
        == lines_of(page)
          + if page.size < steps_per_page { totals_of(id, steps, behind) } else { [] }
  }

  claim if succeeds {
    Connection.send.calls.size == Shared.guess.calls.size / steps_per_page + 1
  }

  // There's no wait between these, so a step that comes during the report is in neither.
  step_count = Shared.step_count(id)
  ending = protocol.behind_field(Shared.total_behind(id))
  var page = "", guess_count = 0, worst_error = 0
  for index in 0..step_count {
    invariant Shared.guess.calls.size == index
    invariant Connection.send.calls.size == index / steps_per_page
    invariant page == lines_of(Shared.guess.calls[steps_per_page * Connection.send.calls.size..])
    invariant guess_count == count_of(Shared.guess.calls)
    invariant worst_error == worst_error_of(Shared.guess.calls)

    spec earlier = Shared.guess.calls
    number = index + 1
    if Shared.guess(id, number) is some(guess) {
      page.add(protocol.guess_line(number, guess))
      guess_count += 1
      worst_error = max(worst_error, guess.delay.error.abs())
    }

    // Without this step, the proof takes a long search.
    proof page_grows(Shared.guess.calls, earlier, steps_per_page * Connection.send.calls.size)
    if number % steps_per_page == 0 {
      connection.send(page)
      page.clear()
      turns.give_way(edit connection)
    }
  }

  connection.send(
    "{page}report {id} steps={step_count} guesses={guess_count} worst_error={worst_error}{ending}\n"
  )
}

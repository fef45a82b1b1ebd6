// The example in README.md, played from the page itself.
import server/scenarios
import ../main { with_relay }
import ./bench { receive, run_id_in, send }

with scenarios

const page: [u8] = embed "../../README.md"
const shown_id = "482915730264118"

// Types each line that's marked `>`. What comes back has to be just the lines that are marked `<`.
pub fn play_example() {
  var unread = Map<Text, Text>(), id = "", replies = 0
  for line in page.utf8_lossy().lines() {
    [name, mark, ..] = line.words().list() else continue
    if name is not "rig" | "model" or mark is not ">" | "<" { continue }
    text = line.cut_text(" {mark} ").1 else panic("the line is empty")
    edit waiting = unread.get_or_insert(name, "")
    if mark == ">" {
      expect waiting + receive(name) == ""
      waiting = send(name, "{text}\n")
    } else {
      if waiting == "" { waiting = receive(name) }
      if text == "run {shown_id}" { id = "{run_id_in(waiting)}" }
      shown = "{text.replace(shown_id, id)}\n"
      expect waiting.starts_with(shown)
      waiting = copy waiting[shown.size..]
      replies += 1
    }
  }

  expect replies >= 13 and unread.all((name, waiting) => waiting + receive(name) == "")
}

test "README.md's example runs as shown" { with_relay(() => play_example()) }

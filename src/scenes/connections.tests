// Lines that come in parts, silence, and crowds. Only the scripts in test/ can show what a crowd
// does to memory.
import tasks
import server/scenarios { close, wait }
import ../main { with_relay }
import ./bench { Rig, join_model, last_words, login, receive, send, small_rig, token_of }

with scenarios

test "a line may come in parts, but not be too long or left unfinished" {
  (name, start, reply) = each(
    ("rig", "tick 1\nti", "target 1 0 hold\n"),
    ("model", "step 1 0\njo", "error not_joined\n"),
  )
  (rest, reason) = each(("", "silent"), ("x".repeat(512), "bad_line"))
  with_relay(() => {
    if name == "rig" { Rig.start() } else { login(name, name) }
    for part in [start[..3], start[3..5]] {
      expect send(name, part) == ""
      wait(50s)
    }

    expect send(name, start[5..]) == reply
    if rest == "" { wait(61s) }
    expect last_words(name, rest) == "end {reason}\n"
  })
}

test "a line may have 512 bytes, even if its LF comes long after its CR, and no more" {
  with_relay(() => {
    Rig.start(small_rig)
    expect send("rig", "{"tick 1".pad_end(512)}\r") == ""
    wait(1s)
    expect send("rig", "\n") == "target 1 0 hold\n"
    expect last_words("rig", "{"tick 2".pad_end(513)}\n") == "end bad_line\n"
  })
}

test "an observer that's silent for 60 seconds is dropped" {
  with_relay(() => {
    login("ann", "ann")
    wait(58s)
    expect receive("ann") == ""
    wait(1s)
    expect last_words("ann", "") == "end silent\n"
  })
}

test "of observers who sign in at once, 16 get in, and each that leaves makes way for one more" {
  leaving = each("", "nonsense\n", "{"x".repeat(600)}\n")
  line = "login {token_of("ann")}\n"
  with_relay(() => {
    replies = simulate(only: [], () => tasks.map_index(20, i => send("ann-{i}", line)))
    expect replies.count(reply => reply == "welcome ann\n") == 16
    expect replies.count(reply => reply == "end try_later\n") == 4
    Rig.start()
    join_model()

    first = replies.find("welcome ann\n") else panic("none got in")
    if leaving == "" {
      close("ann-{first}")
    } else {
      expect last_words("ann-{first}", leaving) == "end bad_line\n"
    }

    login("next", "ann")
    expect last_words("last", line) == "end try_later\n"
  })
}

test "however much memory there is, strangers hold 1,024 places at most, and give way to the rig" {
  with_relay(() => {
    replies = tasks.map_index(1030, i => send("stranger-{i}", "login "))
    expect replies.count(reply => reply == "") == 1024
    Rig.start()
    join_model()
  })
}

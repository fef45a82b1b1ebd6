// Signing in, and what each role may do.
import server/scenarios { close, wait }
import ../main { with_relay }
import ./bench { Rig, join_model, last_words, login, send, token_of, usual_rig }

with scenarios

test "a token says who a client is" {
  with_relay(() => {
    for name in ["rig", "model", "ann"] { login(name, name) }
  })
}

test "a client that doesn't sign in is turned away" {
  with_relay(() => {
    expect last_words("a", "login {token_of("eve")}\n") == "end bad_token\n"
    expect last_words("b", "tick 1\n") == "end bad_line\n"
    expect last_words("c", "login {"x".repeat(600)}\n") == "end bad_line\n"
  })
}

test "a token that's nearly right gets the same refusal as any other" {
  right = token_of("rig")
  wrong = each("{right}x", "{right[..right.size - 1]}", right.upper_ascii(), "rig", "rig:{right}")
  with_relay(() => {
    run = Rig.start().run
    close("rig")
    expect last_words("a", "login {wrong}\n{usual_rig}") == "end bad_token\n"
    expect Rig.start().run == run + 1
  })
}

test "a client may take its time to sign in while there's room" {
  with_relay(() => {
    expect send("rig", "login ") == ""
    wait(50s)
    expect send("rig", "{token_of("rig")}\n") == "welcome rig\n"
  })
}

test "the model can't speak for the rig" {
  with_relay(() => {
    Rig.start()
    join_model()
    expect last_words("model", "tick 1\n") == "end bad_line\n"
  })
}

test "an observer can't move the rig or start a run" {
  line = each("join\n", "step 1 160\n", "tick 1\n", usual_rig)
  with_relay(() => {
    login("ann", "ann")
    expect last_words("ann", line) == "end bad_line\n"
  })
}

// Checks that observers get just a quarter of a small relay's 32 places.
import ./helpers/client { Client, Rig }
import ./helpers/relay

fn main() {
  relay.with_small_relay(port => {
    _seated = List.filled_by(8, _ => Client.sign_in(port, "ann"))
    var ninth = Client.connect(port)
    if ninth.login("ann") != "end try_later" { panic("a ninth observer got in") }
    rig = Rig.start(port)
    _ = Client.model_for(port, rig)
  })
}

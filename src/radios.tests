// These call the server directly, as anyone who is signed in could.
import server/scenarios
import ./hill { set_up }
import ./main { play }

with scenarios

test "a radio that would be deafened, or would deafen another, is refused by name" {
  play(() => {
    site = set_up()
    for (channel, reason) in [
      ("C", "Harbor and Taxi would mix at 459.000 MHz and deafen Ferry."),
      ("F", "Harbor and Ferry would mix at 459.500 MHz and deafen Taxi."),
      ("A", "Taxi and Ferry would both transmit at 453.000 MHz."),
    ] {
      expect site.bo.send(site.adding("Ferry", channel)) fails e
        and e.message == "That would leave a clash on Hill. {reason}"
    }

    expect site.bo.send(site.adding("taxi ", "D")) fails e
      and e.message == "This mast already has a radio called Taxi."
    expect site.saved() == ["Taxi on A", "Harbor on B"]
  })
}

test "a move is checked without the channel that the radio leaves" {
  play(() => {
    site = set_up()
    site.bo.send(site.adding("Ferry", "D"))
    expect site.bo.send(site.moving("Ferry", "C")) fails e and e.message.contains("deafen Ferry")
    site.bo.send(site.moving("Ferry", "E"))
    expect site.saved() == ["Taxi on A", "Harbor on B", "Ferry on E"]
  })
}

test "only its installer or an engineer can change a radio" {
  play(() => {
    site = set_up()
    taxi = site.radio("Taxi")
    renaming = Server.radios.update(taxi.radio.id, Edit.of(taxi.details, Details { name: "Cab" }))
    refusal = "You can only change your own radios."
    expect site.bo.send(renaming) fails e and e.message == refusal
    expect site.bo.send(site.moving("Taxi", "V")) fails e and e.message == refusal
    expect site.bo.send(site.removing("Taxi")) fails e and e.message == refusal

    _ = site.ann.send(renaming)
    site.engineer.send(site.moving("Cab", "V"))
    site.ann.send(site.removing("Harbor"))
    expect site.saved() == ["Cab on V"] and site.radio("Cab").mounted.installer == "ann"
  })
}

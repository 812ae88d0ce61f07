// These call the server directly, as anyone who is signed in could.
import tasks
import server/scenarios { kill, start }
import ../share/signals { tuned }
import ./hill { set_up }
import ./main { play }
import ./masts
import ./survey

with scenarios

test "a radio that would be deafened, or would deafen another, is refused by name" {
  play(() => {
    site = set_up()
    for (channel, reason) in [
      ("C", "Harbor and Taxi would mix at 459.000 MHz and deafen Ferry."),
      ("F", "Harbor and Ferry would mix at 459.500 MHz and deafen Taxi."),
      (
        "A",
        "Taxi and Ferry would transmit on overlapping channels, at 453.000 and 453.000 MHz. They need to be 25 kHz apart.",
      ),
    ] {
      expect site.bo.send(site.adding("Ferry", channel)) fails e
        and e.message == "That would leave a clash on Hill. {reason}"
    }

    expect site.bo.send(site.adding("taxi ", "D")) fails e
      and e.message == "This mast already has a radio called Taxi."
    expect site.saved() == ["Taxi on A", "Harbor on B"]
  })
}

test "a move is checked without the channel that the radio leaves" {
  play(() => {
    site = set_up()
    site.bo.send(site.adding("Ferry", "D"))
    expect site.bo.send(site.moving("Ferry", "C")) fails e and e.message.contains("deafen Ferry")
    site.bo.send(site.moving("Ferry", "E"))
    expect site.saved() == ["Taxi on A", "Harbor on B", "Ferry on E"]
  })
}

test "only its installer or an engineer can change a radio" {
  play(() => {
    site = set_up()
    renaming = site.editing("Taxi", it => { it.name = "Cab" })
    refusal = "You can only change your own radios."
    expect site.bo.send(renaming) fails e and e.message == refusal
    expect site.bo.send(site.moving("Taxi", "V")) fails e and e.message == refusal
    expect site.bo.send(site.removing("Taxi")) fails e and e.message == refusal

    _ = site.ann.send(renaming)
    site.engineer.send(site.moving("Cab", "V"))
    site.ann.send(site.removing("Harbor"))
    expect site.saved() == ["Cab on V"] and site.radio("Cab").mounted.installer == "ann"
  })
}

test "of two additions at once that are each clean alone, exactly one is saved" {
  set_time_limit(2m)
  play(() => {
    site = set_up()
    attempts = [(copy site.ann, site.adding("Ferry", "D")), (copy site.bo, site.adding("Bus", "E"))]
    replies =
      simulate(only: [], () => tasks.map_index(2, i => attempts[i].0.post_call(attempts[i].1)))
    expect replies.count(reply => reply.contains("That would leave a clash on Hill.")) == 1
    winner = if replies[0].contains("clash") { "Bus on E" } else { "Ferry on D" }
    expect site.saved() == ["Taxi on A", "Harbor on B", winner]
  })
}

test "of three additions at once that only clash all together, exactly two are saved" {
  set_time_limit(2m)
  play(() => {
    site = hill.set_up_empty([
      ("A", tuned(453_000, 459_500)), ("B", tuned(456_000, 462_500)),
      ("C", tuned(452_400, 459_000)),
    ])
    attempts = [site.adding("1", "A"), site.adding("2", "B"), site.adding("3", "C")]
    people = [copy site.ann, copy site.bo, copy site.engineer]
    replies = simulate(only: [], () => tasks.map_index(3, i => people[i].post_call(attempts[i])))
    loser = replies.find_where(
      reply => reply.contains("2 and 1 would mix at 459.000 MHz and deafen 3.")
    ) else never
    var winners: List<Text> = ["1 on A", "2 on B", "3 on C"]
    _ = winners.remove(loser)
    expect site.saved().sorted() == winners
  })
}

test "a radio is added once, even if it's sent again after a restart" {
  play(() => {
    site = set_up()
    (same_call, adding) = (site.bo.with_header("idempotency-key", "k1"), site.adding("Ferry", "D"))
    same_call.send(adding)
    kill()
    start([])
    same_call.send(adding)
    expect site.saved() == ["Taxi on A", "Harbor on B", "Ferry on D"]
    expect site.ann.send(site.adding("Bus", "E")) fails e and e.message.contains("deafen Ferry")
  })
}

test "a screen that's out of date can't decide on a channel or a radio that has changed" {
  play(() => {
    site = set_up()
    stale = [site.adding("Ferry", "V"), site.removing("Taxi"), site.moving("Taxi", "C")]
    site.edit_channel("V", it => { it.tuning = tuned(166_000, 171_000) })
    site.engineer.send(site.moving("Taxi", "D"))
    for call in stale {
      expect site.ann.send(call) fails e and e.code == "changed_elsewhere"
    }
  })
}

test "an edit to a channel can't leave a clash on any mast that uses it" {
  play(() => {
    site = set_up()
    site.bo.send(site.adding("Crane", "D", mast_id: site.quarry_id))
    site.bo.send(site.adding("Ferry", "D"))

    // D receives 100 kHz from its own stray with B, which is 50 kHz wider than D is.
    site.edit_channel("D", it => { it.tuning.width = 74 })
    expect site.edit_channel("D", it => { it.tuning.width = 75 }) fails e
      and e.message
        == "That would leave a clash on Hill. Harbor and Ferry would mix at 459.300 MHz and deafen Ferry."
    expect site.channel("D").details.tuning.width == 74
  })
}

test "a withdrawn channel takes no more radios, but those on it still count" {
  play(() => {
    site = set_up()
    for name in ["A", "D"] {
      site.edit_channel(name, it => { it.is_permitted = false })
    }

    refusal = "D has been withdrawn. Choose another channel."
    expect site.bo.send(site.adding("Ferry", "D")) fails e and e.message == refusal
    expect site.ann.send(site.moving("Taxi", "D")) fails e and e.message == refusal
    expect site.bo.send(site.adding("Ferry", "C")) fails e and e.message.contains("Taxi")
  })
}

test "a mast or a channel can't be removed while a radio uses it" {
  play(() => {
    site = set_up()
    mast = copy site.bo.send(Server.survey.of_all_masts())[0].mast
    expect site.engineer.send(Server.masts.remove(Seen.of(mast))) fails e
      and e.message.contains("still has radios")
    expect site.engineer.send(Server.channels.remove(Seen.of(site.channel("A")))) fails e
      and e.message.contains("Radios still use")
  })
}

test "a full mast refuses another radio and says why, but its radios can still move" {
  set_time_limit(2m)
  play(() => {
    site = hill.set_up_row(60, 61)
    expect site.bo.send(site.adding("Ferry", "F 61")) fails e
      and e.message == "This mast can't take any more radios."
    site.ann.send(site.moving("R1", "F 61"))
    site.ann.send(site.removing("R2"))
    site.bo.send(site.adding("Ferry", "F 1"))
    expect site.saved().size == 60
  })
}

test "a radio's name can't hide it in a clash, or turn the rest of the sentence backward" {
  play(() => {
    site = set_up()
    expect site.bo.send(site.adding(each("\u{200b}", "Ferry\u{202e}"), "D")) fails e
      and e.message == "That name has hidden characters in it. Type it again."
    expect site.saved() == ["Taxi on A", "Harbor on B"]
  })
}

import server/scenarios
import ./hill { set_up }
import ./main { play }
import ../share/clashes
import ../share/three_way
import ../share/signals

with scenarios

test "a trial finds the clash and the clean channels, and saves nothing" {
  play(() => {
    site = set_up()
    survey = site.bo.send(Server.survey.of_mast(site.id, site.channel("C").id, ""))
    trial = survey.trial else never
    expect survey.lineup.map(it => it.name) == ["Taxi", "Harbor", "New radio"]
    expect trial.found.value.clashes == [:mix(1, 0, 2)]
    expect trial.suggestions.map(it => it.channel.details.name) == ["D", "E", "V"]
    expect site.saved() == ["Taxi on A", "Harbor on B"]
  })
}

test "a channel is called clean just when the server would accept it" {
  play(() => {
    site = set_up()
    for choice in site.bo.send(Server.survey.of_mast(site.id, "", "")).choices {
      is_refused = site.bo.send(site.adding("Ferry", choice.channel.details.name)) fails _
      expect is_refused == (choice.status != :clean)
      if not is_refused { site.bo.send(site.removing("Ferry")) }
    }
  })
}

test "a radio that's moving is left out of the check, and isn't offered its own channel" {
  play(() => {
    site = set_up()
    asking = Server.survey.of_mast(site.id, site.channel("B").id, site.radio("Taxi").radio.id)
    trial = site.ann.send(asking).trial else never
    expect trial.position == 0 and trial.found.value.clashes == [:overlap(0, 1)]
    expect trial.suggestions.map(it => it.channel.details.name) == ["E", "D", "F", "C", "V"]
    expect site.bo.send(asking).moving is none
  })
}

// No release saves this, but the store can be told to start on any rows at all.
test "a hit that a strict mast already has is a clash, whatever is tried there" {
  var db = State {}
  db.masts.insert("hill", state.Mast { name: "Hill", is_strict: true })
  for (name, tuning) in hill.trio_plan {
    db.channels.insert(name, state.Channel { name, tuning, is_permitted: true })
    db.radios.insert(name, state.Radio {
      name,
      mast_id: "hill",
      channel_id: name,
      installer_id: "ann",
    })
  }

  hit: clashes.Clash = :three_way(1, 2, 0, 0)
  expect db.findings_on("hill")
    == Findings { clashes: [hit], clash_count: 1, warnings: three_way.Hits {} }

  far = channels.Channel {
    id: "V",
    details: channels.Details { name: "V", tuning: signals.tuned(165_000, 170_000) },
  }

  expect marks.for_plan([far], neighbors.on(db, "hill", none))[0].status == :clash
  expect marks.for_plan([far], neighbors.on(db, "hill", "P"))[0].status == :clean
  expect findings.among(db.tunings_of("hill") + [far.details.tuning], true, 3).clashes == [hit]
}

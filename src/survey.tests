import server/scenarios
import ./hill { set_up }
import ./main { play }

with scenarios

test "a trial finds the clash and the clean channels, and saves nothing" {
  play(() => {
    site = set_up()
    survey = site.bo.send(Server.survey.of_mast(site.id, site.channel("C").id, ""))
    trial = survey.trial else never
    expect survey.lineup.map(it => it.name) == ["Taxi", "Harbor", "New radio"]
    expect trial.clashes == [:mix(1, 0, 2)]
    expect trial.suggestions.map(it => it.channel.details.name) == ["D", "E", "V"]
    expect site.saved() == ["Taxi on A", "Harbor on B"]
  })
}

test "a channel is called clean just when the server would accept it" {
  play(() => {
    site = set_up()
    for choice in site.bo.send(Server.survey.of_mast(site.id, "", "")).choices {
      is_refused = site.bo.send(site.adding("Ferry", choice.channel.details.name)) fails _
      expect is_refused == (choice.status != :clean)
      if not is_refused { site.bo.send(site.removing("Ferry")) }
    }
  })
}

test "a radio that's moving is left out of the check, and isn't offered its own channel" {
  play(() => {
    site = set_up()
    asking = Server.survey.of_mast(site.id, site.channel("B").id, site.radio("Taxi").radio.id)
    trial = site.ann.send(asking).trial else never
    expect trial.position == 0 and trial.clashes == [:overlap(0, 1)]
    expect trial.suggestions.map(it => it.channel.details.name) == ["E", "D", "F", "C", "V"]
    expect site.bo.send(asking).moving is none
  })
}

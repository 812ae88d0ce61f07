import calls { Edit, Seen }
import test_tabs { css }
import server/scenarios
import ./hill { set_up }
import ./main { play }
import ./masts
import ./radios
import ./survey

with scenarios

test "the history says who did what, newest first, ten at a time" with test_tabs {
  play(() => {
    site = set_up()
    for _ in 0..3 {
      site.bo.send(site.adding("Ferry", "D"))
      site.bo.send(site.removing("Ferry"))
    }

    taxi = site.radio("Taxi")
    _ = site.ann.send(Server.radios.update(taxi.radio.id, Edit.of(taxi.details, radios.Details {
      name: "Cab",
    })))

    site.engineer.send(site.moving("Cab", "V"))
    site.edit_channel("V", it => { it.tuning.width = 20 })
    expect site.bo.send(site.adding("Refused", "V")) fails _

    tab = site.bo.open_tab("/masts/{site.id}")
    expect tab.texts(css(".history li p"))[..4] == [
      "Admin retuned Cab by editing V",
      "Admin moved Cab from A to V",
      "ann renamed Taxi to Cab",
      "bo removed Ferry from D",
    ]
    tab.click("Older")
    expect tab.texts(css(".history li p")) == ["ann added Taxi on A"]
    tab.visit("/masts/{site.quarry_id}")
    expect tab.is_visible("Nothing has happened here yet.")
  })
}

test "a mast's history goes with it" {
  play(() => {
    site = set_up()
    for name in ["Taxi", "Harbor"] { site.ann.send(site.removing(name)) }
    mast = site.bo.send(Server.survey.of_mast(site.id, "", "")).mast
    site.engineer.send(Server.masts.remove(Seen.of(mast)))
    expect site.bo.send(Server.history.of_mast(site.id, "")).entries.is_empty()
    expect site.bo.send(site.adding("Ferry", "D")) fails e
      and e.message == "That mast isn't in the register any more."
  })
}

import calls { Seen }
import test_tabs { css }
import server/scenarios { kill, start, wait }
import ./hill { set_up }
import ./main { play }
import ./masts
import ./survey

with scenarios

test "the history says who did what, newest first, ten at a time" with test_tabs {
  play(() => {
    site = set_up()
    for _ in 0..3 {
      site.bo.send(site.adding("Ferry", "D"))
      site.bo.send(site.removing("Ferry"))
    }

    _ = site.ann.send(site.editing("Taxi", it => { it.name = "Cab" }))
    site.engineer.send(site.moving("Cab", "V"))
    site.edit_channel("V", it => { it.tuning.width = 20 })
    expect site.bo.send(site.adding("Refused", "V")) fails _

    tab = site.bo.open_tab("/masts/{site.id}")
    expect tab.texts(css(".history li p"))[..4] == [
      "Admin retuned Cab by editing V",
      "Admin moved Cab from A to V",
      "ann renamed Taxi to Cab",
      "bo removed Ferry from D",
    ]
    tab.click("Older")
    expect tab.texts(css(".history li p")) == ["ann added Taxi on A"]
    tab.visit("/masts/{site.quarry_id}")
    expect tab.is_visible("Nothing has happened here yet.")
  })
}

test "a mast's history goes with it" {
  play(() => {
    site = set_up()
    for name in ["Taxi", "Harbor"] { site.ann.send(site.removing(name)) }
    mast = site.bo.send(Server.survey.of_mast(site.id, "", "")).mast
    site.engineer.send(Server.masts.remove(Seen.of(mast)))
    expect site.bo.send(Server.history.of_mast(site.id, "")).entries.is_empty()
    expect site.bo.send(site.adding("Ferry", "D")) fails e
      and e.message == "That mast isn't in the register any more."
  })
}

test "one installer can't go on adding to the history until the server is full" {
  set_time_limit(5m)
  play(() => {
    site = set_up()
    site.bo.send(site.adding("1", "D"))
    for number in 2..=2_000 {
      _ = site.bo.send(site.editing("{number - 1}", it => { it.name = "{number}" }))
    }

    kill()
    start([])
    expect site.bo.send(site.moving("2000", "V")) fails e
      and e.message == "You've made 2,000 changes today. Try again tomorrow, or ask an engineer."
    site.ann.send(site.removing("Taxi"))
    site.engineer.send(site.moving("2000", "A"))
    wait(15h)
    site.bo.send(site.moving("2000", "V"))
    expect site.saved() == ["Harbor on B", "2000 on V"]
  })
}

// A plan with offset channels. X overlaps both W and Y, which only touch each other.
import calls { Edit }
import tasks
import test_tabs { css }
import server/scenarios
import ../share/signals { Tuning, tuned }
import ./channels
import ./hill { Hill, set_up_empty }
import ./history
import ./main { play }
import ./screens { marked, suggested }
import ./state { Name }

with scenarios, test_tabs

const plan: List<(Name, Tuning)> = [
  ("W", tuned(453_000, 459_500)),
  ("X", tuned(453_012, 459_512)),
  ("Y", tuned(453_025, 459_525)),
]

fn with_taxi_on_w(more_channels: [(Name, Tuning)] = []) -> Hill {
  site = set_up_empty(plan + more_channels)
  site.ann.send(site.adding("Taxi", "W"))
  site
}

test "a channel that overlaps a transmitter is marked as clashing, and isn't suggested" {
  play(() => {
    site = with_taxi_on_w()
    tab = site.bo.open_tab("/")
    expect tab.texts(css(".room")) == ["1 of 3 channels clean", "3 of 3 channels clean"]

    tab.visit("/masts/{site.id}")
    tab.click("Try W, in use")
    expect tab.texts(css(".close-up small")) == ["0 kHz apart, where 25 kHz is needed"]
    expect suggested(tab) == ["Y"]

    tab.click("Try X, would clash")
    expect tab.texts(css(".clashes p")) == [
      "Taxi and New radio would transmit on overlapping channels, at 453.000 and 453.012 MHz. They need to be 25 kHz apart.",
    ]
    expect tab.texts(css(".clashes ul li"))
      == ["1 Taxi on W transmits · ann", "2 New radio on X also transmits · bo"]
    expect tab.texts(css(".close-up small")) == ["12 kHz apart, where 25 kHz is needed"]
    expect suggested(tab) == ["Y"]
  })
}

test "an overlapping transmitter is refused, whichever comes first" {
  play(() => {
    site = set_up_empty(plan)
    (first, second) = each((("Taxi", "W"), ("Bus", "X")), (("Bus", "X"), ("Taxi", "W")))
    site.ann.send(site.adding(first.0, first.1))
    expect site.bo.send(site.adding(second.0, second.1)) fails e and e.code == "clash"
    expect site.saved() == ["{first.0} on {first.1}"]
  })
}

test "transmit channels may touch on either side, but not share a kilohertz" {
  play(() => {
    site = with_taxi_on_w([
      ("24 above", tuned(453_024, 459_524)),
      ("24 below", tuned(452_976, 459_476)),
      ("25 below", tuned(452_975, 459_475)),
    ])
    tab = site.bo.open_tab("/masts/{site.id}")
    expect marked(tab, "clash") == ["24 below", "X", "24 above"]
    expect marked(tab, "clean") == ["25 below", "Y"]
  })
}

test "a wide and a narrow transmitter need half of each one's width between them" {
  play(() => {
    more_channels: List<(Name, Tuning)> = [
      ("Wide", tuned(453_000, 459_500, width: 200)),
      ("105 above", tuned(453_105, 465_000, width: 12)),
      ("106 above", tuned(453_106, 465_000, width: 12)),
    ]
    site = set_up_empty(plan + more_channels)
    site.ann.send(site.adding("Link", "Wide"))
    tab = site.bo.open_tab("/masts/{site.id}")
    expect marked(tab, "clash") == ["W", "X", "Y", "105 above"]
    expect marked(tab, "clean") == ["106 above"]
  })
}

test "a move or a channel edit that would make transmitters overlap changes nothing" {
  play(() => {
    site = with_taxi_on_w()
    site.bo.send(site.adding("Bus", "Y"))
    earlier_history = site.bo.send(Server.history.of_mast(site.id, ""))
    expect site.bo.send(site.moving("Bus", "X")) fails e and e.code == "clash"
    expect site.edit_channel("Y", it => { it.tuning.width = 26 }) fails e
      and e.message.ends_with("at 453.000 and 453.025 MHz. They need to be 26 kHz apart.")
    expect site.saved() == ["Taxi on W", "Bus on Y"]
    expect site.channel("Y").details.tuning.width == 25
    expect site.bo.send(Server.history.of_mast(site.id, "")) == earlier_history

    site.bo.send(site.removing("Bus"))
    site.ann.send(site.moving("Taxi", "X"))
    expect site.saved() == ["Taxi on X"]
  })
}

test "of two overlapping transmitters that are added at once, exactly one is saved" {
  set_time_limit(2m)
  play(() => {
    site = set_up_empty(plan)
    attempts = [(copy site.ann, site.adding("Taxi", "W")), (copy site.bo, site.adding("Bus", "X"))]
    replies =
      simulate(only: [], () => tasks.map_index(2, i => attempts[i].0.post_call(attempts[i].1)))
    expect replies.count(reply => reply.contains("That would leave a clash on Hill.")) == 1
    expect site.saved() == [if replies[0].contains("clash") { "Bus on X" } else { "Taxi on W" }]
  })
}

test "of a move and a channel edit at once that would overlap together, exactly one is saved" {
  set_time_limit(2m)
  play(() => {
    site = with_taxi_on_w([("Far", tuned(454_000, 460_500))])
    site.bo.send(site.adding("Bus", "Far"))
    channel = site.channel("W")
    wider = channels.Details { ..channel.details, tuning: tuned(453_000, 459_500, width: 26) }
    widening = Server.channels.update(channel.id, Edit.of(channel.details, wider))
    moving = site.moving("Bus", "Y")
    replies = simulate(only: [], () => tasks.map_index(2, i => {
      if i == 0 { site.bo.post_call(moving) } else { site.engineer.post_call(widening) }
    }))

    expect replies.count(reply => reply.contains("That would leave a clash on Hill.")) == 1
    (bus, width) = if replies[0].contains("clash") { ("Bus on Far", 26) } else { ("Bus on Y", 25) }
    expect site.saved() == ["Taxi on W", bus] and site.channel("W").details.tuning.width == width
  })
}

test "sharing only a receive frequency is no clash, and nor is an overlap with another mast" {
  play(() => {
    site = with_taxi_on_w([("Same receiver", tuned(454_000, 459_500))])
    tab = site.bo.open_tab("/masts/{site.id}")
    expect marked(tab, "clean") == ["Y", "Same receiver"]
    tab.visit("/masts/{site.quarry_id}")
    expect marked(tab, "clean") == ["W", "X", "Y", "Same receiver"]
  })
}

// Trying a radio on a mast, through the page.
import test_tabs { css }
import server/scenarios { becomes_true, wait }
import ../share/signals { tuned }
import ./channels
import ./hill { set_up, set_up_sample }
import ./history
import ./main { play }
import ./screens { marked, suggested }

with scenarios, test_tabs

test "an installer sees who is behind a clash, and takes a suggested channel" {
  play(() => {
    site = set_up()
    tab = site.bo.open_tab("/masts/{site.id}")
    expect tab.is_visible("3 of 7 channels clean") and marked(tab, "clean") == ["V", "D", "E"]
    expect marked(tab, "clash") == ["C", "F"] and marked(tab, "in_use") == ["A", "B"]

    tab.click("Try F, would clash")
    expect tab.is_visible("F would cause 1 clash") and not tab.is_visible("Add radio on F")
    expect tab.is_visible("Transmit 452.500 MHz, receive 458.800 MHz, 25 kHz wide")
    expect tab.is_visible("Harbor and New radio would mix at 459.500 MHz and deafen Taxi.")
    expect tab.texts(css(".clashes ul li")) == [
      "2 Harbor on B is doubled · ann",
      "3 New radio on F is subtracted · bo",
      "1 Taxi on A is deafened · ann",
    ]
    expect suggested(tab) == ["D", "E", "V"]
    expect tab.texts(css(".suggestions small")) == ["452.700", "455.950", "165.000"]

    tab.click("Switch to D, clean")
    tab.type("Radio name", "Ferry")
    tab.click("Add radio on D")
    expect site.saved() == ["Taxi on A", "Harbor on B", "Ferry on D"]
    expect tab.address() == "/masts/{site.id}" and marked(tab, "clean") == ["V"]
  })
}

test "the channels can be narrowed to the clean ones, or by frequency" {
  play(() => {
    site = set_up()
    tab = site.bo.open_tab("/masts/{site.id}")
    tab.type("Find a channel", "452.")
    expect tab.texts(css(".picker strong")) == ["C", "F", "D"]
    tab.click("Only clean")
    expect tab.texts(css(".picker strong")) == ["D"]
  })
}

test "an installer moves a radio to a channel that only it was blocking" {
  play(() => {
    site = set_up()
    tab = site.ann.open_tab("/radios")
    tab.click("Change Harbor")
    tab.click("Move to another channel")
    tab.click("Try F, clean")
    tab.click("Try C, clean")
    tab.click("Move to C")
    expect site.saved() == ["Taxi on A", "Harbor on C"] and tab.is_visible("Try a radio")
  })
}

test "the loser of a race is told why, and keeps what they typed" {
  play(() => {
    site = set_up()
    tab = site.bo.open_tab("/masts/{site.id}")
    tab.click("Try E, clean")
    tab.type("Radio name", "Bus")
    tab.set_network(:late_request(2s))
    tab.click("Add radio on E")
    site.ann.send(site.adding("Ferry", "D"))
    tab.set_network(:ok)
    wait(20s)
    expect tab.has_text(
      css(".toasts"),
      "Your radio wasn't added. That would leave a clash on Hill.",
    )
    expect tab.is_visible("New radio and Ferry would mix at 459.200 MHz and deafen Ferry.")

    tab.click("Switch to V, clean")
    expect not tab.has_text(css(".verdict"), "clash")
    tab.click("Add radio on V")
    expect site.saved()[2..] == ["Ferry on D", "Bus on V"]
  })
}

test "a radio is added once, whatever the network does" {
  play(() => {
    site = set_up()
    tab = site.bo.open_tab("/masts/{site.id}?channel={site.channel("D").id}")
    tab.type("Radio name", "Ferry")
    tab.set_network(each(:lost_request(1), :lost_reply(1), :repeat(5s)))
    tab.click("Add radio on D")
    wait(45s)
    expect site.saved()[2..] == ["Ferry on D"] and tab.count(css(".verdict")) == 0
  })
}

test "an open trial follows the engineer's withdrawals" {
  play(() => {
    site = set_up()
    tab = site.bo.open_tab("/masts/{site.id}")
    tab.click("Try C, would clash")
    for name in ["D", "E", "V"] {
      site.edit_channel(name, it => { it.is_permitted = false })
    }

    expect becomes_true(20s, () => tab.has_text(css(".verdict"), "No other channel is clean here."))
    site.edit_channel("C", it => { it.is_permitted = false })
    expect becomes_true(20s, () => tab.has_text(css(".result"), "no longer permitted"))
  })
}

test "a move doesn't turn into an addition if the radio is removed meanwhile" {
  play(() => {
    site = set_up()
    tab = site.ann.open_tab("/masts/{site.id}")
    tab.click("Change Harbor")
    tab.click("Move to another channel")
    tab.click("Try D, clean")
    expect tab.is_visible("Move to D")
    site.engineer.send(site.removing("Harbor"))
    expect becomes_true(20s, () => tab.has_text(css(".result"), "That radio has been removed"))
    tab.click("Start again")
    tab.click("Try D, clean")
    expect tab.is_visible("Add radio on D")
  })
}

test "a move that loses a race is explained" {
  play(() => {
    site = set_up()
    tab = site.ann.open_tab("/masts/{site.id}?moving={site.radio("Harbor").radio.id}")
    tab.click("Try E, clean")
    tab.set_network(:late_request(2s))
    tab.click("Move to E")
    site.bo.send(site.adding("Ferry", "D"))
    tab.set_network(:ok)
    expect becomes_true(10s, () => tab.has_text(css("body"), "That would leave a clash on Hill."))
    expect site.saved() == ["Taxi on A", "Harbor on B", "Ferry on D"]
  })
}

test "every clash is listed, of whatever kind, three at first" {
  play(() => {
    site = set_up()

    // This transmits on A's receiver, and listens where A and B mix below them.
    site.edit_channel("C", it => { it.tuning = tuned(459_500, 450_000, width: 1_300) })
    tab = site.bo.open_tab("/masts/{site.id}")
    tab.click("Try C, would clash")
    expect tab.texts(css(".clashes p")) == [
      "Taxi and Harbor would mix at 450.000 MHz and deafen New radio.",
      "New radio would transmit at 459.500 MHz and deafen Taxi.",
      "New radio and Harbor would mix at 463.000 MHz and deafen Harbor.",
    ]

    site.edit_channel("C", it => { it.tuning.width = 2_500 })
    expect becomes_true(20s, () => tab.is_visible("C would cause 4 clashes"))
    tab.click("Show more (1 left)")
    expect tab.count(css(".clashes p")) == 4
    expect tab.is_visible("Harbor and New radio would mix at 452.500 MHz and deafen New radio.")
  })
}

test "of two suggestions that transmit on one frequency, the older channel comes first" {
  play(() => {
    site = set_up_sample()
    twin = channels.Details { name: "A twin", tuning: tuned(453_600, 470_000) }
    site.engineer.send(Server.channels.add(twin))
    tab = site.ann.open_tab("/masts/{site.id}")
    tab.click("Try UHF 8, would clash")
    expect suggested(tab) == ["UHF 9", "A twin", "UHF 6", "UHF 5", "UHF 11"]
  })
}

test "a move to the channel that a radio is on isn't offered, and changes nothing" {
  play(() => {
    site = set_up_sample()
    tab = site.engineer.open_tab("/masts/{site.id}")
    tab.click("Change City taxis")
    tab.click("Move to another channel")
    tab.click("Try UHF 1, in use")
    expect tab.is_visible("UHF 1 is clean") and tab.is_visible("City taxis is on this channel now.")
    expect tab.count(css(".verdict button")) == 0
    tab.click("End trial")
    expect tab.is_visible("Try a radio") and tab.is_visible("21 of 30 channels clean")

    earlier_history = site.engineer.send(Server.history.of_mast(site.id, ""))
    site.engineer.send(site.moving("City taxis", "UHF 1"))
    expect site.engineer.send(Server.history.of_mast(site.id, "")) == earlier_history
  })
}

test "a search that finds no clean channel says so" {
  play(() => {
    site = set_up_sample()
    tab = site.ann.open_tab("/masts/{site.id}")
    tab.type("Find a channel", "UHF 22")
    expect not tab.is_visible("No channel matches that.")
    tab.click("Only clean")
    expect tab.is_visible("No channel matches that.")
  })
}

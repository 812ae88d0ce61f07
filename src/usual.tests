// An installer's usual channels, through the page. Every trial is on Beacon Hill.
import test_tabs { BrowserTab, css }
import server/scenarios { TestClient, wait }
import ../share/signals { tuned }
import ./hill { Hill, set_up_sample }
import ./main { play }
import ./masts
import ./channels
import ./screens { suggested }

with scenarios, test_tabs

// The radio is named for its channel and mast, as in "UHF 15 at Old Quarry".
fn add(site: Hill, installer: TestClient, channel: Str, mast: Str) {
  name = state.Name("{channel} at {mast}")
  installer.send(site.adding(name, channel, mast_id: site.mast_named(mast).id))
}

fn trying(site: Hill, user: TestClient, channel: Str, moving: Str = "") -> BrowserTab {
  moving_id = if moving.is_empty() { "" } else { site.radio(moving).radio.id }
  user.open_tab("/masts/{site.id}?channel={site.channel(channel).id}&moving={moving_id}")
}

fn used_on(tab: BrowserTab) -> List<Text> { tab.texts(css(".used-on")) }

// What a screen reader says of each suggestion.
fn spoken(tab: BrowserTab) -> List<Text> {
  List.filled_by(tab.count(css(".suggestions button")), at => {
    tab.attribute(css(".suggestions button:nth-child({at + 1})"), "aria-label") else never
  })
}

fn uhf(numbers: [Int]) -> List<Text> { numbers.map(it => "UHF {it}") }

test "a trial begins with the installer's own channels from other masts" {
  play(() => {
    site = set_up_sample()
    tab = trying(site, site.ann, "UHF 8")
    expect suggested(tab) == uhf([9, 6, 5, 11, 12]) and used_on(tab) == []
    eves = trying(site, site.engineer, "UHF 8")
    expect suggested(eves) == uhf([3, 24, 9, 6, 5])
    expect used_on(eves) == ["used on Harbor Light", "used on Harbor Light"]

    add(site, site.ann, "UHF 15", "Old Quarry")
    wait(5s)
    expect suggested(tab) == uhf([15, 9, 6, 5, 11]) and used_on(tab) == ["used on Old Quarry"]
    bos = trying(site, site.bo, "UHF 8")
    expect suggested(bos) == uhf([9, 6, 5, 11, 12]) and used_on(bos) == []

    add(site, site.ann, "UHF 9", "Old Quarry")
    add(site, site.ann, "VHF 4", "Old Quarry")
    wait(5s)
    expect suggested(tab) == uhf([9, 15, 6, 5, 11])
    expect used_on(tab) == ["used on Old Quarry", "used on Old Quarry"]
    tab.click("Try UHF 16, clean, with a warning")
    expect suggested(tab) == uhf([15, 9, 17, 18, 19])
    tab.click("Try UHF 5, clean")
    expect suggested(tab) == [] and tab.is_visible("UHF 5 is clean")

    add(site, site.ann, "UHF 15", "Harbor Light")
    tab.click("Try UHF 8, would clash")
    wait(5s)
    expect suggested(tab) == uhf([9, 15, 6, 5, 11])
    expect used_on(tab) == ["used on Old Quarry", "used on Harbor Light and 1 more"]
    expect spoken(tab) == [
      "Switch to UHF 9, clean, used on Old Quarry",
      "Switch to UHF 15, clean, used on Harbor Light and 1 more",
      "Switch to UHF 6, clean",
      "Switch to UHF 5, clean",
      "Switch to UHF 11, clean",
    ]

    site.ann.send(site.adding("Depot", "UHF 5"))
    move = trying(site, site.engineer, "UHF 8", moving: "Depot")
    expect suggested(move) == uhf([9, 15, 6, 11, 12])
    expect used_on(move) == ["used on Old Quarry", "used on Harbor Light and 1 more"]
    move.click("Switch to UHF 15, clean, used on Harbor Light and 1 more")
    move.click("Move to UHF 15")
    expect site.saved().has("Depot on UHF 15")
  })
}

test "a channel is usual at exactly 10 MHz, and not once it's edited to be further" {
  play(() => {
    site = set_up_sample()
    edge = channels.Details { name: "Edge", tuning: tuned(463_525, 480_000) }
    site.engineer.send(Server.channels.add(edge))
    add(site, site.bo, "Edge", "Old Quarry")
    tab = trying(site, site.bo, "UHF 8")
    expect suggested(tab) == ["Edge", "UHF 9", "UHF 6", "UHF 5", "UHF 11"]
    expect used_on(tab) == ["used on Old Quarry"]

    site.edit_channel("Edge", it => { it.tuning.transmit = 463.526 })
    wait(5s)
    expect suggested(tab) == uhf([9, 6, 5, 11, 12]) and used_on(tab) == []
  })
}

test "the mark follows the other masts, counts only the installer's, and names the first listed" {
  play(() => {
    site = set_up_sample()
    for name in ["mill", "Abbey"] {
      _ = site.engineer.send(Server.masts.add(masts.Details { name: state.Name(name) }))
    }

    add(site, site.bo, "UHF 15", "Abbey")
    for mast in ["Old Quarry", "mill", "Harbor Light"] { add(site, site.ann, "UHF 15", mast) }
    tab = trying(site, site.ann, "UHF 8")
    expect used_on(tab) == ["used on Harbor Light and 2 more"]

    site.rename_mast("Harbor Light", "Pier")
    wait(5s)
    expect suggested(tab)[0] == "UHF 15" and used_on(tab) == ["used on mill and 2 more"]

    site.ann.send(site.removing("UHF 15 at mill"))
    wait(5s)
    expect suggested(tab)[0] == "UHF 15" and used_on(tab) == ["used on Old Quarry and 1 more"]
    site.engineer.send(site.moving("UHF 15 at Old Quarry", "UHF 17"))
    wait(5s)
    expect suggested(tab) == uhf([15, 17, 9, 6, 5])
    expect used_on(tab) == ["used on Pier", "used on Old Quarry"]
  })
}

test "a usual channel isn't offered if it would clash here, is in use here or is withdrawn" {
  play(() => {
    site = set_up_sample()
    tab = trying(site, site.ann, "UHF 8")
    for channel in uhf([8, 10, 22]) { add(site, site.ann, channel, "Old Quarry") }
    wait(5s)
    expect suggested(tab) == uhf([9, 6, 5, 11, 12])

    add(site, site.ann, "UHF 15", "Harbor Light")
    wait(5s)
    expect suggested(tab) == uhf([15, 9, 6, 5, 11])
    site.edit_channel("UHF 15", it => { it.is_permitted = false })
    wait(5s)
    expect suggested(tab) == uhf([9, 6, 5, 11, 12])
  })
}

test "a usual channel with a warning is offered after a clash, and only on a standard mast" {
  play(() => {
    site = set_up_sample()
    add(site, site.ann, "UHF 23", "Old Quarry")
    expect suggested(trying(site, site.ann, "UHF 16")) == uhf([17, 18, 19, 20, 24])
    tab = trying(site, site.ann, "UHF 8")
    expect suggested(tab) == uhf([23, 9, 6, 5, 11])
    expect spoken(tab)[0] == "Switch to UHF 23, clean, with a warning, used on Old Quarry"
    site.make_strict()
    wait(5s)
    expect suggested(tab) == uhf([9, 6, 5, 11, 12])
  })
}

test "a radio that's moving isn't offered the channel that it's on, though that's a usual one" {
  play(() => {
    site = set_up_sample()
    site.ann.send(site.adding("Depot", "UHF 5"))
    add(site, site.ann, "UHF 5", "Old Quarry")
    expect suggested(trying(site, site.ann, "UHF 8", moving: "Depot")) == uhf([9, 6, 11, 12, 3])
  })
}

test "the heading says when there's a usual channel among the suggestions" {
  play(() => {
    site = set_up_sample()
    (eves, anns) = (trying(site, site.engineer, "UHF 8"), trying(site, site.ann, "UHF 8"))
    expect suggested(eves) == uhf([3, 24, 9, 6, 5]) and suggested(anns) == uhf([9, 6, 5, 11, 12])
    expect eves.texts(css(".verdict h3")) == ["Usual and nearest clean channels"]
    expect anns.texts(css(".verdict h3")) == ["Nearest clean channels"]

    for tab in [eves, anns] { tab.click("Try UHF 16, clean, with a warning") }
    expect eves.texts(css(".verdict h3"))[0] == "Usual and nearest clean channels with no warning"
    expect anns.texts(css(".verdict h3"))[0] == "Nearest clean channels with no warning"
  })
}

// An installer's usual channels, through the page. Every trial is on Beacon Hill.
import calls { Seen }
import test_tabs { BrowserTab, css }
import server/scenarios { TestClient, wait }
import ../share/signals { tuned }
import ./hill { Hill, set_up_sample }
import ./main { play }
import ./radios { Details }
import ./masts
import ./survey
import ./channels

with scenarios, test_tabs

fn mast_named(site: Hill, name: Str) -> masts.Mast {
  site.engineer.send(Server.survey.of_all_masts())
      .map(it => it.mast)
      .first_where(it => it.details.name == name)
    else panic("no such mast")
}

// The radio is named for its channel and mast, as in "UHF 15 at Old Quarry".
fn add(site: Hill, installer: TestClient, channel: Str, mast: Str) {
  (seen, details) =
    (Seen.of(site.channel(channel)), Details { name: state.Name("{channel} at {mast}") })
  installer.send(Server.radios.add(mast_named(site, mast).id, seen, details))
}

fn trying(site: Hill, user: TestClient, channel: Str, moving: Str = "") -> BrowserTab {
  moving_id = if moving.is_empty() { "" } else { site.radio(moving).radio.id }
  user.open_tab("/masts/{site.id}?channel={site.channel(channel).id}&moving={moving_id}")
}

// What's suggested, once the screen has had time to follow any change.
fn offered(tab: BrowserTab) -> List<Text> {
  wait(5s)
  tab.texts(css(".suggestions strong"))
}

fn uhf(numbers: [Int]) -> List<Text> { numbers.map(it => "UHF {it}") }

test "a trial begins with the installer's own channels from other masts" {
  play(() => {
    site = set_up_sample()
    tab = trying(site, site.ann, "UHF 8")
    expect offered(tab) == uhf([9, 6, 5, 11, 12])
    eves = trying(site, site.engineer, "UHF 8")
    expect offered(eves) == uhf([3, 24, 9, 6, 5])

    add(site, site.ann, "UHF 15", "Old Quarry")
    expect offered(tab) == uhf([15, 9, 6, 5, 11])
    bos = trying(site, site.bo, "UHF 8")
    expect offered(bos) == uhf([9, 6, 5, 11, 12])

    add(site, site.ann, "UHF 9", "Old Quarry")
    add(site, site.ann, "VHF 4", "Old Quarry")
    expect offered(tab) == uhf([9, 15, 6, 5, 11])
    tab.click("Try UHF 16, clean, with a warning")
    expect offered(tab) == uhf([15, 9, 17, 18, 19])
    tab.click("Try UHF 5, clean")
    expect offered(tab) == [] and tab.is_visible("UHF 5 is clean")

    add(site, site.ann, "UHF 15", "Harbor Light")
    tab.click("Try UHF 8, would clash")
    expect offered(tab) == uhf([9, 15, 6, 5, 11])

    site.ann.send(site.adding("Depot", "UHF 5"))
    move = trying(site, site.engineer, "UHF 8", moving: "Depot")
    expect offered(move) == uhf([9, 15, 6, 11, 12])
  })
}

test "a channel is usual at exactly 10 MHz, and not once it's edited to be further" {
  play(() => {
    site = set_up_sample()
    edge = channels.Details { name: "Edge", tuning: tuned(463_525, 480_000) }
    site.engineer.send(Server.channels.add(edge))
    add(site, site.bo, "Edge", "Old Quarry")
    tab = trying(site, site.bo, "UHF 8")
    expect offered(tab) == ["Edge", "UHF 9", "UHF 6", "UHF 5", "UHF 11"]

    site.edit_channel("Edge", it => { it.tuning.transmit = 463.526 })
    expect offered(tab) == uhf([9, 6, 5, 11, 12])
  })
}

test "a usual channel isn't offered if it would clash here, is in use here or is withdrawn" {
  play(() => {
    site = set_up_sample()
    tab = trying(site, site.ann, "UHF 8")
    for channel in uhf([8, 10, 22]) { add(site, site.ann, channel, "Old Quarry") }
    expect offered(tab) == uhf([9, 6, 5, 11, 12])

    add(site, site.ann, "UHF 15", "Harbor Light")
    expect offered(tab) == uhf([15, 9, 6, 5, 11])
    site.edit_channel("UHF 15", it => { it.is_permitted = false })
    expect offered(tab) == uhf([9, 6, 5, 11, 12])
  })
}

test "a usual channel with a warning is offered after a clash, and only on a standard mast" {
  play(() => {
    site = set_up_sample()
    add(site, site.ann, "UHF 23", "Old Quarry")
    expect offered(trying(site, site.ann, "UHF 16")) == uhf([17, 18, 19, 20, 24])
    tab = trying(site, site.ann, "UHF 8")
    expect offered(tab) == uhf([23, 9, 6, 5, 11])
    site.make_strict()
    expect offered(tab) == uhf([9, 6, 5, 11, 12])
  })
}

test "a radio that's moving isn't offered the channel that it's on, though that's a usual one" {
  play(() => {
    site = set_up_sample()
    site.ann.send(site.adding("Depot", "UHF 5"))
    add(site, site.ann, "UHF 5", "Old Quarry")
    expect offered(trying(site, site.ann, "UHF 8", moving: "Depot")) == uhf([9, 6, 11, 12, 3])
  })
}

// Mending a register that an older release saved with clashes, by the steps in README.md.
import test_tabs { BrowserTab, css }
import server/scenarios { anonymous, checkpoint, start }
import ./account { joined, mailed_code, signed_in }
import ./hill { Hill }
import ./main { play_on }
import ./reset
import ./screens { card, marked }
import ./survey

with scenarios, test_tabs

// Commit 401a4a9 saved this, before overlaps were clashes. It has the sample, and two more radios:
// Wide link overlaps City taxis on Beacon Hill, and Pier office overlaps Ferry crew on Harbor
// Light.
const head: [u8] = embed "../test/old_register/state.0"
const journal: [u8] = embed "../test/old_register/state.1"
const end: [u8] = embed "../test/old_register/state.end"

// The scene is given Harbor Light. A simulated start doesn't test the rows, so it's as if the
// `skip-invariants:` line were there.
fn play_old_register(scene: fn(Hill)) {
  files: [(Str, [u8])] = [
    ("data/state.0", head),
    ("data/state.1", journal),
    ("data/state.end", end),
  ]
  play_on(files, () => {
    // Nor can a simulation check a real password's hash.
    since = checkpoint()
    anonymous().send(Server.reset.send_link("admin@example.com"))
    anonymous().send(Server.reset.set_password(mailed_code("admin", since), "a-password"))

    engineer = signed_in("admin")
    ids = engineer.send(Server.survey.of_all_masts()).map(it => it.mast.id)
    scene(Hill { id: ids[1], quarry_id: ids[2], engineer, ann: joined("ann"), bo: joined("bo") })
  })
}

fn clashing_masts(tab: BrowserTab) -> List<Text> {
  masts: List<Text> = ["Beacon Hill", "Harbor Light", "Old Quarry"]
  masts.filter(mast => card(tab, mast).any(it => it.contains("clash")))
}

const overlap = "Ferry crew and Pier office would transmit on overlapping channels, "
  + "at 453.150 and 453.160 MHz. They need to be 25 kHz apart."

test "a mast that the log didn't name shows its clash, and offers nothing until it's mended" {
  set_time_limit(2m)
  play_old_register(site => {
    site.engineer.send(site.removing("Wide link"))
    start([])
    cards = site.ann.open_tab("/")
    expect card(cards, "Harbor Light") == ["3 radios", "1 clash", "0 of 32 channels clean"]
    expect clashing_masts(cards) == ["Harbor Light"]

    tab = site.ann.open_tab("/masts/{site.id}")
    expect tab.is_visible("1 clash on this mast")
      and tab.texts(css(".mast-clashes .clashes p")) == [overlap]
    expect marked(tab, "clean") == []
    tab.click("Try VHF 1, would clash")
    expect tab.is_visible("VHF 1 would leave 1 clash")
    expect tab.is_visible("No other channel is clean here while the mast has a clash.")
    expect tab.count(css(".suggestions button")) == 0 and not tab.is_visible("Add radio on VHF 1")
    expect site.ann.send(site.adding("Taxi", "VHF 1")) fails e and e.code == "clash"

    site.engineer.send(site.removing("Pier office"))
    start([])
    expect clashing_masts(site.ann.open_tab("/")) == []
    tab.reload()
    expect tab.count(css(".mast-clashes")) == 0
    tab.type("Radio name", "Taxi")
    tab.click("Add radio on VHF 1")
    expect site.saved().has("Taxi on VHF 1")
  })
}

test "every mast's clash is on its card, and a move can mend one" {
  set_time_limit(2m)
  play_old_register(site => {
    cards = site.ann.open_tab("/")
    for mast in ["Beacon Hill", "Harbor Light"] { expect card(cards, mast).has("1 clash") }
    expect card(cards, "Old Quarry") == ["0 radios", "32 of 32 channels clean"]
    tab = site.engineer.open_tab("/masts/{site.id}")
    expect tab.count(css(".clash-lines")) == 1

    // Moving this one would leave the overlap as it is.
    tab.click("Change Dock cranes")
    tab.click("Move to another channel")
    expect marked(tab, "clean") == []

    tab.click("Change Pier office")
    tab.click("Move to another channel")
    tab.click("Try VHF 1, clean")
    tab.click("Move to VHF 1")
    expect tab.count(css(".mast-clashes")) == 0 and tab.count(css(".clash-lines")) == 0
    expect clashing_masts(site.ann.open_tab("/")) == ["Beacon Hill"]
  })
}

test "a channel on a mast that has a clash can only be edited to end it" {
  set_time_limit(2m)
  play_old_register(site => {
    site.edit_channel("UHF 25", it => { it.name = "Spare" })
    expect site.edit_channel("UHF 24", it => { it.name = "Cranes" }) fails e
      and e.message == "That would leave a clash on Harbor Light. {overlap}"

    site.edit_channel("Pier", it => { it.tuning.transmit = 453.175 })
    tab = site.ann.open_tab("/")
    expect card(tab, "Harbor Light") == ["3 radios", "25 of 32 channels clean"]
    expect card(tab, "Beacon Hill") == ["5 radios", "1 clash", "0 of 32 channels clean"]
  })
}

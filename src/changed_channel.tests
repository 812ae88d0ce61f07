// A channel that an engineer edits while someone is trying it, or trying another.
import test_tabs { BrowserTab, css }
import server/scenarios { wait }
import ../share/signals { tuned }
import ./hill { Hill, set_up_sample }
import ./main { play }

with scenarios, test_tabs

const changed = "That wasn't saved, because this has changed since you opened it."

fn trying_uhf_9(site: Hill) -> BrowserTab {
  tab = site.ann.open_tab("/masts/{site.id}")
  tab.click("Try UHF 9, clean")
  tab.type("Radio name", "Taxi")
  tab.type("Private note", "Rack 4")
  tab
}

test "a suggestion is added at the first press, though the channel that was tried has changed" {
  play(() => {
    site = set_up_sample()
    tab = trying_uhf_9(site)
    site.edit_channel("UHF 9", it => { it.tuning = tuned(453_530, 460_030) })
    wait(5s)
    tab.click("Switch to UHF 6, clean")
    tab.click("Add radio on UHF 6")
    expect site.saved().has("Taxi on UHF 6") and site.radio("Taxi").details.note == "Rack 4"
  })
}

test "so is a channel from the grid, though the one that was tried has been renamed" {
  play(() => {
    site = set_up_sample()
    tab = trying_uhf_9(site)
    site.edit_channel("UHF 9", it => { it.name = "UHF nine" })
    wait(5s)
    tab.click("Try UHF 6, clean")
    tab.click("Add radio on UHF 6")
    expect site.saved().has("Taxi on UHF 6")
  })
}

test "an edit to the channel that's being added is still caught" {
  play(() => {
    site = set_up_sample()
    (tab, before) = (trying_uhf_9(site), site.saved())
    site.edit_channel("UHF 9", it => { it.tuning.transmit = 453.601 })
    wait(5s)
    tab.click("Add radio on UHF 9")
    expect tab.has_text(css("body"), changed) and site.saved() == before
  })
}

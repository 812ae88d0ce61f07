// A channel that an engineer edits while someone is trying it, or trying another.
import test_tabs { BrowserTab, css }
import server/scenarios { wait }
import ../share/signals { tuned }
import ./hill { Hill, set_up_empty, set_up_sample }
import ./main { play }

with scenarios, test_tabs

const changed = "That wasn't saved, because this has changed since you opened it."

fn trying_uhf_9(site: Hill) -> BrowserTab {
  tab = site.ann.open_tab("/masts/{site.id}")
  tab.click("Try UHF 9, clean")
  tab.type("Radio name", "Taxi")
  tab.type("Private note", "Rack 4")
  tab
}

test "a suggestion is added at the first press, though the channel that was tried has changed" {
  play(() => {
    site = set_up_sample()
    tab = trying_uhf_9(site)
    site.edit_channel("UHF 9", it => { it.tuning = tuned(453_530, 460_030) })
    wait(5s)
    tab.click("Switch to UHF 6, clean")
    tab.click("Add radio on UHF 6")
    expect site.saved().has("Taxi on UHF 6") and site.radio("Taxi").details.note == "Rack 4"
  })
}

test "so is a channel from the grid, though the one that was tried has been renamed" {
  play(() => {
    site = set_up_sample()
    tab = trying_uhf_9(site)
    site.edit_channel("UHF 9", it => { it.name = "UHF nine" })
    wait(5s)
    tab.click("Try UHF 6, clean")
    tab.click("Add radio on UHF 6")
    expect site.saved().has("Taxi on UHF 6")
  })
}

test "an edit to the channel that's being added is still caught" {
  play(() => {
    site = set_up_sample()
    (tab, before) = (trying_uhf_9(site), site.saved())
    site.edit_channel("UHF 9", it => { it.tuning.transmit = 453.601 })
    wait(5s)
    tab.click("Add radio on UHF 9")
    expect tab.has_text(css("body"), changed) and site.saved() == before
  })
}

type Step = choose(channel: Str) | retune(channel: Str)

const steps: [Step; 4] = [:choose("A"), :choose("B"), :retune("A"), :retune("B")]

test "an addition or a move is stopped just when its own channel has changed since it was chosen" {
  set_time_limit(5m)
  (is_move, first) = (each(false, true), steps[each(0..4)])
  play(() => {
    site = set_up_empty([
      ("A", tuned(453_000, 470_000)), ("B", tuned(454_000, 471_000)),
      ("V", tuned(165_000, 170_000)),
    ])
    for second in steps {
      for third in steps { expect_right_answer(site, is_move, [first, second, third]) }
    }
  })
}

// Ann tries A, these steps follow, and she saves. This leaves the mast empty again.
fn expect_right_answer(site: Hill, is_move: Bool, taken: [Step]) {
  if is_move { site.ann.send(site.adding("Taxi", "V")) }
  moving_id = if is_move { site.radio("Taxi").radio.id } else { "" }
  tab = site.ann.open_tab("/masts/{site.id}?moving={moving_id}&channel={site.channel("A").id}")
  if not is_move { tab.type("Radio name", "Taxi") }

  var chosen = "A", has_changed = false
  for step in taken {
    match step {
      :choose(name) => {
        tab.click("Try {name}, clean")
        if name != chosen { (chosen, has_changed) = (name, false) }
      }
      :retune(name) => {
        site.edit_channel(name, it => { it.tuning.width += 1 })
        if name == chosen { has_changed = true }
      }
    }

    wait(2s)
  }

  button = if is_move { "Move to {chosen}" } else { "Add radio on {chosen}" }
  tab.click(button)
  expect tab.has_text(css("body"), changed) == has_changed
  expect site.saved().has("Taxi on {chosen}") != has_changed
  if has_changed { tab.click(button) }
  expect site.saved() == ["Taxi on {chosen}"]
  tab.close()
  site.ann.send(site.removing("Taxi"))
}

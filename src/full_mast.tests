// A mast at its limit of 60 radios, through the page.
import test_tabs { BrowserTab, css }
import server/scenarios { becomes_true, wait }
import ../share/signals { tuned }
import ./hill { set_up_row }
import ./main { play }
import ./screens { card, marked, suggested }

with scenarios, test_tabs

fn gauge(tab: BrowserTab) -> Text {
  tab.attribute(css("li:first-child .gauge > div"), "style") else never
}

const notice = "This mast is full at 60 radios."

test "an open card says Full when its mast fills, and counts again when there's room" {
  set_time_limit(2m)
  play(() => {
    site = set_up_row(59, 70)
    tab = site.bo.open_tab("/")
    expect card(tab, "Hill") == ["59 radios", "11 of 70 channels clean"]
      and gauge(tab).contains(" 15%")
    site.ann.send(site.adding("R60", "F 60"))
    wait(5s)
    expect tab.texts(css(".room")) == ["Full", "70 of 70 channels clean"]
    expect gauge(tab).contains(" 0%")

    site.ann.send(site.moving("R1", "F 61"))
    wait(5s)
    expect card(tab, "Hill") == ["60 radios", "Full"]
    site.ann.send(site.removing("R60"))
    expect becomes_true(5s, () => card(tab, "Hill") == ["59 radios", "11 of 70 channels clean"])
    site.bo.send(site.adding("Ferry", "F 60"))
    expect becomes_true(5s, () => card(tab, "Hill") == ["60 radios", "1 yours", "Full"])
  })
}

test "a full mast offers a new radio nothing, but a channel can still be tried" {
  set_time_limit(2m)
  play(() => {
    site = set_up_row(60, 70)
    tab = site.bo.open_tab("/masts/{site.id}")
    expect marked(tab, "clean") == [] and marked(tab, "clash") == []
    expect tab.is_visible(notice) and not tab.is_visible("Clean, and ready to use")

    tab.click("Try F 61, no clash, but the mast is full")
    expect tab.texts(css(".verdict h2")) == ["F 61 has no clash, but the mast is full"]
    expect not tab.is_visible("Radio name") and not tab.is_visible("Add radio on F 61")

    tab.click("Try F 1, in use")
    expect tab.texts(css(".verdict h2")) == ["F 1 would cause 1 clash"]
    expect tab.has_text(css(".clashes p"), "R1 and New radio would transmit on overlapping")
    expect tab.count(css(".suggestions")) == 0 and not tab.is_visible("Add radio on F 1")

    // More channels wouldn't help, so it doesn't say to ask for them.
    expect tab.is_visible(notice) and not tab.has_text(css(".verdict"), "more channels")
  })
}

test "a channel that would clash on a full mast is still marked, and its clash is named" {
  set_time_limit(2m)
  play(() => {
    site = set_up_row(60, 70)
    site.edit_channel("F 70", it => { it.tuning.transmit = 419.975 })
    tab = site.bo.open_tab("/masts/{site.id}")
    tab.click("Try F 70, would clash")
    expect tab.texts(css(".clashes p"))
      == ["New radio would transmit at 419.975 MHz and deafen R1."]
    expect tab.count(css(".clash-lines")) == 1 and tab.count(css(".suggestions")) == 0
  })
}

test "a trial with no clash on a full mast names its warnings, but nothing is offered" {
  set_time_limit(2m)
  play(() => {
    site = set_up_row(60, 70)

    // R1 + 900.000 − R60 is 898.525 MHz. The next such signal is 25 kHz higher, and out of reach.
    site.edit_channel("F 70", it => { it.tuning = tuned(900_000, 898_475) })
    tab = site.bo.open_tab("/masts/{site.id}")
    tab.click("Try F 70, no clash, but the mast is full")
    expect tab.texts(css(".verdict .warnings p"))
      == ["R1 + New radio − R60 makes a signal at 898.525 MHz, which deafens New radio."]
    expect marked(tab, "clean") == [] and tab.count(css(".picker .has-warning")) == 0
    expect tab.texts(css(".verdict h3")) == ["1 warning"]
      and not tab.is_visible("Add radio on F 70")

    site.make_strict()
    expect becomes_true(5s, () => tab.is_visible("F 70 would cause 1 clash"))
    expect marked(tab, "clash") == ["F 70"] and tab.count(css(".suggestions")) == 0
  })
}

test "a radio on a full mast moves as on any other, with its marks and suggestions" {
  set_time_limit(2m)
  play(() => {
    site = set_up_row(60, 70)
    tab = site.ann.open_tab("/masts/{site.id}?moving={site.radio("R1").radio.id}")
    expect marked(tab, "clean") == List.filled_by(10, at => "F {61 + at}")
    expect tab.is_visible("10 of 70 channels clean") and not tab.is_visible(notice)
    tab.click("Try F 2, in use")
    expect suggested(tab) == ["F 61", "F 62", "F 63", "F 64", "F 65"]
    tab.click("Switch to F 61, clean")
    expect tab.is_visible("F 61 is clean")
    tab.click("Move to F 61")
    expect site.saved()[0] == "R1 on F 61"
    expect tab.is_visible(notice) and marked(tab, "clean") == []
  })
}

test "a link to move someone else's radio doesn't make a full mast's channels clean" {
  set_time_limit(2m)
  play(() => {
    site = set_up_row(60, 70)
    tab = site.bo.open_tab("/masts/{site.id}?moving={site.radio("R1").radio.id}")
    expect marked(tab, "clean") == [] and tab.is_visible(notice)
  })
}

test "whoever loses the last place is told why, and keeps what they typed until there's room" {
  set_time_limit(2m)
  play(() => {
    site = set_up_row(59, 70)
    tab = site.bo.open_tab("/masts/{site.id}")
    tab.click("Try F 61, clean")
    tab.type("Radio name", "Ferry")
    tab.set_network(:late_request(2s))
    tab.click("Add radio on F 61")
    site.ann.send(site.adding("R60", "F 60"))
    tab.set_network(:ok)
    wait(20s)
    expect tab.is_visible(notice) and not tab.is_visible("Add radio on F 61")
    expect tab.has_text(
      css(".toasts"),
      "Your radio wasn't added. This mast can't take any more radios.",
    )

    site.ann.send(site.removing("R60"))
    wait(5s)
    expect tab.is_visible("F 61 is clean") and not tab.is_visible(notice)
    tab.click("Add radio on F 61")
    expect site.saved()[59..] == ["Ferry on F 61"]
  })
}

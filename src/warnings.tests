// Three-way hits on a standard mast, through the page.
import test_tabs { BrowserTab, css }
import server/scenarios { becomes_true }
import ../share/signals { tuned }
import ./hill { set_up_empty, set_up_sample }
import ./main { play }
import ./state { Name }

with scenarios, test_tabs

fn card(tab: BrowserTab) -> List<Text> {
  tab.texts(css(".mast-cards li:first-child .badge")) + tab.texts(css("li:first-child .room"))
}

fn mast_warnings(tab: BrowserTab) -> List<Text> { tab.texts(css(".mast-warnings .warnings p")) }

const couriers_warning =
  "Water works + Couriers − City taxis makes a signal at 459.500 MHz, which deafens City taxis."

test "an open card and screen follow the warnings that a mast has" {
  play(() => {
    site = set_up_sample()
    (cards, tab) = (site.bo.open_tab("/"), site.bo.open_tab("/masts/{site.id}"))
    expect card(cards) == ["4 radios", "21 of 30 channels clean"]
    expect tab.count(css(".mast-warnings")) == 0

    site.ann.send(site.adding("Couriers", "UHF 16"))
    expect becomes_true(
      5s,
      () => card(cards) == ["5 radios", "1 warning", "20 of 30 channels clean"],
    )
    expect tab.is_visible("1 warning on this mast") and mast_warnings(tab) == [couriers_warning]

    site.ann.send(site.moving("Couriers", "UHF 17"))
    expect becomes_true(5s, () => not cards.is_visible("1 warning") and mast_warnings(tab) == [])
    site.make_strict()
    expect becomes_true(5s, () => card(cards) == ["5 radios", "Strict", "15 of 30 channels clean"])

    site.make_strict(is_strict: false)
    site.edit_channel("UHF 17", it => { it.tuning.transmit = 456 })
    expect becomes_true(5s, () => cards.is_visible("1 warning"))
    expect mast_warnings(tab) == [couriers_warning]
  })
}

test "a signal that's below zero is a warning as far above it, with a sum that's true" {
  play(() => {
    plan: List<(Name, signals.Tuning)> = [
      ("A", tuned(150_000, 140_000)), ("B", tuned(151_000, 141_000)),
      ("C", tuned(460_000, 159_000)),
    ]
    site = set_up_empty(plan)
    for (name, _) in plan { site.ann.send(site.adding(name, name)) }
    tab = site.bo.open_tab("/masts/{site.id}")
    expect mast_warnings(tab) == ["A + B − C makes a signal at 159.000 MHz, which deafens C."]
    expect tab.texts(css(".close-up small"))
      == ["460.000 − (150.000 + 151.000) = 159.000 MHz", "0 kHz apart, where 51 kHz is needed"]
  })
}

test "a mast's warnings are all counted, and fifty are named" {
  set_time_limit(2m)
  play(() => {
    // An A plus a B, less Low, is within 4 kHz of 500.004 MHz, where those ten receive. Of the
    // 25 such signals, 19 are within the 2 kHz that makes a hit.
    plan = List.filled_by(5, at => (Name("A{at}"), tuned(280_000 + at, 500_004, width: 1)))
      + List.filled_by(5, at => (Name("B{at}"), tuned(330_000 + at, 500_004, width: 1)))
      + [(Name("Low"), tuned(110_000, 900_000, width: 1))]
    site = set_up_empty(plan)
    for (name, _) in plan { site.ann.send(site.adding(name, name)) }
    tab = site.bo.open_tab("/")
    expect tab.is_visible("190 warnings")
    tab.visit("/masts/{site.id}")
    expect tab.is_visible("190 warnings on this mast")
    expect tab.is_visible("50 of the 190 three-way hits are named.")
    for left in [47, 27, 7] { tab.click("Show more ({left} left)") }
    expect Set.of(mast_warnings(tab)).size == 50
  })
}

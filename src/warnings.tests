// Three-way hits on a standard mast, through the page.
import test_tabs { BrowserTab, css }
import server/scenarios { becomes_true }
import ../share/signals { tuned }
import ./hill { set_up_empty, set_up_sample, trio_plan }
import ./main { play }
import ./screens { card, suggested }
import ./state { Name }

with scenarios, test_tabs

fn mast_warnings(tab: BrowserTab) -> List<Text> { tab.texts(css(".mast-warnings .warnings p")) }

fn trial_warnings(tab: BrowserTab) -> List<Text> { tab.texts(css(".verdict .warnings p")) }

fn marked_with_warning(tab: BrowserTab) -> List<Text> {
  tab.texts(css(".picker .has-warning strong"))
}

const couriers_warning =
  "Water works + Couriers − City taxis makes a signal at 459.500 MHz, which deafens City taxis."

test "an open card and screen follow the warnings that a mast has" {
  play(() => {
    site = set_up_sample()
    (cards, tab) = (site.bo.open_tab("/"), site.bo.open_tab("/masts/{site.id}"))
    expect card(cards, "Beacon Hill") == ["4 radios", "21 of 30 channels clean"]
    expect tab.count(css(".mast-warnings")) == 0

    site.ann.send(site.adding("Couriers", "UHF 16"))
    expect becomes_true(
      5s,
      () => card(cards, "Beacon Hill") == ["5 radios", "1 warning", "20 of 30 channels clean"],
    )
    expect tab.is_visible("1 warning on this mast") and mast_warnings(tab) == [couriers_warning]

    site.ann.send(site.moving("Couriers", "UHF 17"))
    expect becomes_true(5s, () => not cards.is_visible("1 warning") and mast_warnings(tab) == [])
    site.make_strict()
    expect becomes_true(
      5s,
      () => card(cards, "Beacon Hill") == ["5 radios", "Strict", "15 of 30 channels clean"],
    )

    site.make_strict(is_strict: false)
    site.edit_channel("UHF 17", it => { it.tuning.transmit = 456 })
    expect becomes_true(5s, () => cards.is_visible("1 warning"))
    expect mast_warnings(tab) == [couriers_warning]
  })
}

test "a signal that's below zero is a warning as far above it, with a sum that's true" {
  play(() => {
    plan: List<(Name, signals.Tuning)> = [
      ("A", tuned(150_000, 140_000)), ("B", tuned(151_000, 141_000)),
      ("C", tuned(460_000, 159_000)),
    ]
    site = set_up_empty(plan)
    for (name, _) in plan { site.ann.send(site.adding(name, name)) }
    tab = site.bo.open_tab("/masts/{site.id}")
    expect mast_warnings(tab) == ["A + B − C makes a signal at 159.000 MHz, which deafens C."]
    expect tab.texts(css(".close-up small"))
      == ["460.000 − (150.000 + 151.000) = 159.000 MHz", "0 kHz apart, where 51 kHz is needed"]
  })
}

test "a mast's warnings are all counted, and fifty are named" {
  set_time_limit(2m)
  play(() => {
    // An A plus a B, less Low, is within 4 kHz of 500.004 MHz, where those ten receive. Of the
    // 25 such signals, 19 are within the 2 kHz that makes a hit.
    plan = List.filled_by(5, at => (Name("A{at}"), tuned(280_000 + at, 500_004, width: 1)))
      + List.filled_by(5, at => (Name("B{at}"), tuned(330_000 + at, 500_004, width: 1)))
      + [(Name("Low"), tuned(110_000, 900_000, width: 1))]
    site = set_up_empty(plan)
    for (name, _) in plan { site.ann.send(site.adding(name, name)) }
    tab = site.bo.open_tab("/")
    expect tab.is_visible("190 warnings")
    tab.visit("/masts/{site.id}")
    expect tab.is_visible("190 warnings on this mast")
    expect tab.is_visible("50 of the 190 three-way hits are named.")
    for left in [47, 27, 7] { tab.click("Show more ({left} left)") }
    expect Set.of(mast_warnings(tab)).size == 50 and tab.count(css(".warning-lines")) == 50
  })
}

test "a channel with a warning is still clean, and is offered five that have none" {
  play(() => {
    site = set_up_sample()
    tab = site.ann.open_tab("/masts/{site.id}")
    tab.click("Only clean")
    expect tab.is_visible("21 of 30 channels clean") and tab.count(css(".picker .channel")) == 21
    expect marked_with_warning(tab) == ["UHF 16", "UHF 23"]

    tab.click("Try UHF 16, clean, with a warning")
    expect tab.texts(css(".verdict h2")) == ["UHF 16 is clean, with a warning"]
    expect trial_warnings(tab) == [couriers_warning.replace("Couriers", "New radio")]
    expect tab.texts(css(".close-up small"))
      == ["456.500 + 456.000 − 453.000 = 459.500 MHz", "0 kHz apart, where 51 kHz is needed"]
    expect suggested(tab) == ["UHF 17", "UHF 18", "UHF 19", "UHF 20", "UHF 24"]

    tab.type("Radio name", "Couriers")
    tab.click("Add radio on UHF 16")
    expect mast_warnings(tab) == [couriers_warning]

    // The hit among the others neither marks this, nor is named by its trial.
    tab.click("Try UHF 17, clean")
    expect tab.is_visible("UHF 17 is clean") and trial_warnings(tab) == [] and suggested(tab) == []
    expect mast_warnings(tab) == [couriers_warning]
  })
}

test "a trial names each of its warnings, and one that clashes marks a suggestion that has any" {
  play(() => {
    site = set_up_sample()
    tab = site.ann.open_tab("/masts/{site.id}")
    tab.click("Try UHF 22, would clash")
    expect tab.count(css(".clashes p")) > 0 and not tab.has_text(css(".clashes"), " + ")
    expect trial_warnings(tab) == [] and suggested(tab)[0] == "UHF 23"

    tab.click("Switch to UHF 23, clean, with a warning")
    expect tab.is_visible("2 warnings")
      and trial_warnings(tab) == [
        "Water works + New radio − City taxis makes a signal at 460.200 MHz, which deafens Bus control.",
        "Water works + New radio − Bus control makes a signal at 459.525 MHz, which deafens City taxis.",
      ]
  })
}

test "a move leaves the radio's old channel out, and is offered what there is with no warning" {
  play(() => {
    // With P and Q, a radio on S is only deafened while there's one on R too.
    site = set_up_empty(trio_plan + [(Name("S"), tuned(440_000, 459_480))])
    for name in ["P", "Q", "R"] { site.ann.send(site.adding(name, name)) }
    tab = site.ann.open_tab("/masts/{site.id}")
    tab.click("Try S, clean, with a warning")
    expect trial_warnings(tab)
      == ["Q + R − P makes a signal at 459.500 MHz, which deafens New radio."]
    expect tab.is_visible("No other channel is clean here with no warning.")
    expect tab.is_visible("Add radio on S")

    tab.visit("/masts/{site.id}?moving={site.radio("R").radio.id}")
    tab.click("Try R, in use")
    expect trial_warnings(tab) == mast_warnings(tab) and suggested(tab) == ["S"]
    tab.click("Switch to S, clean")
    expect trial_warnings(tab) == [] and mast_warnings(tab).size == 1
    tab.click("Move to S")
    expect mast_warnings(tab) == []
  })
}

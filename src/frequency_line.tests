// What the frequency line draws. Hill's channels are from 453.000 to 462.500 MHz, so with margins
// the line starts at 452.020 MHz and is 11,460 kHz long.
import test_tabs { BrowserTab, css }
import server/scenarios
import ../share/signals { Megahertz, tuned }
import ./hill { set_up, set_up_empty, set_up_sample, trio_plan }
import ./main { play }
import ./screens { rows }
import ./state { Name }

with scenarios, test_tabs

// The left edge and the width of the mark that has this tooltip.
fn place_of(tab: BrowserTab, lane: Str, tip: Str) -> Text {
  mark = css(".lane-{lane} .mark[data-tip='{tip}']")
  "{tab.attribute(mark, "x") else ""} {tab.attribute(mark, "width") else ""}"
}

fn tips_in(tab: BrowserTab, lane: Str) -> List<Text> {
  List
    .filled_by(tab.count(css(".lane-{lane} > *")), at => at + 1)
    .filter_map(child => tab.attribute(css(".lane-{lane} > :nth-child({child})"), "data-tip"))
}

test "channels and stray signals are drawn to scale, at their frequencies" {
  play(() => {
    site = set_up()
    tab = site.bo.open_tab("/masts/{site.id}")

    // This one's left edge is 452,987.5 − 452,020 = 967.5 kHz along.
    expect place_of(tab, "transmit", "Taxi transmits at 453.000 MHz, 25 kHz wide")
      == "8.442% 0.218%"
    expect place_of(tab, "receive", "Harbor receives at 462.500 MHz, 25 kHz wide")
      == "91.339% 0.218%"
    expect place_of(tab, "stray", "2 × Harbor − Taxi = 459.000 MHz, 75 kHz wide")
      == "60.580% 0.654%"
    expect tab.is_visible("1 of 2 stray signals in view") and tab.count(css(".line .is-clash")) == 0
    expect tab.count(css(".lane-transmit .spare")) == 4
    tab.click("All")
    expect tab.is_visible("2 of 2 stray signals in view")
      and tab.count(css(".lane-stray .mark")) == 2
  })
}

test "a trial adds its radio to the line, and marks just the stray signal that clashes" {
  play(() => {
    site = set_up()
    tab = site.bo.open_tab("/masts/{site.id}")
    tab.click("Try F, would clash")
    expect tab.texts(css(".lane-transmit .number text")) == ["3", "1", "2"]
    expect tab.attribute(css(".line .is-clash"), "data-tip")
      == "2 × Harbor − New radio = 459.500 MHz, 75 kHz wide"
    expect tab.count(css(".line .cause")) == 2
    expect tab.attribute(css(".line .is-faded"), "data-tip")
      == "2 × Harbor − Taxi = 459.000 MHz, 75 kHz wide"

    // The line now starts at 451.470 MHz and is 12,060 kHz long, so Harbor is 37.56% along it.
    expect (tab.attribute(css(".cause:first-child line:first-child"), "x1") else "").starts_with(
      "37.56"
    )

    tab.click("Zoom in")
    expect tab.attribute(css(".line"), "aria-label") == "Channels and stray signals, 454–461 MHz"
    tab.click("Higher frequencies")
    expect tab.attribute(css(".line"), "aria-label") == "Channels and stray signals, 456–463 MHz"
    tab.click("Try V, clean")
    expect tab.attribute(css(".line"), "aria-label") == "Channels and stray signals, 164–171 MHz"
  })
}

test "a close-up gives a clash's sum and its overlap, and zooms the line to it" {
  play(() => {
    site = set_up()
    site.edit_channel("C", it => { it.tuning.receive = 459.04 })
    tab = site.bo.open_tab("/masts/{site.id}")
    tab.click("Try C, would clash")
    expect tab.texts(css(".close-up small"))
      == ["2 × 456.000 − 453.000 = 459.000 MHz", "40 kHz apart, where 51 kHz is needed"]

    // It shows 200 kHz, from 458.900 MHz.
    expect tab.attribute(css(".signal"), "x") == "31.250%"
      and tab.attribute(css(".signal"), "width") == "37.500%"
    expect tab.attribute(css(".target"), "x") == "63.750%"
    expect tab.count(css(".target.is-transmit")) == 0
    tab.click(css(".close-up"))
    expect tab.attribute(css(".line .is-clash"), "width") == "37.500%"

    // The signal and the receiver share 459.0275 to 459.0375 MHz.
    expect (tab.attribute(css(".line .hit"), "x1") else "").starts_with("66")
  })
}

test "two transmitters' clash is marked where they overlap, whichever came first" {
  play(() => {
    site = set_up_empty([
      ("Wide", tuned(453_000, 459_500, width: 200)),
      ("Narrow", tuned(453_102, 465_000, width: 12)),
    ])
    (first, second, signal_x, target_x) =
      each(("Wide", "Narrow", "29.167%", "70.000%"), ("Narrow", "Wide", "70.000%", "29.167%"))
    site.ann.send(site.adding("Link", first))
    tab = site.bo.open_tab("/masts/{site.id}")
    tab.click("Try {second}, would clash")

    // The close-up shows 480 kHz, from 452.760 MHz. The two share 453.096 to 453.100 MHz.
    expect tab.attribute(css(".signal"), "x") == signal_x
    expect tab.attribute(css(".target.is-transmit"), "x") == target_x
    tab.click(css(".close-up"))
    expect (tab.attribute(css(".line .hit"), "x1") else "").starts_with("70.41")
  })
}

test "a wide transmitter's clash is marked on the receiver that it deafens" {
  play(() => {
    site = set_up()
    site.edit_channel("C", it => { it.tuning = tuned(467_000, 900_000, width: 10_000) })
    tab = site.bo.open_tab("/masts/{site.id}")
    tab.click("Try C, would clash")
    expect tab.texts(css(".clashes p"))
      == ["New radio would transmit at 467.000 MHz and deafen Harbor."]

    // The line starts at 450.572 MHz and is 28,830 kHz long, and Harbor receives at 462.500 MHz.
    expect (tab.attribute(css(".line .hit"), "x1") else "").starts_with("41.37")
  })
}

test "a VHF and a UHF radio's stray signals are described by sums that are true" {
  play(() => {
    site = set_up()
    site.ann.send(site.moving("Taxi", "V"))
    tab = site.bo.open_tab("/masts/{site.id}")
    tab.click("All")
    expect tips_in(tab, "stray") == [
      "Harbor − 2 × Taxi = 126.000 MHz, 49 kHz wide",
      "2 × Harbor − Taxi = 747.000 MHz, 62 kHz wide",
    ]
  })
}

// Works out a sum such as "2 × 165.000 − 153.000", in kilohertz.
fn value_of(sum: Str) -> Int {
  if sum.cut_text(" − ") is (left, some(right)) { return value_of(left) - value_of(right) }
  if sum.strip_prefix("2 × ") is some(doubled) { return 2 * value_of(doubled) }
  Megahertz.read(sum)?.units else panic("it's a frequency")
}

test "every sum on a mast's screen is true" {
  set_time_limit(2m)

  // These are hundreds of megahertz, so that mixes come out above zero, below it and on it.
  (first, second) = (each(1..=3), each(1..=3))
  play(() => {
    // The second radio listens on a mix, so that there's a close-up too.
    mix = max(1_000, 100_000 * (2 * first - second).abs())
    (a, b) = (tuned(100_000 * first, 950_000), tuned(100_000 * second, mix, width: 1_000))
    site = set_up_empty([("A", a), ("B", b)])
    site.ann.send(site.adding("Taxi", "A"))
    tab = site.bo.open_tab("/masts/{site.id}?channel={site.channel("B").id}")
    tab.click("All")

    sums = (tips_in(tab, "stray") + tab.texts(css("small"))).filter(it => it.contains(" = "))
    expect sums.size >= 3
    for sum in sums {
      figures = sum.replace("Taxi", "{a.transmit}").replace("New radio", "{b.transmit}")
      (left, right) = figures.cut_text(" MHz").0.cut_text(" = ")
      expect value_of(left) == value_of(right else "")
    }
  })
}

test "with only a keyboard, an installer can find out what makes each stray signal in view" {
  play(() => {
    site = set_up()
    tab = site.bo.open_tab("/masts/{site.id}")
    tab.press_in("1 of 2 stray signals in view", "enter")
    expect tab.texts(css("#spectrum td")) == ["2 × Harbor − Taxi", "459.000", "75"]
    tab.press_in("All", "enter")
    expect tab.texts(css("#spectrum td"))
      == ["2 × Taxi − Harbor", "450.000", "75", "2 × Harbor − Taxi", "459.000", "75"]
    tab.press_in("2 of 2 stray signals in view", "enter")
    expect tab.count(css("#spectrum td")) == 0
  })
}

test "a keyboard can bring every figure in the line's tooltips onto the screen" {
  set_time_limit(2m)
  play(() => {
    site = set_up()
    tab = site.bo.open_tab("/masts/{site.id}")
    tab.press_in(each("Try D, clean", "Try F, would clash", "Try V, clean"), "enter")
    tab.press_in("All", "enter")
    folded = css("#spectrum [aria-expanded=false]")
    if tab.count(folded) > 0 { tab.press_in(folded, "enter") }

    tips = ["transmit", "stray", "receive"].flat_map(lane => tips_in(tab, lane))
    expect tips.size == 12
    for tip in tips {
      for word in tip.split(' ') {
        if word[0].is_digit() { expect tab.screen().contains(word) }
      }
    }
  })
}

test "an empty mast's line shows the plan's channels" {
  play(() => {
    site = set_up()
    tab = site.bo.open_tab("/masts/{site.quarry_id}")
    expect tab.count(css(".lane-receive .spare")) == 6 and tab.count(css(".line .mark")) == 0
  })
}

test "a three-way hit is drawn from its three transmitters, as a warning or as a clash" {
  play(() => {
    site = set_up_empty(trio_plan)
    (is_strict, kind, other_kind) = each((false, "warning", "clash"), (true, "clash", "warning"))
    site.make_strict(is_strict: is_strict)
    for name in ["P", "Q"] { site.ann.send(site.adding(Name(name), name)) }
    tab = site.bo.open_tab("/masts/{site.id}?channel={site.channel("R").id}")
    expect tab.count(css(".{kind}-lines .cause")) == 3 and tab.count(css(".line .hit")) == 1
    expect tab.count(css(".{other_kind}-lines")) == 0

    // The other two three-way signals hit nothing.
    tab.click("All")
    expect tab.attribute(css(".lane-three-way .is-{kind}"), "data-tip")
      == "Q + New radio − P = 459.500 MHz, 75 kHz wide"
    expect tab.count(css(".lane-three-way .mark")) == 1
    tab.press_in("7 of 7 stray signals in view", "enter")
    expect rows(tab).has("Q + New radio − P | 459.500 | 75")

    // The close-up shows 200 kHz from 459.400 MHz, and the two bands touch at 459.5375 MHz.
    tab.click(css(".close-up"))
    expect tab.attribute(css(".lane-three-way .mark"), "x") == "31.250%"
    expect (tab.attribute(css(".line .hit"), "x1") else "").starts_with("68.5")
  })
}

test "a mast's own warnings are drawn, and during a trial they're faded and stay where they are" {
  play(() => {
    site = set_up_empty(trio_plan + [(Name("S"), tuned(440_000, 459_480))])
    for name in ["P", "Q", "R"] { site.ann.send(site.adding(Name(name), name)) }
    tab = site.ann.open_tab("/masts/{site.id}")
    expect tab.count(css(".warning-lines")) == 1 and tab.count(css(".line .is-faded")) == 0

    // This is a second hit by the same signal.
    tab.click("Try S, clean, with a warning")
    expect tab.count(css(".warning-lines")) == 2 and tab.count(css(".warning-lines.is-faded")) == 1
    expect tips_in(tab, "three-way") == ["Q + R − P = 459.500 MHz, 75 kHz wide"]

    tab.visit("/masts/{site.id}?moving={site.radio("R").radio.id}")
    tab.click("Try S, clean")
    expect tab.attribute(css(".lane-three-way .is-faded"), "data-tip")
      == "Q + R − P = 459.500 MHz, 75 kHz wide"
  })
}

test "the table has a three-way signal in its place among the others" {
  play(() => {
    site = set_up_sample()
    tab = site.ann.open_tab("/masts/{site.id}")
    tab.click("Try UHF 16, clean, with a warning")
    tab.click("9 of 21 stray signals in view")
    signals = tab.texts(css("#spectrum td")).chunks(3).map(row => row.join(" | "))
    expect signals.size == 9
    expect signals[0] == "2 × City taxis − Bus control | 452.325 | 75"
    expect signals[7] == "Water works + New radio − City taxis | 459.500 | 75"
    expect signals[8] == "2 × Water works − City taxis | 460.000 | 75"
  })
}

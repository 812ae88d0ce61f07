// Masts on which a three-way hit is a clash.
import tasks
import test_tabs { css }
import server/scenarios { becomes_true, kill, start }
import ../share/signals { tuned }
import ./hill { set_up_empty, set_up_sample, trio_plan }
import ./history
import ./main { play }
import ./screens { marked, suggested }
import ./state { Name }

with scenarios, test_tabs

test "a mast is standard unless an engineer adds it as strict, which is no switch" {
  play(() => {
    site = set_up_sample()
    tab = site.engineer.open_tab("/")
    expect not tab.is_visible("Strict")
    tab.click("Add mast")
    tab.type("Name", "Tower")
    is_strict = each(true, false)
    if is_strict { tab.click("Strict") }
    tab.click("Save")
    expect tab.is_visible("Strict") == is_strict
      and tab.is_visible("Nothing has happened here yet.")
    tab.visit("/")
    expect tab.has_text(css(".mast-cards li:last-child"), "Strict") == is_strict
  })
}

test "only an engineer switches a mast, and everyone's open screen and history show it" {
  play(() => {
    site = set_up_sample()
    tab = site.ann.open_tab("/masts/{site.id}")
    expect site.ann.send(site.switching(true)) fails e and e.kind is :forbidden
    site.make_strict()
    expect becomes_true(5s, () => tab.is_visible("Strict"))
    site.make_strict()

    editor = site.engineer.open_tab("/masts/{site.id}")
    editor.click("Edit mast")
    editor.type("Location", "North road")
    editor.click("Save")
    expect site.mast().is_strict
    expect site.ann.send(site.switching(false)) fails e and e.kind is :forbidden
    site.make_strict(is_strict: false)
    expect becomes_true(5s, () => not tab.is_visible("Strict"))
    expect tab.texts(css(".history li p"))[..3] == [
      "eve made the mast standard",
      "eve made the mast strict",
      "eve added Hill rescue on VHF 2",
    ]
  })
}

test "a mast with a hit can't be made strict, and none of that edit is saved" {
  play(() => {
    site = set_up_sample()
    site.ann.send(site.adding("Couriers", "UHF 16"))
    (earlier, earlier_history) = (site.mast(), site.ann.send(Server.history.of_mast(site.id, "")))
    tab = site.engineer.open_tab("/masts/{site.id}")
    tab.click("Edit mast")
    tab.type("Name", "Beacon Top")
    tab.click("Strict")
    tab.click("Save")
    expect tab.is_visible(
      "This mast can't be strict while it has a warning. Water works + Couriers − City taxis makes a signal at 459.500 MHz, which deafens City taxis."
    )
    expect site.mast() == earlier
    expect site.ann.send(Server.history.of_mast(site.id, "")) == earlier_history
  })
}

test "a strict mast refuses a move or a channel edit that makes a hit, until it's standard again" {
  play(() => {
    site = set_up_sample()
    site.ann.send(site.adding("Couriers", "UHF 17"))
    site.make_strict()
    kill()
    start([])
    refusal = "That would leave a clash on Beacon Hill. Water works + Couriers − City taxis makes a signal at 459.500 MHz, which deafens City taxis."
    expect site.ann.send(site.moving("Couriers", "UHF 16")) fails e and e.message == refusal
    expect site.edit_channel("UHF 17", it => { it.tuning.transmit = 456 }) fails e
      and e.message == refusal

    site.make_strict(is_strict: false)
    site.edit_channel("UHF 17", it => { it.tuning.transmit = 456 })
  })
}

test "a strict mast takes any two radios of a hit, and the third once it's a kilohertz clear" {
  set_time_limit(2m)
  play(() => {
    site = set_up_empty(trio_plan + [(Name("S"), tuned(440_000, 459_480))])
    site.make_strict()
    order: List<Name> = each(
      ["P", "Q", "R"],
      ["Q", "P", "R"],
      ["P", "R", "Q"],
      ["R", "P", "Q"],
      ["Q", "R", "P"],
      ["R", "Q", "P"],
    )
    for name in order[..2] { site.ann.send(site.adding(name, name)) }
    expect site.ann.send(site.adding(order[2], order[2])) fails e
      and e.message.ends_with(" − P makes a signal at 459.500 MHz, which deafens P.")

    site.edit_channel("P", it => { it.tuning.receive = 459.551 })
    site.ann.send(site.adding(order[2], order[2]))
    expect site.bo.send(site.adding("S", "S")) fails e
      and e.message.ends_with(" − P makes a signal at 459.500 MHz, which deafens S.")
  })
}

test "a hit on a strict mast is a clash on its card, in its marks and in a trial" {
  play(() => {
    site = set_up_sample()
    site.ann.send(site.adding("Couriers", "UHF 17"))
    tab = site.ann.open_tab("/")
    site.make_strict()
    expect becomes_true(5s, () => tab.texts(css(".room"))[0] == "15 of 30 channels clean")

    tab.visit("/masts/{site.id}?moving={site.radio("Couriers").radio.id}")
    tab.click("Try UHF 16, would clash")
    expect tab.is_visible("UHF 16 would cause 1 clash") and not tab.is_visible("Move to UHF 16")
    expect tab.texts(css(".clashes p")) == [
      "Water works + Couriers − City taxis makes a signal at 459.500 MHz, which deafens City taxis.",
    ]

    tab.click("Try UHF 22, would clash")
    expect not marked(tab, "clean").has("UHF 23")
    expect suggested(tab) == ["UHF 20", "UHF 24", "UHF 19", "UHF 18", "UHF 15"]
  })
}

test "a hit is explained by its radios, its sum and the distance that it needs" {
  play(() => {
    site = set_up_empty(trio_plan + [(Name("S"), tuned(440_000, 459_480))])
    site.make_strict()
    site.ann.send(site.adding("Taxi", "P"))
    site.ann.send(site.adding("Bus", "Q"))
    tab = site.bo.open_tab("/masts/{site.id}")
    tab.click("Try R, would clash")
    expect tab.texts(css(".clashes ul li")) == [
      "2 Bus on Q is added · ann",
      "3 New radio on R is added · bo",
      "1 Taxi on P is subtracted · ann",
      "1 Taxi on P is deafened · ann",
    ]
    expect tab.texts(css(".close-up small"))
      == ["456.100 + 456.400 − 453.000 = 459.500 MHz", "50 kHz apart, where 51 kHz is needed"]

    site.edit_channel("P", it => { it.tuning.receive = 459.551 })
    expect becomes_true(5s, () => tab.is_visible("R is clean"))
    site.bo.send(site.adding("Ferry", "R"))
    expect becomes_true(5s, () => tab.is_visible("Try S, would clash"))
    tab.click("Try S, would clash")
    expect tab.is_visible("S would cause 1 clash")
    expect tab.texts(css(".clashes p"))
      == ["Bus + Ferry − Taxi makes a signal at 459.500 MHz, which deafens New radio."]
  })
}

test "a trial counts every hit and names fifty, after all of its other clashes" {
  set_time_limit(2m)
  play(() => {
    // The last one hears the six others, their 30 stray signals and their 60 three-way ones. Each
    // of its own signals is 200 MHz away or more.
    plan = List.filled_by(6, at => (Name("{at}"), tuned(400_000 + 25 * at, 900_000)))
    site = set_up_empty(plan + [(Name("Wide"), tuned(100_000, 400_000, width: 1_000))])
    site.make_strict()
    for (name, _) in plan { site.ann.send(site.adding(name, name)) }
    tab = site.bo.open_tab("/masts/{site.id}")
    tab.click("Try Wide, would clash")
    expect tab.is_visible("Wide would cause 96 clashes")
    expect tab.is_visible("50 of the 60 three-way hits are named.")
    for left in [83, 63, 43, 23, 3] { tab.click("Show more ({left} left)") }
    sentences = tab.texts(css(".clashes p"))
    expect Set.of(sentences).size == 86 and sentences[36..].all(it => it.contains(" + "))
    expect tab.count(css(".clash-lines")) == 86
  })
}

test "of two additions at once that would make a hit on a strict mast, exactly one is saved" {
  set_time_limit(2m)
  play(() => {
    site = set_up_empty(trio_plan)
    site.make_strict()
    site.ann.send(site.adding("P", "P"))
    attempts = [(copy site.ann, site.adding("Q", "Q")), (copy site.bo, site.adding("R", "R"))]
    replies =
      simulate(only: [], () => tasks.map_index(2, i => attempts[i].0.post_call(attempts[i].1)))
    expect replies.count(reply => reply.contains("That would leave a clash on Hill.")) == 1
    expect site.saved()
      == ["P on P", if replies[0].contains("clash") { "R on R" } else { "Q on Q" }]
  })
}

test "of a switch to strict and an addition that makes a hit, at once, exactly one is saved" {
  set_time_limit(2m)
  play(() => {
    site = set_up_empty(trio_plan)
    site.ann.send(site.adding("P", "P"))
    site.ann.send(site.adding("Q", "Q"))
    (adding, switching) = (site.adding("R", "R"), site.switching(true))
    replies = simulate(only: [], () => tasks.map_index(2, i => {
      if i == 0 { site.ann.post_call(adding) } else { site.engineer.post_call(switching) }
    }))

    expect replies.count(reply => reply.contains("which deafens P.")) == 1
    expect (site.saved().size, site.mast().is_strict)
      == if replies[0].contains("clash") { (2, true) } else { (3, false) }
  })
}

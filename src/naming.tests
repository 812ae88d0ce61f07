import test_tabs { css }
import server/scenarios
import ./account { signed_in }
import ./hill { set_up_sample }
import ./history
import ./main { play }
import ./masts
import ./people
import ./screens { rows }

test "names in any script are readable, even with the joiners that they need" {
  expect is_readable(
    each("7", " Taxi ", "Café\u{a0}№ 2", "港口", "מונית", "تاکسی\u{200c}ها", "👩\u{200d}🚒", "#")
  )
}

test "a name that shows nothing isn't readable" {
  blank = each("", " ", "\u{200b}", "\u{200d}", "\u{ad}", "\u{3164}", "\u{2800}", "\u{fe0f}")
  expect not is_readable(each(blank, "{blank} {blank}"))
}

test "nor is one that breaks a line or changes its direction" {
  hidden = each("\n", "\u{0}", "\u{2028}", "\u{202b}", "\u{202e}", "\u{2067}")
  expect not is_readable(each("{hidden}Taxi", "Ta{hidden}xi", "Taxi{hidden}"))
}

test "an engineer is told why such a name is refused" with scenarios, test_tabs {
  play(() => {
    (admin, why) = (signed_in("admin"), "That name has hidden characters in it. Type it again.")
    expect admin.send(Server.masts.add(masts.Details { name: "\u{200b}" })) fails e
      and e.message == why
    expect admin.send(Server.people.invite("Ann\u{202e}", "ann@example.com", :installer)) fails e
      and e.message == why

    tab = admin.open_tab("/channels")
    tab.click("Add a series")
    tab.type("Names start with", "UHF\u{202e}")
    for field in [
      "First number", "How many", "Spacing in kHz", "Transmit MHz", "Receive MHz", "Width kHz",
    ] {
      tab.type(field, "25")
    }

    tab.click("Save")
    expect tab.is_visible(why)
  })
}

test "a radio can't be renamed to another's name on its own mast, but can to one elsewhere"
    with scenarios {
  play(() => {
    site = set_up_sample()
    expect site.engineer.send(site.editing("City taxis", it => {
      it.name = "bus control "
    })) fails e and e.message == "This mast already has a radio called Bus control."

    _ = site.engineer.send(site.editing("City taxis", it => { it.name = "Ferry crew" }))
    expect site.saved().filter(it => it.starts_with("Ferry crew"))
      == ["Ferry crew on UHF 1", "Ferry crew on UHF 3"]
  })
}

test "a mast can't be renamed to another's name, but its own can change its capitals"
    with scenarios {
  play(() => {
    site = set_up_sample()
    expect site.rename_mast("Beacon Hill", "harbor light") fails e
      and e.message == "There's already a mast called Harbor Light."
    site.rename_mast("Beacon Hill", "BEACON HILL")
    expect site.mast().name == "BEACON HILL"
  })
}

test "so it is with a channel, and the history keeps the name that it had"
    with scenarios, test_tabs {
  play(() => {
    site = set_up_sample()
    earlier_history = site.engineer.send(Server.history.of_mast(site.id, ""))
    expect site.edit_channel("UHF 10", it => { it.name = "uhf 2" }) fails e
      and e.message == "There's already a channel called UHF 2."
    site.edit_channel("UHF 10", it => { it.name = "uhf 10" })
    expect site.engineer.send(Server.history.of_mast(site.id, "")) == earlier_history

    tab = site.engineer.open_tab("/masts/{site.id}")
    expect rows(tab)[1] == "2 Bus control | uhf 10 | 453.675 | 460.175 | 25 | eve"
    expect tab.texts(css(".history li p")).has("eve added Bus control on UHF 10")
  })
}

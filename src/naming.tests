import test_tabs
import server/scenarios
import ./account { signed_in }
import ./main { play }
import ./masts
import ./people

test "names in any script are readable, even with the joiners that they need" {
  expect is_readable(
    each("7", " Taxi ", "Café\u{a0}№ 2", "港口", "מונית", "تاکسی\u{200c}ها", "👩\u{200d}🚒", "#")
  )
}

test "a name that shows nothing isn't readable" {
  blank = each("", " ", "\u{200b}", "\u{200d}", "\u{ad}", "\u{3164}", "\u{2800}", "\u{fe0f}")
  expect not is_readable(each(blank, "{blank} {blank}"))
}

test "nor is one that breaks a line or changes its direction" {
  hidden = each("\n", "\u{0}", "\u{2028}", "\u{202b}", "\u{202e}", "\u{2067}")
  expect not is_readable(each("{hidden}Taxi", "Ta{hidden}xi", "Taxi{hidden}"))
}

test "an engineer is told why such a name is refused" with scenarios, test_tabs {
  play(() => {
    (admin, why) = (signed_in("admin"), "That name has hidden characters in it. Type it again.")
    expect admin.send(Server.masts.add(masts.Details { name: "\u{200b}" })) fails e
      and e.message == why
    expect admin.send(Server.people.invite("Ann\u{202e}", "ann@example.com", :installer)) fails e
      and e.message == why

    tab = admin.open_tab("/channels")
    tab.click("Add a series")
    tab.type("Names start with", "UHF\u{202e}")
    for field in [
      "First number", "How many", "Spacing in kHz", "Transmit MHz", "Receive MHz", "Width kHz",
    ] {
      tab.type(field, "25")
    }

    tab.click("Save")
    expect tab.is_visible(why)
  })
}

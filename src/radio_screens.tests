// The tables of radios, as people use them.
import test_tabs { css }
import server/scenarios
import ./hill { set_up }
import ./main { play }
import ./screens { rows }

with scenarios, test_tabs

test "a mast lists its radios, with a menu only on the user's own" {
  play(() => {
    site = set_up()
    site.bo.send(site.adding("Ferry", "V"))
    tab = site.bo.open_tab("/masts/{site.id}")
    expect rows(tab) == [
      "1 Taxi | A | 453.000 | 459.500 | 25 | ann",
      "2 Harbor | B | 456.000 | 462.500 | 25 | ann",
      "3 Ferry | V | 165.000 | 170.000 | 12 | bo",
    ]
    expect tab.is_visible("Change Ferry") and not tab.is_visible("Change Taxi")
    expect site.engineer.open_tab("/masts/{site.id}").is_visible("Change Taxi")
    tab.visit("/masts/{site.quarry_id}")
    expect tab.is_visible("There are no radios here yet.")
  })
}

test "an installer finds their own radios, renames one and removes another" {
  play(() => {
    site = set_up()
    site.bo.send(site.adding("Ferry", "V"))
    tab = site.ann.open_tab("/radios")
    tab.click("Change Taxi")
    tab.click("Edit radio")
    tab.type("Name", "Cab")
    tab.click("Save")
    tab.click("Change Harbor")
    tab.click("Remove radio")
    tab.click("Remove")
    expect rows(tab) == ["Cab | Hill | A | 453.000 | 459.500 | 25 | ann"]
    tab.click("Everyone's")
    expect rows(tab)[1..] == ["Ferry | Hill | V | 165.000 | 170.000 | 12 | bo"]
  })
}

test "a private note shows only to its installer and to engineers, who can edit it" {
  play(() => {
    site = set_up()
    tab = site.bo.open_tab("/masts/{site.id}")
    tab.click("Try D, clean")
    tab.type("Radio name", "Ferry")
    tab.type("Private note", "Rack 4")
    tab.click("Add radio on D")
    expect site.ann.open_tab("/masts/{site.id}").count(css(".note")) == 0

    office = site.engineer.open_tab("/masts/{site.id}")
    expect office.texts(css(".note")) == ["Rack 4"]
    office.click("Change Ferry")
    office.click("Edit radio")
    office.type("Private note", "Rack 5")
    office.click("Save")
    tab.reload()
    expect tab.texts(css(".note")) == ["Rack 5"]
  })
}

// The tables of radios, as people use them.
import test_tabs
import server/scenarios
import ./hill { rows, set_up }
import ./main { play }

with scenarios, test_tabs

test "a mast lists its radios, with a menu only on the user's own" {
  play(() => {
    site = set_up()
    site.bo.send(site.adding("Ferry", "V"))
    tab = site.bo.open_tab("/masts/{site.id}")
    expect rows(tab) == [
      "1 Taxi | A | 453.000 | 459.500 | 25 | ann",
      "2 Harbor | B | 456.000 | 462.500 | 25 | ann",
      "3 Ferry | V | 165.000 | 170.000 | 12 | bo",
    ]
    expect tab.is_visible("Change Ferry") and not tab.is_visible("Change Taxi")
    expect site.engineer.open_tab("/masts/{site.id}").is_visible("Change Taxi")
    tab.visit("/masts/{site.quarry_id}")
    expect tab.is_visible("There are no radios here yet.")
  })
}

test "an installer finds their own radios, renames one and removes another" {
  play(() => {
    site = set_up()
    site.bo.send(site.adding("Ferry", "V"))
    tab = site.ann.open_tab("/radios")
    tab.click("Change Taxi")
    tab.click("Edit radio")
    tab.type("Name", "Cab")
    tab.click("Save")
    tab.click("Change Harbor")
    tab.click("Remove radio")
    tab.click("Remove")
    expect rows(tab) == ["Cab | Hill | A | 453.000 | 459.500 | 25 | ann"]
    tab.click("Everyone's")
    expect rows(tab)[1..] == ["Ferry | Hill | V | 165.000 | 170.000 | 12 | bo"]
  })
}

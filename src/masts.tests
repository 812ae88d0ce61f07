import test_tabs { css }
import server/scenarios { anonymous, becomes_true }
import ./account { joined, signed_in }
import ./hill { set_up, set_up_sample }
import ./main { play }
import ./people { invited }
import ./survey

with scenarios

test "a new register has no masts, and a visitor can't read it" with test_tabs {
  play(() => {
    expect joined("ann").open_tab("/").is_visible("No masts are listed yet.")
    expect anonymous().send(Server.survey.of_all_masts()) fails e and e.kind is :signed_out
  })
}

test "an engineer adds, edits and removes a mast" with test_tabs {
  play(() => {
    tab = invited("eve", :engineer).0.open_tab("/")
    tab.click("Add mast")
    tab.type("Name", "Hill")
    tab.click("Save")
    tab.click("Edit mast")
    tab.type("Location", "North road")
    tab.click("Save")
    expect tab.texts(css("h1")) == ["Hill"] and tab.is_visible("North road")
    tab.click("Remove mast")
    tab.click("Remove")
    expect tab.is_visible("No masts are listed yet.")
  })
}

test "masts are listed by name and found by location, and a name is used once" with test_tabs {
  play(() => {
    admin = signed_in("admin")
    _ = admin.send(Server.masts.add(Details { name: "Quarry", location: "North road" }))
    _ = admin.send(Server.masts.add(Details { name: "hill" }))
    tab = admin.open_tab("/")
    expect tab.texts(css(".mast-cards h2")) == ["hill", "Quarry"]
    tab.type("Find a mast", "north")
    expect tab.texts(css(".mast-cards h2")) == ["Quarry"]

    tab.click("Add mast")
    tab.type("Name", " QUARRY")
    tab.click("Save")
    expect tab.is_visible("There's already a mast called Quarry.")
  })
}

test "an installer can't change the masts, with the page or without it" with test_tabs {
  play(() => {
    (ann, details) = (joined("ann"), Details { name: "Mine" })
    id = signed_in("admin").send(Server.masts.add(Details { name: "Hill" }))
    expect not ann.open_tab("/").is_visible("Add mast")
    expect not ann.open_tab("/masts/{id}").is_visible("Edit mast")

    mast = copy ann.send(Server.survey.of_all_masts())[0].mast
    expect ann.send(Server.masts.add(details)) fails e and e.kind is :forbidden
    expect ann.send(Server.masts.update(id, Edit.of(mast.details, details))) fails e
      and e.kind is :forbidden
    expect ann.send(Server.masts.remove(Seen.of(mast))) fails e and e.kind is :forbidden
  })
}

test "each mast's card counts its radios, and the permitted channels that are clean"
    with test_tabs {
  play(() => {
    site = set_up()
    site.bo.send(site.adding("Ferry", "D"))
    site.edit_channel("C", it => { it.is_permitted = false })
    tab = site.ann.open_tab("/")
    expect tab.texts(css(".mast-cards .badge")) == ["3 radios", "2 yours", "0 radios"]
    expect tab.texts(css(".room")) == ["1 of 6 channels clean", "6 of 6 channels clean"]
    expect (tab.attribute(css("li:first-child .gauge > div"), "style") else "").contains(" 16%")
  })
}

test "a search that finds no mast says so" with test_tabs {
  play(() => {
    tab = set_up_sample().ann.open_tab("/")
    tab.type("Find a mast", "zzz")
    expect tab.is_visible("No mast matches that.") and tab.count(css(".mast-cards li")) == 0
  })
}

test "an open mast that's removed says so, and leads to the others" with test_tabs {
  play(() => {
    site = set_up_sample()
    tab = site.ann.open_tab("/masts/{site.quarry_id}")
    site.engineer.send(Server.masts.remove(Seen.of(site.mast_named("Old Quarry"))))
    expect becomes_true(5s, () => tab.is_visible("That mast isn't in the register any more."))
    tab.click("Go to the masts")
    expect tab.texts(css(".mast-cards h2")) == ["Beacon Hill", "Harbor Light"]
  })
}

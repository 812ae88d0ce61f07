import test_tabs { css }
import server/scenarios
import ./account { joined, signed_in }
import ./main { play }
import ./screens { suggested }

test "only an engineer can load the sample, and only into an empty register"
    with scenarios, test_tabs {
  play(() => {
    (admin, ann) = (signed_in("admin"), joined("ann"))
    expect not ann.open_tab("/").is_visible("Load a sample register")
    expect ann.send(Server.sample.load()) fails e and e.kind is :forbidden

    tab = admin.open_tab("/")
    tab.click("Load a sample register")
    expect tab.texts(css(".mast-cards h2")) == ["Beacon Hill", "Harbor Light", "Old Quarry"]
    expect admin.send(Server.sample.load()) fails e and e.message.contains("no masts or channels")
  })
}

test "the example in README.md goes as it says" with scenarios, test_tabs {
  play(() => {
    tab = signed_in("admin").open_tab("/")
    tab.click("Load a sample register")
    tab.click(css(".mast-cards li:first-child a"))
    expect tab.texts(css("h1")) == ["Beacon Hill"] and tab.is_visible("21 of 30 channels clean")

    tab.click("Try UHF 8, would clash")
    expect tab.is_visible("UHF 8 would cause 2 clashes")
    expect tab.texts(css(".clashes p"))[0]
      == "Water works and City taxis would mix at 460.000 MHz and deafen New radio."
    expect tab.is_visible("Usual and nearest clean channels")
    expect suggested(tab) == ["UHF 3", "UHF 24", "UHF 9", "UHF 6", "UHF 5"]
    expect tab.texts(css(".used-on")) == ["used on Harbor Light", "used on Harbor Light"]

    tab.click("Switch to UHF 9, clean")
    expect tab.is_visible("UHF 9 is clean")
    tab.type("Radio name", "Couriers")
    tab.click("Add radio on UHF 9")
    expect tab.is_visible("Your radio has been added.")
      and tab.is_visible("20 of 30 channels clean")
  })
}

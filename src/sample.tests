import test_tabs { css }
import server/scenarios
import ./account { joined, signed_in }
import ./main { play }

test "only an engineer can load the sample, and only into an empty register"
    with scenarios, test_tabs {
  play(() => {
    (admin, ann) = (signed_in("admin"), joined("ann"))
    expect not ann.open_tab("/").is_visible("Load a sample register")
    expect ann.send(Server.sample.load()) fails e and e.kind is :forbidden

    tab = admin.open_tab("/")
    tab.click("Load a sample register")
    expect tab.texts(css(".mast-cards h2")) == ["Beacon Hill", "Harbor Light", "Old Quarry"]
    expect admin.send(Server.sample.load()) fails e and e.message.contains("no masts or channels")
  })
}

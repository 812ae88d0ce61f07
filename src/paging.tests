// Tables that have more rows than a page.
import calls { Seen }
import test_tabs { BrowserTab, css }
import server/scenarios { wait }
import ./channels
import ./hill { set_up_row, set_up_sample }
import ./main { play }
import ./masts

with scenarios, test_tabs

// Each row's first cell, from the first page to the last.
fn reachable(tab: BrowserTab) -> List<Text> {
  if tab.is_visible("Page 1") { tab.click("Page 1") }
  var found = tab.texts(css("tbody td:first-child"))
  while tab.is_visible("Next page") and tab.is_enabled("Next page") {
    tab.click("Next page")
    found += tab.texts(css("tbody td:first-child"))
  }

  found
}

test "an installer's fifteen radios can all be reached, at ten to a page" {
  set_time_limit(2m)
  play(() => {
    site = set_up_sample()
    for number in 1..=15 {
      id = site.engineer.send(Server.masts.add(masts.Details { name: "Mast {number}" }))
      site.ann.send(site.adding("Taxi {number}", "UHF 1", mast_id: id))
      site.bo.send(site.adding("Bus {number}", "UHF 10", mast_id: id))
    }

    tab = site.ann.open_tab("/radios")
    tab.click("Everyone's")
    tab.type("Rows per page", "10")
    tab.click("Mine")
    expect tab.is_visible("1–10 of 15")
    expect reachable(tab) == List.filled_by(15, at => "Taxi {at + 1}")
  })
}

test "so can a mast's, when someone removes the twenty-sixth" {
  set_time_limit(2m)
  play(() => {
    site = set_up_row(26, 26)
    tab = site.bo.open_tab("/masts/{site.id}")
    tab.type("Rows per page", "10")
    site.ann.send(site.removing("R26"))
    wait(5s)
    expect tab.is_visible("1–10 of 25")
    expect reachable(tab) == List.filled_by(25, at => "{at + 1} R{at + 1}")
  })
}

// It has `total` rows, all of which can be reached, and it gives that count if any is out of sight.
fn expect_whole(tab: BrowserTab, total: Int) {
  expect Set.of(reachable(tab)).size == total
  shown = tab.count(css("tbody tr"))
  expect shown == total or tab.is_visible("{total - shown + 1}–{total} of {total}")
}

test "every table leads to all of its rows, however many are left and whichever page it's on" {
  set_time_limit(5m)
  page_size = each("10", "25", "50")
  play(() => {
    site = set_up_row(27, 27)
    tabs = [
      site.ann.open_tab("/radios"),
      site.bo.open_tab("/radios?everyone=true"),
      site.engineer.open_tab("/masts/{site.id}"),
      site.bo.open_tab("/channels"),
    ]
    for tab in tabs { tab.type("Rows per page", page_size) }

    // Each check leaves its table on the last page.
    for left in reverse 9..27 {
      site.ann.send(site.removing("R{left + 1}"))
      site.engineer.send(Server.channels.remove(Seen.of(site.channel("F {left + 1}"))))
      wait(5s)
      for tab in tabs { expect_whole(tab, left) }
    }
  })
}

// What the history says when a radio's private note is changed, and to whom.
import calls { Edit }
import test_tabs { css }
import server/scenarios { TestClient, kill, start }
import ../share/signals { tuned }
import ./hill { Hill, set_up_empty }
import ./main { play }
import ./people { invited }
import ./radios { Details }

with scenarios, test_tabs

// Ann has City taxis, which has a note.
fn set_up() -> Hill {
  site = set_up_empty([("A", tuned(453_000, 459_500))])
  details = Details { name: "City taxis", note: "Call the depot first" }
  site.ann.send(Server.radios.add(site.id, calls.Seen.of(site.channel("A")), details))
  site
}

fn edit_radio(site: Hill, person: TestClient, name: Str, make_edit: fn(edit Details)) {
  listed = site.radio(name)
  var details = copy listed.details
  make_edit(edit details)
  _ = person.send(Server.radios.update(listed.radio.id, Edit.of(listed.details, details)))
}

// Each page of the history, as this person reads it by pressing Older.
fn pages(site: Hill, person: TestClient) -> List<List<Text>> {
  tab = person.open_tab("/masts/{site.id}")
  var found: List<List<Text>> = [tab.texts(css(".history li p"))]
  while tab.is_visible("Older") {
    tab.click("Older")
    found.push(tab.texts(css(".history li p")))
  }

  tab.close()
  found
}

const added = "ann added City taxis on A"
const noted = "eve changed the note on City taxis"

test "an engineer's change to a note is in the history, for its installer and engineers only" {
  set_time_limit(2m)
  play(() => {
    (site, (eve, _)) = (set_up(), invited("eve", :engineer))
    edit_radio(site, site.ann, "City taxis", it => { it.note = "Rack 4" })
    edit_radio(site, eve, "City taxis", _ => {})
    for person in [copy site.ann, copy site.bo, copy eve] {
      expect pages(site, person) == [[added]]
    }

    edit_radio(site, eve, "City taxis", it => { it.note = "" })
    for person in [copy site.ann, copy eve] { expect pages(site, person) == [[noted, added]] }
    expect pages(site, site.bo) == [[added]]

    for number in 1..=24 {
      edit_radio(site, eve, "City taxis", it => { it.note = "Rack {number}" })
    }

    ten = List.filled(10, Text(noted))
    expect pages(site, site.ann) == [ten, ten, ten[..5] + [Text(added)]]
    expect pages(site, site.bo) == [[added]]

    edit_radio(site, eve, "City taxis", it => { it = Details { name: "Town taxis", note: "Shed" } })
    site.ann.send(site.removing("Town taxis"))
    kill()
    start([])
    (removed, renamed) = ("ann removed Town taxis from A", "eve renamed City taxis to Town taxis")
    newest: List<Text> = [removed, "eve changed the note on Town taxis", renamed]
    for person in [copy site.ann, copy eve] {
      expect pages(site, person) == [newest + ten[..7], ten, ten[..8] + [Text(added)]]
    }

    expect pages(site, site.bo) == [[removed, renamed, added]]
  })
}

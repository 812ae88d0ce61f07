// What the history says when a radio's private note is changed, and to whom.
import calls { Seen }
import tasks
import test_tabs { css }
import server/scenarios { TestClient, kill, start }
import server/two_worlds
import ../share/signals { tuned }
import ./hill { Hill, set_up_empty, set_up_sample }
import ./main { play }
import ./history
import ./masts
import ./people { invited }
import ./radios { Details }
import ./sample
import ./survey

with scenarios, test_tabs

// Ann has City taxis, which has a note.
fn set_up() -> Hill {
  site = set_up_empty([("A", tuned(453_000, 459_500))])
  site.ann.send(site.adding("City taxis", "A", note: "Call the depot first"))
  site
}

// Each page of the history, as this person reads it by pressing Older.
fn pages(mast_id: Str, person: TestClient) -> List<List<Text>> {
  tab = person.open_tab("/masts/{mast_id}")
  var found: List<List<Text>> = [tab.texts(css(".history li p"))]
  while tab.is_visible("Older") {
    tab.click("Older")
    found.push(tab.texts(css(".history li p")))
  }

  tab.close()
  found
}

const added = "ann added City taxis on A"
const noted = "eve changed the note on City taxis"

test "an engineer's change to a note is in the history, for its installer and engineers only" {
  set_time_limit(2m)
  play(() => {
    (site, (eve, _)) = (set_up(), invited("eve", :engineer))
    _ = site.ann.send(site.editing("City taxis", it => { it.note = "Rack 4" }))
    _ = eve.send(site.editing("City taxis", _ => {}))
    for person in [copy site.ann, copy site.bo, copy eve] {
      expect pages(site.id, person) == [[added]]
    }

    _ = eve.send(site.editing("City taxis", it => { it.note = "" }))
    for person in [copy site.ann, copy eve] { expect pages(site.id, person) == [[noted, added]] }
    expect pages(site.id, site.bo) == [[added]]

    for number in 1..=24 {
      _ = eve.send(site.editing("City taxis", it => { it.note = "Rack {number}" }))
    }

    ten = List.filled(10, Text(noted))
    expect pages(site.id, site.ann) == [ten, ten, ten[..5] + [Text(added)]]
    expect pages(site.id, site.bo) == [[added]]

    _ = eve.send(site.editing("City taxis", it => {
      it = Details { name: "Town taxis", note: "Shed" }
    }))

    site.ann.send(site.removing("Town taxis"))
    kill()
    start([])
    (removed, renamed) = ("ann removed Town taxis from A", "eve renamed City taxis to Town taxis")
    newest: List<Text> = [removed, "eve changed the note on Town taxis", renamed]
    for person in [copy site.ann, copy eve] {
      expect pages(site.id, person) == [newest + ten[..7], ten, ten[..8] + [Text(added)]]
    }

    expect pages(site.id, site.bo) == [[removed, renamed, added]]
  })
}

test "entries that are hidden between and beyond the others don't shorten or add a page" {
  set_time_limit(2m)
  play(() => {
    site = set_up()
    rename_count = each(9, 10)
    for number in 1..=rename_count {
      name = copy site.engineer.send(Server.radios.list())[0].radio.name
      _ = site.engineer.send(site.editing(name, it => { it.note = "Before {number}" }))
      _ = site.engineer.send(site.editing(name, it => { it = Details { name: "Cab {number}" } }))
    }

    seen = pages(site.id, site.bo)
    expect seen.map(it => it.size) == if rename_count == 9 { [10] } else { [10, 1] }
    expect not seen.any(page => page.any(entry => entry.contains("note")))

    // Ann has each one in its place: a note, a renaming, and that edit's own change to the note.
    deeds =
      pages(site.id, site.ann).flat_map(it => it).reversed()[1..].map(it => it.contains("note"))
    expect deeds == List.filled_by(3 * rename_count, at => at % 3 != 1)
  })
}

test "an engineer's own note makes no entry, and nor does a blank one left blank" {
  play(() => {
    site = set_up_empty([])
    for card in site.ann.send(Server.survey.of_all_masts()) {
      site.engineer.send(Server.masts.remove(Seen.of(card.mast)))
    }

    // The sample's radios are the admin's, and have never had a note.
    site.engineer.send(Server.sample.load())
    beacon_id = site.mast_named("Beacon Hill").id
    before = pages(beacon_id, site.engineer)
    (eve, _) = invited("eve", :engineer)
    _ = eve.send(site.editing("City taxis", _ => {}))
    _ = site.engineer.send(site.editing("Bus control", it => { it.note = "Rack 4" }))
    expect pages(beacon_id, site.engineer) == before
    _ = eve.send(site.editing("Water works", it => { it.note = "Rack 5" }))
    expect pages(beacon_id, site.engineer)[0][0] == "eve changed the note on Water works"
  })
}

test "of two engineers who change a note at once, only the one whose edit is saved is named" {
  set_time_limit(2m)
  play(() => {
    site = set_up()
    (people, names) = ([invited("eve", :engineer).0, invited("flo", :engineer).0], ["eve", "flo"])
    edits = names.map(name => site.editing("City taxis", it => { it.note = "{name}" }))
    _ = simulate(only: [], () => tasks.map_index(2, i => people[i].post_call(edits[i])))
    entries = site.ann.send(Server.history.of_mast(site.id, "")).entries
    expect entries.map(it => "{it.person} {it.deed}")
      == ["{site.radio("City taxis").details.note} changed the note on City taxis", added]
  })
}

test "an engineer who becomes an installer can't see their edits to notes, and isn't charged for them" {
  set_time_limit(5m)
  play(() => {
    (site, (eve, eve_id)) = (set_up(), invited("eve", :engineer))
    for number in 1..=2_000 {
      _ = eve.send(site.editing("City taxis", it => { it.note = "Rack {number}" }))
    }

    site.engineer.send(Server.people.set_role(eve_id, :installer))
    expect pages(site.id, eve) == [[added]]
    eve.send(site.adding("Crane", "A", mast_id: site.quarry_id))
    expect site.saved() == ["City taxis on A", "Crane on A"]
  })
}

fn set_up_quarry() -> Hill {
  site = set_up_sample()
  site.ann.send(site.adding("Taxi", "UHF 1", mast_id: site.quarry_id))
  site.bo.send(site.adding("Ferry", "UHF 2", mast_id: site.quarry_id))
  site
}

const by_turns: List<Text> = List.filled_by(24, at => if at % 2 == 0 { "Ferry" } else { "Taxi" })

// Eve changes the note on each radio in `secret` in one world, and only Taxi's in the other. Ann
// then reads every page.
fn expect_same_for_ann(secret: [Text], page_sizes: [Int]) {
  two_worlds.run(
    play,
    worlds => {
      site = set_up_quarry()
      _ = worlds.secretly_either(
        owner: site.bo,
        outsiders: [site.ann],
        () => change_notes(site, secret, skipped: ""),
        () => change_notes(site, secret, skipped: "Ferry"),
      )

      expect replies(site, site.ann).map(it => it.entries.size) == page_sizes
      ferry = site.radio("Ferry").radio
      _ = site.ann.post_call(Server.survey.of_mast(site.quarry_id, ferry.channel_id, ferry.id))
    },
    except: ["POST /_calls/sample/load"],
  )
}

// Saving a note unchanged takes just as long, which keeps the clock the same.
fn change_notes(site: Hill, names: [Text], skipped: Str) -> scenarios.Reply {
  for at, name in names {
    _ = site.engineer.send(site.editing(name, it => {
      if name != skipped { it.note = "Rack {at}" }
    }))
  }

  site.engineer.post_call(Server.history.of_mast(site.quarry_id, ""))
}

fn replies(site: Hill, person: TestClient) -> List<history.HistoryPage> {
  var found: List<history.HistoryPage> = [person.send(Server.history.of_mast(site.quarry_id, ""))]
  while found.last()?.next is some(cursor) {
    found.push(person.send(Server.history.of_mast(site.quarry_id, cursor)))
  }

  found
}

test "the entry about an installer's own note doesn't count the changes to someone else's" {
  set_time_limit(5m)
  expect_same_for_ann(["Ferry", "Ferry", "Ferry", "Taxi"], [3])
}

test "nor does a page's cursor, when the two notes are changed by turns" {
  set_time_limit(5m)
  expect_same_for_ann(by_turns, [10, 4])
}

test "an engineer sees every one of those changes" {
  set_time_limit(2m)
  play(() => {
    site = set_up_quarry()
    _ = change_notes(site, by_turns, skipped: "")
    expect pages(site.quarry_id, site.engineer).flat_map(it => it).reversed()
      == ["ann added Taxi on UHF 1", "bo added Ferry on UHF 2"]
        + by_turns.map(name => "eve changed the note on {name}")
  })
}

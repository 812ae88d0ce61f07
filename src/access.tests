import calls { Edit, Seen }
import tasks
import server/access_test { Customer }
import server/scenarios
import server/scenarios { TestClient, anonymous }
import server/two_worlds
import ../share/signals { tuned }
import ./account { joined, signed_in }
import ./channels
import ./hill
import ./main { play }
import ./masts
import ./people { invited }
import ./radios
import ./sample
import ./state
import ./survey
import ./history

// This fails if a user can see or change what's another's, or use what's only for engineers. It
// finds each export by itself. Everyone may read the register, and use any mast or channel.
test "each route keeps users apart" with scenarios {
  set_time_limit(5m)
  access_test.run(play, set_up_users, [
    :shared("/_calls/account/join"),
    :shared("/_calls/reset/*"),
    :shared("/_calls/channels/list"),
    :shared("/_calls/history/of_mast"),
    :shared("/_calls/radios/list"),
    :shared("/_calls/survey/*"),
    :shared_input("POST /_calls/radios/add", "mast_id"),
    :shared_input("POST /_calls/radios/*", "channel"),
  ])
}

// The test above lets a `:shared` route send anything. This one plays a scene twice, changing only
// a secret, and fails if any route then sends an outsider something different.
test "only engineers can tell what someone's email address is" with scenarios {
  set_time_limit(5m)
  two_worlds.run(play, worlds => {
    (admin, (bo, _)) = (signed_in("admin"), invited("bo"))
    _ = worlds.secretly_either(
      owner: admin,
      outsiders: [bo, anonymous()],
      () => admin.post_call(Server.people.invite("Ann", "ann@example.com", :installer)),
      () => admin.post_call(Server.people.invite("Ann", "amy@example.com", :installer)),
    )

    for outsider in [bo, anonymous()] { _ = outsider.post_call(Server.sample.load()) }
  })
}

test "no reply to another installer depends on a private note" with scenarios {
  set_time_limit(5m)
  two_worlds.run(play, worlds => {
    site = hill.set_up()
    taxi = site.radio("Taxi")
    guess = site.editing("Taxi", _ => {})
    _ = worlds.secretly(owner: site.ann, outsiders: [site.bo], () => {
      site.ann.post_call(site.editing("Taxi", it => { it.note = "The gate code is 4711" }))
    })

    _ = site.bo.post_call(Server.survey.of_mast(site.id, taxi.radio.channel_id, taxi.radio.id))
    _ = site.bo.post_call(guess)
    _ = site.bo.post_call(Server.history.of_mast(site.id, ""))
    _ = site.bo.post_call(Server.sample.load())
  })
}

// The replies have each entry's id and each page's cursor, so those mustn't give it away either.
test "no reply to another installer shows that an engineer changed a note" with scenarios {
  set_time_limit(5m)
  name = each(state.Name("Taxi"), state.Name("Cab"))
  two_worlds.run(play, worlds => {
    site = hill.set_up()
    taxi = site.radio("Taxi")
    _ = worlds.secretly_either(
      owner: site.ann,
      outsiders: [site.bo],
      () => site.engineer.post_call(site.editing("Taxi", it => {
        it = radios.Details { name, note: "Rack 4" }
      })),
      () => site.engineer.post_call(site.editing("Taxi", it => { it.name = name })),
    )

    // This brings the hidden entry to the end of Bo's first page, and then past it.
    for _ in 0..6 {
      site.bo.send(site.adding("Ferry", "D"))
      _ = site.bo.post_call(Server.history.of_mast(site.id, ""))
      site.bo.send(site.removing("Ferry"))
      next = site.bo.send(Server.history.of_mast(site.id, "")).next
      _ = site.bo.post_call(Server.history.of_mast(site.id, next else ""))
    }

    for moving_id in ["", taxi.radio.id[..]] {
      _ = site.bo.post_call(Server.survey.of_mast(site.id, taxi.radio.channel_id, moving_id))
    }

    _ = site.bo.post_call(Server.sample.load())
  })
}

test "a change at the same moment as an engineer's edit to a note doesn't show it" with scenarios {
  set_time_limit(5m)
  two_worlds.run(play, worlds => {
    site = hill.set_up()
    taxi = site.radio("Taxi")
    _ = worlds.secretly_either(
      owner: site.ann,
      outsiders: [site.bo],
      () => edit_as_bo_adds(site, site.editing("Taxi", it => { it.note = "Rack 4" })),
      () => edit_as_bo_adds(site, site.editing("Taxi", _ => {})),
    )

    _ = site.bo.post_call(Server.survey.of_mast(site.id, taxi.radio.channel_id, taxi.radio.id))
    _ = site.bo.post_call(Server.history.of_mast(site.id, ""))
    _ = site.bo.post_call(Server.sample.load())
  })
}

fn edit_as_bo_adds(site: hill.Hill, call: calls.ExportCall<radios.Details>) -> scenarios.Reply {
  adding = site.adding("Ferry", "D")
  replies = tasks.map_index(2, i => if i == 0 {
    site.engineer.post_call(call)
  } else {
    site.bo.post_call(adding)
  })

  replies[0]
}

// List what a lower role may use after `except`, so that a route that's added later is refused too.
const only_for_admins = """
  /_calls/people/* except /_calls/people/list /_calls/people/invite /_calls/people/withdraw
  /_calls/people/set_disabled
  """

// This is called for each of two users, on one server. If the test can't make an export work, it
// prints a line to add here, and a release waits for that.
fn set_up_users(name: Str) -> Customer {
  (user, signed_out, admin) = (joined(name), joined("old-{name}"), signed_in("admin"))
  expect signed_out.post("/_calls/sign_out", "").status() == 204
  ((clerk, _), (leaver, leaver_id)) =
    (invited("clerk-{name}", :engineer), invited("left-{name}", :engineer))
  add_spares(admin, name)
  add_radios(admin, user, name)
  Customer {
    people: [user],
    staff: [copy admin, copy clerk],  // They may see every user's data.
    staff_only: [
      "/_calls/people/*",
      "/_calls/sample/*",
      "/_calls/channels/* except /_calls/channels/list",
      "/_calls/masts/*",
    ],
    refused: [(signed_out, "/_calls/account/my_name"), (clerk, only_for_admins)],
    leavers: [(leaver, admin.new_call(Server.people.set_disabled(leaver_id, true)))],
  }
}

// These come first in their lists and have no radios, so that the test can remove them.
fn add_spares(engineer: TestClient, name: Str) {
  _ = engineer.send(Server.masts.add(masts.Details { name: "Empty {name}" }))
  spare = channels.Details { name: "Spare {name}", tuning: tuned(165_000, 170_000) }
  engineer.send(Server.channels.add(spare))
}

// The test can't guess a mast and a channel that go together, so this shows it each radio's route.
fn add_radios(engineer: TestClient, user: TestClient, name: Str) {
  mast_id = engineer.send(Server.masts.add(masts.Details { name: "Mast {name}" }))
  engineer.send(Server.channels.add(channels.Details {
    name: "Channel {name}",
    tuning: tuned(453_000, 459_500),
  }))

  seen = Seen.of(user.send(Server.channels.list()).last()?.channel else panic("it was just added"))
  (first, renamed) =
    (radios.Details { name: "First {name}" }, radios.Details { name: "Renamed {name}" })

  user.send(Server.radios.add(mast_id, seen, first))
  user.send(Server.radios.move(Seen.of(newest_radio(user)), seen))
  _ = user.send(Server.radios.update(newest_radio(user).id, Edit.of(first, renamed)))
  user.send(Server.radios.remove(Seen.of(newest_radio(user))))
  user.send(Server.radios.add(mast_id, seen, first))
}

fn newest_radio(user: TestClient) -> radios.Radio {
  user.send(Server.radios.list()).last_where(it => it.is_mine)?.radio
    else panic("it was just added")
}

import server/scenarios
import ../share/signals { tuned }
import ./account { joined, signed_in }
import ./main { play }

with scenarios

const uhf = Series {
  prefix: "UHF",
  first_number: 9,
  count: 3,
  spacing: 50,
  first: tuned(453_000, 459_500),
}

test "a series is added whole or not at all" {
  play(() => {
    admin = signed_in("admin")
    admin.send(Server.channels.add(Details { name: "uhf 11", tuning: tuned(440_000, 445_000) }))
    expect admin.send(Server.channels.add_series(uhf)) fails e
      and e.message == "There's already a channel called uhf 11."
    too_high = Series { ..uhf, first: tuned(99_000_000, 99_999_990) }
    expect admin.send(Server.channels.add_series(too_high)) fails e
      and e.message == "That series would go past 100,000 MHz."
    expect admin.send(Server.channels.list()).size == 1
  })
}

test "the plan holds a thousand channels" {
  var db = State {}
  for number in 1..=999 {
    insert(edit db, "{number}", Details { name: "{number}", tuning: uhf.first })
  }

  check_room(db, 1)
  expect check_room(db, 2) fails e and e.message == "The plan holds up to 1,000 channels."
}

test "an installer can't change the plan" {
  play(() => {
    ann = joined("ann")
    signed_in("admin").send(Server.channels.add_series(uhf))
    channel = copy ann.send(Server.channels.list())[0]
    renamed = Details { ..channel.details, name: "Mine" }
    expect ann.send(Server.channels.add(renamed)) fails e and e.kind is :forbidden
    expect ann.send(Server.channels.add_series(uhf)) fails e and e.kind is :forbidden
    expect ann.send(Server.channels.update(channel.id, Edit.of(channel.details, renamed))) fails e
      and e.kind is :forbidden
    expect ann.send(Server.channels.remove(Seen.of(channel))) fails e and e.kind is :forbidden
  })
}

import test_tabs { css }
import server/scenarios
import ../share/signals { tuned }
import ./account { joined, signed_in }
import ./hill { set_up }
import ./main { play }
import ./screens { rows }

with scenarios

const uhf = Series {
  prefix: "UHF",
  first_number: 9,
  count: 3,
  spacing: 50,
  first: tuned(453_000, 459_500),
}

test "a series is added whole or not at all" {
  play(() => {
    admin = signed_in("admin")
    admin.send(Server.channels.add(Details { name: "uhf 11", tuning: tuned(440_000, 445_000) }))
    expect admin.send(Server.channels.add_series(uhf)) fails e
      and e.message == "There's already a channel called uhf 11."
    too_high = Series { ..uhf, first: tuned(99_000_000, 99_999_990) }
    expect admin.send(Server.channels.add_series(too_high)) fails e
      and e.message == "That series would go past 100,000 MHz."
    expect admin.send(Server.channels.list()).size == 1
  })
}

test "the plan holds a thousand channels" {
  var db = State {}
  for number in 1..=999 {
    insert(edit db, "{number}", Details { name: "{number}", tuning: uhf.first })
  }

  check_room(db, 1)
  expect check_room(db, 2) fails e and e.message == "The plan holds up to 1,000 channels."
}

test "an installer can't change the plan" {
  play(() => {
    ann = joined("ann")
    signed_in("admin").send(Server.channels.add_series(uhf))
    channel = copy ann.send(Server.channels.list())[0].channel
    renamed = Details { ..channel.details, name: "Mine" }
    expect ann.send(Server.channels.add(renamed)) fails e and e.kind is :forbidden
    expect ann.send(Server.channels.add_series(uhf)) fails e and e.kind is :forbidden
    expect ann.send(Server.channels.update(channel.id, Edit.of(channel.details, renamed))) fails e
      and e.kind is :forbidden
    expect ann.send(Server.channels.remove(Seen.of(channel))) fails e and e.kind is :forbidden
  })
}

test "an engineer adds a series, withdraws one channel and removes another" with test_tabs {
  play(() => {
    tab = signed_in("admin").open_tab("/channels")
    expect tab.is_visible("No channels are listed yet.")
    tab.click("Add a series")
    tab.type("Names start with", "UHF")
    tab.type("First number", "9")
    tab.type("How many", "3")
    tab.type("Spacing in kHz", "50")
    tab.type("Transmit MHz", "453")
    tab.type("Receive MHz", "459.5")
    tab.type("Width kHz", "25")
    tab.click("Save")

    tab.click("Change UHF 11")
    tab.click("Edit or withdraw")
    tab.click("Permitted for new radios")
    tab.click("Save")
    tab.click("Change UHF 10")
    tab.click("Remove channel")
    tab.click("Remove")
    expect rows(tab) == [
      "UHF 9 | 453.000 | 459.500 | 25 | Permitted",
      "UHF 11 | 453.100 | 459.600 | 25 | Withdrawn",
    ]
  })
}

test "a frequency that isn't whole kilohertz is explained, and not saved" with test_tabs {
  play(() => {
    tab = signed_in("admin").open_tab("/channels")
    tab.click("Add channel")
    tab.type("Name", "Narrow")
    tab.type("Transmit MHz", "453.0125")
    tab.type("Receive MHz", "459.512")
    tab.type("Width kHz", "14")
    tab.click("Save")
    expect tab.texts(css(".field-error"))
      == ["Enter a plain number such as 0.500, with at most 3 decimal places."]
    tab.type("Transmit MHz", "453.012")
    tab.click("Save")
    expect rows(tab) == ["Narrow | 453.012 | 459.512 | 14 | Permitted"]
  })
}

test "an installer sees where each channel is in use, and no buttons to change it" with test_tabs {
  play(() => {
    tab = set_up().bo.open_tab("/channels")
    expect rows(tab)[3..5]
      == ["D | 452.700 | 459.200 | 25 | Permitted", "A | 453.000 | 459.500 | 25 | Permitted | Hill"]
    expect not tab.is_visible("Add channel") and not tab.is_visible("Change A")
  })
}

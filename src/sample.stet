// A made-up register, which an engineer can load to try the app.
import calls
import unicode
import server/backend { Staff, Tx }
import ../share/signals { Tuning }
import ./access
import ./channels { Series }
import ./history
import ./mast_check
import ./naming
import ./state { Mast, Name, Radio, State }
import ./validity { is_valid }

const plan: List<Series> = [
  Series {
    prefix: "VHF",
    count: 5,
    spacing: 25,
    first: Tuning { transmit: 165.05, receive: 169.85, width: 12 },
  },
  Series {
    prefix: "UHF",
    count: 15,
    spacing: 75,
    first: Tuning { transmit: 453, receive: 459.5, width: 25 },
  },
  Series {
    prefix: "UHF",
    first_number: 16,
    count: 10,
    spacing: 100,
    first: Tuning { transmit: 456, receive: 461.5, width: 25 },
  },
]

// Each mast, with the names of its radios and their channels.
const sites: List<(Mast, List<(Name, Text)>)> = [
  (
    Mast { name: "Beacon Hill", location: "Ridge Road, above the reservoir" },
    [
      ("City taxis", "UHF 1"), ("Bus control", "UHF 10"), ("Water works", "UHF 21"),
      ("Hill rescue", "VHF 2"),
    ],
  ),
  (
    Mast { name: "Harbor Light", location: "The end of the north pier" },
    [("Ferry crew", "UHF 3"), ("Dock cranes", "UHF 24")],
  ),
  (Mast { name: "Old Quarry", location: "Quarry Lane, by the east gate" }, []),
]

export mutation load(_: Staff, edit db: State, edit tx: Tx) {
  if db.masts.size() > 0 or db.channels.size() > 0 {
    fail calls.invalid("The sample can only be loaded while there are no masts or channels.")
  }

  for series in plan { channels.insert_series(edit db, edit tx, series) }
  for (mast, radios) in sites {
    naming.refuse_unreadable(mast.name)
    mast_id = tx.new_id()
    db.masts.insert(mast_id, mast)
    for (name, channel) in radios { add_radio(edit db, edit tx, mast_id, name, channel) }
  }

  check_every_mast(db)
}

fn add_radio(edit db: State, edit tx: Tx, mast_id: Str, name: Name, channel_name: Str) {
  naming.refuse_unreadable(name)
  (channel_id, _) = db.channels.find(it => it.name, unicode.name_key(channel_name))
    else panic("it's in the sample's plan")
  channel = access.channel_to_use(db, channel_id)
  radio = Radio { name, mast_id, channel_id, installer_id: tx.user_id }
  db.radios.insert(tx.new_id(), radio)
  history.record(edit db, edit tx, radio, :added(channel.name))
}

// The sample is fixed, so this never fails. It's here for the proof that every change keeps the
// rules in state.stet: the prover doesn't work the sample out, and goes by these claims instead.
fn check_every_mast(db: State) {
  claim every id: Text {
    if db.radios.row(id) is some(radio) { db.is_clean(radio.mast_id) }
  }

  claim is_valid(db)
  claim if succeeds {
    every id: Text {
      if db.radios.row(id) is some(radio) {
        db.radios.rows_with(it => it.mast, radio.mast_id).size() <= 60
      }
    }
  }

  if not db.all_rows_pass() { panic("the sample has no clash") }
  for radio in db.radios.all().values() { mast_check.refuse_overfilling(db, radio.mast_id) }
}

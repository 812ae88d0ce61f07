// The channel plan, which engineers keep.
import calls { Edit, Seen }
import unicode
import server/backend { Staff, Tx, User }
import ../share/direction { isolated }
import ../share/signals { Frequency, Megahertz, Tuning }
import ./access
import ./history
import ./mast_check
import ./naming
import ./state { Name, State }
import ./validity

const max_channels = 1_000

pub data Details { name: Name, tuning: Tuning, is_permitted: Bool = true }
pub data Channel { key id: Text, details: Details }

// `masts` has the names of those that it's in use on.
pub data ListedChannel { channel: Channel, masts: List<Text> }

pub type Prefix = Text where it.char_count() <= 40, "Keep the prefix to 40 characters."
pub type FirstNumber = Int where 0 <= it <= 99_999, "Enter a number from 0 to 99,999."
pub type Count = Int where 1 <= it <= 200, "Add from 1 to 200 channels at a time."

// Evenly spaced channels, such as UHF 1 to UHF 20. The spacing is in kilohertz.
pub data Series {
  prefix: Prefix,
  first_number: FirstNumber = 1,
  count: Count,
  spacing: signals.Width,
  first: Tuning,
}

pub fn shown(id: Str, saved: state.Channel) -> Channel {
  Channel {
    id,
    details: Details { name: saved.name, tuning: saved.tuning, is_permitted: saved.is_permitted },
  }
}

// Whether the plan has this very channel, and permits it.
pub spec fn is_on_offer(db: State, channel: Channel) -> Bool {
  is_saved(db, channel) and channel.details.is_permitted
}

spec fn is_saved(db: State, channel: Channel) -> Bool {
  Details { name, tuning, is_permitted } = channel.details
  db.channels.row(channel.id) == state.Channel { name, tuning, is_permitted }
}

pub spec fn are_distinct(channels: [Channel]) -> Bool {
  every at, channel in channels {
    every earlier in 0..at { channels[earlier] != channel }
  }
}

// These are in order of their transmit frequencies.
pub fn plan(db: State) -> List<Channel> {
  claim every channel: Channel { result.has(channel) == is_saved(db, channel) }
  claim result.size == db.channels.size()
  claim are_distinct(result)

  access.all_channels(db).map(((id, saved)) => shown(id, saved))
}

export query list(_: User, db: State) -> List<ListedChannel> {
  plan(db).map(channel => ListedChannel {
    channel,
    masts: access.radios_using(db, channel.id)
      .map(radio => Text(access.mast(db, radio.mast_id).name))
      .sorted(),
  })
}

export mutation add(_: Staff, edit db: State, edit tx: Tx, details: Details) {
  check_room(db, 1)
  insert(edit db, tx.new_id(), details)
}

// If any of them is refused, none is added.
export mutation add_series(_: Staff, edit db: State, edit tx: Tx, series: Series) {
  insert_series(edit db, edit tx, series)
}

pub fn insert_series(edit db: State, edit tx: Tx, series: Series) {
  check_room(db, series.count)
  for step in 0..series.count {
    invariant identical(db, State { ..old db, channels: db.channels })
    invariant every id: Text {
      (old db).channels.row(id) is none or db.channels.row(id) == (old db).channels.row(id)
    }

    name = Name.of(Text("{series.prefix.trim()} {series.first_number + step}".trim()))
      else panic("a prefix and a number fit in a name")
    insert(edit db, tx.new_id(), Details {
      name,
      tuning: shifted(series.first, step * series.spacing),
    })
  }
}

export mutation update(
  _: Staff,
  edit db: State,
  edit tx: Tx,
  id: Text,
  change: Edit<Details>,
) -> Details {
  saved = access.channel(db, id)
  details = change.over(shown(id, saved).details)
  if details.tuning != saved.tuning {
    for radio in db.radios_using(id) {
      history.record(edit db, edit tx, radio, :retuned(saved.name))
    }
  }

  db.channels.put(id, row_to_save(db, id, details))
  affected = db.radios_using(id)
  for done, radio in affected {
    invariant every earlier in affected[..done] { validity.is_clean(db, earlier.mast_id) }

    mast_check.refuse_clashes(db, radio.mast_id)
  }

  prove identical(db.masts, (old db).masts) and identical(db.radios, (old db).radios)
  prove validity.changed_masts_are_clean(old db, db)
  details
}

export mutation remove(_: Staff, edit db: State, seen: Seen<Channel>) {
  id = seen.value.id
  seen.check_unchanged(shown(id, access.channel(db, id)))
  if db.radios.count_by(it => it.channel, id) > 0 {
    fail calls.invalid("Radios still use this channel. Move them first, or withdraw it instead.")
  }

  db.channels.remove(id)
}

fn shifted(tuning: Tuning, kilohertz: Int) -> Tuning {
  Tuning {
    ..tuning,
    transmit: raised(tuning.transmit, kilohertz),
    receive: raised(tuning.receive, kilohertz),
  }
}

fn raised(frequency: Frequency, kilohertz: Int) -> Frequency {
  Frequency.of(Megahertz.units(frequency.units + kilohertz))
    else fail calls.invalid("That series would go past 100,000 MHz.")
}

fn check_room(db: State, count: Int) {
  if db.channels.size() + count > max_channels {
    fail calls.invalid("The plan holds up to {max_channels.with_commas()} channels.")
  }
}

fn insert(edit db: State, id: Str, details: Details) {
  db.channels.insert(id, row_to_save(db, id, details))
}

fn row_to_save(db: State, id: Str, details: Details) -> state.Channel {
  Details { name, tuning, is_permitted } = details
  naming.refuse_unreadable(name)
  if db.channels.find(it => it.name, unicode.name_key(name)) is some((other_id, other))
      and other_id != id {
    fail calls.invalid("There's already a channel called {isolated(other.name)}.", field: "name")
  }

  state.Channel { name, tuning, is_permitted }
}

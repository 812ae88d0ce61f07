// The register that scenes start from. On Hill, Ann has Taxi on A and Harbor on B, whose stray
// signals are at 450.000 and 459.000 MHz. Quarry is empty.
import calls { Edit, ExportCall, Seen }
import server/scenarios { TestClient }
import ../share/signals { Tuning, tuned }
import ./account { joined, signed_in }
import ./channels { Channel }
import ./masts
import ./people { invited }
import ./radios { ListedRadio }
import ./sample
import ./state { Name }
import ./survey

const plan: List<(Name, Tuning)> = [
  ("A", tuned(453_000, 459_500)),
  ("B", tuned(456_000, 462_500)),
  ("C", tuned(452_400, 459_000)),  // A and B deafen this.
  ("D", tuned(452_700, 459_200)),
  ("E", tuned(455_950, 462_450)),  // This is clean alone, but mixes with D to deafen it.
  ("F", tuned(452_500, 458_800)),  // This mixes with B to deafen A.
  ("V", tuned(165_000, 170_000, width: 12)),
]

pub data Hill { id: Text, quarry_id: Text, engineer: TestClient, ann: TestClient, bo: TestClient }

pub fn set_up() -> Hill {
  hill = set_up_empty(plan)
  hill.ann.send(hill.adding("Taxi", "A"))
  hill.ann.send(hill.adding("Harbor", "B"))
  hill
}

// The same people and masts, with these channels and no radios.
pub fn set_up_empty(permitted: [(Name, Tuning)]) -> Hill {
  engineer = signed_in("admin")
  for (name, tuning) in permitted {
    engineer.send(Server.channels.add(channels.Details { name, tuning }))
  }

  id = engineer.send(Server.masts.add(masts.Details { name: "Hill" }))
  quarry_id = engineer.send(Server.masts.add(masts.Details { name: "Quarry" }))
  Hill { id, quarry_id, engineer, ann: joined("ann"), bo: joined("bo") }
}

// The plan is F 1, F 2 and so on, which make no clash or warning together. On Hill, Ann has R1 on
// F 1, and so on.
pub fn set_up_row(radio_count: Int, channel_count: channels.Count) -> Hill {
  hill = set_up_empty([])
  first = tuned(400_000, 420_000)
  series = channels.Series { prefix: "F", count: channel_count, spacing: 25, first }
  hill.engineer.send(Server.channels.add_series(series))
  for number in 1..=radio_count { hill.ann.send(hill.adding("R{number}", "F {number}")) }
  hill
}

// Radios on P, Q and R make a three-way hit: Q + R − P is 459.500 MHz, 50 kHz from P's receiver.
pub const trio_plan: List<(Name, Tuning)> = [
  ("P", tuned(453_000, 459_550)),
  ("Q", tuned(456_100, 470_000)),
  ("R", tuned(456_400, 480_000)),
]

// The sample register, with Beacon Hill in place of Hill, and Eve as the engineer.
pub fn set_up_sample() -> Hill {
  (engineer, _) = invited("eve", :engineer)
  engineer.send(Server.sample.load())
  ids = engineer.send(Server.survey.of_all_masts()).map(it => it.mast.id)
  Hill { id: ids[0], quarry_id: ids[2], engineer, ann: joined("ann"), bo: joined("bo") }
}

pub fn Hill.mast(self) -> masts.Details {
  @engineer.send(Server.survey.of_mast(@id, "", "")).mast.details
}

pub fn Hill.mast_named(self, name: Str) -> masts.Mast {
  @engineer.send(Server.survey.of_all_masts())
      .map(it => it.mast)
      .first_where(it => it.details.name == name)
    else panic("no such mast")
}

pub fn Hill.rename_mast(self, name: Str, to: Name) {
  masts.Mast { id, details } = @mast_named(name)
  _ = @engineer.send(Server.masts.update(id, Edit.of(details, masts.Details {
    ..details,
    name: to,
  })))
}

pub fn Hill.switching(self, is_strict: Bool) -> ExportCall<masts.Details> {
  details = @mast()
  Server.masts.update(@id, Edit.of(details, masts.Details { ..details, is_strict }))
}

pub fn Hill.make_strict(self, is_strict: Bool = true) { _ = @engineer.send(@switching(is_strict)) }

pub fn Hill.channel(self, name: Str) -> Channel {
  @engineer.send(Server.channels.list())
      .map(it => it.channel)
      .first_where(it => it.details.name == name)
    else panic("no such channel")
}

pub fn Hill.radio(self, name: Str) -> ListedRadio {
  @engineer.send(Server.radios.list()).first_where(it => it.radio.name == name)
    else panic("no such radio")
}

// Each saved radio, as in "Taxi on A".
pub fn Hill.saved(self) -> List<Text> {
  @engineer.send(Server.radios.list()).map(it => "{it.radio.name} on {it.mounted.channel}")
}

// It goes on Hill, unless `mast_id` is another's.
pub fn Hill.adding(
  self,
  name: Name,
  channel: Str,
  mast_id: Text? = none,
  note: state.NoteText = "",
) -> ExportCall<()> {
  Server.radios.add(mast_id else @id, Seen.of(@channel(channel)), radios.Details { name, note })
}

pub fn Hill.moving(self, name: Str, channel: Str) -> ExportCall<()> {
  Server.radios.move(Seen.of(@radio(name).radio), Seen.of(@channel(channel)))
}

// The edit starts from the radio's name and note as they are now.
pub fn Hill.editing(
  self,
  name: Str,
  make_edit: fn(edit radios.Details),
) -> ExportCall<radios.Details> {
  listed = @radio(name)
  var details = copy listed.details
  make_edit(edit details)
  Server.radios.update(listed.radio.id, Edit.of(listed.details, details))
}

pub fn Hill.removing(self, name: Str) -> ExportCall<()> {
  Server.radios.remove(Seen.of(@radio(name).radio))
}

pub fn Hill.edit_channel(self, name: Str, make_edit: fn(edit channels.Details)) {
  channel = @channel(name)
  var details = copy channel.details
  make_edit(edit details)
  _ = @engineer.send(Server.channels.update(channel.id, Edit.of(channel.details, details)))
}

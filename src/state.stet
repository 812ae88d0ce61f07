// What the server saves, and the rules that it follows. Rows are held in memory, and each change is
// synced to a log on disk before the reply is sent.
import unicode
import server/members
import server/private_rows { Private }
import server/saved_state
import server/store
import ../share/clashes { Clash }
import ../share/findings { Findings }
import ../share/signals { Tuning }
import ../share/three_way
import ./naming { is_readable }
import ./roles { Role }
import ./validity { is_valid, tunings_on }

// A form shows the message that follows each `where`.
pub type UserName = Text
  where not it.is_blank() and it.char_count() <= 100, "Enter a name of up to 100 characters."

pub type Name = Text
  where not unicode.trim(it).is_empty() and it.char_count() <= 60,
    "Enter a name of up to 60 characters."

pub type Location = Text where it.char_count() <= 200, "Keep the location to 200 characters."

// A three-way hit is a clash on a strict mast, and only a warning on a standard one.
pub data Mast { name: Name, location: Location = "", is_strict: Bool = false }

pub data MastIndexes { name: store.Index<Text> }

pub MastIndexes is store.Indexes<Text, Mast> {
  fn add_keys(edit self, _id: Text, mast: Mast) { @name.add_unique(unicode.name_key(mast.name)) }
}

// A channel that isn't permitted has been withdrawn, and takes no more radios.
pub data Channel { name: Name, tuning: Tuning, is_permitted: Bool }

pub data ChannelIndexes { name: store.Index<Text> }

pub ChannelIndexes is store.Indexes<Text, Channel> {
  fn add_keys(edit self, _id: Text, channel: Channel) {
    @name.add_unique(unicode.name_key(channel.name))
  }
}

pub const max_radios_on_mast = 60

pub data Radio { name: Name, mast_id: Text, channel_id: Text, installer_id: Text }

pub data RadioIndexes {
  mast: store.Index<Text>,
  channel: store.Index<Text>,
  name: store.Index<(Text, Text)>,
}

pub RadioIndexes is store.Indexes<Text, Radio> {
  fn add_keys(edit self, _id: Text, radio: Radio) {
    @mast.add(radio.mast_id)
    @channel.add(radio.channel_id)
    @name.add_unique((radio.mast_id, unicode.name_key(radio.name)))
  }
}

pub type NoteText = Text where it.char_count() <= 500, "Keep the note to 500 characters."

// Rival installers share a mast, so a radio's customer or contact is kept apart from the radio.
pub data Note { text: NoteText }

// The history has names as they were at the time, so it outlasts the radios and channels in it.
pub type Happening =
  | added(channel: Text)
  | moved(from: Text, to: Text)
  | renamed(to: Text)
  | retuned(channel: Text)  // An engineer changed the frequencies or the width of its channel.
  | removed(channel: Text)
  | note_changed(installer_id: Text)  // Someone other than that installer changed its note.
  | made_strict
  | made_standard

// `radio` is blank if it happened to the mast itself.
pub data Event { at: Moment, user_id: Text, radio: Text, what: Happening }

// The history only grows, so without this one installer could fill the server's memory. It's enough
// to fill thirty masts in a day.
pub const max_daily_changes = 2_000

// What those changes are counted under: who made them, and on which day in UTC.
pub fn author_day(user_id: Str, at: Moment) -> (Text, Int) { (user_id, at.seconds() / 86_400) }

pub data EventIndexes { author_day: store.Index<(Text, Int)> }

pub EventIndexes is store.Indexes<(Text, Text), Event> {
  fn add_keys(edit self, _key: (Text, Text), event: Event) {
    if event.what is :note_changed(_) { return }  // An edit to a note isn't one of those changes.
    @author_day.add(author_day(event.user_id, event.at))
  }
}

pub type State {
  // By user id. Show these to others, and not email addresses.
  pub names: store.Table<Text, UserName> = store.Table(),
  pub masts: store.Table<Text, Mast, store.InMemory, MastIndexes> = store.Table(),  // by id
  // by id
  pub channels: store.Table<Text, Channel, store.InMemory, ChannelIndexes> = store.Table(),
  pub radios: store.Table<Text, Radio, store.InMemory, RadioIndexes> = store.Table(),  // by id
  pub notes: store.Table<Text, Private<Note>> = store.Table(),  // by radio id
  // by mast id, oldest first
  pub history: store.Table<(Text, Text), Event, store.InMemory, EventIndexes> = store.Table(),
}

pub State is store.Tables

// These are in the order that they were added.
pub fn State.radios_on(self, mast_id: Str) -> List<(Text, Radio)> {
  // It has every radio that's on the mast, just once, and no others.
  claim every (id, radio) in result { @radios.row(id) == radio and radio.mast_id == mast_id }
  claim every id: Text {
    if @radios.row(id) is some(radio) and radio.mast_id == mast_id {
      any i in 0..result.size { result[i].0 == id }
    }
  }

  claim every i in 0..result.size {
    every j in 0..i { result[i].0 != result[j].0 }
  }

  @radios.all_with_key(it => it.mast, mast_id).to_list()
}

pub fn State.radios_using(self, channel_id: Str) -> List<Radio> {
  claim every id: Text {
    if @radios.row(id) is some(radio) and radio.channel_id == channel_id { result.has(radio) }
  }

  @radios.all_with_key(it => it.channel, channel_id).values()
}

pub fn State.channel_of(self, radio: Radio) -> Channel {
  @channels.get(radio.channel_id) else panic("every radio is on a listed channel")
}

pub fn State.tunings_of(self, mast_id: Str) -> List<Tuning> {
  // So a check of this list is a check of the mast.
  claim three_way.is_allowed(result, @is_strict(mast_id)) == validity.is_clean(self, mast_id)

  tunings = @radios_on(mast_id).map(((_, radio)) => @channel_of(radio).tuning)
  spec ids = @radios_on(mast_id).map(((id, _)) => id)
  proof validity.list_decides(tunings_on(self, mast_id), ids, tunings)
  tunings
}

pub fn State.is_strict(self, mast_id: Str) -> Bool { @masts.get(mast_id)?.is_strict == true }

// No change leaves a clash, but a register that an older release saved can have some until it's
// mended. This and `first_clash` refer to the radios by their positions in `radios_on`.
pub fn State.findings_on(self, mast_id: Str) -> Findings {
  claim (result.clash_count == 0) == validity.is_clean(self, mast_id)
  claim result.are_those_of(@tunings_of(mast_id), validity.is_strict(self, mast_id), none)

  (tunings, strictly) = (@tunings_of(mast_id), @is_strict(mast_id))
  found = findings.among(tunings, strictly)
  proof findings.give_the_verdict(found, tunings, strictly, none)
  found
}

pub fn State.first_clash(self, mast_id: Str) -> Clash? {
  findings.first_clash(@tunings_of(mast_id), @is_strict(mast_id))
}

pub fn State.is_clean(self, mast_id: Str) -> Bool {
  claim result == validity.is_clean(self, mast_id)

  @first_clash(mast_id) is none
}

// This reads the whole register, so it's too slow for every change.
pub fn State.all_rows_pass(self) -> Bool {
  claim result == is_valid(self)

  @radios.all().values().all(it => @masts.has(it.mast_id) and @channels.has(it.channel_id))
    and @masts.all().keys().all(id => @is_clean(id))
    and @notes.all().to_list().all(((id, note)) => @radios.get(id)?.installer_id == note.owner)
}

pub const database = saved_state.Database<State>.new()

// Users sign in with an email address that they've shown is theirs. Their session is in a cookie.
pub const store_options: saved_state.Options = saved_state.Options {
  members: members.Options {
    token_transport: :cookie,
    names: :confirmed_emails,
    // So that an admin who leaves can be removed by another. Any admin can then demote or disable
    // the rest, so say that in your README.
    top_role: Role.admin.rank(),
  },
}

pub State is saved_state.Stored {
  keeps_members = true
  keeps_jobs = true
  staff_role = Role.engineer.rank()  // The lowest rank for an export that takes `Staff`.

  // This runs after every change. If a rule is broken, nothing is saved. The proved rules are
  // written out here, since the prover only follows them through a loop when they are.
  fn rules(before: State, after: State, edit tx: saved_state.Tx) {
    State { names, masts, channels, radios, notes: _, history } = after
    is_engineer = tx.role >= Role.engineer.rank()

    only_own_name = names.all_changes(before.names, (member_id, _, _) => member_id == tx.user_id)
    tx.guard_rule("only engineers can set someone else's name", only_own_name or is_engineer)

    plan_is_unchanged = masts.all_changes(before.masts, (_, _, _) => false)
      and channels.all_changes(before.channels, (_, _, _) => false)
    kept_plan =
      tx.keeps_rule("only engineers change masts and channels", plan_is_unchanged or is_engineer)
    proved require kept_plan

    only_own_radios = radios.all_old_rows(before.radios, radio => radio.installer_id == tx.user_id)
    kept_own_radios =
      tx.keeps_rule("installers change only their own radios", only_own_radios or is_engineer)
    proved require kept_own_radios

    stays_put = radios.all_changes(before.radios, (_, old_radio, new_radio) => {
      radio = new_radio else return true
      previous = old_radio else return radio.installer_id == tx.user_id
      radio.installer_id == previous.installer_id and radio.mast_id == previous.mast_id
    })

    kept_stays_put = tx.keeps_rule("a radio stays with whoever added it, on its mast", stays_put)
    proved require kept_stays_put

    notes_follow_radios = notes_match_radios(before, after, tx.user_id, is_engineer)
    tx.guard_rule(
      "a note is its radio's installer's, and goes when the radio does",
      notes_follow_radios,
    )

    notes_are_traced = note_changes_are_recorded(before, after, tx.user_id, tx.now)
    tx.guard_rule("the history says who changed someone else's note", notes_are_traced)

    // These proofs need to know that each note was its radio's installer's beforehand.
    if not tx.skips_proof {
      proved require if is_valid(before) { notes_follow_radios }
      proved require if is_valid(before) { notes_are_traced }
    }

    is_permitted = radios.all_new_values(
      before.radios,
      radio => radio.channel_id,
      id => channels.get(id)?.is_permitted != false,
    )
    kept_permitted = tx.keeps_rule("no radio is put on a withdrawn channel", is_permitted)
    proved require kept_permitted

    history_is_fixed = history.all_changes(before.history, (key, old_event, new_event) => {
      if old_event is none {
        new_event?.user_id == tx.user_id
      } else {
        new_event is none and not masts.has(key.0)
      }
    })

    kept_history = tx.keeps_rule("a mast's history is never rewritten or forged", history_is_fixed)
    proved require kept_history

    is_modest = history.all_new_values(
      before.history,
      event => author_day(event.user_id, event.at),
      key => history.count_by(it => it.author_day, key) <= max_daily_changes,
    )
      and history.all_changes(
        before.history,
        (_, _, event) => event?.what is not some(:note_changed(_)),
      )
    kept_modest = tx.keeps_rule("an installer can't flood the history", is_modest or is_engineer)
    proved require kept_modest

    has_room = radios.all_new_values(
      before.radios,
      radio => radio.mast_id,
      id => radios.count_by(it => it.mast, id) <= max_radios_on_mast,
    )
    kept_room = tx.keeps_rule("a mast isn't overfilled", has_room)
    proved require kept_room

    are_readable = radios.all_new_values(before.radios, it => it.name, name => is_readable(name))
      and masts.all_new_values(before.masts, it => it.name, name => is_readable(name))
      and channels.all_new_values(before.channels, it => it.name, name => is_readable(name))
      and names.all_new_values(before.names, it => it, name => is_readable(name))
    kept_readable = tx.keeps_rule("every new name can be read", are_readable)
    proved require kept_readable
  }

  // These are true of all the rows, so a new release also tests the rows that it starts with.
  fn invariants(before: State, after: State, edit checks: saved_state.Checks) {
    State { masts, channels, radios, .. } = after

    are_listed = radios.all_new_values(before.radios, radio => radio.mast_id, id => masts.has(id))
      and radios.all_new_values(before.radios, radio => radio.channel_id, id => channels.has(id))
      and masts.all_changes(
        before.masts,
        (id, _, _) => masts.has(id) or radios.count_by(it => it.mast, id) == 0,
      )
      and channels.all_changes(
        before.channels,
        (id, _, _) => channels.has(id) or radios.count_by(it => it.channel, id) == 0,
      )
    kept_listed = checks.keeps_rule("every radio's mast and channel are listed", are_listed)
    proved require kept_listed
    if not are_listed { return }

    // Removing a radio needs no check, as validity.part_is_clean proves. Nor does a new
    // channel, since any radio on it has just been put there.
    are_clean = radios.all_new_values(
      before.radios,
      radio => (radio.mast_id, radio.channel_id),
      ((mast_id, _)) => after.is_clean(mast_id),
    )
      and channels.all_changes(
        before.channels,
        (id, old_channel, _) => old_channel is none
          or after.radios_using(id).all(radio => after.is_clean(radio.mast_id)),
      )
      and masts.all_changes(
        before.masts,
        (id, _, _) => before.is_strict(id) or not after.is_strict(id) or after.is_clean(id),
      )
    kept_clean = checks.keeps_rule("no mast has a clash", are_clean)
    proved require kept_clean

    // At a start, `before` is empty. The prover needs a plain walk to vouch for the stored rows.
    checks.guard_rule(
      "the whole register is valid",
      before.masts.size() > 0 or after.all_rows_pass(),
    )

    // This would fail if a change and the rules above both overlooked a radio or a mast.
    proof validity.other_masts_stay_clean(before, after)
    proved require if is_valid(before) and checks.have_passed() { is_valid(after) }
  }
}

fn notes_match_radios(before: State, after: State, user_id: Str, is_engineer: Bool) -> Bool {
  State { notes, radios, .. } = after
  notes.all_changes(before.notes, (id, old_note, new_note) => {
    note = new_note else return is_engineer or old_note?.owner == user_id
    radios.get(id)?.installer_id == note.owner and (is_engineer or note.owner == user_id)
  }) and radios.all_changes(before.radios, (id, _, _) => radios.has(id) or not notes.has(id))
}

// A radio with no note, like the sample's, counts as having a blank one.
fn note_changes_are_recorded(before: State, after: State, user_id: Str, now: Moment) -> Bool {
  after.notes.all_changes(before.notes, (id, old_note, new_note) => {
    Radio { name, mast_id, installer_id, .. } = after.radios.get(id) else return true
    blank = Private(installer_id, Note { text: "" })
    if installer_id == user_id or (old_note else blank) == (new_note else blank) { return true }

    entry = Event { at: now, user_id, radio: name, what: :note_changed(installer_id) }
    after.history.total_change(before.history, event => if event == entry { 1 } else { 0 }) > 0
      and after.history.all_changes(
        before.history,
        (key, _, event) => event != entry or key.0 == mast_id,
      )
  })
}

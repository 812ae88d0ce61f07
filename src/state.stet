// What the server saves, and the rules that it follows. Rows are held in memory, and each change is
// synced to a log on disk before the reply is sent.
import unicode
import server/members
import server/saved_state
import server/store
import ../share/signals { Tuning }
import ./roles { Role }

// A form shows the message that follows each `where`.
pub type UserName = Text
  where not it.is_blank() and it.char_count() <= 100, "Enter a name of up to 100 characters."

pub type Name = Text
  where not unicode.trim(it).is_empty() and it.char_count() <= 60,
    "Enter a name of up to 60 characters."

pub type Location = Text where it.char_count() <= 200, "Keep the location to 200 characters."

pub data Mast { name: Name, location: Location = "" }

pub data MastIndexes { name: store.Index<Text> }

pub MastIndexes is store.Indexes<Text, Mast> {
  fn add_keys(edit self, _id: Text, mast: Mast) { @name.add_unique(unicode.name_key(mast.name)) }
}

// A channel that isn't permitted has been withdrawn, and takes no more radios.
pub data Channel { name: Name, tuning: Tuning, is_permitted: Bool }

pub data ChannelIndexes { name: store.Index<Text> }

pub ChannelIndexes is store.Indexes<Text, Channel> {
  fn add_keys(edit self, _id: Text, channel: Channel) {
    @name.add_unique(unicode.name_key(channel.name))
  }
}

pub type State {
  // By user id. Show these to others, and not email addresses.
  pub names: store.Table<Text, UserName> = store.Table(),
  pub masts: store.Table<Text, Mast, store.InMemory, MastIndexes> = store.Table(),  // by id
  // by id
  pub channels: store.Table<Text, Channel, store.InMemory, ChannelIndexes> = store.Table(),
}

pub State is store.Tables

pub const database = saved_state.Database<State>.new()

// Users sign in with an email address that they've shown is theirs. Their session is in a cookie.
pub const store_options: saved_state.Options = saved_state.Options {
  members: members.Options {
    token_transport: :cookie,
    names: :confirmed_emails,
    // So that an admin who leaves can be removed by another. Any admin can then demote or disable
    // the rest, so say that in your README.
    top_role: Role.admin.rank(),
  },
}

pub State is saved_state.Stored {
  keeps_members = true
  keeps_jobs = true
  staff_role = Role.engineer.rank()  // The lowest rank for an export that takes `Staff`.

  // This runs after every change. If a rule is broken, nothing is saved.
  fn rules(before: State, after: State, edit tx: saved_state.Tx) {
    State { names, masts, channels } = after
    is_engineer = tx.role >= Role.engineer.rank()

    only_own_name = names.all_changes(before.names, (member_id, _, _) => member_id == tx.user_id)
    tx.guard_rule("only engineers can set someone else's name", only_own_name or is_engineer)

    plan_is_unchanged = masts.all_changes(before.masts, (_, _, _) => false)
      and channels.all_changes(before.channels, (_, _, _) => false)
    kept_plan =
      tx.keeps_rule("only engineers change masts and channels", plan_is_unchanged or is_engineer)
    proved require kept_plan
  }
}

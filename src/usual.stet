// The channels that an installer already uses on other masts, which they like to use again.
import server/backend { User }
import ./access
import ./state { State }

// One of the installer's radios. `mast` is a name.
pub data Use { channel_id: Text, mast: Text }

// A radio that's moving has its own installer, whoever moves it. `moving_id` is none for a new one.
pub fn installer_id(db: State, user: User, moving_id: Text?) -> Text {
  id = moving_id else return user.id
  db.radios.get(id)?.installer_id else panic("a radio that's moving is in the register")
}

// These are in the order of the list of masts.
pub fn elsewhere(db: State, installer_id: Str, mast_id: Str) -> List<Use> {
  access.all_masts(db)
    .filter(((id, _)) => id != mast_id)
    .flat_map(
      ((id, mast)) => access.radios_on(db, id)
        .filter(((_, radio)) => radio.installer_id == installer_id)
        .map(((_, radio)) => Use { channel_id: radio.channel_id, mast: mast.name })
    )
}

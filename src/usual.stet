// The channels that an installer already uses on other masts, which they like to use again.
import server/backend { User }
import ./access
import ./state { State }
import ./survey_spec

// One of the installer's radios. `mast` is a name.
pub data Use { channel_id: Text, mast: Text }

// A radio that's moving has its own installer, whoever moves it. `moving_id` is none for a new one.
pub fn installer_id(db: State, user: User, moving_id: Text?) -> Text {
  claim result == survey_spec.installer_of(db, user, moving_id)

  id = moving_id else return user.id
  db.radios.get(id)?.installer_id else panic("a radio that's moving is in the register")
}

// These are in the order of the list of masts.
pub fn elsewhere(db: State, installer_id: Str, mast_id: Str) -> List<Use> {
  // It has each of their radios that's on another mast, and nobody else's.
  claim every used: Use {
    result.has(used) == any id: Text {
      id != mast_id
        and db.masts.row(id)?.name == used.mast
        and has_radio(db, installer_id, id, used.channel_id)
    }
  }

  access.all_masts(db)
    .filter(((id, _)) => id != mast_id)
    .flat_map(((id, mast)) => uses_on(db, installer_id, id, mast.name))
}

fn uses_on(db: State, installer_id: Str, mast_id: Str, mast: Str) -> List<Use> {
  claim every used: Use {
    result.has(used)
      == (used.mast == mast and has_radio(db, installer_id, mast_id, used.channel_id))
  }

  access.radios_on(db, mast_id)
    .filter(((_, radio)) => radio.installer_id == installer_id)
    .map(((_, radio)) => Use { channel_id: radio.channel_id, mast })
}

spec fn has_radio(db: State, installer_id: Str, mast_id: Str, channel_id: Str) -> Bool {
  any id: Text {
    db.radios.row(id) is some(radio)
      and radio.installer_id == installer_id
      and radio.mast_id == mast_id
      and radio.channel_id == channel_id
  }
}

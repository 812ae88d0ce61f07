// The checks that end every change to what's on a mast. Changes are made one at a time, so they see
// any radio that was added a moment earlier, and a refusal undoes the whole change.
import calls
import ../share/clashes { Clash }
import ../share/direction { isolated }
import ../share/lineup { Mounted }
import ./account
import ./state { Radio, State }

pub fn mounted(db: State, radio: Radio) -> Mounted {
  channel = db.channel_of(radio)
  Mounted {
    name: radio.name,
    installer: account.name_of(db, radio.installer_id),
    channel: channel.name,
    tuning: channel.tuning,
  }
}

pub fn refuse_clashes(db: State, mast_id: Str) {
  claim succeeds == db.is_clean(mast_id)

  if db.first_clash(mast_id) is some(clash) {
    mast = db.masts.get(mast_id) else panic("every radio is on a listed mast")
    fail calls.invalid(
      "That would leave a clash on {isolated(mast.name)}. {explain(db, mast_id, clash)}"
    ).with_code("clash")
  }
}

// This is for a mast that has just been made strict, where what it finds was usually a warning
// until now. In a register that's being mended it may be an older clash, which is refused in the
// same words.
pub fn refuse_warnings(db: State, mast_id: Str) {
  claim succeeds == db.is_clean(mast_id)

  if db.first_clash(mast_id) is some(clash) {
    fail calls.invalid(
      "This mast can't be strict while it has a warning. {explain(db, mast_id, clash)}"
    ).with_code("clash")
  }
}

pub fn refuse_overfilling(db: State, mast_id: Str) {
  claim succeeds == (db.radios.rows_with(it => it.mast, mast_id).size() <= 60)

  if db.radios.count_by(it => it.mast, mast_id) > state.max_radios_on_mast {
    fail calls.invalid("This mast can't take any more radios.").with_code("full")
  }
}

fn explain(db: State, mast_id: Str, clash: Clash) -> Text {
  lineup.explain(clash, db.radios_on(mast_id).map(((_, radio)) => mounted(db, radio)))
}

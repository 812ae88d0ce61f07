// What one reply promises about another call. Nothing runs these functions. Each makes the page's
// own calls in a row, and `stet prove` shows that it returns true for any register and any user.
import calls { Seen }
import unicode
import server/backend { Tx, User }
import ./channels { Channel }
import ./history
import ./naming
import ./radios { Details }
import ./state { State }
import ./survey { Choice, Survey }
import ./validity { is_valid }

// A mast's card counts the marks that its screen has for a new radio, and is full when that is.
pub fn card_matches_screen(user: User, db: State, at: Int, tried_id: Text) -> Bool {
  claim succeeds and result

  if db.radios.has("") { return true }  // The store never gives out a blank id.
  cards = survey.of_all_masts(user, db)
  card = cards.get(at) else return true
  screen = survey.of_mast(user, db, card.mast.id, tried_id, "")
  card.clean_count == screen.choices.count(choice => choice.status is :clean)
    and card.channel_count == screen.choices.size
    and card.radio_count == screen.radios.size
    and card.is_full == screen.is_full
}

// The three ways in which a mast's screen calls a channel clean.
fn calls_clean(screen: Survey, channel: Channel) -> Bool {
  if screen.choices.has(Choice { channel, status: :clean }) { return true }
  trial = screen.trial else return false
  trial.suggestions.has(channel)
    or (trial.channel == channel and trial.clashes.is_empty() and not screen.is_full)
}

// A radio is accepted on a channel that was called clean, if its name will do. So a full mast
// can't call any clean.
pub fn clean_channel_takes_a_new_radio(
  user: User,
  edit db: State,
  edit tx: Tx,
  mast_id: Text,
  tried_id: Text,
  channel: Channel,
  details: Details,
) -> Bool fails nothing {
  claim if is_valid(old db) { result }

  if not history.has_changes_left(db, tx) { return true }
  screen = survey.of_mast(user, db, mast_id, tried_id, "") catch _ { return true }
  if screen.moving is not none or not calls_clean(screen, channel) { return true }
  if not naming.is_readable(details.name) { return true }
  if db.radios.find(it => it.name, (mast_id, unicode.name_key(details.name))) is not none {
    return true
  }

  radios.add(user, edit db, edit tx, mast_id, Seen.of(channel), details) catch _ { return false }
  true
}

// A move to a channel that was called clean is accepted, unless the day's changes are used up.
pub fn clean_channel_takes_a_moving_radio(
  user: User,
  edit db: State,
  edit tx: Tx,
  mast_id: Text,
  tried_id: Text,
  moving_id: Text,
  channel: Channel,
) -> Bool fails nothing {
  claim if is_valid(old db) { result }

  if not history.has_changes_left(db, tx) { return true }
  screen = survey.of_mast(user, db, mast_id, tried_id, moving_id) catch _ { return true }
  moving = screen.moving else return true
  if not calls_clean(screen, channel) { return true }

  radios.move(user, edit db, edit tx, Seen.of(moving.radio), Seen.of(channel)) catch _ {
    return false
  }

  db.radios.get(moving_id)?.channel_id == channel.id
}

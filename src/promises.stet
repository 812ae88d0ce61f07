// What one reply promises about another call. Nothing runs these functions. Each makes the page's
// own calls in a row, and `stet prove` shows that it returns true for any register and any user.
import calls { Seen }
import unicode
import server/backend { Tx, User }
import ../share/signals { Tuning }
import ./channels { Channel }
import ./history
import ./naming
import ./neighbors
import ./radios { Details }
import ./state { State }
import ./survey { Survey }
import ./survey_spec
import ./usual
import ./validity { Hit, tunings_on }

// A mast's card counts the marks that its screen has for a new radio, and is full when that is.
pub fn card_matches_screen(user: User, db: State, at: Int, tried_id: Text) -> Bool {
  claim succeeds and result

  if db.radios.has("") { return true }  // The store never gives out a blank id.
  cards = survey.of_all_masts(user, db)
  card = cards.get(at) else return true
  screen = survey.of_mast(user, db, card.mast.id, tried_id, "")
  card.clean_count == screen.choices.count(choice => choice.status is :clean)
    and card.channel_count == screen.choices.size
    and card.radio_count == screen.radios.size
    and card.is_full == screen.is_full
    and card.clash_count == screen.found.value.clash_count
    and card.warning_count == screen.found.value.warnings.count
}

// A mast's card counts a clash just when the mast has one. So when no card does, it's all mended.
pub fn cards_show_every_clash(user: User, db: State) -> List<survey.Summary> {
  claim succeeds and every card in result {
    (card.clash_count == 0) == validity.is_clean(db, card.mast.id)
  }

  survey.of_all_masts(user, db)
}

// An installer with no radio on another mast gets the nearest channels, and none is called usual.
pub fn newcomer_gets_the_nearest(
  user: User,
  db: State,
  mast_id: Text,
  tried_id: Text,
  moving_id: Text,
) -> Survey {
  claim if succeeds
      and result.trial is some(trial)
      and has_none_elsewhere(
        db,
        survey_spec.installer_of(db, user, result.moving?.radio.id),
        mast_id,
      ) {
    survey_spec.suggests_nearest_clean(result.choices, trial)
  }

  screen = survey.of_mast(user, db, mast_id, tried_id, moving_id)
  spec installer_id = survey_spec.installer_of(db, user, screen.moving?.radio.id)
  spec uses = usual.elsewhere(db, installer_id, mast_id)
  prove if not uses.is_empty() { uses.has(uses[0]) }
  prove if has_none_elsewhere(db, installer_id, mast_id) { uses.is_empty() }
  screen
}

spec fn has_none_elsewhere(db: State, installer_id: Str, mast_id: Str) -> Bool {
  every id: Text {
    if db.radios.row(id) is some(radio) and radio.installer_id == installer_id {
      radio.mast_id == mast_id
    }
  }
}

// A suggested channel is permitted, and never creates a clash, even if it's a usual one.
pub fn suggestions_are_safe(
  user: User,
  db: State,
  mast_id: Text,
  tried_id: Text,
  moving_id: Text,
) -> Survey {
  claim if succeeds and result.trial is some(trial) {
    every chosen in trial.suggestions {
      channels.is_on_offer(db, chosen.channel) and every id: Text {
        if neighbors.is_on_trial(db, result.moving?.radio.id, id) {
          neighbors.would_fit(db, mast_id, id, chosen.channel.details.tuning)
        }
      }
    }
  }

  survey.of_mast(user, db, mast_id, tried_id, moving_id)
}

// The three ways in which a mast's screen calls a channel clean.
fn calls_clean(screen: Survey, channel: Channel) -> Bool {
  if screen.choices.any(it => it.channel == channel and it.status is :clean) { return true }
  trial = screen.trial else return false
  trial.suggestions.any(it => it.channel == channel)
    or (trial.channel == channel and trial.found.value.clashes.is_empty() and not screen.is_full)
}

// A radio is accepted on a channel that was called clean, if its name will do. So a full mast
// can't call any clean.
pub fn clean_channel_takes_a_new_radio(
  user: User,
  edit db: State,
  edit tx: Tx,
  mast_id: Text,
  tried_id: Text,
  channel: Channel,
  details: Details,
) -> Bool fails nothing {
  claim result

  if not history.has_changes_left(db, tx) { return true }
  screen = survey.of_mast(user, db, mast_id, tried_id, "") catch _ { return true }
  if screen.moving is not none or not calls_clean(screen, channel) { return true }
  if not naming.is_readable(details.name) { return true }
  if db.radios.find(it => it.name, (mast_id, unicode.name_key(details.name))) is not none {
    return true
  }

  prove channels.is_on_offer(db, channel)
  prove every id: Text {
    if neighbors.is_on_trial(db, none, id) {
      neighbors.would_fit(db, mast_id, id, channel.details.tuning) and not screen.is_full
    }
  }

  radios.add(user, edit db, edit tx, mast_id, Seen.of(channel), details) catch _ { return false }
  true
}

// A move to a channel that was called clean is accepted, unless the day's changes are used up.
pub fn clean_channel_takes_a_moving_radio(
  user: User,
  edit db: State,
  edit tx: Tx,
  mast_id: Text,
  tried_id: Text,
  moving_id: Text,
  channel: Channel,
) -> Bool fails nothing {
  claim result

  if not history.has_changes_left(db, tx) { return true }
  screen = survey.of_mast(user, db, mast_id, tried_id, moving_id) catch _ { return true }
  moving = screen.moving else return true
  if not calls_clean(screen, channel) { return true }

  prove channels.is_on_offer(db, channel)
  prove neighbors.would_fit(db, mast_id, moving_id, channel.details.tuning)
  radios.move(user, edit db, edit tx, Seen.of(moving.radio), Seen.of(channel)) catch _ {
    return false
  }

  db.radios.get(moving_id)?.channel_id == channel.id
}

// The same three ways, for a channel that's called clean with no warning.
fn calls_quiet(screen: Survey, channel: Channel) -> Bool {
  if screen.choices.any(
    it => it.channel == channel and it.status is :clean and not it.has_warning
  ) {
    return true
  }

  trial = screen.trial else return false
  if trial.found.value.warnings.count > 0 {
    return trial.suggestions.any(it => it.channel == channel)
  }

  trial.channel == channel and trial.found.value.clashes.is_empty()
}

// Adding or moving a radio to such a channel brings no new three-way hit, on any mast.
pub fn quiet_channel_brings_no_hit(
  user: User,
  edit db: State,
  edit tx: Tx,
  mast_id: Text,
  tried_id: Text,
  moving_id: Text,
  channel: Channel,
  details: Details,
) {
  claim if succeeds { has_no_new_hit(old db, db, mast_id) }

  spec before = db
  screen = survey.of_mast(user, db, mast_id, tried_id, moving_id)
  if not calls_quiet(screen, channel) { return }
  spec moved_id = screen.moving?.radio.id
  prove every id: Text {
    if neighbors.is_on_trial(before, moved_id, id) {
      not neighbors.would_take_part(before, mast_id, id, channel.details.tuning)
    }
  }

  if screen.moving is some(moving) {
    radios.move(user, edit db, edit tx, Seen.of(moving.radio), Seen.of(channel))
  } else {
    radios.add(user, edit db, edit tx, mast_id, Seen.of(channel), details)
  }

  prove every id: Text {
    if only_retunes(before, db, mast_id, id, channel.details.tuning)
        and not neighbors.would_take_part(before, mast_id, id, channel.details.tuning) {
      has_no_new_hit(before, db, mast_id)
    }
  } by {
    validity.hit_is_new_or_old(tunings_on(before, mast_id), id, channel.details.tuning)
  }
}

spec fn has_no_new_hit(before: State, after: State, mast_id: Str) -> Bool {
  every hit: Hit {
    if hit.is_on(tunings_on(after, mast_id)) { hit.is_on(tunings_on(before, mast_id)) }
  }
}

spec fn only_retunes(
  before: State,
  after: State,
  mast_id: Str,
  radio_id: Text,
  tuning: Tuning,
) -> Bool {
  every id: Text {
    tunings_on(after, mast_id).get(id)
      == tunings_on(before, mast_id).with_entry(radio_id, tuning).get(id)
  }
}

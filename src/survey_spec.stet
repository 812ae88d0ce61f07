// What the reply for a mast's screen has to say, in terms of the saved rows. survey.of_mast claims
// all of this.
import server/backend { User }
import ../share/clashes { Clash }
import ../share/lineup { Mounted }
import ../share/signals
import ./channels { Channel, is_on_offer }
import ./neighbors { is_in_use, is_on_trial, lacks_room, would_fit }
import ./radios { ListedRadio }
import ./roles { Role }
import ./state { State }
import ./survey { Choice, Status, Survey, Trial }
import ./validity { lists_all, tunings_on }

// It's a move just when that radio is on this mast, and is the user's to change.
pub spec fn movable_id(db: State, user: User, mast_id: Str, radio_id: Text) -> Text? {
  radio = try db.radios.row(radio_id)
  may_move = radio.installer_id == user.id or user.role >= Role.engineer.rank()
  if radio.mast_id == mast_id and may_move { radio_id } else { none }
}

// The choices are the permitted channels, as they're saved.
pub spec fn offers_the_plan(db: State, choices: [Choice]) -> Bool {
  every choice in choices { is_on_offer(db, choice.channel) } and every channel: Channel {
    if is_on_offer(db, channel) {
      any choice in choices { choice.channel == channel }
    }
  }
}

pub spec fn marks_are_true(db: State, mast_id: Str, moving_id: Text?, choices: [Choice]) -> Bool {
  every radio_id: Text {
    every choice in choices {
      if is_on_trial(db, moving_id, radio_id) {
        choice.status == true_status(db, mast_id, moving_id, radio_id, choice.channel)
      }
    }
  }
}

pub spec fn true_status(
  db: State,
  mast_id: Str,
  moving_id: Text?,
  radio_id: Text,
  channel: Channel,
) -> Status {
  if is_in_use(db, mast_id, channel.id) { return :in_use }
  if not would_fit(db, mast_id, radio_id, channel.details.tuning) { return :clash }
  if lacks_room(db, mast_id, moving_id) { :no_room } else { :clean }
}

// A trial finds no clash just when saving it would leave none.
pub spec fn verdict_is_true(db: State, mast_id: Str, moving_id: Text?, trial: Trial) -> Bool {
  every radio_id: Text {
    if is_on_trial(db, moving_id, radio_id) {
      trial.clashes.is_empty() == would_fit(db, mast_id, radio_id, trial.channel.details.tuning)
    }
  }
}

// There are up to five different suggestions, nearest first, and each is marked clean. If the trial
// clashes, a channel that's marked clean is only left out for five that are at least as near.
pub spec fn suggests_nearest_clean(choices: [Choice], trial: Trial) -> Bool {
  wanted = trial.channel.details.tuning.transmit
  every channel in trial.suggestions { choices.has(Choice { channel, status: :clean }) }
    and trial.suggestions.size <= 5
    and channels.are_distinct(trial.suggestions)
    and every at in 1..trial.suggestions.size {
      distance(trial.suggestions[at - 1], wanted) <= distance(trial.suggestions[at], wanted)
    }
    and every choice in choices {
      if choice.status is :clean
          and not trial.clashes.is_empty()
          and not trial.suggestions.has(choice.channel) {
        trial.suggestions.size == 5 and every chosen in trial.suggestions {
          distance(chosen, wanted) <= distance(choice.channel, wanted)
        }
      }
    }
}

spec fn distance(channel: Channel, wanted: signals.Frequency) -> Int {
  (channel.details.tuning.transmit.units - wanted.units).abs()
}

// The lineup is the mast's radios, with the one on trial added or retuned, and the trial has just
// the clashes among those, once each.
pub spec fn names_every_clash(
  listed: [ListedRadio],
  moving_id: Text?,
  lineup: [Mounted],
  trial: Trial,
) -> Bool {
  at = trial.position
  is_in_place = if moving_id is some(id) {
    lineup.size == listed.size
      and 0 <= at < listed.size
      and listed[at].radio.id == id
      and lineup[at].name == listed[at].mounted.name
  } else {
    lineup.size == listed.size + 1 and at == listed.size
  }

  is_in_place
    and lineup[at].tuning == trial.channel.details.tuning
    and every other, row in listed { other == at or lineup[other] == row.mounted }
    and clashes.has_no_repeats(trial.clashes)
    and every clash: Clash {
      trial.clashes.has(clash) == clashes.has_clash(lineup.map(it => it.tuning), clash)
    }
}

// ## What follows

pub proof fn lineup_decides(db: State, user: User, mast_id: Str, reply: Survey) {
  require radios.lists_mast(db, user, mast_id, reply.radios)
  require reply.trial is some(trial)
    and names_every_clash(reply.radios, reply.moving?.radio.id, reply.lineup, trial)
  claim reply.trial is some(trial) and verdict_is_true(db, mast_id, reply.moving?.radio.id, trial)

  trial = reply.trial else return
  (mast, tuning) = (tunings_on(db, mast_id), trial.channel.details.tuning)
  (ids, tunings) = (reply.radios.map(it => it.radio.id), reply.lineup.map(it => it.tuning))
  prove lists_all(mast, ids, reply.radios.map(it => it.mounted.tuning))
  clashes.clean_means_no_clash(tunings)
  prove trial.clashes.is_empty() == clashes.is_clean(tunings)
  prove every id: Text {
    if is_on_trial(db, reply.moving?.radio.id, id) {
      clashes.is_clean(tunings) == would_fit(db, mast_id, id, tuning)
    }
  } by {
    if reply.moving is none {
      validity.list_decides(mast.with_entry(id, tuning), ids + [id], tunings)
    } else {
      validity.list_decides(mast.with_entry(id, tuning), ids, tunings)
    }
  }
}

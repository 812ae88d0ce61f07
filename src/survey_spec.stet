// What the reply for a mast's screen has to say, in terms of the saved rows. survey.of_mast claims
// all of this.
import server/backend { User }
import ../share/findings
import ../share/lineup { Mounted }
import ../share/signals { Frequency }
import ../share/three_way
import ./channels { Channel, is_on_offer }
import ./marks { Choice, Status }
import ./neighbors { Neighbors, is_in_use, is_on_trial, lacks_room, would_fit, would_take_part }
import ./radios { ListedRadio }
import ./roles { Role }
import ./state { State }
import ./suggestions { Suggestion }
import ./survey { Survey }
import ./trials { Trial }
import ./usual { Use }
import ./validity { is_strict, lists_all, tunings_on }

// This is all of the reply but its trial. It holds even of a register that's being mended, where a
// mast may have a clash already.
pub spec fn shows_the_mast(
  db: State,
  user: User,
  mast_id: Str,
  asked_to_move: Text,
  reply: Survey,
) -> Bool {
  moving_id = reply.moving?.radio.id
  tunings = reply.radios.map(it => it.mounted.tuning)
  radios.lists_mast(db, user, mast_id, reply.radios)
    and reply.mast.details.is_strict == is_strict(db, mast_id)
    and reply.found.value.are_those_of(tunings, is_strict(db, mast_id), none)
    and moving_id == movable_id(db, user, mast_id, asked_to_move)
    and (if reply.moving is some(moving) { reply.radios.has(moving) })
    and reply.is_full == lacks_room(db, mast_id, moving_id)
    and offers_the_plan(db, reply.choices)
    and marks_are_true(db, mast_id, moving_id, reply.choices)
}

// It's a move just when that radio is on this mast, and is the user's to change.
spec fn movable_id(db: State, user: User, mast_id: Str, radio_id: Text) -> Text? {
  radio = try db.radios.row(radio_id)
  may_move = radio.installer_id == user.id or user.role >= Role.engineer.rank()
  if radio.mast_id == mast_id and may_move { radio_id } else { none }
}

// The choices are the permitted channels, as they're saved.
pub spec fn offers_the_plan(db: State, choices: [Choice]) -> Bool {
  every choice in choices { is_on_offer(db, choice.channel) } and every channel: Channel {
    if is_on_offer(db, channel) {
      any choice in choices { choice.channel == channel }
    }
  }
}

pub spec fn marks_are_true(db: State, mast_id: Str, moving_id: Text?, choices: [Choice]) -> Bool {
  every radio_id: Text {
    every choice in choices {
      if is_on_trial(db, moving_id, radio_id) {
        choice.status == true_status(db, mast_id, moving_id, radio_id, choice.channel)
          and choice.has_warning
            == (choice.status is :clean
              and would_take_part(db, mast_id, radio_id, choice.channel.details.tuning))
      }
    }
  }
}

pub spec fn true_status(
  db: State,
  mast_id: Str,
  moving_id: Text?,
  radio_id: Text,
  channel: Channel,
) -> Status {
  if is_in_use(db, mast_id, channel.id) { return :in_use }
  if not would_fit(db, mast_id, radio_id, channel.details.tuning) { return :clash }
  if lacks_room(db, mast_id, moving_id) { :no_room } else { :clean }
}

// A trial finds no clash just when saving it would leave none. It then has warnings just when the
// radio would take part in a hit.
pub spec fn verdict_is_true(db: State, mast_id: Str, moving_id: Text?, trial: Trial) -> Bool {
  every radio_id: Text {
    if is_on_trial(db, moving_id, radio_id) {
      trial.found.value.clashes.is_empty()
          == would_fit(db, mast_id, radio_id, trial.channel.details.tuning)
        and (trial.found.value.warnings.count > 0)
          == (trial.found.value.clashes.is_empty()
            and would_take_part(db, mast_id, radio_id, trial.channel.details.tuning))
    }
  }
}

// There are up to five different suggestions, in order, and each is marked as better than what was
// tried. Such a channel is only left out for five that may come before it.
pub spec fn suggests_usual_then_nearest(choices: [Choice], elsewhere: [Use], trial: Trial) -> Bool {
  wanted = trial.channel.details.tuning.transmit
  offered = trial.suggestions.map(it => it.channel)
  every channel in offered {
    any choice in choices { choice.channel == channel and is_better(choice, trial) }
  }
    and offered.size <= 5
    and channels.are_distinct(offered)
    and every at in 1..offered.size { may_precede(offered[at - 1], offered[at], wanted, elsewhere) }
    and every choice in choices {
      if is_better(choice, trial) and not offered.has(choice.channel) {
        offered.size == 5
          and every chosen in offered { may_precede(chosen, choice.channel, wanted, elsewhere) }
      }
    }
    and every chosen in trial.suggestions { is_marked_usual_right(chosen, wanted, elsewhere) }
}

// Distance alone decides: they're nearest first, and one is only left out for five at least as
// near.
pub spec fn suggests_nearest_clean(choices: [Choice], trial: Trial) -> Bool {
  wanted = trial.channel.details.tuning.transmit
  offered = trial.suggestions.map(it => it.channel)
  every chosen in trial.suggestions { chosen.used_on.is_empty() }
    and every at in 1..offered.size {
      distance(offered[at - 1], wanted) <= distance(offered[at], wanted)
    }
    and every choice in choices {
      if is_better(choice, trial) and not offered.has(choice.channel) {
        offered.size == 5 and every chosen in offered {
          distance(chosen, wanted) <= distance(choice.channel, wanted)
        }
      }
    }
}

// A usual channel comes before any other, and apart from that the nearer one comes first.
pub spec fn may_precede(a: Channel, b: Channel, wanted: Frequency, elsewhere: [Use]) -> Bool {
  if is_usual(a, wanted, elsewhere) == is_usual(b, wanted, elsewhere) {
    distance(a, wanted) <= distance(b, wanted)
  } else {
    is_usual(a, wanted, elsewhere)
  }
}

pub spec fn is_usual(channel: Channel, wanted: Frequency, elsewhere: [Use]) -> Bool {
  distance(channel, wanted) <= 10_000 and any used in elsewhere { used.channel_id == channel.id }
}

// A usual channel names just the masts where it's used, and any other names none.
pub spec fn is_marked_usual_right(chosen: Suggestion, wanted: Frequency, elsewhere: [Use]) -> Bool {
  if not is_usual(chosen.channel, wanted, elsewhere) { return chosen.used_on.is_empty() }
  every mast: Text {
    chosen.used_on.has(mast) == elsewhere.has(Use { channel_id: chosen.channel.id, mast })
  }
}

// Whose usual channels a trial has.
pub spec fn installer_of(db: State, user: User, moving_id: Text?) -> Text {
  if moving_id is some(id) and db.radios.row(id) is some(radio) {
    radio.installer_id
  } else {
    user.id
  }
}

// Any clean channel is better than a clash, but only one with no warning is better than a warning.
spec fn is_better(choice: Choice, trial: Trial) -> Bool {
  choice.status is :clean
    and (not trial.found.value.clashes.is_empty()
      or (trial.found.value.warnings.count > 0 and not choice.has_warning))
}

spec fn distance(channel: Channel, wanted: Frequency) -> Int {
  (channel.details.tuning.transmit.units - wanted.units).abs()
}

// The trial has just the clashes and the warnings among its lineup, once each.
pub spec fn names_every_clash(
  listed: [ListedRadio],
  moving_id: Text?,
  lineup: [Mounted],
  strictly: Bool,
  trial: Trial,
) -> Bool {
  is_lineup_for(listed, moving_id, trial.channel, lineup, trial.position)
    and trial.found.value.are_those_of(lineup.map(it => it.tuning), strictly, trial.position)
}

// The lineup is the mast's radios, with the one on trial added or retuned, at `at`.
pub spec fn is_lineup_for(
  listed: [ListedRadio],
  moving_id: Text?,
  tried: Channel,
  lineup: [Mounted],
  at: Int,
) -> Bool {
  is_in_place = if moving_id is some(id) {
    lineup.size == listed.size
      and 0 <= at < listed.size
      and listed[at].radio.id == id
      and lineup[at].name == listed[at].mounted.name
  } else {
    lineup.size == listed.size + 1 and at == listed.size
  }

  is_in_place
    and lineup[at].tuning == tried.details.tuning
    and every other, row in listed { other == at or lineup[other] == row.mounted }
}

// ## What follows

// This is what a mark has to be, in terms of the radios that it was tried against.
pub spec fn is_marked_right(choice: Choice, others: Neighbors) -> Bool {
  tunings = others.staying + [choice.channel.details.tuning]
  status: Status = if others.ids_in_use.has(choice.channel.id) {
    :in_use
  } else if not three_way.is_allowed(tunings, others.is_strict) {
    :clash
  } else if others.is_full {
    :no_room
  } else {
    :clean
  }

  choice.status == status
    and choice.has_warning == (status is :clean and three_way.has_hit(tunings, others.staying.size))
}

pub proof fn neighbors_decide(
  db: State,
  mast_id: Str,
  moving_id: Text?,
  others: Neighbors,
  choices: [Choice],
) {
  require others.are_those_on(db, mast_id, moving_id)
  claim if every choice in choices { is_marked_right(choice, others) } {
    marks_are_true(db, mast_id, moving_id, choices)
  }
}

pub proof fn lineup_decides(db: State, user: User, mast_id: Str, reply: Survey) {
  require radios.lists_mast(db, user, mast_id, reply.radios)
  require reply.trial is some(trial)
    and names_every_clash(
      reply.radios,
      reply.moving?.radio.id,
      reply.lineup,
      is_strict(db, mast_id),
      trial,
    )
  claim reply.trial is some(trial) and verdict_is_true(db, mast_id, reply.moving?.radio.id, trial)

  trial = reply.trial else return
  (mast, tuning) = (tunings_on(db, mast_id), trial.channel.details.tuning)
  (ids, tunings) = (reply.radios.map(it => it.radio.id), reply.lineup.map(it => it.tuning))
  prove lists_all(mast, ids, reply.radios.map(it => it.mounted.tuning))
  findings.give_the_verdict(trial.found.value, tunings, is_strict(db, mast_id), trial.position)
  prove every id: Text {
    if is_on_trial(db, reply.moving?.radio.id, id) {
      three_way.is_allowed(tunings, is_strict(db, mast_id)) == would_fit(db, mast_id, id, tuning)
        and three_way.has_hit(tunings, trial.position) == would_take_part(db, mast_id, id, tuning)
    }
  } by {
    if is_on_trial(db, reply.moving?.radio.id, id) {
      all_ids = if reply.moving is none { ids + [id] } else { ids }
      validity.list_decides(mast.with_entry(id, tuning), all_ids, tunings)
      validity.list_has_the_hits(mast.with_entry(id, tuning), all_ids, tunings, trial.position)
    }
  }
}

// The replies for the list of masts and for one mast's screen. Nothing here is saved.
import format { Flat }
import server/backend { User }
import ../share/findings { Findings }
import ../share/lineup { Mounted }
import ./access
import ./channels { is_on_offer }
import ./marks { Choice }
import ./masts { Mast }
import ./neighbors
import ./radios { ListedRadio }
import ./state { State }
import ./survey_spec {
  names_every_clash, shows_the_mast, suggests_usual_then_nearest, verdict_is_true,
}
import ./trials { Trial, with_trial }
import ./usual
import ./validity { is_strict }

// This is one reply, so that every part of a screen is from the same moment. A Flat field is sent
// as its own fields, and read by `.value`.
pub data Survey {
  mast: Mast,
  radios: List<ListedRadio>,
  found: Flat<Findings>,  // What the mast has already. It refers to `radios`.
  moving: ListedRadio?,
  is_full: Bool,  // This is false during a move, which needs no more room.
  choices: List<Choice>,
  lineup: List<Mounted>,  // The same radios in the same order, as they'd be after the trial.
  trial: Trial? = none,
  notice: Text? = none,  // Why the trial that was asked for can't be made.
}

// How much room a mast has left. The last two count permitted channels.
pub data Summary {
  mast: Mast,
  radio_count: Int,
  my_radio_count: Int,
  clash_count: Int,
  warning_count: Int,
  is_full: Bool,
  clean_count: Int,
  channel_count: Int,
}

export query of_all_masts(user: User, db: State) -> List<Summary> {
  claim succeeds and every id: Text {
    (db.masts.row(id) is not none) == any card in result { card.mast.id == id }
  }

  plan = channels.plan(db)
  access.all_masts(db).map(((id, saved)) => {
    mounted = access.radios_on(db, id).map(((_, radio)) => radio)
    others = neighbors.on(db, id, none)
    choices = marks.for_plan(plan, others)
    found = db.findings_on(id)
    Summary {
      mast: masts.shown(id, saved),
      radio_count: mounted.size,
      my_radio_count: mounted.count(radio => radio.installer_id == user.id),
      clash_count: found.clash_count,
      warning_count: found.warnings.count,
      is_full: others.is_full,
      clean_count: choices.count(choice => choice.status is :clean),
      channel_count: choices.size,
    }
  })
}

// Tries `channel_id` for a new radio, or for the one that's `moving_id`. Either may be blank.
export query of_mast(user: User, db: State, id: Text, channel_id: Text, moving_id: Text) -> Survey {
  claim succeeds == (db.masts.row(id) is not none)
  claim if succeeds { shows_the_mast(db, user, id, moving_id, result) }

  // A permitted channel is always tried, unless the radio that was to move can't.
  claim if succeeds
      and not channel_id.is_empty()
      and (moving_id.is_empty() or result.moving is not none) {
    (result.trial is not none) == (db.channels.row(channel_id)?.is_permitted == true)
  }

  claim if succeeds and result.trial is some(trial) {
    trial.channel.id == channel_id
      and is_on_offer(db, trial.channel)
      and names_every_clash(
        result.radios,
        result.moving?.radio.id,
        result.lineup,
        is_strict(db, id),
        trial,
      )
      and verdict_is_true(db, id, result.moving?.radio.id, trial)
      and suggests_usual_then_nearest(
        result.choices,
        usual.elsewhere(db, survey_spec.installer_of(db, user, result.moving?.radio.id), id),
        trial,
      )
  }

  screen = without_trial(db, user, id, moving_id)
  if screen.moving is none and not moving_id.is_empty() {
    return Survey { ..screen, notice: "That radio has been removed, or isn't yours to move." }
  }

  if channel_id.is_empty() { return screen }
  prove if db.channels.row(channel_id) is some(saved) and saved.is_permitted {
    is_on_offer(db, channels.shown(channel_id, saved))
  }

  tried = screen.choices.first_where(it => it.channel.id == channel_id)
    else return Survey { ..screen, notice: "That channel is no longer permitted." }
  with_trial(db, user, screen, tried.channel)
}

// The marks are for the radio that's `moving_id`, if the user may move it, and otherwise for a new
// one.
fn without_trial(db: State, user: User, id: Str, moving_id: Text) -> Survey {
  claim succeeds == (db.masts.row(id) is not none)
  claim if succeeds { shows_the_mast(db, user, id, moving_id, result) }
  claim if succeeds {
    result.mast.id == id
      and result.trial is none
      and channels.are_distinct(result.choices.map(it => it.channel))
  }

  mast = masts.shown(id, access.mast(db, id))
  listed = radios.with_notes(db, user, radios.listed_on(db, user, id))
  found = db.findings_on(id)
  moving = listed.first_where(it => it.radio.id == moving_id and it.may_change)
  others = neighbors.on(db, id, moving?.radio.id)
  choices = marks.for_plan(channels.plan(db), others)

  prove radios.lists_mast(db, user, id, listed)
  prove listed.map(it => it.mounted.tuning) == db.tunings_of(id)
  prove found.are_those_of(listed.map(it => it.mounted.tuning), is_strict(db, id), none)
  prove survey_spec.offers_the_plan(db, choices)
  proof survey_spec.neighbors_decide(db, id, moving?.radio.id, others, choices)
  prove survey_spec.marks_are_true(db, id, moving?.radio.id, choices)
  Survey {
    mast,
    radios: listed,
    found: Flat(found),
    moving,
    is_full: others.is_full,
    choices,
    lineup: listed.map(it => it.mounted),
  }
}

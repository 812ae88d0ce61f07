// What's on a mast, and what would happen with one more radio, or with one on another channel.
// Nothing here is saved.
import format { Flat }
import server/backend { User }
import ../share/findings { Findings }
import ../share/lineup { Mounted }
import ./access
import ./account
import ./channels { Channel, is_on_offer }
import ./marks { Choice }
import ./masts { Mast }
import ./neighbors { lacks_room }
import ./radios { ListedRadio }
import ./state { State }
import ./suggestions { Suggestion, suggest }
import ./survey_spec {
  marks_are_true, movable_id, names_every_clash, offers_the_plan, suggests_usual_then_nearest,
  verdict_is_true,
}
import ./usual { Use }
import ./validity { is_strict }

// `position` and `found` refer to the survey's lineup.
pub data Trial {
  channel: Channel,
  position: Int,
  found: Flat<Findings>,
  suggestions: List<Suggestion>,
}

// This is one reply, so that every part of a screen is from the same moment. A Flat field is sent
// as its own fields, and read by `.value`.
pub data Survey {
  mast: Mast,
  radios: List<ListedRadio>,
  found: Flat<Findings>,  // What the mast has already. It refers to `radios`.
  moving: ListedRadio?,
  is_full: Bool,  // This is false during a move, which needs no more room.
  choices: List<Choice>,
  lineup: List<Mounted>,  // The same radios in the same order, as they'd be after the trial.
  trial: Trial? = none,
  notice: Text? = none,  // Why the trial that was asked for can't be made.
}

// How much room a mast has left. The last two count permitted channels.
pub data Summary {
  mast: Mast,
  radio_count: Int,
  my_radio_count: Int,
  clash_count: Int,
  warning_count: Int,
  is_full: Bool,
  clean_count: Int,
  channel_count: Int,
}

export query of_all_masts(user: User, db: State) -> List<Summary> {
  claim succeeds and every id: Text {
    (db.masts.row(id) is not none) == any card in result { card.mast.id == id }
  }

  plan = channels.plan(db)
  access.all_masts(db).map(((id, saved)) => {
    mounted = access.radios_on(db, id).map(((_, radio)) => radio)
    others = neighbors.on(db, id, none)
    choices = marks.for_plan(plan, others)
    found = db.findings_on(id)
    Summary {
      mast: masts.shown(id, saved),
      radio_count: mounted.size,
      my_radio_count: mounted.count(radio => radio.installer_id == user.id),
      clash_count: found.clash_count,
      warning_count: found.warnings.count,
      is_full: others.is_full,
      clean_count: choices.count(choice => choice.status is :clean),
      channel_count: choices.size,
    }
  })
}

// Tries `channel_id` for a new radio, or for the one that's `moving_id`. Either may be blank.
export query of_mast(user: User, db: State, id: Text, channel_id: Text, moving_id: Text) -> Survey {
  claim succeeds == (db.masts.row(id) is not none)
  claim if succeeds { radios.lists_mast(db, user, id, result.radios) }
  claim if succeeds {
    result.moving?.radio.id == movable_id(db, user, id, moving_id)
  }

  claim if succeeds {
    result.is_full == lacks_room(db, id, result.moving?.radio.id)
  }

  claim if succeeds { result.mast.details.is_strict == is_strict(db, id) }
  claim if succeeds {
    result.found.value.are_those_of(
      result.radios.map(it => it.mounted.tuning),
      is_strict(db, id),
      none,
    )
  }

  claim if succeeds { offers_the_plan(db, result.choices) }

  // These hold even of a register that's being mended, where a mast may have a clash already.
  claim if succeeds {
    marks_are_true(db, id, result.moving?.radio.id, result.choices)
  }

  // A permitted channel is always tried, unless the radio that was to move can't.
  claim if succeeds
      and not channel_id.is_empty()
      and (moving_id.is_empty() or result.moving is not none) {
    (result.trial is not none) == (db.channels.row(channel_id)?.is_permitted == true)
  }

  claim if succeeds and result.trial is some(trial) {
    trial.channel.id == channel_id
      and is_on_offer(db, trial.channel)
      and names_every_clash(
        result.radios,
        result.moving?.radio.id,
        result.lineup,
        is_strict(db, id),
        trial,
      )
      and verdict_is_true(db, id, result.moving?.radio.id, trial)
      and suggests_usual_then_nearest(
        result.choices,
        usual.elsewhere(db, survey_spec.installer_of(db, user, result.moving?.radio.id), id),
        trial,
      )
  }

  mast = masts.shown(id, access.mast(db, id))
  listed = radios.with_notes(db, user, radios.listed_on(db, user, id))
  prove radios.lists_mast(db, user, id, listed)
  moving_at = listed.find_where(it => it.radio.id == moving_id and it.may_change)
  lineup = listed.map(it => it.mounted)
  moving = moving_at.map(at => listed[at])
  others = neighbors.on(db, id, moving?.radio.id)
  choices = marks.for_plan(channels.plan(db), others)
  prove offers_the_plan(db, choices)
  proof survey_spec.neighbors_decide(db, id, moving?.radio.id, others, choices)
  prove marks_are_true(db, id, moving?.radio.id, choices)

  found = db.findings_on(id)
  prove listed.map(it => it.mounted.tuning) == db.tunings_of(id)
  prove found.are_those_of(listed.map(it => it.mounted.tuning), is_strict(db, id), none)
  survey = Survey {
    mast,
    radios: listed,
    found: Flat(found),
    moving,
    is_full: others.is_full,
    choices,
    lineup,
  }

  if moving_at is none and not moving_id.is_empty() {
    return Survey { ..survey, notice: "That radio has been removed, or isn't yours to move." }
  }

  if channel_id.is_empty() { return survey }
  prove if db.channels.row(channel_id) is some(saved) and saved.is_permitted {
    is_on_offer(db, channels.shown(channel_id, saved))
  }

  tried = choices.first_where(it => it.channel.id == channel_id)
    else return Survey { ..survey, notice: "That channel is no longer permitted." }
  elsewhere = usual.elsewhere(db, usual.installer_id(db, user, moving?.radio.id), id)
  user_name = account.name_of(db, user.id)
  reply = with_trial(survey, tried.channel, moving_at, elsewhere, user_name)
  proof survey_spec.lineup_decides(db, user, id, reply)
  reply
}

fn with_trial(
  survey: Survey,
  tried: Channel,
  moving_at: Size?,
  elsewhere: [Use],
  installer: Str,
) -> Survey {
  proved require channels.are_distinct(survey.choices.map(it => it.channel))
  proved require survey.lineup == survey.radios.map(it => it.mounted)
  proved require if moving_at is some(at) {
    at < survey.radios.size and survey.moving?.radio.id == survey.radios[at].radio.id
  } else {
    survey.moving is none
  }

  claim identical(result, Survey { ..survey, lineup: result.lineup, trial: result.trial })
  claim result.trial is some(made)
    and made.channel == tried
    and names_every_clash(
      survey.radios,
      survey.moving?.radio.id,
      result.lineup,
      survey.mast.details.is_strict,
      made,
    )
  claim result.trial is some(made) and suggests_usual_then_nearest(survey.choices, elsewhere, made)

  (channel, tuning) = (tried.details.name, tried.details.tuning)
  var lineup = copy survey.lineup
  if moving_at is some(at) {
    lineup[at] = Mounted { ..lineup[at], channel, tuning }
  } else {
    lineup.push(Mounted { name: "New radio", installer, channel, tuning })
  }

  position = moving_at else survey.lineup.size
  found = findings.among(lineup.map(it => it.tuning), survey.mast.details.is_strict, position)
  trial = Trial { channel: tried, position, found: Flat(found), suggestions: [] }
  suggestions = suggest(trial, survey.choices, elsewhere)
  Survey { ..survey, lineup, trial: Trial { ..trial, suggestions } }
}

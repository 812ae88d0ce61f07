// What's on a mast, and what would happen with one more radio, or with one on another channel.
// Nothing here is saved.
import format { Flat }
import server/backend { User }
import ../share/clashes
import ../share/findings { Findings }
import ../share/lineup { Mounted }
import ../share/signals { Tuning }
import ../share/three_way { Mixes }
import ./access
import ./account
import ./channels { Channel, is_on_offer }
import ./masts { Mast }
import ./neighbors { Neighbors, lacks_room }
import ./radios { ListedRadio }
import ./state { State }
import ./suggestions { Suggestion, suggest }
import ./survey_spec {
  is_marked_right, marks_are_true, movable_id, names_every_clash, offers_the_plan,
  suggests_usual_then_nearest, verdict_is_true,
}
import ./usual { Use }
import ./validity { is_strict }

// `no_room` is for a channel that has no clash, on a mast that's full.
pub type Status = clean | clash | in_use | no_room

// A permitted channel, and how it would do on this mast. Only a clean one has a warning.
pub data Choice { channel: Channel, status: Status, has_warning: Bool = false }

// `position` and `found` refer to the survey's lineup.
pub data Trial {
  channel: Channel,
  position: Int,
  found: Flat<Findings>,
  suggestions: List<Suggestion>,
}

// This is one reply, so that every part of a screen is from the same moment. A Flat field is sent
// as its own fields, and read by `.value`.
pub data Survey {
  mast: Mast,
  radios: List<ListedRadio>,
  found: Flat<Findings>,  // What the mast has already. It refers to `radios`.
  moving: ListedRadio?,
  is_full: Bool,  // This is false during a move, which needs no more room.
  choices: List<Choice>,
  lineup: List<Mounted>,  // The same radios in the same order, as they'd be after the trial.
  trial: Trial? = none,
  notice: Text? = none,  // Why the trial that was asked for can't be made.
}

// How much room a mast has left. The last two count permitted channels.
pub data Summary {
  mast: Mast,
  radio_count: Int,
  my_radio_count: Int,
  clash_count: Int,
  warning_count: Int,
  is_full: Bool,
  clean_count: Int,
  channel_count: Int,
}

export query of_all_masts(user: User, db: State) -> List<Summary> {
  claim succeeds and every id: Text {
    (db.masts.row(id) is not none) == any card in result { card.mast.id == id }
  }

  plan = channels.plan(db)
  access.all_masts(db).map(((id, saved)) => {
    mounted = access.radios_on(db, id).map(((_, radio)) => radio)
    others = neighbors.on(db, id, none)
    choices = choices_for(plan, others)
    found = db.findings_on(id)
    Summary {
      mast: masts.shown(id, saved),
      radio_count: mounted.size,
      my_radio_count: mounted.count(radio => radio.installer_id == user.id),
      clash_count: found.clash_count,
      warning_count: found.warnings.count,
      is_full: others.is_full,
      clean_count: choices.count(choice => choice.status is :clean),
      channel_count: choices.size,
    }
  })
}

// Tries `channel_id` for a new radio, or for the one that's `moving_id`. Either may be blank.
export query of_mast(user: User, db: State, id: Text, channel_id: Text, moving_id: Text) -> Survey {
  claim succeeds == (db.masts.row(id) is not none)
  claim if succeeds { radios.lists_mast(db, user, id, result.radios) }
  claim if succeeds {
    result.moving?.radio.id == movable_id(db, user, id, moving_id)
  }

  claim if succeeds {
    result.is_full == lacks_room(db, id, result.moving?.radio.id)
  }

  claim if succeeds { result.mast.details.is_strict == is_strict(db, id) }
  claim if succeeds {
    result.found.value.are_those_of(
      result.radios.map(it => it.mounted.tuning),
      is_strict(db, id),
      none,
    )
  }

  claim if succeeds { offers_the_plan(db, result.choices) }

  // These hold even of a register that's being mended, where a mast may have a clash already.
  claim if succeeds {
    marks_are_true(db, id, result.moving?.radio.id, result.choices)
  }

  // A permitted channel is always tried, unless the radio that was to move can't.
  claim if succeeds
      and not channel_id.is_empty()
      and (moving_id.is_empty() or result.moving is not none) {
    (result.trial is not none) == (db.channels.row(channel_id)?.is_permitted == true)
  }

  claim if succeeds and result.trial is some(trial) {
    trial.channel.id == channel_id
      and is_on_offer(db, trial.channel)
      and names_every_clash(
        result.radios,
        result.moving?.radio.id,
        result.lineup,
        is_strict(db, id),
        trial,
      )
      and verdict_is_true(db, id, result.moving?.radio.id, trial)
      and suggests_usual_then_nearest(
        result.choices,
        usual.elsewhere(db, survey_spec.installer_of(db, user, result.moving?.radio.id), id),
        trial,
      )
  }

  mast = masts.shown(id, access.mast(db, id))
  listed = radios.with_notes(db, user, radios.listed_on(db, user, id))
  prove radios.lists_mast(db, user, id, listed)
  moving_at = listed.find_where(it => it.radio.id == moving_id and it.may_change)
  lineup = listed.map(it => it.mounted)
  moving = moving_at.map(at => listed[at])
  others = neighbors.on(db, id, moving?.radio.id)
  choices = choices_for(channels.plan(db), others)
  prove offers_the_plan(db, choices)
  prove are_marked_against(choices, others.staying)
  proof survey_spec.neighbors_decide(db, id, moving?.radio.id, others, choices)
  prove marks_are_true(db, id, moving?.radio.id, choices)

  found = db.findings_on(id)
  prove listed.map(it => it.mounted.tuning) == db.tunings_of(id)
  prove found.are_those_of(listed.map(it => it.mounted.tuning), is_strict(db, id), none)
  survey = Survey {
    mast,
    radios: listed,
    found: Flat(found),
    moving,
    is_full: others.is_full,
    choices,
    lineup,
  }

  if moving_at is none and not moving_id.is_empty() {
    return Survey { ..survey, notice: "That radio has been removed, or isn't yours to move." }
  }

  if channel_id.is_empty() { return survey }
  prove if db.channels.row(channel_id) is some(saved) and saved.is_permitted {
    is_on_offer(db, channels.shown(channel_id, saved))
  }

  tried = choices.first_where(it => it.channel.id == channel_id)
    else return Survey { ..survey, notice: "That channel is no longer permitted." }
  elsewhere = usual.elsewhere(db, usual.installer_id(db, user, moving?.radio.id), id)
  user_name = account.name_of(db, user.id)
  reply = with_trial(survey, tried.channel, moving_at, others.staying, elsewhere, user_name)
  proof survey_spec.lineup_decides(db, user, id, reply)
  reply
}

// `staying` has the tunings of all the radios but the one on trial.
fn with_trial(
  survey: Survey,
  tried: Channel,
  moving_at: Size?,
  staying: [Tuning],
  elsewhere: [Use],
  installer: Str,
) -> Survey {
  proved require channels.are_distinct(survey.choices.map(it => it.channel))
  proved require survey.lineup == survey.radios.map(it => it.mounted)
  proved require if moving_at is some(at) {
    at < survey.radios.size and survey.moving?.radio.id == survey.radios[at].radio.id
  } else {
    survey.moving is none
  }

  claim identical(result, Survey { ..survey, lineup: result.lineup, trial: result.trial })
  claim result.trial is some(made)
    and made.channel == tried
    and names_every_clash(
      survey.radios,
      survey.moving?.radio.id,
      result.lineup,
      survey.mast.details.is_strict,
      made,
    )
  claim if are_marked_against(survey.choices, staying) {
    result.trial is some(made) and suggests_usual_then_nearest(survey.choices, elsewhere, made)
  }

  (channel, tuning) = (tried.details.name, tried.details.tuning)
  var lineup = copy survey.lineup
  if moving_at is some(at) {
    lineup[at] = Mounted { ..lineup[at], channel, tuning }
  } else {
    lineup.push(Mounted { name: "New radio", installer, channel, tuning })
  }

  position = moving_at else survey.lineup.size
  found = findings.among(lineup.map(it => it.tuning), survey.mast.details.is_strict, position)
  trial = Trial { channel: tried, position, found: Flat(found), suggestions: [] }
  suggestions = suggestions_for(trial, survey.choices, staying, elsewhere)
  Survey { ..survey, lineup, trial: Trial { ..trial, suggestions } }
}

// A suggestion has to be better than what was tried, so a warning isn't offered for a warning.
fn suggestions_for(
  trial: Trial,
  choices: [Choice],
  staying: [Tuning],
  elsewhere: [Use],
) -> List<Suggestion> {
  proved require channels.are_distinct(choices.map(it => it.channel))
  claim if are_marked_against(choices, staying) {
    suggests_usual_then_nearest(choices, elsewhere, Trial { ..trial, suggestions: result })
  }

  (has_clash, has_warning) =
    (not trial.found.value.clashes.is_empty(), trial.found.value.warnings.count > 0)
  better = choices
    .filter(it => it.status is :clean and (has_clash or (has_warning and not it.has_warning)))
    .map(it => it.channel)
  prove channels.are_distinct(better)
  prove every choice in choices {
    if clashes.is_clean(staying + [choice.channel.details.tuning]) { clashes.is_clean(staying) }
  } by {
    clashes.adding_a_radio_mends_nothing(staying, choice.channel.details.tuning)
  }

  suggest(staying, better, trial.channel.details.tuning.transmit, elsewhere)
}

spec fn are_marked_against(choices: [Choice], staying: [Tuning]) -> Bool {
  every choice in choices {
    choice.channel.details.is_permitted
      and if choice.status is :clean { clashes.is_clean(staying + [choice.channel.details.tuning]) }
  }
}

fn choices_for(plan: [Channel], others: Neighbors) -> List<Choice> {
  proved require others.has_clash != three_way.is_allowed(others.staying, others.is_strict)

  // A channel is marked clean just when there's room, and it's unused and would leave no clash.
  claim every choice in result {
    (choice.status is :clean)
      == (not others.is_full
        and not others.ids_in_use.has(choice.channel.id)
        and three_way.is_allowed(
          others.staying + [choice.channel.details.tuning],
          others.is_strict,
        ))
  }

  claim every choice in result {
    plan.has(choice.channel) and choice.channel.details.is_permitted
  }

  claim every channel in plan {
    if channel.details.is_permitted {
      any choice in result { choice.channel == channel }
    }
  }

  claim if channels.are_distinct(plan) { channels.are_distinct(result.map(it => it.channel)) }
  claim every choice in result { is_marked_right(choice, others) }

  mixes = Mixes.of(others.staying)
  plan
    .filter(channel => channel.details.is_permitted)
    .map(channel => choice_of(channel, others, mixes))
}

fn choice_of(channel: Channel, others: Neighbors, mixes: Mixes) -> Choice {
  proved require mixes.are_among(others.staying)
  proved require others.has_clash != three_way.is_allowed(others.staying, others.is_strict)
  claim result.channel == channel and is_marked_right(result, others)

  tuning = channel.details.tuning
  if others.ids_in_use.has(channel.id) { return Choice { channel, status: :in_use } }
  proof three_way.hit_is_new_or_old(others.staying, tuning)
  proof clashes.adding_a_radio_mends_nothing(others.staying, tuning)

  // The checks below only look at what the radio itself would take part in.
  if others.has_clash { return Choice { channel, status: :clash } }
  has_hit = mixes.would_involve(tuning)
  if (has_hit and others.is_strict) or not clashes.fits(others.staying, tuning) {
    return Choice { channel, status: :clash }
  }

  if others.is_full { return Choice { channel, status: :no_room } }
  Choice { channel, status: :clean, has_warning: has_hit }
}

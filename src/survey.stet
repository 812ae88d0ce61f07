// What's on a mast, and what would happen with one more radio, or with one on another channel.
// Nothing here is saved.
import server/backend { User }
import ../share/clashes { Clash }
import ../share/lineup { Mounted }
import ../share/signals { Tuning }
import ./access
import ./account
import ./channels { Channel }
import ./masts { Mast }
import ./radios { ListedRadio }
import ./state { State }
import ./suggestions { suggest }

pub type Status = clean | clash | in_use

// A permitted channel, and how it would do on this mast.
pub data Choice { channel: Channel, status: Status }

// `position` and the clashes refer to the survey's lineup.
pub data Trial { channel: Channel, position: Int, clashes: List<Clash>, suggestions: List<Channel> }

// This is one reply, so that every part of a screen is from the same moment.
pub data Survey {
  mast: Mast,
  radios: List<ListedRadio>,
  moving: ListedRadio?,
  choices: List<Choice>,
  lineup: List<Mounted>,  // The same radios in the same order, as they'd be after the trial.
  trial: Trial? = none,
  notice: Text? = none,  // Why the trial that was asked for can't be made.
}

// How much room a mast has left. The last two count permitted channels.
pub data Summary {
  mast: Mast,
  radio_count: Int,
  my_radio_count: Int,
  clean_count: Int,
  channel_count: Int,
}

export query of_all_masts(user: User, db: State) -> List<Summary> {
  permitted = channels.plan(db).filter(it => it.details.is_permitted).map(it => it.details.tuning)
  access.all_masts(db).map(((id, saved)) => {
    mounted = access.radios_on(db, id).map(((_, radio)) => radio)
    tunings = mounted.map(radio => db.channel_of(radio).tuning)
    Summary {
      mast: masts.shown(id, saved),
      radio_count: mounted.size,
      my_radio_count: mounted.count(radio => radio.installer_id == user.id),
      clean_count: permitted.count(tuning => clashes.fits(tunings, tuning)),
      channel_count: permitted.size,
    }
  })
}

// Tries `channel_id` for a new radio, or for the one that's `moving_id`. Either may be blank.
export query of_mast(user: User, db: State, id: Text, channel_id: Text, moving_id: Text) -> Survey {
  mast = masts.shown(id, access.mast(db, id))
  listed =
    access.radios_on(db, id).map(((radio_id, saved)) => radios.listed(db, user, radio_id, saved))
  moving_at = listed.find_where(it => it.radio.id == moving_id and it.may_change)
  lineup = listed.map(it => it.mounted)
  var staying = lineup.map(it => it.tuning)
  if moving_at is some(at) { _ = staying.remove(at) }

  choices = choices_for(channels.plan(db), listed.map(it => it.radio.channel_id), staying)
  survey = Survey { mast, radios: listed, moving: moving_at.map(at => listed[at]), choices, lineup }
  if moving_at is none and not moving_id.is_empty() {
    return Survey { ..survey, notice: "That radio has been removed, or isn't yours to move." }
  }

  if channel_id.is_empty() { return survey }
  tried = choices.first_where(it => it.channel.id == channel_id)
    else return Survey { ..survey, notice: "That channel is no longer permitted." }
  with_trial(survey, tried.channel, moving_at, staying, account.name_of(db, user.id))
}

// `staying` has the tunings of all the radios but the one on trial.
fn with_trial(
  survey: Survey,
  tried: Channel,
  moving_at: Size?,
  staying: [Tuning],
  installer: Str,
) -> Survey {
  (channel, tuning) = (tried.details.name, tried.details.tuning)
  var lineup = copy survey.lineup
  if moving_at is some(at) {
    lineup[at] = Mounted { ..lineup[at], channel, tuning }
  } else {
    lineup.push(Mounted { name: "New radio", installer, channel, tuning })
  }

  found = clashes.find(lineup.map(it => it.tuning))
  unused = survey.choices.filter(it => it.status != :in_use).map(it => it.channel)
  trial = Trial {
    channel: tried,
    position: moving_at else staying.size,
    suggestions: if found.is_empty() { [] } else { suggest(staying, unused, tuning.transmit) },
    clashes: found,
  }

  Survey { ..survey, lineup, trial }
}

fn choices_for(plan: [Channel], ids_in_use: [Text], staying: [Tuning]) -> List<Choice> {
  // A channel is marked clean just when it's unused and would create no clash.
  claim if clashes.is_clean(staying) {
    every choice in result {
      (choice.status is :clean)
        == (not ids_in_use.has(choice.channel.id)
          and clashes.is_clean(staying + [choice.channel.details.tuning]))
    }
  }

  plan
    .filter(channel => channel.details.is_permitted)
    .map(channel => Choice { channel, status: status_of(channel, ids_in_use, staying) })
}

fn status_of(channel: Channel, ids_in_use: [Text], staying: [Tuning]) -> Status {
  if ids_in_use.has(channel.id) { return :in_use }
  if clashes.fits(staying, channel.details.tuning) { :clean } else { :clash }
}

// What would happen on a mast with one more radio, or with one on another channel.
import format { Flat }
import server/backend { User }
import ../share/findings { Findings }
import ../share/lineup { Mounted }
import ./account
import ./channels { Channel }
import ./radios
import ./state { State }
import ./suggestions { Suggestion, suggest }
import ./survey { Survey }
import ./survey_spec {
  installer_of, is_lineup_for, names_every_clash, suggests_usual_then_nearest, verdict_is_true,
}
import ./usual
import ./validity { is_strict }

// `position` and `found` refer to the survey's lineup.
pub data Trial {
  channel: Channel,
  position: Int,
  found: Flat<Findings>,
  suggestions: List<Suggestion>,
}

// Adds a trial of this channel to a mast's screen, for the radio that's moving or else for a new
// one.
pub fn with_trial(db: State, user: User, screen: Survey, channel: Channel) -> Survey {
  proved require radios.lists_mast(db, user, screen.mast.id, screen.radios)
  proved require screen.mast.details.is_strict == is_strict(db, screen.mast.id)
  proved require channels.are_distinct(screen.choices.map(it => it.channel))
  spec mast_id = screen.mast.id
  spec moving_id = screen.moving?.radio.id
  claim identical(result, Survey { ..screen, lineup: result.lineup, trial: result.trial })
  claim result.trial is some(trial)
    and trial.channel == channel
    and names_every_clash(screen.radios, moving_id, result.lineup, is_strict(db, mast_id), trial)
    and verdict_is_true(db, mast_id, moving_id, trial)
    and suggests_usual_then_nearest(
      screen.choices,
      usual.elsewhere(db, installer_of(db, user, moving_id), mast_id),
      trial,
    )

  (lineup, position) = lineup_for(screen, channel, account.name_of(db, user.id))
  found = findings.among(lineup.map(it => it.tuning), screen.mast.details.is_strict, position)
  trial = Trial { channel, position, found: Flat(found), suggestions: [] }
  elsewhere =
    usual.elsewhere(db, usual.installer_id(db, user, screen.moving?.radio.id), screen.mast.id)
  suggestions = suggest(trial, screen.choices, elsewhere)
  reply = Survey { ..screen, lineup, trial: Trial { ..trial, suggestions } }
  proof survey_spec.lineup_decides(db, user, mast_id, reply)
  reply
}

// Returns the mast's radios as they'd be after the trial, and the position of the one on trial.
fn lineup_for(screen: Survey, tried: Channel, installer: Str) -> (List<Mounted>, Int) {
  claim is_lineup_for(screen.radios, screen.moving?.radio.id, tried, result.0, result.1)

  (channel, tuning) = (tried.details.name, tried.details.tuning)
  var lineup = screen.radios.map(it => it.mounted)
  moving = screen.moving else {
    lineup.push(Mounted { name: "New radio", installer, channel, tuning })
    return (lineup, screen.radios.size)
  }

  at = screen.radios.find_where(it => it.radio.id == moving.radio.id)
    else panic("a radio that's moving is on the mast")
  lineup[at] = Mounted { ..lineup[at], channel, tuning }
  (lineup, at)
}

// The clean channels to offer in place of one that clashes, or has a warning.
import ../share/signals { Frequency }
import ./channels { Channel, are_distinct }
import ./marks { Choice }
import ./survey_spec { is_marked_usual_right, may_precede, suggests_usual_then_nearest }
import ./trials { Trial }
import ./usual { Use }

const max_suggestions = 5

// How many kilohertz from the tried channel a usual one may be.
const usual_reach = 10_000

// `used_on` names the masts that make it one of the installer's usual channels, if it is one.
pub data Suggestion { channel: Channel, used_on: List<Text> }

// The marks have already said which channels are clean, so this goes by them. A suggestion has to
// be better than what was tried, so a warning isn't offered for a warning.
pub fn suggest(trial: Trial, choices: [Choice], elsewhere: [Use]) -> List<Suggestion> {
  proved require are_distinct(choices.map(it => it.channel))
  claim suggests_usual_then_nearest(choices, elsewhere, Trial { ..trial, suggestions: result })

  found = trial.found.value
  (has_clash, has_warning) = (not found.clashes.is_empty(), found.warnings.count > 0)
  better = choices
    .filter(it => it.status is :clean and (has_clash or (has_warning and not it.has_warning)))
    .map(it => it.channel)
  prove are_distinct(better)
  best_of(better, trial.channel.details.tuning.transmit, elsewhere)
}

// Returns the channels that are nearest to `wanted`, with the usual ones first.
fn best_of(better: [Channel], wanted: Frequency, elsewhere: [Use]) -> List<Suggestion> {
  claim every chosen in result { better.has(chosen.channel) }

  // A channel is only left out for five others that may come before it.
  claim every channel in better {
    if not result.map(it => it.channel).has(channel) {
      result.size == 5
        and every chosen in result { may_precede(chosen.channel, channel, wanted, elsewhere) }
    }
  }

  claim result.size <= 5
  claim every at in 1..result.size {
    may_precede(result[at - 1].channel, result[at].channel, wanted, elsewhere)
  }

  claim every chosen in result { is_marked_usual_right(chosen, wanted, elsewhere) }
  claim if are_distinct(better) { are_distinct(result.map(it => it.channel)) }

  var found = better.map(channel => suggestion_of(channel, wanted, elsewhere))
  found.sort_by(it => (it.used_on.is_empty(), distance(it.channel, wanted)))
  found.truncate(max_suggestions)
  found
}

fn suggestion_of(channel: Channel, wanted: Frequency, elsewhere: [Use]) -> Suggestion {
  claim result.channel == channel and is_marked_usual_right(result, wanted, elsewhere)
  claim result.used_on.is_empty() != survey_spec.is_usual(channel, wanted, elsewhere)

  if distance(channel, wanted) > usual_reach { return Suggestion { channel, used_on: [] } }
  used_on = elsewhere.filter(it => it.channel_id == channel.id).map(it => it.mast)
  Suggestion { channel, used_on }
}

fn distance(channel: Channel, wanted: Frequency) -> Int {
  (channel.details.tuning.transmit.units - wanted.units).abs()
}

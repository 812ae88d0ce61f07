// The clean channels to offer in place of one that clashes, or has a warning.
import ../share/clashes { is_clean }
import ../share/signals { Frequency, Tuning }
import ./channels { Channel, are_distinct }
import ./survey_spec { is_marked_usual_right, may_precede }
import ./usual { Use }

const max_suggestions = 5

// How many kilohertz from the tried channel a usual one may be.
const usual_reach = 10_000

// `used_on` names the masts that make it one of the installer's usual channels, if it is one.
pub data Suggestion { channel: Channel, used_on: List<Text> }

// Returns the clean, permitted channels that are nearest to `wanted`, with the usual ones first.
pub fn suggest(
  radios: [Tuning],
  plan: [Channel],
  wanted: Frequency,
  elsewhere: [Use],
) -> List<Suggestion> {
  // A suggested channel is permitted, and never creates a clash, even if it's a usual one.
  claim every chosen in result { plan.has(chosen.channel) }
  claim if is_clean(radios) {
    every chosen in result { is_good(radios, chosen.channel) }
  }

  // A clean channel is only left out for five others that may come before it.
  claim if is_clean(radios) {
    every channel in plan {
      if is_good(radios, channel) and not result.map(it => it.channel).has(channel) {
        result.size == 5
          and every chosen in result { may_precede(chosen.channel, channel, wanted, elsewhere) }
      }
    }
  }

  claim result.size <= 5
  claim every at in 1..result.size {
    may_precede(result[at - 1].channel, result[at].channel, wanted, elsewhere)
  }

  claim every chosen in result { is_marked_usual_right(chosen, wanted, elsewhere) }
  claim if are_distinct(plan) { are_distinct(result.map(it => it.channel)) }

  var found = plan
    .filter(
      channel => channel.details.is_permitted and clashes.fits(radios, channel.details.tuning)
    )
    .map(channel => suggestion_of(channel, wanted, elsewhere))
  found.sort_by(it => (it.used_on.is_empty(), distance(it.channel, wanted)))
  found.truncate(max_suggestions)
  found
}

spec fn is_good(radios: [Tuning], channel: Channel) -> Bool {
  channel.details.is_permitted and is_clean(radios + [channel.details.tuning])
}

fn suggestion_of(channel: Channel, wanted: Frequency, elsewhere: [Use]) -> Suggestion {
  claim result.channel == channel and is_marked_usual_right(result, wanted, elsewhere)
  claim result.used_on.is_empty() != survey_spec.is_usual(channel, wanted, elsewhere)

  if distance(channel, wanted) > usual_reach { return Suggestion { channel, used_on: [] } }
  used_on = elsewhere.filter(it => it.channel_id == channel.id).map(it => it.mast)
  Suggestion { channel, used_on }
}

fn distance(channel: Channel, wanted: Frequency) -> Int {
  (channel.details.tuning.transmit.units - wanted.units).abs()
}

// The clean channels to offer in place of one that clashes, or has a warning.
import ../share/clashes { is_clean }
import ../share/signals { Frequency, Tuning }
import ./channels { Channel, are_distinct }

const max_suggestions = 5

// Returns the clean, permitted channels that are nearest to `wanted`, nearest first.
pub fn suggest(radios: [Tuning], plan: [Channel], wanted: Frequency) -> List<Channel> {
  // A suggested channel is permitted, and never creates a clash.
  claim if is_clean(radios) {
    every channel in result { plan.has(channel) and is_good(radios, channel) }
  }

  // A clean channel is only left out for five others that are at least as near.
  claim if is_clean(radios) {
    every channel in plan {
      if is_good(radios, channel) and not result.has(channel) {
        result.size == 5
          and every chosen in result { distance(chosen, wanted) <= distance(channel, wanted) }
      }
    }
  }

  claim result.size <= 5
  claim every at in 1..result.size {
    distance(result[at - 1], wanted) <= distance(result[at], wanted)
  }

  claim if are_distinct(plan) { are_distinct(result) }

  var found = plan.filter(
    channel => channel.details.is_permitted and clashes.fits(radios, channel.details.tuning)
  )
  found.sort_by(channel => distance(channel, wanted))
  found.truncate(max_suggestions)
  found
}

spec fn is_good(radios: [Tuning], channel: Channel) -> Bool {
  channel.details.is_permitted and is_clean(radios + [channel.details.tuning])
}

fn distance(channel: Channel, wanted: Frequency) -> Int {
  (channel.details.tuning.transmit.units - wanted.units).abs()
}

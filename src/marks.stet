// How each permitted channel would do on a mast.
import ../share/clashes
import ../share/three_way { Mixes }
import ./channels { Channel }
import ./neighbors { Neighbors }
import ./survey_spec { is_marked_right }

// `no_room` is for a channel that has no clash, on a mast that's full.
pub type Status = clean | clash | in_use | no_room

// A permitted channel, and how it would do on this mast. Only a clean one has a warning.
pub data Choice { channel: Channel, status: Status, has_warning: Bool = false }

// A choice for each permitted channel, in the plan's order.
pub fn for_plan(plan: [Channel], others: Neighbors) -> List<Choice> {
  proved require others.has_clash != three_way.is_allowed(others.staying, others.is_strict)

  claim every choice in result {
    plan.has(choice.channel) and choice.channel.details.is_permitted
  }

  claim every channel in plan {
    if channel.details.is_permitted {
      any choice in result { choice.channel == channel }
    }
  }

  claim if channels.are_distinct(plan) { channels.are_distinct(result.map(it => it.channel)) }
  claim every choice in result { is_marked_right(choice, others) }

  mixes = Mixes.of(others.staying)
  plan
    .filter(channel => channel.details.is_permitted)
    .map(channel => choice_of(channel, others, mixes))
}

fn choice_of(channel: Channel, others: Neighbors, mixes: Mixes) -> Choice {
  proved require mixes.are_among(others.staying)
  proved require others.has_clash != three_way.is_allowed(others.staying, others.is_strict)
  claim result.channel == channel and is_marked_right(result, others)

  tuning = channel.details.tuning
  if others.ids_in_use.has(channel.id) { return Choice { channel, status: :in_use } }
  proof three_way.hit_is_new_or_old(others.staying, tuning)
  proof clashes.adding_a_radio_mends_nothing(others.staying, tuning)

  // The checks below only look at what the radio itself would take part in.
  if others.has_clash { return Choice { channel, status: :clash } }
  has_hit = mixes.would_involve(tuning)
  if (has_hit and others.is_strict) or not clashes.fits(others.staying, tuning) {
    return Choice { channel, status: :clash }
  }

  if others.is_full { return Choice { channel, status: :no_room } }
  Choice { channel, status: :clean, has_warning: has_hit }
}

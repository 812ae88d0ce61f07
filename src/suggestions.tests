import format { Flat }
import ../share/findings
import ../share/signals { Tuning, tuned }
import ./neighbors { Neighbors }

// Its id is its transmit frequency.
fn channel(transmit: Int, is_permitted: Bool = true) -> Channel {
  tuning = tuned(transmit, transmit + 6_500)
  Channel { id: "{transmit}", details: channels.Details { name: "Any", tuning, is_permitted } }
}

// What's suggested on a mast with these radios, after a trial on `wanted` that clashes.
fn after_a_clash(
  radios: [Tuning],
  plan: [Channel],
  wanted: Frequency,
  elsewhere: [Use],
) -> List<Suggestion> {
  tried = channel(wanted.units)
  found = findings.among([tried.details.tuning, tried.details.tuning], false, 1)
  trial = Trial { channel: tried, position: 1, found: Flat(found), suggestions: [] }
  others = Neighbors {
    ids_in_use: [],
    staying: radios,
    has_clash: false,
    is_full: false,
    is_strict: false,
  }

  suggest(trial, marks.for_plan(plan, others), elsewhere)
}

// `used` has the transmit frequencies of the installer's radios on another mast.
fn suggested(plan: [Channel], used: [Int] = []) -> List<Text> {
  radios = [tuned(453_000, 459_500), tuned(456_000, 462_500)]
  elsewhere = used.map(it => Use { channel_id: "{it}", mast: "Quarry" })
  after_a_clash(radios, plan, 452.5, elsewhere).map(it => it.channel.id)
}

test "the five nearest clean channels are suggested, from either side" {
  plan =
    [455_000, 452_800, 451_000, 452_525, 452_400, 452_700, 452_100, 453_000].map(it => channel(it))
  expect suggested(plan) == ["452400", "452700", "452800", "452100", "451000"]
}

test "nothing is suggested if every channel clashes or is withdrawn" {
  expect suggested([channel(452_500), channel(452_700, is_permitted: false)]).is_empty()
  expect suggested([]).is_empty()
}

test "usual channels come first, nearest first, and the lower wins a tie" {
  plan = [451_000, 452_100, 452_300, 452_400, 452_700, 452_800, 454_000].map(it => channel(it))
  expect suggested(plan) == ["452400", "452300", "452700", "452800", "452100"]
  expect suggested(plan, used: [454_000, 451_000, 452_700])
    == ["452700", "451000", "454000", "452400", "452300"]
}

test "of more than five usual channels, the nearest five are suggested" {
  used = [450_600, 450_700, 450_800, 450_900, 451_000, 452_100]
  expect suggested((used[..] + [452_400]).map(it => channel(it)), used: used)
    == ["452100", "451000", "450900", "450800", "450700"]
}

test "a usual channel is up to exactly 10 MHz away, on either side" {
  used = [442_499, 442_500]
  expect suggested((used[..] + [452_400]).map(it => channel(it)), used: used)
    == ["442500", "452400", "442499"]

  // Harbor receives on 462.500 MHz, so this mast is an empty one.
  plan = [452_400, 462_500, 462_501].map(it => channel(it))
  elsewhere = plan[1..].map(it => Use { channel_id: it.id, mast: "Quarry" })
  expect after_a_clash([], plan, 452.5, elsewhere).map(it => (it.channel.id, it.used_on.size))
    == [("462500", 1), ("452400", 0), ("462501", 0)]
}

test "a usual channel isn't suggested if it clashes or is withdrawn" {
  plan = [channel(452_400), channel(452_500), channel(452_700, is_permitted: false)]
  expect suggested(plan, used: [452_500, 452_700]) == ["452400"]
}

type Slot = Int where 0 <= it < 12

// The slots are 2.5 MHz apart, so there are many ties, and channels at exactly 10 MHz.
test "the usual channels are followed by the five that anyone else would get" (
  tried: Slot,
  is_used: [Bool; 12],
) {
  plan = List.filled_by(12, slot => channel(440_000 + 2_500 * slot))
  wanted = plan[tried].details.tuning.transmit
  used = List.filled_by(12, slot => slot).filter(slot => is_used[slot])
  usual = used
    .filter(slot => (slot - tried).abs() <= 4)
    .sorted_by(slot => ((slot - tried).abs(), slot))
    .map(slot => plan[slot])
  nearest = after_a_clash([], plan, wanted, []).map(it => it.channel)

  elsewhere = used.map(slot => Use { channel_id: plan[slot].id, mast: "Quarry" })
  found = after_a_clash([], plan, wanted, elsewhere)
  expect found.map(it => it.channel) == (usual + nearest.filter(it => not usual.has(it)))[..5]
  expect found.all(it => it.used_on.size == usual.count(channel => channel == it.channel))
}

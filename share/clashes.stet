// The clashes among the radios on one mast. Each radio is known by its position in a list.
import ./signals { Band, Tuning, stray, three_way_stray }

pub type Clash =
  // Two transmitters' stray signal reaches a receiver.
  | mix(doubled: Int, other: Int, victim: Int)
  | direct(source: Int, victim: Int)  // One radio transmits into another's receiver.
  | overlap(first: Int, second: Int)  // Two radios' transmit channels overlap.
  // Three transmitters' stray signal reaches a receiver. This is a three-way hit, which is only a
  // warning on a standard mast. So three_way.stet looks for those, and `find` and `fits` don't.
  | three_way(first: Int, second: Int, subtracted: Int, victim: Int)

// The first two radios that cause it.
pub fn Clash.pair(self) -> (Int, Int) {
  match self {
    :mix(a, b, _) | :direct(a, b) | :overlap(a, b) | :three_way(a, b, _, _) => (a, b)
  }
}

// The signal that does the harm, and the band that it lands on.
pub fn Clash.bands(self, radios: [Tuning]) -> (Band, Band) {
  claim if happens(radios, self) {
    (result.0.center - result.1.center).abs() == distance(radios, self)
  }

  match self {
    :mix(a, b, victim) => (stray(radios[a], radios[b]), radios[victim].receive_band())
    :direct(a, b) => (radios[a].transmit_band(), radios[b].receive_band())
    :overlap(a, b) => (radios[a].transmit_band(), radios[b].transmit_band())
    :three_way(a, b, c, victim) =>
      (three_way_stray(radios[a], radios[b], radios[c]), radios[victim].receive_band())
  }
}

// How many kilohertz apart the centers of those bands need to be. A transmitter may touch another,
// but no signal may touch a receiver.
pub fn Clash.least_clear(self, radios: [Tuning]) -> Int {
  (signal, target) = @bands(radios)
  widths = signal.width + target.width
  if self is :overlap(_, _) { widths.ceil_div(2) } else { widths / 2 + 1 }
}

// ## What a clash is

// These are the clashes on any mast, strict or not.
pub spec fn has_clash(radios: [Tuning], clash: Clash) -> Bool {
  match clash {
    :mix(a, b, victim) => are_two(radios, a, b)
      and 0 <= victim < radios.size
      and stray(radios[a], radios[b]).reaches(radios[victim].receive_band())
    :direct(a, b) =>
      are_two(radios, a, b) and radios[a].transmit_band().reaches(radios[b].receive_band())
    :overlap(a, b) => are_two(radios, a, b)
      and a < b
      and radios[a].transmit_band().overlaps(radios[b].transmit_band())
    :three_way(_, _, _, _) => false
  }
}

pub spec fn is_hit(radios: [Tuning], clash: Clash) -> Bool {
  :three_way(a, b, c, victim) = clash else return false
  a < b
    and are_two(radios, a, c)
    and are_two(radios, b, c)
    and 0 <= victim < radios.size
    and three_way_stray(radios[a], radios[b], radios[c]).reaches(radios[victim].receive_band())
}

pub spec fn happens(radios: [Tuning], clash: Clash) -> Bool {
  has_clash(radios, clash) or is_hit(radios, clash)
}

spec fn are_two(radios: [Tuning], a: Int, b: Int) -> Bool {
  0 <= a < radios.size and 0 <= b < radios.size and a != b
}

// Whether these radios could share a standard mast. This ignores three-way hits, and
// three_way.is_allowed adds them for a strict one.
pub spec fn is_clean_as_standard(radios: [Tuning]) -> Bool {
  every a in 0..radios.size {
    every b in 0..radios.size { a == b or does_no_harm(radios[a], radios[b], radios) }
  }
}

spec fn does_no_harm(source: Tuning, other: Tuning, radios: [Tuning]) -> Bool {
  not source.transmit_band().overlaps(other.transmit_band())
    and not source.transmit_band().reaches(other.receive_band())
    and every victim in radios { not stray(source, other).reaches(victim.receive_band()) }
}

// ## Finding them

pub spec fn has_no_repeats(found: [Clash]) -> Bool {
  every at, clash in found {
    every earlier in 0..at { found[earlier] != clash }
  }
}

pub fn find(radios: [Tuning]) -> List<Clash> {
  claim every clash: Clash { result.has(clash) == has_clash(radios, clash) }
  claim has_no_repeats(result)

  var found = List<Clash>()
  for a in 0..radios.size {
    invariant has_no_repeats(found)
    invariant every clash: Clash {
      found.has(clash) == (has_clash(radios, clash) and clash.pair().0 < a)
    }

    for b in 0..radios.size {
      invariant has_no_repeats(found)
      invariant every clash: Clash {
        found.has(clash) == (has_clash(radios, clash) and clash.pair() < (a, b))
      }

      if a != b { found += of_pair(radios, a, b) }
    }
  }

  found
}

fn of_pair(radios: [Tuning], a: Int, b: Int) -> List<Clash> {
  proved require are_two(radios, a, b)
  claim has_no_repeats(result)
  claim every clash: Clash {
    result.has(clash) == (has_clash(radios, clash) and clash.pair() == (a, b))
  }

  (source, other) = (radios[a], radios[b])
  var found = List<Clash>()
  if a < b and source.transmit_band().overlaps(other.transmit_band()) { found.push(:overlap(a, b)) }
  if source.transmit_band().reaches(other.receive_band()) { found.push(:direct(a, b)) }

  signal = stray(source, other)
  for at, victim in radios {
    invariant has_no_repeats(found)
    invariant every clash: Clash {
      found.has(clash)
        == (has_clash(radios, clash)
          and clash.pair() == (a, b)
          and not (clash is :mix(_, _, later) and later >= at))
    }

    if signal.reaches(victim.receive_band()) { found.push(:mix(a, b, at)) }
  }

  found
}

// Whether a clean standard mast would stay clean with one more radio. This looks only at what the
// newcomer takes part in, so it's quick enough to ask of every channel in the plan.
pub fn fits(radios: [Tuning], newcomer: Tuning) -> Bool {
  claim if is_clean_as_standard(radios) { result == is_clean_as_standard(radios + [newcomer]) }

  radios.all(
    radio => gets_along(radio, newcomer, [newcomer]) and gets_along(radio, newcomer, radios)
  ) and not is_deafened(newcomer, radios)
}

fn gets_along(a: Tuning, b: Tuning, victims: [Tuning]) -> Bool {
  is_harmless(a, b, victims) and is_harmless(b, a, victims)
}

// Whether `source` leaves `other` alone, and makes no stray with it that any of `victims` hears.
fn is_harmless(source: Tuning, other: Tuning, victims: [Tuning]) -> Bool {
  signal = stray(source, other)
  not source.transmit_band().overlaps(other.transmit_band())
    and not source.transmit_band().reaches(other.receive_band())
    and victims.all(victim => not signal.reaches(victim.receive_band()))
}

// On a clean mast, the transmit frequency tells two radios apart.
fn is_deafened(victim: Tuning, radios: [Tuning]) -> Bool {
  radios.any(
    a => radios.any(b => a.transmit != b.transmit and stray(a, b).reaches(victim.receive_band()))
  )
}

// ## What follows

pub proof fn clean_means_no_clash(radios: [Tuning]) {
  claim is_clean_as_standard(radios) == every clash: Clash { not has_clash(radios, clash) }

  if every clash: Clash { not has_clash(radios, clash) } {
    prove every a in 0..radios.size {
      every b in 0..radios.size { a == b or does_no_harm(radios[a], radios[b], radios) }
    } by {
      prove not has_clash(radios, :overlap(min(a, b), max(a, b)))
      prove not has_clash(radios, :direct(a, b))
      prove every victim in 0..radios.size { not has_clash(radios, :mix(a, b, victim)) }
    }
  }
}

// This counts the spectrum in half kilohertz, since a channel of odd width ends on a half.
spec fn transmits_in(radio: Tuning, half: Int) -> Bool {
  2 * radio.transmit.units - radio.width <= half < 2 * radio.transmit.units + radio.width
}

pub proof fn clean_transmitters_share_nothing(radios: [Tuning], a: Int, b: Int, half: Int) {
  require is_clean_as_standard(radios) and are_two(radios, a, b)
  claim not (transmits_in(radios[a], half) and transmits_in(radios[b], half))
}

// So transmit channels that only touch are allowed.
pub proof fn clashing_transmitters_share_something(radios: [Tuning], a: Int, b: Int) {
  require has_clash(radios, :overlap(a, b))
  claim any half: Int {
    transmits_in(radios[a], half) and transmits_in(radios[b], half)
  }

  // Both have the first half kilohertz of the channel that starts higher.
  (first, second) = (radios[a], radios[b])
  start = max(2 * first.transmit.units - first.width, 2 * second.transmit.units - second.width)
  prove transmits_in(first, start) and transmits_in(second, start)
}

pub proof fn order_makes_no_difference(radios: [Tuning], reordered: [Tuning]) {
  require is_permutation(radios, reordered)
  claim is_clean_as_standard(radios) == is_clean_as_standard(reordered)
}

pub proof fn removing_a_radio_is_safe(radios: [Tuning], at: Int) {
  require is_clean_as_standard(radios) and 0 <= at < radios.size
  claim is_clean_as_standard(radios[..at] + radios[at + 1..])
}

pub proof fn adding_a_radio_mends_nothing(radios: [Tuning], newcomer: Tuning) {
  claim if is_clean_as_standard(radios + [newcomer]) { is_clean_as_standard(radios) }
}

// The distance that a clash asks for is just what decides it. So it's more than the two have now,
// it's enough to clear the clash, and a kilohertz less isn't. `retuned` is the same radios on any
// other frequencies.
pub proof fn least_clear_is_exact(radios: [Tuning], clash: Clash, retuned: [Tuning]) {
  require happens(radios, clash)
  require retuned.size == radios.size
    and every at, radio in radios { retuned[at].width == radio.width }
  claim happens(retuned, clash) == (distance(retuned, clash) < clash.least_clear(radios))
}

// How many kilohertz the harmful signal is from the frequency that it harms.
spec fn distance(radios: [Tuning], clash: Clash) -> Int {
  match clash {
    :mix(a, b, victim) => (
      (2 * radios[a].transmit.units - radios[b].transmit.units).abs() - radios[victim].receive.units
    ).abs()
    :direct(a, b) => (radios[a].transmit.units - radios[b].receive.units).abs()
    :overlap(a, b) => (radios[a].transmit.units - radios[b].transmit.units).abs()
    :three_way(a, b, c, victim) => (
      (radios[a].transmit.units + radios[b].transmit.units - radios[c].transmit.units).abs()
        - radios[victim].receive.units
    ).abs()
  }
}

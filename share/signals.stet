// Frequencies, the bands that signals fill, and when one band reaches another.

// Three decimal places of a megahertz are whole kilohertz, which `units` counts.
pub type Megahertz = Decimal(3)

pub type Frequency = Megahertz where 1 <= it <= 100_000, "Enter 1 to 100,000 MHz."
pub type Width = Int where 1 <= it <= 20_000, "Enter 1 to 20,000 kHz."

// What a channel sets a radio to.
pub data Tuning { transmit: Frequency, receive: Frequency, width: Width }

// A stretch of the spectrum, in kilohertz. Half of its width is on each side of its center.
pub data Band { center: Int, width: Int }

pub fn Tuning.transmit_band(self) -> Band { Band { center: @transmit.units, width: @width } }
pub fn Tuning.receive_band(self) -> Band { Band { center: @receive.units, width: @width } }

pub fn Band.label(self) -> Text { "{Megahertz.units(@center)} MHz, {@width} kHz wide" }

// The stray signal at twice one transmitter's frequency minus another's. Doubling a signal doubles
// its width too, and a frequency below zero is the same wave as its opposite.
pub fn stray(doubled: Tuning, other: Tuning) -> Band {
  Band {
    center: (2 * doubled.transmit.units - other.transmit.units).abs(),
    width: 2 * doubled.width + other.width,
  }
}

// The stray signal at two transmitters' frequencies added, minus a third's.
pub fn three_way_stray(first: Tuning, second: Tuning, subtracted: Tuning) -> Band {
  Band {
    center: (first.transmit.units + second.transmit.units - subtracted.transmit.units).abs(),
    width: first.width + second.width + subtracted.width,
  }
}

// Bands that only touch count too. The distance is doubled so that an odd width is never halved
// and rounded.
pub fn Band.reaches(self, other: Band) -> Bool {
  2 * (@center - other.center).abs() <= @width + other.width
}

// Bands that only touch don't overlap.
pub fn Band.overlaps(self, other: Band) -> Bool {
  2 * (@center - other.center).abs() < @width + other.width
}

spec fn is_in_channel(kilohertz: Int, center: Frequency, width: Width) -> Bool {
  2 * center.units - width <= 2 * kilohertz <= 2 * center.units + width
}

// Whichever kilohertz of its channel each transmitter is on, a mix that lands anywhere in the
// receiver's channel is noticed.
pub proof fn no_kilohertz_is_missed(
  doubled: Tuning,
  other: Tuning,
  victim: Tuning,
  a: Int,
  b: Int,
) {
  require is_in_channel(a, doubled.transmit, doubled.width)
  require is_in_channel(b, other.transmit, other.width)
  require is_in_channel(2 * a - b, victim.receive, victim.width)
    or is_in_channel(b - 2 * a, victim.receive, victim.width)
  claim stray(doubled, other).reaches(victim.receive_band())
}

// This counts in half kilohertz, since a channel of odd width ends on a half. The edges count.
spec fn has_point(center: Frequency, width: Width, half: Int) -> Bool {
  2 * center.units - width <= half <= 2 * center.units + width
}

// Whether the point `a` of one transmitter and `b` of the other mix into the victim's channel.
spec fn mix_into(doubled: Tuning, other: Tuning, victim: Tuning, a: Int, b: Int) -> Bool {
  has_point(doubled.transmit, doubled.width, a)
    and has_point(other.transmit, other.width, b)
    and has_point(victim.receive, victim.width, (2 * a - b).abs())
}

// A stray signal is exactly as wide as the mixes that its two channels can make.
pub proof fn stray_is_exact(doubled: Tuning, other: Tuning, victim: Tuning) {
  claim stray(doubled, other).reaches(victim.receive_band()) == any a: Int {
    any b: Int { mix_into(doubled, other, victim, a, b) }
  }

  if stray(doubled, other).reaches(victim.receive_band()) {
    // Of all the mixes, take the one that's nearest to the middle of the victim's channel.
    middle = 4 * doubled.transmit.units - 2 * other.transmit.units
    spread = 2 * doubled.width + other.width
    target = if middle < 0 { -2 * victim.receive.units } else { 2 * victim.receive.units }
    mix = max(middle - spread, min(target, middle + spread))
    a = min(
      2 * doubled.transmit.units + doubled.width,
      (mix + 2 * other.transmit.units + other.width).floor_div(2),
    )
    prove mix_into(doubled, other, victim, a, 2 * a - mix)
  }
}

// A transmitter reaches a receiver just when their channels have a point in common.
pub proof fn direct_hit_is_exact(source: Tuning, victim: Tuning) {
  claim source.transmit_band().reaches(victim.receive_band()) == any half: Int {
    has_point(source.transmit, source.width, half) and has_point(victim.receive, victim.width, half)
  }

  // If they have any, they have the first point of the channel that starts higher.
  start = max(2 * source.transmit.units - source.width, 2 * victim.receive.units - victim.width)
  prove if source.transmit_band().reaches(victim.receive_band()) {
    has_point(source.transmit, source.width, start)
      and has_point(victim.receive, victim.width, start)
  }
}

// Whether a point of each of three transmitters mixes into the victim's channel.
spec fn three_mix_into(
  radios: (Tuning, Tuning, Tuning),
  victim: Tuning,
  a: Int,
  b: Int,
  c: Int,
) -> Bool {
  has_point(radios.0.transmit, radios.0.width, a)
    and has_point(radios.1.transmit, radios.1.width, b)
    and has_point(radios.2.transmit, radios.2.width, c)
    and has_point(victim.receive, victim.width, (a + b - c).abs())
}

// A three-way signal is exactly as wide as the mixes that its three channels can make.
pub proof fn three_way_stray_is_exact(
  first: Tuning,
  second: Tuning,
  third: Tuning,
  victim: Tuning,
) {
  claim three_way_stray(first, second, third).reaches(victim.receive_band()) == any a: Int {
    any b: Int {
      any c: Int { three_mix_into((first, second, third), victim, a, b, c) }
    }
  }

  if three_way_stray(first, second, third).reaches(victim.receive_band()) {
    // Move each point in turn as far as it can go toward the middle of the victim's channel.
    middle = 2 * (first.transmit.units + second.transmit.units - third.transmit.units)
    gap = (if middle < 0 { -2 * victim.receive.units } else { 2 * victim.receive.units }) - middle
    a = max(-first.width, min(gap, first.width))
    b = max(-second.width, min(gap - a, second.width))
    c = max(-third.width, min(gap - a - b, third.width))
    prove three_mix_into(
      (first, second, third),
      victim,
      2 * first.transmit.units + a,
      2 * second.transmit.units + b,
      2 * third.transmit.units - c,
    )
  }
}

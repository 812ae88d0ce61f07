// What a frequency line shows, and where. Frequencies here are in kilohertz.
import ./clashes { Clash }
import ./lineup { Mounted }
import ./signals { Band, Megahertz, Tuning, stray, three_way_stray }

// Channels that are further apart than this are looked at separately, as VHF and UHF are.
const widest_gap = 30_000

const narrowest_span = 200

// The part of the spectrum that's in view.
pub data Span { low: Int, high: Int } where 0 <= low < high

// The positions of the radios that make a stray signal.
pub type Sources =
  | two_way(doubled: Int, other: Int)
  | three_way(first: Int, second: Int, subtracted: Int)

// If more is subtracted than added, the mix is below zero, and `band` is as far above it.
pub data Stray { sources: Sources, band: Band, is_below_zero: Bool }

fn Stray.of(sources: Sources, radios: [Tuning]) -> Stray {
  match sources {
    :two_way(a, b) => Stray {
      sources,
      band: stray(radios[a], radios[b]),
      is_below_zero: 2 * radios[a].transmit.units < radios[b].transmit.units,
    }
    :three_way(a, b, c) => Stray {
      sources,
      band: three_way_stray(radios[a], radios[b], radios[c]),
      is_below_zero: radios[a].transmit.units + radios[b].transmit.units < radios[c].transmit.units,
    }
  }
}

// This is none if a transmitter does the harm by itself.
pub fn Stray.behind(clash: Clash, radios: [Tuning]) -> Stray? {
  match clash {
    :mix(a, b, _) => Stray.of(:two_way(a, b), radios)
    :three_way(a, b, c, _) => Stray.of(:three_way(a, b, c), radios)
    :direct(_, _) | :overlap(_, _) => none
  }
}

pub fn Stray.is_two_way(self) -> Bool { @sources is :two_way(_, _) }

// As in "2 × Harbor − Taxi".
pub fn Stray.named_sum(self, radios: [Mounted]) -> Text { @sum(at => radios[at].label()) }

// As in "2 × 456.000 − 453.000 = 459.000 MHz".
pub fn Stray.worked_sum(self, radios: [Tuning]) -> Text {
  terms = @sum(at => "{radios[at].transmit}")
  "{terms} = {Megahertz.units(@band.center)} MHz"
}

fn Stray.sum(self, label: fn(Int) -> Text) -> Text {
  match (@sources, @is_below_zero) {
    (:two_way(a, b), false) => "2 × {label(a)} − {label(b)}"
    (:two_way(a, b), true) => "{label(b)} − 2 × {label(a)}"
    (:three_way(a, b, c), false) => "{label(a)} + {label(b)} − {label(c)}"
    (:three_way(a, b, c), true) => "{label(c)} − ({label(a)} + {label(b)})"
  }
}

// Every two-way signal.
pub fn strays(radios: [Tuning]) -> List<Stray> {
  var found = List<Stray>()
  for doubled in 0..radios.size {
    for other in 0..radios.size {
      if doubled != other { found.push(Stray.of(:two_way(doubled, other), radios)) }
    }
  }

  found
}

pub fn channel_bands(radios: [Tuning]) -> List<Band> {
  radios.map(it => it.transmit_band()) + radios.map(it => it.receive_band())
}

// Where to mark a clash, which is the middle of the stretch that its two bands share.
pub fn place_of(clash: Clash, radios: [Tuning]) -> Int {
  // The mark is on the signal that does the harm, and on the channel that's harmed.
  claim if clashes.happens(radios, clash) {
    is_on(clash.bands(radios).0, result) and is_on(clash.bands(radios).1, result)
  }

  (a, b) = clash.bands(radios)
  twice_low = max(2 * a.center - a.width, 2 * b.center - b.width)
  twice_high = min(2 * a.center + a.width, 2 * b.center + b.width)
  (twice_low + twice_high) / 4
}

// This allows half a kilohertz, since two bands of odd width may only touch on a half.
spec fn is_on(band: Band, frequency: Int) -> Bool {
  2 * (frequency - band.center).abs() <= band.width + 1
}

pub fn around(center: Int, size: Int) -> Span {
  kept_size = size.clamp(narrowest_span, 400_000_000)
  low = max(0, center - kept_size / 2)
  Span { low, high: low + kept_size }
}

// A span that shows all of the bands, with a margin.
pub fn covering(bands: [Band]) -> Span? {
  low = try bands.map(it => it.center - it.width).min()
  high = try bands.map(it => it.center + it.width).max()
  around((low + high) / 2, (high - low) * 6 / 5)
}

// A span for each cluster of bands, from the lowest to the highest.
pub fn clusters(bands: [Band]) -> List<Span> {
  sorted = bands.sorted_by(it => it.center)
  var spans = List<Span>(), start = 0
  for end in 1..=sorted.size {
    if end < sorted.size and sorted[end].center - sorted[end - 1].center <= widest_gap { continue }
    spans.push(covering(sorted[start..end]) else panic("a cluster has a band"))
    start = end
  }

  spans
}

pub fn Span.size(self) -> Int { @high - @low }
pub fn Span.center(self) -> Int { (@low + @high) / 2 }
pub fn Span.label(self) -> Text { "{@low / 1_000}–{@high.ceil_div(1_000)} MHz" }

pub fn Span.shows(self, band: Band) -> Bool {
  2 * @low <= 2 * band.center + band.width and 2 * band.center - band.width <= 2 * @high
}

// How far along the line a frequency is, from 0 to 100 if it's in view.
pub fn Span.percent_at(self, frequency: Int) -> F64 { @percent_of(frequency - @low) }
pub fn Span.percent_of(self, width: Int) -> F64 { 100.0 * F64(width) / F64(@size()) }

// Round frequencies to mark, and their labels in megahertz. There are at most `most` of them.
pub fn Span.ticks(self, most: Int) -> List<(Int, Text)> {
  step = round_step(@size() / most + 1)
  var marks = List<(Int, Text)>()
  for multiple in @low.ceil_div(step)..=@high / step {
    marks.push((multiple * step, tick_label(multiple * step, step)))
  }

  marks
}

// The smallest of 1, 2, 5, 10, 20 and so on that's at least `least`.
fn round_step(least: Int) -> Int {
  var power = 1
  while 5 * power < least { power *= 10 }
  if power >= least { power } else if 2 * power >= least { 2 * power } else { 5 * power }
}

// Leaves out the decimal places that are zero at every step.
fn tick_label(frequency: Int, step: Int) -> Text {
  full = "{Megahertz.units(frequency)}"
  spare = if step >= 1_000 { 4 } else if step >= 100 { 2 } else if step >= 10 { 1 } else { 0 }
  full[..full.size - spare]
}

// Moves labels apart until they're at least `gap` from each other, and between 0 and 100.
// `wanted` has to be in order.
pub fn spread(wanted: [F64], gap: F64) -> List<F64> {
  var places = List<F64>(), least = gap / 2.0, most = 100.0 - gap / 2.0
  for place in wanted {
    places.push(max(place, least))
    least = max(place, least) + gap
  }

  for at in reverse 0..places.size {
    places[at] = min(places[at], most)
    most = places[at] - gap
  }

  places
}

import ./signals { tuned }

const p = tuned(453_000, 459_550)
const q = tuned(456_100, 470_000)
const r = tuned(456_400, 480_000)

test "it takes three different radios to make a hit" {
  // 2 × 456.000 − 453.000 and 456.000 + 453.000 − 453.000 both land on a receiver here.
  expect find([tuned(453_000, 459_000), tuned(456_000, 456_000)]) == Hits {}
  expect find([]) == Hits {}
}

test "a hit is found once, in whatever order its radios come" {
  expect find([p, q, r]) == Hits { count: 1, named: [:three_way(1, 2, 0, 0)] }
  expect find([r, p, q]) == Hits { count: 1, named: [:three_way(0, 2, 1, 1)] }
  expect find([q, r, p]) == Hits { count: 1, named: [:three_way(0, 1, 2, 2)] }
}

test "a signal is as wide as its three channels, and hits even at the edge" {
  (receive, count) = each((459_449, 0), (459_450, 1), (459_550, 1), (459_551, 0))
  expect find([tuned(453_000, receive), q, r]).count == count
  expect Clash.three_way(1, 2, 0, 0).least_clear([p, q, r]) == 51
}

test "a signal that's below zero comes out above it" {
  radios = [tuned(150_000, 140_000), tuned(151_000, 141_000), tuned(460_000, 159_000)]
  expect find(radios).named == [:three_way(0, 1, 2, 2)]
}

test "one signal is a hit on each receiver that it reaches" {
  radios = [p, q, r, tuned(440_000, 459_480)]
  expect find(radios).named == [:three_way(1, 2, 0, 0), :three_way(1, 2, 0, 3)]
  expect find(radios, involving: 3) == Hits { count: 1, named: [:three_way(1, 2, 0, 3)] }
  expect find(radios, involving: each(0, 1, 2)).count == 2
}

test "every hit is counted, and fifty are named" {
  // Each of the 30 signals among five of these reaches all five receivers.
  radios = List.filled_by(5, at => tuned(450_000 + at, 450_000))
  found = find(radios)
  expect found.count == 150 and Set.of(found.named).size == 50

  // Without the first, there are 12 signals and four receivers.
  expect find(radios, involving: 0).count == 150 - 48
}

// These are crowded enough that a few radios often make a hit, and low enough to mix below zero.
type Offset = Int where 0 <= it <= 12
type Reach = Int where 1 <= it <= 2
data SmallRadio { transmit: Offset, is_high: Bool, receive: Offset, reach: Reach }

fn SmallRadio.tuning(self) -> Tuning {
  tuned((if @is_high { 3_100 } else { 1_000 }) + 7 * @transmit, 1_000 + 9 * @receive, 2 * @reach)
}

fn every_kilohertz(center: signals.Frequency, width: Int) -> List<Int> {
  List.filled_by(width + 1, step => center.units - width / 2 + step)
}

// A slow model, which mixes each kilohertz of each of the three channels.
fn is_heard(first: Tuning, second: Tuning, subtracted: Tuning, victim: Tuning) -> Bool {
  heard = every_kilohertz(victim.receive, victim.width)
  every_kilohertz(first.transmit, first.width).any(a => {
    every_kilohertz(second.transmit, second.width).any(b => {
      every_kilohertz(subtracted.transmit, subtracted.width)
        .any(c => heard.has(a + b - c) or heard.has(c - a - b))
    })
  })
}

test "the hits that are found are those that trying every kilohertz finds" (
  small: [SmallRadio; 4],
) {
  radios = small.map(radio => radio.tuning())
  var heard = List<Clash>()
  for (a, b) in [(0, 1), (0, 2), (0, 3), (1, 2), (1, 3), (2, 3)] {
    for c in [0, 1, 2, 3].filter(it => it != a and it != b) {
      for victim in 0..4 {
        if is_heard(radios[a], radios[b], radios[c], radios[victim]) {
          heard.push(:three_way(a, b, c, victim))
        }
      }
    }
  }

  expect find(radios) == Hits { count: heard.size, named: heard }
}

test "a newcomer takes part as either transmitter, or as the one deafened, on either side of zero" {
  (a, b, c) =
    each((p, q, r), (tuned(150_000, 140_000), tuned(151_000, 141_000), tuned(460_000, 159_000)))
  expect Mixes.of([a, b]).would_involve(c) and Mixes.of([c, a]).would_involve(b)
  expect Mixes.of([b, c]).would_involve(a) and not Mixes.of([a]).would_involve(b)
}

test "a newcomer takes no part in a hit among the others" {
  expect Mixes.of([p, q, r]).would_involve(tuned(440_000, 459_450))
  expect not Mixes.of([p, q, r]).would_involve(tuned(440_000, 459_449))
}

test "the quick check of a newcomer agrees with the full search" (
  small: [SmallRadio; 3],
  tried: SmallRadio,
) {
  (radios, newcomer) = (small[..each(2, 3)].map(radio => radio.tuning()), tried.tuning())
  expect Mixes.of(radios).would_involve(newcomer)
    == (find(radios + [newcomer], involving: radios.size).count > 0)
}

import ./signals { tuned }

const taxi = tuned(453_000, 459_500)
const harbor = tuned(456_000, 462_500)

test "a mast with no radios, or one that talks and listens on one frequency, is clean" {
  expect find([]).is_empty() and find([tuned(446_000, 446_000)]).is_empty()
}

test "a clash names both transmitters and the receiver, in whatever order they come" {
  ferry = tuned(452_400, 459_000)  // 2 × 456.000 − 453.000 is 459.000.
  expect find([taxi, harbor, ferry]) == [:mix(1, 0, 2)]
  expect find([ferry, taxi, harbor]) == [:mix(2, 1, 0)]
  expect find([harbor, ferry, taxi]) == [:mix(0, 2, 1)]
  expect not fits([taxi, harbor], ferry) and not fits([ferry, taxi], harbor)
  expect not fits([harbor, ferry], taxi)
}

test "a receiver is deafened out to the edge of its channel" {
  expect not fits([taxi, harbor], tuned(452_400, each(458_950, 459_050)))
  expect fits([taxi, harbor], tuned(452_400, each(458_949, 459_051)))
}

test "two radios can deafen one of themselves" {
  expect find([taxi, tuned(456_250, 462_750)]) == [:mix(1, 0, 0)]
}

test "a transmitter can't be on another radio's receive or transmit frequency" {
  expect find([taxi, tuned(459_510, 470_000)]) == [:direct(1, 0)]
  expect find([taxi, taxi]) == [:overlap(0, 1)]
}

test "a transmitter may touch another transmitter, but not a receiver" {
  expect find([taxi, tuned(453_025, 470_000)]).is_empty()
  expect find([taxi, tuned(459_525, 470_000)]) == [:direct(1, 0)]
}

test "the distance that a clash asks for is the least that clears it" {
  (clash, center) = each((Clash.overlap(0, 1), 453_000), (Clash.direct(1, 0), 459_500))
  (side, width) = (each(-1, 1), each(12, 25, 26))
  needed = clash.least_clear([taxi, tuned(center, 470_000, width)])
  expect find([taxi, tuned(center + side * (needed - 1), 470_000, width)]) == [clash]
  expect find([taxi, tuned(center + side * needed, 470_000, width)]).is_empty()
}

test "neighboring 12.5 kHz channels overlap once they're rounded outward" {
  neighbor = tuned(each(453_000, 453_025), 470_000, width: 13)
  expect find([tuned(453_012, 459_512, width: 14), neighbor]) == [:overlap(0, 1)]
}

// These are crowded enough that a few radios often clash, and low enough to mix below zero.
type Offset = Int where 0 <= it <= 40
type Reach = Int where 1 <= it <= 3
data SmallRadio { transmit: Offset, is_high: Bool, receive: Offset, reach: Reach }

fn SmallRadio.tuning(self) -> Tuning {
  tuned((if @is_high { 3_000 } else { 1_000 }) + 7 * @transmit, 1_000 + 9 * @receive, 2 * @reach)
}

fn every_kilohertz(center: signals.Frequency, width: Int) -> List<Int> {
  List.filled_by(width + 1, step => center.units - width / 2 + step)
}

// A slow model, which mixes each kilohertz of one channel with each of the other.
fn is_heard(doubled: Tuning, other: Tuning, victim: Tuning) -> Bool {
  heard = every_kilohertz(victim.receive, victim.width)
  every_kilohertz(doubled.transmit, doubled.width).any(a => {
    every_kilohertz(other.transmit, other.width)
      .any(b => heard.has(2 * a - b) or heard.has(b - 2 * a))
  })
}

test "the mixes that are found are those that trying every kilohertz finds" (
  small: [SmallRadio; 4],
) {
  radios = small.map(radio => radio.tuning())
  found = find(radios)
  for a in 0..4 {
    for b in 0..4 {
      for victim in 0..4 {
        expect found.has(:mix(a, b, victim))
          == (a != b and is_heard(radios[a], radios[b], radios[victim]))
      }
    }
  }
}

// These often overlap or touch, and their receivers are far from any signal.
type NarrowWidth = Int where 1 <= it <= 30
data Neighbor { offset: Offset, width: NarrowWidth }

// A slow model, which lists each half kilohertz that a transmitter fills.
fn Neighbor.halves(self) -> List<Int> {
  List.filled_by(2 * @width, step => 2 * @offset - @width + step)
}

test "each pair of transmitters that shares any spectrum is one clash" (neighbors: [Neighbor; 3]) {
  radios = neighbors.map(it => tuned(453_000 + it.offset, 470_000, it.width))
  var sharing = List<Clash>()
  for (a, b) in [(0, 1), (0, 2), (1, 2)] {
    is_shared = neighbors[a].halves().any(half => neighbors[b].halves().has(half))
    expect fits([radios[a]], radios[b]) == not is_shared
    if is_shared { sharing.push(:overlap(a, b)) }
  }

  expect find(radios) == sharing
}

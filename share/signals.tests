// The frequencies are in kilohertz.
pub fn tuned(transmit: Int, receive: Int, width: Width = 25) -> Tuning {
  Tuning { transmit: Megahertz.units(transmit), receive: Megahertz.units(receive), width }
}

test "a stray signal is at twice one frequency minus the other, and is wider than either" {
  (wide, narrow) = (tuned(453_000, 459_500, 25), tuned(453_300, 459_800, 10))
  expect stray(wide, narrow) == Band { center: 452_700, width: 60 }
  expect stray(narrow, wide) == Band { center: 453_600, width: 45 }
}

test "a mix that's below zero comes out above it" {
  expect stray(tuned(150_000, 155_000), tuned(460_000, 465_000)).center == 160_000
}

test "bands meet at their very edges, and not a kilohertz further" {
  side = each(-1, 1)
  (width, furthest) = each((25, 50), (24, 49), (26, 50))
  signal = Band { center: 450_000, width: 75 }
  expect signal.reaches(Band { center: 450_000 + side * furthest, width })
  expect not signal.reaches(Band { center: 450_000 + side * (furthest + 1), width })
}

test "a frequency that isn't whole kilohertz is refused, and not rounded" {
  expect Megahertz.read("453.0125") is none
  expect Megahertz.read("453.1")?.units == 453_100
}

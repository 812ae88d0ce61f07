import ./signals { tuned }

test "each ordered pair of radios makes a stray signal" {
  radios = [tuned(453_000, 459_500), tuned(456_000, 462_500), tuned(165_000, 170_000)]
  expect strays(radios).map(it => it.band.center)
    == [450_000, 741_000, 459_000, 747_000, 123_000, 126_000]
}

test "the sum for a mix that's below zero is turned round" {
  radios = [tuned(150_000, 155_000), tuned(460_000, 465_000)]
  expect Stray.behind(:mix(0, 1, 0), radios)?.worked_sum(radios)
    == "460.000 − 2 × 150.000 = 160.000 MHz"
}

test "VHF and UHF channels get a span each" {
  bands = channel_bands([tuned(453_000, 459_500), tuned(165_000, 170_000)])
  expect clusters(bands).map(it => it.label()) == ["164–171 MHz", "452–461 MHz"]
  expect clusters([]).is_empty()
}

test "every channel is wholly inside one of the spans" (radios: List<Tuning>) {
  bands = channel_bands(radios)
  spans = clusters(bands)
  for band in bands {
    (low, high) = (max(0, band.center - band.width / 2), band.center + band.width / 2)
    expect spans.any(span => span.low <= low and high <= span.high)
  }
}

test "a band is in view if its edge is" {
  span = Span { low: 1_000, high: 2_000 }
  expect span.shows(Band { center: each(990, 2_010), width: 20 })
  expect not span.shows(Band { center: each(989, 2_011), width: 20 })
}

test "ticks are at round frequencies, with no more digits than they need" {
  expect around(456_000, 9_000).ticks(5).map(it => it.1) == ["452", "454", "456", "458", "460"]
  expect around(459_000, 300).ticks(5).map(it => it.1) == ["458.9", "459.0", "459.1"]
  expect around(0, 0).ticks(5).map(it => it.1) == ["0.00", "0.05", "0.10", "0.15", "0.20"]
}

test "labels only move if they'd cover each other or leave the line" {
  expect spread([0.0, 30.0, 31.0, 60.0, 99.0, 100.0], 4.0) == [2.0, 30.0, 34.0, 60.0, 94.0, 98.0]
}

// Answers whether any of a great many bands reaches another, by a binary search.
import ./signals { Band }

// These count in half kilohertz, since a band of odd width ends on a half.
data Edges { low: Int, high: Int }

fn Edges.of(band: Band) -> Edges {
  Edges { low: 2 * band.center - band.width, high: 2 * band.center + band.width }
}

// No band here is wholly inside an earlier one, so both their lower and upper edges are in order.
pub type Coverage { bands: List<Edges> }
  claim are_in_order(@bands)

spec fn are_in_order(bands: [Edges]) -> Bool {
  every at, band in bands {
    every earlier in 0..at {
      bands[earlier].low <= band.low and bands[earlier].high <= band.high
    }
  }
}

// This is Band.reaches, for numbers of any size.
pub spec fn meet(a: Band, b: Band) -> Bool { 2 * (a.center - b.center).abs() <= a.width + b.width }

pub spec fn Coverage.meets(self, other: Band) -> Bool {
  opaque

  any band in @bands {
    band.low <= 2 * other.center + other.width and 2 * other.center - other.width <= band.high
  }
}

pub fn Coverage.of(bands: [Band]) -> Coverage {
  claim every other: Band {
    result.meets(other) == any band in bands { meet(band, other) }
  }

  var sorted = bands.map(band => Edges.of(band)), kept = List<Edges>()
  sorted.sort_by_int(band => band.low)
  for done, band in sorted {
    invariant are_in_order(kept)
    invariant every earlier in kept { sorted[..done].has(earlier) }
    invariant every seen in sorted[..done] {
      any outer in kept { outer.low <= seen.low and seen.high <= outer.high }
    }

    if kept.last() is some(last) and band.high <= last.high { continue }
    kept.push(band)
  }

  Coverage { bands: kept }
}

pub fn Coverage.reaches(self, other: Band) -> Bool {
  claim result == @meets(other)

  Edges { low, high } = Edges.of(other)
  at = @bands.partition_point(band => band.high < low)
  at < @bands.size and @bands[at].low <= high
}

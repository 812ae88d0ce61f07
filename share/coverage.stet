// Answers whether any of a great many bands reaches another, by a binary search.
import ./signals { Band }

// No band here is wholly inside an earlier one, so both their lower and upper edges are in order.
pub type Coverage { bands: List<Band> }

pub fn Coverage.of(take bands: List<Band>) -> Coverage {
  bands.sort_by_int(band => lower_edge(band))
  var kept = List<Band>()
  for band in bands {
    if kept.last() is some(last) and upper_edge(band) <= upper_edge(last) { continue }
    kept.push(band)
  }

  Coverage { bands: kept }
}

pub fn Coverage.reaches(self, other: Band) -> Bool {
  at = @bands.partition_point(band => upper_edge(band) < lower_edge(other))
  at < @bands.size and lower_edge(@bands[at]) <= upper_edge(other)
}

// These count in half kilohertz, since a band of odd width ends on a half.
fn lower_edge(band: Band) -> Int { 2 * band.center - band.width }
fn upper_edge(band: Band) -> Int { 2 * band.center + band.width }

// These are few and small, so that bands often touch, or lie inside one another.
type Center = Int where -12 <= it <= 12
type Breadth = Int where 1 <= it <= 15

test "a search finds what asking every band would" (
  small: List<(Center, Breadth)>,
  asked: (Center, Breadth),
) {
  bands = small.map(((center, width)) => Band { center, width })
  other = Band { center: asked.0, width: asked.1 }
  expect Coverage.of(bands).reaches(other) == bands.any(band => band.reaches(other))
}

test "a wide band still counts beyond the narrow ones that are inside it" {
  coverage = Coverage.of([Band { center: 10, width: 2 }, Band { center: 50, width: 100 }])
  expect coverage.reaches(Band { center: each(-1, 90, 101), width: 2 })
  expect not coverage.reaches(Band { center: each(-2, 102), width: 2 })
}

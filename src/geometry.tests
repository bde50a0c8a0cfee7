import ./samples { at }

test "exactly 100 cm counts, beside a segment and past either end" {
  (a, b) = (at(1000, 1000), at(7000, 9000))
  segment = each(Segment { from: a, to: b }, Segment { from: b, to: a })
  for point in [at(4080, 4940), at(3920, 5060), at(7060, 9080), at(940, 920), a, b] {
    expect segment.comes_within(100, point) and segment.comes_within(99, point) == [a, b].has(point)
  }

  for point in [at(4081, 4941), at(3919, 5059), at(7063, 9084), at(937, 916)] {
    expect not segment.comes_within(100, point)
  }
}

test "a segment with no length is a point" {
  point = Segment { from: at(500, 500), to: at(500, 500) }
  expect point.comes_within(100, at(560, 420))
  expect not point.comes_within(100, at(600, 501))
}

test "a distance isn't rounded, and doesn't overflow, across the whole map" {
  // At its ends, this is 100 and 101 cm from the line y = 101.
  slope = Segment { from: at(0, 1), to: at(map_size, 0) }
  expect slope.comes_within(100, at(0, 101))
  expect not slope.comes_within(100, at(1, 101))  // It's 10 nanometers too far.

  diagonal = Segment { from: at(0, 0), to: at(map_size, map_size) }
  expect diagonal.comes_within(100, at(500_000, 500_141))
  expect not diagonal.comes_within(
    100,
    each(at(500_000, 500_142), at(0, map_size), at(map_size, 0)),
  )
}

fn stretch_of(counts: [Size]) -> Stretch { Stretch { counts: copy counts, total: counts.sum() } }

test "a zone that's exactly at the pace keeps it, and one that's just below doesn't" {
  expect stretch_of([10, 30]).next_in_line(last: 1, patience: 2) == 0
  expect stretch_of([10, 31]).next_in_line(last: 1, patience: 2) == 1
}

test "the circle ends with the zone that was last auditioned" {
  expect [0, 1, 2].map(last => stretch_of([5, 5, 5]).next_in_line(last, 1)) == [1, 2, 0]
  expect [0, 1, 2].map(last => stretch_of([0, 5, 0]).next_in_line(last, 1)) == [1, 1, 1]
}

test "no count carries over a restart" {
  var stretch = Stretch.new(2)
  for zone in [0, 0, 0, 1] { stretch.count_request(zone) }
  expect stretch == stretch_of([3, 1])
  stretch.restart()
  stretch.count_request(1)
  expect stretch == stretch_of([0, 1])
}

test "the pace is exact with the largest counts and patience, and many zones" {
  zones = 1 << 16
  least = 16_777_473  // This is 2^56 / 65,536 / 65,535, rounded up.
  var counts = List.filled(zones, Size(0))
  (counts[0], counts[1], counts[2]) = (least - 1, least, (1 << 56) - 2 * least + 1)
  stretch = stretch_of(counts)
  expect stretch.next_in_line(zones - 1, 65_535) == 1 and stretch.next_in_line(1, 65_535) == 2
}

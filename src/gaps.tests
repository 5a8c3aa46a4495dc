import ./helpers { positions_in }

test "a gap runs from the latest report to the next, through estimates and silence alike" {
  found = by_hour(positions_in([".aAAaa..aA"]), 1).map(hour => (hour[0].from, hour[0].to))
  expect found == [(0, 1), (1, 4), (1, 4), (1, 4), (4, 5), (5, 8), (5, 8), (5, 8), (8, 10), (8, 10)]
}

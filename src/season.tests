import ./helpers { may_day, north, report }

test "a season runs from the first report to the last, with the collars in order" {
  season =
    Season.new(Map.of_pairs([("R10", [report(2h, 500)]), ("R9", [report(10m, 0)]), ("Áltá", [])]))
  expect season.names == ["Áltá", "R9", "R10"]
  expect season.hour_count() == 3 and season.time(2) == may_day + 2h
  expect season.positions[2] == [:silent, :silent, :reported(north(500))]
}

test "a season with no positions, or a report from the wrong decade, is refused" {
  expect Season.new(Map.of_pairs([("a", [])])) fails :no_positions
  expect Season.new(Map.of_pairs([("a", [report(0h, 0), report(24h * 3650, 0)])])) fails :too_long(
    _, _,
  )
}

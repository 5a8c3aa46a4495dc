import ./helpers { Script, positions_in, story_of }

test "a gap runs from the latest report to the next, through estimates and silence alike" {
  found = by_hour(positions_in([".aAAaa..aA"]), 1).map(hour => (hour[0].from, hour[0].to))
  expect found == [(0, 1), (1, 4), (1, 4), (1, 4), (4, 5), (5, 8), (5, 8), (5, 8), (8, 10), (8, 10)]
}

test "each collar's gap is as long as the way between its own nearest reports" (script: Script) {
  story = story_of(script)
  for hour, gaps in by_hour(positions_in(story), story.size) {
    for collar, line in story {
      latest = line.bytes[..hour + 1].find_last_where(mark => mark is 'a'..='z') else 0
      wait =
        line.bytes[hour + 1..].find_where(mark => mark is 'a'..='z') else (line.size - hour - 1)
      next = hour + 1 + wait
      expect gaps[collar].hours() == next - latest
      expect gaps[collar].next_report(hour) == if latest == hour { hour } else { next }
    }
  }
}

import ./helpers { app_in }

// Returns what's in the middle column of the map, from the north down, at the first change.
fn marks(story: [Text], reach: Reach) -> Text {
  var app = app_in(story), frame = Frame.new((21, 12))
  expect app.jump(:later)
  draw(edit frame, app, reach)
  frame.text()
    .lines()[..11]
    .map(line => line.trim())
    .join("").bytes
    .filter(byte => byte.is_letter())
    .utf8_lossy()
}

test "a parting is marked between where its sides went" {
  expect marks(["ccccbaaa", "ccccbaaa", "ccccdeff", "ccccdeff"], each(Reach.all)) == "BXA"
}

test "a reunion is marked between where its sides came from" {
  expect marks(["aaabcccc", "aaabcccc", "fffdcccc", "fffdcccc"], each(Reach.all)) == "BXA"
}

test "a wild report isn't part of the land" {
  land = app_in(["aaaazaaaa", "zaaaaaaaz"]).land
  expect Set.of(land.spots.map(spot => spot.1.bits())).size == 1
}

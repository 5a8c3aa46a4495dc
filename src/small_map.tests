import ./collars { collar, far, may }
import ./helpers { app_in }
import ./herds { app_of, two_groups }

// Returns what's in the middle column of the map, from the north down, at the first change.
fn marks(story: [Text], reach: Reach) -> Text {
  var app = app_in(story), frame = Frame.new((21, 12))
  expect app.jump(:later)
  draw(edit frame, app, reach)
  frame.text()
    .lines()[..11]
    .map(line => line.trim())
    .join("").bytes
    .filter(byte => byte.is_letter())
    .utf8_lossy()
}

test "a parting is marked between where its sides went" {
  expect marks(["ccccbaaa", "ccccbaaa", "ccccdeff", "ccccdeff"], each(Reach.all)) == "BXA"
}

test "a reunion is marked between where its sides came from" {
  expect marks(["aaabcccc", "aaabcccc", "fffdcccc", "fffdcccc"], each(Reach.all)) == "BXA"
}

test "a wild report isn't part of the land" {
  land = app_in(["aaaazaaaa", "zaaaaaaaz"]).land
  expect Set.of(land.spots.map(spot => spot.1.bits())).size == 1
}

// Three animals are at home, and two are far. The walkers set out from home to join those two.
fn walkers_app(departures: [Int], pace: Int) -> App {
  var reports = two_groups()
  for at, leaves in departures {
    reports["Walker{at}"] = collar(1, hour => ((hour - leaves) * pace).clamp(0, far))
  }

  app_of(reports)
}

test "animals that follow each other are marked where the last one left, and the first arrived" {
  app = walkers_app([may(5, 4), may(5, 9)], pace: 1112)
  found = app.braid.changes.map(
    change => (change.kind, change.hour, place_of(app, change).degrees().0.to_fixed(3))
  )
  expect found == [(:parting, may(5, 10), "69.010"), (:reunion, may(5, 12), "69.080")]
}

test "X is never far from the group that animals leave or join, however they're strung out" (
  waits: [u8; 2],
  speed: u8,
) {
  (first, pace) = (may(3, 0) + waits[0] % 24, 100 + Int(speed) * 4)
  app = walkers_app([first, first + waits[1] % 48], pace)
  for change in app.braid.changes {
    positions = app.season.positions[change.hour]
    place = place_of(app, change)
    expect change.sides[1].any(mover => positions[mover].point() == place)

    // It takes an hour's walk to get clear of the chosen distance.
    expect change.sides[0].any(other => geo.are_near(place, positions[other].point(), 1010 + pace))
  }
}

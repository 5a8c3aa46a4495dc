import ./app { App }
import ./collars { collar, far, may }
import ./herds { app_of, two_groups }

test "a parting and a reunion list who was on each side" {
  expect between([0, 0, 0], [1, 2, 2], 5)
    == [Change { hour: 5, kind: :parting, sides: [[1, 2], [0]] }]
  expect between([1, 2, 2], [0, 0, 0], 5)
    == [Change { hour: 5, kind: :reunion, sides: [[1, 2], [0]] }]
}

test "falling silent isn't a parting, and being heard again isn't a reunion" {
  expect between([0, 0, 0, none], [0, none, none, 0], 1) == []
}

test "an animal that goes straight to another group makes one of each" {
  expect between([0, 0, 2], [0, 2, 2], 1).map(change => change.kind) == [:parting, :reunion]
}

type Label = Size where it < 3

test "two collars are on different sides exactly when they part or meet" (
  collars: List<(Label?, Label?)>,
) {
  before: Groups = collars.map(own => own.0.map(label => Size(label)))
  now: Groups = collars.map(own => own.1.map(label => Size(label)))
  found = between(before, now, 1)

  for a in 0..collars.size {
    for b in 0..a {
      kinds = found
        .filter(change => change.involves(a) and change.involves(b))
        .filter(change => not change.sides.any(side => side.has(a) and side.has(b)))
        .map(change => change.kind)
      is_heard = [before[a], before[b], now[a], now[b]].all(group => group is not none)
      expect kinds == match (is_heard, before[a] == before[b], now[a] == now[b]) {
        (true, true, false) => [Kind.parting]
        (true, false, true) => [Kind.reunion]
        else => []
      }
    }
  }
}

// Three animals are at home, and two are far. The walkers set out from home to join those two.
fn walkers_app(departures: [Int], pace: Int) -> App {
  var reports = two_groups()
  for at, leaves in departures {
    reports["Walker{at}"] = collar(1, hour => ((hour - leaves) * pace).clamp(0, far))
  }

  app_of(reports)
}

test "animals that follow each other are marked where the last one left, and the first arrived" {
  app = walkers_app([may(5, 4), may(5, 9)], pace: 1112)
  found = app.braid.changes.map(
    change => (change.kind, change.hour, change.place(app.season).degrees().0.to_fixed(3))
  )
  expect found == [(:parting, may(5, 10), "69.010"), (:reunion, may(5, 12), "69.080")]
}

test "X is never far from the group that animals leave or join, however they're strung out" (
  waits: [u8; 2],
  speed: u8,
) {
  (first, pace) = (may(3, 0) + waits[0] % 24, 100 + Int(speed) * 4)
  app = walkers_app([first, first + waits[1] % 48], pace)
  for change in app.braid.changes {
    positions = app.season.positions[change.hour]
    place = change.place(app.season)
    expect change.sides[1].any(mover => positions[mover].point() == place)

    // It takes an hour's walk to get clear of the chosen distance.
    expect change.sides[0].any(other => geo.are_near(place, positions[other].point(), 1010 + pace))
  }
}

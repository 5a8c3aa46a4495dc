test "a parting and a reunion list who was on each side" {
  expect between([0, 0, 0], [1, 2, 2], 5)
    == [Change { hour: 5, kind: :parting, sides: [[1, 2], [0]] }]
  expect between([1, 2, 2], [0, 0, 0], 5)
    == [Change { hour: 5, kind: :reunion, sides: [[1, 2], [0]] }]
}

test "falling silent isn't a parting, and being heard again isn't a reunion" {
  expect between([0, 0, 0, none], [0, none, none, 0], 1) == []
}

test "an animal that goes straight to another group makes one of each" {
  expect between([0, 0, 2], [0, 2, 2], 1).map(change => change.kind) == [:parting, :reunion]
}

type Label = Size where it < 3

test "two collars are on different sides exactly when they part or meet" (
  collars: List<(Label?, Label?)>,
) {
  before: Groups = collars.map(collar => collar.0.map(label => Size(label)))
  now: Groups = collars.map(collar => collar.1.map(label => Size(label)))
  found = between(before, now, 1)

  for a in 0..collars.size {
    for b in 0..a {
      kinds = found
        .filter(change => change.involves(a) and change.involves(b))
        .filter(change => not change.sides.any(side => side.has(a) and side.has(b)))
        .map(change => change.kind)
      is_heard = [before[a], before[b], now[a], now[b]].all(group => group is not none)
      expect kinds == match (is_heard, before[a] == before[b], now[a] == now[b]) {
        (true, true, false) => [Kind.parting]
        (true, false, true) => [Kind.reunion]
        else => []
      }
    }
  }
}

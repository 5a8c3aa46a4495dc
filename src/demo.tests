import ./braid { Braid }
import ./changes { Kind }
import ./season { Season }
import ./sightings { Sightings }

test "the outings are found, and the stroll, the wild reports and the dead collars add nothing" {
  season = Season.new(reports())
  found = Braid.new(Sightings.new(season.positions, collar_count, 1000, 12), 12).changes
  outings = Outing.all.filter(outing => outing is not :short_stroll)
  expect found.size == outings.size * 2

  for outing in outings {
    for (kind, day) in [(Kind.parting, outing.day), (Kind.reunion, outing.day + outing.length)] {
      change = found.first_where(
        change => change.kind == kind and (F64(change.hour) - day * 24.0).abs() <= 6.0
      ) else panic("{outing} has no {kind}")

      // A collar is silent from its last report, which can be three hours before it dies.
      expected = List
        .filled_by(outing.end - outing.first, at => outing.first + at)
        .filter(animal => not is_collar_down(animal, day + 0.125))
        .map(animal => name_of(animal))
      expect change.sides.any(
        side => side.map(collar => season.names[collar]).sorted() == expected.sorted()
      )
    }
  }
}

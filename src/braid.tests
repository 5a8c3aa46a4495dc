import ./helpers { Script, report, sightings_in, story_of }
import ./reports { Reports }
import ./season { Season }

fn braid_of(story: [Text]) -> Braid { Braid.new(sightings_in(story, 2), 2) }

fn outlines(braid: Braid) -> List<(Size, List<Size>)> {
  braid.bands.all.map(band => (band.first, band.sizes))
}

test "the larger side of a parting carries on the band" {
  braid = braid_of(["aaabbbaaa", "aaaaaaaaa", "aaaaaaaaa"])
  expect outlines(braid) == [(0, [3, 3, 3, 2, 2, 2, 3, 3, 3]), (3, [1, 1, 1])]
  expect braid.bands.all.map(band => band.letter) == [0, none]
  expect braid.bands.flows.map(flow => (flow.hour, flow.from, flow.to)) == [(3, 0, 1), (6, 1, 0)]
}

test "silence thins a band, and nothing flows from it" {
  braid = braid_of(["aa..aa", "aaa.aa", "aaa..a"])
  expect outlines(braid) == [(0, [3, 3, 2, 0, 2, 3])]
  expect braid.bands.flows.is_empty() and braid.changes.is_empty()
}

test "bands, flows and changes tell the same story as the groups" (script: Script) {
  braid = braid_of(story_of(script))
  for hour, groups in braid.groups {
    bands = List.filled_by(groups.size, collar => braid.bands.of_collar(collar, hour))
    for a in 0..groups.size {
      expect (bands[a] is none) == (groups[a] is none)
      for b in 0..a { expect (bands[a] == bands[b]) == (groups[a] == groups[b]) }
    }

    var letters = List<Size>()
    for id, band in braid.bands.all {
      size = band.sizes.get(hour - band.first) else 0
      expect size == bands.count(each => each == id)
      if size > 1 {
        letters.push(band.letter else panic("a group has no letter"))
      }
    }

    expect Set.of(letters).size == letters.size
    if hour == 0 { continue }

    movers = List.filled_by(groups.size, collar => collar).filter(collar => {
      braid.bands.of_collar(collar, hour - 1) is some(was)
        and bands[collar] is some(now)
        and was != now
    })

    expect movers.size
      == braid.bands.flows.filter(flow => flow.hour == hour).sum(flow => flow.count)
    expect movers.all(
      collar => braid.changes.any(change => change.hour == hour and change.involves(collar))
    )
  }
}

// This works from the story's own letters, and shares nothing with the code.
test "an animal is shown leaving by itself only if it reported from elsewhere" (script: Script) {
  story = story_of(script)
  found = braid_of(story).changes
  for change in found {
    if change.kind is not :parting { continue }
    for side in change.sides {
      [collar] = side else continue
      own = story[collar][change.hour..].cut('.').0
      reported = List.filled_by(own.size, at => at).filter(at => own[at] is 'a'..='z')

      // If it goes straight to other animals, its stay with them may have begun before it left.
      if found.any(
        other => other.kind is :reunion and other.hour == change.hour and other.involves(collar)
      ) {
        expect reported.size >= 1
      } else {
        expect reported.size >= 2 and reported[reported.size - 1] - reported[0] >= 2
      }
    }
  }
}

// Two collars report once a day, half a day apart. `meters` says where each is at each half day.
fn daily_changes(meters: fn(Int, Int) -> Int) -> Size {
  season = Season.new(Map.of([0, 1], collar => {
    (
      "{collar}",
      List.filled_by(12, day => report(24h * day + 12h * collar, meters(collar, day * 2 + collar))),
    )
  }))

  Braid.new(Sightings.new(season.positions, 2, 1000, 12), 12).changes.size
}

test "collars that report at different times of day don't part because their herd moves in fits" {
  // From the third day, the herd walks 8 km each morning and rests each evening.
  expect daily_changes((_, half_days) => max(half_days - 5, 0) / 2 * 8000) == 0
}

test "such collars do part when one is left behind" {
  expect daily_changes((collar, half_days) => collar * max(half_days - 5, 0) / 2 * 8000) == 1
}

test "a herd on the move never parts, whenever its collars report or fail" (
  collars: [(u8, u8, List<(u8, u8)>); 4],
) {
  var reports: Reports = Map.of_pairs([("first", List.filled(1, report(0h, 0)))])
  for at, (every_hours, offset, outages) in collars {
    edit own = reports.get_or_insert("{at}", [])
    for hour in 0..200 by 1 + Int(every_hours % 6) {
      minute = hour * 60 + Int(offset)
      is_down = outages.any(((from, length)) => from <= hour < Int(from) + length % 64)
      if not is_down { own.push(report(1m * minute, minute * 15 + at * 20)) }
    }
  }

  season = Season.new(reports)
  found = Braid.new(Sightings.new(season.positions, reports.size, 1000, 2), 2).changes
  expect found.all(change => change.kind is not :parting)
}

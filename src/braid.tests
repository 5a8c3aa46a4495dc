import ./helpers { Script, sightings_in, story_of }

fn braid_of(story: [Text]) -> Braid { Braid.new(sightings_in(story), 2) }

fn outlines(braid: Braid) -> List<(Size, List<Size>)> {
  braid.bands.all.map(band => (band.first, band.sizes))
}

test "the larger side of a parting carries on the band" {
  braid = braid_of(["aaabbbaaa", "aaaaaaaaa", "aaaaaaaaa"])
  expect outlines(braid) == [(0, [3, 3, 3, 2, 2, 2, 3, 3, 3]), (3, [1, 1, 1])]
  expect braid.bands.all.map(band => band.letter) == [0, none]
  expect braid.bands.flows.map(flow => (flow.hour, flow.from, flow.to)) == [(3, 0, 1), (6, 1, 0)]
}

test "silence thins a band, and nothing flows from it" {
  braid = braid_of(["aa..aa", "aaa.aa", "aaa..a"])
  expect outlines(braid) == [(0, [3, 3, 2, 0, 2, 3])]
  expect braid.bands.flows.is_empty() and braid.changes.is_empty()
}

test "bands, flows and changes tell the same story as the groups" (script: Script) {
  braid = braid_of(story_of(script))
  for hour, groups in braid.groups {
    bands = List.filled_by(groups.size, collar => braid.bands.of_collar(collar, hour))
    for a in 0..groups.size {
      expect (bands[a] is none) == (groups[a] is none)
      for b in 0..a { expect (bands[a] == bands[b]) == (groups[a] == groups[b]) }
    }

    var letters = List<Size>()
    for id, band in braid.bands.all {
      size = band.sizes.get(hour - band.first) else 0
      expect size == bands.count(each => each == id)
      if size > 1 {
        letters.push(band.letter else panic("a group has no letter"))
      }
    }

    expect Set.of(letters).size == letters.size
    if hour == 0 { continue }

    movers = List.filled_by(groups.size, collar => collar).filter(collar => {
      braid.bands.of_collar(collar, hour - 1) is some(was)
        and bands[collar] is some(now)
        and was != now
    })

    expect movers.size
      == braid.bands.flows.filter(flow => flow.hour == hour).sum(flow => flow.count)
    expect movers.all(
      collar => braid.changes.any(change => change.hour == hour and change.involves(collar))
    )
  }
}

// This works from the story's own letters, and shares nothing with the code.
test "an animal is shown leaving by itself only if it reported from elsewhere" (script: Script) {
  story = story_of(script)
  for change in braid_of(story).changes {
    if change.kind is not :parting { continue }
    for side in change.sides {
      [collar] = side else continue
      own = story[collar][change.hour..].cut('.').0
      reported = List.filled_by(own.size, at => at).filter(at => own[at] is 'a'..='z')
      expect reported.size >= 2 and reported[reported.size - 1] - reported[0] >= 2
    }
  }
}

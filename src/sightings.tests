import ./helpers { north, sightings_in }

// Takes each collar's meters north at each hour. Returns a letter for its cluster, or a dot.
fn clusters(hours: [List<Int?>]) -> List<Text> {
  positions = hours.map(hour => hour.map(meters => {
    if meters is some(found) { Position.reported(north(found)) } else { :silent }
  }))

  Sightings.new(positions, hours[0].size, 1000, 3).hours.map(hour => {
    var labels = List<Size>(), text = ""
    for sighting in hour {
      if sighting.cluster() is some(label) {
        labels.push_unique(label)
        text.push_char(Char('a' + u8(labels.find(label) else 0)))
      } else {
        text.add(".")
      }
    }

    text
  })
}

test "a cluster is a chain of animals that are near each other" {
  expect clusters([[0, 1980, 990, 2990, none]]) == ["aaab."]
}

test "a link that falls silent still holds its chain, even on the move" {
  expect clusters([[0, 900, 1800], [0, none, 1800], [5000, none, 6800]]) == ["aaa", "a.a", "a.a"]
}

test "animals that walk away from a silent link are apart, and it's forgotten" {
  expect clusters([[0, 900, 1800], [0, none, 4000], [0, none, 1800]]) == ["aaa", "a.b", "a.b"]
}

test "a dead collar doesn't join animals that pass on each side of it" {
  expect clusters([[0, 900, 5000], [0, none, 5000], [0, none, 1800]]) == ["aab", "a.b", "a.b"]
}

test "silence never breaks up animals that keep their places" (animals: List<(u8, u8)>, pace: u8) {
  // The spacing keeps every distance well clear of the limit.
  found = clusters(List.filled_by(5, hour => animals.map(((place, last_hour)) => {
    if hour <= last_hour % 5 { Int(place % 12) * 700 + Int(pace) * 10 * hour } else { none }
  })))

  for hour in found {
    for a in 0..animals.size {
      for b in 0..a {
        if hour[a] == '.' or hour[b] == '.' { continue }
        expect (hour[a] == hour[b]) == (found[0][a] == found[0][b])
      }
    }
  }
}

test "two estimates that are near are in one cluster while their herd is elsewhere" {
  hour = sightings_in(["abba", "aAAa", "aAAa"]).hours[1]
  expect hour[1].cluster() == hour[2].cluster()
}

test "animals on a line are in one cluster exactly when no wide space lies between them" (
  places: List<u8>,
) {
  // The spacing keeps every distance well clear of the limit.
  meters = places.map(place => Int(place % 20) * 300).sorted()
  found = clusters([meters.map(place => some(place))])[0]
  for a in 0..meters.size {
    var is_linked = true
    for b in reverse 0..a {
      is_linked = is_linked and meters[b + 1] - meters[b] < 1000
      expect (found[a] == found[b]) == is_linked
    }
  }
}

test "two animals have just met only in their first hour together, after a parting or a silence" {
  seen = sightings_in(["aaaaaaa", "bbaa.aa"])
  expect [1, 2, 3, 4, 5, 6].filter(hour => seen.have_just_met(0, 1, hour)) == [2, 5]
}

import random

// A story has a line for each collar, and a character for each hour: its group, or a dot if silent.
fn groups_in(story: [Text]) -> List<Groups> {
  List.filled_by(story[0].size, hour => story.map(line => if line[hour] == '.' {
    none
  } else {
    Size(line[hour])
  }))
}

// Returns who turns up at the story's last hour.
fn last_in(story: [Text]) -> List<List<Size>> {
  all(groups_in(story), story.size)
    .filter(found => found.hour == story[0].size - 1)
    .map(found => found.collars)
}

test "it has turned up unless its group holds more old companions than any other" {
  expect last_in(["a.a", "aaa", "aaa", "abb"]) == []
  expect last_in(["a.b", "aaa", "aaa", "abb"]) == [[0]]
  expect last_in([each("a.a", "a.b"), "aaa", "abb"]) == [[0]]
}

test "each lone animal is a group of its own" {
  expect last_in(["a.a", "aaa", "aaa", "abb", "acc", "add"]) == []
  expect last_in(["a.b", "aaa"]) == [[0]]
}

test "a companion goes by the last time that neither was silent" {
  expect last_in(["aaa.a", "a..bb"]) == [[0]]
  expect last_in(["aaa.a", "ab.bb"]) == []
  expect last_in(["a.b", "aa."]) == []
}

test "with no old companions, it has to be with an animal that it was last apart from" {
  expect last_in(["b.a", "aaa"]) == [[0]]
  expect last_in(["b.a", "a.a"]) == [[0, 1]]
  expect last_in(["b.c", "aaa"]) == []
  expect last_in(["b.a", ".aa"]) == []
}

test "companions that are heard again with it are left out, but not those heard again elsewhere" {
  expect last_in(["a.b", "a.b", "a.b", "aaa"]) == [[0, 1, 2]]
  expect last_in(["a.b", "a.b"]) == []
  expect last_in(["a.c", "a.b", "a.c", "a.b", "a.b"]) == [[0, 2], [1, 3, 4]]
}

test "a collar that's first heard, or stays silent, has no turn-up" {
  expect all(groups_in(["..a", "a..", "...", "aab"]), 4) == []
}

// This writes each pair's standing at every hour, and shares nothing with the code.
fn model(hours: [Groups], count: Size) -> List<TurnUp> {
  var found = List<TurnUp>(), was_together = Map<(Int, Int), Bool>()
  var last_heard = Map<Size, Size>(), absences = Map<Size, Absence>()
  collars = List.filled_by(count, collar => Size(collar))
  for hour, now in hours {
    heard = collars.filter(a => now[a] is not none)
    back = heard.filter(a => last_heard.has(a) and hours[hour - 1][a] is none)
    turned_up = back.filter(a => {
      companions = heard.filter(
        b => was_together.get((a, b)) == true and not (back.has(b) and now[b] == now[a])
      )
      companies = companions
        .filter(b => companions.first_where(each => now[each] == now[b]) == b)
        .map(b => Company { first: b, count: companions.count(each => now[each] == now[b]) })
      absences[a] = Absence {
        last_heard: last_heard.get(a) else panic("it's back"),
        companies: companies.sorted_by(company => -company.count),
      }

      held = heard.map(b => companions.count(each => now[each] == now[b]))
      own = companions.count(each => now[each] == now[a])
      if companions.is_empty() {
        heard.any(b => now[b] == now[a] and was_together.get((a, b)) == false)
      } else {
        not List
          .filled_by(heard.size, at => at)
          .all(at => now[heard[at]] == now[a] or own > held[at])
      }
    })

    for a in turned_up {
      shared = turned_up.filter(b => now[b] == now[a])
      if shared[0] != a { continue }
      own = shared.map(b => absences.get(b) else panic("it's back"))
      found.push(TurnUp { hour, collars: shared, absences: own })
    }

    for a in heard {
      last_heard[a] = hour
      for b in heard { was_together[(a, b)] = now[a] == now[b] }
    }
  }

  found
}

test "the turn-ups are a model's, for any groups" (seed: u64) {
  var rng = random.new(seed)
  (count, places) = (1 + rng.below(8), 1 + rng.below(4))
  hours: List<Groups> = List.filled_by(20, _ => List.filled_by(count, _ => if rng.chance(0.4) {
    none
  } else {
    Size(rng.below(places))
  }))

  expect all(hours, count) == model(hours, count)
}

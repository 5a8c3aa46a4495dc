import random

// Each hour has a character for each collar: its group, or a dot if it's silent.
fn compared(earlier: Str, later: Str) -> Comparison? {
  between(groups_in(earlier), groups_in(later))
}

fn groups_in(hour: Str) -> Groups {
  hour.bytes.map(mark => if mark == '.' { none } else { Size(mark) })
}

test "the herd is the largest group, and then the one with the most of its animals" {
  expect compared("baaa", "aaab") == Comparison { left: [3], joined: [0], stayed: [1, 2] }
  expect compared("aaabb", "baabb") == Comparison { left: [0], stayed: [1, 2] }
}

test "a tie at the earlier hour goes to the first name" {
  expect compared("cbaab", "cbaab") == Comparison { stayed: [1, 4] }
}

test "a tie at the later hour goes to the first of the herd's animals, and not to another name" {
  expect compared("baaaa", "bccbb") == Comparison { left: [3, 4], stayed: [1, 2] }
  expect compared("aaaaa", "cbaab") == Comparison { left: [0, 2, 3], stayed: [1, 4] }
}

test "a lone animal is a group at the later hour, but no herd at the earlier" {
  expect compared("aab", "abb") == Comparison { left: [1], stayed: [0] }
  expect compared(each("abc", "a..", "..."), "aaa") is none
  expect compared("", "") is none
}

test "a silent collar hasn't left, and silent collars aren't a group" {
  expect compared("aaaaa", "...ab") == Comparison { left: [4], stayed: [3], silent: [0, 1, 2] }
  expect compared("...aa", "...aa") == Comparison { stayed: [3, 4] }
}

test "nobody has joined a herd that's all silent" {
  expect compared("bcaa", "bb..") == Comparison { silent: [2, 3] }
}

test "a collar that was silent is present or elsewhere, if it's heard at the later hour" {
  expect compared("..aa.", "abaa.") == Comparison { stayed: [2, 3], present: [0], elsewhere: [1] }
}

// This ranks whole groups, as README.md does, and shares nothing with the code.
fn model(earlier: Groups, later: Groups) -> Comparison? {
  before = try parts_of(earlier).min_by(part => (-part.size, part[0]))
  if before.size == 1 { return none }

  after = parts_of(later).filter(part => part.any(collar => before.has(collar))).min_by(part => {
    held = part.filter(collar => before.has(collar))
    (-held.size, held[0])
  }) else []

  var found = Comparison {}
  for collar, group in later {
    match (before.has(collar), after.has(collar)) {
      (true, true) => found.stayed.push(collar)
      (true, false) if group is none => found.silent.push(collar)
      (true, false) => found.left.push(collar)
      (false, true) if earlier[collar] is none => found.present.push(collar)
      (false, false) if earlier[collar] is none and group is not none =>
        found.elsewhere.push(collar)
      (false, true) => found.joined.push(collar)
      (false, false) => {}
    }
  }

  found
}

fn parts_of(groups: Groups) -> List<List<Size>> {
  var parts = Map<Size, List<Size>>()
  for collar, group in groups {
    if group is some(label) { parts.get_or_insert(label, []).push(collar) }
  }

  parts.values()
}

test "the comparison is a model's, for any groups" (seed: u64) {
  var rng = random.new(seed)
  (count, places) = (1 + rng.below(10), 1 + rng.below(5))
  hours: List<Groups> = List.filled_by(10, _ => List.filled_by(count, _ => if rng.chance(0.3) {
    none
  } else {
    Size(rng.below(places))
  }))

  for earlier in hours {
    for later in hours { expect between(earlier, later) == model(earlier, later) }
  }
}

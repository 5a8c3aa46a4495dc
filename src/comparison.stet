// Compares the herd at two hours. Collars are numbered in order of name, which settles the ties.
import ./grouping { Groups, all_collars, are_together }

// `silent` has those of the herd that aren't heard at the later hour, so may not have left.
// `present` and `elsewhere` have those that are only heard at the later hour, so may not have
// moved.
pub data Comparison {
  left: List<Size> = [],
  joined: List<Size> = [],
  stayed: List<Size> = [],
  silent: List<Size> = [],
  present: List<Size> = [],
  elsewhere: List<Size> = [],
}

spec fn Comparison.times_named(self, collar: Size) -> Int {
  @left.count(each => each == collar)
    + @joined.count(each => each == collar)
    + @stayed.count(each => each == collar)
    + @silent.count(each => each == collar)
    + @present.count(each => each == collar)
    + @elsewhere.count(each => each == collar)
}

spec fn Comparison.is_below(self, count: Size) -> Bool {
  (every collar in @left { collar < count })
    and (every collar in @joined { collar < count })
    and (every collar in @stayed { collar < count })
    and (every collar in @silent { collar < count })
    and (every collar in @present { collar < count })
    and every collar in @elsewhere { collar < count }
}

// The collar is in just the part that it should be.
spec fn Comparison.places(
  self,
  collar: Size,
  herd: [Size],
  later_herd: [Size],
  earlier: Groups,
  later: Groups,
) -> Bool {
  (was_in, is_in, is_silent) = (herd.has(collar), later_herd.has(collar), later[collar] is none)
  was_silent = earlier[collar] is none
  @left.has(collar) == (was_in and not is_in and not is_silent)
    and @joined.has(collar) == (is_in and not was_in and not was_silent)
    and @stayed.has(collar) == (was_in and is_in)
    and @silent.has(collar) == (was_in and is_silent)
    and @present.has(collar) == (was_silent and is_in)
    and @elsewhere.has(collar) == (was_silent and not is_in and not is_silent)
}

spec fn share_group(groups: Groups, a: Size, b: Size) -> Bool {
  a < groups.size and b < groups.size and groups[a] is not none and groups[a] == groups[b]
}

// Returns how many of `animals` are in this collar's group.
spec fn held(groups: Groups, animals: [Size], collar: Size) -> Int {
  animals.count(animal => share_group(groups, collar, animal))
}

// No group holds more of `animals` than this one's, and none that holds as many has an earlier one.
spec fn is_first_with_most(groups: Groups, animals: [Size], first: Size) -> Bool {
  most = held(groups, animals, first)
  every other in animals {
    held(groups, animals, other) < most or (held(groups, animals, other) == most and first <= other)
  }
}

spec fn is_group_with_most(groups: Groups, animals: [Size], found: [Size]) -> Bool {
  any first in animals {
    is_first_with_most(groups, animals, first)
      and every collar in 0..groups.size { found.has(collar) == share_group(groups, first, collar) }
  }
}

spec fn are_in_order(collars: [Size]) -> Bool {
  every later in 0..collars.size {
    every earlier in 0..later { collars[earlier] < collars[later] }
  }
}

// Returns the group or the lone animal that has the most of `animals`, or nobody if they're all
// silent. A tie goes to the one with the first of them.
fn group_with_most(groups: Groups, animals: [Size]) -> List<Size> {
  proved require are_in_order(animals), every animal in animals { animal < groups.size }
  claim are_in_order(result) and every collar in result { collar < groups.size }
  claim result.is_empty() == every animal in animals { groups[animal] is none }
  claim animals.is_empty() or is_group_with_most(groups, animals, result)

  counts = animals.map(animal => animals.count(other => are_together(groups, animal, other)))
  prove every at, animal in animals { counts[at] == held(groups, animals, animal) }
  best = counts.find_max_by(count => count) else return []
  first = animals[best]

  found = all_collars(groups.size).filter(collar => are_together(groups, first, collar))
  prove every collar in 0..groups.size { found.has(collar) == share_group(groups, first, collar) }
  found
}

proof fn a_pair_makes_a_herd(groups: Groups, all: [Size], herd: [Size], a: Size, b: Size) {
  require all.size == groups.size, every at, collar in all { collar == at }
  require is_group_with_most(groups, all, herd), a < b, share_group(groups, a, b)
  claim herd.size >= 2

  prove all[a] == a and all[b] == b

  prove every first in all {
    if held(groups, all, first) >= 2 {
      any other in all { other != first and share_group(groups, first, other) }
    }
  }
}

// Returns none if there's no herd at the earlier hour.
pub fn between(earlier: Groups, later: Groups) -> Comparison? {
  require earlier.size == later.size
  claim (result is not none) == any b in 0..earlier.size {
    any a in 0..b { share_group(earlier, a, b) }
  }

  claim if result is some(found) {
    herd = group_with_most(earlier, all_collars(earlier.size))
    later_herd = group_with_most(later, herd)
    every collar in 0..later.size { found.places(collar, herd, later_herd, earlier, later) }
  }

  claim if result is some(found) {
    every collar: Size { found.times_named(collar) <= 1 }
  }

  // An animal has only left if it's heard, and is apart from one that it was with, who has stayed.
  claim if result is some(found) {
    every gone in found.left {
      gone < later.size
        and later[gone] is not none
        and not found.stayed.is_empty()
        and every kept in found.stayed {
          share_group(earlier, gone, kept) and not share_group(later, gone, kept)
        }
    }
  }

  // An animal has only joined if it was heard outside the herd.
  claim if result is some(found) {
    herd = group_with_most(earlier, all_collars(earlier.size))
    every come in found.joined {
      come < earlier.size and earlier[come] is not none and not herd.has(come)
    }
  }

  // No collar that has been heard again is left out.
  claim if result is some(found) {
    every collar in 0..later.size {
      if earlier[collar] is none and later[collar] is not none { found.times_named(collar) >= 1 }
    }
  }

  herd = group_with_most(earlier, all_collars(earlier.size))
  prove every b in 0..earlier.size {
    every a in 0..b {
      if share_group(earlier, a, b) { herd.size >= 2 }
    }
  } by {
    a_pair_makes_a_herd(earlier, all_collars(earlier.size), herd, a, b)
  }

  if herd.size < 2 { return none }
  prove herd[0] < herd[1] and share_group(earlier, herd[0], herd[1]) by {
    prove herd.has(herd[0]) and herd.has(herd[1])
  }

  later_herd = group_with_most(later, herd)
  prove if not later_herd.is_empty() {
    any first in herd { later_herd.has(first) }
  }

  found = sorted_out(herd, later_herd, earlier, later)
  prove every gone in found.left {
    gone < later.size and herd.has(gone) and not later_herd.has(gone)
  }

  prove every kept in found.stayed {
    kept < later.size and herd.has(kept) and later_herd.has(kept)
  }

  found
}

fn sorted_out(herd: [Size], later_herd: [Size], earlier: Groups, later: Groups) -> Comparison {
  proved require earlier.size == later.size
  proved require every collar in herd { collar < earlier.size and earlier[collar] is not none }
  proved require every collar in later_herd { collar < later.size and later[collar] is not none }
  claim every collar: Size { result.times_named(collar) <= 1 }
  claim result.is_below(later.size)
  claim every collar in 0..later.size { result.places(collar, herd, later_herd, earlier, later) }

  var found = Comparison {}
  for collar in 0..later.size {
    invariant every each: Size {
      found.times_named(each) <= if each < collar { 1 } else { 0 }
    }

    invariant found.is_below(collar)
    invariant every done in 0..collar { found.places(done, herd, later_herd, earlier, later) }

    is_in = later_herd.has(collar)
    if herd.has(collar) {
      if is_in {
        found.stayed.push(collar)
      } else if later[collar] is none {
        found.silent.push(collar)
      } else {
        found.left.push(collar)
      }
    } else if earlier[collar] is not none {
      if is_in { found.joined.push(collar) }
    } else if is_in {
      found.present.push(collar)
    } else if later[collar] is not none {
      found.elsewhere.push(collar)
    }
  }

  found
}

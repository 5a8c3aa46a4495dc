// Compares the herd at two hours. Collars are numbered in order of name, which settles the ties.
import ./grouping { Groups, are_together }

// `silent` has those of the herd that aren't heard at the later hour, so may not have left.
pub data Comparison {
  left: List<Size> = [],
  joined: List<Size> = [],
  stayed: List<Size> = [],
  silent: List<Size> = [],
}

fn all_collars(groups: Groups) -> List<Size> { List.filled_by(groups.size, collar => Size(collar)) }

// Returns the group or the lone animal that has the most of `animals`, or nobody if they're all
// silent. A tie goes to the one with the first of them.
fn group_with_most(groups: Groups, animals: [Size]) -> List<Size> {
  counts = animals.map(animal => animals.count(other => are_together(groups, animal, other)))
  first = counts.find_max_by(count => count) else return []
  all_collars(groups).filter(collar => are_together(groups, animals[first], collar))
}

// Returns none if there's no herd at the earlier hour.
pub fn between(earlier: Groups, later: Groups) -> Comparison? {
  require earlier.size == later.size

  before = group_with_most(earlier, all_collars(earlier))
  if before.size < 2 { return none }
  after = group_with_most(later, before)
  Comparison {
    left: before.filter(collar => later[collar] is not none and not after.has(collar)),
    joined: after.filter(collar => not before.has(collar)),
    stayed: before.filter(collar => after.has(collar)),
    silent: before.filter(collar => later[collar] is none),
  }
}

// Lists who is where at one hour.
import ./grouping { Groups }

pub data Roll { groups: List<List<Size>>, alone: List<Size>, silent: List<Size> }

fn members(groups: Groups, label: Size?) -> List<Size> {
  claim every collar in result { collar < groups.size and groups[collar] == label }
  claim every collar in 0..groups.size {
    result.count(each => each == collar) == if groups[collar] == label { 1 } else { 0 }
  }

  var found = List<Size>()
  for collar, group in groups {
    invariant every each in found { each < collar and groups[each] == label }

    if group == label { found.push(collar) }
  }

  found
}

// Returns each label once, with the larger groups first.
fn labels_by_size(groups: Groups) -> List<Size> {
  claim every group in groups {
    if group is some(label) { result.has(label) }
  }

  claim every label in result {
    groups.has(label) and result.count(each => each == label) == 1
  }

  var labels = List<Size>()
  for group in groups {
    if group is some(label) { labels.push_unique(label) }
  }

  labels.sort_by_int(label => -groups.count(group => group == label))
  labels
}

spec fn Roll.times_listed(self, collar: Size) -> Int {
  @groups.sum(group => group.count(each => each == collar))
    + @alone.count(each => each == collar)
    + @silent.count(each => each == collar)
}

pub spec fn is_heard(groups: Groups, collar: Size) -> Bool {
  collar < groups.size and groups[collar] is not none
}

// These are all the collars of one group, or a lone animal's.
pub spec fn is_one_group(groups: Groups, collars: [Size]) -> Bool {
  collars.size > 0 and every a in collars {
    is_heard(groups, a)
      and every b in 0..groups.size { collars.has(b) == grouping.are_together(groups, a, b) }
  }
}

pub fn call(groups: Groups) -> Roll {
  claim every collar in 0..groups.size { result.times_listed(collar) == 1 }
  claim every collar in 0..groups.size { result.silent.has(collar) == (groups[collar] is none) }
  claim every group in result.groups { group.size > 1 and is_one_group(groups, group) }
  claim every collar in result.alone { is_one_group(groups, [collar]) }

  var roll = Roll { groups: [], alone: [], silent: members(groups, none) }
  labels = labels_by_size(groups)
  for done, label in labels {
    invariant every collar in 0..groups.size {
      roll.times_listed(collar)
        == if groups[collar] is some(own) { labels[..done].count(each => each == own) } else { 1 }
    }

    collars = members(groups, label)
    if collars.size == 1 { roll.alone.append(collars) } else { roll.groups.push(collars) }
  }

  roll
}

// Each group and each lone animal is there once.
pub spec fn are_parts(found: [List<Size>], groups: Groups) -> Bool {
  (every part in found { is_one_group(groups, part) }) and every collar in 0..groups.size {
    if is_heard(groups, collar) { found.count(part => part.has(collar)) == 1 }
  }
}

proof fn listed_once_is_in_one_part(found: [List<Size>], collar: Size) {
  spec times = found.sum(part => part.count(each => each == collar))
  claim if times <= 1 { found.count(part => part.has(collar)) == times }

  if found.size > 0 { listed_once_is_in_one_part(found[..found.size - 1], collar) }
}

// Returns the groups and the lone animals alike, the largest first.
pub fn parts(groups: Groups) -> List<List<Size>> {
  claim are_parts(result, groups)

  roll = call(groups)
  spec found = roll.groups + roll.alone.map(collar => [collar])
  prove every collar in 0..groups.size {
    if found.sum(part => part.count(each => each == collar)) == 1 {
      found.count(part => part.has(collar)) == 1
    }
  } by {
    listed_once_is_in_one_part(found, collar)
  }

  prove every collar in 0..groups.size {
    roll.alone.map(lone => [lone]).sum(part => part.count(each => each == collar))
      == roll.alone.count(each => each == collar)
  }

  roll.groups + roll.alone.map(collar => [collar])
}

test "the roll has the groups by size, then those alone and those silent" {
  expect call([7, none, 3, 7, 3, 0, 3])
    == Roll { groups: [[2, 4, 6], [0, 3]], alone: [5], silent: [1] }
}

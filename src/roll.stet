// Lists who is where at one hour.
import ./grouping { Groups }

pub data Roll { groups: List<List<Size>>, alone: List<Size>, silent: List<Size> }

fn members(groups: Groups, label: Size?) -> List<Size> {
  claim every collar in result { collar < groups.size and groups[collar] == label }
  claim every collar in 0..groups.size {
    result.count(each => each == collar) == if groups[collar] == label { 1 } else { 0 }
  }

  var found = List<Size>()
  for collar, group in groups {
    invariant every each in found { each < collar and groups[each] == label }

    if group == label { found.push(collar) }
  }

  found
}

// Returns each label once, with the larger groups first.
fn labels_by_size(groups: Groups) -> List<Size> {
  claim every group in groups {
    if group is some(label) { result.has(label) }
  }

  claim every label in result {
    groups.has(label) and result.count(each => each == label) == 1
  }

  var labels = List<Size>()
  for group in groups {
    if group is some(label) { labels.push_unique(label) }
  }

  labels.sort_by_int(label => -groups.count(group => group == label))
  labels
}

spec fn Roll.times_listed(self, collar: Size) -> Int {
  @groups.sum(group => group.count(each => each == collar))
    + @alone.count(each => each == collar)
    + @silent.count(each => each == collar)
}

pub spec fn is_heard(groups: Groups, collar: Size) -> Bool {
  collar < groups.size and groups[collar] is not none
}

spec fn is_one_group(groups: Groups, collars: [Size]) -> Bool {
  every a in collars {
    a < groups.size
      and every b in collars { b < groups.size and grouping.are_together(groups, a, b) }
  }
}

pub fn call(groups: Groups) -> Roll {
  claim every collar in 0..groups.size { result.times_listed(collar) == 1 }
  claim every collar in 0..groups.size { result.silent.has(collar) == (groups[collar] is none) }
  claim every group in result.groups { is_one_group(groups, group) }
  claim every collar in result.alone { is_heard(groups, collar) }

  var roll = Roll { groups: [], alone: [], silent: members(groups, none) }
  labels = labels_by_size(groups)
  for done, label in labels {
    invariant every collar in 0..groups.size {
      roll.times_listed(collar)
        == if groups[collar] is some(own) { labels[..done].count(each => each == own) } else { 1 }
    }

    collars = members(groups, label)
    if collars.size == 1 { roll.alone.append(collars) } else { roll.groups.push(collars) }
  }

  roll
}

// Returns the groups and the lone animals alike, the largest first.
pub fn parts(groups: Groups) -> List<List<Size>> {
  claim every part in result {
    every collar in part { is_heard(groups, collar) }
  }

  roll = call(groups)
  roll.groups + roll.alone.map(collar => [collar])
}

test "the roll has the groups by size, then those alone and those silent" {
  expect call([7, none, 3, 7, 3, 0, 3])
    == Roll { groups: [[2, 4, 6], [0, 3]], alone: [5], silent: [1] }
}

// Finds the partings and reunions between one hour's groups and the next's.
import ./grouping { Groups }
import ./roll { is_heard }

pub table Kind | title: Str {
  parting      | "Parting"
  reunion      | "Reunion"
}

// `sides` has who went each way, or who came from each, the largest first. `hour` is the first with
// the new groups.
pub data Change { hour: Size, kind: Kind, sides: List<List<Size>> }

// Returns the hour next to the change at which its sides are separate groups.
pub fn Change.hour_apart(self) -> Size {
  match @kind {
    :parting => @hour
    :reunion => @hour - 1
  }
}

// Returns those who left the largest side, or joined it.
pub fn Change.movers(self) -> List<Size> { @sides[1..].flat_map(side => side) }

pub fn Change.involves(self, collar: Size) -> Bool { @sides.any(side => side.has(collar)) }

// There are several sides, and every collar on them is heard both in `whole` and in `parts`.
spec fn is_heard_throughout(sides: [List<Size>], whole: Groups, parts: Groups) -> Bool {
  sides.size > 1 and every side in sides {
    every collar in side { is_heard(whole, collar) and is_heard(parts, collar) }
  }
}

// Returns the sides of each group of `whole` that's divided in `parts`. A collar that's silent in
// either is on no side, so it can't be what divides a group.
fn divisions(whole: Groups, parts: Groups) -> List<List<List<Size>>> {
  require whole.size == parts.size
  claim every sides in result { is_heard_throughout(sides, whole, parts) }

  var found = List<List<List<Size>>>()
  for group in roll.call(whole).groups {
    invariant every sides in found { is_heard_throughout(sides, whole, parts) }

    label = whole[group[0]] else panic("the collars in a group are heard")
    within = List.filled_by(whole.size, collar => if whole[collar] == label {
      parts[collar]
    } else {
      none
    })

    sides = roll.parts(within)
    if sides.size > 1 { found.push(sides) }
  }

  found
}

// A reunion is a parting with time run backward.
fn between(before: Groups, now: Groups, hour: Size) -> List<Change> {
  require before.size == now.size
  claim every change in result {
    change.hour == hour and is_heard_throughout(change.sides, before, now)
  }

  divisions(before, now).map(sides => Change { hour, kind: :parting, sides })
    + divisions(now, before).map(sides => Change { hour, kind: :reunion, sides })
}

pub fn all(hours: [Groups]) -> List<Change> {
  claim every change in result {
    1 <= change.hour < hours.size
      and is_heard_throughout(change.sides, hours[change.hour - 1], hours[change.hour])
  }

  var found = List<Change>()
  for hour in 1..hours.size { found.append(between(hours[hour - 1], hours[hour], hour)) }
  found
}

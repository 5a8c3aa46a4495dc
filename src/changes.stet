// Finds the partings and reunions between one hour's groups and the next's.
import ./geo { Point }
import ./grouping { Groups }
import ./roll { is_heard }
import ./season { Season }

pub type Kind = parting | reunion

// `sides` has who went each way, or who came from each, the largest first. `hour` is the first with
// the new groups.
pub data Change { hour: Size, kind: Kind, sides: List<List<Size>> }

// Returns the hour next to the change at which its sides are separate groups.
pub fn Change.hour_apart(self) -> Size {
  match @kind {
    :parting => @hour
    :reunion => @hour - 1
  }
}

// Returns those who left the largest side, or joined it.
pub fn Change.movers(self) -> List<Size> { @sides[1..].flat_map(side => side) }

pub fn Change.involves(self, collar: Size) -> Bool { @sides.any(side => side.has(collar)) }

// It happened where the last of the second largest side left the largest, or the first reached it.
pub fn Change.place(self, season: Season) -> Point {
  claim geo.is_nearest(
    result,
    season.points_of(@sides[1], @hour),
    season.points_of(@sides[0], @hour),
  )

  geo.nearest(season.points_of(@sides[1], @hour), season.points_of(@sides[0], @hour))
}

// The two are in one group in `whole`, and are heard in different ones in `parts`.
spec fn are_divided(whole: Groups, parts: Groups, a: Size, b: Size) -> Bool {
  is_heard(parts, a)
    and is_heard(parts, b)
    and is_heard(whole, a)
    and is_heard(whole, b)
    and whole[a] == whole[b]
    and parts[a] != parts[b]
}

// There are several sides, and every collar on them is heard both in `whole` and in `parts`.
// They're all from one group of `whole`, and each side has just those who share a group in `parts`.
spec fn are_sides(sides: [List<Size>], whole: Groups, parts: Groups) -> Bool {
  opaque
  sides.size > 1 and every at, side in sides {
    side.size > 0 and every a in side {
      is_heard(whole, a)
        and is_heard(parts, a)
        and parts.size == whole.size
        and (every b in 0..whole.size {
          side.has(b) == (whole[a] == whole[b] and parts[a] == parts[b])
        })
        and every other in 0..at {
          every b in sides[other] { are_divided(whole, parts, a, b) }
        }
    }
  }
}

spec fn has_both(sides: [List<Size>], a: Size, b: Size) -> Bool {
  (any side in sides { side.has(a) }) and any side in sides { side.has(b) }
}

// Returns the parts that one group of `whole` is in. A collar that's silent in either is in none,
// so it can't be what divides a group.
fn sides_of(whole: Groups, parts: Groups, label: Size) -> List<List<Size>> {
  require whole.size == parts.size
  claim if result.size > 1 { are_sides(result, whole, parts) }
  claim every a in 0..whole.size {
    every b in 0..whole.size {
      if whole[a] == label and are_divided(whole, parts, a, b) {
        result.size > 1 and has_both(result, a, b)
      }
    }
  }

  within =
    List.filled_by(whole.size, collar => if whole[collar] == label { parts[collar] } else { none })
  roll.parts(within)
}

// Returns the sides of each group of `whole` that's divided in `parts`.
fn divisions(whole: Groups, parts: Groups) -> List<List<List<Size>>> {
  require whole.size == parts.size
  claim every sides in result { are_sides(sides, whole, parts) }
  claim every a in 0..whole.size {
    every b in 0..whole.size {
      if are_divided(whole, parts, a, b) {
        any sides in result { has_both(sides, a, b) }
      }
    }
  }

  var found = List<List<List<Size>>>()
  groups = roll.parts(whole)
  for done, group in groups {
    invariant every at in 0..done {
      every a in groups[at] {
        every b in 0..whole.size {
          if are_divided(whole, parts, a, b) {
            any sides in found { has_both(sides, a, b) }
          }
        }
      }
    }

    if group.size == 1 { continue }
    sides = sides_of(whole, parts, whole[group[0]] else panic("the collars in a group are heard"))
    if sides.size > 1 { found.push(sides) }
  }

  found
}

// A reunion is a parting with time run backward.
spec fn Change.is_between(self, before: Groups, now: Groups) -> Bool {
  match @kind {
    :parting => are_sides(@sides, before, now)
    :reunion => are_sides(@sides, now, before)
  }
}

spec fn lists(changes: [Change], hour: Int, kind: Kind, a: Size, b: Size) -> Bool {
  any change in changes {
    change.hour == hour and change.kind == kind and has_both(change.sides, a, b)
  }
}

// Any two collars that part at this hour are in a parting, and any two that meet are in a reunion.
spec fn misses_none(changes: [Change], hour: Int, before: Groups, now: Groups) -> Bool {
  every a in 0..now.size {
    every b in 0..now.size {
      (if are_divided(before, now, a, b) { lists(changes, hour, :parting, a, b) })
        and if are_divided(now, before, a, b) { lists(changes, hour, :reunion, a, b) }
    }
  }
}

fn between(before: Groups, now: Groups, hour: Size) -> List<Change> {
  require before.size == now.size
  claim every change in result { change.hour == hour and change.is_between(before, now) }
  claim misses_none(result, hour, before, now)

  divisions(before, now).map(sides => Change { hour, kind: :parting, sides })
    + divisions(now, before).map(sides => Change { hour, kind: :reunion, sides })
}

pub spec fn are_in_order(changes: [Change]) -> Bool {
  every later in 0..changes.size {
    every earlier in 0..later { changes[earlier].hour <= changes[later].hour }
  }
}

// These are all the partings and reunions between these groups, and no others, in order of time.
pub spec fn are_all(changes: [Change], hours: [Groups]) -> Bool {
  are_in_order(changes)
    and (every change in changes {
      1 <= change.hour < hours.size
        and change.is_between(hours[change.hour - 1], hours[change.hour])
    })
    and every hour in 1..hours.size { misses_none(changes, hour, hours[hour - 1], hours[hour]) }
}

pub fn all(hours: [Groups]) -> List<Change> {
  claim are_all(result, hours)

  var found = List<Change>()
  for hour in 1..hours.size {
    invariant are_in_order(found)
    invariant every change in found {
      1 <= change.hour < min(hour, hours.size)
        and change.is_between(hours[change.hour - 1], hours[change.hour])
    }

    invariant every done in 1..min(hour, hours.size) {
      misses_none(found, done, hours[done - 1], hours[done])
    }

    found.append(between(hours[hour - 1], hours[hour], hour))
  }

  found
}

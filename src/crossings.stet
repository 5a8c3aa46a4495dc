// Animals that follow each other closely can't be parted, so a group can be in two places for a
// while. Those that have reached another group mustn't unite it with those that they've left.
import ./gaps { Gap }
import ./grouping { Groups, are_together }
import ./outlook { Hours, is_seen, relation_at, reports_away }
import ./sightings { Sightings }

// The collar was silent an hour ago, and was in the other's group when they were last both heard.
pub spec fn is_back_with(earlier: [Groups], collar: Size, other: Size) -> Bool {
  opaque
  (every groups in earlier { max(collar, other) < groups.size }) and any past in 0..earlier.size {
    earlier[earlier.size - 1][collar] is none
      and are_together(earlier[past], collar, other)
      and every later in past + 1..earlier.size {
        earlier[later][collar] is none or earlier[later][other] is none
      }
  }
}

pub fn is_heard_again_with(earlier: [Groups], collar: Size, other: Size) -> Bool {
  proved require every groups in earlier { max(collar, other) < groups.size }
  claim result == is_back_with(earlier, collar, other)

  earlier.last() is some(last)
    and last[collar] is none
    and earlier.last_where(groups => groups[collar] is not none and groups[other] is not none)
      is some(both)
    and both[collar] == both[other]
}

// Returns the first hour at which a collar's reports count against a meeting that's seen from
// `from`. Its latest report does too, if it's heard at least once in the chosen time.
fn first_that_counts(gap: Gap, from: Size, hour: Size, span: Hours) -> Size {
  min(min(from, hour), if gap.hours() <= span { Size(gap.from) } else { hour })
}

// The collar reports from elsewhere while its companion, the guest, is meeting the host. That's by
// the chosen time from now, or at its next report after that, unless the meeting is over by then.
pub spec fn misses_meeting(
  seen: Sightings,
  collar: Size,
  guest: Size,
  host: Size,
  from: Size,
  hour: Size,
  span: Hours,
) -> Bool {
  opaque
  if hour >= seen.hours.size or max(collar, max(guest, host)) >= seen.collar_count { return false }
  start = first_that_counts(seen.gaps[hour][collar], from, hour, span)
  end = min(hour + span, seen.hours.size - 1)
  next = seen.gaps[end][collar].next_report(end)
  reports_away(seen, collar, guest, start, end)
    or (next < seen.hours.size
      and not is_seen(seen, guest, host, :apart, next)
      and reports_away(seen, collar, host, next, next))
}

pub fn is_left_behind(
  seen: Sightings,
  collar: Size,
  guest: Size,
  host: Size,
  from: Size,
  hour: Size,
  span: Hours,
) -> Bool {
  require max(collar, max(guest, host)) < seen.collar_count, hour < seen.hours.size
  claim result == misses_meeting(seen, collar, guest, host, from, hour, span)

  start = first_that_counts(seen.gaps[hour][collar], from, hour, span)
  end = min(hour + span, seen.hours.size - 1)
  if outlook.is_reported_away(seen, collar, guest, start, end) { return true }
  next = seen.gaps[end][collar].next_report(end)
  next < seen.hours.size
    and relation_at(seen, guest, host, next) != :apart
    and outlook.is_reported_away(seen, collar, host, next, next)
}

// Returns none if the collar is silent at either hour.
fn squared_move(seen: Sightings, collar: Size, from: Size, to: Size) -> Int? {
  (try seen.positions[from][collar].point()).squared_distance(
    try seen.positions[to][collar].point()
  )
}

// Since the two were last near each other, the collar has moved, and the other has stayed put. That
// goes by the other's reports, since a straight line can hardly move for hours on its way
// elsewhere. In a slow migration both move, so the collar has to have gone over twice as far.
fn has_walked_off(seen: Sightings, collar: Size, other: Size, hour: Size) -> Bool {
  next = min(seen.gaps[hour][other].next_report(hour), seen.hours.size - 1)
  var farthest = 0
  for past in reverse 0..hour {
    farthest =
      max(farthest, squared_move(seen, other, seen.gaps[past][other].from, next) else break)
    if farthest > seen.near * seen.near { break }
    if relation_at(seen, collar, other, past) == :together {
      moved = squared_move(seen, collar, past, hour) else panic("it's heard at both")
      return moved > max(seen.near * seen.near, farthest * 4)
    }
  }

  false
}

fn is_being_left(seen: Sightings, groups: Groups, collar: Size, hour: Size, span: Hours) -> Bool {
  for other in 0..groups.size {
    if are_together(groups, collar, other)
        and relation_at(seen, collar, other, hour) == :together
        and outlook.of(seen, collar, other, :together, hour, span) is :ends(_) {
      return true
    }
  }

  false
}

// Returns the collars that are plainly the first to leave their group, and not ones that it has
// left: they've walked off from its largest part, and nobody is leaving them. Size or movement
// alone can't tell, since many animals can go over, some can turn back, and herds migrate.
pub fn gone_ahead(seen: Sightings, earlier: [Groups], span: Hours) -> Set<Size> {
  hour = earlier.size
  groups = earlier.last() else return Set()
  var parts = Map<Size, Map<Size, List<Size>>>()  // By group, and then by cluster.
  for collar, group in groups {
    cluster = seen.hours[hour][collar].cluster() else continue
    parts.get_or_insert(group else continue, Map()).get_or_insert(cluster, []).push(collar)
  }

  var found = Set<Size>()
  for _, by_cluster in parts {
    if by_cluster.size == 1 { continue }
    most = by_cluster.values().max_by(part => part.size) else panic("a group has a part")
    best_heard =
      most.min_by(collar => seen.gaps[hour][collar].hours()) else panic("a part has a collar")
    for _, part in by_cluster {
      if part.size == most.size { continue }
      found.extend(part.filter(collar => {
        has_walked_off(seen, collar, best_heard, hour)
          and not is_being_left(seen, groups, collar, hour, span)
      }))
    }
  }

  found
}

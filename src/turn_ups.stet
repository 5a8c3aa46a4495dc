// Finds the collars that are heard again after silence, and aren't with their old companions.
import ./grouping { Groups, all_collars, are_together }
import ./roll { is_heard }

// How many of a collar's old companions are in one group, and the first of those.
pub data Company { first: Size, count: Size }

// `companies` has each group that its old companions are in now, those with the most first.
pub data Absence { last_heard: Size, companies: List<Company> }

// Those that turn up in one group at one hour, in the order of their names, and each one's absence.
pub data TurnUp { hour: Size, collars: List<Size>, absences: List<Absence> }

// Whether two collars were in one group the last time before `end` that neither was silent, if
// ever.
spec fn last_standing(hours: [Groups], end: Int, a: Size, b: Size) -> Bool? {
  if not (0 < end <= hours.size) { return none }
  groups = hours[end - 1]
  if is_heard(groups, a) and is_heard(groups, b) {
    groups[a] == groups[b]
  } else {
    last_standing(hours, end - 1, a, b)
  }
}

// Returns the group that `b` is in at this hour, if it's one of the old companions of `a`.
spec fn companion_group(hours: [Groups], hour: Int, a: Size, b: Size) -> Size? {
  if not (0 < hour < hours.size and is_heard(hours[hour], a) and is_heard(hours[hour], b)) {
    return none
  }

  is_left_out = hours[hour][a] == hours[hour][b] and not is_heard(hours[hour - 1], b)
  if last_standing(hours, hour, a, b) == true and not is_left_out { hours[hour][b] } else { none }
}

spec fn turns_up(hours: [Groups], hour: Int, a: Size) -> Bool {
  if not (0 < hour < hours.size) { return false }
  if is_heard(hours[hour - 1], a) or not is_heard(hours[hour], a) { return false }

  now = hours[hour]
  places = List.filled_by(now.size, b => companion_group(hours, hour, a, b))
  if places.all(place => place is none) {
    any b in 0..now.size {
      now[b] == now[a] and last_standing(hours, hour, a, b) == false
    }
  } else {
    not every place in places {
      if place is not none and place != now[a] {
        places.count(each => each == now[a]) > places.count(each => each == place)
      }
    }
  }
}

// Each pair's last standing. It's only written when one of them falls silent, so it's out of date
// while both are heard.
type Standings = List<List<Bool?>>

spec fn is_square(standings: Standings, count: Int) -> Bool {
  standings.size == count and every row in standings { row.size == count }
}

spec fn are_current(standings: Standings, hours: [Groups], hour: Int) -> Bool {
  0 < hour <= hours.size
    and is_square(standings, standings.size)
    and (every groups in hours { groups.size == standings.size })
    and every a in 0..standings.size {
      every b in 0..standings.size {
        if not (is_heard(hours[hour - 1], a) and is_heard(hours[hour - 1], b)) {
          standings[a][b] == last_standing(hours, hour, a, b)
        }
      }
    }
}

// The two are heard in `before`, and the first has then fallen silent.
spec fn loses_touch(before: Groups, now: Groups, a: Size, b: Size) -> Bool {
  is_heard(before, a) and is_heard(before, b) and not is_heard(now, a)
}

fn note_silence(edit standings: Standings, before: Groups, collar: Size) {
  proved require is_square(standings, before.size), collar < before.size
  claim is_square(standings, before.size) and every a in 0..before.size {
    every b in 0..before.size {
      is_written = (a == collar and is_heard(before, b)) or (b == collar and is_heard(before, a))
      standings[a][b] == if is_written { before[a] == before[b] } else { (old standings)[a][b] }
    }
  }

  for other, group in before {
    invariant is_square(standings, before.size) and every a in 0..before.size {
      every b in 0..before.size {
        is_written = (a == collar and b < other and is_heard(before, b))
          or (b == collar and a < other and is_heard(before, a))
        standings[a][b] == if is_written { before[a] == before[b] } else { (old standings)[a][b] }
      }
    }

    if group is none { continue }
    standings[collar][other] = before[collar] == group
    standings[other][collar] = before[collar] == group
  }
}

fn note_silences(edit standings: Standings, before: Groups, now: Groups) {
  proved require is_square(standings, before.size), now.size == before.size
  claim is_square(standings, before.size) and every a in 0..before.size {
    every b in 0..before.size {
      is_written = loses_touch(before, now, a, b) or loses_touch(before, now, b, a)
      standings[a][b] == if is_written { before[a] == before[b] } else { (old standings)[a][b] }
    }
  }

  for collar in 0..now.size {
    invariant is_square(standings, before.size) and every a in 0..before.size {
      every b in 0..before.size {
        is_written = (a < collar and loses_touch(before, now, a, b))
          or (b < collar and loses_touch(before, now, b, a))
        standings[a][b] == if is_written { before[a] == before[b] } else { (old standings)[a][b] }
      }
    }

    if before[collar] is not none and now[collar] is none {
      note_silence(edit standings, before, collar)
    }
  }
}

// Returns the group of each of a collar's old companions, and none for every other collar.
fn companion_groups(standings: Standings, hours: [Groups], hour: Size, collar: Size) -> Groups {
  claim if are_current(standings, hours, hour)
      and hour < hours.size
      and is_heard(hours[hour], collar)
      and not is_heard(hours[hour - 1], collar) {
    result == List.filled_by(hours[hour].size, other => companion_group(hours, hour, collar, other))
  }

  (before, now) = (hours[hour - 1], hours[hour])
  List.filled_by(now.size, other => {
    has_come_with_it = are_together(now, collar, other) and before[other] is none
    if standings[collar][other] == true and not has_come_with_it { now[other] } else { none }
  })
}

// Says whether some other group has at least as many of these collars as `own` has.
fn has_rival(places: Groups, own: Size?) -> Bool {
  claim result == any place in places {
    place is not none
      and place != own
      and places.count(each => each == place) >= places.count(each => each == own)
  }

  beside = places.count(place => place == own)
  var counts = Map<Size, Size>()
  for at, place in places {
    invariant every label: Size {
      if own != label {
        (counts.get(label) else 0) == places[..at].count(each => each == label)
      }
    }

    if place is some(label) and place != own { counts.get_or_insert(label, 0) += 1 }
  }

  places.any(
    place => place is some(label) and place != own and (counts.get(label) else 0) >= beside
  )
}

// A collar that's heard for the first time has no standing with any other, so it never has.
fn has_turned_up(standings: Standings, hours: [Groups], hour: Size, collar: Size) -> Bool {
  proved require are_current(standings, hours, hour), hour < hours.size, collar < standings.size
  claim result == turns_up(hours, hour, collar)

  now = hours[hour]
  if hours[hour - 1][collar] is not none or now[collar] is none { return false }

  places = companion_groups(standings, hours, hour, collar)
  if places.any(place => place is not none) { return has_rival(places, now[collar]) }
  all_collars(now.size)
    .any(other => now[other] == now[collar] and standings[collar][other] == false)
}

fn absence_of(standings: Standings, hours: [Groups], hour: Size, collar: Size) -> Absence {
  places = companion_groups(standings, hours, hour, collar)
  Absence {
    last_heard: hours[..hour].find_last_where(groups => groups[collar] is not none)
      else panic("it's heard again"),
    companies: all_collars(places.size)
      .filter(other => places[other] is not none)
      .group_by(other => places[other])
      .map((_, others) => Company { first: others[0], count: others.size })
      .sorted_by(company => -company.count),
  }
}

// It has just those who turn up in one group at its hour.
spec fn TurnUp.is_in(self, hours: [Groups]) -> Bool {
  0 < @hour < hours.size and @collars.size > 0 and every a in @collars {
    turns_up(hours, @hour, a) and every b in 0..hours[@hour].size {
      @collars.has(b) == (turns_up(hours, @hour, b) and hours[@hour][a] == hours[@hour][b])
    }
  }
}

spec fn times_listed(found: [TurnUp], hour: Int, collar: Size) -> Int {
  found.count(each => each.hour == hour and each.collars.has(collar))
}

// Returns one hour's turn-ups, in the order of their first names.
fn at_hour(standings: Standings, hours: [Groups], hour: Size) -> List<TurnUp> {
  proved require are_current(standings, hours, hour), hour < hours.size
  claim every found in result { found.hour == hour and found.is_in(hours) }
  claim every collar in 0..standings.size {
    if turns_up(hours, hour, collar) { times_listed(result, hour, collar) == 1 }
  }

  var within: Groups = []
  for collar, group in hours[hour] {
    invariant within.size == collar and every done in 0..collar {
      within[done] == if turns_up(hours, hour, done) { hours[hour][done] } else { none }
    }

    within.push(if has_turned_up(standings, hours, hour, collar) { group } else { none })
  }

  var parts = roll.parts(within)
  parts.sort_by_int(collars => collars[0])
  parts.map(collars => TurnUp {
    hour,
    collars,
    absences: collars.map(collar => absence_of(standings, hours, hour, collar)),
  })
}

pub fn all(hours: [Groups], collar_count: Size) -> List<TurnUp> {
  require hours.all(groups => groups.size == collar_count)
  claim every found in result { found.is_in(hours) }
  claim every hour in 0..hours.size {
    every collar in 0..collar_count {
      if turns_up(hours, hour, collar) { times_listed(result, hour, collar) == 1 }
    }
  }

  // Nobody who stays silent has one, and nobody who could be in that hour's partings or reunions.
  claim every found in result {
    every collar in found.collars {
      is_heard(hours[found.hour], collar) and not is_heard(hours[found.hour - 1], collar)
    }
  }

  var found = List<TurnUp>()
  var standings: Standings = List.filled(collar_count, List.filled(collar_count, none))
  for hour in 1..hours.size {
    invariant if hours.size > 0 {
      standings.size == collar_count and are_current(standings, hours, hour)
    }

    invariant every each in found { each.hour < hour and each.is_in(hours) }
    invariant every done in 0..hour {
      every collar in 0..collar_count {
        if turns_up(hours, done, collar) { times_listed(found, done, collar) == 1 }
      }
    }

    found.append(at_hour(standings, hours, hour))
    note_silences(edit standings, hours[hour - 1], hours[hour])
  }

  found
}

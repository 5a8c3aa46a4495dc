// Finds the collars that are heard again after silence, and aren't with their old companions.
import ./grouping { Groups, are_together }

// How many of a collar's old companions are in one group, and the first of those.
pub data Company { first: Size, count: Size }

// `companies` has each group that its old companions are in now, those with the most first.
pub data Absence { last_heard: Size, companies: List<Company> }

// Those that turn up in one group at one hour, in the order of their names, and each one's absence.
pub data TurnUp { hour: Size, collars: List<Size>, absences: List<Absence> }

// For each two collars, whether they were in one group the last time that neither was silent, if
// ever. It's only written when one falls silent, so it's out of date while both are heard.
type Standings = List<List<Bool?>>

fn note_silences(edit standings: Standings, before: Groups, now: Groups) {
  for a in 0..now.size {
    if before[a] is none or now[a] is not none { continue }
    for b in 0..now.size {
      if before[b] is none { continue }
      standings[a][b] = before[a] == before[b]
      standings[b][a] = before[a] == before[b]
    }
  }
}

fn everyone(groups: Groups) -> List<Size> { List.filled_by(groups.size, collar => Size(collar)) }

fn old_companions(standings: Standings, before: Groups, now: Groups, collar: Size) -> List<Size> {
  everyone(now).filter(other => {
    has_come_with_it = are_together(now, collar, other) and before[other] is none
    now[other] is not none and not has_come_with_it and standings[collar][other] == true
  })
}

// A collar that's heard for the first time has no standing with any other, so it never has.
fn has_turned_up(standings: Standings, before: Groups, now: Groups, collar: Size) -> Bool {
  if before[collar] is not none or now[collar] is none { return false }

  companions = old_companions(standings, before, now, collar)
  if companions.is_empty() {
    return everyone(now)
      .any(other => are_together(now, collar, other) and standings[collar][other] == false)
  }

  beside = companions.count(other => now[other] == now[collar])
  elsewhere = companions.filter(other => now[other] != now[collar]).group_by(other => now[other])
  elsewhere.any((_, others) => others.size >= beside)
}

fn absence_of(standings: Standings, hours: [Groups], hour: Size, collar: Size) -> Absence {
  now = hours[hour]
  Absence {
    last_heard: hours[..hour].find_last_where(groups => groups[collar] is not none)
      else panic("it's heard again"),
    companies: old_companions(standings, hours[hour - 1], now, collar)
      .group_by(other => now[other])
      .map((_, others) => Company { first: others[0], count: others.size })
      .sorted_by(company => -company.count),
  }
}

// Returns one hour's turn-ups, in the order of their first names.
fn at_hour(standings: Standings, hours: [Groups], hour: Size) -> List<TurnUp> {
  now = hours[hour]
  everyone(now)
    .filter(collar => has_turned_up(standings, hours[hour - 1], now, collar))
    .group_by(collar => now[collar])
    .map((_, collars) => TurnUp {
      hour,
      collars,
      absences: collars.map(collar => absence_of(standings, hours, hour, collar)),
    })
}

pub fn all(hours: [Groups], collar_count: Size) -> List<TurnUp> {
  var found = List<TurnUp>()
  var standings: Standings = List.filled(collar_count, List.filled(collar_count, none))
  for hour in 1..hours.size {
    found.append(at_hour(standings, hours, hour))
    note_silences(edit standings, hours[hour - 1], hours[hour])
  }

  found
}

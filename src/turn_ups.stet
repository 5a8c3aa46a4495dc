// Finds the collars that are heard again after silence, and aren't with their old companions.
import ./grouping { Groups, are_together }

// Those that turn up in one group at one hour, in the order of their names.
pub data TurnUp { hour: Size, collars: List<Size> }

// Returns the last hour before this one at which a collar wasn't silent.
pub fn last_heard(hours: [Groups], hour: Size, collar: Size) -> Size? {
  hours[..hour].find_last_where(groups => groups[collar] is not none)
}

// Says whether two collars were in one group the last time that neither was silent, if ever.
fn were_together(earlier: [Groups], a: Size, b: Size) -> Bool? {
  last = try earlier.last_where(groups => groups[a] is not none and groups[b] is not none)
  last[a] == last[b]
}

// Returns the hours before a collar's silence, if it's heard again at this hour.
fn before_silence(hours: [Groups], hour: Size, collar: Size) -> [Groups]? {
  if hour == 0 or hours[hour][collar] is none or hours[hour - 1][collar] is not none { return none }
  hours[..(try last_heard(hours, hour, collar)) + 1]
}

pub fn old_companions(hours: [Groups], hour: Size, collar: Size) -> List<Size> {
  earlier = before_silence(hours, hour, collar) else panic("it's heard again")
  now = hours[hour]
  List.filled_by(now.size, other => Size(other)).filter(other => {
    has_come_with_it = are_together(now, collar, other) and hours[hour - 1][other] is none
    now[other] is not none
      and not has_come_with_it
      and were_together(earlier, collar, other) == true
  })
}

fn has_turned_up(hours: [Groups], hour: Size, collar: Size) -> Bool {
  earlier = before_silence(hours, hour, collar) else return false
  now = hours[hour]
  companions = old_companions(hours, hour, collar)
  if companions.is_empty() {
    return List.filled_by(now.size, other => Size(other)).any(other => {
      are_together(now, collar, other) and were_together(earlier, collar, other) == false
    })
  }

  beside = companions.count(other => now[other] == now[collar])
  elsewhere = companions.filter(other => now[other] != now[collar]).group_by(other => now[other])
  elsewhere.any((_, others) => others.size >= beside)
}

// Returns one hour's turn-ups, in the order of their first names.
fn at_hour(hours: [Groups], hour: Size) -> List<TurnUp> {
  now = hours[hour]
  List
    .filled_by(now.size, collar => Size(collar))
    .filter(collar => has_turned_up(hours, hour, collar))
    .group_by(collar => now[collar])
    .map((_, collars) => TurnUp { hour, collars })
}

pub fn all(hours: [Groups]) -> List<TurnUp> {
  var found = List<TurnUp>()
  for hour in 0..hours.size { found.append(at_hour(hours, hour)) }
  found
}

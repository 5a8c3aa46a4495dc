// Whether a collar's reports keep coming from beside another animal. That's a meeting too, though
// the collar's straight line is left behind whenever the two wander between its reports.
import ./gaps { Gap }
import ./outlook { Hours, relation_at }
import ./sightings { Sightings }
import ./tally { Tally, covers }

// The hours whose reports show a stay.
pub data Stay { from: Size, to: Size }

pub fn has_report_beside(seen: Sightings, collar: Size, host: Size, hour: Size) -> Bool {
  hour < seen.hours.size
    and seen.hours[hour][collar] is :reported(cluster)
    and seen.hours[hour][host].cluster() == cluster
}

// Whether the two may be together at an hour when they seem apart. They may if the collar reports
// beside the host both before and after it, and the host is heard at least as often. They also may
// if any report at this hour is on the other's route, and the collar is beside the host again
// within the chosen time. That's how animals on different schedules look when they move on
// together.
fn may_be_with(seen: Sightings, collar: Size, host: Size, hour: Size, span: Hours) -> Bool {
  if seen.is_telling(collar, host, hour) { return false }
  gap = seen.gaps[hour][collar]
  if seen.gaps[hour][host].hours() <= gap.hours()
      and has_report_beside(seen, collar, host, gap.from)
      and has_report_beside(seen, collar, host, gap.to) {
    return true
  }

  not seen.is_telling(host, collar, hour)
    and not seen.is_off_route(collar, host, hour)
    and not seen.is_off_route(host, collar, hour)
    and outlook.is_reported_beside(seen, collar, host, hour, span)
}

// Whether the report at one end of a collar's gap is beside the host, and not just beside a rough
// estimate of it. Otherwise one report from the host could make a reunion.
fn finds_host(seen: Sightings, collar: Size, host: Size, gap: Gap, end: Size) -> Bool {
  has_report_beside(seen, collar, host, end)
    and (seen.hours[end][host] is :reported(_)
      or seen.gaps[end][host].hours() < gap.hours()
      or seen.is_surely_near(collar, host, end))
}

// Whether two reports in a row show a stay by themselves.
fn is_enough(seen: Sightings, collar: Size, host: Size, gap: Gap, span: Hours) -> Bool {
  gap.hours() >= span
    and finds_host(seen, collar, host, gap, gap.from)
    and finds_host(seen, collar, host, gap, gap.to)
}

// The collar has two reports in a row, the chosen time apart or more, and both are from the host's
// cluster. Neither is silent in between. The host is heard more often, or at the same two hours.
pub spec fn reports_twice_beside(
  seen: Sightings,
  collar: Size,
  host: Size,
  gap: Gap,
  span: Hours,
) -> Bool {
  gap.hours() >= max(span, 2)
    and gap.to < seen.hours.size
    and (every end in [gap.from, gap.to] {
      seen.hours[end][collar] is :reported(_)
        and outlook.is_seen(seen, collar, host, :together, end)
        and (seen.hours[end][host] is :reported(_) or seen.gaps[end][host].hours() < gap.hours())
    })
    and every hour in gap.from..gap.to {
      seen.gaps[hour][collar] == gap
        and seen.gaps[hour][host].hours() <= gap.hours()
        and (hour == gap.from or seen.hours[hour][collar] is :estimated(_))
        and seen.hours[hour][host] is not :silent
    }
}

// The two start in one cluster, and the collar has two reports from the host's, the chosen time
// apart. None of its reports up to then shows it elsewhere, and neither is silent.
spec fn is_stay(
  seen: Sightings,
  collar: Size,
  host: Size,
  from: Int,
  to: Int,
  span: Hours,
) -> Bool {
  outlook.reports_span(seen, collar, host, from, to, span)
    and outlook.is_seen(seen, collar, host, :together, from)
    and not outlook.reports_away(seen, collar, host, from, to)
    and every hour in from..to + 1 {
      seen.hours[hour][collar] is not :silent and seen.hours[hour][host] is not :silent
    }
}

// There's a stay from this hour, or from the collar's latest report, that goes on after this hour.
pub spec fn keeps_beside(
  seen: Sightings,
  collar: Size,
  host: Size,
  hour: Size,
  span: Hours,
) -> Bool {
  any to in hour + 1..seen.hours.size {
    is_stay(seen, collar, host, hour, to, span)
      or is_stay(seen, collar, host, seen.gaps[hour][collar].from, to, span)
  }
}

// How many hours apart `may_last` looks. Any number gives the same answers, and with this one it
// looks at each report of a daily collar once.
const hours_between_looks = 24

// This only saves time. A stay needs a report the chosen time after its start, and most that are
// too short are broken by that report or by one of a few before it.
inline fn may_last(seen: Sightings, collar: Size, host: Size, from: Size, span: Hours) -> Bool {
  require collar < seen.collar_count, host < seen.collar_count, from < seen.hours.size
  spec first = seen.gaps[from][collar]
  claim if first.from == from and reports_twice_beside(seen, collar, host, first, span) { result }

  if from + span >= seen.hours.size { return false }
  for back in 0..span by hours_between_looks {
    due = seen.gaps[from + span - back][collar].next_report(from + span - back)
    if due >= seen.hours.size or outlook.is_reported_away(seen, collar, host, due, due) {
      return false
    }
  }

  true
}

// A stay begins as any meeting does, so the two have to seem together up to the collar's first
// report. Unless two reports are enough, each collar has to report twice, the chosen time apart.
fn starting_at(seen: Sightings, collar: Size, host: Size, from: Size, span: Hours) -> Stay? {
  require collar < seen.collar_count, host < seen.collar_count, from < seen.hours.size
  spec first = seen.gaps[from][collar]
  claim if result is some(stay) { stay.from == from and stay.to < seen.hours.size }
  claim if result is some(stay) { is_stay(seen, collar, host, from, stay.to, span) }
  claim if result is some(stay) {
    any hour in from + 1..stay.to + 1 { seen.positions[hour][collar] is :reported(_) }
  }

  claim if first.from == from and reports_twice_beside(seen, collar, host, first, span) {
    result is some(stay) and stay.to <= first.to
  }

  if not may_last(seen, collar, host, from, span) { return none }

  var reports = Tally {}  // The collar is its a, and the host its b.
  for hour in from..seen.hours.size {
    invariant hour == from or outlook.is_seen(seen, collar, host, :together, from)
    invariant not outlook.reports_away(seen, collar, host, from, hour - 1)
    invariant if reports.a is some(heard) {
      from <= heard.first <= heard.latest < hour
        and seen.tells(collar, host, heard.first)
        and seen.tells(collar, host, heard.latest)
    }

    invariant if first.from == from and reports_twice_beside(seen, collar, host, first, span) {
      hour <= first.to and if hour > from { reports.a?.first == from } else { reports.a is none }
    }

    found = try relation_at(seen, collar, host, hour)
    if found is :apart and (reports.a is none or not may_be_with(seen, collar, host, hour, span)) {
      return none
    }

    if has_report_beside(seen, collar, host, hour) { reports.note_a(hour) }
    if seen.hours[hour][host] is :reported(_) { reports.note_b(hour) }
    if covers(reports.a, span)
        and (covers(reports.b, span)
          or is_enough(seen, collar, host, seen.gaps[hour - 1][collar], span)) {
      return Stay { from, to: hour }
    }
  }

  none
}

// Returns an hour that any stay at this hour would last until, or none if there plainly isn't one.
// There may still be none.
pub inline fn earliest_end(
  seen: Sightings,
  collar: Size,
  host: Size,
  hour: Size,
  span: Hours,
) -> Size? {
  gap = seen.gaps[hour][collar]
  end = max(gap.from + span, Int(gap.to))
  if end < seen.hours.size and has_report_beside(seen, collar, host, gap.next_report(hour)) {
    end
  } else {
    none
  }
}

// Returns a stay that's under way at this hour, since the collar's latest report, or begins now.
pub inline fn at(seen: Sightings, collar: Size, host: Size, hour: Size, span: Hours) -> Stay? {
  require collar < seen.collar_count, host < seen.collar_count, hour < seen.hours.size
  spec gap = seen.gaps[hour][collar]
  claim if result is some(stay) { stay.to < seen.hours.size }
  claim if result is not none { keeps_beside(seen, collar, host, hour, span) }
  claim if reports_twice_beside(seen, collar, host, gap, span) {
    result is some(stay) and stay.from == gap.from and stay.to <= gap.to
  }

  if not has_report_beside(seen, collar, host, seen.gaps[hour][collar].next_report(hour)) {
    return none
  }

  latest = seen.gaps[hour][collar].from
  starting_at(seen, collar, host, latest, span)
    else if latest == hour { none } else { starting_at(seen, collar, host, hour, span) }
}

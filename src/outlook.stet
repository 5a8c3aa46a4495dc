// Whether two animals stay apart, or stay together, for the chosen time.
import ./sightings { Sightings, relation_in }
import ./tally { Heard, Tally }

pub type Hours = Int where it >= 1
pub type Relation = apart | together

// `lasts` and `ends` hold the hour at which that's seen. It's `unknown` if a collar falls silent or
// the season ends first.
pub type Outlook = lasts(Size) | ends(Size) | unknown

// Returns none if either collar is silent.
pub fn relation_at(seen: Sightings, a: Size, b: Size, hour: Size) -> Relation? {
  relation_in(seen.hours[hour], a, b)
}

// Both collars are heard at this hour, and they're in this relation.
pub spec fn is_seen(seen: Sightings, a: Size, b: Size, relation: Relation, hour: Int) -> Bool {
  seen.hours[hour][a].cluster() is some(here)
    and seen.hours[hour][b].cluster() is some(there)
    and (here == there) == (relation is :together)
}

// The collar has two telling reports from `from` to `to` that are `span` hours apart or more.
pub spec fn reports_span(
  seen: Sightings,
  collar: Size,
  other: Size,
  from: Int,
  to: Int,
  span: Int,
) -> Bool {
  any last in from..to + 1 {
    seen.tells(collar, other, last)
      and any first in from..last - span + 1 { seen.tells(collar, other, first) }
  }
}

// The relation holds without a break for the chosen time, by each collar's own reports. So neither
// an estimate across a gap nor a single wild report can make it last.
pub spec fn lasts(
  seen: Sightings,
  a: Size,
  b: Size,
  relation: Relation,
  from: Int,
  span: Int,
) -> Bool {
  any to in from..seen.hours.size { has_lasted(seen, a, b, relation, from, to, span) }
}

// The reports up to the hour `to` are enough to show that it lasts.
pub spec fn has_lasted(
  seen: Sightings,
  a: Size,
  b: Size,
  relation: Relation,
  from: Int,
  to: Int,
  span: Int,
) -> Bool {
  (every hour in from..to + 1 { is_seen(seen, a, b, relation, hour) })
    and reports_span(seen, a, b, from, to, span)
    and reports_span(seen, b, a, from, to, span)
}

// The two are seen together within `span` hours, with no silence before that.
pub spec fn meet_within(seen: Sightings, a: Size, b: Size, from: Int, span: Int) -> Bool {
  any meeting in from..min(from + span + 1, seen.hours.size) {
    is_seen(seen, a, b, :together, meeting)
      and every hour in from..meeting { is_seen(seen, a, b, :apart, hour) }
  }
}

// The collar reports from the other's cluster within `span` hours, with no silence before that.
pub spec fn reports_beside(
  seen: Sightings,
  collar: Size,
  other: Size,
  from: Int,
  span: Int,
) -> Bool {
  any meeting in from..min(from + span + 1, seen.hours.size) {
    seen.hours[meeting][collar] is :reported(_)
      and is_seen(seen, collar, other, :together, meeting)
      and every hour in from..meeting {
        seen.hours[hour][collar] is not :silent and seen.hours[hour][other] is not :silent
      }
  }
}

pub fn is_reported_beside(
  seen: Sightings,
  collar: Size,
  other: Size,
  from: Size,
  span: Hours,
) -> Bool {
  require collar < seen.collar_count, other < seen.collar_count
  claim result == reports_beside(seen, collar, other, from, span)

  for hour in from..min(from + span + 1, seen.hours.size) {
    found = relation_at(seen, collar, other, hour) else return false
    if found is :together and seen.hours[hour][collar] is :reported(_) { return true }
  }

  false
}

// One of the collar's reports from `from` through `to` shows it apart from the other.
pub spec fn reports_away(seen: Sightings, collar: Size, other: Size, from: Int, to: Int) -> Bool {
  any hour in from..to + 1 {
    is_seen(seen, collar, other, :apart, hour) and seen.tells(collar, other, hour)
  }
}

pub fn is_reported_away(seen: Sightings, collar: Size, other: Size, from: Size, to: Size) -> Bool {
  require collar < seen.collar_count, other < seen.collar_count, to < seen.hours.size
  claim result == reports_away(seen, collar, other, from, to)

  var hour = from
  while hour <= to {
    invariant from <= hour and not reports_away(seen, collar, other, from, hour - 1)

    if relation_at(seen, collar, other, hour) == :apart and seen.is_telling(collar, other, hour) {
      return true
    }

    // Only a report can tell, so this skips the rest of a gap.
    hour = if seen.hours[hour][collar] is :reported(_) {
      hour + 1
    } else {
      seen.gaps[hour][collar].to
    }
  }

  false
}

spec fn sums_up(
  heard: Heard?,
  seen: Sightings,
  collar: Size,
  other: Size,
  from: Int,
  end: Int,
) -> Bool {
  (every hour in from..end {
    if seen.tells(collar, other, hour) {
      heard is some(found) and found.first <= hour <= found.latest
    }
  })
    and if heard is some(found) {
      from <= found.first <= found.latest < end
        and seen.tells(collar, other, found.first)
        and seen.tells(collar, other, found.latest)
    }
}

pub fn of(seen: Sightings, a: Size, b: Size, relation: Relation, from: Size, span: Int) -> Outlook {
  require a < seen.collar_count, b < seen.collar_count, from < seen.hours.size, span >= 0
  claim (result is :lasts(_)) == lasts(seen, a, b, relation, from, span)
  claim if result is :lasts(known) {
    known < seen.hours.size
      and every to in from..known { not has_lasted(seen, a, b, relation, from, to, span) }
  }

  claim if relation is :apart and meet_within(seen, a, b, from, span) {
    result is :ends(meeting) and meeting - from <= span
  }

  var reports = Tally {}
  for hour in from..seen.hours.size {
    invariant every earlier in from..hour { is_seen(seen, a, b, relation, earlier) }
    invariant sums_up(reports.a, seen, a, b, from, hour)
      and sums_up(reports.b, seen, b, a, from, hour)

    // This is why the hour that's returned is the first that shows it.
    invariant not reports.has_lasted(span)

    found = relation_at(seen, a, b, hour) else return :unknown
    if found != relation { return :ends(hour) }
    reports.note_telling(seen, a, b, hour)
    if reports.has_lasted(span) { return :lasts(hour) }
  }

  :unknown
}

// Returns the first hour by which the collar can have reported twice from `from` on, the chosen
// time apart. That may be after the season.
fn earliest_span(seen: Sightings, collar: Size, from: Size, span: Hours) -> Int {
  require collar < seen.collar_count, from < seen.hours.size
  claim result >= from + span
  claim every other in 0..seen.collar_count {
    every to in from..seen.hours.size {
      if reports_span(seen, collar, other, from, to, span) { result <= to }
    }
  }

  due = seen.gaps[from][collar].next_report(from) + span
  if due < seen.hours.size { seen.gaps[due][collar].next_report(due) } else { due }
}

// How many hours apart `may_last` looks. Any number gives the same answers. A smaller one rules out
// more, but takes longer to.
const hours_between_looks = 8

// This only saves time, or a relation that's too short would be followed to its end from each of
// its hours. It looks at a few hours, back from the earliest at which that could have lasted.
inline fn may_last(
  seen: Sightings,
  a: Size,
  b: Size,
  relation: Relation,
  from: Size,
  span: Hours,
) -> Bool {
  require a < seen.collar_count, b < seen.collar_count, from < seen.hours.size
  claim if lasts(seen, a, b, relation, from, span) { result }

  if relation_at(seen, a, b, from) != relation { return false }
  end = max(earliest_span(seen, a, from, span), earliest_span(seen, b, from, span))
  if end >= seen.hours.size { return false }
  for back in 0..end - from by hours_between_looks {
    if relation_at(seen, a, b, end - back) != relation { return false }
  }

  true
}

// Returns the hour by which a relation is known to last for the chosen time.
pub fn known_by(
  seen: Sightings,
  a: Size,
  b: Size,
  relation: Relation,
  from: Size,
  span: Hours,
) -> Size? {
  require a < seen.collar_count, b < seen.collar_count, from < seen.hours.size
  claim (result is not none) == lasts(seen, a, b, relation, from, span)
  claim if result is some(known) {
    known < seen.hours.size
      and every to in from..known { not has_lasted(seen, a, b, relation, from, to, span) }
  }

  if not may_last(seen, a, b, relation, from, span) { return none }
  if of(seen, a, b, relation, from, span) is :lasts(known) { known } else { none }
}

// Ten days of a herd in which some collars miss reports for up to a day, or a little longer. Near
// is 1 km, and a separation or a meeting has to last for 12 hours.
import ./collars { Route, collar, far, last_hour, may }
import ./herds { at_home, herd_of, joined, three_and_two, two }
import ./reports { Report, Reports }
import ./shown { Shown, show }

fn far_from(leaves: Int, hour: Int) -> Int {
  if leaves <= hour <= may(9, 7) { far } else { 0 }
}

// The two leave on 3 May at 02:00, and have no reports between 09:00 and `next`.
fn trip_with_gap(next: Int) -> Shown {
  own = collar(1, hour => if may(3, 9) < hour < next { none } else { far_from(may(3, 2), hour) })
  show(joined([at_home(), herd_of(two, own)]))
}

const sides = "Away1 Away2 | Home1 Home2 Home3"

test "a gap of up to a day doesn't lose a parting" {
  shown = trip_with_gap(each(may(3, 14), may(4, 9)))
  expect shown.changes() == ["Parting 3 May 2h: {sides}", "Reunion 9 May 8h: {sides}"]
  expect shown.silent_hours("Away1") == []
}

test "a longer one is silence, and does" {
  shown = trip_with_gap(may(4, 10))
  expect shown.changes() == ["Reunion 9 May 8h: {sides}"]
  expect shown.silent_hours("Away1") == List.filled_by(24, since => may(3, 10) + since)
}

test "collars that are off at night show their partings" {
  shown = show(
    three_and_two(
      collar(1, hour => if 6 <= hour % 24 <= 17 { 0 } else { none }),
      collar(1, hour => if 6 <= hour % 24 <= 17 { far_from(may(3, 10), hour) } else { none }),
    )
  )
  expect shown.changes() == ["Parting 3 May 10h: {sides}", "Reunion 9 May 8h: {sides}"]
}

test "animals aren't parted from a herd that's elsewhere while they miss their reports" {
  shown = show(
    three_and_two(
      collar(1, hour => if may(5, 4) <= hour <= may(5, 19) { -3002 } else { 0 }),
      collar(1, hour => if may(5, 4) <= hour <= may(5, 19) { none } else { 0 }),
    )
  )
  expect shown.changes() == []
  for hour in 0..=last_hour {
    expect shown.group("Away1", hour) is not none
    for name in shown.names { expect shown.group(name, hour) == shown.group("Away1", hour) }
  }
}

test "a collar is silent as soon as it has stopped, even in the last day" {
  own = collar(1, hour => if hour <= may(10, 19) { 0 } else { none })
  shown = show(joined([at_home(), herd_of(two, own)]))
  expect shown.silent_hours("Away1") == List.filled_by(5, since => may(10, 20) + since)
}

// A collar's schedule, and three spells in which it misses every report. Each is on a different
// pair of days from the second, and leaves a gap of at most 24 hours.
data Patchy { schedule: u8, spells: [(u8, u8); 3] }

fn Patchy.reports(self, meters: fn(Int) -> Int) -> List<Report> {
  period = [1, 2, 4][@schedule % 3]
  starts = List.filled_by(3, at => (24 + at * 48 + @spells[at].0 % 24).round_up(period))
  collar(period, hour => {
    for at, start in starts {
      if start < hour < start + 24 - @spells[at].1 % 24 { return none }
    }

    meters(hour)
  })
}

test "each animal on a trip of several days has a parting to jump to, wherever short gaps fall" (
  collars: [Patchy; 4],
  delay: u8,
) {
  leaves = may(2, 0) + delay % 96
  var reports: Reports = Map()
  for at, patchy in collars {
    reports["{at}"] = patchy.reports(hour => if at < 2 { 0 } else { far_from(leaves, hour) })
  }

  shown = show(reports)
  for leaver in [2, 3] {
    partings = shown.braid.changes.filter(change => {
      change.kind is :parting
        and change.involves(leaver)
        and change.sides.any(side => side.has(0) and not side.has(leaver))
    })

    expect partings.size == 1 and (partings[0].hour - leaves).abs() < 24
  }

  expect shown.changes().last() == "Reunion 9 May 8h: 0 1 | 2 3"
}

test "short gaps neither silence nor part animals that are near an hourly one, wherever they go" (
  collars: [Patchy; 4],
  route: Route,
  spacing: u8,
) {
  var reports: Reports = Map()
  reports["Hourly"] = collar(1, hour => route.meters(hour))
  for at, patchy in collars {
    reports["{at}"] = patchy.reports(hour => route.meters(hour) + at * Int(spacing))
  }

  shown = show(reports)
  expect shown.changes() == []
  for name in shown.names { expect shown.silent_hours(name) == [] }
}

test "nor do one collar's gaps part a line of hourly ones, even if it's needed as a link" (
  patchy: Patchy,
  place: u8,
  route: Route,
  spacing: u8,
) {
  var reports: Reports = Map()
  for at in 0..4 {
    ahead = at * Int(spacing % 4) * 290
    reports["{at}"] = if at == place % 4 {
      patchy.reports(hour => route.meters(hour) + ahead)
    } else {
      collar(1, hour => route.meters(hour) + ahead)
    }
  }

  expect show(reports).changes() == []
}

// These two are README.md's limit on gaps.
test "gaps in several collars at once can part a line that wanders, as seldom-heard collars can" {
  var reports: Reports = Map()
  for at, (period, from, to) in [(1, 24, 48), (4, 40, 64), (1, 24, 48), (1, 28, 47)] {
    reports["{at}"] = collar(period, hour => {
      if from < hour < to {
        none
      } else {
        at * 870 - if hour % 7 == 6 { 1400 } else { 0 }
      }
    })
  }

  expect show(reports).changes() == ["Parting 2 May 4h: 0 1 2 | 3", "Reunion 3 May 0h: 0 1 2 | 3"]
}

test "so can gaps in every collar of a herd that wanders, if they're at different hours" {
  route = Route { stops: [(0, 0), (0, 0), (2, 6), (0, 2), (2, 4), (0, 2)] }
  var reports: Reports = Map()
  for at, (period, from, to) in [(1, 129, 151), (1, 120, 144), (1, 120, 144), (4, 132, 148)] {
    reports["{at}"] =
      collar(period, hour => if from < hour < to { none } else { route.meters(hour) })
  }

  expect show(reports).changes() == ["Parting 6 May 9h: 0 | 1 2 3", "Reunion 7 May 5h: 0 | 1 2 3"]
}

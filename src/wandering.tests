// Ten days of a herd that wanders between some collars' reports, and of groups that meet briefly.
// Near is 1 km, and a meeting has to last for 12 hours.
import ./reports { Reports }
import ./trips { Other, collar, far, last_hour, may, show }

const hill = -3002  // Latitude 68.973, in meters north of home.

fn hill_by_day(hour: Int) -> Int {
  if 6 <= hour % 24 <= 17 { hill } else { 0 }
}

fn home_herd(meters: fn(Int) -> Int, period: Int = 1, first: Int = 0) -> Reports {
  var reports: Reports = Map()
  for name in ["Home1", "Home2", "Home3"] {
    reports[name] = collar(period, hour => meters(hour), first)
  }

  reports
}

// Two animals are far, but are at home for three hours of each day from the hour `first`.
fn add_callers(edit reports: Reports, first: Int) {
  for name in ["Away1", "Away2"] {
    reports[name] =
      collar(1, hour => if hour >= first and (hour - first) % 24 < 3 { 0 } else { far })
  }
}

// Where an animal is that's far on these days of May, and otherwise at home.
fn far_on(days: [Int], hour: Int) -> Int {
  if days.has(hour / 24 + 1) { far } else { 0 }
}

test "a daily collar that reports whenever two groups meet doesn't join them" {
  does_wander = each(true, false)
  var reports = home_herd(hour => if does_wander { hill_by_day(hour) } else { 0 })
  add_callers(edit reports, may(3, 23))
  reports["Daily"] = collar(24, hour => far_on([1, 2, 3], hour))
  shown = show(reports)
  expect shown.changes() == []
  expect shown.group("Daily", 0) == shown.group("Away1", 0)
  expect shown.group("Daily", 0) != shown.group("Home1", 0)
}

test "an animal that only meets the herd at night has no reunion, even if some collars only report then" {
  var reports = home_herd(hill_by_day)
  reports["Still"] = collar(1, hour => far_on([3, 4], hour))
  expect show(reports).changes() == ["Parting 3 May 0h: Home1 Home2 Home3 | Still"]

  reports["Daily"] = collar(24, _ => 0)
  expect show(reports).changes() == ["Parting 3 May 0h: Daily Home1 Home2 Home3 | Still"]

  reports["Stray"] = collar(24, hour => far_on([3, 4], hour))
  expect show(reports)
      .changes()
      .filter(change => change.starts_with("Reunion") and change.contains("Home"))
    == []
}

// A herd goes around these stops, up to 5 km south of home, and is at each for up to 8 hours.
data Route { stops: [(u8, u8); 6] }

fn Route.meters(self, hour: Int) -> Int {
  round = @stops.flat_map(((place, hours)) => List.filled(1 + hours % 8, Int(place % 8) * -700))
  round[hour % round.size]
}

// Home and Away report every hour. From the third day, Away is with Home for up to 11 hours a day.
data Calls { route: Route, arrival: u8, length: u8 }

fn Calls.meters(self, is_away: Bool, hour: Int) -> Int {
  since = hour - 50 - @arrival % 24
  if is_away and (since < 0 or since % 24 > @length % 11) { far } else { @route.meters(hour) }
}

fn Calls.reports(self, others: [Other]) -> Reports {
  var reports: Reports = Map()
  reports["Home"] = collar(1, hour => @meters(false, hour))
  reports["Away"] = collar(1, hour => @meters(true, hour))
  for at, other in others {
    reports["{at}"] = other.reports(hour => @meters(other.goes, hour))
  }

  reports
}

test "two groups that only meet briefly are never one, however seldom other collars report" (
  calls: Calls,
  others: [Other; 4],
) {
  shown = show(calls.reports(others))
  for hour in 0..=last_hour {
    expect shown.group("Home", hour) != shown.group("Away", hour)
  }
}

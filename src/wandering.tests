// Ten days of a herd that wanders between some collars' reports, and of groups that meet briefly.
// Near is 1 km, and a meeting has to last for 12 hours.
import ./reports { Reports }
import ./trips { collar, far, may, show }

const hill = -3002  // Latitude 68.973, in meters north of home.

fn hill_by_day(hour: Int) -> Int {
  if 6 <= hour % 24 <= 17 { hill } else { 0 }
}

fn home_herd(meters: fn(Int) -> Int, period: Int = 1, first: Int = 0) -> Reports {
  var reports: Reports = Map()
  for name in ["Home1", "Home2", "Home3"] {
    reports[name] = collar(period, hour => meters(hour), first)
  }

  reports
}

// Two animals are far, but are at home for three hours of each day from the hour `first`.
fn add_callers(edit reports: Reports, first: Int) {
  for name in ["Away1", "Away2"] {
    reports[name] =
      collar(1, hour => if hour >= first and (hour - first) % 24 < 3 { 0 } else { far })
  }
}

// Where an animal is that's far on these days of May, and otherwise at home.
fn far_on(days: [Int], hour: Int) -> Int {
  if days.has(hour / 24 + 1) { far } else { 0 }
}

test "a daily collar that reports whenever two groups meet doesn't join them" {
  does_wander = each(true, false)
  var reports = home_herd(hour => if does_wander { hill_by_day(hour) } else { 0 })
  add_callers(edit reports, may(3, 23))
  reports["Daily"] = collar(24, hour => far_on([1, 2, 3], hour))
  shown = show(reports)
  expect shown.changes() == []
  expect shown.group("Daily", 0) == shown.group("Away1", 0)
  expect shown.group("Daily", 0) != shown.group("Home1", 0)
}

test "an animal that only meets the herd at night has no reunion, even if some collars only report then" {
  var reports = home_herd(hill_by_day)
  reports["Still"] = collar(1, hour => far_on([3, 4], hour))
  expect show(reports).changes() == ["Parting 3 May 0h: Home1 Home2 Home3 | Still"]

  reports["Daily"] = collar(24, _ => 0)
  expect show(reports).changes() == ["Parting 3 May 0h: Daily Home1 Home2 Home3 | Still"]

  reports["Stray"] = collar(24, hour => far_on([3, 4], hour))
  expect show(reports)
      .changes()
      .filter(change => change.starts_with("Reunion") and change.contains("Home"))
    == []
}

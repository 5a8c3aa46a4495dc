// Ten days of a herd that wanders between some collars' reports, and of groups that meet briefly.
// Near is 1 km, and a meeting has to last for 12 hours.
import ./collars { Other, Route, collar, far, last_hour, may }
import ./geo { are_near }
import ./helpers { may_day }
import ./herds { at_home, herd_of, three, two }
import ./reports { Report, Reports }
import ./season { Season }
import ./shown { show }
import ./sightings { Sightings }

const hill = -3002  // Latitude 68.973, in meters north of home.

fn hill_by_day(hour: Int) -> Int {
  if 6 <= hour % 24 <= 17 { hill } else { 0 }
}

fn wandering_herd(period: Int = 1) -> Reports {
  herd_of(three, collar(period, hour => hill_by_day(hour)))
}

// Two animals are far, but are at home for three hours of each day from the hour `first`.
fn add_callers(edit reports: Reports, first: Int) {
  for name in two {
    reports[name] =
      collar(1, hour => if hour >= first and (hour - first) % 24 < 3 { 0 } else { far })
  }
}

// Where an animal is that's far on these days of May, and otherwise at home.
fn far_on(days: [Int], hour: Int) -> Int {
  if days.has(hour / 24 + 1) { far } else { 0 }
}

test "a daily collar that reports whenever two groups meet doesn't join them" {
  does_wander = each(true, false)
  var reports = if does_wander { wandering_herd() } else { at_home() }
  add_callers(edit reports, may(3, 23))
  reports["Daily"] = collar(24, hour => far_on([1, 2, 3], hour))
  shown = show(reports)
  expect shown.changes() == []
  expect shown.group("Daily", 0) == shown.group("Away1", 0)
  expect shown.group("Daily", 0) != shown.group("Home1", 0)
}

test "an animal that only meets the herd at night has no reunion, even if some collars only report then" {
  var reports = wandering_herd()
  reports["Still"] = collar(1, hour => far_on([3, 4], hour))
  expect show(reports).changes() == ["Parting 3 May 0h: Home1 Home2 Home3 | Still"]

  reports["Daily"] = collar(24, _ => 0)
  expect show(reports).changes() == ["Parting 3 May 0h: Daily Home1 Home2 Home3 | Still"]

  reports["Stray"] = collar(24, hour => far_on([3, 4], hour))
  expect show(reports)
      .changes()
      .filter(change => change.starts_with("Reunion") and change.contains("Home"))
    == []
}

// Home and Away report every hour. From the third day, Away is with Home for up to 11 hours a day.
data Calls { route: Route, arrival: u8, length: u8 }

fn Calls.meters(self, is_away: Bool, hour: Int) -> Int {
  since = hour - 50 - @arrival % 24
  if is_away and (since < 0 or since % 24 > @length % 11) { far } else { @route.meters(hour) }
}

fn Calls.reports(self, others: [Other]) -> Reports {
  var reports: Reports = Map()
  reports["Home"] = collar(1, hour => @meters(false, hour))
  reports["Away"] = collar(1, hour => @meters(true, hour))
  for at, other in others {
    reports["{at}"] = other.reports(hour => @meters(other.goes, hour))
  }

  reports
}

test "two groups that only meet briefly are never one, however seldom other collars report" (
  calls: Calls,
  others: [Other; 4],
) {
  shown = show(calls.reports(others))
  for hour in 0..=last_hour {
    expect shown.group("Home", hour) != shown.group("Away", hour)
  }
}

// The changes when Daily leaves the others after 2 May, and is back on 5 May.
fn out_and_back(others: Str = "Home1 Home2 Home3") -> List<Text> {
  ["Parting 2 May 3h: Daily | {others}", "Reunion 4 May 22h: Daily | {others}"]
}

test "a daily collar that comes back is with the herd, though the herd wanders by day" {
  var reports = wandering_herd(period: each(1, 4))
  reports["Daily"] = collar(24, hour => far_on([3, 4], hour))
  expect show(reports).changes() == out_and_back()

  reports["Daily2"] = collar(24, _ => 0)
  expect show(reports).changes() == out_and_back("Daily2 Home1 Home2 Home3")
}

test "a daily collar that comes from another group joins the wandering herd" {
  var reports = wandering_herd()
  for name in two { reports[name] = collar(1, _ => far) }
  reports["Daily"] = collar(24, hour => far_on([1, 2, 3, 4], hour))
  expect show(reports).changes()
    == ["Parting 4 May 3h: Away1 Away2 | Daily", "Reunion 4 May 22h: Daily | Home1 Home2 Home3"]
}

test "two reports from among a wandering herd are a reunion, and one isn't" {
  var reports = wandering_herd()
  reports["Daily"] = collar(24, hour => far_on([3, 4, 6, 7, 8, 9, 10, 11], hour))
  expect show(reports).changes() == ["Parting 2 May 3h: Daily | Home1 Home2 Home3"]

  reports["Daily"] = collar(24, hour => far_on([3, 4, 7, 8, 9, 10, 11], hour))
  expect show(reports).changes() == out_and_back() + ["Parting 6 May 3h: Daily | Home1 Home2 Home3"]
}

test "two reports from among a resting herd are a reunion, however seldom that herd reports" {
  var reports = at_home(period: each(16, 24, 48), first: 12)
  reports["Daily"] = collar(24, hour => if may(5, 0) <= hour <= may(6, 0) { 0 } else { far })
  expect show(reports).changes() == [
    "Reunion 4 May 22h: Daily | Home1 Home2 Home3",
    "Parting 6 May 3h: Daily | Home1 Home2 Home3",
  ]
}

test "one report is no reunion, even if the herd reports twice beside its straight lines" {
  var reports = at_home(period: each(1, 4, 12, 24))
  reports["Daily"] = collar(24, hour => if hour == may(5, 12) { 0 } else { 1500 }, first: 12)
  expect show(reports).changes() == []
}

test "a collar that comes back is with the herd, though some of its reports fall while the herd is on its way" {
  var reports = wandering_herd(period: 4)
  period = each(2, 3, 4, 6)
  first = each(0..6) % period
  reports["Stray"] = collar(
    period,
    hour => if may(3, 0) <= hour < may(5, 0) { far } else { hill_by_day(hour) },
    first,
  )
  shown = show(reports)
  for hour in may(5, 6)..may(10, 0) {
    expect shown.group("Stray", hour) == shown.group("Home1", hour)
  }
}

test "two reports with silence between them are no reunion" {
  var reports = wandering_herd()
  reports["Daily"] = collar(24, hour => {
    if may(6, 0) <= hour <= may(7, 0) { none } else { far_on([3, 4, 9, 10, 11], hour) }
  })

  expect show(reports).changes().filter(change => change.starts_with("Reunion")) == []
}

test "a daily collar in the herd doesn't bring in one that's never heard with it" {
  var reports = wandering_herd()
  reports["Daily"] = collar(24, _ => 0)
  reports["Noon"] = collar(24, hour => far_on([3, 4], hour), first: 12)
  expect show(reports).changes().filter(change => change.starts_with("Reunion")) == []
}

// Returns the hours of the reports from the hour `from` on.
fn hours_from(reports: [Report], from: Int) -> List<Int> {
  reports.map(found => (found.time - may_day).seconds() / 3600).filter(hour => hour >= from)
}

// Home reports every hour, and the others keep with it.
fn Route.reports(self, others: [Other]) -> Reports {
  var reports: Reports = Map()
  reports["Home"] = collar(1, hour => @meters(hour))
  for at, other in others { reports["{at}"] = other.reports(hour => @meters(hour)) }
  reports
}

test "an animal is with a herd from its first report there, however seldom it reports and wherever they go" (
  route: Route,
  stray: Other,
  delay: u8,
  others: [Other; 3],
) {
  arrival = 100 + Int(delay % 40)
  own = stray.reports(hour => if hour < arrival { far } else { route.meters(hour) })
  var reports = route.reports(others)
  reports["Stray"] = own
  shown = show(reports)
  expect shown.braid.changes.map(change => change.kind) == [:reunion]
  for hour in hours_from(own, arrival)[0]..=last_hour {
    for name in shown.names { expect shown.group(name, hour) == shown.group("Home", hour) }
  }

  for hour in hours_from(own, 0).filter(hour => hour < arrival) {
    expect shown.group("Stray", hour) != shown.group("Home", hour)
  }
}

test "a collar that keeps with one of two groups is always with one of them, though they meet daily" (
  calls: Calls,
  others: [Other; 4],
) {
  shown = show(calls.reports(others))
  for hour in 48..=last_hour {
    sides = [shown.group("Home", hour), shown.group("Away", hour)]
    for name in shown.names { expect sides.has(shown.group(name, hour)) }
  }
}

test "a daily collar isn't kept from the herd by old companions that call between its reports" {
  var reports = wandering_herd()
  add_callers(edit reports, may(4, 3))
  reports["Daily"] = collar(24, hour => far_on([1, 2, 3], hour))
  expect show(reports).changes()
    == ["Parting 4 May 6h: Away1 Away2 | Daily", "Reunion 4 May 6h: Daily | Home1 Home2 Home3"]
}

test "a visitor to a wandering herd of daily collars doesn't bring its own group along" {
  var reports = wandering_herd(period: 24)
  reports["Away"] = collar(24, _ => far, first: 12)
  reports["Visitor"] =
    collar(1, hour => if may(4, 0) <= hour <= may(5, 0) { hill_by_day(hour) } else { far })
  expect show(reports).changes() == [
    "Parting 4 May 0h: Away | Visitor",
    "Reunion 4 May 0h: Home1 Home2 Home3 | Visitor",
    "Parting 5 May 1h: Home1 Home2 Home3 | Visitor",
    "Reunion 5 May 1h: Away | Visitor",
  ]
}

test "a collar that changes groups is with its new one, though the old one calls every day" (
  calls: Calls,
  mover: Other,
  delay: u8,
) {
  arrival = 50 + Int(delay % 48)
  own = mover.reports(hour => calls.meters(hour < arrival, hour))
  var reports = calls.reports([])
  reports["Mover"] = own
  shown = show(reports)

  // A separation has to last, so it may have to wait for the end of the next day's call.
  for hour in hours_from(own, hours_from(own, arrival)[0] + 24) {
    if calls.meters(true, hour) == far {
      expect shown.group("Mover", hour) == shown.group("Home", hour)
    }
  }
}

test "in a herd that wanders together, near animals are in one cluster, even between reports" (
  route: Route,
  others: [Other; 4],
) {
  season = Season.new(route.reports(others))
  seen = Sightings.new(season.positions, season.names.size, 1000, 12)
  for hour, positions in season.positions {
    // After its last report, a collar is taken to stay where it was, and not with the herd.
    if seen.gaps[hour].any(gap => gap.to > last_hour) { break }
    for a in 0..positions.size {
      for b in 0..a {
        if are_near(positions[a].point(), positions[b].point(), 1000) {
          expect seen.hours[hour][a].cluster() == seen.hours[hour][b].cluster()
        }
      }
    }
  }
}

test "no collar hides the parting of two groups that go on meeting every day" (
  calls: Calls,
  others: [Other; 4],
) {
  parting = 51 + Int(calls.arrival % 24) + calls.length % 11
  var reports = calls.route.reports([])
  reports["Away"] = collar(1, hour => calls.meters(hour >= parting, hour))
  for at, other in others {
    reports["{at}"] = other.reports(hour => calls.meters(other.goes and hour >= parting, hour))
  }

  shown = show(reports)
  for hour in 0..=last_hour {
    expect (shown.group("Home", hour) == shown.group("Away", hour)) == (hour < parting)
  }
}

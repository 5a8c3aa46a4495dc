// Ten days of two groups that are less than twice the chosen distance apart, and of animals that
// link them. Near is 1 km, and a meeting has to last for 12 hours.
import ./collars { collar, far, last_hour, may }
import ./herds { at_home, three, two, two_groups }
import ./reports { Reports }
import ./shown { show }

const away = 1779  // Latitude 69.016, in meters north of home.
const midway = 890

// Walker is midway from 5 May at 04:00 through the hour `to`, and then with the two.
fn with_walker(to: Int, period: Int = 1) -> Reports {
  var reports = two_groups(away, period)
  reports["Walker"] =
    collar(period, hour => if hour < may(5, 4) { 0 } else if hour <= to { midway } else { away })
  reports
}

fn walker_moves(when: Str) -> List<Text> {
  ["Parting {when}: Home1 Home2 Home3 | Walker", "Reunion {when}: Away1 Away2 | Walker"]
}

test "an animal that walks from one group to another changes groups alone, once it's clear" {
  expect show(with_walker(may(5, 4))).changes() == walker_moves("5 May 5h")
  expect show(with_walker(may(5, 15))).changes() == walker_moves("5 May 16h")
  expect show(with_walker(may(5, 0), period: 4)).changes() == walker_moves("5 May 3h")
}

test "if it stays between them for the chosen time, the groups reunite" {
  expect show(with_walker(may(5, 16))).changes() == [
    "Reunion 5 May 4h: Away1 Away2 | Home1 Home2 Home3 Walker",
    "Parting 5 May 17h: Away1 Away2 Walker | Home1 Home2 Home3",
  ]
}

// Daily reports from midway between two groups 1.6 km apart on these days of May.
fn with_daily(days: [Int]) -> Reports {
  var reports = two_groups(apart: 1557)
  reports["Daily"] = collar(24, hour => if days.has(hour / 24 + 1) { 778 } else { 0 })
  reports
}

test "one report from between two groups doesn't reunite them, however long its straight lines do" {
  shown = show(with_daily([5]))
  expect shown.changes() == []
  for hour in 0..=last_hour {
    expect shown.group("Daily", hour) == shown.group("Home1", hour)
  }
}

test "two such reports do, from when the straight line first links them" {
  sides = "Away1 Away2 | Daily Home1 Home2 Home3"
  expect show(with_daily([5, 6])).changes()
    == ["Reunion 4 May 18h: {sides}", "Parting 6 May 7h: {sides}"]
}

test "an earlier report from between them is judged apart from the next two" {
  sides = "Away1 Away2 | Daily Home1 Home2 Home3"
  expect show(with_daily([3, 7, 8])).changes()
    == ["Reunion 6 May 18h: {sides}", "Parting 8 May 7h: {sides}"]
  expect show(with_daily([3, 7])).changes() == []
}

test "collars may take turns as the link" {
  var reports = two_groups(apart: 1557)
  for (name, from) in [("Link1", may(5, 4)), ("Link2", may(5, 12))] {
    reports[name] = collar(1, hour => if from <= hour < from + 8 { 778 } else { 0 })
  }

  sides = "Away1 Away2 | Home1 Home2 Home3 Link1 Link2"
  expect show(reports).changes() == ["Reunion 5 May 4h: {sides}", "Parting 5 May 20h: {sides}"]
}

test "a break of one hour is enough, and a chain that lasts is dated from after it" {
  var reports = two_groups(away)
  reports["Link"] = collar(1, hour => {
    if hour == may(5, 10) { away } else if may(5, 4) <= hour { midway } else { 0 }
  })

  expect show(reports).changes() == ["Reunion 5 May 11h: Away1 Away2 | Home1 Home2 Home3 Link"]
}

test "an animal that has gone over doesn't reunite the groups because another follows it on foot" {
  var reports = with_walker(may(5, 4))
  reports["First"] = collar(1, hour => if hour < may(5, 0) { 0 } else { away })
  expect show(reports).changes() == walker_moves("5 May 5h").map(text => {
    text
      .replace("Home1 Home2 Home3 | Walker", "First Walker | Home1 Home2 Home3")
      .replace("Away2 | ", "Away2 | First ")
  })
}

test "nor does a walker reunite groups that are only passing each other" {
  var reports = with_walker(may(5, 4))
  for name in three {
    reports[name] = collar(1, hour => (hour - may(5, 4)).abs() * -500)
  }

  reports["Walker"] = collar(1, hour => {
    if hour < may(5, 4) {
      (may(5, 4) - hour) * -500
    } else if hour == may(5, 4) {
      midway
    } else {
      away
    }
  })

  expect show(reports).changes() == walker_moves("5 May 5h")
}

test "a chain that lasts is a reunion from its first hour, though one animal doesn't stay with it" {
  var reports = two_groups(away)
  reports["Link"] = collar(1, hour => if hour < may(5, 4) { 0 } else { midway })
  after: Int? = each(none, -far)
  reports["Home3"] = collar(1, hour => if hour < may(5, 9) { 0 } else { after })
  expect show(reports).changes()[0] == "Reunion 5 May 4h: Away1 Away2 | Home1 Home2 Home3 Link"
}

test "an animal that's always in and out of a herd's edge doesn't hold up its reunion" {
  var reports = two_groups(away)
  for name in two {
    reports[name] = collar(1, hour => if hour < may(5, 4) { far } else { midway })
  }

  reports["Edge"] = collar(1, hour => if hour % 6 == 5 { -1050 } else { -950 })
  expect show(reports).changes() == ["Reunion 5 May 4h: Away1 Away2 | Edge Home1 Home2 Home3"]
}

test "nor does a daily collar that has no report from the meeting" {
  var reports = two_groups(away)
  for name in three {
    reports[name] = collar(1, hour => if may(5, 4) <= hour < may(5, 20) { away } else { 0 })
  }

  reports["Daily"] = collar(24, _ => 0)
  reports["Slow"] = collar(1, hour => {
    if hour == may(5, 4) { midway } else if may(5, 4) < hour < may(5, 20) { away } else { 0 }
  })

  expect show(reports).changes()[0]
    == "Reunion 5 May 4h: Away1 Away2 | Daily Home1 Home2 Home3 Slow"
}

test "nor do animals that a silent link holds to their group" {
  var reports = at_home(period: 4)
  reports["Link"] = collar(1, hour => if hour < may(3, 0) { midway } else { none })
  reports["Front"] = collar(1, _ => away)
  reports["Guest"] = collar(1, hour => if hour < may(5, 4) { far } else { away })
  reports["Daily"] = collar(24, _ => 0, first: 1)
  expect show(reports).changes() == ["Reunion 5 May 4h: Daily Front Home1 Home2 Home3 | Guest"]
}

// Where an animal is, on its way between Home and Away.
type Stop = at_home | between | at_away

// From 4 May, it's at each stop for up to 16 hours, and then with one of the groups for good.
data Walk { starts_away: Bool, delay: u8, stops: [(Stop, u8); 3], ends_away: Bool }

fn Walk.stop_at(self, hour: Int) -> Stop {
  var until = may(4, 0) + @delay % 36
  if hour < until {
    return if @starts_away { :at_away } else { :at_home }
  }

  for (stop, hours) in @stops {
    until += 1 + hours % 16
    if hour < until { return stop }
  }

  if @ends_away { :at_away } else { :at_home }
}

// Home and Away are from 1.1 to 1.9 km apart throughout. They rest, or both walk the same way.
data Neighbors { spacing: u8, pace: u8, walks: [Walk; 4] }

fn Neighbors.meters(self, stop: Stop, hour: Int) -> Int {
  hour * [0, 100, -300][@pace % 3] + (1100 + Int(@spacing) * 3) * Int(stop) / 2
}

fn Neighbors.groups(self, periods: [Int]) -> Reports {
  var reports: Reports = Map()
  reports["Home"] = collar(periods[0], hour => @meters(:at_home, hour))
  reports["Away"] = collar(periods[1], hour => @meters(:at_away, hour))
  reports
}

// The model only knows that the groups are linked while some animal is between them.
test "two groups reunite if animals are between them for the chosen time, and not otherwise" (
  near: Neighbors,
) {
  var reports = near.groups([1, 1])
  for at, walk in near.walks {
    reports["{at}"] = collar(1, hour => near.meters(walk.stop_at(hour), hour))
  }

  is_linked =
    List.filled_by(last_hour + 1, hour => near.walks.any(walk => walk.stop_at(hour) is :between))
  lasting = List
    .filled_by(last_hour - 12, hour => hour)
    .first_where(hour => is_linked[hour..hour + 13].all(linked => linked))
  shown = show(reports)
  as_one = shown.hours_together("Home", "Away")
  if lasting is some(start) {
    // As with any meeting, an animal that has already gone over can date it earlier.
    expect as_one.has(start) and as_one[0] >= start - 12
    expect not is_linked[as_one[0]..start].has(true)
  } else {
    expect as_one == []
  }

  for at, walk in near.walks {
    side = if walk.ends_away { "Away" } else { "Home" }
    expect shown.group("{at}", may(9, 0)) == shown.group(side, may(9, 0))
  }
}

test "nor do straight lines reunite them, if the reports from between are all within that time" (
  near: Neighbors,
  schedules: [u8; 6],
  firsts: [u8; 4],
) {
  // Groups that migrate this close, on different schedules, are README.md's limit on chains.
  choices = if near.pace % 3 == 0 { 3 } else { 1 }
  var reports = near.groups(schedules[4..].map(schedule => [1, 2, 4][schedule % choices]))
  for at, walk in near.walks {
    period = [24, 1, 4, 12, 48][schedules[at] % 5]
    reports["{at}"] = collar(period, hour => {
      stop = walk.stop_at(hour)
      is_too_late = stop is :between and not (may(5, 0) <= hour < may(5, 12))
      near.meters(if is_too_late { :at_home } else { stop }, hour)
    }, Int(firsts[at]) % period)
  }

  expect show(reports).hours_together("Home", "Away") == []
}

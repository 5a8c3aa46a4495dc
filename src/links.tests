// Ten days of two groups that are less than twice the chosen distance apart, and of animals that
// link them. Near is 1 km, and a meeting has to last for 12 hours.
import ./reports { Report, Reports }
import ./trips { Shown, collar, far, last_hour, may, show }

const away = 1779  // Latitude 69.016, in meters north of home.
const midway = 890

fn two_groups(apart: Int = away, period: Int = 1) -> Reports {
  var reports: Reports = Map()
  for name in ["Home1", "Home2", "Home3"] { reports[name] = collar(period, _ => 0) }
  for name in ["Away1", "Away2"] { reports[name] = collar(period, _ => apart) }
  reports
}

// Walker is midway from 5 May at 04:00 through the hour `to`, and then with the two.
fn with_walker(to: Int, period: Int = 1) -> Reports {
  var reports = two_groups(period: period)
  reports["Walker"] =
    collar(period, hour => if hour < may(5, 4) { 0 } else if hour <= to { midway } else { away })
  reports
}

fn walker_moves(when: Str) -> List<Text> {
  ["Parting {when}: Home1 Home2 Home3 | Walker", "Reunion {when}: Away1 Away2 | Walker"]
}

test "an animal that walks from one group to another changes groups alone, once it's clear" {
  expect show(with_walker(may(5, 4))).changes() == walker_moves("5 May 5h")
  expect show(with_walker(may(5, 15))).changes() == walker_moves("5 May 16h")
  expect show(with_walker(may(5, 0), period: 4)).changes() == walker_moves("5 May 3h")
}

test "if it stays between them for the chosen time, the groups reunite" {
  expect show(with_walker(may(5, 16))).changes() == [
    "Reunion 5 May 4h: Away1 Away2 | Home1 Home2 Home3 Walker",
    "Parting 5 May 17h: Away1 Away2 Walker | Home1 Home2 Home3",
  ]
}

// Daily reports from midway between two groups 1.6 km apart on these days of May.
fn with_daily(days: [Int]) -> Reports {
  var reports = two_groups(apart: 1557)
  reports["Daily"] = collar(24, hour => if days.has(hour / 24 + 1) { 778 } else { 0 })
  reports
}

test "one report from between two groups doesn't reunite them, however long its straight lines do" {
  shown = show(with_daily([5]))
  expect shown.changes() == []
  for hour in 0..=last_hour {
    expect shown.group("Daily", hour) == shown.group("Home1", hour)
  }
}

test "two such reports do, from when the straight line first links them" {
  sides = "Away1 Away2 | Daily Home1 Home2 Home3"
  expect show(with_daily([5, 6])).changes()
    == ["Reunion 4 May 18h: {sides}", "Parting 6 May 7h: {sides}"]
}

test "collars may take turns as the link" {
  var reports = two_groups(apart: 1557)
  for (name, from) in [("Link1", may(5, 4)), ("Link2", may(5, 12))] {
    reports[name] = collar(1, hour => if from <= hour < from + 8 { 778 } else { 0 })
  }

  sides = "Away1 Away2 | Home1 Home2 Home3 Link1 Link2"
  expect show(reports).changes() == ["Reunion 5 May 4h: {sides}", "Parting 5 May 20h: {sides}"]
}

// Ten days of a herd whose collars report on different schedules, from the reports to the partings
// and reunions. Near is 1 km, and a separation has to last for 12 hours.
import ./braid { Braid }
import ./helpers { report }
import ./reports { Report, Reports }
import ./season { Season }
import ./sightings { Sightings }

const last_hour = 240
const far = 9007  // Latitude 69.081, in meters north of home.

fn may(day: Int, hour: Int) -> Int { (day - 1) * 24 + hour }

// `meters` says where the animal is at an hour, or none if that report is missing.
fn collar(period: Int, meters: fn(Int) -> Int?, first: Int = 0) -> List<Report> {
  var found = List<Report>()
  for hour in first..=last_hour by period {
    found.push(report(1h * hour, meters(hour) else continue))
  }

  found
}

// Three animals stay at home, and two are far from the hour `from` through the hour `to`.
fn herd(from: Int, to: Int, period: Int = 1) -> Reports {
  var reports: Reports = Map()
  for name in ["Home1", "Home2", "Home3"] { reports[name] = collar(period, _ => 0) }
  for name in ["Away1", "Away2"] {
    reports[name] = collar(period, hour => if from <= hour <= to { far } else { 0 })
  }

  reports
}

type Shown { names: List<Text>, braid: Braid }

fn show(reports: Reports) -> Shown {
  season = Season.new(reports) catch _ { panic("there are ten days of reports") }
  braid = Braid.new(Sightings.new(season.positions, reports.size, 1000), 12)
  Shown { names: season.names, braid }
}

fn Shown.changes(self) -> List<Text> {
  @braid.changes.map(change => {
    sides = change.sides.map(side => side.map(at => @names[at]).join(" "))
    "{change.kind.title} {change.hour / 24 + 1} May {change.hour % 24}h: {sides.sorted().join(" | ")}"
  })
}

test "a daily collar at home doesn't hide a trip" {
  var reports = herd(may(3, 2), may(4, 17))
  reports["Daily"] = collar(24, _ => 0)
  expect show(reports).changes() == [
    "Parting 3 May 2h: Away1 Away2 | Daily Home1 Home2 Home3",
    "Reunion 4 May 18h: Away1 Away2 | Daily Home1 Home2 Home3",
  ]
}

test "one missed report doesn't hide a trip" {
  var reports = herd(may(3, 6), may(3, 18), period: 6)
  missed = may(3, each(6, 12, 18))
  reports["Home1"] = collar(6, hour => if hour == missed { none } else { 0 })
  expect show(reports).changes() == [
    "Parting 3 May 1h: Away1 Away2 | Home1 Home2 Home3",
    "Reunion 4 May 0h: Away1 Away2 | Home1 Home2 Home3",
  ]
}

test "a daily collar that's heard once on a trip goes with it" {
  var reports = herd(may(3, 2), may(4, 17))
  reports["Daily"] = collar(24, hour => if hour == may(4, 0) { far } else { 0 })
  expect show(reports).changes() == [
    "Parting 3 May 2h: Away1 Away2 Daily | Home1 Home2 Home3",
    "Reunion 4 May 18h: Away1 Away2 Daily | Home1 Home2 Home3",
  ]
}

test "a trip that's too short isn't shown, with a daily collar in the herd" {
  var reports = herd(may(3, 2), may(3, 11))
  reports["Daily"] = collar(24, _ => 0)
  expect show(reports).changes() == []
}

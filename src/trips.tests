// Ten days of a herd whose collars report on different schedules, from the reports to the partings
// and reunions. Near is 1 km, and a separation has to last for 12 hours.
import ./collars { Other, collar, far, last_hour, may, on_trip }
import ./helpers { may_day }
import ./herds { at_home, joined, two, two_groups, with_trip }
import ./reports { Reports }
import ./shown { show }

test "a daily collar at home doesn't hide a trip" {
  var reports = with_trip(may(3, 2), may(4, 17))
  reports["Daily"] = collar(24, _ => 0)
  expect show(reports).changes() == [
    "Parting 3 May 2h: Away1 Away2 | Daily Home1 Home2 Home3",
    "Reunion 4 May 18h: Away1 Away2 | Daily Home1 Home2 Home3",
  ]
}

test "one missed report doesn't hide a trip" {
  var reports = with_trip(may(3, 6), may(3, 18), period: 6)
  missed = may(3, each(6, 12, 18))
  reports["Home1"] = collar(6, hour => if hour == missed { none } else { 0 })
  expect show(reports).changes() == [
    "Parting 3 May 1h: Away1 Away2 | Home1 Home2 Home3",
    "Reunion 4 May 0h: Away1 Away2 | Home1 Home2 Home3",
  ]
}

test "a daily collar that's heard once on a trip goes with it" {
  var reports = with_trip(may(3, 2), may(4, 17))
  reports["Daily"] = collar(24, hour => if hour == may(4, 0) { far } else { 0 })
  expect show(reports).changes() == [
    "Parting 3 May 2h: Away1 Away2 Daily | Home1 Home2 Home3",
    "Reunion 4 May 18h: Away1 Away2 Daily | Home1 Home2 Home3",
  ]
}

test "a daily collar that misses a whole trip stays where it seems to be, or else with the most" {
  // The animals at home are the fewer.
  var reports = with_trip(may(3, 2), may(3, 20))
  reports["Daily"] = collar(24, _ => 0)
  _ = reports.swap_remove("Home2")
  _ = reports.swap_remove("Home3")
  expect show(reports).changes()[0] == "Parting 3 May 2h: Away1 Away2 | Daily Home1"

  // The herd moves on that day, so the daily collar seems to be between the two sides.
  reports["Home1"] = collar(1, hour => if hour > may(4, 3) { far } else { 0 })
  for name in two {
    reports[name] = collar(1, hour => if hour >= may(3, 14) { far } else { 0 })
  }

  reports["Daily"] = collar(24, hour => if hour > may(4, 3) { far } else { 0 }, first: 6)
  expect show(reports).changes()[0] == "Parting 3 May 14h: Away1 Away2 Daily | Home1"
}

test "a daily collar at one end of a chain doesn't hide that the chain has broken" {
  var reports: Reports = Map()
  reports["Daily"] = collar(24, _ => 0)
  reports["First"] = collar(1, _ => 1800)
  reports["Last"] = collar(1, _ => 0)
  reports["Link"] = collar(1, hour => if may(3, 2) <= hour <= may(4, 17) { 0 } else { 900 })
  expect show(reports).changes()[0] == "Parting 3 May 2h: Daily Last Link | First"
}

test "daily collars that report together don't settle each other's side" {
  var reports: Reports = Map()
  reports["Away"] = collar(1, hour => if may(3, 2) <= hour <= may(4, 17) { far } else { 0 })
  reports["Home"] = collar(1, _ => 0)
  for name in ["Daily1", "Daily2"] { reports[name] = collar(24, _ => 0) }
  expect show(reports).changes()[0] == "Parting 3 May 2h: Away | Daily1 Daily2 Home"
}

test "a daily collar's straight line between two close groups doesn't link them" {
  var reports = at_home()
  for name in two { reports[name] = on_trip(may(3, 2), may(4, 17), 1200) }
  reports["Daily"] = collar(24, hour => if hour == may(4, 0) { 1200 } else { 0 })
  expect show(reports).changes() == [
    "Parting 3 May 2h: Away1 Away2 Daily | Home1 Home2 Home3",
    "Reunion 4 May 18h: Away1 Away2 Daily | Home1 Home2 Home3",
  ]
}

test "two seldom-heard collars that seem to change places don't link two close groups" {
  var reports: Reports = Map()
  reports["Away"] = collar(1, hour => if hour >= 50 { 1100 } else { 0 })
  reports["Home"] = collar(1, hour => if hour >= 63 { 1100 } else { 0 })
  reports["Aft"] = collar(48, hour => if hour >= 63 { 1100 } else { 0 }, first: 2)
  reports["Ahead"] = collar(24, hour => if hour >= 50 { 1100 } else { 0 }, first: 13)
  reports["Also"] = collar(6, hour => if hour >= 63 { 1100 } else { 0 })
  expect show(reports).changes()[0] == "Parting 3 May 2h: Aft Also Home | Ahead Away"
}

test "a collar isn't put with the side of one that only seems to have reached it" {
  var reports: Reports = Map()
  reports["Away"] = collar(1, hour => if hour >= 50 { 1550 } else { 0 })
  reports["Home"] = collar(1, hour => if hour >= 68 { 1550 } else { 0 })
  reports["Goes"] =
    collar(12, hour => if hour == 55 { none } else if hour >= 50 { 1550 } else { 0 }, first: 7)
  reports["Stays"] =
    collar(12, hour => if hour == 63 { none } else if hour >= 68 { 1550 } else { 0 }, first: 3)
  expect show(reports).changes()[0] == "Parting 3 May 2h: Away Goes | Home Stays"
}

test "a daily collar that's really between two others links them, despite a wild report" {
  pace = each(0, 300)
  wild_hour = each(may(4, 0), may(4, 5))
  var reports: Reports = Map()
  reports["Last"] = collar(1, hour => hour * pace)
  reports["Daily"] = collar(24, hour => hour * pace + 900)
  reports["First"] = collar(1, hour => hour * pace + if hour == wild_hour { far } else { 1800 })
  expect show(reports).changes() == []
}

test "a trip that's too short isn't shown, with a daily collar in the herd" {
  var reports = with_trip(may(3, 2), may(3, 11))
  reports["Daily"] = collar(24, _ => 0)
  expect show(reports).changes() == []
}

// Late is far with the two others until 7 May. After three days of silence, it's heard 1.5 km
// beyond them, and it takes so many hours to reach them.
fn herd_with_late(hours_to_reach: Int) -> Reports {
  var reports = with_trip(may(2, 0), may(7, 15))
  reports["Daily"] = collar(24, _ => 0)
  reports["Late"] = collar(1, hour => {
    if may(3, 0) <= hour < may(6, 2) { return none }
    if may(6, 2) <= hour < may(6, 2) + hours_to_reach { return 10_508 }
    if may(2, 0) <= hour <= may(7, 15) { far } else { 0 }
  })

  reports
}

test "a collar that's heard again near the far group doesn't bring that group home" {
  shown = show(herd_with_late(hours_to_reach: 1))
  expect shown.group("Late", may(6, 2)) == shown.group("Away1", may(6, 2))
  expect shown.changes() == [
    "Parting 2 May 0h: Away1 Away2 Late | Daily Home1 Home2 Home3",
    "Reunion 7 May 16h: Away1 Away2 Late | Daily Home1 Home2 Home3",
  ]
}

test "a daily collar that's first heard where the others may well be is with them" {
  // The herd walks 8 km each morning, so each collar's straight line is far from the other's
  // report.
  var reports: Reports = Map()
  reports["Midnight"] = collar(24, hour => hour / 24 * 8000)
  reports["Noon"] = collar(24, hour => (hour / 24 + 1) * 8000, first: 12)
  shown = show(reports)
  expect shown.group("Noon", 12) == shown.group("Midnight", 12)
}

test "a daily collar that's home before its side doesn't bring that side home" {
  var reports = with_trip(may(3, 2), may(5, 17))
  reports["Daily"] = collar(24, hour => if hour == may(4, 0) { far } else { 0 })
  expect show(reports).changes() == [
    "Parting 3 May 2h: Away1 Away2 Daily | Home1 Home2 Home3",
    "Parting 4 May 22h: Away1 Away2 | Daily",
    "Reunion 4 May 22h: Daily | Home1 Home2 Home3",
    "Reunion 5 May 18h: Away1 Away2 | Daily Home1 Home2 Home3",
  ]

  // If its side is less than the chosen time behind, that's no separation.
  reports = with_trip(may(3, 2), may(5, 5))
  reports["Daily"] = collar(24, hour => if hour == may(4, 0) { far } else { 0 })
  expect show(reports).changes() == [
    "Parting 3 May 2h: Away1 Away2 Daily | Home1 Home2 Home3",
    "Reunion 5 May 6h: Away1 Away2 Daily | Home1 Home2 Home3",
  ]
}

test "a visitor from a group that reports less often doesn't bring that group along" {
  var reports = joined([two_groups(), at_home(period: 6)])
  reports["Visitor"] = collar(1, hour => if may(3, 1) <= hour <= may(3, 14) { far } else { 0 })
  expect show(reports).changes() == [
    "Parting 3 May 1h: Home1 Home2 Home3 | Visitor",
    "Reunion 3 May 1h: Away1 Away2 | Visitor",
    "Parting 3 May 15h: Away1 Away2 | Visitor",
    "Reunion 3 May 15h: Home1 Home2 Home3 | Visitor",
  ]
}

test "nor does a visitor that reports as often as its group, but at other hours" {
  var reports = joined([two_groups(), at_home(period: 2)])
  reports["Visitor"] = collar(2, hour => if 53 <= hour <= 65 { far } else { 0 }, first: 1)
  shown = show(reports)
  expect shown.group("Visitor", 53) == shown.group("Away1", 53)
  expect shown.group("Home1", 53) != shown.group("Away1", 53)
}

// Away goes from 1.1 to 14 km from Home for 13 hours or more, and those two report every hour. It
// ends when Away comes back, or when Home follows.
data Trip { delay: u8, length: u8, distance: u8, does_home_follow: Bool, others: [Other; 4] }

fn Trip.start(self) -> Int { 50 + Int(@delay % 24) }

fn Trip.end(self) -> Int { @start() + 13 + @length % 64 }

fn Trip.meters(self, goes: Bool, hour: Int) -> Int {
  is_there = if hour < @end() { goes and hour >= @start() } else { @does_home_follow }
  if is_there { 1100 + Int(@distance) * 50 } else { 0 }
}

fn Trip.reports(self) -> Reports {
  var reports: Reports = Map()
  reports["Home"] = collar(1, hour => @meters(false, hour))
  reports["Away"] = collar(1, hour => @meters(true, hour))
  for at, other in @others {
    reports["{at}"] = other.reports(hour => @meters(other.goes, hour))
  }

  reports
}

test "a separation that lasts is shown from its first hour, however seldom other collars report" (
  trip: Trip,
) {
  reports = trip.reports()
  shown = show(reports)
  partings = shown.braid.changes.filter(change => change.kind is :parting)
  expect partings.map(change => (change.hour, change.sides.size)) == [(trip.start(), 2)]

  // A collar that reported during the trip is on the side that it really went with.
  for at, other in trip.others {
    own = reports.get("{at}") else panic("it has a collar")
    if own.any(found => trip.start() <= (found.time - may_day).seconds() / 3600 < trip.end()) {
      side = if other.goes { "Away" } else { "Home" }
      expect shown.group("{at}", trip.start()) == shown.group(side, trip.start())
    }
  }
}

// From the third day, the herd walks 8 km in so many hours each morning, and then rests or walks
// back. Its daily collars first report at the hours in `firsts`.
fn walking_herd(hours: Int, does_return: Bool, firsts: [Int], has_hourly: Bool) -> Reports {
  route = List.filled_by(last_hour + 1, hour => {
    (day, into) = (max(hour - 48, 0) / 24, max(hour - 48, 0) % 24)
    out = min(into, hours) * 8000 / hours
    if does_return { out - max(into - 24 + hours, 0) * 8000 / hours } else { day * 8000 + out }
  })

  var reports: Reports = Map()
  if has_hourly { reports["Hourly"] = collar(1, hour => route[hour]) }
  for at, first in firsts { reports["{at}"] = collar(24, hour => route[hour], first) }
  reports
}

test "daily collars that keep with an hourly one don't part, whenever in the day they report" (
  hours: u8,
  does_return: Bool,
  firsts: [u8; 4],
) {
  reports = walking_herd(
    2 + hours % 11,
    does_return,
    firsts.map(first => Int(first % 24)),
    has_hourly: true,
  )
  expect show(reports).changes() == []
}

test "daily collars that report all around the clock don't part, though some pairs look apart" {
  reports = walking_herd(each(2, 4, 6), false, List.filled_by(8, at => at * 3), has_hourly: false)
  expect show(reports).changes() == []
}

test "one wild report from a seldom-heard link doesn't part the chain that it's in" {
  (period, pace) = (each(6, 12, 24), each(0, 300))
  var reports: Reports = Map()
  reports["First"] = collar(1, hour => hour * pace + 1800)
  reports["Link"] = collar(period, hour => hour * pace + if hour == may(4, 0) { far } else { 900 })
  reports["Last"] = collar(1, hour => hour * pace)
  expect show(reports).changes() == []
}

test "a reunion is shown at the hour when its sides meet, however seldom other collars report" (
  trip: Trip,
) {
  reunions = show(trip.reports()).braid.changes.filter(change => change.kind is :reunion)
  expect reunions.map(change => (change.hour, change.sides.size)) == [(trip.end(), 2)]
}

// What one animal does for a while, in a season when two groups are far apart throughout.
type Spell = with_home | with_away | beyond_away | unheard

test "two groups that stay far apart are never one, whatever one other collar does" (
  schedules: [u8; 2],
  has_daily: Bool,
  other: Other,
  spells: [(Spell, u8); 5],
) {
  var places = List.filled(49, if other.goes { far } else { 0 }).map(meters => some(meters))
  for (spell, hours) in spells {
    // A spell has to be over a day to be silence.
    places.grow_by(1 + hours % if spell is :unheard { 60 } else { 30 }, match spell {
      :with_home => 0
      :with_away => far
      :beyond_away => far + 1500
      :unheard => none
    })
  }

  var reports: Reports = Map()
  reports["Home"] = collar([1, 2, 3, 6][schedules[0] % 4], _ => 0)
  reports["Away"] = collar([1, 2, 3, 6][schedules[1] % 4], _ => far)
  reports["Other"] = other.reports(hour => places[min(hour, places.size - 1)])
  if has_daily { reports["Daily"] = collar(24, _ => 0) }

  shown = show(reports)
  for hour in 0..=last_hour {
    expect shown.group("Home", hour) != shown.group("Away", hour)
  }
}

test "a collar that's heard again goes with those it meets within the chosen time, or is alone" {
  hours_to_reach = each(0, 1, 11, 12, 13, 21, 30)
  shown = show(herd_with_late(hours_to_reach))
  with_late =
    shown.names.filter(name => shown.group(name, may(6, 2)) == shown.group("Late", may(6, 2)))
  expect with_late.join(" ") == if hours_to_reach <= 12 { "Away1 Away2 Late" } else { "Late" }
}

// That a split has to last for every pair wins here over showing every separation that lasts.
test "an animal that keeps going between two groups holds them together, but doesn't reunite them" {
  var reports = with_trip(may(3, 0), may(8, 23))
  reports["Rover"] = collar(1, hour => {
    if may(3, 0) <= hour < may(9, 0) and hour / 5 % 2 == 0 { far } else { 0 }
  })

  expect show(reports).changes() == []

  // It stays at home from 6 May.
  reports["Rover"] = collar(1, hour => {
    if may(3, 0) <= hour < may(6, 0) and hour / 5 % 2 == 1 { far } else { 0 }
  })

  expect show(reports).changes()[0] == "Parting 6 May 0h: Away1 Away2 | Home1 Home2 Home3 Rover"

  // It only roves while the groups are already shown apart.
  reports["Rover"] = collar(1, hour => {
    if may(4, 0) <= hour < may(8, 0) and hour / 5 % 2 == 0 { far } else { 0 }
  })

  expect show(reports).changes() == [
    "Parting 3 May 0h: Away1 Away2 | Home1 Home2 Home3 Rover",
    "Reunion 9 May 0h: Away1 Away2 | Home1 Home2 Home3 Rover",
  ]
}

// Ten days of a herd that parts just as a collar stops. Near is 1 km, and a separation has to last
// for 12 hours.
import ./collars { Schedule, collar, may }
import ./herds { at_home, herd_of, joined, three }
import ./shown { show }

const four: [Str; 4] = ["Away1", "Away2", "Away3", "Away4"]

test "a collar that's last heard beside those that stay isn't listed with the many that leave" {
  reports = joined([
    at_home(period: 4, first: 2),
    herd_of(four, collar(4, hour => if hour < may(5, 0) { 0 } else { 1557 })),
    herd_of(["Last"], collar(4, hour => if hour <= may(5, 0) { 0 } else { none })),
  ])

  expect show(reports).changes()
    == ["Parting 4 May 23h: Away1 Away2 Away3 Away4 | Home1 Home2 Home3 Last"]
}

test "two that stop at the same hour each go with their own side" {
  reports = joined([
    at_home(period: 4, first: 2),
    herd_of(four, collar(4, hour => if hour < may(5, 0) { 0 } else { 1557 })),
    herd_of(["LastHome"], collar(4, hour => if hour <= may(5, 0) { 0 } else { none })),
    herd_of(["LastAway"], collar(4, hour => {
      if hour < may(5, 0) { 0 } else if hour == may(5, 0) { 1557 } else { none }
    })),
  ])

  expect show(reports).changes()
    == ["Parting 4 May 23h: Away1 Away2 Away3 Away4 LastAway | Home1 Home2 Home3 LastHome"]
}

test "one that's last heard with daily collars isn't shown leaving before them" {
  reports = joined([
    at_home(period: 12),
    herd_of(four, collar(24, hour => if hour < 80 { 0 } else { 2000 }, first: 1)),
    herd_of(["Last"], collar(12, hour => if hour > 96 {
      none
    } else if hour < 80 {
      0
    } else {
      2000
    })),
  ])

  expect show(reports).changes()
    == ["Parting 4 May 11h: Away1 Away2 Away3 Away4 Last | Home1 Home2 Home3"]
}

// The four go from 1.5 to 14 km away. Last is with either side, and stops up to 30 hours after its
// first report from beside it since they left.
data Farewell {
  home: Schedule,
  away: Schedule,
  last: Schedule,
  delay: u8,
  distance: u8,
  length: u8,
  goes: Bool,
}

test "it goes with the side that it's last heard with, on any schedules" (farewell: Farewell) {
  (start, place) = (80 + Int(farewell.delay % 24), 1500 + Int(farewell.distance) * 50)
  arrival = if farewell.goes { start + farewell.away.period() } else { start }
  end = arrival + farewell.last.period() + farewell.length % 30
  own = farewell.last.reports(hour => {
    if hour >= end { none } else if farewell.goes and hour >= start { place } else { 0 }
  })

  reports = joined([
    herd_of(three, farewell.home.reports(_ => 0)),
    herd_of(four, farewell.away.reports(hour => if hour < start { 0 } else { place })),
    herd_of(["Last"], own),
  ])

  // A straight line can date the parting from after it has stopped.
  shown = show(reports)
  sides = if shown.group("Last", shown.braid.changes[0].hour) is none {
    "Away1 Away2 Away3 Away4 | Home1 Home2 Home3"
  } else if farewell.goes {
    "Away1 Away2 Away3 Away4 Last | Home1 Home2 Home3"
  } else {
    "Away1 Away2 Away3 Away4 | Home1 Home2 Home3 Last"
  }

  expect shown.sides() == [sides]
}

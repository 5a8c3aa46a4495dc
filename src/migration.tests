// Fifteen days of a herd that walks north, while one animal makes a trip to the east. Near is 1 km,
// and a separation has to last for 12 hours.
import ./collars { Schedule, may }
import ./geo { Point }
import ./helpers { may_day }
import ./herds { herd_of, three }
import ./reports { Report, Reports }
import ./shown { show }

// `pace` is in degrees an hour, and `east` says how many degrees it's off the herd's route.
fn walker(period: Int, first: Int, pace: F64, east: fn(Int) -> F64) -> List<Report> {
  var found = List<Report>()
  for hour in first..=may(16, 0) by period {
    point = Point.of_degrees(69.0 + pace * F64(hour), 23.0 + east(hour))
    found.push(Report { time: may_day + 1h * hour, point: point else panic("that's on the globe") })
  }

  found
}

// Away is 3.9 km from the three hourly collars, from 5 through 10 May.
fn herd_with_trip(period: Int, pace: F64) -> Reports {
  var reports = herd_of(three, walker(1, 0, pace, _ => 0.0))
  reports["Away"] =
    walker(period, 0, pace, hour => if may(5, 0) <= hour <= may(10, 0) { 0.1 } else { 0.0 })
  reports
}

test "a daily collar in a migrating herd doesn't hide another's trip" {
  var reports = herd_with_trip(24, 0.003)
  expect show(reports).changes() == [
    "Parting 4 May 7h: Away | Home1 Home2 Home3",
    "Reunion 10 May 18h: Away | Home1 Home2 Home3",
  ]

  reports["Daily"] = walker(24, 12, 0.003, _ => 0.0)
  expect show(reports).changes() == [
    "Parting 4 May 7h: Away | Daily Home1 Home2 Home3",
    "Reunion 10 May 18h: Away | Daily Home1 Home2 Home3",
  ]

  reports["Away"] = walker(24, 0, 0.003, _ => 0.0)
  expect show(reports).changes() == []
}

test "nor does one that reports twice a day, in a herd that's twice as fast" {
  var reports = herd_with_trip(12, 0.006)
  reports["Daily"] = walker(12, 6, 0.006, _ => 0.0)
  expect show(reports).changes() == [
    "Parting 4 May 16h: Away | Daily Home1 Home2 Home3",
    "Reunion 10 May 9h: Away | Daily Home1 Home2 Home3",
  ]
}

// The herd walks up to 1 km an hour. Away is 2.3 to 12 km from it, for two to eight days.
data Migration { speed: u8, delay: u8, length: u8, distance: u8, away: Schedule }

fn Migration.reports(self, others: [Schedule]) -> Reports {
  (pace, start) = (F64(@speed % 10) * 0.001, 72 + Int(@delay % 24))
  (end, east) = (start + 48 + @length % 145, 0.06 + F64(@distance) * 0.001)
  var reports = herd_of(["Home"], walker(1, 0, pace, _ => 0.0))
  reports["Away"] = walker(@away.period(), @away.first(), pace, hour => if start <= hour < end {
    east
  } else {
    0.0
  })

  for at, other in others {
    reports["Other{at}"] = walker(other.period(), other.first(), pace, _ => 0.0)
  }

  reports
}

test "a trip on migration is shown just the same, whichever other collars are in the herd" (
  migration: Migration,
  others: [Schedule; 3],
) {
  alone = show(migration.reports([])).changes()
  expect alone.size == 2
  expect show(migration.reports(others)).changes()
    == alone.map(change => "{change} Other0 Other1 Other2")
}

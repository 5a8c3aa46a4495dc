// Ten days of a herd that some animals leave side by side. Near is 1 km, and a separation has to
// last for 12 hours.
import ./collars { Schedule, collar, last_hour, may }
import ./herds { app_of, at_home, herd_of, three }
import ./shown { show }

// Returns how far an animal has got, if it walks for nine hours from the start of this day of May.
fn walked(hour: Int, day: Int = 5) -> Int { (hour - may(day, 0)).clamp(0, 9) * 1001 }

test "two that leave side by side change groups together, though one reports less often" {
  var reports = at_home()
  reports["Away1"] = collar(6, hour => walked(hour), first: 3)
  reports["Away2"] = collar(12, hour => walked(hour))
  expect show(reports).changes() == ["Parting 5 May 1h: Away1 Away2 | Home1 Home2 Home3"]
  expect app_of(reports, at_least: 2).kept() == [0]
}

test "so do they if the herd isn't heard again until the second has gone" {
  var reports = at_home(period: 12, first: 11)
  reports["Away1"] = collar(12, hour => if hour < may(4, 6) { 0 } else { 4050 }, first: 6)
  reports["Away2"] = collar(24, hour => if hour < may(4, 6) { 0 } else { 4050 }, first: 5)
  expect show(reports).changes() == ["Parting 4 May 6h: Away1 Away2 | Home1 Home2 Home3"]
}

test "they keep together when they come back, and when they leave again" {
  route = List.filled_by(last_hour + 1, hour => walked(hour, 3) - walked(hour, 6) + walked(hour, 8))
  var reports = at_home()
  reports["Away1"] = collar(6, hour => route[hour], first: 3)
  reports["Away2"] = collar(12, hour => route[hour])
  sides = "Away1 Away2 | Home1 Home2 Home3"
  expect show(reports).changes()
    == ["Parting 3 May 1h: {sides}", "Reunion 6 May 9h: {sides}", "Parting 8 May 1h: {sides}"]
}

// Two to four animals walk 3 to 16 km together, in up to a day. They may come back three days
// later.
data Outing {
  home: Schedule,
  walkers: [Schedule; 4],
  count: u8,
  delay: u8,
  hours: u8,
  distance: u8,
  does_return: Bool,
}

fn Outing.meters(self, hour: Int) -> Int {
  (since, hours) = (hour - 50 - @delay % 24, 1 + Int(@hours % 24))
  out = if @does_return { min(since, 96 - since) } else { since }
  out.clamp(0, hours) * (3000 + Int(@distance) * 50) / hours
}

test "animals that keep side by side are on one side of every change, on any schedules" (
  outing: Outing,
) {
  names = List.filled_by(2 + outing.count % 3, at => "Away{at}")
  var reports = herd_of(three, outing.home.reports(_ => 0))
  for at, name in names {
    reports[name] = outing.walkers[at].reports(hour => outing.meters(hour))
  }

  sides = "{names.join(" ")} | Home1 Home2 Home3"
  expect show(reports).sides() == List.filled(if outing.does_return { 2 } else { 1 }, sides)
}

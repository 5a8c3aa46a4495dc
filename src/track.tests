import ./helpers { may_day, meters_north, north, report }

fn positions(reports: [Report], last: Int, silent_after: Int? = none) -> List<Position> {
  first = nearest_hour(may_day)
  hourly(reports, first, first + last, silent_after)
}

// Returns an R for each hour that's reported, a - for one that's estimated and a . for silence.
fn pattern(hours: [Int], last: Int, silent_after: Int? = none) -> Text {
  marks = positions(hours.map(hour => report(1h * hour, 0)), last, silent_after).map(position => {
    match position {
      :silent => "."
      :estimated(_, _) => "-"
      :reported(_) => "R"
    }
  })

  marks.join("")
}

fn meters(reports: [Report], last: Int) -> List<Int> {
  positions(reports, last).map(position => meters_north(position.point() else panic("it's silent")))
}

// Returns the marks for a gap of so many hours, among others of the usual length.
fn gap_among(usual: Int, hours: Int) -> Text {
  before = [0, usual, usual * 2]
  found = pattern(before + before.map(hour => usual * 2 + hours + hour), usual * 4 + hours)
  copy found[usual * 2 + 1..usual * 2 + hours]
}

test "a collar is silent in a gap of more than three of its usual ones" {
  expect gap_among(9, 27) == "-".repeat(26) and gap_among(9, 28) == ".".repeat(27)
  expect gap_among(12, 36) == "-".repeat(35) and gap_among(12, 37) == ".".repeat(36)
}

test "but not if the gap is a day or less" {
  usual = each(1, 2, 8)
  expect gap_among(usual, 24) == "-".repeat(23) and gap_among(usual, 25) == ".".repeat(24)
}

test "a collar whose schedule changes isn't silent" {
  hours = List.filled_by(50, hour => Int(hour)) + List.filled_by(10, day => 60 + day * 24)
  expect not pattern(hours, 276).contains(".")
}

test "reports that are weeks apart aren't a schedule" {
  expect not pattern([0, 400, 800], 800).contains("-")
}

test "the herder can say how long a gap is silence" {
  expect pattern([0, 1, 2, 8, 15], 15, silent_after: 6) == "RRR-----R......R"
}

test "a collar is silent before its first report, and after its last if another was due" {
  expect pattern([2, 4, 6], 12) == "..R-R-R......"
  expect pattern([2, 4, 6], 11) == "..R-R-R-----"
  expect pattern([1], 2) == ".R."
  expect pattern([], 2) == "..."
}

test "an animal is taken to walk straight between its reports" {
  expect meters([report(4h, 2000), report(0h, 0)], 4) == [0, 500, 1000, 1500, 2000]
}

test "a report between hours is moved to the hour" {
  expect meters([report(20m, 1000), report(80m, 4000), report(140m, 7000)], 2) == [0, 3000, 6000]
}

test "a wild report doesn't move the ones beside it" {
  reports = [0, 0, 50_000, 0, 0]
  found = meters(List.filled_by(5, hour => report(1h * hour + 20m, reports[hour])), 4)
  expect found[1] == 0 and found[3] == 0
}

test "of several reports in an hour, the nearest to it is used" {
  expect meters([report(-10m, 500), report(0m, 100), report(0m, 100), report(29m, 900)], 0) == [100]
}

test "exactly the hours with a report are reported" (minutes: List<u16>) {
  found = positions(minutes.map(minute => report(1m * Int(minute), Int(minute))), 1100)
  for hour, position in found {
    expect (position is :reported(_)) == minutes.any(minute => -30 <= Int(minute) - hour * 60 < 30)
  }
}

// An animal walks up to 900 m an hour, and its collar is silent for three days after each run of
// reports.
data Walk { schedule: u8, minute: u8, pace: u8, runs: [u8; 3] }

fn Walk.meters_an_hour(self) -> Int { Int(@pace % 4) * 300 }

fn Walk.reports(self) -> List<Report> {
  var found = List<Report>(), minutes = Int(@minute % 60)
  for run in @runs {
    for _ in 0..=run % 6 {
      found.push(report(1m * minutes, minutes * @meters_an_hour() / 60))
      minutes += [1, 4, 12, 24][@schedule % 4] * 60
    }

    minutes += 72 * 60
  }

  found
}

// Returns how far a report is from where it's taken to be at its hour.
fn meters_moved(own: Report, found: [Position]) -> Int {
  point = found[nearest_hour(own.time) - nearest_hour(may_day)].point() else panic("it's reported")
  point.squared_distance(own.point).isqrt()
}

test "whichever report is wild, no other is moved farther than the animal walks meanwhile" (
  walk: Walk,
  kilometers: i8,
) {
  good = walk.reports()
  for wild in 0..good.size {
    var reports = copy good
    reports[wild].point = north(meters_north(good[wild].point) + Int(kilometers) * 1000)
    found = positions(reports, 600)
    for at, own in good {
      seconds = (own.time - time_of_hour(nearest_hour(own.time))).seconds().abs()

      // Points are rounded to whole meters on each axis.
      expect at == wild or meters_moved(own, found) <= walk.meters_an_hour() * seconds / 3600 + 2
    }
  }
}

test "a report between a lorry trip and a wild one stays where it is" {
  (places, minutes) = ([0, 0, 100_000, 300_000, 100_000], each(15m, 45m))
  reports = List.filled_by(5, at => report(12h * at + minutes, places[at]))
  expect meters_moved(reports[2], positions(reports, 49)) == 0
}

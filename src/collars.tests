// Ten days of one made-up collar's reports, on any schedule. It has only helpers for other tests.
import ./helpers { report }
import ./reports { Report }

pub const last_hour = 240
pub const far = 9007  // Latitude 69.081, in meters north of home.

pub fn may(day: Int, hour: Int) -> Int { (day - 1) * 24 + hour }

// `meters` says where the animal is at an hour, or none if that report is missing.
pub fn collar(period: Int, meters: fn(Int) -> Int?, first: Int = 0) -> List<Report> {
  var found = List<Report>()
  for hour in first..=last_hour by period {
    found.push(report(1h * hour, meters(hour) else continue))
  }

  found
}

// An animal that's at home until the hour `at`, and far from then on.
pub fn goes_over(at: Int, period: Int = 1, first: Int = 0) -> List<Report> {
  collar(period, hour => if hour < at { 0 } else { far }, first)
}

// An animal that's at `place` from the hour `from` through the hour `to`, and otherwise at home.
pub fn on_trip(from: Int, to: Int, place: Int = far, period: Int = 1) -> List<Report> {
  collar(period, hour => if from <= hour <= to { place } else { 0 })
}

// A generated collar reports every `period` hours, from the hour `first`.
pub data Schedule { choice: u8, offset: u8 }

pub fn Schedule.period(self) -> Int { [24, 12, 8, 6, 4, 1][@choice % 6] }

pub fn Schedule.first(self) -> Int { Int(@offset) % @period() }

pub fn Schedule.reports(self, meters: fn(Int) -> Int?) -> List<Report> {
  collar(@period(), meters, @first())
}

// Another collar in the herd, which misses one of its reports after the second day.
pub data Other { schedule: u8, first: u8, missed: u8, goes: Bool }

fn Other.period(self) -> Int { [24, 48, 12, 6, 3, 2, 1][@schedule % 7] }

pub fn Other.reports(self, meters: fn(Int) -> Int?) -> List<Report> {
  missed = 48 + Int(@missed % 120)
  collar(
    @period(),
    hour => if @period() < 48 and missed <= hour < missed + @period() {
      none
    } else {
      meters(hour)
    },
    Int(@first) % @period(),
  )
}

// A herd goes around these stops, up to 5 km south of home, and is at each for up to 8 hours.
pub data Route { stops: [(u8, u8); 6] }

pub fn Route.meters(self, hour: Int) -> Int {
  round = @stops.flat_map(((place, hours)) => List.filled(1 + hours % 8, Int(place % 8) * -700))
  round[hour % round.size]
}

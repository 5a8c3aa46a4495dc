// Collars report at different times, so each one's reports are turned into a position for every
// hour, at which they can be compared. This is also where a collar is found to be silent.
import ./geo { Point }
import ./reports { Report }

// A position is `reported` in the hour nearest to a report, and `estimated` in the hours between
// two reports. A silent collar has none, so it's never left behind where it was last heard. An
// estimate comes with how many meters it may well be off by.
pub type Position = silent | estimated(Point, u32) | reported(Point)

pub fn Position.point(self) -> Point? {
  match self {
    :silent => none
    :estimated(point, _) | :reported(point) => point
  }
}

// A gap between reports is silence if it's this many times as long as the gaps around it.
const usual_gaps_before_silence = 3
const gaps_on_each_side = 5
const longest_usual_gap = 48

// Hours are counted from the start of 1970.
pub fn nearest_hour(time: Moment) -> Int { (time.seconds() + 1800).floor_div(3600) }

pub fn time_of_hour(hour: Int) -> Moment { Moment.from_seconds(hour * 3600) }

fn hours_between(from: Moment, to: Moment) -> F64 { (to - from).float_seconds() / 3600.0 }

// Keeps the report that's nearest to each hour, in order.
fn one_per_hour(reports: [Report]) -> List<Report> {
  var kept = reports.sorted_by(report => {
    hour = nearest_hour(report.time)
    (hour, (report.time - time_of_hour(hour)).ms().abs())
  })

  kept.dedup_by(report => nearest_hour(report.time))
  kept
}

// Returns the most hours that may pass after the report at `index` without the collar being silent.
// It goes by the gaps nearby, since herders change a collar's schedule with the season.
fn longest_gap(hours: [Int], index: Size) -> Int {
  var gaps = List<Int>()
  for at in max(index - gaps_on_each_side, 0)..min(index + gaps_on_each_side + 1, hours.size - 1) {
    gaps.push(hours[at + 1] - hours[at])
  }

  if gaps.is_empty() { return 1 }
  gaps.sort()
  min(gaps[(gaps.size - 1) / 2] * usual_gaps_before_silence, longest_usual_gap)
}

// The way from one report to the next, with no silence between them.
type Leg { from: Report, to: Report }

// Two reports can be seconds apart, and their noise mustn't be taken for a great speed.
fn Leg.hours(self) -> F64 { max(hours_between(@from.time, @to.time), 1.0) }

fn Leg.meters(self) -> F64 { F64(@from.point.squared_distance(@to.point)).sqrt() }

fn Leg.speed(self) -> F64 { @meters() / @hours() }

// Animals don't walk straight. This allows for any way within the circle that the leg cuts in half.
fn Leg.doubt_at(self, hour: Int) -> u32 {
  share = hours_between(@from.time, time_of_hour(hour)) / @hours()
  meters = @meters() * (share * (1.0 - share)).sqrt()
  u32(meters.round().to_int() else panic("the hour is between the two reports"))
}

// Returns where an animal is at `hour`, if it travels as on this leg and was seen at `report`.
fn Leg.point_at(self, hour: Int, report: Report) -> Point {
  share = hours_between(report.time, time_of_hour(hour)) / @hours()
  report.point.moved(@from.point, @to.point, share)
}

// Moves a report to its hour, or a herd on the move would be strung out by when each collar
// reports. It goes by the slower leg, so that one wild report doesn't drag its neighbors with it.
fn point_on_the_hour(report: Report, before: Leg?, after: Leg?) -> Point {
  legs = [before, after].filter_map(leg => leg)
  slower = legs.min_by(leg => leg.speed()) else return report.point
  slower.point_at(nearest_hour(report.time), report)
}

// Returns one collar's position at each hour from `first` to `last`, which cover all its reports.
// `silent_after` is the longest gap in hours that isn't silence, or none to go by its schedule.
pub fn hourly(all: [Report], first: Int, last: Int, silent_after: Int?) -> List<Position> {
  reports = one_per_hour(all)
  hours = reports.map(report => nearest_hour(report.time))
  var positions = List.filled(last - first + 1, Position.silent), before: Leg? = none

  for index, report in reports {
    hour = hours[index]
    latest_next = hour + (silent_after else longest_gap(hours, index))
    var after: Leg? = none
    if reports.get(index + 1) is some(next) {
      if hours[index + 1] <= latest_next {
        leg = Leg { from: report, to: next }
        for between in hour + 1..hours[index + 1] {
          positions[between - first] =
            :estimated(leg.point_at(between, report), leg.doubt_at(between))
        }

        after = leg
      }
    } else if last < latest_next {
      // The season ends before this collar is overdue.
      for later in hour + 1..=last { positions[later - first] = :estimated(report.point, 0) }
    }

    positions[hour - first] = :reported(point_on_the_hour(report, before, after))
    before = after
  }

  positions
}
